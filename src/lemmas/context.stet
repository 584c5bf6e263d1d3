// Steps of the proof that walking back from a word finds just its cues.
part of context

proof fn place_is_in_text(passage: Passage, place: Place) {
  require passage.is_stretch(place.span, place.first, place.last)
  claim is_written_at(passage.text_at(place.span), passage, place.last)
}

spec fn Boundary.is_after(self, lexicon: Lexicon, passage: Passage, last: Int) -> Bool {
  opaque

  0 <= last < passage.words.size
    and @terms.size > 0
    and @terms[0].written == passage.text_at(span_of(lexicon, passage, last))
    and every term in @terms { term.is_traced(lexicon) }
    and every written: Text {
      ends_at(written, lexicon, passage, last) == any term in @terms { term.written == written }
    }
}

spec fn Boundary.gives(self, cue: Cue) -> Bool {
  opaque

  any term in @terms { term.written == cue.source and term.may_start(cue.rule) }
    and cue.is_binding == (cue.between == 0 and @binds(cue.rule))
}

spec fn Term.is_traced(self, lexicon: Lexicon) -> Bool {
  opaque

  every rule: Rule {
    @may_start(rule) == may_be_source(@written, rule, lexicon)
      and @must_start(rule) == must_be_source(@written, rule, lexicon)
      and @lets_through(rule) == may_come_between(@written, rule, lexicon)
  }
}

proof fn finds_sources(boundary: Boundary, lexicon: Lexicon, passage: Passage, last: Int) {
  require boundary.is_after(lexicon, passage, last)
  claim every cue: Cue {
    boundary.gives(cue) == has_source_at(cue, lexicon, passage, last)
  }

  claim boundary.terms.size > 0 and every rule: Rule {
    boundary.terms[0].lets_through(rule) == passes(rule, lexicon, passage, last)
  }

  prove every term in boundary.terms {
    every rule: Rule {
      term.may_start(rule) == may_be_source(term.written, rule, lexicon)
        and term.must_start(rule) == must_be_source(term.written, rule, lexicon)
    }
  }

  prove every rule: Rule {
    boundary.binds(rule) == leaves_no_doubt(rule, lexicon, passage, last)
  }
}

proof fn reaches_word(lexicon: Lexicon, passage: Passage, at: Int, passed: [Term], last: Int) {
  require 0 <= last
    and last == at - passed.size - 1
    and passed.size <= 3
    and at < passage.words.size
  require every i in last + 1..at + 1 { passage.runs_on_into(i) }
  require every rule: Rule {
    reaches_across(rule, passed) == every i in last + 1..at { passes(rule, lexicon, passage, i) }
  }

  claim every cue: Cue {
    if cue.between == passed.size {
      is_cue(cue, lexicon, passage, at)
        == (lexicon.rules.has(cue.rule)
          and reaches_across(cue.rule, passed)
          and has_source_at(cue, lexicon, passage, last))
    }
  } by {
    is_cue_from(cue, lexicon, passage, at, last)
  }
}

proof fn is_cue_from(cue: Cue, lexicon: Lexicon, passage: Passage, at: Int, last: Int) {
  require 0 <= last and last == at - cue.between - 1
  require 0 <= cue.between <= 3 and at < passage.words.size
  require every i in last + 1..at + 1 { passage.runs_on_into(i) }
  claim is_cue(cue, lexicon, passage, at)
    == (lexicon.rules.has(cue.rule)
      and every i in last + 1..at { passes(cue.rule, lexicon, passage, i) }
      and has_source_at(cue, lexicon, passage, last))
}
