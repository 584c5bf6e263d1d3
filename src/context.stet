// Finds what the text around a word asks of it: the word just before, whose triggers count, the
// earlier words and phrases that the rules of grammar apply to, and any listed phrase that excuses
// it from both.
import ./lexicon { Lexicon }
import ./passage { Passage, Span }
import ./places { Place, are_places_around, has_phrase, places_around }
import ./protocol { Reason }
import ./rows { Reading, Rule, Trigger }
import ./spelling { plain }
import ./words { span_of, spellings_before }

part lemmas/context

const max_between = 3

// A rule reaches the word from `source`, across `between` other words. If it `is_binding`, a
// reading that ignores it lacks a mutation, unless a trigger or a listed phrase says otherwise.
pub data Cue { rule: Rule, source: Text, between: Int, is_binding: Bool }

// The word just before, in each spelling whose triggers count, and whether a listed phrase has both
// it and this one. If so, no mutation is missing, whatever calls for it.
pub data Previous { spellings: List<Text> = [], shares_phrase: Bool = false }

pub data Context { previous: Previous, cues: List<Cue> = [] }

// It has every cue for the word at `at` and no others, it has the excuse of a listed phrase just if
// the word does, and any word before is the one in the text.
pub spec fn Context.is_of(self, lexicon: Lexicon, passage: Passage, at: Int) -> Bool {
  opaque

  every cue: Cue { @cues.has(cue) == is_cue(cue, lexicon, passage, at) }
    and @previous.shares_phrase_rightly(lexicon, passage, at)
    and every word in @previous.spellings { is_written_at(word, passage, at - 1) }
}

// `shares_phrase` is true if a listed phrase has both the word at `at` and the one before, and only
// if some stretch that has them both has a reading.
spec fn Previous.shares_phrase_rightly(self, lexicon: Lexicon, passage: Passage, at: Int) -> Bool {
  opaque

  if @shares_phrase {
    any place: Place {
      place.first < at
        and place.surrounds(passage, at)
        and lexicon.has_reading_spec(passage.text_at(place.span))
    }
  } else {
    every place: Place {
      if place.first < at <= place.last { not has_phrase(lexicon, passage, place) }
    }
  }
}

// The tables have the cue's rule, and it reaches the word at `at` from the cue's source.
pub spec fn is_cue(cue: Cue, lexicon: Lexicon, passage: Passage, at: Int) -> Bool {
  opaque

  last = at - cue.between - 1
  0 <= cue.between <= 3
    and 0 <= last
    and at < passage.words.size
    and lexicon.rules.has(cue.rule)
    and every i in last + 1..at + 1 { passage.runs_on_into(i) }
    and every i in last + 1..at { passes(cue.rule, lexicon, passage, i) }
    and has_source_at(cue, lexicon, passage, last)
}

spec fn passes(rule: Rule, lexicon: Lexicon, passage: Passage, at: Int) -> Bool {
  opaque

  0 <= at < passage.words.size
    and may_come_between(passage.text_at(span_of(lexicon, passage, at)), rule, lexicon)
}

spec fn has_source_at(cue: Cue, lexicon: Lexicon, passage: Passage, last: Int) -> Bool {
  opaque

  ends_at(cue.source, lexicon, passage, last)
    and may_be_source(cue.source, cue.rule, lexicon)
    and cue.is_binding == (cue.between == 0 and leaves_no_doubt(cue.rule, lexicon, passage, last))
}

spec fn leaves_no_doubt(rule: Rule, lexicon: Lexicon, passage: Passage, last: Int) -> Bool {
  opaque

  rule.is_always and every written: Text {
    if ends_at(written, lexicon, passage, last) { must_be_source(written, rule, lexicon) }
  }
}

// `written` is the word at `last`, or is a stretch that ends with it and may be a listed phrase.
spec fn ends_at(written: Str, lexicon: Lexicon, passage: Passage, last: Int) -> Bool {
  opaque

  if not (0 <= last < passage.words.size and is_written_at(written, passage, last)) { return false }
  written == passage.text_at(span_of(lexicon, passage, last))
    or any place in places_around(lexicon, passage, last) {
      place.last == last and written == passage.text_at(place.span)
    }
}

spec fn may_come_between(written: Str, rule: Rule, lexicon: Lexicon) -> Bool {
  opaque

  rule.through is some(kind) and any reading: Reading {
    lexicon.allows(reading, plain(written)) and reading.kinds().has(kind)
  }
}

spec fn may_be_source(written: Str, rule: Rule, lexicon: Lexicon) -> Bool {
  opaque

  any reading: Reading {
    lexicon.allows(reading, plain(written)) and reading.is_all_of(rule.after)
  }
}

spec fn must_be_source(written: Str, rule: Rule, lexicon: Lexicon) -> Bool {
  opaque

  every reading: Reading {
    if lexicon.allows(reading, plain(written)) { reading.is_all_of(rule.after) }
  }
}

pub spec fn cites(reason: Reason, cue: Cue) -> Bool {
  reason.word == cue.source
    and reason.between == cue.between
    and reason.mutation == cue.rule.call.mutation
    and reason.rule == cue.rule.name
}

// The reason's word ends just as far before the one at `at` as the reason says.
pub spec fn is_in_text(reason: Reason, passage: Passage, at: Int) -> Bool {
  0 <= reason.between <= 3 and is_written_at(reason.word, passage, at - reason.between - 1)
}

spec fn is_written_at(written: Str, passage: Passage, last: Int) -> Bool {
  opaque

  any place: Place {
    place.last == last
      and passage.is_stretch(place.span, place.first, last)
      and written == passage.text_at(place.span)
  }
}

// A trigger or a rule has the reason's word call for its mutation.
pub spec fn is_in_tables(reason: Reason, lexicon: Lexicon) -> Bool {
  if reason.rule is some(name) {
    return any rule in lexicon.rules {
      rule.name == name
        and rule.call.mutation == reason.mutation
        and may_be_source(reason.word, rule, lexicon)
    }
  }

  reason.between == 0 and any trigger: Trigger {
    lexicon.has_trigger(plain(reason.word), trigger) and trigger.call.mutation == reason.mutation
  }
}

// Searching for phrases is slow, so the caller passes the `places` around the word. It may leave
// out those that aren't listed.
pub fn context_of(lexicon: Lexicon, passage: Passage, at: Int, places: [Place]) -> Context {
  require 0 <= at < passage.words.size
  proved require are_places_around(places, lexicon, passage, at)
  claim result.is_of(lexicon, passage, at)
  claim result.previous.spellings == spellings_before(lexicon, passage, at)

  previous = Previous {
    spellings: spellings_before(lexicon, passage, at),
    shares_phrase: places.any(place => {
      place.first < at and lexicon.has_reading(passage.text_at(place.span))
    }),
  }

  prove every span: Span {
    if passage.is_stretch(span, at - 1, at - 1) {
      is_written_at(passage.text_at(span), passage, at - 1)
    }
  } by {
    place_is_in_text(passage, Place { span, first: at - 1, last: at - 1 })
  }

  Context { previous, cues: cues_for(lexicon, passage, at) }
}

// Walks back from the word at `at`, for as long as some rule could still reach it.
fn cues_for(lexicon: Lexicon, passage: Passage, at: Int) -> List<Cue> {
  require 0 <= at < passage.words.size
  claim every cue: Cue { result.has(cue) == is_cue(cue, lexicon, passage, at) }

  var cues = List<Cue>(), passed = List<Term>()
  for between in 0..min(at, max_between + 1) {
    // `passed` has the words that the walk has crossed, and none of their gaps stops a rule.
    invariant passed.size == between
    invariant every i in at - between + 1..at + 1 { passage.runs_on_into(i) }

    // A rule gets this far just if each of those words lets it through.
    invariant every rule: Rule {
      reaches_across(rule, passed)
        == every i in at - between..at { passes(rule, lexicon, passage, i) }
    }

    invariant every cue: Cue {
      cues.has(cue) == (cue.between < between and is_cue(cue, lexicon, passage, at))
    }

    if not lexicon.rules.any(rule => reaches_across(rule, passed)) { break }
    if not passage.runs_on_into(at - between) { break }
    last = at - between - 1
    boundary = boundary_after(lexicon, passage, last)
    proof finds_sources(boundary, lexicon, passage, last)
    proof reaches_word(lexicon, passage, at, passed, last)
    cues.append(boundary.cues(lexicon.rules, passed))
    word = boundary.terms[0]
    spec before = passed
    passed.push(word)
    prove every rule: Rule {
      reaches_across(rule, passed) == (reaches_across(rule, before) and word.lets_through(rule))
    }
  }

  cues
}

fn reaches_across(rule: Rule, words: [Term]) -> Bool { words.all(word => word.lets_through(rule)) }

// The gap after a word. `terms` has that word, and then each stretch that ends with it and may be a
// listed phrase.
data Boundary { terms: List<Term> }

fn boundary_after(lexicon: Lexicon, passage: Passage, last: Int) -> Boundary {
  require 0 <= last < passage.words.size
  claim result.is_after(lexicon, passage, last)

  places = places_around(lexicon, passage, last)
  span = span_of(lexicon, passage, last)
  proof place_is_in_text(passage, Place { span, first: last, last })
  var terms: List<Term> = [Term(lexicon, passage.text_at(span))]
  for done, place in places {
    invariant terms.size > 0
      and terms[0].written == passage.text_at(span_of(lexicon, passage, last))
    invariant every term in terms {
      term.is_traced(lexicon) and ends_at(term.written, lexicon, passage, last)
    }

    invariant every each in places[..done] {
      if each.last == last {
        any term in terms { term.written == passage.text_at(each.span) }
      }
    }

    if place.last == last {
      proof place_is_in_text(passage, place)
      terms.push(Term(lexicon, passage.text_at(place.span)))
    }
  }

  Boundary { terms }
}

// Returns the cues that start here, and reach across the words in `passed`.
fn Boundary.cues(self, rules: [Rule], passed: [Term]) -> List<Cue> {
  claim every cue: Cue {
    result.has(cue)
      == (rules.has(cue.rule)
        and reaches_across(cue.rule, passed)
        and cue.between == passed.size
        and @gives(cue))
  }

  var cues = List<Cue>()
  for rule in rules {
    if reaches_across(rule, passed) { cues.append(@cues_of(rule, passed.size)) }
  }

  cues
}

fn Boundary.cues_of(self, rule: Rule, between: Int) -> List<Cue> {
  claim every cue: Cue {
    result.has(cue) == (cue.rule == rule and cue.between == between and @gives(cue))
  }

  var cues = List<Cue>()
  for done, term in @terms {
    invariant every cue in cues { cue.rule == rule and cue.between == between and @gives(cue) }
    invariant every each in @terms[..done] {
      if each.may_start(rule) {
        cues.has(Cue {
          rule,
          source: each.written,
          between,
          is_binding: between == 0 and @binds(rule),
        })
      }
    }

    if not term.may_start(rule) { continue }
    is_binding = between == 0 and @binds(rule)
    cues.push(Cue { rule, source: term.written, between, is_binding })
  }

  cues
}

fn Boundary.binds(self, rule: Rule) -> Bool {
  rule.is_always and @terms.all(term => term.must_start(rule))
}

// A word or a phrase of the text.
data Term { written: Text, readings: List<Reading> }

fn Term.new(lexicon: Lexicon, written: Str) -> Term {
  claim result.written == written and result.is_traced(lexicon)

  Term { written, readings: lexicon.trace(written) }
}

fn Term.may_start(self, rule: Rule) -> Bool { @readings.any(each => each.has_kinds(rule.after)) }

fn Term.must_start(self, rule: Rule) -> Bool { @readings.all(each => each.has_kinds(rule.after)) }

fn Term.lets_through(self, rule: Rule) -> Bool {
  rule.through is not none and @readings.any(each => each.is_of_kind(rule.through))
}
