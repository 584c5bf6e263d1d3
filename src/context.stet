// Finds what the text before a word asks of it: the word just before, whose triggers count, and
// the earlier words and phrases that the rules of grammar apply to.
import ./lexicon { Lexicon, Reading, Rule }
import ./passage { Passage, Span }
import ./phrases { places_around }
import ./words { previous_word, span_of }

const max_between = 3

// A rule reaches the word from `source`, across `between` other words. If it `is_binding`, a
// reading that ignores it lacks a mutation, unless a trigger says otherwise.
pub data Cue { rule: Rule, source: Text, between: Int, is_binding: Bool }

pub data Context { previous: Text? = none, cues: List<Cue> = [] }

// A word or a phrase of the text.
data Term { written: Text, readings: List<Reading> }

fn Term.new(lexicon: Lexicon, written: Str) -> Term {
  Term { written, readings: lexicon.trace(written) }
}

fn Term.may_be(self, kinds: [Text]) -> Bool { @readings.any(reading => reading.has_kinds(kinds)) }

fn Term.must_be(self, kinds: [Text]) -> Bool { @readings.all(reading => reading.has_kinds(kinds)) }

pub fn context_of(lexicon: Lexicon, passage: Passage, at: Int) -> Context {
  require 0 <= at < passage.words.size

  Context { previous: previous_word(lexicon, passage, at), cues: cues_for(lexicon, passage, at) }
}

// Walks back from the word at `at`, for as long as some rule could still reach it.
fn cues_for(lexicon: Lexicon, passage: Passage, at: Int) -> List<Cue> {
  require 0 <= at < passage.words.size

  var cues = List<Cue>(), passed = List<Term>()
  for between in 0..min(at, max_between + 1) {
    if not lexicon.rules.any(rule => reaches_across(rule, passed)) { break }
    if not passage.runs_on_into(at - between) { break }
    boundary = boundary_after(lexicon, passage, at - between - 1)
    for rule in lexicon.rules {
      if reaches_across(rule, passed) { cues.append(boundary.cues_of(rule, between)) }
    }

    passed.push(boundary.terms[0])
  }

  cues
}

fn reaches_across(rule: Rule, words: [Term]) -> Bool {
  words.all(word => rule.through is some(kind) and word.readings.any(each => each.is_of_kind(kind)))
}

// The gap after a word. `terms` has that word, and then each stretch that ends with it and may be a
// listed phrase.
data Boundary { terms: List<Term>, is_inside_phrase: Bool }

fn boundary_after(lexicon: Lexicon, passage: Passage, last: Int) -> Boundary {
  require 0 <= last < passage.words.size

  places = places_around(lexicon, passage, last)
  ending_here = places.filter(place => place.last == last).map(place => place.span)
  spans: List<Span> = [span_of(lexicon, passage, last)] + ending_here
  Boundary {
    terms: spans.map(span => Term(lexicon, passage.text_at(span))),
    is_inside_phrase: places.any(place => {
      place.last > last and not lexicon.trace(passage.text_at(place.span)).is_empty()
    }),
  }
}

fn Boundary.cues_of(self, rule: Rule, between: Int) -> List<Cue> {
  var cues = List<Cue>()
  for term in @terms {
    if not term.may_be(rule.after) { continue }
    cues.push(Cue {
      rule,
      source: term.written,
      between,
      is_binding: between == 0 and @binds(rule),
    })
  }

  cues
}

fn Boundary.binds(self, rule: Rule) -> Bool {
  rule.is_always and not @is_inside_phrase and @terms.all(term => term.must_be(rule.after))
}
