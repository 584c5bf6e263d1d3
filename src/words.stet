// Decides which of the apostrophes beside a word are part of it, by the rules A1 to A4 of NOTES.md.
// That takes searches of the tables, so it's done for one word at a time, as that word is answered.
import ./lexicon { Lexicon }
import ./passage { Passage, Span, is_around, other_edges }

// Returns where the word at `at` is. An apostrophe that no word gets is a quotation mark (A4).
pub fn span_of(lexicon: Lexicon, passage: Passage, at: Int) -> Span {
  require 0 <= at < passage.words.size
  claim passage.is_stretch(result, at, at) and is_around(result, passage.words[at])

  (bare, wide) = (passage.words[at], passage.widest(at))
  if wide == bare { return bare }
  span = best_known_span(lexicon, passage, at)
  if span == bare and gets_spare_apostrophe(lexicon, passage, at) {
    Span { ..bare, start: wide.start }
  } else {
    span
  }
}

// No apostrophe goes with two words.
pub proof fn words_do_not_overlap(lexicon: Lexicon, passage: Passage, at: Int) {
  require 0 < at < passage.words.size
  claim if span_of(lexicon, passage, at - 1) returns before {
    if span_of(lexicon, passage, at) returns word { before.end <= word.start }
  }
}

// A1: an apostrophe between two words goes with the second if the tables know that word with it,
// as in "ma'r". Returns whether the word at `at` is such a second word.
fn is_owed_apostrophe(lexicon: Lexicon, passage: Passage, at: Int) -> Bool {
  if at >= passage.words.size or not passage.shares_apostrophe(at) { return false }
  with_both = passage.widest(at)
  with_first = Span { ..with_both, end: passage.words[at].end }
  lexicon.knows(passage.text_at(with_first))
    or with_both != with_first and lexicon.knows(passage.text_at(with_both))
}

// A2: of the spellings that A1 leaves, a word takes one that's listed, as with the f' of "f'enw",
// or else one that has a reading. Where they tie, it takes the one with the fewest apostrophes.
fn best_known_span(lexicon: Lexicon, passage: Passage, at: Int) -> Span {
  require 0 <= at < passage.words.size
  claim passage.is_stretch(result, at, at)
  claim if result.end > passage.words[at].end { not is_owed_apostrophe(lexicon, passage, at + 1) }
  claim if passage.shares_apostrophe(at) {
    (result.start < passage.words[at].start) == is_owed_apostrophe(lexicon, passage, at)
  }

  (narrowest, widest) = narrowest_and_widest(lexicon, passage, at)
  wider = other_edges(narrowest, widest).filter(span => {
    lexicon.knows(passage.text_at(span)) and not takes_from_next(lexicon, passage, at, span)
  })

  if wider.is_empty() { return narrowest }
  if lexicon.lists(passage.text_at(narrowest)) { return narrowest }
  if wider.first_where(span => lexicon.lists(passage.text_at(span))) is some(listed) {
    return listed
  }

  if lexicon.has_reading(passage.text_at(narrowest)) { narrowest } else { wider[0] }
}

// Returns the spans of the word at `at` with the fewest and the most apostrophes, once A1 has
// settled any that it shares with the word before.
fn narrowest_and_widest(lexicon: Lexicon, passage: Passage, at: Int) -> (Span, Span) {
  (bare, wide) = (passage.words[at], passage.widest(at))
  if not passage.shares_apostrophe(at) { return (bare, wide) }
  start = if is_owed_apostrophe(lexicon, passage, at) { wide.start } else { bare.start }
  (Span { ..bare, start }, Span { ..wide, start })
}

// Returns whether `span` would give the word at `at` an apostrophe that A1 gives to the next.
fn takes_from_next(lexicon: Lexicon, passage: Passage, at: Int, span: Span) -> Bool {
  span.end > passage.words[at].end and is_owed_apostrophe(lexicon, passage, at + 1)
}

// A3: an apostrophe that's left between two words goes with the second, as in "i'w", unless the
// tables know that word without it, as in "d'enw".
fn gets_spare_apostrophe(lexicon: Lexicon, passage: Passage, at: Int) -> Bool {
  if not passage.shares_apostrophe(at) or lexicon.knows(passage.word(at)) { return false }
  first = best_known_span(lexicon, passage, at - 1)
  first.end <= passage.widest(at).start  // The first word has left it.
}

// Returns the word that runs on into the one at `at`, if any does.
pub fn previous_word(lexicon: Lexicon, passage: Passage, at: Int) -> Str? {
  from passage
  require 0 <= at < passage.words.size
  claim if result is some(word) {
    at > 0 and word == passage.text_at(span_of(lexicon, passage, at - 1))
  }

  claim if at > 0 and passage.gap_before(at) == " " { result is not none }

  if passage.runs_on_into(at) { passage.text_at(span_of(lexicon, passage, at - 1)) } else { none }
}

// Returns the spellings whose triggers count for the word at `at`. The first is the word before.
// The text can't say whether an apostrophe beside that is really a quotation mark, as in "wedi 'i
// thad", so the rest are the triggers that it would be with such apostrophes.
pub fn spellings_before(lexicon: Lexicon, passage: Passage, at: Int) -> List<Text> {
  require 0 <= at < passage.words.size
  claim result.first() == previous_word(lexicon, passage, at)
  claim every word in result {
    any span: Span {
      passage.is_stretch(span, at - 1, at - 1) and word == passage.text_at(span)
    }
  }

  claim if passage.runs_on_into(at) {
    every span: Span {
      if passage.is_stretch(span, at - 1, at - 1)
          and span.start <= span_of(lexicon, passage, at - 1).start
          and span_of(lexicon, passage, at - 1).end
            <= span.end
            <= span_of(lexicon, passage, at).start
          and not lexicon.triggers_of(passage.text_at(span)).is_empty() {
        result.has(passage.text_at(span))
      }
    }
  }

  if not passage.runs_on_into(at) { return [] }
  own = span_of(lexicon, passage, at - 1)

  // A trigger keeps an apostrophe that it shares with an earlier word, so only its last can be
  // taken.
  quoted = other_edges(own, passage.widest(at - 1)).filter(span => {
    not lexicon.triggers_of(passage.text_at(span)).is_empty()
      and span.end <= span_of(lexicon, passage, at).start
  })

  prove every span: Span {
    if passage.is_stretch(span, at - 1, at - 1)
        and span.start <= own.start
        and own.end <= span.end {
      span == own or other_edges(own, passage.widest(at - 1)).has(span)
    }
  }

  ([own] + quoted).map(span => copy passage.text_at(span))
}
