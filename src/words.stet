// Decides which of the apostrophes beside a word are part of it. That takes searches of the tables,
// so it's done for one word at a time, as that word is answered.
import ./lexicon { Lexicon }
import ./passage { Passage, Span, is_around, other_edges }

// Returns where the word at `at` is. An apostrophe between two words goes with the second if the
// tables know that word with it, as in "ma'r". Otherwise one is part of a word if they know that
// spelling better, as with the f' of "f'enw". One that's left goes with an unknown word that it
// joins to the one before, and any other is a quotation mark.
pub fn span_of(lexicon: Lexicon, passage: Passage, at: Int) -> Span {
  require 0 <= at < passage.words.size
  claim passage.is_stretch(result, at, at) and is_around(result, passage.words[at])

  span = best_span(lexicon, passage, at)
  is_taken = span.start < passage.words[at].start
    and passage.shares_apostrophe(at)
    and span.start < best_span(lexicon, passage, at - 1).end
  if is_taken { Span { ..span, start: passage.words[at].start } } else { span }
}

// No apostrophe goes with two words.
pub proof fn words_do_not_overlap(lexicon: Lexicon, passage: Passage, at: Int) {
  require 0 < at < passage.words.size
  claim if span_of(lexicon, passage, at - 1) returns before {
    if span_of(lexicon, passage, at) returns word { before.end <= word.start }
  }
}

// Returns where the word would be if the one before left it every apostrophe.
fn best_span(lexicon: Lexicon, passage: Passage, at: Int) -> Span {
  require 0 <= at < passage.words.size
  claim passage.is_stretch(result, at, at)

  (bare, wide) = (passage.words[at], passage.widest(at))
  var best = bare, other = copy wide
  if passage.shares_apostrophe(at) {
    best.start = wide.start
    if not keeps_apostrophe(lexicon, passage, at) { other.start = bare.start }
  }

  for span in other_edges(best, other) {
    known = lexicon.familiarity(passage.text_at(span))
    if known is :unknown { continue }
    if span.end > bare.end and keeps_apostrophe(lexicon, passage, at + 1) { continue }
    if Int(known) > Int(lexicon.familiarity(passage.text_at(best))) { best = span }
  }

  best
}

// Returns whether a word at `at` shares an apostrophe with the one before, and is known with it.
fn keeps_apostrophe(lexicon: Lexicon, passage: Passage, at: Int) -> Bool {
  if at >= passage.words.size or not passage.shares_apostrophe(at) { return false }
  wide = passage.widest(at)
  narrow = Span { ..wide, end: passage.words[at].end }
  is_known(lexicon, passage.text_at(narrow))
    or wide != narrow and is_known(lexicon, passage.text_at(wide))
}

fn is_known(lexicon: Lexicon, word: Str) -> Bool { lexicon.familiarity(word) is not :unknown }

// Returns the word that runs on into the one at `at`, if any does.
pub fn previous_word(lexicon: Lexicon, passage: Passage, at: Int) -> Str? {
  from passage
  require 0 <= at < passage.words.size
  claim if result is some(word) {
    at > 0 and word == passage.text_at(span_of(lexicon, passage, at - 1))
  }

  claim if at > 0 and passage.gap_before(at) == " " { result is not none }

  if passage.runs_on_into(at) { passage.text_at(span_of(lexicon, passage, at - 1)) } else { none }
}

// Returns the spellings whose triggers count for the word at `at`. The first is the word before.
// The text can't say whether an apostrophe beside that is really a quotation mark, as in "wedi 'i
// thad", so the rest are the triggers that it would be with such apostrophes.
pub fn spellings_before(lexicon: Lexicon, passage: Passage, at: Int) -> List<Text> {
  require 0 <= at < passage.words.size
  claim result.first() == previous_word(lexicon, passage, at)
  claim every word in result {
    any span: Span {
      passage.is_stretch(span, at - 1, at - 1) and word == passage.text_at(span)
    }
  }

  claim if passage.runs_on_into(at) {
    every span: Span {
      if passage.is_stretch(span, at - 1, at - 1)
          and span.start <= span_of(lexicon, passage, at - 1).start
          and span_of(lexicon, passage, at - 1).end
            <= span.end
            <= span_of(lexicon, passage, at).start
          and not lexicon.triggers_of(passage.text_at(span)).is_empty() {
        result.has(passage.text_at(span))
      }
    }
  }

  if not passage.runs_on_into(at) { return [] }
  own = span_of(lexicon, passage, at - 1)

  // A trigger keeps an apostrophe that it shares with an earlier word, so only its last can be
  // taken.
  quoted = other_edges(own, passage.widest(at - 1)).filter(span => {
    not lexicon.triggers_of(passage.text_at(span)).is_empty()
      and span.end <= span_of(lexicon, passage, at).start
  })

  ([own] + quoted).map(span => copy passage.text_at(span))
}
