// Decides which of the apostrophes beside a word are part of it. That takes searches of the tables,
// so it's done for one word at a time, as that word is answered.
import ./lexicon { Lexicon }
import ./passage { Passage, Span, is_around, widenings }

// Returns where the word at `at` is. An apostrophe beside it is part of it if the tables know that
// spelling better, as with the f' of "f'enw". Otherwise one between two words goes with the second,
// as in "mae'r", and any other is a quotation mark.
pub fn span_of(lexicon: Lexicon, passage: Passage, at: Int) -> Span {
  require 0 <= at < passage.words.size
  claim is_around(result, passage.words[at])

  span = best_span(lexicon, passage, at)
  is_taken = passage.shares_apostrophe(at) and span.start < best_span(lexicon, passage, at - 1).end
  if is_taken { Span { ..span, start: passage.words[at].start } } else { span }
}

// No apostrophe goes with two words.
pub proof fn words_do_not_overlap(lexicon: Lexicon, passage: Passage, at: Int) {
  require 0 < at < passage.words.size
  claim if span_of(lexicon, passage, at - 1) returns before {
    if span_of(lexicon, passage, at) returns word { before.end <= word.start }
  }
}

// Returns where the word would be if the one before left it every apostrophe.
fn best_span(lexicon: Lexicon, passage: Passage, at: Int) -> Span {
  require 0 <= at < passage.words.size
  claim passage.widest(at).start <= result.start <= passage.words[at].start
  claim passage.words[at].end <= result.end <= passage.widest(at).end

  (bare, wide) = (passage.words[at], passage.widest(at))
  var best = if passage.shares_apostrophe(at) { Span { ..bare, start: wide.start } } else { bare }
  for span in widenings(best, wide) {
    invariant wide.start <= best.start <= bare.start and bare.end <= best.end <= wide.end

    known = lexicon.familiarity(passage.text_at(span))
    if known is not :unknown and Int(known) > Int(lexicon.familiarity(passage.text_at(best))) {
      best = span
    }
  }

  best
}

// Returns the word that runs on into the one at `at`, if any does.
pub fn previous_word(lexicon: Lexicon, passage: Passage, at: Int) -> Str? {
  from passage
  require 0 <= at < passage.words.size
  claim if result is some(word) {
    at > 0 and word == passage.text_at(span_of(lexicon, passage, at - 1))
  }

  claim if at > 0 and passage.gap_before(at) == " " { result is not none }

  if passage.runs_on_into(at) { passage.text_at(span_of(lexicon, passage, at - 1)) } else { none }
}
