// Finds the listed phrases in a passage. A phrase is an entry of the dictionary that has several
// words, so it can be mutated, given an ending and ranked just as a word can.
import ./explanation { reproduces }
import ./lexicon { Lexicon }
import ./passage { Passage }
import ./protocol { Phrase }
import ./ranking { suggestions }

// Returns every phrase that the word at `at` is part of, ordered by where they start and end.
pub fn phrases_around(lexicon: Lexicon, passage: Passage, at: Int) -> List<Phrase> {
  claim every phrase in result {
    every shown in phrase.readings { reproduces(shown.form, shown.steps, phrase.written) }
  }

  var phrases = List<Phrase>()
  for first in max(at + 1 - lexicon.longest_phrase, 0)..=at {
    for size in lexicon.phrase_sizes(passage.word(first)) {
      last = first + size - 1
      if last < at or last >= passage.words.size { continue }
      for span in passage.stretches(first, last) {
        written = passage.text[span.start..span.end]
        readings = suggestions(lexicon, written, passage.previous_word(first))
        if readings.is_empty() { continue }
        phrases.push(Phrase { written, words_before: at - first, words_after: last - at, readings })
      }
    }
  }

  phrases
}
