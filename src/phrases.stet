// Finds the listed phrases in a passage. A phrase is an entry of the dictionary that has several
// words, so it can be mutated, given an ending and ranked just as a word can.
import ./context { Context, context_of }
import ./lexicon { Lexicon, Reading }
import ./other_spellings { has_reading }
import ./passage { Passage, Span }
import ./protocol { Phrase }
import ./ranking { are_readings, suggestions }
import ./spelling { plain }

// Where a phrase is: its bytes, and the positions of its first and last words.
pub data Place { span: Span, first: Int, last: Int }

// `list` has every listed phrase that the word at `at` is part of, and nothing else.
pub spec fn are_phrases(list: [Phrase], lexicon: Lexicon, passage: Passage, at: Int) -> Bool {
  opaque

  has_only = every phrase in list {
    any place: Place { shows(phrase, lexicon, passage, at, place) }
  }

  has_only and every place: Place {
    if place.first <= at <= place.last and has_phrase(lexicon, passage, place) {
      any phrase in list { shows(phrase, lexicon, passage, at, place) }
    }
  }
}

pub spec fn has_phrase(lexicon: Lexicon, passage: Passage, place: Place) -> Bool {
  opaque

  Place { span, first, last } = place
  first < last and passage.is_stretch(span, first, last) and any reading: Reading {
    lexicon.allows(reading, plain(passage.text_at(span)))
      and lexicon.opens_phrase(passage.word(first), last - first + 1, reading)
  }
}

// `phrase` has the text at `place` and all of its readings, of which there's at least one.
spec fn shows(phrase: Phrase, lexicon: Lexicon, passage: Passage, at: Int, place: Place) -> Bool {
  opaque

  Place { span, first, last } = place
  first <= at <= last
    and first < last
    and passage.is_stretch(span, first, last)
    and phrase.written == passage.text_at(span)
    and phrase.words_before == at - first
    and phrase.words_after == last - at
    and not phrase.readings.is_empty()
    and are_readings(phrase.readings, lexicon, phrase.written, context_at(lexicon, passage, first))
}

// `is_shared` says whether a listed phrase has both the word at `at` and the one before.
pub spec fn tells_of_phrase(is_shared: Bool, lexicon: Lexicon, passage: Passage, at: Int) -> Bool {
  opaque

  if is_shared {
    any place: Place {
      place.first < at <= place.last
        and passage.is_stretch(place.span, place.first, place.last)
        and has_reading(lexicon, passage, place.span)
    }
  } else {
    every place: Place {
      if place.first < at <= place.last { not has_phrase(lexicon, passage, place) }
    }
  }
}

// Returns whether one of a word's phrases has the word before it too.
pub fn has_word_before(phrases: [Phrase]) -> Bool { phrases.any(phrase => phrase.words_before > 0) }

// A word's phrases are enough to tell.
pub proof fn phrases_tell(list: [Phrase], lexicon: Lexicon, passage: Passage, at: Int) {
  require are_phrases(list, lexicon, passage, at)
  claim tells_of_phrase(has_word_before(list), lexicon, passage, at)
}

// A phrase is ranked from its first word, which may be inside another phrase.
fn context_at(lexicon: Lexicon, passage: Passage, at: Int) -> Context {
  require 0 <= at < passage.words.size
  claim result.is_of(lexicon, passage, at)

  shares_phrase = places_around(lexicon, passage, at).any(place => {
    place.first < at and not lexicon.trace(passage.text_at(place.span)).is_empty()
  })

  context_of(lexicon, passage, at, shares_phrase)
}

// Returns every phrase that the word at `at` is part of, ordered by where they start and end.
pub fn phrases_around(lexicon: Lexicon, passage: Passage, at: Int) -> List<Phrase> {
  require 0 <= at < passage.words.size
  claim are_phrases(result, lexicon, passage, at)

  places = places_around(lexicon, passage, at)
  var phrases = List<Phrase>()
  for i, place in places {
    invariant every phrase in phrases {
      any each in places { shows(phrase, lexicon, passage, at, each) }
    }

    invariant every each: Place {
      if places[..i].has(each) and has_phrase(lexicon, passage, each) {
        any phrase in phrases { shows(phrase, lexicon, passage, at, each) }
      }
    }

    Place { span, first, last } = place
    written = passage.text_at(span)
    if lexicon.trace(written).is_empty() { continue }
    readings = suggestions(lexicon, written, context_at(lexicon, passage, first))
    phrases.push(Phrase { written, words_before: at - first, words_after: last - at, readings })
  }

  phrases
}

// Returns the places that the lexicon's index of phrases doesn't rule out.
pub fn places_around(lexicon: Lexicon, passage: Passage, at: Int) -> List<Place> {
  require 0 <= at < passage.words.size
  claim every place in result {
    place.first <= at <= place.last
      and place.first < place.last
      and passage.is_stretch(place.span, place.first, place.last)
  }

  claim every place: Place {
    if place.first <= at <= place.last and has_phrase(lexicon, passage, place) { result.has(place) }
  }

  prove every place: Place {
    if has_phrase(lexicon, passage, place) {
      passage.is_stretch(place.span, place.first, place.last)
        and 0 <= place.first < place.last < passage.words.size
        and place.last - place.first < lexicon.longest_phrase
    }
  } by {
    unfold has_phrase(lexicon, passage, place) 1
  }

  var places = List<Place>()
  for first in max(at + 1 - lexicon.longest_phrase, 0)..at + 1 {
    invariant every place in places {
      place.first <= at <= place.last
        and place.first < place.last
        and passage.is_stretch(place.span, place.first, place.last)
    }

    invariant every place: Place {
      if place.first < first and at <= place.last and has_phrase(lexicon, passage, place) {
        places.has(place)
      }
    }

    sizes = lexicon.phrase_sizes(passage.word(first))
    prove every place: Place {
      if place.first == first and has_phrase(lexicon, passage, place) {
        sizes.has(place.last - first + 1)
      }
    } by {
      unfold has_phrase(lexicon, passage, place) 1
    }

    for i, size in sizes {
      invariant every place in places {
        place.first <= at <= place.last
          and place.first < place.last
          and passage.is_stretch(place.span, place.first, place.last)
      }

      invariant every place: Place {
        if (place.first < first or place.first == first and sizes[..i].has(place.last - first + 1))
            and at <= place.last
            and has_phrase(lexicon, passage, place) {
          places.has(place)
        }
      }

      last = first + size - 1
      if last < at or last >= passage.words.size { continue }
      spans = passage.stretches(first, last)
      found = spans.map(span => Place { span, first, last })
      prove every place: Place {
        if place.first == first and place.last == last and spans.has(place.span) {
          found.has(place)
        }
      }

      places.append(found)
    }
  }

  places
}
