// Shows the listed phrases that a word is part of, each ranked from its first word.
import ./context { Context, context_of }
import ./lexicon { Lexicon }
import ./passage { Passage }
import ./places { Place, are_places_around, has_phrase, places_around }
import ./protocol { Phrase }
import ./ranking { are_readings, suggestions }

// `list` has every listed phrase that the word at `at` is part of, and nothing else.
pub spec fn are_phrases(list: [Phrase], lexicon: Lexicon, passage: Passage, at: Int) -> Bool {
  opaque

  has_only = every phrase in list {
    any place: Place { shows_phrase(phrase, lexicon, passage, at, place) }
  }

  has_only and every place: Place {
    if place.first <= at <= place.last and has_phrase(lexicon, passage, place) {
      any phrase in list { shows_phrase(phrase, lexicon, passage, at, place) }
    }
  }
}

// `phrase` has the text at `place` and all of its readings, of which there's at least one.
spec fn shows_phrase(
  phrase: Phrase,
  lexicon: Lexicon,
  passage: Passage,
  at: Int,
  place: Place,
) -> Bool {
  opaque

  Place { span, first, last } = place
  place.surrounds(passage, at)
    and phrase.written == passage.text_at(span)
    and phrase.words_before == at - first
    and phrase.words_after == last - at
    and not phrase.readings.is_empty()
    and are_readings(phrase.readings, lexicon, phrase.written, context_at(lexicon, passage, first))
}

// The first word of a phrase may be inside another phrase.
fn context_at(lexicon: Lexicon, passage: Passage, first: Int) -> Context {
  require 0 <= first < passage.words.size
  claim result.is_of(lexicon, passage, first)

  context_of(lexicon, passage, first, places_around(lexicon, passage, first))
}

// Returns the phrase at each of the listed places around the word at `at`.
pub fn phrases_at(lexicon: Lexicon, passage: Passage, at: Int, places: [Place]) -> List<Phrase> {
  require 0 <= at < passage.words.size
  proved require are_places_around(places, lexicon, passage, at)
  proved require every place in places { lexicon.has_reading_spec(passage.text_at(place.span)) }
  claim are_phrases(result, lexicon, passage, at)
  claim result.any(phrase => phrase.words_before > 0) == places.any(place => place.first < at)

  var phrases = List<Phrase>()
  for i, place in places {
    invariant every phrase in phrases {
      any each in places { shows_phrase(phrase, lexicon, passage, at, each) }
    }

    invariant every each in places[..i] {
      any phrase in phrases { shows_phrase(phrase, lexicon, passage, at, each) }
    }

    Place { span, first, last } = place
    written = passage.text_at(span)
    readings = suggestions(lexicon, written, context_at(lexicon, passage, first))
    phrases.push(Phrase { written, words_before: at - first, words_after: last - at, readings })
  }

  phrases
}
