// Finds where a passage has listed phrases. A phrase is an entry of the dictionary that has several
// words, so it can be mutated and given an ending just as a word can.
import ./lexicon { Lexicon }
import ./passage { Passage, Span }
import ./rows { Reading }
import ./spelling { plain }

part lemmas/places

// Where a phrase is: its bytes, and the positions of its first and last words.
pub data Place { span: Span, first: Int, last: Int }

// It's a stretch of several words, one of which is the word at `at`.
pub spec fn Place.surrounds(self, passage: Passage, at: Int) -> Bool {
  @first <= at <= @last and @first < @last and passage.is_stretch(@span, @first, @last)
}

// A listed phrase is at `place`, and the lexicon's index has its first word and its size.
pub spec fn has_phrase(lexicon: Lexicon, passage: Passage, place: Place) -> Bool {
  opaque

  Place { span, first, last } = place
  first < last and passage.is_stretch(span, first, last) and any reading: Reading {
    lexicon.allows(reading, plain(passage.text_at(span)))
      and lexicon.opens_phrase(passage.word(first), last - first + 1, reading)
  }
}

// `places` all surround the word at `at`, and include each listed phrase that does.
pub spec fn are_places_around(
  places: [Place],
  lexicon: Lexicon,
  passage: Passage,
  at: Int,
) -> Bool {
  every place in places { place.surrounds(passage, at) } and every place: Place {
    if place.first <= at <= place.last and has_phrase(lexicon, passage, place) { places.has(place) }
  }
}

// Returns just those places around the word at `at` that do have a listed phrase.
pub fn listed_places(lexicon: Lexicon, passage: Passage, at: Int) -> List<Place> {
  require 0 <= at < passage.words.size
  claim are_places_around(result, lexicon, passage, at)
  claim every place in result { lexicon.has_reading_spec(passage.text_at(place.span)) }

  places_around(lexicon, passage, at)
    .filter(place => lexicon.has_reading(passage.text_at(place.span)))
}

// Returns the places that the lexicon's index of phrases doesn't rule out, ordered by where they
// start and end.
pub fn places_around(lexicon: Lexicon, passage: Passage, at: Int) -> List<Place> {
  require 0 <= at < passage.words.size
  claim are_places_around(result, lexicon, passage, at)

  proof phrases_are_short(lexicon, passage)
  var places = List<Place>()
  for first in max(at + 1 - lexicon.longest_phrase, 0)..at + 1 {
    invariant has_searched(places, lexicon, passage, at, first, [])

    sizes = lexicon.phrase_sizes(passage.word(first))
    proof phrases_have_sizes(lexicon, passage, first, sizes)
    for i, size in sizes {
      invariant has_searched(places, lexicon, passage, at, first, sizes[..i])

      last = first + size - 1
      if last < at or last >= passage.words.size { continue }
      places.append(places_between(passage, first, last))
    }
  }

  places
}

// Returns a place for each choice of the apostrophes at either end.
fn places_between(passage: Passage, first: Int, last: Int) -> List<Place> {
  require 0 <= first <= last < passage.words.size
  claim every place: Place {
    result.has(place)
      == (place.first == first
        and place.last == last
        and passage.is_stretch(place.span, first, last))
  }

  passage.stretches(first, last).map(span => Place { span, first, last })
}
