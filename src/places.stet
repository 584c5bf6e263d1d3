// Finds where a passage has listed phrases. A phrase is an entry of the dictionary that has several
// words, so it can be mutated and given an ending just as a word can.
import ./lexicon { Lexicon, Reading }
import ./passage { Passage, Span }
import ./spelling { plain }

// Where a phrase is: its bytes, and the positions of its first and last words.
pub data Place { span: Span, first: Int, last: Int }

// A listed phrase is at `place`, and the lexicon's index has its first word and its size.
pub spec fn has_phrase(lexicon: Lexicon, passage: Passage, place: Place) -> Bool {
  opaque

  Place { span, first, last } = place
  first < last and passage.is_stretch(span, first, last) and any reading: Reading {
    lexicon.allows(reading, plain(passage.text_at(span)))
      and lexicon.opens_phrase(passage.word(first), last - first + 1, reading)
  }
}

// Returns where the listed phrases are that the word at `at` is part of.
pub fn listed_places(lexicon: Lexicon, passage: Passage, at: Int) -> List<Place> {
  require 0 <= at < passage.words.size
  claim has_listed_places(result, lexicon, passage, at)
  claim every place in result { lexicon.has_reading_spec(passage.text_at(place.span)) }

  places_around(lexicon, passage, at)
    .filter(place => lexicon.has_reading(passage.text_at(place.span)))
}

// `places` has some of those around the word at `at`, including all that are listed.
pub spec fn has_listed_places(
  places: [Place],
  lexicon: Lexicon,
  passage: Passage,
  at: Int,
) -> Bool {
  0 <= at < passage.words.size
    and every place in places { places_around(lexicon, passage, at).has(place) }
    and every place in places_around(lexicon, passage, at) {
      if lexicon.has_reading_spec(passage.text_at(place.span)) { places.has(place) }
    }
}

// Returns the places that the lexicon's index of phrases doesn't rule out.
pub fn places_around(lexicon: Lexicon, passage: Passage, at: Int) -> List<Place> {
  require 0 <= at < passage.words.size
  claim every place in result {
    place.first <= at <= place.last
      and place.first < place.last
      and passage.is_stretch(place.span, place.first, place.last)
  }

  claim every place: Place {
    if place.first <= at <= place.last and has_phrase(lexicon, passage, place) { result.has(place) }
  }

  prove every place: Place {
    if has_phrase(lexicon, passage, place) {
      passage.is_stretch(place.span, place.first, place.last)
        and 0 <= place.first < place.last < passage.words.size
        and place.last - place.first < lexicon.longest_phrase
    }
  } by {
    unfold has_phrase(lexicon, passage, place) 1
  }

  var places = List<Place>()
  for first in max(at + 1 - lexicon.longest_phrase, 0)..at + 1 {
    invariant every place in places {
      place.first <= at <= place.last
        and place.first < place.last
        and passage.is_stretch(place.span, place.first, place.last)
    }

    invariant every place: Place {
      if place.first < first and at <= place.last and has_phrase(lexicon, passage, place) {
        places.has(place)
      }
    }

    sizes = lexicon.phrase_sizes(passage.word(first))
    prove every place: Place {
      if place.first == first and has_phrase(lexicon, passage, place) {
        sizes.has(place.last - first + 1)
      }
    } by {
      unfold has_phrase(lexicon, passage, place) 1
    }

    for i, size in sizes {
      invariant every place in places {
        place.first <= at <= place.last
          and place.first < place.last
          and passage.is_stretch(place.span, place.first, place.last)
      }

      invariant every place: Place {
        if (place.first < first or place.first == first and sizes[..i].has(place.last - first + 1))
            and at <= place.last
            and has_phrase(lexicon, passage, place) {
          places.has(place)
        }
      }

      last = first + size - 1
      if last < at or last >= passage.words.size { continue }
      spans = passage.stretches(first, last)
      found = spans.map(span => Place { span, first, last })
      prove every place: Place {
        if place.first == first and place.last == last and spans.has(place.span) {
          found.has(place)
        }
      }

      places.append(found)
    }
  }

  places
}
