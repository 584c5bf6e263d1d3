// Steps of the proof that the search around a word misses no phrase.
part of places

// `places` all surround the word at `at`. They include each of its phrases that starts before the
// word at `first`, or starts with that word and has one of `sizes`.
spec fn has_searched(
  places: [Place],
  lexicon: Lexicon,
  passage: Passage,
  at: Int,
  first: Int,
  sizes: [Int],
) -> Bool {
  every place in places { place.surrounds(passage, at) } and every place: Place {
    if (place.first < first or place.first == first and sizes.has(place.last - first + 1))
        and at <= place.last
        and has_phrase(lexicon, passage, place) {
      places.has(place)
    }
  }
}

proof fn phrases_are_short(lexicon: Lexicon, passage: Passage) {
  claim every place: Place {
    if has_phrase(lexicon, passage, place) {
      passage.is_stretch(place.span, place.first, place.last)
        and 0 <= place.first < place.last < passage.words.size
        and place.last - place.first < lexicon.longest_phrase
    }
  } by {
    unfold has_phrase(lexicon, passage, place) 1
  }
}

proof fn phrases_have_sizes(lexicon: Lexicon, passage: Passage, first: Int, sizes: [Int]) {
  require 0 <= first < passage.words.size and sizes == lexicon.phrase_sizes(passage.word(first))
  claim every place: Place {
    if place.first == first and has_phrase(lexicon, passage, place) {
      sizes.has(place.last - first + 1)
    }
  } by {
    unfold has_phrase(lexicon, passage, place) 1
  }
}
