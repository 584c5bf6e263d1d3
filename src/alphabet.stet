// Says where one letter ends and the next begins, given the letters that are written with more
// than one character, such as ll. A word is read from the left, taking the longest letter that
// fits.

pub data Alphabet { long_letters: List<Text> }

// Returns whether cutting `word` after `at` bytes leaves each of the long letters whole.
pub fn Alphabet.can_cut(self, word: Str, at: Int) -> Bool {
  require 0 <= at <= word.size

  var end = 0
  while end < at { end += @first_letter_size(word.bytes[end..]) }
  end == at
}

pub fn Alphabet.begins_with(self, word: Str, letters: Str) -> Bool {
  word.starts_with(letters) and @can_cut(word, letters.size)
}

// Any byte that doesn't begin a long letter counts as a letter here. That's harmless, since the
// tables' text can only match whole characters.
fn Alphabet.first_letter_size(self, text: [u8]) -> Int {
  var size = 1
  for letter in @long_letters {
    if letter.size > size and text.starts_with(letter) { size = letter.size }
  }

  size
}

test "a word is cut only between letters" {
  alphabet = Alphabet { long_letters: ["ll", "ng", "ngh"] }
  cuts = List.filled_by(9, at => at).filter(at => alphabet.can_cut("lllanghy", at))
  expect cuts == [0, 2, 3, 4, 7, 8]
}
