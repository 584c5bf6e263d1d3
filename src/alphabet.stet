// Says where one letter ends and the next begins, given the letters that are written with more
// than one character, such as ll. A word is read from the left, taking the longest letter that
// fits.

pub data Alphabet { long_letters: List<Text> }

// Returns whether cutting `word` after `at` bytes leaves each of the long letters whole.
pub fn Alphabet.can_cut(self, word: Str, at: Int) -> Bool {
  require 0 <= at <= word.size
  claim result == @is_between_letters(word, at)

  var end = 0
  while end < at {
    invariant @is_between_letters(word, at) == @is_between_letters(word.bytes[end..], at - end)

    end += @first_letter_size(word.bytes[end..])
  }

  end == at
}

pub fn Alphabet.begins_with(self, word: Str, letters: Str) -> Bool {
  word.starts_with(letters) and @can_cut(word, letters.size)
}

// Any byte that doesn't begin a long letter counts as a letter here. That's harmless, since the
// tables' text can only match whole characters.
fn Alphabet.first_letter_size(self, text: [u8]) -> Int {
  claim result == longest_match(@long_letters, text)

  var size = 1
  for letter in @long_letters {
    if letter.size > size and text.starts_with(letter) { size = letter.size }
  }

  size
}

// Reading `word` a letter at a time from the left stops at `at`.
pub spec fn Alphabet.is_between_letters(self, word: [u8], at: Int) -> Bool {
  decreases word.size

  if at <= 0 or word.size == 0 { return at == 0 }
  size = longest_match(@long_letters, word)
  @is_between_letters(word[size..], at - size)
}

spec fn longest_match(letters: [Text], text: [u8]) -> Int {
  claim result == 1 or any letter in letters { text.starts_with(letter) and letter.size == result }
  claim 1 <= result <= max(text.size, 1)
  claim every letter in letters {
    if text.starts_with(letter) { letter.size <= result }
  }

  letter = letters.last() else return 1
  max(
    longest_match(letters[..letters.size - 1], text),
    if text.starts_with(letter) { letter.size } else { 1 },
  )
}

// A mutation of l never touches a word that begins with ll.
pub proof fn first_letter_stays_whole(alphabet: Alphabet, word: [u8], at: Int) {
  require at > 0 and alphabet.is_between_letters(word, at)
  claim every letter in alphabet.long_letters {
    if word.starts_with(letter) { letter.size <= at }
  }
}

test "a word is cut only between letters" {
  alphabet = Alphabet { long_letters: ["ll", "ng", "ngh"] }
  cuts = List.filled_by(9, at => at).filter(at => alphabet.can_cut("lllanghy", at))
  expect cuts == [0, 2, 3, 4, 7, 8]
}
