// A slow model of how a reading is written, for the tests of the search and for the slow tutor. It
// works forward from the dictionary form, and spells every word out as a list of letters.
import ./rows { Entry, Reading }

pub fn letters_of(word: Str, long_letters: [Text]) -> List<Text> {
  if word.is_empty() { return [] }
  size = if long_letters.has(word.first_bytes(2)) { 2 } else { 1 }
  [copy word[..size]] + letters_of(word[size..], long_letters)
}

pub fn key_of(entry: Entry) -> Text { entry.form.lower_ascii().replace("’", "'") }

// Returns the word that a reading's ending and mutation make of its entry, if they apply to it.
pub fn written_as(reading: Reading, long_letters: [Text]) -> Text? {
  var word = key_of(reading.entry)
  if reading.ending is some(ending) {
    if ending.kind is some(kind) and not reading.entry.kinds.has(kind) { return none }
    letters = letters_of(word, long_letters)
    cut = try cuts_in(letters).first_where(at => letters[at..].join("") == ending.remove)
    word = letters[..cut].join("") + ending.add
  }

  if reading.mutation is some(mutation) {
    letters = letters_of(word, long_letters)
    cut = try cuts_in(letters).first_where(at => letters[..at].join("") == mutation.from)
    word = mutation.to + letters[cut..].join("")
  }

  word
}

fn cuts_in(letters: [Text]) -> List<Int> { List.filled_by(letters.size + 1, at => at) }
