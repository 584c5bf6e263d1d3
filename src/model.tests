// Checks the search against a slow model, which works forward from each dictionary form and spells
// every word out as a list of letters. The tables are drawn from so few characters that their rows
// often overlap.
import ./alphabet { Alphabet }
import ./explaining { explain }
import ./lexicon { Lexicon }
import ./rows { Ending, Entry, Mutation, Reading, Tables }

pub type Character = a | l | h
pub type Spelling = List<Character> where it.size <= 2
pub type Kind = noun | verb

data DrawnTables {
  long_letters: List<(Character, Character)> where it.size <= 3,
  entries: List<(Character, Spelling, Kind)> where it.size <= 6,
  mutations: List<(Character, Spelling, Spelling)> where it.size <= 5,
  endings: List<(Kind?, Spelling, Spelling)> where it.size <= 5,
}

pub fn spelled(characters: [Character]) -> Text { characters.map(each => copy each.name).join("") }

pub fn letters_of(word: Str, long_letters: [Text]) -> List<Text> {
  if word.is_empty() { return [] }
  size = if long_letters.has(word.first_bytes(2)) { 2 } else { 1 }
  [copy word[..size]] + letters_of(word[size..], long_letters)
}

pub fn key_of(entry: Entry) -> Text { entry.form.lower_ascii().replace("’", "'") }

// Returns the word that a reading's ending and mutation make of its entry, if they apply to it.
pub fn written_as(reading: Reading, long_letters: [Text]) -> Text? {
  var word = key_of(reading.entry)
  if reading.ending is some(ending) {
    if ending.kind is some(kind) and not reading.entry.kinds.has(kind) { return none }
    letters = letters_of(word, long_letters)
    cut = try cuts_in(letters).first_where(at => letters[at..].join("") == ending.remove)
    word = letters[..cut].join("") + ending.add
  }

  if reading.mutation is some(mutation) {
    letters = letters_of(word, long_letters)
    cut = try cuts_in(letters).first_where(at => letters[..at].join("") == mutation.from)
    word = mutation.to + letters[cut..].join("")
  }

  word
}

fn cuts_in(letters: [Text]) -> List<Int> { List.filled_by(letters.size + 1, at => at) }

test "a word has just the readings that the model gives it" (tables: DrawnTables, other: Spelling) {
  long_letters = tables.long_letters.map(((first, second)) => spelled([first, second]))
  var entries = List<Entry>(), mutations: List<Mutation?> = [none], endings: List<Ending?> = [none]
  for at, (first, rest, kind) in tables.entries {
    entry = Entry { form: first.name + spelled(rest), kinds: [kind.name], meaning: "{at}" }
    entries.push(entry)
  }

  for at, (first, rest, to) in tables.mutations {
    mutation = Mutation { name: "{at}", from: first.name + spelled(rest), to: spelled(to) }
    mutations.push(mutation)
  }

  for at, (kind, remove, add) in tables.endings {
    label: Text? = kind.map(each => copy each.name)
    ending = Ending { name: "{at}", kind: label, remove: spelled(remove), add: spelled(add) }
    endings.push(ending)
  }

  lexicon = Lexicon(Tables {
    alphabet: Alphabet { long_letters },
    entries,
    mutations: mutations.filter_map(each => each),
    endings: endings.filter_map(each => each),
    triggers: [],
    rules: [],
  })

  var expected = Map<Text, List<Reading>>()
  expected[spelled(other)] = []
  for entry in entries {
    for ending in endings {
      for mutation in mutations {
        reading = Reading { entry, ending, mutation }
        expected.get_or_insert(written_as(reading, long_letters) else continue, []).push(reading)
      }
    }
  }

  for word, readings in expected {
    found = lexicon.trace(word)
    expect found.size == readings.size
    expect readings.all(reading => found.has(reading))
    expect found.all(reading => explain(lexicon, reading, word).written == word)
  }
}
