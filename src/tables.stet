// Reads the tutors' CSV files. A mistake in one is reported with its file and line.
import csv
import unicode
import ./alphabet { Alphabet }
import ./lexicon { Ending, Entry, Lexicon, Mutation, Tables, Trigger }
import ./passage { bare_words, is_part_of_word }
import ./spelling { plain }

pub data BadTable { file: Text, problem: Text }

pub BadTable is Shown {
  fn text(self) -> Text { "{@file}, {@problem}" }
}

// What's wrong with a row, before its file and line are added.
data BadRow { problem: Text }

data LetterRow is csv.Csv { letter: Text }
data EntryRow is csv.Csv { form: Text, kinds: Text, meaning: Text }
data MutationRow is csv.Csv { mutation: Text, from: Text, to: Text }
data EndingRow is csv.Csv { ending: Text, kind: Text?, remove: Text, add: Text, becomes: Text? }
data TriggerRow is csv.Csv { word: Text, mutation: Text, kind: Text?, except: Text }

// `read` returns the text of the file with a given name.
pub fn load<E>(read: fn(Str) -> Text fails E) -> Lexicon {
  long_letters = map_rows<LetterRow, Text>("letters.csv", read("letters.csv"), letter_of)
  entries = map_rows<EntryRow, Entry>("dictionary.csv", read("dictionary.csv"), entry_of)
  mutations = map_rows<MutationRow, Mutation>("mutations.csv", read("mutations.csv"), mutation_of)
  endings = map_rows<EndingRow, Ending>("endings.csv", read("endings.csv"), ending_of)
  triggers = map_rows<TriggerRow, Trigger>("triggers.csv", read("triggers.csv"), row => {
    trigger_of(row, mutations)
  })

  Lexicon(Tables { alphabet: Alphabet { long_letters }, entries, mutations, endings, triggers })
}

fn letter_of(row: LetterRow) -> Text { required("letter", letters_of(row.letter)) }

fn entry_of(row: EntryRow) -> Entry {
  Entry { form: form_of(row.form), kinds: list_of(row.kinds), meaning: row.meaning }
}

fn mutation_of(row: MutationRow) -> Mutation {
  from = required("letter to change", letters_of(row.from))
  to = letters_of(row.to)
  if from == to { fail BadRow { problem: "the letter doesn't change" } }
  Mutation { name: required("mutation", row.mutation), from, to }
}

fn ending_of(row: EndingRow) -> Ending {
  Ending {
    name: required("ending's name", row.ending),
    kind: row.kind,
    remove: letters_of(row.remove),
    add: letters_of(row.add),
    becomes: row.becomes.map(kinds => list_of(kinds)),
  }
}

fn trigger_of(row: TriggerRow, mutations: [Mutation]) -> Trigger {
  if not mutations.any(mutation => mutation.name == row.mutation) {
    fail BadRow { problem: "mutations.csv has no mutation with this name" }
  }

  except = list_of(plain(row.except))
  Trigger { word: word_of(row.word), mutation: row.mutation, kind: row.kind, except }
}

fn map_rows<Row: csv.Csv + Owned, T: Owned>(
  file: Str,
  text: Str,
  convert: fn(Row) -> T fails BadRow,
) -> List<T> {
  {
    var reader = csv.named_reader(text, ','), items = List<T>()
    while reader.next() {
      // Spreadsheets save an empty row as a line of commas.
      if reader.row.all(cell => cell.is_blank()) { continue }
      row = reader.decode<Row>(csv.RecordOptions { trim_cells: true })
      items.push(convert(row) catch BadRow { problem } {
        fail BadTable { file, problem: "line {reader.line}: {problem}" }
      })
    }

    items
  } catch e {
    match e {
      BadTable(bad) => fail bad
      csv.ParseError(why) => fail BadTable { file, problem: "{why}" }
      csv.RecordError(why) => fail BadTable { file, problem: "{why}" }
    }
  }
}

// No word or phrase of a passage could match a form such as "-od" or "Sut wyt ti?".
fn form_of(cell: Str) -> Text {
  key = plain(required("form", cell))
  bare = key.trim_chars("'")
  words = bare_words(bare)
  if words.first()?.start != 0 or words.last()?.end != bare.size {
    fail BadRow { problem: "the form has to begin and end with a word" }
  }

  cell
}

fn word_of(cell: Str) -> Text {
  if bare_words(cell).size != 1 { fail BadRow { problem: "a trigger has to be one word" } }
  form_of(cell)
}

fn letters_of(cell: Str) -> Text {
  if not cell.chars.all(is_part_of_word) {
    fail BadRow { problem: "write only letters, with no hyphens, apostrophes or spaces" }
  }

  plain(cell)
}

fn required(column: Str, cell: Str) -> Text {
  if cell.is_empty() { fail BadRow { problem: "the {column} is blank" } }
  cell
}

// Splits a cell whose items have spaces between them.
fn list_of(cell: Str) -> List<Text> { unicode.words(cell).map(item => copy item) }
