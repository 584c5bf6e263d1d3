// Reads the tutors' CSV files. A mistake in one is reported with its file and line.
import csv
import unicode
import ./alphabet { Alphabet }
import ./lexicon { Lexicon }
import ./passage { bare_words, is_part_of_word }
import ./rows { Call, Ending, Entry, Mutation, Rule, Tables, Trigger }
import ./spelling { is_apostrophe, plain }

pub data BadTable { file: Text, problem: Text }

pub BadTable is Shown {
  fn text(self) -> Text { "{@file}, {@problem}" }
}

// What's wrong with a row, before its file and line are added.
data BadRow { problem: Text }

data LetterRow is csv.Csv { letter: Text }
data EntryRow is csv.Csv { form: Text, kinds: Text, meaning: Text }
data MutationRow is csv.Csv { mutation: Text, from: Text, to: Text }
data EndingRow is csv.Csv { ending: Text, kind: Text, remove: Text, add: Text, becomes: Text }
data TriggerRow is csv.Csv { word: Text, mutation: Text, kind: Text, except: Text }

data RuleRow is csv.Csv {
  rule: Text,
  after: Text,
  through: Text,
  mutation: Text,
  kind: Text,
  except: Text,
  always: Text,
}

// A file's rows, each with the line that it's on.
data Sheet<Row> { file: Text, rows: List<(Int, Row)> }

data Sheets {
  letters: Sheet<LetterRow>,
  dictionary: Sheet<EntryRow>,
  mutations: Sheet<MutationRow>,
  endings: Sheet<EndingRow>,
  triggers: Sheet<TriggerRow>,
  grammar: Sheet<RuleRow>,
}

// `read` returns the text of the file with a given name, and `read_optional` returns none if
// there's no such file. Warnings go to the log.
pub fn load<E>(read: fn(Str) -> Text fails E, read_optional: fn(Str) -> Text? fails E) -> Lexicon {
  sheets = Sheets {
    letters: sheet_of<LetterRow>("letters.csv", read("letters.csv")),
    dictionary: sheet_of<EntryRow>("dictionary.csv", read("dictionary.csv")),
    mutations: sheet_of<MutationRow>("mutations.csv", read("mutations.csv")),
    endings: sheet_of<EndingRow>("endings.csv", read("endings.csv")),
    triggers: sheet_of<TriggerRow>("triggers.csv", read("triggers.csv")),
    grammar: optional_sheet_of<RuleRow>("grammar.csv", read_optional("grammar.csv")),
  }

  tables = tables_of(sheets)
  warn_of_unknown_kinds(sheets, tables)
  Lexicon(tables)
}

// Such a kind matches nothing. Its row isn't refused, since its entries may come later.
fn warn_of_unknown_kinds(sheets: Sheets, tables: Tables) {
  var kinds = Set<Text>()
  for entry in tables.entries { kinds.extend(entry.kinds) }
  for at, ending in tables.endings {
    if ending.kind is some(kind) and not kinds.has(kind) {
      sheets.endings.warn(at, "no entry has the kind {kind}")
    }
  }

  // A word takes just one ending, so no ending can match the kinds that another gives it.
  for ending in tables.endings { kinds.extend(ending.becomes else continue) }
  for at, trigger in tables.triggers {
    if trigger.call.kind is some(kind) and not kinds.has(kind) {
      sheets.triggers.warn(at, "no entry has, and no ending gives, the kind {kind}")
    }
  }

  for at, rule in tables.rules {
    var named = Set.of(rule.after)
    if rule.through is some(kind) { named.add(kind) }
    if rule.call.kind is some(kind) { named.add(kind) }
    for kind in named.difference(kinds) {
      sheets.grammar.warn(at, "no entry has, and no ending gives, the kind {kind}")
    }
  }
}

fn Sheet.warn<Row>(self, at: Int, problem: LogLine) {
  Log.line("warning: {@file}, line {@rows[at].0}: {problem}")
}

fn tables_of(sheets: Sheets) -> Tables {
  // No row is lost, and none is made up.
  claim if succeeds {
    result.alphabet.long_letters.size == sheets.letters.rows.size
      and result.entries.size == sheets.dictionary.rows.size
      and result.mutations.size == sheets.mutations.rows.size
      and result.endings.size == sheets.endings.rows.size
      and result.triggers.size == sheets.triggers.rows.size
      and result.rules.size == sheets.grammar.rows.size
  }

  claim if succeeds {
    every at, (_, row) in sheets.letters.rows { result.alphabet.long_letters[at] == letter_of(row) }
      and every at, (_, row) in sheets.dictionary.rows { result.entries[at] == entry_of(row) }
      and every at, (_, row) in sheets.mutations.rows { result.mutations[at] == mutation_of(row) }
      and every at, (_, row) in sheets.endings.rows { result.endings[at] == ending_of(row) }
      and every at, (_, row) in sheets.triggers.rows {
        result.triggers[at] == trigger_of(row, result.mutations)
      }
      and every at, (_, row) in sheets.grammar.rows {
        result.rules[at] == rule_of(row, result.mutations)
      }
  }

  long_letters = sheets.letters.map(letter_of)
  entries = sheets.dictionary.map(entry_of)
  mutations = sheets.mutations.map(mutation_of)
  endings = sheets.endings.map(ending_of)
  triggers = sheets.triggers.map(row => trigger_of(row, mutations))
  rules = sheets.grammar.map(row => rule_of(row, mutations))
  Tables { alphabet: Alphabet { long_letters }, entries, mutations, endings, triggers, rules }
}

fn Sheet.map<Row, T: Owned + Equal>(self, convert: fn(Row) -> T fails BadRow) -> List<T> {
  claim if succeeds {
    result.size == @rows.size and every at, (_, row) in @rows { result[at] == convert(row) }
  }

  var items = List<T>()
  for (line, row) in @rows {
    items.push(convert(row) catch BadRow { problem } {
      fail BadTable { file: @file, problem: "line {line}: {problem}" }
    })
  }

  items
}

// These keep a row's cells as the tutors wrote them, except that letters get their plain spelling,
// a list is split at its spaces, and a label loses those around it.

fn letter_of(row: LetterRow) -> Text {
  claim if succeeds { result == plain(row.letter) }

  required("letter", letters_of(row.letter))
}

fn entry_of(row: EntryRow) -> Entry {
  claim if succeeds {
    result.form == row.form and result.kinds == list_of(row.kinds) and result.meaning == row.meaning
  }

  Entry { form: form_of(row.form), kinds: checked_list(row.kinds), meaning: row.meaning }
}

fn mutation_of(row: MutationRow) -> Mutation {
  claim if succeeds {
    result.name == unicode.trim(row.mutation)
      and result.from == plain(row.from)
      and result.to == plain(row.to)
  }

  from = required("letter to change", letters_of(row.from))
  to = letters_of(row.to)
  if from == to { fail BadRow { problem: "the letter doesn't change" } }
  Mutation { name: required("mutation", unicode.trim(row.mutation)), from, to }
}

fn ending_of(row: EndingRow) -> Ending {
  claim if succeeds {
    result.name == row.ending
      and is_kind_in(result.kind, row.kind)
      and result.remove == plain(row.remove)
      and result.add == plain(row.add)
      and if list_of(row.becomes).is_empty() {
        result.becomes is none
      } else {
        result.becomes == list_of(row.becomes)
      }
  }

  becomes = checked_list(row.becomes)
  Ending {
    name: required("ending's name", row.ending),
    kind: kind_of(row.kind),
    remove: letters_of(row.remove),
    add: letters_of(row.add),
    becomes: if becomes.is_empty() { none } else { becomes },
  }
}

fn trigger_of(row: TriggerRow, mutations: [Mutation]) -> Trigger {
  claim if succeeds {
    result.word == row.word and is_call_in(result.call, row.mutation, row.kind, row.except)
  }

  call = call_of(row.mutation, row.kind, row.except, mutations)
  Trigger { word: word_of(row.word), call }
}

fn rule_of(row: RuleRow, mutations: [Mutation]) -> Rule {
  claim if succeeds {
    result.name == unicode.trim(row.rule)
      and result.after == list_of(row.after)
      and is_kind_in(result.through, row.through)
      and is_call_in(result.call, row.mutation, row.kind, row.except)
      and unicode.trim(row.always) == if result.is_always { "yes" } else { "no" }
  }

  name = required("rule's name", unicode.trim(row.rule))
  after = checked_list(row.after)
  if after.is_empty() {
    fail BadRow { problem: "a rule has to come after at least one kind" }
  }

  Rule {
    name,
    after,
    through: kind_of(row.through) catch BadRow { problem } {
      fail BadRow { problem: "in the column through, {problem}" }
    },
    call: call_of(row.mutation, row.kind, row.except, mutations),
    is_always: match unicode.trim(row.always) {
      "yes" => true
      "no" => false
      else => fail BadRow { problem: "always has to be yes or no" }
    },
  }
}

spec fn is_call_in(call: Call, mutation: Str, kind: Str, except: Str) -> Bool {
  call.mutation == unicode.trim(mutation)
    and is_kind_in(call.kind, kind)
    and call.except == list_of(plain(except))
}

fn call_of(mutation: Str, kind: Str, except: Str, mutations: [Mutation]) -> Call {
  claim if succeeds { is_call_in(result, mutation, kind, except) }

  name = unicode.trim(mutation)
  if not mutations.any(each => each.name == name) {
    fail BadRow { problem: "mutations.csv has no mutation with this name" }
  }

  Call { mutation: name, except: checked_list(plain(except)), kind: kind_of(kind) }
}

fn optional_sheet_of<Row: csv.Csv + Owned>(file: Str, text: Str?) -> Sheet<Row> {
  if text is some(found) { sheet_of<Row>(file, found) } else { Sheet { file, rows: [] } }
}

fn sheet_of<Row: csv.Csv + Owned>(file: Str, text: Str) -> Sheet<Row> {
  var rows = List<(Int, Row)>()
  header = {
    var reader = csv.named_reader(text, ',')
    while reader.next() {
      // Spreadsheets save an empty row as a line of commas.
      if reader.row.all(cell => cell.is_blank()) { continue }
      rows.push((reader.line, reader.decode<Row>(csv.RecordOptions { trim_cells: true })))
    }

    copy reader.names
  } catch e {
    fail BadTable { file, problem: "{e}" }
  }

  // Decoding a row looks for its columns, but there may have been no row.
  columns = csv.column_names<Row>()
  if rows.is_empty() and not columns.all(column => header.any(name => name.trim() == column)) {
    fail BadTable { file, problem: "the first row has to name the columns: {columns.join(",")}" }
  }

  Sheet { file, rows }
}

// No word or phrase of a passage could match a form such as "-od" or "Sut wyt ti?".
fn form_of(cell: Str) -> Text {
  key = plain(required("form", cell))
  words = bare_words(key)
  outside = key[..words.first()?.start else 0] + key[(words.last()?.end else 0)..]
  if words.is_empty() or not outside.chars.all(is_apostrophe) {
    fail BadRow { problem: "the form has to begin and end with a word" }
  }

  cell
}

fn word_of(cell: Str) -> Text {
  if bare_words(cell).size != 1 { fail BadRow { problem: "a trigger has to be one word" } }
  form_of(cell)
}

fn letters_of(cell: Str) -> Text {
  if not cell.chars.all(is_part_of_word) {
    fail BadRow { problem: "write only letters, with no hyphens, apostrophes or spaces" }
  }

  plain(cell)
}

fn required(column: Str, cell: Str) -> Text {
  if cell.is_empty() { fail BadRow { problem: "the {column} is blank" } }
  cell
}

// `kind` is all that the cell has, and is none just if that's blank.
spec fn is_kind_in(kind: Text?, cell: Str) -> Bool {
  list_of(cell).size <= 1 and kind == list_of(cell).first()
}

fn kind_of(cell: Str) -> Text? {
  kinds = checked_list(cell)
  if kinds.size > 1 { fail BadRow { problem: "a row can have only one kind" } }
  kinds.first()
}

// A comma would become part of the item before it, which would then match nothing.
fn checked_list(cell: Str) -> List<Text> {
  if cell.has(',') or cell.has(';') {
    fail BadRow { problem: "write a list with spaces, and no commas or semicolons" }
  }

  list_of(cell)
}

// Splits a cell whose items have spaces between them.
fn list_of(cell: Str) -> List<Text> { unicode.words(cell).map(item => copy item) }
