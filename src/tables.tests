import ./samples

fn problem(file: Str, text: Str) -> Text {
  _ = samples.load_with(file, text) catch e { return "{e}" }
  "none"
}

test "a dictionary is read as a spreadsheet saves it" {
  text = "\u{feff}meaning,form,kinds,notes\r\n\"cat, puss\", cath ,noun  feminine,week 1\r\n,,,\r\n"
  expect samples.load_with("dictionary.csv", text).trace("cath").map(reading => reading.entry)
    == [Entry { form: "cath", kinds: ["noun", "feminine"], meaning: "cat, puss" }]
}

test "a mistake in the dictionary is reported with its line" {
  expect problem("dictionary.csv", "form,kinds,meaning\nci,noun,dog\n,noun,cat\n")
    == "dictionary.csv, line 3: the form is blank"
  expect problem("dictionary.csv", "form,kinds,meaning\nci,noun\n")
    == "dictionary.csv, a row has a different number of cells than the header, on line 2"
  expect problem("dictionary.csv", "word,kinds,meaning\nci,noun,dog\n")
    == "dictionary.csv, form: there's no column with this name (no field matches 'word'), on line 2"
}

test "a file needs its header, even if it has no other rows" {
  for (file, bytes) in samples.files {
    lines = bytes.utf8_lossy().lines().map(line => copy line)
    row = if file == "grammar.csv" { "x,noun,,soft,verb,ll,yes" } else { lines[1] }
    for text in ["", "\n", row] {
      expect problem(file, text) == "{file}, the first row has to name the columns: {lines[0]}"
    }
  }

  expect problem("letters.csv", "notes, letter\n") == "none"

  // The sample's row has the same cell twice, which is noticed first.
  expect problem("grammar.csv", "feminine noun,noun feminine,adjective,soft,adjective,,yes")
    == "grammar.csv, two columns have the same name, on line 1"
}

test "a mutation has to change a letter" {
  expect problem("mutations.csv", "mutation,from,to\nsoft,,g\n")
    == "mutations.csv, line 2: the letter to change is blank"
  expect problem("mutations.csv", "mutation,from,to\nsoft,G,g\n")
    == "mutations.csv, line 2: the letter doesn't change"
}

test "a trigger has to name a mutation" {
  expect problem("triggers.csv", "word,mutation,kind,except\ndy,sfot,,\n")
    == "triggers.csv, line 2: mutations.csv has no mutation with this name"
}

test "a row that could never match is refused" {
  form = each("-od", "Sut wyt ti?", "'")
  expect problem("dictionary.csv", "form,kinds,meaning\n{form},,\n")
    == "dictionary.csv, line 2: the form has to begin and end with a word"
  expect problem("endings.csv", "ending,kind,remove,add,becomes\nplural,,,-od,\n")
    == "endings.csv, line 2: write only letters, with no hyphens, apostrophes or spaces"
  expect problem("triggers.csv", "word,mutation,kind,except\ni'w,soft,,\n")
    == "triggers.csv, line 2: a trigger has to be one word"
}

test "exceptions with a comma between them are refused" {
  expect problem("triggers.csv", "word,mutation,kind,except\ny,soft,feminine,\"ll, rh\"\n")
    == "triggers.csv, line 2: write a list with spaces, and no commas or semicolons"
}

test "a row with two kinds, which no entry could match, is refused" {
  expect problem("endings.csv", "ending,kind,remove,add,becomes\nplural,noun feminine,,od,\n")
    == "endings.csv, line 2: a row can have only one kind"
  expect problem("triggers.csv", "word,mutation,kind,except\ny,soft,noun feminine,\n")
    == "triggers.csv, line 2: a row can have only one kind"
}

// Returns a file that has `cell` in one column.
table file_with(column: Str, cell: Str) -> (Text, Text) {
  "kinds"   | _ => ("dictionary.csv", "form,kinds,meaning\ncath,\"{cell}\",cat")
  "kind"    | _ => ("endings.csv", "ending,kind,remove,add,becomes\nplural,\"{cell}\",,od,")
  "becomes" | _ => ("endings.csv", "ending,kind,remove,add,becomes\nplural,,,od,\"{cell}\"")
  "trigger" | _ => ("triggers.csv", "word,mutation,kind,except\ny,soft,\"{cell}\",")
  "except"  | _ => ("triggers.csv", "word,mutation,kind,except\ny,soft,,\"{cell}\"")
  _         | _ => ("mutations.csv", "mutation,from,to\nsoft,c,g\nnasal,b,m\naspirate,c,ch\nadded-h,a,ha\n\"{cell}\",t,d")
}

// Returns none if the cell is refused.
fn lexicon_with(column: Str, cell: Str) -> Lexicon? {
  (file, text) = file_with(column, cell)
  samples.load_with(file, text) catch _ { return none }
}

test "no kind of space around a cell changes what it says" {
  column = each("kinds", "kind", "becomes", "trigger", "except", "mutation")
  (cell, space) = (each("", "ll"), each(" ", "\t", "\n", "\u{a0}"))
  expect lexicon_with(column, space + cell + space) == lexicon_with(column, cell)
}

test "a list is read as its items, or else is refused" {
  column = each("kinds", "becomes", "except")
  tidy = lexicon_with(column, "ll rh") else panic("a tidy list is read")
  found = lexicon_with(column, "ll{each(",", ", ", ";", " ; ", "\n", "\u{a0}")}rh")
  expect found is none or found == tidy
}

const grammar_header = "rule,after,through,mutation,kind,except,always\n"

test "a row of grammar is read as it's written" {
  space = each("", " ", "\u{a0}")
  cells = ["a rule", "noun feminine", "adjective", "soft", "verb", "Ll rh", "no"]
  row = cells.map(cell => space + cell + space).join(",")
  expect samples.load_with("grammar.csv", grammar_header + row).rules == [
    Rule {
      name: "a rule",
      after: ["noun", "feminine"],
      through: "adjective",
      call: Call { mutation: "soft", kind: "verb", except: ["ll", "rh"] },
      is_always: false,
    },
  ]
}

fn grammar_problem(row: Str) -> Text {
  copy problem("grammar.csv", grammar_header + row).trim_prefix("grammar.csv, line 2: ")
}

test grammar_problem {
  "x,noun,,soft,,,yes"               => "none"
  ",noun,,soft,,,yes"                => "the rule's name is blank"
  "\u{a0},noun,,soft,,,yes"          => "the rule's name is blank"
  "x,\u{a0},,soft,,,yes"             => "a rule has to come after at least one kind"
  "x,noun;feminine,,soft,,,yes"      => "write a list with spaces, and no commas or semicolons"
  "x,noun,noun adjective,soft,,,yes" => "in the column through, a row can have only one kind"
  "x,noun,,,,,yes"                   => "mutations.csv has no mutation with this name"
  "x,noun,,soft,noun verb,,yes"      => "a row can have only one kind"
  "x,noun,,soft,,ll;rh,yes"          => "write a list with spaces, and no commas or semicolons"
  "x,noun,,soft,,,"                  => "always has to be yes or no"
  "x,noun,,soft,,,Yes"               => "always has to be yes or no"
}
