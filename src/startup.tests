// What the real main says of the tables as it starts: the errors that stop it, and the warnings.
import server/scenarios { checkpoint, read_file, run_command, start, write_file }
import ./main
import ./samples
import ./scene { fits, page, send, tap, with_tables }

with scenarios

test "a bad table stops the server from starting" {
  with_tables(() => {
    write_file("tables/dictionary.csv", "form,kinds,meaning\n,noun,cat\n")
    result = run_command("--listen 127.0.0.1:8090 --tables tables")
    expect result.exit_code == 1
    expect result.stderr.contains("dictionary.csv, line 2: the form is blank")
  })
}

// Starts the server, and returns what it has logged by the time that it listens.
fn start_and_read_log() -> List<Text> {
  since = checkpoint()
  start(["--listen", "127.0.0.1:8090", "--tables", "tables"])
  since.log_lines()
}

fn add_rows(file: Str, rows: Str) {
  write_file(
    "tables/{file}",
    ((read_file("tables/{file}") else panic("no sample {file}")).bytes) + rows,
  )
}

test "a row whose kind is misspelled gets a warning, and the server still starts" {
  with_tables(() => {
    add_rows("endings.csv", "plural,plural-ion,,ion,noun plural\n")
    add_rows("triggers.csv", "y,soft,femenine,\nam,soft,plural,\n")
    expect start_and_read_log() == [
      "warning: endings.csv, line 20: no entry has the kind plural-ion",
      "warning: triggers.csv, line 25: no entry has, and no ending gives, the kind femenine",
    ]
    expect fits(send("app", tap(1, "gath", before: "y"))) == ["y: cath soft expected"]
  })
}

test "each unknown kind in a row of grammar gets a warning, after those of the triggers" {
  with_tables(() => {
    add_rows("grammar.csv", "x,noun femenine,,soft,,,yes\nx,a plural b,c,soft,d,,no\n")
    add_rows("grammar.csv", "\nx,e e,e,soft,e,,no\n")
    add_rows("triggers.csv", "y,soft,f,\n")
    unknown = "no entry has, and no ending gives, the kind"
    expect start_and_read_log() == [
      "warning: triggers.csv, line 25: {unknown} f",
      "warning: grammar.csv, line 3: {unknown} femenine",
      "warning: grammar.csv, line 4: {unknown} a",
      "warning: grammar.csv, line 4: {unknown} b",
      "warning: grammar.csv, line 4: {unknown} c",
      "warning: grammar.csv, line 4: {unknown} d",
      "warning: grammar.csv, line 6: {unknown} e",
    ]
  })
}

test "a bad row of grammar stops the server from starting" {
  with_tables(() => {
    row = each(
      "x,,,soft,,,yes",
      "x,noun,,sofft,,,yes",
      "x,noun,noun adjective,soft,,,yes",
      "x,noun,,soft,,,maybe",
    )
    add_rows("grammar.csv", row)
    result = run_command("--listen 127.0.0.1:8090 --tables tables")
    expect result.exit_code == 1
    expect result.stderr.contains("grammar.csv, line 3: ")
  })
}

test "a grammar.csv that can't be read isn't taken to be absent" {
  with_tables(() => {
    write_file("tables/grammar.csv", [0xff])
    result = run_command("--listen 127.0.0.1:8090 --tables tables")
    expect result.exit_code == 1
    expect result.stderr.contains("grammar.csv")
  })
}

test "with no grammar.csv, there's no warning, and only triggers call for mutations" {
  scenarios.run(main.main, autostart: false, () => {
    for (name, bytes) in samples.files {
      if name != "grammar.csv" { write_file("tables/{name}", bytes) }
    }

    expect start_and_read_log() == []
    expect fits(send("app", page(1, "y gath ddu"))).last() == "gath: du soft unexplained"
    expect fits(send("app", page(2, "cath du"))).last() == "cath: du  plain"
  })
}

test "the sample tables get no warning" {
  with_tables(() => { expect start_and_read_log() == [] })
}

// Matching tells all of these kinds apart.
table Kind  | label: Str {
  noun      | "noun"
  capital   | "Noun"
  longer    | "nouns"
  accent    | "lluosôg"
  combining | "lluoso\u{302}g"
}

type Kinds = List<Kind> where it.size <= 2

// A Bool says whether an empty row comes first.
data KindsUsed {
  entries: List<Kinds> where it.size <= 2,
  endings: List<(Kind?, Kinds, Bool)> where it.size <= 3,
  triggers: List<(Kind?, Bool)> where it.size <= 3,
  rules: Kinds,
}

fn cell(kinds: [Kind]) -> Text { kinds.map(kind => copy kind.label).join(" ") }

test "just the rows whose kind nothing has get a warning, which changes no answer" (
  used: KindsUsed,
) {
  listed = used.entries.flat_map(kinds => copy kinds)
  given = used.endings.flat_map(((_, becomes, _)) => copy becomes)

  // Each row has its file, its text, and its kind if that's unknown.
  var rows: List<(Text, Text, Kind?)> = [
    ("dictionary.csv", "form,kinds,meaning", none),
    ("endings.csv", "ending,kind,remove,add,becomes", none),
    ("triggers.csv", "word,mutation,kind,except", none),
    ("grammar.csv", "rule,after,through,mutation,kind,except,always", none),
  ]
  for kinds in used.entries {
    rows.push(("dictionary.csv", "cath,{cell(kinds)},cat", none))
  }

  for (kind, becomes, has_gap) in used.endings {
    if has_gap { rows.push(("endings.csv", ",,,,", none)) }
    unknown = if kind is some(each) and not listed.has(each) { kind } else { none }
    rows.push(("endings.csv", "plural, {kind?.label else ""} ,,od,{cell(becomes)}", unknown))
  }

  for (kind, has_gap) in used.triggers {
    if has_gap { rows.push(("triggers.csv", "", none)) }
    unknown = if kind is some(each) and not (listed + given).has(each) { kind } else { none }
    rows.push(("triggers.csv", "y,soft,{kind?.label else ""},", unknown))
  }

  for kind in used.rules {
    unknown: Kind? = if (listed + given).has(kind) { none } else { kind }
    rows.push(("grammar.csv", "x,{kind.label},,soft,,,yes", unknown))
  }

  with_tables(() => {
    write_rows(rows)
    var warnings = start_and_read_log()
    for at, (file, _, unknown) in rows {
      kind = unknown else continue
      line = rows[..at].count(row => row.0 == file) + 1
      expect warnings.first() is some(warning)
        and warning.starts_with("warning: {file}, line {line}: ")
        and warning.trim_suffix("\"").ends_with(kind.label)
      warnings.remove(0)
    }

    expect warnings == []

    // Those rows really are never used, and the others still are.
    request = page(1, "y gath y cath y gathod y cathod gath cath")
    answers = send("app", request)
    write_rows(rows.filter(row => row.2 is none))
    _ = start_and_read_log()
    expect send("later", request) == answers
  })
}

fn write_rows(rows: [(Text, Text, Kind?)]) {
  for file, lines in rows.group_by(row => row.0) {
    write_file("tables/{file}", lines.map(row => row.1 + "\n").join(""))
  }
}
