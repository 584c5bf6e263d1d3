// Drawn tables seldom know two words that share an apostrophe, so these have few other words.
import /src/rows { Call, Entry, Mutation, Rule, Trigger }
import ./agreement { answers, expect_tutor_to_agree }
import ./tutor { Rows }

type Short = i | n
type Listing = entry | mutated | soft_trigger | aspirate_trigger
type Target = tad | dad | thad

table Edges | before: Str | after: Str {
  neither   | ""          | ""
  first     | "'"         | ""
  last      | ""          | "'"
  both      | "'"         | "'"
}

table Mark | text: Str {
  shared   | "'"
  space    | " "
  opening  | " '"
  closing  | "' "
}

data Dialect {
  listings: List<(Short, Edges, Listing)> where 2 <= it.size <= 7,
  has_rule: Bool,
  words: List<(Mark, Short, (Mark, Target)?)> where 2 <= it.size <= 8,
  end: Mark,
}

fn dialect_rows(dialect: Dialect) -> Rows {
  soft = Call { mutation: "soft", kind: none, except: [] }
  var forms: List<Text> = ["tad"], triggers = List<Trigger>()
  for (short, edges, listing) in dialect.listings {
    word = "{edges.before}{short}{edges.after}"
    match listing {
      :entry => forms.push(word)
      :mutated => forms.push("g{word}")
      :soft_trigger => triggers.push(Trigger { word, call: soft })
      :aspirate_trigger =>
        triggers.push(Trigger { word, call: Call { ..soft, mutation: "aspirate" } })
    }
  }

  rule = Rule { name: "noun", after: ["noun"], through: none, call: soft, is_always: true }
  Rows {
    long_letters: ["th"],
    entries: forms.map(form => Entry { form, kinds: ["noun"], meaning: "" }),
    mutations: [("soft", "g", ""), ("soft", "t", "d"), ("aspirate", "t", "th")].map(
      ((name, from, to)) => { Mutation { name, from, to } }
    ),
    endings: [],
    triggers,
    rules: if dialect.has_rule { [rule] } else { [] },
  }
}

fn Dialect.text(self) -> Text {
  var text = ""
  for (mark, short, next) in @words {
    text += "{mark.text}{short}"
    if next is some((gap, target)) { text += "{gap.text}{target}" }
  }

  text + @end.text
}

test "words beside apostrophes are split and ranked as a tutor would" (dialect: Dialect) {
  expect_tutor_to_agree(dialect_rows(dialect), dialect.text())
}

fn split_by(rows: Rows, text: Str) -> List<Text> { answers(rows, text).map(word => word.written) }

test "a trigger's word has the same apostrophes, whether or not it has an entry" (
  dialect: Dialect,
) {
  rows = dialect_rows(dialect)
  entries =
    rows.entries + rows.triggers.map(each => Entry { form: each.word, kinds: [], meaning: "" })
  expect split_by(rows, dialect.text()) == split_by(Rows { ..rows, entries }, dialect.text())
}
