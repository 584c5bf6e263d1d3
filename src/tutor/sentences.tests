// Drawn tables seldom give a long run of words that have readings, so these are fixed but for their
// rules. "Fan" has two genders, and the phrases overlap.
import /src/protocol { Suggestion, Word }
import /src/replies { all_readings }
import /src/rows { Call, Ending, Entry, Mutation, Rule, Trigger }
import ./agreement { answers, expect_tutor_to_agree }
import ./tutor { Rows }

table Vocabulary | text: Str {
  cath           | "Cath"
  fan            | "fan"
  ci             | "ci"
  du             | "du"
  ddu            | "ddu"
  fawr           | "fawr"
  dduach         | "dduach"
  mawrach        | "mawrach"
}

table Label | kinds: Str {
  feminine  | "noun feminine"
  noun      | "noun"
  adjective | "adjective"
}

data Sentence {
  rules: List<(Label, Bool, Bool, Bool)> where it.size <= 3,
  words: List<(Vocabulary, u8)> where 4 <= it.size <= 10,
}

fn sentence_rows(sentence: Sentence) -> Rows {
  entries = [
    ("cath", "noun feminine"),
    ("fan", "noun feminine"),
    ("man", "noun"),
    ("ci", "noun"),
    ("du", "adjective"),
    ("mawr", "adjective"),
    ("ci du", "noun feminine"),
    ("du cath", "noun"),
    ("fan du", "adjective"),
    ("ddu ci", "adjective"),
  ]
  Rows {
    long_letters: ["dd", "ch", "th"],
    entries: entries.map(((form, kinds)) => Entry { form, kinds: words_in(kinds), meaning: "" }),
    mutations: [("d", "dd"), ("m", "f"), ("c", "g")].map(((from, to)) => {
      Mutation { name: "soft", from, to }
    }),
    endings: [Ending { name: "more", kind: "adjective", remove: "", add: "ach" }],
    triggers: [Trigger { word: "ci", call: Call { mutation: "soft", kind: none, except: ["m"] } }],
    rules: sentence.rules.map(((after, is_narrow, is_for_any, is_optional)) => Rule {
      name: after.name,
      after: words_in(after.kinds),
      through: if is_narrow { none } else { "adjective" },
      call: Call {
        mutation: "soft",
        kind: if is_for_any { none } else { "adjective" },
        except: [],
      },
      is_always: not is_optional,
    }),
  }
}

fn words_in(text: Str) -> List<Text> { text.words().map(word => copy word) }

fn Sentence.text(self) -> Text {
  @words.map(((word, gap)) => word.text + if gap % 16 == 5 { ", " } else { " " }).join("")
}

test "each word of a sentence has the reasons that a tutor would give it" (sentence: Sentence) {
  expect_tutor_to_agree(sentence_rows(sentence), sentence.text())
}

// Leaves out the fits, the reasons and the order of the readings.
fn unranked(words: [Word]) -> List<List<Text>> {
  words.map(word => {
    all_readings(word).map(each => "{Suggestion { ..each, fit: :plain, because: [] }}").sorted()
  })
}

test "the rules never add or hide a reading, even among endings that look the same" (
  sentence: Sentence,
  twins: [Label; 2],
  trigger: Label,
) {
  var rows = sentence_rows(sentence)
  for label in twins {
    rows.endings.push(Ending { ..rows.endings[0], becomes: words_in(label.kinds) })
  }

  call = Call { mutation: "soft", kind: trigger.name, except: [] }
  rows.triggers.push(Trigger { word: "cath", call })
  expect unranked(answers(rows, sentence.text()))
    == unranked(answers(Rows { ..rows, rules: [] }, sentence.text()))
}
