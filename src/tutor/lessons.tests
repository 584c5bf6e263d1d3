// Draws all six tables, and a page that's mostly made of words and phrases that they allow.
import /src/drawn { Character, Kind, Spelling, spelled }
import /src/model { key_of, written_as }
import /src/rows { Call, Ending, Entry, Mutation, Reading, Rule, Trigger }
import ./agreement { expect_tutor_to_agree }
import ./tutor { Rows }

table Joint  | text: Str {
  space      | " "
  apostrophe | "'"
  comma      | ", "
  paragraph  | "\n\n"
}

type Name = soft | nasal
type Elision = first | last

data Form {
  first: (Character, Spelling),
  rest: List<(Joint, Character)> where it.size <= 2,
  elision: Elision?,
  capitals: u8,
  is_curled: Bool,
}

// The first three numbers choose an entry, an ending and a mutation.
data Choice { entry: u8, ending: u8, mutation: u8, capitals: u8, is_capitals: Bool, joint: Joint? }

data Lesson {
  long_letters: List<(Character, Character)> where it.size <= 2,
  entries: List<(Form, Kind)> where 1 <= it.size <= 4,
  mutations: List<(Name, Character, Spelling)> where 2 <= it.size <= 4,
  endings: List<(Kind?, Character?, Spelling, Kind?)> where it.size <= 2,
  triggers: List<(Character, u8, Kind?, Character?)> where 2 <= it.size <= 6,
  rules: List<(Kind, Kind?, u8, Kind?, Character?, Bool)> where it.size <= 3,
  page: List<(Character?, Choice)> where 2 <= it.size <= 6,  // A character is a word of its own.
}

fn form_of(form: Form) -> Text {
  var text = form.first.0.name + spelled(form.first.1)
  for (joint, word) in form.rest {
    text += (if joint is :paragraph { " " } else { joint.text }) + word.name
  }

  if form.elision == :first { text = "'{text}" }
  if form.elision == :last { text = "{text}'" }
  capitalized(text, form.capitals).replace("'", if form.is_curled { "’" } else { "'" })
}

// Each bit of `capitals` stands for one character, and then they repeat.
fn capitalized(text: Str, capitals: u8) -> Text {
  List
    .filled_by(text.size, at => {
      character = text[at..at + 1]
      if ((capitals >> (at % 8)) & 1) == 1 { character.upper_ascii() } else { copy character }
    })
    .join("")
}

fn rows_of(lesson: Lesson) -> Rows {
  mutations = lesson.mutations.map(((name, from, to)) => {
    Mutation { name: name.name, from: from.name, to: if to == [from] { "" } else { spelled(to) } }
  })

  Rows {
    long_letters: lesson.long_letters.map(((first, second)) => spelled([first, second])),
    entries: lesson.entries.map(((form, kind)) => {
      Entry { form: form_of(form), kinds: [kind.name], meaning: "a \"{kind}\", say" }
    }),
    endings: lesson.endings.map(((kind, remove, add, becomes)) => Ending {
      name: "{kind?.name else "any"} to {becomes?.name else "same"}",
      kind: kind?.name,
      remove: remove?.name else "",
      add: spelled(add),
      becomes: if becomes is some(label) { [label.name] } else { none },
    }),
    triggers: lesson.triggers.map(((word, number, kind, except)) => Trigger {
      word: word.name,
      call: drawn_call(mutations, number, kind, except),
    }),
    rules: lesson.rules.map(((after, through, number, kind, except, is_always)) => Rule {
      name: "after {after}",
      after: [after.name],
      through: through?.name,
      call: drawn_call(mutations, number, kind, except),
      is_always,
    }),
    mutations,
  }
}

fn drawn_call(mutations: [Mutation], number: u8, kind: Kind?, except: Character?) -> Call {
  Call {
    mutation: mutations[number % mutations.size].name,
    kind: kind?.name,
    except: if except is some(letter) { [letter.name] } else { [] },
  }
}

fn page_of(lesson: Lesson, rows: Rows) -> Text {
  var text = ""
  for (before, choice) in lesson.page {
    entry = rows.entries[choice.entry % rows.entries.size]
    ending = rows.endings.get(choice.ending % (rows.endings.size + 1))
    mutation = rows.mutations.get(choice.mutation % (rows.mutations.size + 1))
    word = written_as(Reading { entry, ending, mutation }, rows.long_letters) else key_of(entry)
    if before is some(letter) { text += "{letter} " }
    text += if choice.is_capitals { word.upper_ascii() } else { capitalized(word, choice.capitals) }
    text += choice.joint?.text else " "
  }

  text
}

test "each word of a page has the readings, fits and phrases that a tutor would give it" (
  lesson: Lesson,
) {
  rows = rows_of(lesson)
  expect_tutor_to_agree(rows, page_of(lesson, rows))
}
