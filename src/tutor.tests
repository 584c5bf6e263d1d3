// Checks whole replies against what a tutor would work out by hand, from the CSV files to the JSON.
// The tables are drawn, and the page is mostly made of words and phrases that they allow.
import json
import ./job { Job }
import ./lexicon { Call, Ending, Entry, Mutation, Reading, Trigger }
import ./model { Character, Kind, Spelling, letters_of, spelled, written_as }
import ./protocol { Page, Reply, Suggestion, Word }
import ./tables

table Joint  | text: Str {
  space      | " "
  apostrophe | "'"
  comma      | ", "
  paragraph  | "\n\n"
}

type Name = soft | nasal
type Elision = first | last

data Form {
  first: (Character, Spelling),
  rest: List<(Joint, Character)> where it.size <= 2,
  elision: Elision?,
}

// The numbers choose an entry, an ending and a mutation.
data Choice { entry: u8, ending: u8, mutation: u8, is_capitals: Bool, joint: Joint? }

data Lesson {
  long_letters: List<(Character, Character)> where it.size <= 2,
  entries: List<(Form, Kind)> where 1 <= it.size <= 4,
  mutations: List<(Name, Character, Spelling)> where 2 <= it.size <= 4,
  endings: List<(Kind?, Character?, Spelling, Kind?)> where it.size <= 2,
  triggers: List<(Character, u8, Kind?, Character?)> where 2 <= it.size <= 6,
  page: List<(Character?, Choice)> where 2 <= it.size <= 6,  // A character is a word of its own.
}

data Rows {
  long_letters: List<Text>,
  entries: List<Entry>,
  mutations: List<Mutation>,
  endings: List<Ending>,
  triggers: List<Trigger>,
}

fn form_of(form: Form) -> Text {
  var text = form.first.0.name + spelled(form.first.1)
  for (joint, word) in form.rest {
    text += (if joint is :paragraph { " " } else { joint.text }) + word.name
  }

  if form.elision == :first { "'{text}" } else if form.elision == :last { "{text}'" } else { text }
}

fn rows_of(lesson: Lesson) -> Rows {
  mutations = lesson.mutations.map(((name, from, to)) => {
    Mutation { name: name.name, from: from.name, to: if to == [from] { "" } else { spelled(to) } }
  })

  Rows {
    long_letters: lesson.long_letters.map(((first, second)) => spelled([first, second])),
    entries: lesson.entries.map(((form, kind)) => {
      Entry { form: form_of(form), kinds: [kind.name], meaning: "a \"{kind}\", say" }
    }),
    endings: lesson.endings.map(((kind, remove, add, becomes)) => Ending {
      name: "{kind?.name else "any"} to {becomes?.name else "same"}",
      kind: kind?.name,
      remove: remove?.name else "",
      add: spelled(add),
      becomes: if becomes is some(label) { [label.name] } else { none },
    }),
    triggers: lesson.triggers.map(((word, number, kind, except)) => Trigger {
      word: word.name,
      call: drawn_call(mutations, number, kind, except),
    }),
    mutations,
  }
}

fn drawn_call(mutations: [Mutation], number: u8, kind: Kind?, except: Character?) -> Call {
  Call {
    mutation: mutations[number % mutations.size].name,
    kind: kind?.name,
    except: if except is some(letter) { [letter.name] } else { [] },
  }
}

fn cells_of(call: Call) -> Text {
  "{call.mutation},{call.kind else ""},{call.except.join(" ")}"
}

fn Rows.csv(self, file: Str) -> Text {
  lines: List<Text> = match file {
    "letters.csv" => ["letter"] + @long_letters.map(letter => letter.upper_ascii())
    "dictionary.csv" => ["form,kinds,meaning"] + @entries.map(row => {
      "\"{row.form}\",{row.kinds[0]},\"{row.meaning.replace("\"", "\"\"")}\""
    })
    "mutations.csv" =>
      ["to,from,mutation"] + @mutations.map(row => "{row.to},{row.from},{row.name}")
    "endings.csv" => ["ending,kind,remove,add,becomes"] + @endings.map(row => {
      "{row.name},{row.kind else ""},{row.remove},{row.add},{(row.becomes else []).join(" ")}"
    })
    else => ["word,mutation,kind,except"]
      + @triggers.map(row => { "{row.word.upper_ascii()},{cells_of(row.call)}" })
  }

  lines.join("\n")
}

fn page_of(lesson: Lesson, rows: Rows) -> Text {
  var text = ""
  for (before, choice) in lesson.page {
    entry = rows.entries[choice.entry % rows.entries.size]
    ending = rows.endings.get(choice.ending % (rows.endings.size + 1))
    mutation = rows.mutations.get(choice.mutation % (rows.mutations.size + 1))
    word = written_as(Reading { entry, ending, mutation }, rows.long_letters) else entry.form
    if before is some(letter) { text += "{letter} " }
    text += if choice.is_capitals { word.upper_ascii() } else { word }
    text += choice.joint?.text else " "
  }

  text
}

// Tries every entry with every rule. A row that's repeated counts once.
fn Rows.readings(self, written: Str) -> List<Reading> {
  key = written.lower_ascii().split(' ').filter(part => not part.is_empty()).join(" ")
  var readings = List<Reading>()
  for entry in @entries {
    for i in 0..=@endings.size {
      for j in 0..=@mutations.size {
        reading = Reading { entry, ending: @endings.get(i), mutation: @mutations.get(j) }
        if written_as(reading, @long_letters) == key { readings.push_unique(reading) }
      }
    }
  }

  readings
}

fn Rows.fit(self, reading: Reading, previous: Str?) -> Text {
  unmutated =
    written_as(Reading { ..reading, mutation: none }, @long_letters) else panic("it's allowed")
  letter = letters_of(unmutated, @long_letters).first() else ""
  kinds = reading.ending?.becomes else reading.entry.kinds

  // What each trigger asks for, where "nothing" means that it leaves this letter alone.
  var wishes = List<Text>()
  for trigger in @triggers {
    if trigger.word != (previous else "").lower_ascii() { continue }
    if trigger.call.kind is some(kind) and not kinds.has(kind) { continue }
    has_rule = @mutations.any(rule => rule.name == trigger.call.mutation and rule.from == letter)
    wishes.push(
      if has_rule and not trigger.call.except.has(letter) {
        trigger.call.mutation
      } else {
        "nothing"
      }
    )
  }

  if reading.mutation is some(rule) {
    return if wishes.has(rule.name) { "expected" } else { "unexplained" }
  }

  if wishes.is_empty() or wishes.has("nothing") { "plain" } else { "mutation_missing" }
}

fn Rows.expect_shown(self, shown: [Suggestion], written: Str, previous: Str?) {
  expected = @readings(written).map(reading => {
    var line = "{@fit(reading, previous)}: {reading.entry.form}, {reading.entry.meaning}"
    if reading.ending is some(rule) { line += " + {rule.name} {rule.remove}>{rule.add}" }
    if reading.mutation is some(rule) { line += " + {rule.name} {rule.from}>{rule.to}" }
    line
  })

  found = shown.map(each => {
    rules = each.steps.filter(step => step.change is not :spelling)
    "{each.fit}: {each.form}, {each.meaning}"
      + rules.map(step => " + {step.name} {step.remove}>{step.add}").join("")
  })

  expect found.sorted() == expected.sorted()
  ranks = ["expected", "plain", "unexplained", "mutation_missing"]
  expect shown.map(each => ranks.find(each.fit.name) else panic("a fit has a rank")).is_sorted()
}

fn count_words(text: Str) -> Int {
  text.split_in(ascii_set(" ',")).filter(part => not part.is_empty()).size
}

// No rule has added a word to the entry's form, or taken one away.
fn Rows.keeps_words(self, reading: Reading) -> Bool {
  [Reading { ..reading, mutation: none }, reading].all(each => {
    count_words(written_as(each, @long_letters) else "") == count_words(reading.entry.form)
  })
}

fn answers(rows: Rows, text: Str) -> List<Word> {
  lexicon = tables.load(file => rows.csv(file), _ => none) catch e { panic("{e}") }
  var job = Job.for_page(Page { id: 1, text }), lines = ""
  while not job.is_done { lines += job.next_batch(lexicon).text }
  lines.lines().filter_map(line => {
    if (json.decode<Reply>(line) catch e { panic("{e}") }) is :word(word) {
      copy word
    } else {
      none
    }
  })
}

test "each word of a page has the readings, fits and phrases that a tutor would give it" (
  lesson: Lesson,
) {
  rows = rows_of(lesson)
  text = page_of(lesson, rows)
  words = answers(rows, text)
  expect words.size == count_words(text.replace("\n", " "))

  starts = words.map(word => word.start else panic("a page's word has a start"))
  ends = List.filled_by(words.size, at => starts[at] + words[at].written.size)
  bare = List.filled_by(words.size, at => {
    written = words[at].written
    (starts[at] + Int(written.starts_with("'")), ends[at] - Int(written.ends_with("'")))
  })

  for at, word in words {
    expect text[starts[at]..ends[at]] == word.written
    runs_on = at > 0 and text[ends[at - 1]..starts[at]].trim_chars(ascii_set(" '")).is_empty()
    expect word.previous == if runs_on { words[at - 1].written } else { none }
    rows.expect_shown(word.readings, word.written, word.previous)
    for phrase in word.phrases {
      rows.expect_shown(phrase.readings, phrase.written, words[at - phrase.words_before].previous)
    }

    // Whichever apostrophes were meant, that spelling is shown once, with its readings.
    var spellings = List<Text>()
    for start in widened(text, bare[at].0, -1) {
      for end in widened(text, bare[at].1, 1) {
        written = text[start..end]
        if written != word.written and not rows.readings(written).is_empty() {
          spellings.push(written)
        }
      }
    }

    expect word.other_spellings.map(other => other.written).sorted() == spellings.sorted()
    for other in word.other_spellings {
      rows.expect_shown(other.readings, other.written, word.previous)
    }

    // A word that stands apart is taken in a spelling that has a reading, if it has one.
    for start in widened(text, starts[at], -1) {
      for end in widened(text, ends[at], 1) {
        is_free = (at == 0 or ends[at - 1] < starts[at] - 1) and not word.written.contains("'")
        if is_free and not rows.readings(text[start..end]).is_empty() {
          expect not word.readings.is_empty()
        }
      }
    }
  }

  for first in 0..words.size {
    for last in first + 1..min(first + 3, words.size) {
      for start in widened(text, bare[first].0, -1) {
        for end in widened(text, bare[last].1, 1) {
          written = text[start..end]
          if not rows.readings(written).any(reading => rows.keeps_words(reading)) { continue }
          for at in first..=last {
            expect words[at].phrases.count(phrase => {
              phrase.written == written
                and phrase.words_before == at - first
                and phrase.words_after == last - at
            }) == 1
          }
        }
      }
    }
  }
}

// Returns an edge of a word, and where it would be if it took in an apostrophe in that direction.
fn widened(text: Str, edge: Int, direction: Int) -> List<Int> {
  if text.get(min(edge, edge + direction)) == '\'' { [edge, edge + direction] } else { [edge] }
}
