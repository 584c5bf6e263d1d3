// Checks whole replies against what a tutor would work out by hand, from the CSV files to the JSON.
// The tables are drawn, and the page is mostly made of words and phrases that they allow.
import ./drawn { Character, Kind, Spelling, spelled }
import ./explanation { Step }
import ./model { key_of, letters_of, written_as }
import ./protocol { Reason, Suggestion, Word }
import ./replies { all_readings, page }
import ./rows { Call, Ending, Entry, Mutation, Reading, Rule, Trigger }
import ./tables

table Joint  | text: Str {
  space      | " "
  apostrophe | "'"
  comma      | ", "
  paragraph  | "\n\n"
}

type Name = soft | nasal
type Elision = first | last

data Form {
  first: (Character, Spelling),
  rest: List<(Joint, Character)> where it.size <= 2,
  elision: Elision?,
  capitals: u8,
  is_curled: Bool,
}

// The first three numbers choose an entry, an ending and a mutation.
data Choice { entry: u8, ending: u8, mutation: u8, capitals: u8, is_capitals: Bool, joint: Joint? }

data Lesson {
  long_letters: List<(Character, Character)> where it.size <= 2,
  entries: List<(Form, Kind)> where 1 <= it.size <= 4,
  mutations: List<(Name, Character, Spelling)> where 2 <= it.size <= 4,
  endings: List<(Kind?, Character?, Spelling, Kind?)> where it.size <= 2,
  triggers: List<(Character, u8, Kind?, Character?)> where 2 <= it.size <= 6,
  rules: List<(Kind, Kind?, u8, Kind?, Character?, Bool)> where it.size <= 3,
  page: List<(Character?, Choice)> where 2 <= it.size <= 6,  // A character is a word of its own.
}

data Rows {
  long_letters: List<Text>,
  entries: List<Entry>,
  mutations: List<Mutation>,
  endings: List<Ending>,
  triggers: List<Trigger>,
  rules: List<Rule>,
}

fn form_of(form: Form) -> Text {
  var text = form.first.0.name + spelled(form.first.1)
  for (joint, word) in form.rest {
    text += (if joint is :paragraph { " " } else { joint.text }) + word.name
  }

  if form.elision == :first { text = "'{text}" }
  if form.elision == :last { text = "{text}'" }
  capitalized(text, form.capitals).replace("'", if form.is_curled { "’" } else { "'" })
}

// Each bit of `capitals` stands for one character, and then they repeat.
fn capitalized(text: Str, capitals: u8) -> Text {
  List
    .filled_by(text.size, at => {
      character = text[at..at + 1]
      if ((capitals >> (at % 8)) & 1) == 1 { character.upper_ascii() } else { copy character }
    })
    .join("")
}

fn rows_of(lesson: Lesson) -> Rows {
  mutations = lesson.mutations.map(((name, from, to)) => {
    Mutation { name: name.name, from: from.name, to: if to == [from] { "" } else { spelled(to) } }
  })

  Rows {
    long_letters: lesson.long_letters.map(((first, second)) => spelled([first, second])),
    entries: lesson.entries.map(((form, kind)) => {
      Entry { form: form_of(form), kinds: [kind.name], meaning: "a \"{kind}\", say" }
    }),
    endings: lesson.endings.map(((kind, remove, add, becomes)) => Ending {
      name: "{kind?.name else "any"} to {becomes?.name else "same"}",
      kind: kind?.name,
      remove: remove?.name else "",
      add: spelled(add),
      becomes: if becomes is some(label) { [label.name] } else { none },
    }),
    triggers: lesson.triggers.map(((word, number, kind, except)) => Trigger {
      word: word.name,
      call: drawn_call(mutations, number, kind, except),
    }),
    rules: lesson.rules.map(((after, through, number, kind, except, is_always)) => Rule {
      name: "after {after}",
      after: [after.name],
      through: through?.name,
      call: drawn_call(mutations, number, kind, except),
      is_always,
    }),
    mutations,
  }
}

fn drawn_call(mutations: [Mutation], number: u8, kind: Kind?, except: Character?) -> Call {
  Call {
    mutation: mutations[number % mutations.size].name,
    kind: kind?.name,
    except: if except is some(letter) { [letter.name] } else { [] },
  }
}

fn cells_of(call: Call) -> Text {
  "{call.mutation},{call.kind else ""},{call.except.join(" ")}"
}

fn Rows.csv(self, file: Str) -> Text {
  lines: List<Text> = match file {
    "letters.csv" => ["letter"] + @long_letters.map(letter => letter.upper_ascii())
    "dictionary.csv" => ["form,kinds,meaning"] + @entries.map(row => {
      "\"{row.form}\",{row.kinds.join(" ")},\"{row.meaning.replace("\"", "\"\"")}\""
    })
    "mutations.csv" =>
      ["to,from,mutation"] + @mutations.map(row => "{row.to},{row.from},{row.name}")
    "endings.csv" => ["ending,kind,remove,add,becomes"] + @endings.map(row => {
      "{row.name},{row.kind else ""},{row.remove},{row.add},{(row.becomes else []).join(" ")}"
    })
    "grammar.csv" => ["rule,after,through,mutation,kind,except,always"] + @rules.map(row => {
      always = if row.is_always { "yes" } else { "no" }
      "{row.name},{row.after.join(" ")},{row.through else ""},{cells_of(row.call)},{always}"
    })
    else => ["word,mutation,kind,except"]
      + @triggers.map(row => { "{row.word.upper_ascii()},{cells_of(row.call)}" })
  }

  lines.join("\n")
}

fn page_of(lesson: Lesson, rows: Rows) -> Text {
  var text = ""
  for (before, choice) in lesson.page {
    entry = rows.entries[choice.entry % rows.entries.size]
    ending = rows.endings.get(choice.ending % (rows.endings.size + 1))
    mutation = rows.mutations.get(choice.mutation % (rows.mutations.size + 1))
    word = written_as(Reading { entry, ending, mutation }, rows.long_letters) else key_of(entry)
    if before is some(letter) { text += "{letter} " }
    text += if choice.is_capitals { word.upper_ascii() } else { capitalized(word, choice.capitals) }
    text += choice.joint?.text else " "
  }

  text
}

fn single_spaced(text: Str) -> Text {
  text.split(' ').filter(part => not part.is_empty()).join(" ")
}

// Tries every entry with every ending and mutation. A row that's repeated counts once.
fn Rows.readings(self, written: Str) -> List<Reading> {
  key = single_spaced(written).lower_ascii()
  var readings = List<Reading>()
  for entry in @entries {
    for i in 0..=@endings.size {
      for j in 0..=@mutations.size {
        reading = Reading { entry, ending: @endings.get(i), mutation: @mutations.get(j) }
        if written_as(reading, @long_letters) == key { readings.push_unique(reading) }
      }
    }
  }

  readings
}

fn kinds_of(reading: Reading) -> List<Text> { reading.ending?.becomes else reading.entry.kinds }

fn has_all(reading: Reading, kinds: [Text]) -> Bool {
  kinds.all(kind => kinds_of(reading).has(kind))
}

// What a call asks of a reading, where "nothing" means that it leaves this letter alone. It's none
// if the call is for another kind.
fn Rows.wish(self, call: Call, reading: Reading) -> Text? {
  if call.kind is some(kind) and not kinds_of(reading).has(kind) { return none }
  unmutated =
    written_as(Reading { ..reading, mutation: none }, @long_letters) else panic("it's allowed")
  letter = letters_of(unmutated, @long_letters).first() else ""
  has_row = @mutations.any(row => row.name == call.mutation and row.from == letter)
  if has_row and not call.except.has(letter) { call.mutation } else { "nothing" }
}

// The word at `at` and the phrases that end with it. The test checks `phrases` and `previous` too.
fn ending_at(words: [Word], at: Int) -> List<Text> {
  [copy words[at].written]
    + words[at].phrases.filter(phrase => phrase.words_after == 0).map(phrase => phrase.written)
}

// Tries each rule with every earlier word and phrase.
fn Rows.sources(self, words: [Word], at: Int) -> List<(Rule, Reason)> {
  var found = List<(Rule, Reason)>()
  for rule in @rules {
    for last in 0..at {
      middle = words[last + 1..at]
      if middle.size > 3 or words[last + 1..at + 1].any(word => word.previous is none) { continue }
      passes = middle.all(word => {
        rule.through is some(kind) and @readings(word.written).any(each => has_all(each, [kind]))
      })

      for word in ending_at(words, last) {
        if passes and @readings(word).any(each => has_all(each, rule.after)) {
          mutation = rule.call.mutation
          found.push((rule, Reason { word, between: middle.size, mutation, rule: rule.name }))
        }
      }
    }
  }

  found
}

fn start_of(word: Word) -> Int { word.start else panic("a page's word has a start") }

// An apostrophe is at `offset`, and is in none of the words.
fn is_quotation_mark(text: Str, words: [Word], offset: Int) -> Bool {
  text.get(offset) == '\''
    and not words.any(word => 0 <= offset - start_of(word) < word.written.size)
}

// The word before the one at `at`, as it's written and with each choice of its quotation marks.
fn spellings_before(text: Str, words: [Word], at: Int) -> List<Text> {
  previous = words[at].previous else return []
  start = start_of(words[at - 1])
  var spellings: List<Text> = [previous]
  if not previous.starts_with("'") and is_quotation_mark(text, words, start - 1) {
    spellings.push("'{previous}")
  }

  if not previous.ends_with("'") and is_quotation_mark(text, words, start + previous.size) {
    spellings.append(spellings.map(spelling => "{spelling}'"))
  }

  spellings
}

// Returns the fit and the reasons of a reading that begins with the word at `at`.
fn Rows.verdict(self, reading: Reading, text: Str, words: [Word], at: Int) -> (Text, List<Reason>) {
  by_triggers = spellings_before(text, words, at).flat_map(word => {
    @triggers
      .filter(trigger => trigger.word == word.lower_ascii())
      .filter_map(trigger => @wish(trigger.call, reading))
      .map(mutation => Reason { word, between: 0, mutation })
  })

  wishes = by_triggers.map(reason => reason.mutation)
  by_rules =
    @sources(words, at).filter(((rule, _)) => { @wish(rule.call, reading) == rule.call.mutation })

  if reading.mutation is some(mutation) {
    reasons = (by_triggers + by_rules.map(each => each.1)).filter(
      reason => reason.mutation == mutation.name
    )
    return (if reasons.is_empty() { "unexplained" } else { "expected" }, reasons)
  }

  if words[at].phrases.any(phrase => phrase.words_before > 0) { return ("plain", []) }
  if wishes.has("nothing") { return ("plain", []) }
  if not wishes.is_empty() { return ("mutation_missing", by_triggers) }
  certain = by_rules.filter(((rule, reason)) => {
    rule.is_always and reason.between == 0 and ending_at(words, at - 1)
      .all(word => { @readings(word).all(each => has_all(each, rule.after)) })
  })

  (if certain.is_empty() { "plain" } else { "mutation_missing" }, certain.map(each => each.1))
}

fn listed(reasons: [Reason]) -> Text { reasons.map(reason => "{reason}").sorted().join(" ") }

// Works forward from the form, a character at a time. One that the mutation won't replace ends up
// at a known place in the written word, and that's where an added one gets its capital.
fn steps_of(reading: Reading, written: Str) -> List<Step> {
  Reading { entry, ending, mutation } = reading
  goal = single_spaced(written)
  replaced = mutation?.from.size else 0
  shift = (mutation?.to.size else 0) - replaced
  var steps = List<Step>(), word = entry.form
  if word.contains("’") and (ending is not none or mutation is not none) {
    straight = word.replace("’", "'")
    stem = straight.size - (ending?.remove.size else 0)
    gives = List
      .filled_by(straight.size, at => {
        saves_step = goal == written and replaced <= at < stem
        if saves_step { copy goal[at + shift..][..1] } else { copy straight[at..][..1] }
      })
      .join("")
    steps.push(Step { change: :spelling, name: "plain spelling", remove: word, add: gives, gives })
    word = gives
  }

  if ending is some(row) {
    stem = word.size - row.remove.size
    add = List
      .filled_by(row.add.size, at => {
        if stem + at < replaced {
          copy row.add[at..][..1]
        } else {
          copy goal[stem + at + shift..][..1]
        }
      })
      .join("")
    gives = word[..stem] + add
    steps.push(Step { change: :ending, name: row.name, remove: word[stem..], add, gives })
    word = gives
  }

  if mutation is some(row) {
    add = goal[..row.to.size]
    gives = add + word[replaced..]
    steps.push(Step { change: :mutation, name: row.name, remove: word[..replaced], add, gives })
    word = gives
  }

  if word != written {
    steps.push(Step {
      change: :spelling,
      name: "as written",
      remove: word,
      add: written,
      gives: written,
    })
  }

  steps
}

fn Rows.expect_shown(self, shown: [Suggestion], written: Str, text: Str, words: [Word], at: Int) {
  expected = @readings(written).map(reading => {
    (fit, reasons) = @verdict(reading, text, words, at)
    var line =
      "{fit} {listed(Set.of(reasons).keys())}: {reading.entry.form}, {reading.entry.meaning}"
    if reading.ending is some(row) { line += " + {row.name} {row.remove}>{row.add}" }
    if reading.mutation is some(row) { line += " + {row.name} {row.from}>{row.to}" }
    "{line} {steps_of(reading, written)}"
  })

  found = shown.map(each => {
    changes = each.steps.filter(step => step.change is not :spelling)
    "{each.fit} {listed(each.because)}: {each.form}, {each.meaning}"
      + changes
        .map(step => " + {step.name} {step.remove.lower_ascii()}>{step.add.lower_ascii()}")
        .join("")
      + " {each.steps}"
  })

  expect found.sorted() == expected.sorted()
  expect shown.all(each => each.because.map(reason => reason.between).is_sorted())
  ranks = ["expected", "plain", "unexplained", "mutation_missing"]
  expect shown
    .map(each => (ranks.find(each.fit.name) else panic("a fit has a rank"), each.steps.size))
    .is_sorted()
}

fn count_words(text: Str) -> Int {
  text.split_in(ascii_set(" ',")).filter(part => not part.is_empty()).size
}

// No ending or mutation has added a word to the entry's form, or taken one away.
fn Rows.keeps_words(self, reading: Reading) -> Bool {
  [Reading { ..reading, mutation: none }, reading].all(each => {
    count_words(written_as(each, @long_letters) else "") == count_words(key_of(reading.entry))
  })
}

fn answers(rows: Rows, text: Str) -> List<Word> {
  lexicon = tables.load(file => rows.csv(file), file => rows.csv(file)) catch e { panic("{e}") }
  page(lexicon, text)
}

test "each word of a page has the readings, fits and phrases that a tutor would give it" (
  lesson: Lesson,
) {
  rows = rows_of(lesson)
  expect_tutor_to_agree(rows, page_of(lesson, rows))
}

fn expect_tutor_to_agree(rows: Rows, text: Str) {
  words = answers(rows, text)
  expect words.size == count_words(text.replace("\n", " "))

  starts = words.map(start_of)
  ends = List.filled_by(words.size, at => starts[at] + words[at].written.size)
  bare = List.filled_by(words.size, at => {
    written = words[at].written
    (starts[at] + Int(written.starts_with("'")), ends[at] - Int(written.ends_with("'")))
  })

  for at, word in words {
    expect text[starts[at]..ends[at]] == word.written
    runs_on = at > 0 and text[ends[at - 1]..starts[at]].trim_chars(ascii_set(" '")).is_empty()
    expect word.previous == if runs_on { words[at - 1].written } else { none }
    rows.expect_shown(word.readings, word.written, text, words, at)
    for phrase in word.phrases {
      rows.expect_shown(phrase.readings, phrase.written, text, words, at - phrase.words_before)
    }

    // Whichever apostrophes were meant, that spelling is shown once, with its readings.
    var spellings = List<Text>()
    for start in widened(text, bare[at].0, -1) {
      for end in widened(text, bare[at].1, 1) {
        written = text[start..end]
        if written != word.written and not rows.readings(written).is_empty() {
          spellings.push(written)
        }
      }
    }

    expect word.other_spellings.map(other => other.written).sorted() == spellings.sorted()
    for other in word.other_spellings {
      rows.expect_shown(other.readings, other.written, text, words, at)
    }

    if rows.is_owed_apostrophe(text, bare, at) { expect word.written.starts_with("'") }

    // A word that stands apart is taken in a spelling that the tables know, if it has one.
    for start in widened(text, starts[at], -1) {
      for end in widened(text, ends[at], 1) {
        if end > ends[at] and rows.is_owed_apostrophe(text, bare, at + 1) { continue }
        is_free = (at == 0 or ends[at - 1] < starts[at] - 1) and not word.written.contains("'")
        if is_free and rows.knows(text[start..end]) { expect rows.knows(word.written) }
      }
    }
  }

  for first in 0..words.size {
    for last in first + 1..min(first + 3, words.size) {
      for start in widened(text, bare[first].0, -1) {
        for end in widened(text, bare[last].1, 1) {
          written = text[start..end]
          if not rows.readings(written).any(reading => rows.keeps_words(reading)) { continue }
          for at in first..=last {
            expect words[at].phrases.count(phrase => {
              phrase.written == written
                and phrase.words_before == at - first
                and phrase.words_after == last - at
            }) == 1
          }
        }
      }
    }
  }
}

fn Rows.knows(self, written: Str) -> Bool {
  not @readings(written).is_empty() or @triggers.any(each => each.word == written.lower_ascii())
}

// The word at `at` shares an apostrophe with the one before, and the tables know it with that.
// `bare` has where each word starts and ends without its apostrophes.
fn Rows.is_owed_apostrophe(self, text: Str, bare: [(Int, Int)], at: Int) -> Bool {
  (start, end) = bare.get(at) else return false
  is_shared = at > 0 and text[bare[at - 1].1..start] == "'"
  is_shared and widened(text, end, 1).any(edge => @knows(text[start - 1..edge]))
}

// Returns an edge of a word, and where it would be if it took in an apostrophe in that direction.
fn widened(text: Str, edge: Int, direction: Int) -> List<Int> {
  if text.get(min(edge, edge + direction)) == '\'' { [edge, edge + direction] } else { [edge] }
}

// Drawn tables seldom give a long run of words that have readings, so these are fixed but for their
// rules. "Fan" has two genders, and the phrases overlap.
table Vocabulary | text: Str {
  cath           | "Cath"
  fan            | "fan"
  ci             | "ci"
  du             | "du"
  ddu            | "ddu"
  fawr           | "fawr"
  dduach         | "dduach"
  mawrach        | "mawrach"
}

table Label | kinds: Str {
  feminine  | "noun feminine"
  noun      | "noun"
  adjective | "adjective"
}

data Sentence {
  rules: List<(Label, Bool, Bool, Bool)> where it.size <= 3,
  words: List<(Vocabulary, u8)> where 4 <= it.size <= 10,
}

fn sentence_rows(sentence: Sentence) -> Rows {
  entries = [
    ("cath", "noun feminine"),
    ("fan", "noun feminine"),
    ("man", "noun"),
    ("ci", "noun"),
    ("du", "adjective"),
    ("mawr", "adjective"),
    ("ci du", "noun feminine"),
    ("du cath", "noun"),
    ("fan du", "adjective"),
    ("ddu ci", "adjective"),
  ]
  Rows {
    long_letters: ["dd", "ch", "th"],
    entries: entries.map(((form, kinds)) => Entry { form, kinds: words_in(kinds), meaning: "" }),
    mutations: [("d", "dd"), ("m", "f"), ("c", "g")].map(((from, to)) => {
      Mutation { name: "soft", from, to }
    }),
    endings: [Ending { name: "more", kind: "adjective", remove: "", add: "ach" }],
    triggers: [Trigger { word: "ci", call: Call { mutation: "soft", kind: none, except: ["m"] } }],
    rules: sentence.rules.map(((after, is_narrow, is_for_any, is_optional)) => Rule {
      name: after.name,
      after: words_in(after.kinds),
      through: if is_narrow { none } else { "adjective" },
      call: Call {
        mutation: "soft",
        kind: if is_for_any { none } else { "adjective" },
        except: [],
      },
      is_always: not is_optional,
    }),
  }
}

fn words_in(text: Str) -> List<Text> { text.words().map(word => copy word) }

fn Sentence.text(self) -> Text {
  @words.map(((word, gap)) => word.text + if gap % 16 == 5 { ", " } else { " " }).join("")
}

test "each word of a sentence has the reasons that a tutor would give it" (sentence: Sentence) {
  expect_tutor_to_agree(sentence_rows(sentence), sentence.text())
}

// Leaves out the fits, the reasons and the order of the readings.
fn unranked(words: [Word]) -> List<List<Text>> {
  words.map(word => {
    all_readings(word).map(each => "{Suggestion { ..each, fit: :plain, because: [] }}").sorted()
  })
}

test "the rules never add or hide a reading, even among endings that look the same" (
  sentence: Sentence,
  twins: [Label; 2],
  trigger: Label,
) {
  var rows = sentence_rows(sentence)
  for label in twins {
    rows.endings.push(Ending { ..rows.endings[0], becomes: words_in(label.kinds) })
  }

  call = Call { mutation: "soft", kind: trigger.name, except: [] }
  rows.triggers.push(Trigger { word: "cath", call })
  expect unranked(answers(rows, sentence.text()))
    == unranked(answers(Rows { ..rows, rules: [] }, sentence.text()))
}

// Drawn tables seldom know two words that share an apostrophe, so these have few other words.
type Short = i | n
type Listing = entry | mutated | soft_trigger | aspirate_trigger
type Target = tad | dad | thad

table Edges | before: Str | after: Str {
  neither   | ""          | ""
  first     | "'"         | ""
  last      | ""          | "'"
  both      | "'"         | "'"
}

table Mark | text: Str {
  shared   | "'"
  space    | " "
  opening  | " '"
  closing  | "' "
}

data Dialect {
  listings: List<(Short, Edges, Listing)> where 2 <= it.size <= 7,
  has_rule: Bool,
  words: List<(Mark, Short, (Mark, Target)?)> where 2 <= it.size <= 8,
  end: Mark,
}

fn dialect_rows(dialect: Dialect) -> Rows {
  soft = Call { mutation: "soft", kind: none, except: [] }
  var forms: List<Text> = ["tad"], triggers = List<Trigger>()
  for (short, edges, listing) in dialect.listings {
    word = "{edges.before}{short}{edges.after}"
    match listing {
      :entry => forms.push(word)
      :mutated => forms.push("g{word}")
      :soft_trigger => triggers.push(Trigger { word, call: soft })
      :aspirate_trigger =>
        triggers.push(Trigger { word, call: Call { ..soft, mutation: "aspirate" } })
    }
  }

  rule = Rule { name: "noun", after: ["noun"], through: none, call: soft, is_always: true }
  Rows {
    long_letters: ["th"],
    entries: forms.map(form => Entry { form, kinds: ["noun"], meaning: "" }),
    mutations: [("soft", "g", ""), ("soft", "t", "d"), ("aspirate", "t", "th")].map(
      ((name, from, to)) => { Mutation { name, from, to } }
    ),
    endings: [],
    triggers,
    rules: if dialect.has_rule { [rule] } else { [] },
  }
}

fn Dialect.text(self) -> Text {
  var text = ""
  for (mark, short, next) in @words {
    text += "{mark.text}{short}"
    if next is some((gap, target)) { text += "{gap.text}{target}" }
  }

  text + @end.text
}

test "words beside apostrophes are split and ranked as a tutor would" (dialect: Dialect) {
  expect_tutor_to_agree(dialect_rows(dialect), dialect.text())
}

fn split_by(rows: Rows, text: Str) -> List<Text> { answers(rows, text).map(word => word.written) }

test "a trigger's word has the same apostrophes, whether or not it has an entry" (
  dialect: Dialect,
) {
  rows = dialect_rows(dialect)
  entries =
    rows.entries + rows.triggers.map(each => Entry { form: each.word, kinds: [], meaning: "" })
  expect split_by(rows, dialect.text()) == split_by(Rows { ..rows, entries }, dialect.text())
}
