// A slow tutor, who works out by hand what the tables say of a word: its readings, their fits,
// reasons and steps, and which apostrophes it's owed. It shares only types with the program.
import /src/explanation { Step }
import /src/model { key_of, letters_of, written_as }
import /src/protocol { Reason, Word }
import /src/rows { Call, Ending, Entry, Mutation, Reading, Rule, Trigger }

pub data Rows {
  long_letters: List<Text>,
  entries: List<Entry>,
  mutations: List<Mutation>,
  endings: List<Ending>,
  triggers: List<Trigger>,
  rules: List<Rule>,
}

fn single_spaced(text: Str) -> Text {
  text.split(' ').filter(part => not part.is_empty()).join(" ")
}

// Tries every entry with every ending and mutation. A row that's repeated counts once.
pub fn Rows.readings(self, written: Str) -> List<Reading> {
  key = single_spaced(written).lower_ascii()
  var readings = List<Reading>()
  for entry in @entries {
    for i in 0..=@endings.size {
      for j in 0..=@mutations.size {
        reading = Reading { entry, ending: @endings.get(i), mutation: @mutations.get(j) }
        if written_as(reading, @long_letters) == key { readings.push_unique(reading) }
      }
    }
  }

  readings
}

fn kinds_of(reading: Reading) -> List<Text> { reading.ending?.becomes else reading.entry.kinds }

fn has_all(reading: Reading, kinds: [Text]) -> Bool {
  kinds.all(kind => kinds_of(reading).has(kind))
}

// What a call asks of a reading, where "nothing" means that it leaves this letter alone. It's none
// if the call is for another kind.
fn Rows.wish(self, call: Call, reading: Reading) -> Text? {
  if call.kind is some(kind) and not kinds_of(reading).has(kind) { return none }
  unmutated =
    written_as(Reading { ..reading, mutation: none }, @long_letters) else panic("it's allowed")
  letter = letters_of(unmutated, @long_letters).first() else ""
  has_row = @mutations.any(row => row.name == call.mutation and row.from == letter)
  if has_row and not call.except.has(letter) { call.mutation } else { "nothing" }
}

// The word at `at` and the phrases that end with it. The test checks `phrases` and `previous` too.
fn ending_at(words: [Word], at: Int) -> List<Text> {
  [copy words[at].written]
    + words[at].phrases.filter(phrase => phrase.words_after == 0).map(phrase => phrase.written)
}

// Tries each rule with every earlier word and phrase.
fn Rows.sources(self, words: [Word], at: Int) -> List<(Rule, Reason)> {
  var found = List<(Rule, Reason)>()
  for rule in @rules {
    for last in 0..at {
      middle = words[last + 1..at]
      if middle.size > 3 or words[last + 1..at + 1].any(word => word.previous is none) { continue }
      passes = middle.all(word => {
        rule.through is some(kind) and @readings(word.written).any(each => has_all(each, [kind]))
      })

      for word in ending_at(words, last) {
        if passes and @readings(word).any(each => has_all(each, rule.after)) {
          mutation = rule.call.mutation
          found.push((rule, Reason { word, between: middle.size, mutation, rule: rule.name }))
        }
      }
    }
  }

  found
}

pub fn start_of(word: Word) -> Int { word.start else panic("a page's word has a start") }

pub fn end_of(word: Word) -> Int { start_of(word) + word.written.size }

// Where a word starts and ends without its apostrophes.
pub fn bare_start(word: Word) -> Int { start_of(word) + Int(word.written.starts_with("'")) }

pub fn bare_end(word: Word) -> Int { end_of(word) - Int(word.written.ends_with("'")) }

// An apostrophe is at `offset`, and is in none of the words.
fn is_quotation_mark(text: Str, words: [Word], offset: Int) -> Bool {
  text.get(offset) == '\''
    and not words.any(word => 0 <= offset - start_of(word) < word.written.size)
}

// The word before the one at `at`, as it's written and with each choice of its quotation marks.
fn spellings_before(text: Str, words: [Word], at: Int) -> List<Text> {
  previous = words[at].previous else return []
  start = start_of(words[at - 1])
  var spellings: List<Text> = [previous]
  if not previous.starts_with("'") and is_quotation_mark(text, words, start - 1) {
    spellings.push("'{previous}")
  }

  if not previous.ends_with("'") and is_quotation_mark(text, words, start + previous.size) {
    spellings.append(spellings.map(spelling => "{spelling}'"))
  }

  spellings
}

// Returns the fit and the reasons of a reading that begins with the word at `at`.
pub fn Rows.verdict(
  self,
  reading: Reading,
  text: Str,
  words: [Word],
  at: Int,
) -> (Text, List<Reason>) {
  by_triggers = spellings_before(text, words, at).flat_map(word => {
    @triggers
      .filter(trigger => trigger.word == word.lower_ascii())
      .filter_map(trigger => @wish(trigger.call, reading))
      .map(mutation => Reason { word, between: 0, mutation })
  })

  wishes = by_triggers.map(reason => reason.mutation)
  by_rules =
    @sources(words, at).filter(((rule, _)) => { @wish(rule.call, reading) == rule.call.mutation })

  if reading.mutation is some(mutation) {
    reasons = (by_triggers + by_rules.map(each => each.1)).filter(
      reason => reason.mutation == mutation.name
    )
    return (if reasons.is_empty() { "unexplained" } else { "expected" }, reasons)
  }

  if words[at].phrases.any(phrase => phrase.words_before > 0) { return ("plain", []) }
  if wishes.has("nothing") { return ("plain", []) }
  if not wishes.is_empty() { return ("mutation_missing", by_triggers) }
  certain = by_rules.filter(((rule, reason)) => {
    rule.is_always and reason.between == 0 and ending_at(words, at - 1)
      .all(word => { @readings(word).all(each => has_all(each, rule.after)) })
  })

  (if certain.is_empty() { "plain" } else { "mutation_missing" }, certain.map(each => each.1))
}

// Works forward from the form, a character at a time. One that the mutation won't replace ends up
// at a known place in the written word, and that's where an added one gets its capital.
pub fn steps_of(reading: Reading, written: Str) -> List<Step> {
  Reading { entry, ending, mutation } = reading
  goal = single_spaced(written)
  replaced = mutation?.from.size else 0
  shift = (mutation?.to.size else 0) - replaced
  var steps = List<Step>(), word = entry.form
  if word.contains("’") and (ending is not none or mutation is not none) {
    straight = word.replace("’", "'")
    stem = straight.size - (ending?.remove.size else 0)
    gives = List
      .filled_by(straight.size, at => {
        saves_step = goal == written and replaced <= at < stem
        if saves_step { copy goal[at + shift..][..1] } else { copy straight[at..][..1] }
      })
      .join("")
    steps.push(Step { change: :spelling, name: "plain spelling", remove: word, add: gives, gives })
    word = gives
  }

  if ending is some(row) {
    stem = word.size - row.remove.size
    add = List
      .filled_by(row.add.size, at => {
        if stem + at < replaced {
          copy row.add[at..][..1]
        } else {
          copy goal[stem + at + shift..][..1]
        }
      })
      .join("")
    gives = word[..stem] + add
    steps.push(Step { change: :ending, name: row.name, remove: word[stem..], add, gives })
    word = gives
  }

  if mutation is some(row) {
    add = goal[..row.to.size]
    gives = add + word[replaced..]
    steps.push(Step { change: :mutation, name: row.name, remove: word[..replaced], add, gives })
    word = gives
  }

  if word != written {
    steps.push(Step {
      change: :spelling,
      name: "as written",
      remove: word,
      add: written,
      gives: written,
    })
  }

  steps
}

pub fn count_words(text: Str) -> Int {
  text.split_in(ascii_set(" ',")).filter(part => not part.is_empty()).size
}

// No ending or mutation has added a word to the entry's form, or taken one away.
pub fn Rows.keeps_words(self, reading: Reading) -> Bool {
  [Reading { ..reading, mutation: none }, reading].all(each => {
    count_words(written_as(each, @long_letters) else "") == count_words(key_of(reading.entry))
  })
}

pub fn Rows.knows(self, written: Str) -> Bool {
  not @readings(written).is_empty() or @triggers.any(each => each.word == written.lower_ascii())
}

// The word at `at` shares an apostrophe with the one before, and the tables know it with that.
pub fn Rows.is_owed_apostrophe(self, text: Str, words: [Word], at: Int) -> Bool {
  word = words.get(at) else return false
  (start, end) = (bare_start(word), bare_end(word))
  is_shared = at > 0 and text[bare_end(words[at - 1])..start] == "'"
  is_shared and widened(text, end, 1).any(edge => @knows(text[start - 1..edge]))
}

// Returns an edge of a word, and where it would be if it took in an apostrophe in that direction.
pub fn widened(text: Str, edge: Int, direction: Int) -> List<Int> {
  if text.get(min(edge, edge + direction)) == '\'' { [edge, edge + direction] } else { [edge] }
}
