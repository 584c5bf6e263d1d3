// Checks whole replies against the slow tutor, from the CSV files to the JSON. The other files in
// this folder each draw tables and a page for it in their own way.
import /src/protocol { Reason, Suggestion, Word }
import /src/replies { page }
import /src/rows { Call }
import /src/tables
import ./tutor { Rows, bare_end, bare_start, count_words, end_of, start_of, steps_of, widened }

pub fn expect_tutor_to_agree(rows: Rows, text: Str) {
  words = answers(rows, text)
  expect_words(text, words)
  for at in 0..words.size {
    expect_readings(rows, text, words, at)
    expect_other_spellings(rows, text, words, at)
    expect_apostrophes(rows, text, words, at)
    expect_phrases_from(rows, text, words, at)
  }
}

// Each word of the text has a reply, which says where it is and which word runs on into it.
fn expect_words(text: Str, words: [Word]) {
  expect words.size == count_words(text.replace("\n", " "))
  for at, word in words {
    expect text[start_of(word)..end_of(word)] == word.written
    runs_on =
      at > 0 and text[end_of(words[at - 1])..start_of(word)].trim_chars(ascii_set(" '")).is_empty()
    expect word.previous == if runs_on { words[at - 1].written } else { none }
  }
}

// The word, its other spellings and its phrases each have the tutor's readings.
fn expect_readings(rows: Rows, text: Str, words: [Word], at: Int) {
  word = words[at]
  expect_shown(rows, word.readings, word.written, text, words, at)
  for other in word.other_spellings {
    expect_shown(rows, other.readings, other.written, text, words, at)
  }

  for phrase in word.phrases {
    expect_shown(rows, phrase.readings, phrase.written, text, words, at - phrase.words_before)
  }
}

// Whichever apostrophes were meant, that spelling is shown once if it has readings.
fn expect_other_spellings(rows: Rows, text: Str, words: [Word], at: Int) {
  word = words[at]
  spellings = with_apostrophes(text, bare_start(word), bare_end(word))
    .filter(written => written != word.written and not rows.readings(written).is_empty())
  expect word.other_spellings.map(other => other.written).sorted() == spellings.sorted()
}

fn expect_apostrophes(rows: Rows, text: Str, words: [Word], at: Int) {
  word = words[at]
  if rows.is_owed_apostrophe(text, words, at) { expect word.written.starts_with("'") }

  // A word that stands apart is taken in a spelling that the tables know, if it has one.
  is_free =
    (at == 0 or end_of(words[at - 1]) < start_of(word) - 1) and not word.written.contains("'")
  for start in widened(text, start_of(word), -1) {
    for end in widened(text, end_of(word), 1) {
      if end > end_of(word) and rows.is_owed_apostrophe(text, words, at + 1) { continue }
      if is_free and rows.knows(text[start..end]) { expect rows.knows(word.written) }
    }
  }
}

// Each phrase that begins with the word at `first` is shown once with each of its words.
fn expect_phrases_from(rows: Rows, text: Str, words: [Word], first: Int) {
  for last in first + 1..min(first + 3, words.size) {
    for written in with_apostrophes(text, bare_start(words[first]), bare_end(words[last])) {
      if not rows.readings(written).any(reading => rows.keeps_words(reading)) { continue }
      for at in first..=last {
        expect words[at].phrases.count(phrase => {
          phrase.written == written
            and phrase.words_before == at - first
            and phrase.words_after == last - at
        }) == 1
      }
    }
  }
}

// Returns a stretch of the text with each choice of the apostrophes beside it.
fn with_apostrophes(text: Str, start: Int, end: Int) -> List<Text> {
  widened(text, start, -1).flat_map(from => widened(text, end, 1).map(to => copy text[from..to]))
}

fn expect_shown(rows: Rows, shown: [Suggestion], written: Str, text: Str, words: [Word], at: Int) {
  expected = rows.readings(written).map(reading => {
    (fit, reasons) = rows.verdict(reading, text, words, at)
    var line =
      "{fit} {listed(Set.of(reasons).keys())}: {reading.entry.form}, {reading.entry.meaning}"
    if reading.ending is some(row) { line += " + {row.name} {row.remove}>{row.add}" }
    if reading.mutation is some(row) { line += " + {row.name} {row.from}>{row.to}" }
    "{line} {steps_of(reading, written)}"
  })

  found = shown.map(each => {
    changes = each.steps.filter(step => step.change is not :spelling)
    "{each.fit} {listed(each.because)}: {each.form}, {each.meaning}"
      + changes
        .map(step => " + {step.name} {step.remove.lower_ascii()}>{step.add.lower_ascii()}")
        .join("")
      + " {each.steps}"
  })

  expect found.sorted() == expected.sorted()
  expect shown.all(each => each.because.map(reason => reason.between).is_sorted())
  ranks = ["expected", "plain", "unexplained", "mutation_missing"]
  expect shown
    .map(each => (ranks.find(each.fit.name) else panic("a fit has a rank"), each.steps.size))
    .is_sorted()
}

fn listed(reasons: [Reason]) -> Text { reasons.map(reason => "{reason}").sorted().join(" ") }

pub fn answers(rows: Rows, text: Str) -> List<Word> {
  lexicon = tables.load(file => csv_of(rows, file), file => csv_of(rows, file)) catch e {
    panic("{e}")
  }

  page(lexicon, text)
}

fn cells_of(call: Call) -> Text {
  "{call.mutation},{call.kind else ""},{call.except.join(" ")}"
}

fn csv_of(rows: Rows, file: Str) -> Text {
  lines: List<Text> = match file {
    "letters.csv" => ["letter"] + rows.long_letters.map(letter => letter.upper_ascii())
    "dictionary.csv" => ["form,kinds,meaning"] + rows.entries.map(row => {
      "\"{row.form}\",{row.kinds.join(" ")},\"{row.meaning.replace("\"", "\"\"")}\""
    })
    "mutations.csv" =>
      ["to,from,mutation"] + rows.mutations.map(row => "{row.to},{row.from},{row.name}")
    "endings.csv" => ["ending,kind,remove,add,becomes"] + rows.endings.map(row => {
      "{row.name},{row.kind else ""},{row.remove},{row.add},{(row.becomes else []).join(" ")}"
    })
    "grammar.csv" => ["rule,after,through,mutation,kind,except,always"] + rows.rules.map(row => {
      always = if row.is_always { "yes" } else { "no" }
      "{row.name},{row.after.join(" ")},{row.through else ""},{cells_of(row.call)},{always}"
    })
    else => ["word,mutation,kind,except"]
      + rows.triggers.map(row => { "{row.word.upper_ascii()},{cells_of(row.call)}" })
  }

  lines.join("\n")
}
