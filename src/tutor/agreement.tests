// Checks whole replies against the slow tutor, from the CSV files to the JSON. The other files in
// this folder each draw tables and a page for it in their own way.
import /src/protocol { Reason, Suggestion, Word }
import /src/replies { page }
import /src/rows { Call }
import /src/tables
import ./tutor { Rows, count_words, start_of, steps_of, widened }

pub fn expect_tutor_to_agree(rows: Rows, text: Str) {
  words = answers(rows, text)
  expect words.size == count_words(text.replace("\n", " "))

  starts = words.map(start_of)
  ends = List.filled_by(words.size, at => starts[at] + words[at].written.size)
  bare = List.filled_by(words.size, at => {
    written = words[at].written
    (starts[at] + Int(written.starts_with("'")), ends[at] - Int(written.ends_with("'")))
  })

  for at, word in words {
    expect text[starts[at]..ends[at]] == word.written
    runs_on = at > 0 and text[ends[at - 1]..starts[at]].trim_chars(ascii_set(" '")).is_empty()
    expect word.previous == if runs_on { words[at - 1].written } else { none }
    expect_shown(rows, word.readings, word.written, text, words, at)
    for phrase in word.phrases {
      expect_shown(rows, phrase.readings, phrase.written, text, words, at - phrase.words_before)
    }

    // Whichever apostrophes were meant, that spelling is shown once, with its readings.
    var spellings = List<Text>()
    for start in widened(text, bare[at].0, -1) {
      for end in widened(text, bare[at].1, 1) {
        written = text[start..end]
        if written != word.written and not rows.readings(written).is_empty() {
          spellings.push(written)
        }
      }
    }

    expect word.other_spellings.map(other => other.written).sorted() == spellings.sorted()
    for other in word.other_spellings {
      expect_shown(rows, other.readings, other.written, text, words, at)
    }

    if rows.is_owed_apostrophe(text, bare, at) { expect word.written.starts_with("'") }

    // A word that stands apart is taken in a spelling that the tables know, if it has one.
    for start in widened(text, starts[at], -1) {
      for end in widened(text, ends[at], 1) {
        if end > ends[at] and rows.is_owed_apostrophe(text, bare, at + 1) { continue }
        is_free = (at == 0 or ends[at - 1] < starts[at] - 1) and not word.written.contains("'")
        if is_free and rows.knows(text[start..end]) { expect rows.knows(word.written) }
      }
    }
  }

  for first in 0..words.size {
    for last in first + 1..min(first + 3, words.size) {
      for start in widened(text, bare[first].0, -1) {
        for end in widened(text, bare[last].1, 1) {
          written = text[start..end]
          if not rows.readings(written).any(reading => rows.keeps_words(reading)) { continue }
          for at in first..=last {
            expect words[at].phrases.count(phrase => {
              phrase.written == written
                and phrase.words_before == at - first
                and phrase.words_after == last - at
            }) == 1
          }
        }
      }
    }
  }
}

fn expect_shown(rows: Rows, shown: [Suggestion], written: Str, text: Str, words: [Word], at: Int) {
  expected = rows.readings(written).map(reading => {
    (fit, reasons) = rows.verdict(reading, text, words, at)
    var line =
      "{fit} {listed(Set.of(reasons).keys())}: {reading.entry.form}, {reading.entry.meaning}"
    if reading.ending is some(row) { line += " + {row.name} {row.remove}>{row.add}" }
    if reading.mutation is some(row) { line += " + {row.name} {row.from}>{row.to}" }
    "{line} {steps_of(reading, written)}"
  })

  found = shown.map(each => {
    changes = each.steps.filter(step => step.change is not :spelling)
    "{each.fit} {listed(each.because)}: {each.form}, {each.meaning}"
      + changes
        .map(step => " + {step.name} {step.remove.lower_ascii()}>{step.add.lower_ascii()}")
        .join("")
      + " {each.steps}"
  })

  expect found.sorted() == expected.sorted()
  expect shown.all(each => each.because.map(reason => reason.between).is_sorted())
  ranks = ["expected", "plain", "unexplained", "mutation_missing"]
  expect shown
    .map(each => (ranks.find(each.fit.name) else panic("a fit has a rank"), each.steps.size))
    .is_sorted()
}

fn listed(reasons: [Reason]) -> Text { reasons.map(reason => "{reason}").sorted().join(" ") }

pub fn answers(rows: Rows, text: Str) -> List<Word> {
  lexicon = tables.load(file => csv_of(rows, file), file => csv_of(rows, file)) catch e {
    panic("{e}")
  }

  page(lexicon, text)
}

fn cells_of(call: Call) -> Text {
  "{call.mutation},{call.kind else ""},{call.except.join(" ")}"
}

fn csv_of(rows: Rows, file: Str) -> Text {
  lines: List<Text> = match file {
    "letters.csv" => ["letter"] + rows.long_letters.map(letter => letter.upper_ascii())
    "dictionary.csv" => ["form,kinds,meaning"] + rows.entries.map(row => {
      "\"{row.form}\",{row.kinds.join(" ")},\"{row.meaning.replace("\"", "\"\"")}\""
    })
    "mutations.csv" =>
      ["to,from,mutation"] + rows.mutations.map(row => "{row.to},{row.from},{row.name}")
    "endings.csv" => ["ending,kind,remove,add,becomes"] + rows.endings.map(row => {
      "{row.name},{row.kind else ""},{row.remove},{row.add},{(row.becomes else []).join(" ")}"
    })
    "grammar.csv" => ["rule,after,through,mutation,kind,except,always"] + rows.rules.map(row => {
      always = if row.is_always { "yes" } else { "no" }
      "{row.name},{row.after.join(" ")},{row.through else ""},{cells_of(row.call)},{always}"
    })
    else => ["word,mutation,kind,except"]
      + rows.triggers.map(row => { "{row.word.upper_ascii()},{cells_of(row.call)}" })
  }

  lines.join("\n")
}
