// Answers pages and taps without a server, and sums up the replies, for tests.
import json
import ./job { Job }
import ./lexicon { Lexicon }
import ./protocol { Page, Reply, Suggestion, Tap, Word }

pub fn page(lexicon: Lexicon, text: Str) -> List<Word> {
  answers(lexicon, Job.for_page(Page { id: 1, text }))
}

pub fn tap(lexicon: Lexicon, word: Str, before: Str? = none, after: Str? = none) -> List<Word> {
  answers(lexicon, Job.for_tap(Tap { id: 1, word, before, after }))
}

// Does the whole job, and returns its `word` replies.
fn answers(lexicon: Lexicon, take job: Job) -> List<Word> {
  var lines = ""
  while not job.is_done { lines.add(job.next_batch(lexicon).text) }
  lines.lines().filter_map(line => {
    reply = json.decode<Reply>(line) catch e { panic("{e}") }
    if reply is :word(word) { copy word } else { none }
  })
}

pub fn last_word(lexicon: Lexicon, text: Str) -> Word {
  page(lexicon, text).last() else panic("the page has a word")
}

// Returns the readings of a word, of its other spellings and of its phrases.
pub fn all_readings(word: Word) -> List<Suggestion> {
  word.readings
    + word.other_spellings.flat_map(other => other.readings)
    + word.phrases.flat_map(phrase => phrase.readings)
}

// Lists each reading's fit, and its reasons with their words between, as in "expected, gath 1
// soft".
pub fn verdicts(readings: [Suggestion]) -> Text {
  readings
    .map(each => {
      "{each.fit}"
        + each.because
          .map(reason => {
            rule = if reason.rule is some(name) { " ({name})" } else { "" }
            ", {reason.word} {reason.between} {reason.mutation}{rule}"
          })
          .join("")
    })
    .join("; ")
}

pub fn last_verdicts(lexicon: Lexicon, text: Str) -> Text {
  verdicts(last_word(lexicon, text).readings)
}
