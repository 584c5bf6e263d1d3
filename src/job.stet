// The work for one request, which is done a batch of words at a time.
import ./explanation { reproduces }
import ./lexicon { Lexicon }
import ./passage { Passage, bare_words, first_char, is_part_of_word }
import ./phrases { phrases_around }
import ./protocol { Done, Page, Reply, Tap, Word }
import ./ranking { suggestions }

// A tap may have to wait for one batch of a page, so a batch ends when it reaches either of these.
const batch_words = 32
const batch_bytes = 8 << 10

// The words of the passage from `first` up to `end` are to be answered.
pub type Job {
  id: Int,
  is_page: Bool,
  passage: Passage,
  first: Int,
  next: Int,
  end: Int,
  pub readonly is_done: Bool = false,
}

pub fn Job.for_page(lexicon: Lexicon, page: Page) -> Job {
  passage = Passage(page.text, form => lexicon.familiarity(form))
  Job { id: page.id, is_page: true, first: 0, next: 0, end: passage.words.size, passage }
}

pub fn Job.for_tap(lexicon: Lexicon, tap: Tap) -> Job {
  through_word = joined(tap.before, tap.word)
  passage = Passage(joined(through_word, tap.after), form => lexicon.familiarity(form))
  first = passage.words.count(word => word.end <= through_word.size - tap.word.size)
  end = passage.words.count(word => word.start < through_word.size)
  Job { id: tap.id, is_page: false, first, next: first, end, passage }
}

// An app may send "ei" or "ei " before "gath", so this adds a space where words would run together.
fn joined(left: Str, right: Str) -> Text {
  needs_space = first_char(right) is some(c)
    and is_part_of_word(c)
    and bare_words(left).last()?.end == left.size
  if needs_space { "{left} {right}" } else { left + right }
}

// Returns the lines of the next few replies. The last batch ends with `done`.
pub fn Job.next_batch(edit self, lexicon: Lexicon) -> Text {
  require not @is_done

  var lines = ""
  stop = min(@next + batch_words, @end)
  while @next < stop and lines.size < batch_bytes {
    lines.add(Reply.word(@answer(lexicon, @next)).line())
    @next += 1
  }

  @is_done = @next == @end
  if @is_done {
    lines.add(Reply.done(Done { id: @id, words: @end - @first }).line())
  }

  lines
}

fn Job.answer(self, lexicon: Lexicon, at: Int) -> Word {
  claim result.written == @passage.word(at)
  claim every shown in result.readings { reproduces(shown.form, shown.steps, result.written) }
  claim every phrase in result.phrases {
    every shown in phrase.readings { reproduces(shown.form, shown.steps, phrase.written) }
  }

  written = @passage.word(at)
  previous = @passage.previous_word(at)
  Word {
    id: @id,
    start: if @is_page { @passage.words[at].start } else { none },
    written,
    previous,
    readings: suggestions(lexicon, written, previous),
    phrases: phrases_around(lexicon, @passage, at),
  }
}
