// The work for one request, which is done a batch of words at a time.
import ./context { context_of }
import ./lexicon { Lexicon }
import ./other_spellings { are_other_spellings, other_spellings }
import ./passage { Passage, Span, bare_words, covers_letters, first_char, is_part_of_word }
import ./phrases { are_phrases, phrases_at }
import ./places { are_places_around, listed_places }
import ./protocol { Batch, Done, Page, Reply, Tap, Word }
import ./ranking { are_readings, suggestions }
import ./words { previous_word, span_of }

// A tap may have to wait for one batch of a page, so a batch ends when it reaches either of these.
const batch_words = 32
const batch_bytes = 8 << 10

// The words of the passage from `first` up to `end` are to be answered.
pub type Job {
  pub readonly id: Int,
  is_page: Bool,
  passage: Passage,
  first: Int,
  next: Int,
  end: Int,
  pub readonly is_done: Bool = false,
}
  claim 0 <= @first <= @next <= @end <= @passage.words.size

// Nothing has been answered yet, and every word of the page will be.
pub spec fn Job.begins_page(self, page: Page) -> Bool {
  @id == page.id
    and @is_page
    and @passage.text == page.text
    and covers_letters(@passage.words, page.text, page.text.size)
    and @first == 0
    and @next == 0
    and @end == @passage.words.size
    and not @is_done
}

// `batch` answers this job's next words, once each and in order, and `after` is what's left to do.
// If they're the last, `done` follows them.
pub spec fn Job.goes_on(self, lexicon: Lexicon, batch: Batch, after: Job) -> Bool {
  opaque

  words = after.next - @next
  identical(after, Job { ..self, next: after.next, is_done: after.next == @end })
    and (0 < words or after.is_done)
    and 0 <= words <= batch_words
    and batch.replies.size == words + Int(after.is_done)
    and every at in 0..words {
      batch.replies[at] is :word(word)
        and is_answer(word, lexicon, @id, @is_page, @passage, @next + at)
    }
    and if after.is_done {
      batch.replies[words] is :done(done) and done.id == @id and done.words == @end - @first
    }
}

pub spec fn Job.finished(self) -> Job { Job { ..self, next: @end, is_done: true } }

// `word` is the whole reply for the word at `at`.
spec fn is_answer(
  word: Word,
  lexicon: Lexicon,
  id: Int,
  is_page: Bool,
  passage: Passage,
  at: Int,
) -> Bool {
  opaque

  if not 0 <= at < passage.words.size { return false }
  places = listed_places(lexicon, passage, at)
  if not are_places_around(places, lexicon, passage, at) { return false }
  span = span_of(lexicon, passage, at)
  context = context_of(lexicon, passage, at, places)
  word.id == id
    and (if is_page { word.start == span.start } else { word.start is none })
    and word.written == passage.text_at(span)
    and word.previous == previous_word(lexicon, passage, at)
    and are_readings(word.readings, lexicon, passage.text_at(span), context)
    and are_phrases(word.phrases, lexicon, passage, at)
    and context.previous.shares_phrase == word.phrases.any(phrase => phrase.words_before > 0)
    and are_other_spellings(word.other_spellings, lexicon, passage, at, span, context)
}

pub fn Job.for_page(page: Page) -> Job {
  claim result.begins_page(page)

  passage = Passage(page.text)
  Job { id: page.id, is_page: true, first: 0, next: 0, end: passage.words.size, passage }
}

// Nothing has been answered yet, and just the words that the tap touches will be. They're read
// between the text on either side, from which a space may part them.
pub spec fn Job.begins_tap(self, tap: Tap) -> Bool {
  text = @passage.text.bytes
  before = tap.before else ""
  after = tap.after else ""
  @id == tap.id
    and not @is_page
    and @next == @first
    and not @is_done
    and covers_letters(@passage.words, @passage.text, text.size)
    and any start in before.size..before.size + 2 {
      end = start + tap.word.size
      end <= text.size
        and (text[..start] == before or text[..start] == before + " ")
        and text[start..end] == tap.word
        and (text[end..] == after or text[end..] == " " + after)
        and every at, word in @passage.words {
          (@first <= at < @end) == (start < word.end and word.start < end)
        }
    }
}

pub fn Job.for_tap(tap: Tap) -> Job {
  claim result.begins_tap(tap)

  through_word = joined(tap.before else "", tap.word)
  passage = Passage(joined(through_word, tap.after else ""))
  tapped = Span { start: through_word.size - tap.word.size, end: through_word.size }
  (first, end) = passage.words_touching(tapped)
  Job { id: tap.id, is_page: false, first, next: first, end, passage }
}

// An app may send "ei" or "ei " before "gath", so this adds a space where words would run together.
fn joined(left: Str, right: Str) -> Text {
  claim result == left + right or result == left + " " + right

  needs_space = first_char(right) is some(c)
    and is_part_of_word(c)
    and bare_words(left).last()?.end == left.size
  if needs_space { "{left} {right}" } else { left + right }
}

// Returns the next few replies. The last batch ends with `done`.
pub fn Job.next_batch(edit self, lexicon: Lexicon) -> Batch {
  require not @is_done
  claim (old self).goes_on(lexicon, result, self)

  var batch = Batch(), at = @next
  stop = min(@next + batch_words, @end)
  while at < stop and batch.text.size < batch_bytes {
    invariant @next <= at <= stop and batch.replies.size == at - @next
    invariant at > @next or batch.text.size == 0
    invariant every i in 0..at - @next {
      batch.replies[i] is :word(word)
        and is_answer(word, lexicon, @id, @is_page, @passage, @next + i)
    }

    reply = Reply.word(@answer(lexicon, at))
    batch.add(reply)
    prove every i in 0..at + 1 - @next {
      batch.replies[i] is :word(word)
        and is_answer(word, lexicon, @id, @is_page, @passage, @next + i)
    } by {
      if @next + i == at {
        same_answer(lexicon, self, reply, at, batch.replies[i], @next + i)
      }
    }

    at += 1
  }

  @next = at
  @is_done = @next == @end
  if @is_done { batch.add(:done(Done { id: @id, words: @end - @first })) }
  batch
}

// The prover looks all through `is_answer` to see this, which is steadier away from the loop.
proof fn same_answer(lexicon: Lexicon, job: Job, a: Reply, a_at: Int, b: Reply, b_at: Int) {
  require a == b and a_at == b_at
  require a is :word(word) and is_answer(word, lexicon, job.id, job.is_page, job.passage, a_at)
  claim b is :word(word) and is_answer(word, lexicon, job.id, job.is_page, job.passage, b_at)
}

fn Job.answer(self, lexicon: Lexicon, at: Int) -> Word {
  require 0 <= at < @passage.words.size
  claim is_answer(result, lexicon, @id, @is_page, @passage, at)
  claim context_of(lexicon, @passage, at, listed_places(lexicon, @passage, at))
    .is_of(lexicon, @passage, at)

  span = span_of(lexicon, @passage, at)
  written = @passage.text_at(span)
  places = listed_places(lexicon, @passage, at)
  context = context_of(lexicon, @passage, at, places)
  Word {
    id: @id,
    start: if @is_page { span.start } else { none },
    written,
    previous: context.previous.spellings.first(),
    readings: suggestions(lexicon, written, context),
    other_spellings: other_spellings(lexicon, @passage, at, span, context),
    phrases: phrases_at(lexicon, @passage, at, places),
  }
}
