// The work for one request, which is done a word at a time.
import ./lexicon { Lexicon }
import ./passage { Passage, first_char, is_part_of_word, last_char }
import ./phrases { phrases_around }
import ./protocol { Done, Reply, Tap, Word }
import ./ranking { suggestions }

// The words of the passage from `first` up to `end` are to be answered.
pub type Job { id: Int, passage: Passage, first: Int, next: Int, end: Int }

pub fn Job.for_tap(lexicon: Lexicon, tap: Tap) -> Job {
  through_word = joined(tap.before, tap.word)
  passage = Passage(joined(through_word, tap.after), form => lexicon.lists(form))
  first = passage.words.count(word => word.end <= through_word.size - tap.word.size)
  end = passage.words.count(word => word.start < through_word.size)
  Job { id: tap.id, first, next: first, end, passage }
}

// An app may send "ei" or "ei " before "gath", so this adds a space where words would run together.
fn joined(left: Str, right: Str) -> Text {
  needs_space = last_char(left) is some(a)
    and is_part_of_word(a)
    and first_char(right) is some(b)
    and is_part_of_word(b)
  if needs_space { "{left} {right}" } else { left + right }
}

// Returns the next of the request's replies. The last one is `done`.
pub fn Job.next_reply(edit self, lexicon: Lexicon) -> Reply {
  if @next == @end { return :done(Done { id: @id, words: @end - @first }) }
  written = @passage.word(@next)
  previous = @passage.previous_word(@next)
  word = Word {
    id: @id,
    written,
    previous,
    readings: suggestions(lexicon, written, previous),
    phrases: phrases_around(lexicon, @passage, @next),
  }

  @next += 1
  :word(word)
}
