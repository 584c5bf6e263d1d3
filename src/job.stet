// The work for one request, which is done a word at a time.
import ./lexicon { Lexicon }
import ./passage { Passage }
import ./protocol { Done, Reading, Reply, Tap, Word }

// The words of the passage from `first` up to `end` are to be answered.
pub type Job { id: Int, passage: Passage, first: Int, next: Int, end: Int }

pub fn Job.for_tap(lexicon: Lexicon, tap: Tap) -> Job {
  passage = Passage(tap.word, form => lexicon.lists(form))
  Job { id: tap.id, first: 0, next: 0, end: passage.words.size, passage }
}

// Returns the next of the request's replies. The last one is `done`.
pub fn Job.next_reply(edit self, lexicon: Lexicon) -> Reply {
  if @next == @end { return :done(Done { id: @id, words: @end - @first }) }
  written = @passage.word(@next)
  readings = lexicon.trace(written).map(reading => {
    entry = reading.entry
    steps = reading.explain(written).steps
    Reading { form: entry.form, kinds: entry.kinds, meaning: entry.meaning, steps }
  })

  word = Word { id: @id, written, readings }
  @next += 1
  :word(word)
}
