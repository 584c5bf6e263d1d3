// Runs jobs, for tests.
import json
import ./job { Job }
import ./lexicon { Lexicon }
import ./protocol { Reply, Word }

// Does the whole job, and returns its `word` replies.
pub fn answers(lexicon: Lexicon, take job: Job) -> List<Word> {
  var lines = ""
  while not job.is_done { lines.add(job.next_batch(lexicon).text) }
  lines.lines().filter_map(line => {
    reply = json.decode<Reply>(line) catch e { panic("{e}") }
    if reply is :word(word) { copy word } else { none }
  })
}
