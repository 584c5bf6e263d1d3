// The messages that an app and the server send each other. Each is one line of JSON.
import json { Json }
import ./explanation { Step }

pub const max_line_size = 256 << 10

pub type Request = tap(Tap) | page(Page)
pub Request is Json { tag = :member("type") }

// The app chooses a request's `id`, and each reply to that request repeats it.
// `before` and `after` are the text on either side of the word, and may be null or left out.
pub data Tap { id: Int, word: Text, before: Text? = none, after: Text? = none }
pub data Page { id: Int, text: Text }

// Takes all that's JSON, however it repeats or nests, and looks no deeper than a request's fields.
const any_json = json.Options { allow_duplicates: true, max_depth: 1, keep_deeper_raw: true }

// Fails with the Refusal to send, if the line isn't a request.
pub fn request_in(line: [u8]) -> Request {
  decode_request(line) catch e {
    fail Refusal { id: id_in(line), code: :bad_request, message: "{e}" }
  }
}

// Half of a surrogate pair, as in a text that was cut inside an emoji, is read as U+FFFD.
fn decode_request(line: [u8]) -> Request {
  if not json.has_lone_surrogate(line) { return json.decode_strict<Request>(line) }

  // make_strict would also mend a line that isn't JSON, such as one with a comment.
  _ = json.parse_with(line, any_json)
  json.decode_strict<Request>(json.make_strict(line, :null))
}

// Returns none unless the line is a JSON object with just one `id`, which a request could have.
fn id_in(line: [u8]) -> Int? {
  doc = json.parse_with(line, any_json) catch _ { return none }
  :object(fields) = doc.root().value() else return none
  [id] = fields.filter(field => field.name == "id") else return none
  id.value.decode_strict<Int>() catch _ { none }
}

pub type Reply = word(Word) | done(Done) | error(Refusal)
pub Reply is Json { tag = :member("type") }

pub data Word {
  id: Int,
  start: Int?,  // where the word is in its page, in bytes of UTF-8
  written: Text,
  previous: Text?,
  readings: List<Suggestion>,
  other_spellings: List<OtherSpelling>,
  phrases: List<Phrase>,
}

// The same word with or without an apostrophe that's beside it, if that has readings too.
pub data OtherSpelling { written: Text, readings: List<Suggestion> }

// A listed phrase that a word is part of. The counts say where in the phrase that word is.
pub data Phrase { written: Text, words_before: Int, words_after: Int, readings: List<Suggestion> }

pub data Done { id: Int, words: Int }

pub data Suggestion {
  form: Text,
  kinds: List<Text>,
  meaning: Text,
  fit: Fit,
  because: List<Reason>,
  steps: List<Step>,
}

// How a reading agrees with the words before it, from best to worst.
pub type Fit =
  | expected          // It has a mutation that's called for.
  | plain             // It has no mutation, and needs none.
  | unexplained       // It has a mutation that isn't called for.
  | mutation_missing  // It lacks a mutation that's called for.

// An earlier word calls for a mutation, across `between` other words. A trigger's has no `rule`.
pub data Reason { word: Text, between: Int, mutation: Text, rule: Text? = none }

// A refusal with no `id` is about the whole connection, which is then closed.
pub data Refusal { id: Int? = none, code: Code, message: Text }
pub type Code = busy | bad_request | too_long | full | shutting_down

// Replies that are sent together. Claims speak of `replies`, and `text` is what the app gets.
pub type Batch {
  pub readonly text: Text = "",
  pub readonly replies: ProofOnly<List<Reply>> = proof_only([]),
  lines: ProofOnly<List<List<u8>>> = proof_only([]),
}
  // The text has a line of JSON for each reply, in order, and nothing else.
  claim @text == @lines.flat_map(line => line + ['\n'])
  claim @lines.size == @replies.size
    and every at, reply in @replies { json.spells(@lines[at], reply) }

pub fn Batch.new() -> Batch { Batch {} }

pub spec fn Batch.ends_with_done(self) -> Bool { @replies.last() is some(:done(_)) }

pub fn Batch.add(edit self, reply: Reply) {
  claim @replies == old @replies + [reply]

  line = json.encode(reply)
  @text.add(line)
  @text.push('\n')
  @replies = proof_only(@replies + [reply])
  @lines = proof_only(@lines + [line.bytes])
}

pub fn Refusal.batch(self) -> Batch {
  var batch = Batch()
  batch.add(:error(self))
  batch
}
