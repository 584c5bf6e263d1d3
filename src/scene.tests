// Runs the real main on a simulated network and clock, and talks to it as an app does.
import json
import server/scenarios { start, write_bytes, write_bytes_until, write_file }
import ./main
import ./protocol { Page, Reply, Request, Tap }
import ./samples

pub fn with_tables(scenario: fn()) {
  scenarios.run(main.main, autostart: false, () => {
    for (name, bytes) in samples.files { write_file("tables/{name}", bytes) }
    scenario()
  })
}

pub fn with_server(scenario: fn()) {
  with_tables(() => {
    start(["--listen", "127.0.0.1:8090", "--tables", "tables"])
    scenario()
  })
}

// Sends text on the named connection, which stays open, and returns what arrives within a second.
pub fn send(connection: Str, text: Str) -> Text {
  write_bytes(connection, text, 1s).bytes().utf8_lossy()
}

// Sends text and returns at once, with just what has already arrived. The app then reads no more
// until it next sends, so a long page is left under way.
pub fn send_without_waiting(connection: Str, text: Str) -> Text {
  write_bytes_until(connection, text, 0s, _ => true).bytes().utf8_lossy()
}

pub fn tap(id: Int, word: Str, before: Str = "") -> Text {
  json.encode(Request.tap(Tap { id, word, before })) + "\n"
}

pub fn page(id: Int, text: Str) -> Text { json.encode(Request.page(Page { id, text })) + "\n" }

// Shortens each reply to its id and its gist, as in "1 gath=cath", "1 done 3" or "1 busy".
pub fn gist(replies: Str) -> List<Text> {
  replies.lines().map(line => match (json.decode<Reply>(line) catch e { panic("{e}") }) {
    :word(word) => "{word.id} {word.written}={word.readings.map(reading => reading.form).join("|")}"
    :done(done) => "{done.id} done {done.words}"
    :error(refusal) => if refusal.id is some(id) { "{id} {refusal.code}" } else { "{refusal.code}" }
  })
}

// Lists the readings in the replies, each with the word before, as in "ei: cath soft expected".
pub fn fits(replies: Str) -> List<Text> {
  replies.lines().flat_map(line => {
    :word(word) = (json.decode<Reply>(line) catch e { panic("{e}") }) else return []
    word.readings.map(reading => {
      steps = reading.steps.map(step => step.name).join(" ")
      "{word.previous else "none"}: {reading.form} {steps} {reading.fit}"
    })
  })
}
