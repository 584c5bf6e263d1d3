// These tests run the real main on a simulated network and clock, with the sample tables.
import json
import server/scenarios { checkpoint, run_command, send_sigterm, start, write_bytes, write_file }
import ./protocol { Reply, Request, Tap }
import ./samples

with scenarios

fn with_tables(scenario: fn()) {
  scenarios.run(main, autostart: false, () => {
    for (name, bytes) in samples.files { write_file("tables/{name}", bytes) }
    scenario()
  })
}

fn with_server(scenario: fn()) {
  with_tables(() => {
    start(["--listen", "127.0.0.1:8090", "--tables", "tables"])
    scenario()
  })
}

// Sends text on the named connection, which stays open, and returns what arrives within a second.
fn send(connection: Str, text: Str) -> Text {
  write_bytes(connection, text, 1s).bytes().utf8_lossy()
}

fn tap(id: Int, word: Str, before: Str = "") -> Text {
  json.encode(Request.tap(Tap { id, word, before })) + "\n"
}

// Shortens each reply to its id and its gist, as in "1 gath=cath", "1 done 3" or "1 busy".
fn gist(replies: Str) -> List<Text> {
  replies.lines().map(line => match (json.decode<Reply>(line) catch e { panic("{e}") }) {
    :word(word) => "{word.id} {word.written}={word.readings.map(reading => reading.form).join("|")}"
    :done(done) => "{done.id} done {done.words}"
    :error(refusal) => if refusal.id is some(id) { "{id} {refusal.code}" } else { "{refusal.code}" }
  })
}

test "a tapped word is answered with its entry and an explanation" {
  with_server(() => {
    expect send("app", `{"type":"tap","id":7,"word":"gath","before":"ei"}` + "\n").lines() == [
      `{"type":"word","id":7,"written":"gath","previous":"ei","readings":[{"form":"cath",`
        + `"kinds":["noun","feminine","plural-od"],"meaning":"cat","fit":"expected","steps":[`
        + `{"change":"mutation","name":"soft","remove":"c","add":"g","gives":"gath"}]}],`
        + `"phrases":[]}`,
      `{"type":"done","id":7,"words":1}`,
    ]
  })
}

test "a word may have several readings, or none" {
  with_server(() => {
    expect gist(send("app", tap(1, "yn") + tap(2, "xyz")))
      == ["1 yn=yn|yn", "1 done 1", "2 xyz=", "2 done 1"]
  })
}

test "what's tapped is split into words, without its punctuation" {
  with_server(() => {
    expect gist(send("app", tap(1, "“Mae’r") + tap(2, "'r") + tap(3, "?!")))
      == ["1 Mae=mae", "1 ’r='r", "1 done 2", "2 'r='r", "2 done 1", "3 done 0"]
  })
}

test "the word before a tapped word ranks its readings" {
  with_server(() => {
    expect gist(send("app", tap(1, "fan", before: each("y", "Dyma'r ", "ar y\n"))))
      == ["1 fan=ban|fan|man", "1 done 1"]
    expect gist(send("app", tap(2, "fan", before: "Dyma'r. "))) == ["2 fan=fan|ban|man", "2 done 1"]
    expect gist(send("app", tap(3, "'i", before: "a"))) == ["3 'i='i", "3 done 1"]
  })
}

test "a tapped word comes with the phrase that it's part of" {
  with_server(() => {
    request = `{"type":"tap","id":1,"word":"mhen","before":"fy","after":"blwydd i"}`
    expect send("app", request + "\n").contains(
      `"phrases":[{"written":"mhen blwydd","words_before":0,"words_after":1,"readings":[`
        + `{"form":"pen blwydd","kinds":["noun","masculine","plural-i"],"meaning":"birthday",`
        + `"fit":"expected","steps":[`
        + `{"change":"mutation","name":"nasal","remove":"p","add":"mh","gives":"mhen blwydd"}]}]}]`
    )
  })
}

test "a line that isn't a request closes the connection" {
  with_server(() => {
    bad = each("cath", `{"type":"tap","id":1}`, `{"type":"tap","id":1,"word":"ci","befor":"y"}`)
    reply = write_bytes("app", "{bad}\n{tap(2, "ci")}", 1s)
    expect gist(reply.bytes().utf8_lossy()) == ["bad_request"]
    expect reply.is_closed()
  })
}

test "a bad table stops the server from starting" {
  with_tables(() => {
    write_file("tables/dictionary.csv", "form,kinds,meaning\n,noun,cat\n")
    result = run_command("--listen 127.0.0.1:8090 --tables tables")
    expect result.exit_code == 1
    expect result.stderr.contains("dictionary.csv, line 2: the form is blank")
  })
}

test "a shutdown doesn't wait for an idle app" {
  with_server(() => {
    expect gist(send("app", tap(1, "ci"))) == ["1 ci=ci", "1 done 1"]
    since = checkpoint()
    send_sigterm()
    expect since.exit_codes() == [0]
    expect checkpoint().at - since.at < 1000
    expect gist(send("app", "")) == ["shutting_down"]
  })
}
