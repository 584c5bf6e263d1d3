// The protocol, from the real main with the sample tables. startup.tests has the tables' errors and
// warnings.
import json
import tasks
import server/scenarios { checkpoint, send_sigterm, wait, write_bytes }
import ./protocol { Request, max_line_size }
import ./scene { fits, gist, page, send, send_without_waiting, tap, with_server }

with scenarios

fn long_page(id: Int) -> Text { page(id, "ci ".repeat(5000)) }

// The gist of a long page's whole answer.
fn long_answer(id: Int) -> List<Text> { List.filled(5000, "{id} ci=ci") + ["{id} done 5000"] }

test "a tapped word is answered with its entry and an explanation" {
  with_server(() => {
    expect send("app", `{"type":"tap","id":7,"word":"gath","before":"ei"}` + "\n").lines() == [
      `{"type":"word","id":7,"written":"gath","previous":"ei","readings":[{"form":"cath",`
        + `"kinds":["noun","feminine","plural-od"],"meaning":"cat","fit":"expected",`
        + `"because":[{"word":"ei","between":0,"mutation":"soft"}],"steps":[`
        + `{"change":"mutation","name":"soft","remove":"c","add":"g","gives":"gath"}]}],`
        + `"other_spellings":[],"phrases":[]}`,
      `{"type":"done","id":7,"words":1}`,
    ]
  })
}

test "a name's mutation is one step, on a page and in a tap" {
  with_server(() => {
    request = each(page(1, "yng Nghymru"), tap(1, "Nghymru", before: "yng"))
    expect send("app", request).contains(
      `"readings":[{"form":"Cymru","kinds":["noun","place"],"meaning":"Wales","fit":"expected",`
        + `"because":[{"word":"yng","between":0,"mutation":"nasal"}],"steps":[`
        + `{"change":"mutation","name":"nasal","remove":"C","add":"Ngh","gives":"Nghymru"}]}],`
    )
  })
}

test "each mutation of a page comes with its reason" {
  with_server(() => {
    reasons = send("app", page(1, "y gath ddu fach. Cath du")).lines().filter_map(line => {
      copy (try line.cut_text(`"because":`).1).cut_text(`,"steps"`).0
    })

    expect reasons == [
      `[]`,
      `[{"word":"y","between":0,"mutation":"soft"}]`,
      `[{"word":"gath","between":0,"mutation":"soft","rule":"feminine noun"}]`,
      `[{"word":"gath","between":1,"mutation":"soft","rule":"feminine noun"}]`,
      `[]`,
      `[{"word":"Cath","between":0,"mutation":"soft","rule":"feminine noun"}]`,
    ]
  })
}

test "a word may have several readings, or none" {
  with_server(() => {
    expect gist(send("app", tap(1, "yn") + tap(2, "xyz")))
      == ["1 yn=yn|yn", "1 done 1", "2 xyz=", "2 done 1"]
  })
}

test "what's tapped is split into words, without its punctuation" {
  with_server(() => {
    expect gist(send("app", tap(1, "“Mae’r") + tap(2, "'r") + tap(3, "?!")))
      == ["1 Mae=mae", "1 ’r='r", "1 done 2", "2 'r='r", "2 done 1", "3 done 0"]
  })
}

test "the word before a tapped word ranks its readings" {
  with_server(() => {
    expect gist(send("app", tap(1, "fan", before: each("y", "Dyma'r ", "ar y\n"))))
      == ["1 fan=ban|fan|man", "1 done 1"]
    expect gist(send("app", tap(2, "fan", before: "Dyma'r. "))) == ["2 fan=fan|ban|man", "2 done 1"]
    expect gist(send("app", tap(3, "'i", before: "a"))) == ["3 'i='i", "3 done 1"]
  })
}

test "an apostrophe beside a tapped word hides none of its readings" {
  with_server(() => {
    (before, word, meaning) = each(
      ("a", "'i", "his, her"),
      ("wedi ", "'i", "his, her"),
      ("", "'i", "his, her"),
      ("d'", "enw", "name"),
      ("ei", "'gath'", "cat"),
    )
    expect send("app", tap(1, word, before)).contains("\"meaning\":\"{meaning}\"")
  })
}

test "an apostrophe may be curled either way" {
  with_server(() => {
    expect gist(send("app", page(1, "Mae‘r ‘gath’")))
      == ["1 Mae=mae", "1 ‘r='r", "1 gath=cath", "1 done 3"]
  })
}

test "a tapped word comes with the phrase that it's part of" {
  with_server(() => {
    request = `{"type":"tap","id":1,"word":"mhen","before":"fy","after":"blwydd i"}`
    expect send("app", request + "\n").contains(
      `"phrases":[{"written":"mhen blwydd","words_before":0,"words_after":1,"readings":[`
        + `{"form":"pen blwydd","kinds":["noun","masculine","plural-i"],"meaning":"birthday",`
        + `"fit":"expected","because":[{"word":"fy","between":0,"mutation":"nasal"}],"steps":[`
        + `{"change":"mutation","name":"nasal","remove":"p","add":"mh","gives":"mhen blwydd"}]}]}]`
    )
  })
}

test "a page is answered a word at a time" {
  with_server(() => {
    replies = send("app", page(1, "Mae’r gath yn dy ardd.") + page(2, ""))
    expect gist(replies) == [
      "1 Mae=mae",
      "1 ’r='r",
      "1 gath=cath",
      "1 yn=yn|yn",
      "1 dy=dy",
      "1 ardd=gardd",
      "1 done 6",
      "2 done 0",
    ]
    expect replies.contains(`"id":1,"start":8,"written":"gath","previous":"’r"`)
  })
}

test "a tap is answered ahead of the pages that came with it" {
  with_server(() => {
    expect gist(send("app", page(1, "ci") + page(2, "cath") + tap(3, "gath")))
      == ["3 gath=cath", "3 done 1", "1 ci=ci", "1 done 1", "2 cath=cath", "2 done 1"]
  })
}

// The simulated network holds 64 KB, or some 400 of these words, for an app that isn't reading.
test "a tap interrupts a page that's under way" {
  with_server(() => {
    begun = send_without_waiting("app", page(1, "ci ".repeat(2000)))
    wait(1s)
    replies = gist(begun + send("app", tap(2, "gath")))
    expect replies.find("2 gath=cath") is some(at) and 0 < at < 1000
    expect replies.count(reply => reply == "1 ci=ci") == 2000
    expect replies.last() == "1 done 2000"
  })
}

// The app stops reading once it has sent its taps, so only the 64 KB that the network then holds,
// and the batch that was being sent, may come before their answers.
test "a tap of several batches is finished before a page goes on" {
  with_server(() => {
    var early = ""
    for request in [page(1, "ci ".repeat(1000)), tap(2, "gath ".repeat(100)) + tap(3, "ci")] {
      early += send_without_waiting("app", request)
      wait(1s)
    }

    received = early + send("app", "")
    expect received.find_bytes(`"id":2`) is some(at) and at < early.size + (64 << 10) + (8 << 10)
    replies = gist(received)
    first = replies.find("2 gath=cath") else panic("the tap is answered")
    expect replies[first..first + 104].join(", ")
      == "2 gath=cath, ".repeat(100) + "2 done 100, 3 ci=ci, 3 done 1, 1 ci=ci"
  })
}

test "half of a request doesn't hold up a page" {
  with_server(() => {
    request = tap(2, "gath")
    expect gist(send("app", page(1, "ci ".repeat(100)) + request[..9])).last() == "1 done 100"
    expect gist(send("app", request[9..])) == ["2 gath=cath", "2 done 1"]
  })
}

// Sends text in one write and closes the sending side. Returns all that comes before the end.
fn send_and_stop(text: Str) -> Text {
  socket = net.connect("127.0.0.1", 8090) catch e { panic("{e}") }
  expect Net.write(socket, text) is :sent
  Net.shutdown(socket)

  var received = List<u8>()
  while Net.read(socket, edit received, 1 << 20) is :ok(_) {}
  received.utf8_lossy()
}

test "an app that closes its sending side still gets all of its pages" {
  with_server(() => {
    expect gist(send_and_stop(long_page(1) + long_page(2) + long_page(3)))
      == long_answer(1) + long_answer(2) + long_answer(3)
  })
}

test "apps that read at once each get their own answers" {
  with_server(() => {
    words = ["ci", "cath", "tad"]
    replies = simulate(only: [], () => tasks.map_index(3, i => {
      gist(send("app-{i}", page(1, "{words[i]} ".repeat(40)) + tap(2, words[i])))
    }))

    for i, word in words {
      expect replies[i].filter(reply => reply.starts_with("2")) == ["2 {word}={word}", "2 done 1"]
      expect replies[i].filter(reply => reply.starts_with("1"))
        == List.filled(40, "1 {word}={word}") + ["1 done 40"]
    }
  })
}

test "a page that there's no room for is refused, and a tap is still answered" {
  with_server(() => {
    _ = send_without_waiting("app", page(1, "ci ".repeat(1500)))
    rest = send("app", page(2, "").repeat(1024) + page(3, "") + tap(4, "ci"))
    replies = gist(rest.cut('\n').1 else "")
    expect replies.filter(reply => reply[0] > '2') == ["3 busy", "4 ci=ci", "4 done 1"]
    expect replies.count(reply => reply == "2 done 0") == 1024
  })
}

fn expect_page_and_tap_to_be_answered(id: Int) {
  with_server(() => {
    for request in [page(id, "ci"), tap(id, "ci")] {
      expect gist(send("app", request)) == ["{id} ci=ci", "{id} done 1"]
    }
  })
}

test "an id may be negative, or as large as a time in milliseconds" {
  expect_page_and_tap_to_be_answered(each(1799325238000, -1, Int.min_value(), Int.max_value()))
}

test "an idle connection has room for a request with any id" (id: Int) {
  expect_page_and_tap_to_be_answered(id)
}

test "an id may be in quotes only if it's 2^53 or more" {
  with_server(() => {
    expect send("app", `{"type":"tap","id":"9007199254740992","word":"?"}` + "\n").lines()
      == [`{"type":"done","id":9007199254740992,"words":0}`]
    reply = write_bytes("app", `{"type":"tap","id":"9007199254740991","word":"?"}` + "\n", 1s)
    expect gist(reply.bytes().utf8_lossy()) == ["bad_request"]
    expect reply.is_closed()
  })
}

test "a tap with null on either side is answered, and so is the page before it" {
  with_server(() => {
    request = `{"type":"tap","id":2,"word":"gath","before":null,"after":null}`
    replies = send("app", long_page(1) + request + "\n")
    expect gist(replies).filter(reply => reply[0] != '1') == ["2 gath=cath", "2 done 1"]
    expect fits(replies).has("none: cath soft unexplained")
    expect gist(replies).filter(reply => reply[0] == '1') == long_answer(1)
  })
}

// Returns each field's name, and its value as JSON.
fn fields_of(request: Request) -> List<(Text, Text)> {
  doc = json.parse(json.encode(request)) catch e { panic("{e}") }
  fields = doc.root().entries() catch e { panic("{e}") }
  fields.map(field => (copy field.name, field.value.json()))
}

fn line_of(fields: [(Text, Text)]) -> Text {
  "\{" + fields.map(((name, value)) => "\"{name}\":{value}").join(",") + "}\n"
}

// The replies, without the wording of any error.
fn outcome(replies: Str) -> List<Text> {
  replies.lines().map(line => copy line.cut_text(`,"message":`).0)
}

test "null in any field of any request is the same as leaving it out" (
  request: Request,
  chosen: [u8; 2],
) {
  var nulled = fields_of(request)
  for number in chosen { nulled[number % nulled.size].1 = "null" }
  without = nulled.filter(((_, value)) => value != "null")
  with_server(() => {
    expect outcome(send("one", line_of(nulled))) == outcome(send("other", line_of(without)))
  })
}

test "half of an emoji beside a tapped word counts as punctuation" {
  with_server(() => {
    request = `{"type":"tap","id":3,"word":"gath","before":"\ude00 ei","after":"fach \ud83d"}`
    expect fits(send("app", request + "\n")) == ["ei: cath soft expected"]
    expect fits(send("app", `{"type":"tap","id":3,"word":"gath","before":"ei \ud83d"}` + "\n"))
      == ["none: cath soft unexplained"]
  })
}

test "half of an emoji takes three bytes of a page, and a whole one takes four" {
  with_server(() => {
    (text, offset) = each((`\ude00 ci`, 4), (`\ud83d\ude00 ci`, 5))
    replies = send("app", `{"type":"page","id":4,"text":"` + text + "\"}\n")
    expect gist(replies) == ["4 ci=ci", "4 done 1"]
    expect replies.contains("\"start\":{offset},")
  })
}

// Pieces of a JSON string. A high half and then a low one make an emoji. `backslash` and
// `no_escape` together only look like a half, and `comment` only looks like what some readers would
// drop.
table Piece | written: Str | meant: Str {
  high      | `\ud83d`     | "\u{fffd}"
  low       | `\uDE00`     | "\u{fffd}"
  accent    | `\u00e2`     | "â"
  backslash | `\\`         | `\`
  quote     | `\"`         | `"`
  no_escape | "ud83d"      | "ud83d"
  comment   | "/*NaN,]*/"  | "/*NaN,]*/"
  trigger   | " ei "       | " ei "
  word      | "gath"       | "gath"
}

type Pieces = List<Piece> where it.size <= 8

fn written(pieces: Pieces) -> Text {
  "\"" + pieces.map(piece => copy piece.written).join("") + "\""
}

fn meant(pieces: [Piece]) -> Text {
  match pieces {
    [] => ""
    [:high, :low, ..] => "😀" + meant(pieces[2..])
    [first, ..] => first.meant + meant(pieces[1..])
  }
}

// A page and a tap, which between them have each text that a request can have.
fn requests_with(texts: [Text]) -> List<Text> {
  [text, word, before, after] = texts else panic("there are four texts")
  [
    line_of([("type", `"page"`), ("id", "1"), ("text", text)]),
    line_of([("type", `"tap"`), ("id", "2"), ("word", word), ("before", before), ("after", after)]),
  ]
}

test "in any text of a request, half of a surrogate pair is read as U+FFFD" (texts: [Pieces; 4]) {
  cut = requests_with(texts.map(written))
  whole = requests_with(texts.map(pieces => json.quote(meant(pieces))))
  with_server(() => {
    for at, request in cut {
      replies = send("app", request)
      expect replies.contains(`"type":"done"`)
      expect replies == send("app", whole[at])
    }
  })
}

// The parser's lenient mode would take each of these.
test "half of a surrogate pair doesn't excuse a line that isn't JSON" {
  with_server(() => {
    ending = each(",}", "/**/}", "}//", `,"before":NaN}`)
    reply = write_bytes("app", `{"type":"tap","id":1,"word":"\ud83d"` + ending + "\n", 1s)
    expect gist(reply.bytes().utf8_lossy()) == ["bad_request"]
    expect reply.is_closed()
  })
}

test "a line over the limit closes the connection" {
  with_server(() => {
    room = max_line_size + "\n".size - page(1, "").size
    expect gist(send("app", page(1, " ".repeat(room)))) == ["1 done 0"]
    reply = write_bytes("app", page(1, " ".repeat(room + 1)), 1s)
    expect gist(reply.bytes().utf8_lossy()) == ["too_long"]
    expect reply.is_closed()
  })
}

test "a bad request that has an id is refused alone" {
  with_server(() => {
    bad = [
      `{"type":"tap","id":1,"word":"ci","befor":"y"}`,
      `{"type":"tap","id":6}`,
      `{"type":"ping","id":7}`,
      `{"type":"page","id":8,"text":null}`,
    ]
    reply = write_bytes("app", long_page(1) + bad.join("\n") + "\n" + tap(9, "ci"), 1s)
    replies = gist(reply.bytes().utf8_lossy())
    expect replies.filter(each => each != "1 ci=ci" and each != "1 done 5000")
      == ["1 bad_request", "6 bad_request", "7 bad_request", "8 bad_request", "9 ci=ci", "9 done 1"]
    expect replies.filter(each => each[0] == '1' and each != "1 bad_request") == long_answer(1)
    expect not reply.is_closed()
  })
}

test "a page that's under way goes on after a bad request with its id" {
  with_server(() => {
    begun = send_without_waiting("app", long_page(1))
    wait(1s)
    var replies = gist(begun + send("app", `{"id":1}` + "\n"))
    at = replies.find("1 bad_request") else 0
    expect 0 < at < 1000
    replies.remove(at)
    expect replies == long_answer(1)
  })
}

// The ways in which a request can be wrong, and still have its id.
type Mistake =
  | unknown_type
  | missing_type
  | missing_text
  | unknown_field(Junk)
  | wrong_type(field: u8, value: Junk)
  | repeated(field: u8)

// Values that no field can have.
type Junk = number | list | other_ids | deep

fn Junk.json(self) -> Text {
  match self {
    :number => "1e999"
    :list => `["\ud83d"]`
    :other_ids => `{"id":5,"id":6}`
    :deep => "[".repeat(200) + "]".repeat(200)
  }
}

// `first` chooses the field that's written first.
fn spoiled(request: Request, mistake: Mistake, first: u8) -> Text {
  var fields = fields_of(request).filter(((name, _)) => name != "id")
  match mistake {
    :unknown_type => fields[0].1 = `"ping"`
    :missing_type => fields.remove(0)
    :missing_text => fields.retain(((name, _)) => name != "word" and name != "text")
    :unknown_field(value) => fields.push(("ID", value.json()))
    :wrong_type(field, value) => fields[field % fields.size].1 = value.json()
    :repeated(field) => fields.push(fields[field % fields.size])
  }

  fields.push(("id", "{id_of(request)}"))
  cut = first % fields.size
  line_of(fields[cut..] + fields[..cut])
}

fn id_of(request: Request) -> Int {
  match request {
    :tap(tap) => tap.id
    :page(page) => page.id
  }
}

type Attempts = List<(Request, Mistake?, u8)> where it.size <= 8

test "each request with a mistake is refused once, and changes no other answer" (
  attempts: Attempts,
) {
  var all = "", good = "", refusals = List<Text>()
  for (request, mistake, first) in attempts {
    line = json.encode(request) + "\n"
    if mistake is some(wrong) {
      all += spoiled(request, wrong, first)
      refusals.push("{id_of(request)} bad_request")
    }

    all += line
    good += line
  }

  with_server(() => {
    replies = send("careless", all)
    expect gist(replies).filter(reply => reply.ends_with("bad_request")) == refusals
    expect replies.lines().filter(line => not line.starts_with(`{"type":"error"`))
      == send("careful", good).lines()
    expect gist(send("careless", tap(1, "ci"))) == ["1 ci=ci", "1 done 1"]
  })
}

test "a bad line without just one whole number as its id closes the connection" {
  with_server(() => {
    bad = each(
      "cath",
      "",
      "[1]",
      `{"type":"tap","word":"ci"}`,
      `{"type":"tap","id":"1","word":"ci"}`,
      `{"type":"tap","id":1,"id":2,"word":"ci"}`,
      `{"type":"tap","id":1,"\u0069d":1,"word":"ci"}`,
      `{"type":"tap","id":null,"word":"ci"}`,
      `{"type":"tap","id":1.0,"word":"ci"}`,
      `{"type":"tap","id":9223372036854775808,"word":"ci"}`,
      `{"type":"tap","id":1,"word":"ci"`,
      `{"type":"tap","id":1,"word":"ci"} x`,
      `{"type":"tap","id":1,"word":[[1,]]}`,
      `{"tap":{"id":1}}`,
      `[{"id":1}]`,
    )
    reply = write_bytes("app", "{bad}\n{tap(2, "ci")}", 1s)
    expect gist(reply.bytes().utf8_lossy()) == ["bad_request"]
    expect reply.is_closed()
  })
}

test "a shutdown doesn't wait for an idle app" {
  with_server(() => {
    expect gist(send("app", tap(1, "ci"))) == ["1 ci=ci", "1 done 1"]
    since = checkpoint()
    send_sigterm()
    expect since.exit_codes() == [0]
    expect checkpoint().at - since.at < 1000
    expect gist(send("app", "")) == ["shutting_down"]
  })
}

test "a learner may spend almost half an hour on a page" {
  with_server(() => {
    expect gist(send("app", page(1, "ci"))) == ["1 ci=ci", "1 done 1"]
    wait(29m, jumps: 5)
    expect not write_bytes("app", tap(2, "ci"), 1s).is_closed()
    wait(33m, jumps: 5)
    expect write_bytes("app", "", 1s).is_closed()
  })
}
