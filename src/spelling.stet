// The differences of spelling that don't make a different word.
import unicode

// E-books put this inside a word, to show where a line may break.
pub const soft_hyphen: Char = '\u{ad}'

// A word or a phrase of more bytes than this isn't respelled, so it only matches as it's written,
// and a longer gap between words counts as a blank line. A text is looked at once for each phrase
// that it might be part of, so reading through a long one each time would hold up everyone's taps.
pub const max_text_size = 512

// Word processors often curl an apostrophe the wrong way, as U+2018.
pub fn is_apostrophe(c: Char) -> Bool { c is '\'' | '\u{2018}' | '\u{2019}' | '\u{2bc}' }

pub fn is_hyphen(c: Char) -> Bool { c is '-' | '\u{2010}' | '\u{2011}' }

// Returns the spelling by which a text is compared with the tables. It has one kind of apostrophe,
// of hyphen and of space, and one way to encode an accent. It's in lower case, unless it
// `keeps_capitals`, which is only for showing steps. The accents stay, since "tân" isn't "tan". A
// text that's too long is compared just as it's written.
pub fn plain(text: Str, keeps_capitals: Bool = false) -> Text {
  if text.size > max_text_size { return text }

  var out = ""
  out.reserve(text.size)
  for c in text.chars {
    if push_plain_mark(edit out, c) { continue }
    if keeps_capitals { out.push_char(c) } else { push_small(edit out, c) }
  }

  if out.is_ascii() { out } else { unicode.nfc(out) }
}

// Changes nothing but capitals. Like `plain`, it leaves a text that's too long as it is.
pub fn without_capitals(text: Str) -> Text {
  if text.size > max_text_size { return text }

  var out = ""
  for c in text.chars { push_small(edit out, c) }
  out
}

// Returns false unless `c` is an apostrophe, a hyphen or a space. A soft hyphen is left out.
fn push_plain_mark(edit out: Text, c: Char) -> Bool {
  if is_apostrophe(c) {
    out.push('\'')
  } else if is_hyphen(c) {
    out.push('-')
  } else if c.is_space() {
    if not out.ends_with(" ") { out.push(' ') }
  } else {
    return c == soft_hyphen
  }

  true
}

// lower_char would drop the dot of İ.
fn push_small(edit out: Text, c: Char) {
  if c == 'İ' { out.add("i\u{307}") } else { out.push_char(unicode.lower_char(c)) }
}

test plain {
  "NGHYMRU"         => "nghymru"
  "TŶ"              => "tŷ"
  "DW\u{302}R"      => "dŵr"
  "\u{2019}R"       => "'r"
  "di\u{2011}waith" => "di-waith"
  "di\u{2010}waith" => "di-waith"
  "cath\u{ad}od"    => "cathod"
  "ar\u{a0}\r\n ôl" => "ar ôl"
}

test without_capitals {
  "NGh"       => "ngh"
  "CŴN"       => "cŵn"
  "İ"         => "i\u{307}"
  "W\u{302}’" => "w\u{302}’"
}

test "no character's case or encoding makes a different word, and no accent is lost" {
  for code in 0..0x2200 {
    c = Char.of(u32(code)) else panic("the surrogates come later")
    key = plain("a{c}")
    expect plain(key) == key
    expect plain(unicode.nfd("a{c}")) == key
    expect plain("A{c}") == key
    if unicode.is_letter(c) and not is_apostrophe(c) {
      expect unicode.nfd(key) == unicode.lower_simple(unicode.nfd("a{c}"))
    }
  }
}

// A tutor's row would otherwise stop the server with a panic.
test "no plain spelling has a capital" {
  for code in 0..0x20000 {
    c = Char.of(u32(code)) else continue
    for key in [plain("{c}"), plain(unicode.nfd("{c}"))] { expect without_capitals(key) == key }
  }
}

test "a text of up to 512 bytes is respelled" {
  expect plain("A".repeat(512)) == "a".repeat(512)
  expect plain("A".repeat(513)) == "A".repeat(513)
}
