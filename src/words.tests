// Where apostrophes go, and then which word counts as the one before.
import ./protocol { Word }
import ./replies { last_verdicts, page, tap, verdicts }
import ./samples

fn lexicon_of(forms: [Str]) -> Lexicon {
  rows = forms.map(form => "{form},,\n").join("")
  samples.load_with("dictionary.csv", "form,kinds,meaning\n{rows}")
}

fn split(text: Str) -> Text {
  lexicon = lexicon_of(["f'", "'ma", "'i", "i", "ola'", "'na'", "'r", "r'", "enw"])
  passage = Passage(text)
  List
    .filled_by(passage.words.size, at => copy passage.text_at(span_of(lexicon, passage, at)))
    .join("|")
}

test split {
  ""                           => ""
  " ... "                      => ""
  "Bore da, Siân!"             => "Bore|da|Siân"
  "y 3ydd\r\ntŷ"               => "y|3ydd|tŷ"
  "dw\u{302}r cath\u{ad}od"    => "dw\u{302}r|cath\u{ad}od"
  "ci ❤\u{fe0f} cath"          => "ci|cath"
  "di-waith - ci--cath- -da"   => "di-waith|ci|cath|da"
  "di-\u{ad}waith ci-\u{ad}"   => "di-\u{ad}waith|ci"
  "mae'r a\u{2019}i o\u{2bc}n" => "mae|'r|a|\u{2019}i|o|\u{2bc}n"
  "d'enw ci'enw'"              => "d|enw|ci|enw"
  "f'ola' i'w"                 => "f'|ola'|i|'w"
  "f'enw"                      => "f'|enw"
  "'gath' 'i mewn'"            => "gath|i|mewn"
  "fan 'ma, yr ola'."          => "fan|'ma|yr|ola'"
  "'na' 'ma' 'ola'"            => "'na'|'ma|ola'"
  "'mae'r' ci"                 => "mae|'r|ci"
}

type Piece = letter | accent | apostrophe | hyphen | space | comma

table spelled(piece: Piece) -> Str {
  :letter     => "ŵ"
  :accent     => "\u{302}"
  :apostrophe => "\u{2019}"
  :hyphen     => "-"
  :space      => " "
  :comma      => ","
}

table Edges | form: Str {
  neither   | "ŵ"
  first     | "'ŵ"
  last      | "ŵ'"
  both      | "'ŵ'"
}

test "words are in order, and no letter is left out of them" (
  pieces: List<Piece>,
  listed: List<Edges>,
) {
  text = pieces.map(piece => copy spelled(piece)).join("")
  lexicon = lexicon_of(listed.map(edges => edges.form))
  passage = Passage(text)
  var end = 0
  for at in 0..passage.words.size {
    word = span_of(lexicon, passage, at)
    expect end <= word.start
    expect not text[end..word.start].contains("ŵ")
    expect passage.text_at(word).contains("ŵ")
    expect not passage.text_at(word).contains(" ") and not passage.text_at(word).contains(",")
    end = word.end
  }

  expect not text[end..].contains("ŵ")
}

// Lists each word of a page, with the forms of its readings.
fn elided(text: Str) -> Text {
  rows = "form,kinds,meaning\ncynta',,\n'sgwennu,verb,\n'ma,,\nba,,\ngora',,\ngora,,\n"
  lexicon = samples.load_with("dictionary.csv", rows)
  page(lexicon, text)
    .map(word => "{word.written}={word.readings.map(reading => reading.form).join("|")}")
    .join(" ")
}

test elided {
  "cynta' gynta’"       => "cynta'=cynta' gynta’=cynta'"
  "'sgwennu 'sgwennodd" => "'sgwennu='sgwennu 'sgwennodd='sgwennu"
  "'ma ma"              => "'ma='ma ma=ba"
  "'gora' 'ora'"        => "gora=gora ora=gora"
}

fn colloquial_tables() -> Lexicon {
  samples.with_rows([("dictionary.csv", "ma',verb-form,is\ncynta',adjective,first")])
}

// Lists a page's words, and then what's said of the last.
fn split_and_ranked(lexicon: Lexicon, text: Str) -> Text {
  page(lexicon, text).map(word => word.written).join("|") + ": " + last_verdicts(lexicon, text)
}

fn colloquial(text: Str) -> Text { split_and_ranked(colloquial_tables(), text) }

test colloquial {
  "Ma'r gath"    => "Ma|'r|gath: expected, 'r 0 soft"
  "Ma’r gath"    => "Ma|’r|gath: expected, ’r 0 soft"
  "Ma'n dda"     => "Ma|'n|dda: expected, 'n 0 soft"
  "Ma'r cath"    => "Ma|'r|cath: mutation_missing, 'r 0 soft"
  "Ma'i thad"    => "Ma|'i|thad: expected, 'i 0 aspirate"
  "cynta'r gath" => "cynta|'r|gath: expected, 'r 0 soft"
  "ma' cath"     => "ma'|cath: plain"
  "f'enw"        => "f'|enw: plain"
}

test "a word that gives up its apostrophe keeps that spelling, in a page and in a tap" {
  lexicon = colloquial_tables()
  mark = each("'", "’")
  words = page(lexicon, "Ma{mark}r gath")
  expect words[0].readings.is_empty()
  expect words[0].other_spellings.map(other => other.written) == ["Ma{mark}"]
  expect words[1].readings.map(reading => reading.kinds) == [["article"]]
  expect words[2].previous == "{mark}r"
  expect tap(lexicon, "gath", before: "Ma{mark}r ") == [Word { ..words[2], start: none }]
}

fn with_unlisted(trigger: Str, text: Str) -> Text {
  split_and_ranked(samples.with_rows([("triggers.csv", "{trigger},soft,,")]), text)
}

test with_unlisted {
  "annwyl", "dy annwyl dad" => "dy|annwyl|dad: expected, annwyl 0 soft"
  "annwyl", "d'annwyl dad"  => "d|annwyl|dad: expected, annwyl 0 soft"
  "annwyl", "d'annwyl tad"  => "d|annwyl|tad: mutation_missing, annwyl 0 soft"
  "d'", "d'ardd"            => "d'|ardd: expected, d' 0 soft"
}

test "a trigger that has no entry ranks a tap beside an apostrophe" {
  lexicon = samples.with_rows([("triggers.csv", "annwyl,soft,,\nd',soft,,")])
  (before, word, form) = each(("d'annwyl ", "dad", "tad"), ("d'", "ardd", "gardd"))
  tapped = tap(lexicon, word, before)
  expect tapped[0].readings.map(reading => "{reading.form} {reading.fit}") == ["{form} expected"]
}

test "a trigger's word is chosen over a spelling that has readings" {
  [first, second] = page(samples.with_rows([("triggers.csv", "gath',soft,,")]), "gath' ddu")
    else panic("there are two words")
  expect first.written == "gath'" and first.readings.is_empty()
  expect first.other_spellings.map(other => other.written) == ["gath"]
  expect verdicts(second.readings) == "expected, gath' 0 soft"
}

fn before_last_word(text: Str) -> Text {
  passage = Passage(text)
  previous_word(lexicon_of([]), passage, passage.words.size - 1) else "nothing"
}

test before_last_word {
  "gath"           => "nothing"
  "ei\r\n  gath"   => "ei"
  "a'i “gath”"     => "'i"
  "ei. Gath"       => "nothing"
  "ei, gath"       => "nothing"
  "ei\r\n\r\nGath" => "nothing"
  "ei\n \nGath"    => "nothing"
  "ei\r\rGath"     => "nothing"
  "ei\u{2029}Gath" => "nothing"
  "ei\u{2028}gath" => "ei"
  "ei\rgath"       => "ei"
}

test "the word before counts across each kind of quotation mark" {
  mark = each("\"", "'", "‘", "’", "“", "”", "«", "»")
  expect before_last_word("ei {mark}gath") == "ei"
}

test "the word before counts across a gap of up to 512 bytes" {
  expect before_last_word("ei{" ".repeat(512)}gath") == "ei"
  expect before_last_word("ei{" ".repeat(513)}gath") == "nothing"
}

test "a trigger that has no entry keeps its apostrophe" {
  expect previous_word(lexicon_of(["i"]), Passage("a'i chath"), 2) == "'i"
}

fn quoted(text: Str) -> Text { split_and_ranked(samples.lexicon(), text) }

test quoted {
  "'i llyfr"     => "i|llyfr: plain"
  "wedi 'i thad" => "wedi|i|thad: expected, 'i 0 aspirate"
  "‘i Fangor’"   => "i|Fangor: expected, i 0 soft, ‘i 0 soft"
  "‘i Bangor’"   => "i|Bangor: plain"
  "i Bangor"     => "i|Bangor: mutation_missing, i 0 soft"
  "‘y cath’"     => "y|cath: mutation_missing, y 0 soft"
  "a'i dad"      => "a|'i|dad: expected, 'i 0 soft"
  "'i, thad"     => "i|thad: unexplained"
}

test "a word in quotation marks is written as it was, in a page and in a tap" {
  lexicon = samples.lexicon()
  words = page(lexicon, "'i llyfr hi")
  expect words[0].written == "i"
  expect words[0].other_spellings.map(other => other.written) == ["'i"]
  expect verdicts(words[1].readings) == "plain"

  on_page = page(lexicon, "wedi 'i thad")[2]
  expect on_page.previous == "i"
  expect tap(lexicon, "thad", before: "'i") == [Word { ..on_page, start: none }]
}

fn with_marked_triggers(text: Str) -> Text {
  lexicon = samples.with_rows([
    ("dictionary.csv", "d,,\n'mam,adjective,"),
    ("triggers.csv", "d',soft,,\n'mam,aspirate,,"),
  ])
  split_and_ranked(lexicon, text)
}

test with_marked_triggers {
  "d' ardd"  => "d|ardd: expected, d' 0 soft"
  "d'ardd"   => "d|ardd: expected, d' 0 soft"
  "'d' tad"  => "d|tad: mutation_missing, d' 0 soft"
  "'mam du"  => "mam|du: plain"
  "'mam ddu" => "mam|ddu: expected, mam 0 soft (feminine noun)"
}
