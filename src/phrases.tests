import ./places { listed_places }
import ./protocol { Word }
import ./replies { page, tap }
import ./samples

// Lists each word that's in a phrase, with the forms of its phrases.
fn found_in(lexicon: Lexicon, text: Str) -> Text {
  var found = List<Text>()
  for word in page(lexicon, text) {
    forms = word.phrases.map(phrase => phrase.readings[0].form)
    if not forms.is_empty() { found.push("{word.written}={forms.join("+")}") }
  }

  found.join("; ")
}

fn sample(text: Str) -> Text { found_in(samples.lexicon(), text) }

test sample {
  "Bore da, Mam"    => "Bore=bore da; da=bore da"
  "ar\r\n  ôl"      => "ar=ar ôl; ôl=ar ôl"
  "fy mhen blwydd"  => "mhen=pen blwydd; blwydd=pen blwydd"
  "eu pen blwyddi"  => "pen=pen blwydd; blwyddi=pen blwydd"
  "Wel, wel!"       => "Wel=wel, wel; wel=wel, wel"
  "y bore. Da iawn" => ""
  "bore\n\nda"      => ""
  "ar hyn o"        => ""
}

fn elided(text: Str) -> Text {
  rows = "form,kinds,meaning\n'na fo,,\ntro cynta',,\n'run fa',,\nbore da,,\n"
  found_in(samples.load_with("dictionary.csv", rows), text)
}

test elided {
  "Wel, ’na fo"      => "na='na fo; fo='na fo"
  "y dro cynta'."    => "dro=tro cynta'; cynta=tro cynta'"
  "'run fa'"         => "run='run fa'; fa='run fa'"
  "'bore da'"        => "bore=bore da; da=bore da"
  "na fo, tro cynta" => ""
}

test "a long proverb is found in capitals, with its lines wrapped and indented" {
  proverb =
    "nid yw'r felin heno'n malu yn Nhrefin ym min y môr, trodd y merlyn olaf adre dan ei bwn"
  lexicon = samples.load_with("dictionary.csv", "form,kinds,meaning\n\"{proverb}\",,\n")
  text = proverb.upper_ascii().replace("'", "’").replace(" Y ", "\r\n{" ".repeat(80)}Y ")
  expect found_in(lexicon, text).count(proverb) == 21
}

test "a phrase is found when its first or last word has taken an apostrophe" {
  rows = "form,kinds,meaning\nenw da,,\ntro ola,,\nola',,\n"
  lexicon = samples.load_with("dictionary.csv", rows)
  expect found_in(lexicon, "d'enw da") == "'enw=enw da; da=enw da"
  expect found_in(lexicon, "'y tro ola'") == "tro=tro ola; ola'=tro ola"
}

test "phrases may overlap" {
  expect sample("ar hyn o bryd i’w gilydd").split_text("; ").list() == [
    "ar=ar hyn o bryd",
    "hyn=ar hyn o bryd",
    "o=ar hyn o bryd+o bryd i'w gilydd",
    "bryd=ar hyn o bryd+o bryd i'w gilydd",
    "i=o bryd i'w gilydd",
    "’w=o bryd i'w gilydd",
    "gilydd=o bryd i'w gilydd",
  ]
}

test "of phrases that begin together, the shortest comes first" {
  lexicon = samples.load_with("dictionary.csv", "form,kinds,meaning\nar y we,,\nar y,,\n")
  expect found_in(lexicon, "ar y we") == "ar=ar y+ar y we; y=ar y+ar y we; we=ar y we"
}

type Piece = ci | gi | gi_od | ardd | gardd | comma | clitic

table spelled(piece: Piece) -> Str {
  :ci     => " ci"
  :gi     => " Gi"
  :gi_od  => " giod"
  :ardd   => " ardd"
  :gardd  => " gardd"
  :comma  => ","
  :clitic => "'r"
}

const overlapping_phrases = """
  form,kinds,meaning
  ci ci,,
  gi ci,,
  ci gi,plural-od,
  "gardd, ci",,
  ci'r ardd,,
  gardd ci gi,plural-od,
  'r ardd,,
  """

test "a page may begin with a phrase's apostrophe" {
  lexicon = samples.load_with("dictionary.csv", overlapping_phrases)
  expect found_in(lexicon, "'r ardd") == "'r='r ardd; ardd='r ardd"
}

test "the index of phrases finds what trying every stretch of words does" (pieces: List<Piece>) {
  lexicon = samples.load_with("dictionary.csv", overlapping_phrases)
  passage = Passage(pieces.map(piece => copy spelled(piece)).join(""))
  words = passage.words
  for at in 0..words.size {
    var expected = List<(Int, Int)>()
    for first in max(at - 4, 0)..=at {
      for last in max(at, first + 1)..min(at + 5, words.size) {
        written = passage.text[words[first].start..words[last].end]
        if not lexicon.trace(written).is_empty() { expected.push((at - first, last - at)) }
        is_quoted = passage.text[..words[first].start].ends_with("'")
        if is_quoted and not lexicon.trace("'" + written).is_empty() {
          expected.push((at - first, last - at))
        }
      }
    }

    found = phrases_at(lexicon, passage, at, listed_places(lexicon, passage, at))
    expect found.map(phrase => (phrase.words_before, phrase.words_after)) == expected
  }
}

fn verse_tables(verse: Str) -> Lexicon { samples.with_rows([("dictionary.csv", "\"{verse}\",,")]) }

fn phrases_of(word: Word) -> Text { word.phrases.map(phrase => phrase.written).join("|") }

test "beside punctuation, a tap's phrase needs the space that's in the text" {
  expect tap(samples.lexicon(), "wel", before: "wel, ").map(phrases_of) == ["wel, wel"]
  expect tap(samples.lexicon(), "wel", before: "wel,").map(phrases_of) == [""]
}

test "a form with two apostrophes in a row at one end loads, and is never found" {
  words = page(samples.with_rows([("dictionary.csv", "''na fo,,")]), "''na fo")
  expect words.map(word => word.written) == ["na", "fo"]
  expect words.map(phrases_of) == ["", ""]
}

test "a verse of over 512 bytes that begins with a capital is found, in a page and in a tap" {
  rest = " " + "cath ".repeat(101) + "fach"
  verse = "Mae" + rest
  expect verse.size == 513
  lexicon = verse_tables(verse)
  expect page(lexicon, verse).map(phrases_of) == List.filled(103, verse)
  expect tap(lexicon, "Mae", after: rest).map(phrases_of) == [verse]
}

test "a verse of over 512 bytes may begin or end with a curled apostrophe" {
  verse = each("’na {"cath ".repeat(101)}fach", "y {"cath ".repeat(101)}gynta’")
  expect found_in(verse_tables(verse), verse).count(verse) == 103
}

table Written | text: Str {
  small       | "mae"
  capital     | "Mae"
  capitals    | "TŶ"
  accent      | "dw\u{302}r"
  hyphen      | "di\u{2011}waith"
  soft_hyphen | "cath\u{ad}od"
  dotted      | "İ"  // Its plain spelling is longer.
}

table Between | text: Str {
  space       | " "
  wide_space  | "\u{a0} "
  comma       | ", "
  line_break  | "\r\n"
  apostrophe  | "’"
}

table Elision | text: Str {
  straight    | "'"
  curled      | "’"
  opening     | "‘"
  modifier    | "\u{2bc}"
}

table Length | bytes: Int {
  short      | 0
  at_limit   | 512
  over_limit | 513
  long       | 1100
}

// The word that `padded` chooses is drawn out until the verse has its length.
data Verse {
  words: List<(Written, Between)> where 2 <= it.size <= 5,
  start: Elision?,
  end: Elision?,
  length: Length,
  padded: u8,
}

fn Verse.with_padding(self, size: Int) -> Text {
  var text = copy @start?.text else ""
  for at, (word, between) in @words {
    if at > 0 { text += between.text }
    text += word.text
    if at == @padded % @words.size { text += "a".repeat(size) }
  }

  text + (@end?.text else "")
}

test "a phrase that's written as listed is found, whatever its length and spelling" (verse: Verse) {
  form = verse.with_padding(max(verse.length.bytes - verse.with_padding(0).size, 0))
  words = page(verse_tables(form), "Wel, “{form}”.")
  expect words.map(phrases_of) == [""] + List.filled(verse.words.size, form)
}
