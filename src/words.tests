import ./samples

fn lexicon_of(forms: [Str]) -> Lexicon {
  rows = forms.map(form => "{form},,\n").join("")
  samples.load_with("dictionary.csv", "form,kinds,meaning\n{rows}")
}

fn split(text: Str) -> Text {
  lexicon = lexicon_of(["f'", "'ma", "'i", "i", "ola'", "'na'", "'r", "r'", "enw"])
  passage = Passage(text)
  List
    .filled_by(passage.words.size, at => copy passage.text_at(span_of(lexicon, passage, at)))
    .join("|")
}

test split {
  ""                           => ""
  " ... "                      => ""
  "Bore da, Siân!"             => "Bore|da|Siân"
  "y 3ydd\r\ntŷ"               => "y|3ydd|tŷ"
  "dw\u{302}r cath\u{ad}od"    => "dw\u{302}r|cath\u{ad}od"
  "ci ❤\u{fe0f} cath"          => "ci|cath"
  "di-waith - ci--cath- -da"   => "di-waith|ci|cath|da"
  "di-\u{ad}waith ci-\u{ad}"   => "di-\u{ad}waith|ci"
  "mae'r a\u{2019}i o\u{2bc}n" => "mae|'r|a|\u{2019}i|o|\u{2bc}n"
  "d'enw ci'enw'"              => "d|enw|ci|enw"
  "f'ola' i'w"                 => "f'|ola'|i|'w"
  "f'enw"                      => "f'|enw"
  "'gath' 'i mewn'"            => "gath|i|mewn"
  "fan 'ma, yr ola'."          => "fan|'ma|yr|ola'"
  "'na' 'ma' 'ola'"            => "'na'|'ma|ola'"
  "'mae'r' ci"                 => "mae|'r|ci"
}

type Piece = letter | accent | apostrophe | hyphen | space | comma

table spelled(piece: Piece) -> Str {
  :letter     => "ŵ"
  :accent     => "\u{302}"
  :apostrophe => "\u{2019}"
  :hyphen     => "-"
  :space      => " "
  :comma      => ","
}

table Edges | form: Str {
  neither   | "ŵ"
  first     | "'ŵ"
  last      | "ŵ'"
  both      | "'ŵ'"
}

test "words are in order, and no letter is left out of them" (
  pieces: List<Piece>,
  listed: List<Edges>,
) {
  text = pieces.map(piece => copy spelled(piece)).join("")
  lexicon = lexicon_of(listed.map(edges => edges.form))
  passage = Passage(text)
  var end = 0
  for at in 0..passage.words.size {
    word = span_of(lexicon, passage, at)
    expect end <= word.start
    expect not text[end..word.start].contains("ŵ")
    expect passage.text_at(word).contains("ŵ")
    expect not passage.text_at(word).contains(" ") and not passage.text_at(word).contains(",")
    end = word.end
  }

  expect not text[end..].contains("ŵ")
}

fn before_last_word(text: Str) -> Text {
  passage = Passage(text)
  previous_word(lexicon_of([]), passage, passage.words.size - 1) else "nothing"
}

test before_last_word {
  "gath"           => "nothing"
  "ei\r\n  gath"   => "ei"
  "a'i “gath”"     => "'i"
  "ei. Gath"       => "nothing"
  "ei, gath"       => "nothing"
  "ei\r\n\r\nGath" => "nothing"
  "ei\n \nGath"    => "nothing"
  "ei\r\rGath"     => "nothing"
  "ei\u{2029}Gath" => "nothing"
  "ei\u{2028}gath" => "ei"
  "ei\rgath"       => "ei"
}

test "the word before counts across each kind of quotation mark" {
  mark = each("\"", "'", "‘", "’", "“", "”", "«", "»")
  expect before_last_word("ei {mark}gath") == "ei"
}

test "the word before counts across a gap of up to 512 bytes" {
  expect before_last_word("ei{" ".repeat(512)}gath") == "ei"
  expect before_last_word("ei{" ".repeat(513)}gath") == "nothing"
}

test "a trigger that has no entry keeps its apostrophe" {
  expect previous_word(lexicon_of(["i"]), Passage("a'i chath"), 2) == "'i"
}
