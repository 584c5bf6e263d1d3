import ./drawn { Pieces }
import ./replies { all_readings, page, tap }

fn expect_taps_to_match_page(lexicon: Lexicon, text: Str) {
  for word in page(lexicon, text) {
    start = word.start else panic("a page's word has a start")
    (before, after) = (text[..start], text[start + word.written.size..])
    expect tap(lexicon, word.written, before, after) == [Word { ..word, start: none }]
  }
}

test "a tap with the text on either side is answered as that word of the page is" (pieces: Pieces) {
  expect_taps_to_match_page(drawn.lexicon(), drawn.text_of(pieces))
}

test "a tap gains no space after a mark that belongs to no word" {
  expect_taps_to_match_page(drawn.lexicon(), "ci \u{ad}gardd")
}

table Respelling | from: Str | to: Str {
  capitals       | "g"       | "G"
  accent         | "â"       | "A\u{302}"
  apostrophe     | "'"       | "\u{2bc}"
  opening_quote  | "'"       | "\u{2018}"
  closing_quote  | "'"       | "\u{2019}"
  hyphen         | "-"       | "\u{2011}\u{ad}"
  soft_hyphen    | "i"       | "i\u{ad}"
  space          | " "       | "\u{a0}\t"
  line_break     | "\n"      | "\r\n"
}

// Leaves out how the page spells its words, and where they are.
fn findings(text: Str) -> List<Text> {
  lexicon = drawn.lexicon()
  page(lexicon, text).map(word => {
    all_readings(word)
      .map(each => "{each.form} {each.fit} {each.because.map(reason => reason.between)}")
      .sorted()
      .join("; ")
  })
}

test "other spellings of a page have the same readings, fits and phrases" (
  pieces: Pieces,
  respellings: List<Respelling>,
) {
  text = drawn.text_of(pieces)
  var respelled = copy text
  for each in Respelling.all {
    if respellings.has(each) { respelled = respelled.replace(each.from, each.to) }
  }

  expect findings(respelled) == findings(text)
}
