// Drawn text for tests. It's made of so few pieces that words, phrases and triggers often meet.
import ./lexicon { Lexicon }
import ./samples

pub table Letters | text: Str {
  ci              | "ci"
  gi              | "Gi"
  giod            | "giod"
  gardd           | "gardd"
  ardd            | "ardd"
  dy              | "dy"
  dan             | "dân"
  f               | "f"
  r               | "r"
}

pub table Gap  | text: Str {
  apostrophe   | "'"
  opening      | " \u{2019}"
  closing      | "' "
  hyphen       | "-"
  soft_hyphen  | "\u{ad}"
  stray_hyphen | " \u{ad}"
  accent       | "\u{302} "
  comma        | ", "
  quote        | " “"
  line_break   | "\n"
  blank_line   | "\n\n"
}

// A gap of none is one space.
pub type Pieces = List<(Letters, Gap?)> where it.size <= 16

pub fn text_of(pieces: Pieces) -> Text {
  pieces.map(((letters, gap)) => letters.text + (gap?.text else " ")).join("")
}

const dictionary = """
  form,kinds,meaning
  ci,noun masculine plural-od,dog
  gardd,noun feminine,garden
  gardd-ci,noun,kennel
  ci,adjective,
  dy,pronoun,your
  f',pronoun,my
  'r,article,the
  gardd',noun,
  'ci,plural-od,
  gr',noun,
  tân,noun masculine,fire
  tân ci,,
  ci ci,plural-od,
  ci gardd,noun feminine,
  "gardd, ci",,
  ci'r ardd,,
  'r ardd,noun feminine,
  gardd ci gi,plural-od,
  """

// The sample tables, with a dictionary of those pieces.
pub fn lexicon() -> Lexicon { samples.load_with("dictionary.csv", dictionary) }

// Drawn tables are spelled with so few characters that their rows often overlap.
pub type Character = a | l | h
pub type Spelling = List<Character> where it.size <= 2
pub type Kind = noun | verb

pub fn spelled(characters: [Character]) -> Text { characters.map(each => copy each.name).join("") }
