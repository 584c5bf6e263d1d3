// Splits a text into words.
import unicode
import ./spelling { is_apostrophe, is_hyphen, soft_hyphen }

// Where a word is in its text, in bytes.
pub data Span { start: Int, end: Int }

pub type Passage { pub readonly text: Text, pub readonly words: List<Span> }

// How well the tables know a spelling, from least to most. A `traced` one has a reading, though
// only by way of a mutation or an ending.
pub type Familiarity = unknown | traced | listed

// An apostrophe beside a word is part of it if the tables know that spelling better, as with the f'
// of "f'enw". Otherwise one between two words goes with the second, as in "mae'r", and any other is
// a quotation mark.
pub fn Passage.new(take text: Text, familiarity: fn(Str) -> Familiarity) -> Passage {
  var words = List<Span>()
  for bare in bare_words(text) {
    last_end = words.last()?.end else 0
    var wide = with_apostrophes(text, bare)
    if wide.start < last_end { wide.start = bare.start }  // The word before has that one.
    follows_word = wide.start == last_end and not words.is_empty()
    narrow = Span { start: if follows_word { wide.start } else { bare.start }, end: bare.end }
    var word = narrow
    for span in widenings(narrow, wide) {
      known = familiarity(text[span.start..span.end])
      if known is not :unknown and Int(known) > Int(familiarity(text[word.start..word.end])) {
        word = span
      }
    }

    words.push(word)
  }

  Passage { text, words }
}

// Returns the other spans that take each of their edges from `narrow` or from `wide`.
fn widenings(narrow: Span, wide: Span) -> List<Span> {
  var spans = List<Span>()
  if wide.end != narrow.end { spans.push(Span { ..narrow, end: wide.end }) }
  if wide.start != narrow.start { spans.push(Span { ..narrow, start: wide.start }) }
  if spans.size == 2 { spans.push(wide) }
  spans
}

// Takes in the apostrophe on each side of `span`, if there is one.
fn with_apostrophes(text: Str, span: Span) -> Span {
  Span {
    start: span.start - apostrophe_size(last_char(text[..span.start])),
    end: span.end + apostrophe_size(first_char(text[span.end..])),
  }
}

fn apostrophe_size(beside: Char?) -> Int {
  if beside is some(c) and is_apostrophe(c) { c.utf8_size() } else { 0 }
}

// Finds the runs of letters and digits. A hyphen between two runs joins them, as in "di-waith".
pub fn bare_words(text: Str) -> List<Span> {
  var words = List<Span>(), next_letter_at = -1  // where a letter would continue the last word
  for (at, c) in unicode.char_indices(text) {
    end = at + c.utf8_size()
    touches_word = words.last()?.end == at
    if at == next_letter_at and is_letter_or_digit(c) or touches_word and clings(c) {
      words[words.size - 1].end = end
      next_letter_at = end
    } else if is_letter_or_digit(c) {
      words.push(Span { start: at, end })
      next_letter_at = end
    } else if touches_word and is_hyphen(c) or at == next_letter_at and c == soft_hyphen {
      next_letter_at = end
    }
  }

  words
}

// Unicode counts one of the apostrophes as a letter.
fn is_letter_or_digit(c: Char) -> Bool {
  (unicode.is_letter(c) or unicode.is_digit(c)) and not is_apostrophe(c)
}

// Returns whether `c` belongs to the letter before it, as an accent does.
fn clings(c: Char) -> Bool { c == soft_hyphen or unicode.category(c) is :nonspacing_mark }

pub fn is_part_of_word(c: Char) -> Bool { is_letter_or_digit(c) or clings(c) }

pub fn first_char(text: Str) -> Char? { text.chars.first() }

fn last_char(text: Str) -> Char? { text.last_bytes(4).chars.last() }

pub fn Passage.word(self, at: Int) -> Str { @text[@words[at].start..@words[at].end] }

// Returns the word that runs on into the one at `at`, if any does.
pub fn Passage.previous_word(self, at: Int) -> Str? {
  require 0 <= at < @words.size

  if at == 0 { return none }
  gap = @gap_before(at)
  runs_on = not ends_paragraph(gap) and gap.chars.all(c => c.is_space() or is_quotation_mark(c))
  if runs_on { @word(at - 1) } else { none }
}

// Returns where a phrase could be that runs from the word at `first` through the one at `last`, if
// they're in one paragraph. An apostrophe on either side may be part of it, as in "o'r gora'".
pub fn Passage.stretches(self, first: Int, last: Int) -> List<Span> {
  for at in first + 1..=last {
    if ends_paragraph(@gap_before(at)) { return [] }
  }

  narrow = Span { start: @words[first].start, end: @words[last].end }
  [narrow] + widenings(narrow, with_apostrophes(@text, narrow))
}

fn Passage.gap_before(self, at: Int) -> Str { @text[@words[at - 1].end..@words[at].start] }

// One line break may only be where the line was wrapped.
fn ends_paragraph(gap: Str) -> Bool {
  gap.size > 1 and gap.char_list().sum(line_breaks) - gap.count("\r\n") > 1
}

table line_breaks(c: Char) -> Int {
  '\n' or '\r' or '\u{85}' or '\u{2028}' => 1
  '\u{2029}'                             => 2  // Unicode's separator of paragraphs
  else                                   => 0
}

fn is_quotation_mark(c: Char) -> Bool { is_apostrophe(c) or c is '"' | '‘' | '“' | '”' | '«' | '»' }
