// Splits a text into words.
import unicode
import ./spelling { is_apostrophe, is_hyphen, max_text_size, soft_hyphen }

// Where a word is in its text, in bytes.
pub data Span { start: Int, end: Int }

// `words` leaves out the apostrophes beside them, which words.stet decides about.
pub type Passage { pub readonly text: Text, pub readonly words: List<Span> }
  // The words are in order, and none overlaps the next.
  claim every word in @words {
    0 <= word.start < word.end <= @text.size
      and has_letter_at(@text, word.start)
      and @text.is_boundary(word.end)
  }
  claim every at in 1..@words.size { @words[at - 1].end < @words[at].start }

// Each letter or digit that starts before `end` is inside one of `words`.
pub spec fn covers_letters(words: [Span], text: Str, end: Int) -> Bool {
  every at in 0..end {
    if has_letter_at(text, at) {
      any word in words { word.start <= at < word.end }
    }
  }
}

spec fn has_letter_at(text: Str, at: Int) -> Bool {
  0 <= at < text.size and text.bytes.decode_char(at) is some((c, _)) and is_letter_or_digit(c)
}

// A character starts at `at` that can't be inside a word, such as a space or a comma.
spec fn has_separator_at(text: Str, at: Int) -> Bool {
  0 <= at < text.size
    and text.bytes.decode_char(at) is some((c, _))
    and not (is_part_of_word(c) or is_hyphen(c))
}

pub fn Passage.new(take text: Text) -> Passage {
  claim result.text == old text and result.words == bare_words(old text)
  claim covers_letters(result.words, result.text, result.text.size)

  words = bare_words(text)
  Passage { text, words }
}

// Returns the word at `at` with the apostrophe on each side, if there is one.
pub fn Passage.widest(self, at: Int) -> Span {
  require 0 <= at < @words.size
  claim is_around(result, @words[at])
  claim if at > 0 { @words[at - 1].end <= result.start }
  claim if at + 1 < @words.size { result.end <= @words[at + 1].start }

  with_apostrophes(@text, @words[at])
}

// Returns whether just an apostrophe parts the word at `at` from the one before, as in "mae'r".
pub fn Passage.shares_apostrophe(self, at: Int) -> Bool {
  at > 0 and @widest(at).start < @widest(at - 1).end
}

// `word` is `bare`, and at most the bytes of an apostrophe on either side.
pub spec fn is_around(word: Span, bare: Span) -> Bool {
  0 <= bare.start - word.start <= 3 and 0 <= word.end - bare.end <= 3
}

// Returns the spans besides `one` that take each of their edges from `one` or from `other`.
pub fn other_edges(one: Span, other: Span) -> List<Span> {
  claim every span: Span {
    result.has(span)
      == (span != one
        and (span.start == one.start or span.start == other.start)
        and (span.end == one.end or span.end == other.end))
  }

  var spans = List<Span>()
  if other.end != one.end { spans.push(Span { ..one, end: other.end }) }
  if other.start != one.start { spans.push(Span { ..one, start: other.start }) }
  if spans.size == 2 { spans.push(other) }
  spans
}

// Takes in the apostrophe on each side of `span`, if there is one.
fn with_apostrophes(text: Str, span: Span) -> Span {
  claim is_around(result, span)
  claim every at in result.start + 1..span.start { not text.is_boundary(at) }
  claim if 0 <= span.end <= text.size {
    result.end <= text.size and every at in span.end..result.end { not has_letter_at(text, at) }
  }

  var wide = span
  if last_char(text[..span.start]) is some(c) and is_apostrophe(c) { wide.start -= c.utf8_size() }
  if text.bytes.decode_char(span.end) is some((c, size)) and is_apostrophe(c) { wide.end += size }
  wide
}

// Finds the runs of letters and digits. A hyphen between two runs joins them, as in "di-waith".
pub fn bare_words(text: Str) -> List<Span> {
  claim covers_letters(result, text, text.size)
  claim every word in result {
    0 <= word.start < word.end <= text.size
      and has_letter_at(text, word.start)
      and text.is_boundary(word.end)
      and every at in word.start..word.end { not has_separator_at(text, at) }
  }

  // Something comes between each two, so a run is never cut in half.
  claim every at in 1..result.size { result[at - 1].end < result[at].start }

  var words = List<Span>(), next_letter_at = -1  // where a letter would continue the last word
  var at = 0
  while at < text.size {
    invariant 0 <= at <= text.size and next_letter_at <= at

    // The words so far have every letter before `at`, and none touches the next.
    invariant covers_letters(words, text, at)
    invariant every i in 1..words.size { words[i - 1].end < words[i].start }

    invariant every word in words {
      0 <= word.start < word.end <= at
        and has_letter_at(text, word.start)
        and every i in word.start..word.end { not has_separator_at(text, i) }
    }

    invariant if words.last() is some(last) {
      last.end <= next_letter_at
        and every i in last.end..next_letter_at { not has_separator_at(text, i) }
    } else {
      next_letter_at == -1
    }

    (c, size) = text.bytes.decode_char(at) else panic("a text is valid UTF-8")
    end = at + size
    touches_word = words.last()?.end == at
    if at == next_letter_at and is_letter_or_digit(c) or touches_word and clings(c) {
      words[words.size - 1].end = end
      next_letter_at = end
    } else if is_letter_or_digit(c) {
      words.push(Span { start: at, end })
      next_letter_at = end
    } else if touches_word and is_hyphen(c) or at == next_letter_at and c == soft_hyphen {
      next_letter_at = end
    }

    at = end
  }

  words
}

// Unicode counts one of the apostrophes as a letter.
fn is_letter_or_digit(c: Char) -> Bool {
  (unicode.is_letter(c) or unicode.is_digit(c)) and not is_apostrophe(c)
}

// Returns whether `c` belongs to the letter before it, as an accent does.
fn clings(c: Char) -> Bool { c == soft_hyphen or unicode.category(c) is :nonspacing_mark }

pub fn is_part_of_word(c: Char) -> Bool { is_letter_or_digit(c) or clings(c) }

pub fn first_char(text: Str) -> Char? { text.chars.first() }

fn last_char(text: Str) -> Char? {
  var rest = text
  rest.next_back()
}

pub fn Passage.word(self, at: Int) -> Str { @text_at(@words[at]) }

pub fn Passage.text_at(self, span: Span) -> Str { @text[span.start..span.end] }

// Returns the position of the first word that overlaps `span`, and the one after the last.
pub fn Passage.words_touching(self, span: Span) -> (Int, Int) {
  require span.start <= span.end
  claim 0 <= result.0 <= result.1 <= @words.size
  claim every at, word in @words {
    (result.0 <= at < result.1) == (span.start < word.end and word.start < span.end)
  }

  first = @words.find_where(word => span.start < word.end) else @words.size
  end = @words.find_where(word => span.end <= word.start) else @words.size
  (first, end)
}

// Returns whether a word comes before the one at `at`, and is close enough to rank its readings.
pub fn Passage.runs_on_into(self, at: Int) -> Bool {
  if at == 0 { return false }
  gap = @gap_before(at)
  not ends_paragraph(gap) and gap.chars.all(c => c.is_space() or is_quotation_mark(c))
}

// A word or a phrase could be at `span`, which runs from the word at `first` through that at `last`
// in one paragraph. An apostrophe on either side may be part of it, as in "o'r gora'".
pub spec fn Passage.is_stretch(self, span: Span, first: Int, last: Int) -> Bool {
  if not 0 <= first <= last < @words.size { return false }
  wide = with_apostrophes(@text, Span { start: @words[first].start, end: @words[last].end })
  (span.start == @words[first].start or span.start == wide.start)
    and (span.end == @words[last].end or span.end == wide.end)
    and every at in first + 1..last + 1 { not ends_paragraph(@gap_before(at)) }
}

pub fn Passage.stretches(self, first: Int, last: Int) -> List<Span> {
  require 0 <= first <= last < @words.size
  claim every span: Span { result.has(span) == @is_stretch(span, first, last) }

  for at in first + 1..last + 1 {
    if ends_paragraph(@gap_before(at)) { return [] }
  }

  narrow = Span { start: @words[first].start, end: @words[last].end }
  [narrow] + other_edges(narrow, with_apostrophes(@text, narrow))
}

pub fn Passage.gap_before(self, at: Int) -> Str { @text[@words[at - 1].end..@words[at].start] }

// One line break may only be where the line was wrapped.
fn ends_paragraph(gap: Str) -> Bool {
  if gap.size > max_text_size { return true }
  gap.size > 1 and gap.char_list().sum(line_breaks) - gap.count("\r\n") > 1
}

table line_breaks(c: Char) -> Int {
  '\n' or '\r' or '\u{85}' or '\u{2028}' => 1
  '\u{2029}'                             => 2  // Unicode's separator of paragraphs
  else                                   => 0
}

fn is_quotation_mark(c: Char) -> Bool { is_apostrophe(c) or c is '"' | '“' | '”' | '«' | '»' }
