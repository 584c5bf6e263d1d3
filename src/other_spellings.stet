// The choice of a word's apostrophes is only a guess, so it mustn't hide a reading. This shows the
// spellings that weren't chosen.
import ./context { Context }
import ./lexicon { Lexicon }
import ./passage { Passage, Span }
import ./protocol { OtherSpelling }
import ./ranking { are_readings, suggestions }

// Whichever apostrophes the writer meant as part of the word at `at`, that spelling is at `chosen`,
// or is in `list` with all of its readings, or has none. Nothing else is in `list`.
pub spec fn are_other_spellings(
  list: [OtherSpelling],
  lexicon: Lexicon,
  passage: Passage,
  at: Int,
  chosen: Span,
  context: Context,
) -> Bool {
  opaque

  has_only = every shown in list {
    any span: Span {
      passage.is_stretch(span, at, at)
        and span != chosen
        and shows_spelling(shown, lexicon, passage, context, span)
    }
  }

  has_only and every span: Span {
    if passage.is_stretch(span, at, at)
        and span != chosen
        and lexicon.has_reading_spec(passage.text_at(span)) {
      any shown in list { shows_spelling(shown, lexicon, passage, context, span) }
    }
  }
}

// `shown` has the text at `span` and all of its readings, of which there's at least one.
spec fn shows_spelling(
  shown: OtherSpelling,
  lexicon: Lexicon,
  passage: Passage,
  context: Context,
  span: Span,
) -> Bool {
  opaque

  shown.written == passage.text_at(span)
    and not shown.readings.is_empty()
    and are_readings(shown.readings, lexicon, shown.written, context)
}

pub fn other_spellings(
  lexicon: Lexicon,
  passage: Passage,
  at: Int,
  chosen: Span,
  context: Context,
) -> List<OtherSpelling> {
  require 0 <= at < passage.words.size
  claim are_other_spellings(result, lexicon, passage, at, chosen, context)

  spans = passage.stretches(at, at)
  var list = List<OtherSpelling>()
  for i, span in spans {
    invariant every each: Span {
      if spans[..i].has(each)
          and each != chosen
          and lexicon.has_reading_spec(passage.text_at(each)) {
        any shown in list { shows_spelling(shown, lexicon, passage, context, each) }
      }
    }

    written = passage.text_at(span)
    if span == chosen or not lexicon.has_reading(written) { continue }
    readings = suggestions(lexicon, written, context)
    list.push(OtherSpelling { written, readings })
  }

  list
}
