// Lets a reading's ending and mutation carry the capitals, so that "Nghymru" takes just one step.
import ./explanation { Explanation }
import ./lexicon { has_steps_for }
import ./rows { Reading }
import ./spelling { plain_with_capitals, without_capitals }

// This finds each rule's letters by counting characters, and checks what it finds. It returns none
// if that goes wrong, as with İ, which is two characters in plain spelling, or if a capital is left
// in a word that's too long to be respelled.
pub fn explain_with_capitals(reading: Reading, word: Str) -> Explanation? {
  claim if result is some(found) {
    found.form == reading.entry.form
      and found.written == word
      and has_steps_for(found.steps, reading)
  }

  Reading { entry, ending, mutation } = reading
  written = plain_with_capitals(word)
  mutated_size = mutation?.from.char_count() else 0
  var explanation = Explanation.new(entry.form)
  var form = plain_with_capitals(entry.form)

  // If the form takes a step anyway, that can save one that would only change capitals at the end.
  if form != entry.form and written == word { form = with_capitals_of(written, form, reading) }
  if not explanation.try_respell("plain spelling", form) { return none }

  if ending is some(rule) {
    remove = copy last_chars(explanation.written, rule.remove.char_count())
    stem_size = explanation.written.char_count() - remove.char_count()

    // The mutation may replace some of what the ending adds, which is then left in lower case.
    replaced = rule.add.first_chars(mutated_size - stem_size)
    add = replaced + last_chars(written, rule.add.char_count() - replaced.char_count())
    if without_capitals(remove) != rule.remove or without_capitals(add) != rule.add { return none }
    explanation.change_ending(rule.name, remove, add)
  }

  if mutation is some(rule) {
    remove = copy explanation.written.first_chars(mutated_size)
    add = written.first_chars(rule.to.char_count())
    if without_capitals(remove) != rule.from or without_capitals(add) != rule.to { return none }
    explanation.mutate(rule.name, remove, add)
  }

  if explanation.try_respell("as written", word) { explanation } else { none }
}

// Returns `form` with the capitals of `written`, in the letters that the reading's rules leave
// alone.
fn with_capitals_of(written: Str, form: Str, reading: Reading) -> Text {
  Reading { ending, mutation, .. } = reading
  end = last_chars(form, ending?.remove.char_count() else 0)
  stem = form[..form.size - end.size]
  start = stem.first_chars(mutation?.from.char_count() else 0)
  added = written.first_chars(mutation?.to.char_count() else 0)
  start + written[added.size..].first_chars(stem.char_count() - start.char_count()) + end
}

// Returns all of `text` if it has fewer.
fn last_chars(text: Str, count: Int) -> Str {
  text[text.first_chars(text.char_count() - count).size..]
}
