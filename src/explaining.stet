// Works out the steps that lead from a reading's dictionary form to the written word.
import ./explanation { Explanation, Step }
import ./lexicon { Lexicon }
import ./rows { Reading }
import ./spelling { plain, without_capitals }

// The ending and the mutation carry the capitals where they can, so that "Nghymru" takes just one
// step. That doesn't work for every word, but the longer way in lower case does, since it's how the
// search matched the reading.
pub fn explain(lexicon: Lexicon, reading: Reading, word: Str) -> Explanation {
  proved require lexicon.allows(reading, plain(word))
  claim result.form == reading.entry.form and result.written == word
  claim has_steps_for(result.steps, reading)

  if reading.ending is none and reading.mutation is none {
    var explanation = Explanation.new(reading.entry.form)
    explanation.respell("as written", word)
    return explanation
  }

  explain_with_capitals(reading, word) else explain_in_lower_case(lexicon, reading, word)
}

// Apart from changes of spelling, and apart from capitals, the steps are just the reading's rows.
pub spec fn has_steps_for(steps: [Step], reading: Reading) -> Bool {
  changes = steps.filter(step => step.change is not :spelling)
  var count = 0
  if reading.ending is some(ending) {
    step = changes.get(count) else return false
    if step.change is not :ending
        or step.name != ending.name
        or without_capitals(step.remove) != ending.remove
        or without_capitals(step.add) != ending.add {
      return false
    }

    count += 1
  }

  if reading.mutation is some(mutation) {
    step = changes.get(count) else return false
    if step.change is not :mutation
        or step.name != mutation.name
        or without_capitals(step.remove) != mutation.from
        or without_capitals(step.add) != mutation.to {
      return false
    }

    count += 1
  }

  changes.size == count
}

// Applies the rows just as the tables have them, to the form's plain spelling.
fn explain_in_lower_case(lexicon: Lexicon, reading: Reading, word: Str) -> Explanation {
  proved require lexicon.allows(reading, plain(word))
  claim result.form == reading.entry.form and result.written == word
  claim has_steps_for(result.steps, reading)

  Reading { entry, ending, mutation } = reading
  var explanation = Explanation.new(entry.form)
  explanation.respell("plain spelling", plain(entry.form))
  if ending is some(row) { explanation.change_ending(row.name, row.remove, row.add) }
  if mutation is some(row) { explanation.mutate(row.name, row.from, row.to) }
  explanation.respell("as written", word)
  explanation
}

// This finds each row's letters by counting characters, and checks what it finds. It returns none
// if that goes wrong, as with İ, which is two characters in plain spelling, or if a capital is left
// in a word that's too long to be respelled.
fn explain_with_capitals(reading: Reading, word: Str) -> Explanation? {
  claim if result is some(found) {
    found.form == reading.entry.form
      and found.written == word
      and has_steps_for(found.steps, reading)
  }

  Reading { entry, ending, mutation } = reading
  written = plain(word, keeps_capitals: true)
  mutated_size = mutation?.from.char_count() else 0
  var explanation = Explanation.new(entry.form)
  var form = plain(entry.form, keeps_capitals: true)

  // If the form takes a step anyway, that can save one that would only change capitals at the end.
  if form != entry.form and written == word { form = with_capitals_of(written, form, reading) }
  if not explanation.try_respell("plain spelling", form) { return none }

  if ending is some(row) {
    remove = copy last_chars(explanation.written, row.remove.char_count())
    stem_size = explanation.written.char_count() - remove.char_count()

    // The mutation may replace some of what the ending adds, which is then left in lower case.
    replaced = row.add.first_chars(mutated_size - stem_size)
    add = replaced + last_chars(written, row.add.char_count() - replaced.char_count())
    if without_capitals(remove) != row.remove or without_capitals(add) != row.add { return none }
    explanation.change_ending(row.name, remove, add)
  }

  if mutation is some(row) {
    remove = copy explanation.written.first_chars(mutated_size)
    add = written.first_chars(row.to.char_count())
    if without_capitals(remove) != row.from or without_capitals(add) != row.to { return none }
    explanation.mutate(row.name, remove, add)
  }

  if explanation.try_respell("as written", word) { explanation } else { none }
}

// Returns `form` with the capitals of `written`, in the letters that the reading's ending and
// mutation leave alone.
fn with_capitals_of(written: Str, form: Str, reading: Reading) -> Text {
  Reading { ending, mutation, .. } = reading
  end = last_chars(form, ending?.remove.char_count() else 0)
  stem = form[..form.size - end.size]
  start = stem.first_chars(mutation?.from.char_count() else 0)
  added = written.first_chars(mutation?.to.char_count() else 0)
  start + written[added.size..].first_chars(stem.char_count() - start.char_count()) + end
}

// Returns all of `text` if it has fewer.
fn last_chars(text: Str, count: Int) -> Str {
  text[text.first_chars(text.char_count() - count).size..]
}
