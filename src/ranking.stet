// Puts a word's readings in order, by how well each fits the word before it.
import ./lexicon { Lexicon, Reading, Trigger }
import ./protocol { Fit, Suggestion }

// Returns every reading of `word`, with the best fit first. Among those that fit equally well, the
// shortest explanation comes first.
pub fn suggestions(lexicon: Lexicon, word: Str, previous: Str?) -> List<Suggestion> {
  triggers = if previous is some(before) { lexicon.triggers_of(before) } else { [] }
  lexicon.trace(word)
    .map(reading => suggestion(reading, word, fit(lexicon, reading, triggers)))
    .sorted_by(each => (Int(each.fit), each.steps.size))
}

fn suggestion(reading: Reading, word: Str, fit: Fit) -> Suggestion {
  entry = reading.entry
  steps = reading.explain(word).steps
  Suggestion { form: entry.form, kinds: entry.kinds, meaning: entry.meaning, fit, steps }
}

// Each trigger is one thing that the word before may be doing, so it's enough to agree with one.
// "Ei gardd" is fine, since "ei" may call for the aspirate mutation, which leaves a g alone.
fn fit(lexicon: Lexicon, reading: Reading, triggers: [Trigger]) -> Fit {
  relevant = triggers.filter(trigger => reading.is_of_kind(trigger.kind))
  if reading.mutation is some(mutation) {
    is_called_for = relevant.any(trigger => {
      trigger.mutation == mutation.name and lexicon.would_mutate(trigger, reading)
    })

    return if is_called_for { :expected } else { :unexplained }
  }

  is_required = relevant.all(trigger => lexicon.would_mutate(trigger, reading))
  if is_required and not relevant.is_empty() { :mutation_missing } else { :plain }
}
