// Puts a word's readings in order, by how well each fits the word before it.
import ./explanation { reproduces }
import ./lexicon { Lexicon, Reading, Trigger, has_steps_for }
import ./protocol { Fit, Suggestion }
import ./spelling { plain }

// Returns every reading of `word`, with the best fit first. Among those that fit equally well, the
// shortest explanation comes first.
pub fn suggestions(lexicon: Lexicon, word: Str, previous: Str?) -> List<Suggestion> {
  claim every shown in result { reproduces(shown.form, shown.steps, word) }

  // Neither of these depends on the word before.
  claim every reading: Reading {
    if lexicon.allows(reading, plain(word)) {
      any shown in result { shows(shown, reading) }
    }
  }

  claim every shown in result {
    any reading: Reading {
      lexicon.allows(reading, plain(word)) and shows(shown, reading)
    }
  }

  claim every at in 1..result.size { Int(result[at - 1].fit) <= Int(result[at].fit) }

  triggers = if previous is some(before) { lexicon.triggers_of(before) } else { [] }
  lexicon.trace(word)
    .map(reading => suggestion(lexicon, reading, word, fit(lexicon, reading, triggers)))
    .sorted_by(each => (Int(each.fit), each.steps.size))
}

// The suggestion has the reading's entry, and a step for each of its rules.
spec fn shows(shown: Suggestion, reading: Reading) -> Bool {
  entry = reading.entry
  shown.form == entry.form
    and shown.kinds == entry.kinds
    and shown.meaning == entry.meaning
    and has_steps_for(shown.steps, reading)
}

fn suggestion(lexicon: Lexicon, reading: Reading, word: Str, fit: Fit) -> Suggestion {
  proved require lexicon.allows(reading, plain(word))
  claim shows(result, reading) and reproduces(result.form, result.steps, word)

  entry = reading.entry
  steps = lexicon.explain(reading, word).steps
  Suggestion { form: entry.form, kinds: entry.kinds, meaning: entry.meaning, fit, steps }
}

// Each trigger is one thing that the word before may be doing, so it's enough to agree with one.
// "Ei gardd" is fine, since "ei" may call for the aspirate mutation, which leaves a g alone.
fn fit(lexicon: Lexicon, reading: Reading, triggers: [Trigger]) -> Fit {
  relevant = triggers.filter(trigger => reading.is_of_kind(trigger.kind))
  if reading.mutation is some(mutation) {
    is_called_for = relevant.any(trigger => {
      trigger.mutation == mutation.name and lexicon.would_mutate(trigger, reading)
    })

    return if is_called_for { :expected } else { :unexplained }
  }

  is_required = relevant.all(trigger => lexicon.would_mutate(trigger, reading))
  if is_required and not relevant.is_empty() { :mutation_missing } else { :plain }
}
