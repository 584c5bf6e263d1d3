// The steps that lead from a dictionary form to a written word.
import json { Json }
import ./spelling { plain }

// A mutation swaps the start of the word, and an ending swaps its end. A change of spelling, such
// as a curled apostrophe, swaps the whole word.
pub type Change = mutation | ending | spelling

// `name` is the tutors' name for the change, and `gives` is the whole word after it.
pub data Step is Json { change: Change, name: Text, remove: Text, add: Text, gives: Text }

// Applying the step to `word` gives what the step says that it does.
spec fn applies(step: Step, word: Str) -> Bool {
  match step.change {
    :mutation =>
      word.starts_with(step.remove) and step.gives == step.add + word.bytes[step.remove.size..]
    :ending => word.ends_with(step.remove)
      and step.gives == word.bytes[..word.size - step.remove.size] + step.add
    :spelling => word == step.remove and step.gives == step.add and is_same_word(word, step.add)
  }
}

// Without this, a change of spelling could explain any word at all.
pub spec fn is_same_word(a: Str, b: Str) -> Bool {
  a == b or plain(a) == b or a == plain(b) or plain(a) == plain(b)
}

// Applying `steps` to `form`, in order, gives exactly `written`.
pub spec fn reproduces(form: Str, steps: [Step], written: Str) -> Bool {
  (if steps.size == 0 { form == written } else { steps[steps.size - 1].gives == written })
    and (steps.size == 0 or applies(steps[0], form))
    and every at in 1..steps.size { applies(steps[at], steps[at - 1].gives) }
}

pub type Explanation {
  pub readonly form: Text,
  pub readonly steps: List<Step>,
  pub readonly written: Text,
}
  claim reproduces(@form, @steps, @written)

pub fn Explanation.new(form: Str) -> Explanation { Explanation { form, steps: [], written: form } }

pub fn Explanation.mutate(edit self, name: Str, remove: Str, add: Str) {
  rest = @written.strip_prefix(remove) else panic("the word starts with what a mutation removes")
  gives = add + rest
  @steps.push(Step { change: :mutation, name, remove, add, gives })
  @written = gives
}

pub fn Explanation.change_ending(edit self, name: Str, remove: Str, add: Str) {
  stem = @written.strip_suffix(remove) else panic("the word ends with what an ending removes")
  gives = stem + add
  @steps.push(Step { change: :ending, name, remove, add, gives })
  @written = gives
}

// Adds no step if the word is already spelled that way.
pub fn Explanation.respell(edit self, name: Str, spelling: Str) {
  proved require is_same_word(@written, spelling)

  if spelling == @written { return }
  @steps.push(Step { change: :spelling, name, remove: @written, add: spelling, gives: spelling })
  @written = spelling
}

// Returns false, and adds no step, if `spelling` is a different word.
pub fn Explanation.try_respell(edit self, name: Str, spelling: Str) -> Bool {
  claim result == (plain(spelling) == plain(old @written))
  claim @form == old @form and if result { @written == spelling }
  claim @steps.filter(step => step.change is not :spelling)
    == (old @steps).filter(step => step.change is not :spelling)

  if spelling != @written and plain(spelling) != plain(@written) { return false }
  @respell(name, spelling)
  true
}
