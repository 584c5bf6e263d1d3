// The steps that lead from a dictionary form to a written word.
import json { Json }

// A mutation swaps the start of the word, and an ending swaps its end. A change of spelling, such
// as a capital letter, swaps the whole word.
pub type Change = mutation | ending | spelling

// `name` is the tutors' name for the change, and `gives` is the whole word after it.
pub data Step is Json { change: Change, name: Text, remove: Text, add: Text, gives: Text }

pub type Explanation {
  pub readonly form: Text,
  pub readonly steps: List<Step>,
  pub readonly written: Text,
}

pub fn Explanation.new(form: Str) -> Explanation { Explanation { form, steps: [], written: form } }

pub fn Explanation.mutate(edit self, name: Str, remove: Str, add: Str) {
  rest = @written.strip_prefix(remove) else panic("the word starts with what a mutation removes")
  gives = add + rest
  @steps.push(Step { change: :mutation, name, remove, add, gives })
  @written = gives
}

pub fn Explanation.change_ending(edit self, name: Str, remove: Str, add: Str) {
  stem = @written.strip_suffix(remove) else panic("the word ends with what an ending removes")
  gives = stem + add
  @steps.push(Step { change: :ending, name, remove, add, gives })
  @written = gives
}

// Adds no step if the word is already spelled that way.
pub fn Explanation.respell(edit self, name: Str, spelling: Str) {
  if spelling == @written { return }
  @steps.push(Step { change: :spelling, name, remove: @written, add: spelling, gives: spelling })
  @written = spelling
}
