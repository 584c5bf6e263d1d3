// What a call for a mutation, from a trigger or a rule of grammar, asks of a reading. Each function
// whose name ends in `_spec` is what claims use for the code of the same name.
import ./lexicon { Lexicon }
import ./rows { Call, Mutation, Reading }
import ./spelling { plain }

// `call` asks for the reading's mutation, or for one that would change a reading that has none.
pub spec fn asks_for_spec(lexicon: Lexicon, call: Call, reading: Reading) -> Bool {
  opaque

  if call.kind is some(kind) and not reading.kinds().has(kind) { return false }
  would_mutate_spec(lexicon, call, reading)
    and if reading.mutation is some(mutation) { mutation.name == call.mutation }
}

pub fn asks_for(lexicon: Lexicon, call: Call, reading: Reading) -> Bool {
  claim if can_inflect(lexicon, reading) { result == asks_for_spec(lexicon, call, reading) }

  if reading.mutation is some(mutation) and mutation.name != call.mutation { return false }
  reading.is_of_kind(call.kind) and would_mutate(lexicon, call, reading)
}

// The call's mutation has a row that applies to the reading's word once it has its ending, and that
// word doesn't begin with one of the call's exceptions.
pub spec fn would_mutate_spec(lexicon: Lexicon, call: Call, reading: Reading) -> Bool {
  word = lexicon.inflected(plain(reading.entry.form), reading.ending) else return false
  is_excepted = any letter in call.except {
    word.starts_with(letter) and lexicon.alphabet.is_between_letters(word, letter.size)
  }

  not is_excepted and any row in lexicon.mutations {
    row is some(mutation)
      and mutation.name == call.mutation
      and lexicon.mutated(word, row) is not none
  }
}

fn would_mutate(lexicon: Lexicon, call: Call, reading: Reading) -> Bool {
  claim if can_inflect(lexicon, reading) { result == would_mutate_spec(lexicon, call, reading) }

  word = unmutated_word(reading)
  if call.except.any(letter => lexicon.alphabet.begins_with(word, letter)) { return false }
  lexicon.mutations.any(row => {
    row is some(mutation)
      and mutation.name == call.mutation
      and lexicon.alphabet.begins_with(word, mutation.from)
  })
}

// Returns the reading's form with its ending, in plain spelling.
fn unmutated_word(reading: Reading) -> Text {
  form = plain(reading.entry.form)
  ending = reading.ending else return form
  stem = form.strip_suffix(ending.remove) else panic("the form ends with what its ending removes")
  stem + ending.add
}

// The reading's ending, if it has one, can be put on its entry's form.
pub spec fn can_inflect(lexicon: Lexicon, reading: Reading) -> Bool {
  lexicon.inflected(plain(reading.entry.form), reading.ending) is not none
}

// The tables have `mutation`, and it applies to the reading's word once that has its ending.
pub spec fn can_mutate(lexicon: Lexicon, reading: Reading, mutation: Mutation) -> Bool {
  lexicon.mutations.has(mutation)
    and lexicon.inflected(plain(reading.entry.form), reading.ending) is some(word)
    and lexicon.mutated(word, mutation) is not none
}
