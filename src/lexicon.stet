// An index of the tutors' tables, and the search that traces a written word back through them.
import ./alphabet { Alphabet }
import ./passage { bare_words }
import ./rows { Ending, Entry, Mutation, Reading, Rule, Tables, Trigger }
import ./spelling { plain }

// The first word of a phrase, in plain spelling and without its apostrophes, and how many words it
// has.
data Outline { opener: Text, size: Int }

// Returns none if `form` has only one word. Its first is respelled by itself, as a word of a page
// is, since a long form isn't respelled as a whole.
fn outline_of(form: Str) -> Outline? {
  claim if result is some(outline) { outline.size > 1 }

  words = bare_words(form)
  if words.size <= 1 { return none }
  Outline { opener: plain(form[words[0].start..words[0].end]), size: words.size }
}

pub type Lexicon {
  pub readonly alphabet: Alphabet,
  entries: Map<Text, List<Entry>> = Map(),     // by the plain spelling of their forms
  triggers: Map<Text, List<Trigger>> = Map(),  // by the plain spelling of the word before
  pub readonly rules: List<Rule>,

  pub readonly mutations: List<Mutation?> = [none],  // Leaving the word alone is one choice.
  endings: Map<Text, List<Ending>> = Map(),          // by what they add
  longest_ending: Size = 0,
  longest_form: Size = 0,

  // How many words the entries that have several have, by their first word.
  phrase_sizes_by_opener: Map<Text, List<Int>> = Map(),
  pub readonly longest_phrase: Size = 0,
}
  claim every key, entries in @entries {
    key.size <= @longest_form and every entry in entries { plain(entry.form) == key }
  }
  claim every add, endings in @endings {
    add.size <= @longest_ending and every ending in endings { ending.add == add }
  }
  claim every _, entries in @entries {
    every entry in entries {
      if outline_of(entry.form) is some(outline) {
        outline.size <= @longest_phrase
          and @phrase_sizes_by_opener.get(outline.opener) is some(sizes)
          and sizes.has(outline.size)
      }
    }
  }
  claim every _, sizes in @phrase_sizes_by_opener {
    every size in sizes { size > 1 }
  }

// The tables allow `reading` as a way to get `key`. This works forward from the entry, as a tutor
// would, where the search works backward from the word.
pub spec fn Lexicon.allows(self, reading: Reading, key: [u8]) -> Bool {
  @inflected(plain(reading.entry.form), reading.ending) is some(word)
    and @inflects_to(reading, word)
    and @mutations.has(reading.mutation)
    and @mutated(word, reading.mutation) is some(written)
    and written == key
}

spec fn Lexicon.inflects_to(self, reading: Reading, word: [u8]) -> Bool {
  Reading { entry, ending, .. } = reading
  if ending is some(row) and row.kind is some(kind) and not entry.kinds.has(kind) { return false }
  @has_entry(entry)
    and @has_ending(ending)
    and @inflected(plain(entry.form), ending) is some(made)
    and made == word
}

spec fn Lexicon.has_entry(self, entry: Entry) -> Bool {
  @entries.get(plain(entry.form)) is some(entries) and entries.has(entry)
}

spec fn Lexicon.has_ending(self, ending: Ending?) -> Bool {
  row = ending else return true
  @endings.get(row.add) is some(endings) and endings.has(row)
}

// The word whose plain spelling is `key` has this trigger.
pub spec fn Lexicon.has_trigger(self, key: Str, trigger: Trigger) -> Bool {
  @triggers.get(key) is some(triggers) and triggers.has(trigger)
}

pub spec fn Lexicon.inflected(self, form: [u8], ending: Ending?) -> [u8]? {
  row = ending else return form
  cut = form.size - row.remove.size
  if not (form.ends_with(row.remove) and @alphabet.is_between_letters(form, cut)) { return none }
  form[..cut] + row.add
}

pub spec fn Lexicon.mutated(self, word: [u8], mutation: Mutation?) -> [u8]? {
  row = mutation else return word
  cut = row.from.size
  if not (word.starts_with(row.from) and @alphabet.is_between_letters(word, cut)) { return none }
  row.to + word[cut..]
}

// A Lexicon never changes once it's made, so "the tables" of every other claim are these.
pub fn Lexicon.new(tables: Tables) -> Lexicon {
  // It has every row, and no others.
  claim result.alphabet == tables.alphabet and result.rules == tables.rules
  claim every entry: Entry { result.has_entry(entry) == tables.entries.has(entry) }
  claim every ending: Ending { result.has_ending(ending) == tables.endings.has(ending) }
  claim result.mutations.has(none)
  claim every mutation: Mutation {
    result.mutations.has(mutation) == tables.mutations.has(mutation)
  }

  claim every key: Text {
    every trigger: Trigger {
      result.has_trigger(key, trigger)
        == (tables.triggers.has(trigger) and plain(trigger.word) == key)
    }
  }

  var lexicon = Lexicon { alphabet: tables.alphabet, rules: tables.rules }
  for at, entry in tables.entries {
    invariant every each: Entry { lexicon.has_entry(each) == tables.entries[..at].has(each) }

    lexicon.add_entry(entry)
  }

  for mutation in tables.mutations { lexicon.add_mutation(mutation) }

  for at, ending in tables.endings {
    invariant every each: Ending { lexicon.has_ending(each) == tables.endings[..at].has(each) }

    lexicon.add_ending(ending)
  }

  for trigger in tables.triggers { lexicon.add_trigger(trigger) }

  lexicon
}

fn Lexicon.add_entry(edit self, take entry: Entry) {
  claim every each: Entry {
    @has_entry(each) == (each == old entry or (old self).has_entry(each))
  }

  key = plain(entry.form)
  if outline_of(entry.form) is some(outline) {
    @phrase_sizes_by_opener.get_or_insert(outline.opener, []).push_unique(outline.size)
    @longest_phrase = max(@longest_phrase, outline.size)
  }

  @longest_form = max(@longest_form, key.size)
  @entries.get_or_insert(key, []).push_unique(entry)
}

fn Lexicon.add_mutation(edit self, take mutation: Mutation) {
  claim every each: Mutation? {
    @mutations.has(each) == (each == old mutation or (old @mutations).has(each))
  }

  @mutations.push_unique(mutation)
}

fn Lexicon.add_ending(edit self, take ending: Ending) {
  claim every each: Ending {
    @has_ending(each) == (each == old ending or (old self).has_ending(each))
  }

  @longest_ending = max(@longest_ending, ending.add.size)
  @endings.get_or_insert(ending.add, []).push_unique(ending)
}

fn Lexicon.add_trigger(edit self, trigger: Trigger) {
  claim every key: Text {
    every each: Trigger {
      @has_trigger(key, each)
        == (each == trigger and key == plain(trigger.word) or (old self).has_trigger(key, each))
    }
  }

  @triggers.get_or_insert(plain(trigger.word), []).push(trigger)
}

pub fn Lexicon.triggers_of(self, word: Str) -> [Trigger] {
  claim every trigger: Trigger { result.has(trigger) == @has_trigger(plain(word), trigger) }

  @triggers.get(plain(word)) else []
}

// Returns whether `word` is an entry's form or a trigger's word.
pub fn Lexicon.lists(self, word: Str) -> Bool {
  key = plain(word)
  @entries.has(key) or @triggers.has(key)
}

pub fn Lexicon.knows(self, word: Str) -> Bool { @lists(word) or @has_reading(word) }

// The reading's entry is a phrase of `size` words, and its mutation turns the first into `word`.
// Mutations and endings have only letters, so that's true of a phrase that has the reading, unless
// one has removed a whole word, or an ending has followed an apostrophe.
pub spec fn Lexicon.opens_phrase(self, word: Str, size: Int, reading: Reading) -> Bool {
  @has_entry(reading.entry)
    and @mutations.has(reading.mutation)
    and outline_of(reading.entry.form) is some(outline)
    and outline.size == size
    and @mutated(outline.opener, reading.mutation) is some(opener)
    and opener == plain(word)
}

// Returns how many words a phrase that begins with `word` could have, in ascending order.
pub fn Lexicon.phrase_sizes(self, word: Str) -> List<Int> {
  claim every size in result { size > 1 }
  claim every size: Int {
    every reading: Reading {
      if @opens_phrase(word, size, reading) { result.has(size) }
    }
  }

  key = plain(word)
  var sizes = List<Int>()
  for at, mutation in @mutations {
    invariant every size in sizes { size > 1 }
    invariant every size: Int {
      every reading: Reading {
        if @opens_phrase(word, size, reading) and @mutations[..at].has(reading.mutation) {
          sizes.has(size)
        }
      }
    }

    opener = @undo_mutation(key, mutation) else continue
    sizes.extend(@phrase_sizes_by_opener.get(opener) else continue)
  }

  var sorted = sizes.sorted()
  sorted.dedup()
  sorted
}

// Returns every reading of `word`.
pub fn Lexicon.trace(self, word: Str) -> List<Reading> {
  claim every reading in result { @allows(reading, plain(word)) }
  claim every reading: Reading {
    if @allows(reading, plain(word)) { result.has(reading) }
  }

  key = plain(word)
  var readings = List<Reading>()
  for at, mutation in @mutations {
    invariant every reading: Reading {
      if @allows(reading, key) and @mutations[..at].has(reading.mutation) { readings.has(reading) }
    }

    unmutated = @undo_mutation(key, mutation) else continue
    readings.append(@trace_endings(unmutated, mutation))
  }

  readings
}

// Stops at the first reading that it finds, so it's quicker than `trace`.
pub fn Lexicon.has_reading(self, word: Str) -> Bool {
  claim result == @has_reading_spec(word)

  key = plain(word)
  for mutation in @mutations {
    unmutated = @undo_mutation(key, mutation) else continue
    if not @trace_endings(unmutated, mutation).is_empty() { return true }
  }

  false
}

pub spec fn Lexicon.has_reading_spec(self, word: Str) -> Bool {
  opaque

  any reading: Reading { @allows(reading, plain(word)) }
}

// Returns the readings of a word that `mutation` has been taken off.
fn Lexicon.trace_endings(self, word: Str, mutation: Mutation?) -> List<Reading> {
  claim every reading in result { reading.mutation == mutation and @inflects_to(reading, word) }
  claim every reading: Reading {
    if reading.mutation == mutation and @inflects_to(reading, word) { result.has(reading) }
  }

  if word.size > @longest_form + @longest_ending { return [] }

  endings = @possible_endings(word)
  var readings = List<Reading>()
  for at, ending in endings {
    invariant every reading: Reading {
      if reading.mutation == mutation
          and @inflects_to(reading, word)
          and endings[..at].has(reading.ending) {
        readings.has(reading)
      }
    }

    readings.append(@trace_ending(word, ending, mutation))
  }

  readings
}

// Returns the readings of such a word that have this ending.
fn Lexicon.trace_ending(self, word: Str, ending: Ending?, mutation: Mutation?) -> List<Reading> {
  proved require @has_ending(ending)
  claim every reading in result { reading.mutation == mutation and @inflects_to(reading, word) }
  claim every reading: Reading {
    if reading.mutation == mutation and reading.ending == ending and @inflects_to(reading, word) {
      result.has(reading)
    }
  }

  form = @undo_ending(word, ending) else return []
  entries = @entries.get(form) else return []
  entries.filter(entry => entry.takes(ending)).map(entry => Reading { entry, ending, mutation })
}

// Returns no ending at all, and then each one that `word` ends with, from the shortest.
fn Lexicon.possible_endings(self, word: Str) -> List<Ending?> {
  claim every ending in result { @has_ending(ending) }
  claim result.has(none)
  claim every ending: Ending {
    if @has_ending(ending) and word.ends_with(ending.add) { result.has(ending) }
  }

  var found: List<Ending?> = [none]
  for size in 0..min(word.size, @longest_ending) + 1 {
    invariant every ending: Ending {
      if @has_ending(ending) and word.ends_with(ending.add) and ending.add.size < size {
        found.has(ending)
      }
    }

    // No ending begins in the middle of a character.
    prove every ending: Ending {
      if word.ends_with(ending.add) and ending.add.size == size {
        word.is_boundary(word.size - size)
      }
    }

    suffix = word.slice(word.size - size, word.size) else continue
    endings = @endings.get(suffix) else continue
    for ending in endings { found.push(ending) }
  }

  found
}

// Returns the one text that `mutation` would turn into `word`, if there is one.
fn Lexicon.undo_mutation(self, word: Str, mutation: Mutation?) -> Text? {
  claim if result is some(original) { @mutated(original, mutation) is some(made) and made == word }
  claim every original: Text {
    if @mutated(original, mutation) is some(made) and made == word { result == original }
  }

  row = mutation else return word
  original = row.from + try word.strip_prefix(row.to)
  if @alphabet.can_cut(original, row.from.size) { original } else { none }
}

// Returns the one text that `ending` would turn into `word`, if there is one.
fn Lexicon.undo_ending(self, word: Str, ending: Ending?) -> Text? {
  claim if result is some(original) { @inflected(original, ending) is some(made) and made == word }
  claim every original: Text {
    if @inflected(original, ending) is some(made) and made == word { result == original }
  }

  row = ending else return word
  stem = try word.strip_suffix(row.add)
  original = stem + row.remove
  if @alphabet.can_cut(original, stem.size) { original } else { none }
}
