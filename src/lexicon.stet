// The tutors' dictionary and rules, and the search that traces a written word back through them.
import ./alphabet { Alphabet }
import ./explanation { Explanation }
import ./passage { bare_words }
import ./spelling { plain }

// `kinds` are the tutors' own labels, such as "noun" and "feminine".
pub data Entry { form: Text, kinds: List<Text>, meaning: Text }

// One row of the table of changed first letters, such as soft, c, g. The letters here and in an
// Ending are in plain spelling.
pub data Mutation { name: Text, from: Text, to: Text }

// One row of the table of endings. With no `kind`, it goes on any entry. `becomes` has the kinds
// of the changed word, if they aren't the entry's.
pub data Ending { name: Text, kind: Text?, remove: Text, add: Text, becomes: List<Text>? = none }

// Says that some word calls for a mutation in the next, if that's of this kind and doesn't begin
// with one of the letters in `except`.
pub data Trigger { mutation: Text, kind: Text?, except: List<Text> }

// One way to read a word: an entry, which was given an ending and then mutated.
pub data Reading { entry: Entry, ending: Ending?, mutation: Mutation? }

pub type Lexicon {
  alphabet: Alphabet,
  entries: Map<Text, List<Entry>> = Map(),     // by the plain spelling of their forms
  triggers: Map<Text, List<Trigger>> = Map(),  // by the plain spelling of the word before

  mutations: List<Mutation?> = [none],       // Leaving the word alone is one of the choices.
  endings: Map<Text, List<Ending>> = Map(),  // by what they add
  longest_ending: Size = 0,

  // How many words the entries that have several have, by their first word.
  phrase_sizes_by_opener: Map<Text, List<Int>> = Map(),
  pub readonly longest_phrase: Size = 0,
}

pub fn Lexicon.new(take alphabet: Alphabet) -> Lexicon { Lexicon { alphabet } }

pub fn Lexicon.add_entry(edit self, take entry: Entry) {
  key = plain(entry.form)
  @entries.get_or_insert(key, []).push_unique(entry)

  words = bare_words(key)
  if words.size > 1 {
    opener = key[words[0].start..words[0].end]
    @phrase_sizes_by_opener.get_or_insert(opener, []).push_unique(words.size)
    @longest_phrase = max(@longest_phrase, words.size)
  }
}

pub fn Lexicon.add_mutation(edit self, take mutation: Mutation) { @mutations.push_unique(mutation) }

pub fn Lexicon.add_ending(edit self, take ending: Ending) {
  @longest_ending = max(@longest_ending, ending.add.size)
  @endings.get_or_insert(ending.add, []).push_unique(ending)
}

pub fn Lexicon.add_trigger(edit self, word: Str, take trigger: Trigger) {
  @triggers.get_or_insert(plain(word), []).push(trigger)
}

pub fn Lexicon.has_mutation(self, name: Str) -> Bool { @mutations.any(rule => rule?.name == name) }

pub fn Lexicon.triggers_of(self, word: Str) -> [Trigger] { @triggers.get(plain(word)) else [] }

pub fn Lexicon.lists(self, form: Str) -> Bool { @entries.has(plain(form)) }

// Returns how many words a phrase that begins with `word` could have, in ascending order. This
// relies on mutations and endings having only letters, so that they never add or remove a word.
pub fn Lexicon.phrase_sizes(self, word: Str) -> List<Int> {
  key = plain(word)
  var sizes = List<Int>()
  for mutation in @mutations {
    opener = @undo_mutation(key.trim_chars("'"), mutation) else continue
    for size in @phrase_sizes_by_opener.get(opener) else continue { sizes.push_unique(size) }
  }

  sizes.sorted()
}

// Returns every reading of `word`.
pub fn Lexicon.trace(self, word: Str) -> List<Reading> {
  key = plain(word)
  var readings = List<Reading>()
  for mutation in @mutations {
    unmutated = @undo_mutation(key, mutation) else continue
    for ending in @possible_endings(unmutated) {
      form = @undo_ending(unmutated, ending) else continue
      entries = @entries.get(form) else continue
      for entry in entries {
        if entry.takes(ending) { readings.push(Reading { entry, ending, mutation }) }
      }
    }
  }

  readings
}

// Returns no ending at all, and then each one that `word` ends with, from the shortest.
fn Lexicon.possible_endings(self, word: Str) -> List<Ending?> {
  var found: List<Ending?> = [none]
  for size in 0..=min(word.size, @longest_ending) {
    suffix = word.slice(word.size - size, word.size) else continue
    for ending in @endings.get(suffix) else continue { found.push(ending) }
  }

  found
}

// Returns the one text that `mutation` would turn into `word`, if there is one.
fn Lexicon.undo_mutation(self, word: Str, mutation: Mutation?) -> Text? {
  rule = mutation else return word
  original = rule.from + try word.strip_prefix(rule.to)
  if @alphabet.can_cut(original, rule.from.size) { original } else { none }
}

// Returns the one text that `ending` would turn into `word`, if there is one.
fn Lexicon.undo_ending(self, word: Str, ending: Ending?) -> Text? {
  rule = ending else return word
  stem = try word.strip_suffix(rule.add)
  original = stem + rule.remove
  if @alphabet.can_cut(original, stem.size) { original } else { none }
}

fn Entry.takes(self, ending: Ending?) -> Bool {
  rule = ending else return true
  kind = rule.kind else return true
  @kinds.has(kind)
}

// Returns whether `trigger` would change the first letter of a reading that isn't yet mutated.
pub fn Lexicon.would_mutate(self, trigger: Trigger, reading: Reading) -> Bool {
  var inflected = Explanation.new(plain(reading.entry.form))
  if reading.ending is some(rule) { inflected.change_ending(rule.name, rule.remove, rule.add) }
  word = inflected.written
  not trigger.except.any(letter => @alphabet.begins_with(word, letter)) and @mutations.any(each => {
    each is some(rule) and rule.name == trigger.mutation and @alphabet.begins_with(word, rule.from)
  })
}

// With no `kind`, any reading will do.
pub fn Reading.is_of_kind(self, kind: Text?) -> Bool {
  label = kind else return true
  if @ending?.becomes is some(kinds) { kinds.has(label) } else { @entry.kinds.has(label) }
}

// `word` is the word that was traced to this reading.
pub fn Reading.explain(self, word: Str) -> Explanation {
  var explanation = Explanation.new(@entry.form)
  if @ending is not none or @mutation is not none {
    explanation.respell("plain spelling", plain(@entry.form))
  }

  if @ending is some(rule) { explanation.change_ending(rule.name, rule.remove, rule.add) }
  if @mutation is some(rule) { explanation.mutate(rule.name, rule.from, rule.to) }
  explanation.respell("as written", word)
  explanation
}
