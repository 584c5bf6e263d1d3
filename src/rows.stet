// The rows of the tutors' tables, and the readings that are made of them.
import ./alphabet { Alphabet }
import ./spelling { without_capitals }

// `kinds` are the tutors' own labels, such as "noun" and "feminine".
pub data Entry { form: Text, kinds: List<Text>, meaning: Text }

// What a mutation or an ending removes or adds, in plain spelling. So whatever capitals a step
// gives them, it's clear which letters its row has.
pub type Letters = Text where without_capitals(it) == it

// One row of the table of changed first letters, such as soft, c, g.
pub data Mutation { name: Text, from: Letters, to: Letters }

// One row of the table of endings. With no `kind`, it goes on any entry. `becomes` has the kinds
// of the changed word, if they aren't the entry's.
pub data Ending {
  name: Text,
  kind: Text?,
  remove: Letters,
  add: Letters,
  becomes: List<Text>? = none,
}

pub fn Entry.takes(self, ending: Ending?) -> Bool {
  row = ending else return true
  kind = row.kind else return true
  @kinds.has(kind)
}

// A call for a mutation in a word, if that's of this kind and doesn't begin with one of the letters
// in `except`.
pub data Call { mutation: Text, kind: Text?, except: List<Text> }

// Says that `word` makes this call on the next.
pub data Trigger { word: Text, call: Call }

// One row of the table of grammar, which is all that "rule" means in this code. A word or a phrase
// that has all of the `after` kinds makes this call on the next word, and across words of the kind
// `through`. Only a rule that `is_always` can find a mutation missing.
pub data Rule { name: Text, after: List<Text>, through: Text?, call: Call, is_always: Bool }

// All that the tutors have supplied, as plain lists.
pub data Tables {
  alphabet: Alphabet,
  entries: List<Entry>,
  mutations: List<Mutation>,
  endings: List<Ending>,
  triggers: List<Trigger>,
  rules: List<Rule>,
}

// One way to read a word: an entry, which was given an ending and then mutated.
pub data Reading { entry: Entry, ending: Ending?, mutation: Mutation? }

pub spec fn Reading.kinds(self) -> [Text] {
  if @ending is some(ending) and ending.becomes is some(kinds) { kinds } else { @entry.kinds }
}

pub spec fn Reading.is_all_of(self, kinds: [Text]) -> Bool {
  every kind in kinds { @kinds().has(kind) }
}

// With no `kind`, any reading will do.
pub fn Reading.is_of_kind(self, kind: Text?) -> Bool {
  label = kind else return true
  if @ending?.becomes is some(kinds) { kinds.has(label) } else { @entry.kinds.has(label) }
}

pub fn Reading.has_kinds(self, kinds: [Text]) -> Bool {
  claim result == @is_all_of(kinds)

  kinds.all(kind => @is_of_kind(kind))
}
