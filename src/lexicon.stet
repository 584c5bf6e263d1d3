// The tutors' dictionary and rules, and the search that traces a written word back through them.
import ./alphabet { Alphabet }
import ./explanation { Explanation }

// `kinds` are the tutors' own labels, such as "noun" and "feminine".
pub data Entry { form: Text, kinds: List<Text>, meaning: Text }

// One row of the table of changed first letters, such as soft, c, g.
pub data Mutation { name: Text, from: Text, to: Text }

// One way to read a word: an entry, and the rule that changed it.
pub data Reading { entry: Entry, mutation: Mutation? }

pub type Lexicon {
  alphabet: Alphabet,
  entries: Map<Text, List<Entry>> = Map(),
  mutations: List<Mutation?> = [none],  // Leaving the word alone is one of the choices.
}

pub fn Lexicon.new(take alphabet: Alphabet) -> Lexicon { Lexicon { alphabet } }

pub fn Lexicon.add_entry(edit self, take entry: Entry) {
  @entries.get_or_insert(entry.form, []).push_unique(entry)
}

pub fn Lexicon.add_mutation(edit self, take mutation: Mutation) { @mutations.push_unique(mutation) }

// Returns every reading of `word`.
pub fn Lexicon.trace(self, word: Str) -> List<Reading> {
  var readings = List<Reading>()
  for mutation in @mutations {
    form = @undo_mutation(word, mutation) else continue
    entries = @entries.get(form) else continue
    for entry in entries { readings.push(Reading { entry, mutation }) }
  }

  readings
}

// Returns the one text that `mutation` would turn into `word`, if there is one.
fn Lexicon.undo_mutation(self, word: Str, mutation: Mutation?) -> Text? {
  rule = mutation else return word
  original = rule.from + try word.strip_prefix(rule.to)
  if @alphabet.can_cut(original, rule.from.size) { original } else { none }
}

pub fn Reading.explain(self) -> Explanation {
  var explanation = Explanation.new(@entry.form)
  if @mutation is some(rule) { explanation.mutate(rule.name, rule.from, rule.to) }
  explanation
}
