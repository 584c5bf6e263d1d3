// The tutors' dictionary, and the search for a word in it.

// `kinds` are the tutors' own labels, such as "noun" and "feminine".
pub data Entry { form: Text, kinds: List<Text>, meaning: Text }

pub type Lexicon { entries: Map<Text, List<Entry>> = Map() }

pub fn Lexicon.new() -> Lexicon { Lexicon {} }

pub fn Lexicon.add_entry(edit self, take entry: Entry) {
  @entries.get_or_insert(entry.form, []).push_unique(entry)
}

pub fn Lexicon.look_up(self, word: Str) -> List<Entry> { @entries.get(word) else [] }
