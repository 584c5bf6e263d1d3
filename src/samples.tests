// The sample tables, for tests.
import ./lexicon { Lexicon }
import ./tables

pub const files: [(Str, [u8])] = embed "../tables/"

fn text_of(file: Str) -> Text {
  (_, bytes) = files.first_where(((name, _)) => name == file) else panic("no sample {file}")
  bytes.utf8_lossy()
}

// Loads tables that have all six files.
pub fn load(read: readonly fn(Str) -> Text) -> Lexicon { tables.load(read, file => read(file)) }

pub fn lexicon() -> Lexicon {
  load(text_of) catch e { panic("{e}") }
}

// Loads the samples, with `text` in place of one file.
pub fn load_with(file: Str, text: Str) -> Lexicon {
  load(name => if name == file { copy text } else { text_of(name) })
}

// Loads the samples, with more rows at the end of some files.
pub fn with_rows(added: [(Str, Str)]) -> Lexicon {
  load(file => {
    text_of(file) + added.filter(((name, _)) => name == file).map(((_, row)) => "{row}\n").join("")
  }) catch e {
    panic("{e}")
  }
}
