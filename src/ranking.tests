import ./samples

fn context_after(previous: Str?) -> Context {
  Context { previous: Previous { spellings: if previous is some(word) { [word] } else { [] } } }
}

fn ranked(lexicon: Lexicon, previous: Str?, word: Str) -> Text {
  suggestions(lexicon, word, context_after(previous))
    .map(each => "{each.form} {each.fit}")
    .join(", ")
}

fn sample(previous: Str?, word: Str) -> Text { ranked(samples.lexicon(), previous, word) }

test sample {
  none, "fan"    => "fan plain, ban unexplained, man unexplained"
  "mae", "fan"   => "fan plain, ban unexplained, man unexplained"
  "Dy", "fan"    => "ban expected, man expected, fan plain"
  "y", "fan"     => "ban expected, fan plain, man unexplained"
  "y", "lan"     => "glan expected, llan unexplained"
  "y", "llan"    => "llan plain"
  "y", "cath"    => "cath mutation_missing"
  "y", "cathod"  => "cath plain"
  "y", "gathod"  => "cath unexplained"
  "dy", "gathod" => "cath expected"
  "fy", "gath"   => "cath unexplained"
  "fy", "nghath" => "cath expected"
  "dy", "chwaer" => "chwaer plain"
  "ei", "gardd"  => "gardd plain"
  "dy", "gardd"  => "gardd mutation_missing"
  "yn", "canu"   => "canu plain"
  none, "mai"    => "mai plain, Mai plain"
  none, "Mai"    => "Mai plain, mai plain"
}

test "a reading that lacks a required mutation comes last" {
  lexicon = samples.load_with("dictionary.csv", "form,kinds,meaning\ngall,,can\ncall,,wise\n")
  expect ranked(lexicon, "fy", "gall") == "call unexplained, gall mutation_missing"
}

test "the word before never hides a reading" {
  lexicon = samples.lexicon()
  word = each("fan", "lan", "canwch", "Mai", "i", "gathod")
  alone = suggestions(lexicon, word, context_after(none))
  after = suggestions(lexicon, word, context_after(each("y", "fy", "dy", "ei", "yn", "xyz", "")))
  expect after.size == alone.size
  expect alone.all(
    one => after.any(other => Suggestion { ..other, fit: one.fit, because: [] } == one)
  )
}

test "an ending that's listed for two of an entry's kinds gives one reading" {
  rows = "ending,kind,remove,add,becomes\nplural,feminine,,od,\nplural,plural-od,,od,\n"
  expect ranked(samples.load_with("endings.csv", rows), none, "cathod") == "cath plain"
}

// Lists each reading's fit, with the mutations that its reasons name.
fn called_for(lexicon: Lexicon, previous: Str, word: Str) -> Text {
  suggestions(lexicon, word, context_after(previous))
    .map(each => "{each.fit}" + each.because.map(reason => " {reason.mutation}").join(""))
    .join(", ")
}

fn sample_reasons(previous: Str, word: Str) -> Text {
  called_for(samples.lexicon(), previous, word)
}

test sample_reasons {
  "ei", "gath"  => "expected soft"
  "ei", "chath" => "expected aspirate"
  "ei", "gardd" => "plain"
  "fy", "gath"  => "unexplained"
  "dy", "cath"  => "mutation_missing soft"
  "yn", "cath"  => "mutation_missing soft nasal"
}

test "two triggers that say the same thing give one reason" {
  rows = "word,mutation,kind,except\ny,soft,noun,\nY,soft,feminine,\n"
  expect called_for(samples.load_with("triggers.csv", rows), "y", "gath") == "expected soft"
}

test "readings that look the same aren't shown twice for having different reasons" {
  rows = "ending,kind,remove,add,becomes\nodd,,,od,adjective\nodd,,,od,noun\n"
  lexicon = samples.load_with("endings.csv", rows)
  expect called_for(lexicon, "yn", "cathod") == "mutation_missing soft nasal"
  expect called_for(lexicon, "yn", "nghathod") == "expected nasal, unexplained"
}
