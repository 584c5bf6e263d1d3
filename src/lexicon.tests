import ./drawn { Character, Kind, Spelling, spelled }
import ./explaining { explain }
import ./model { written_as }
import ./replies { last_verdicts }
import ./samples

// Lists a word's readings, each as its form and the names of its steps.
fn traced(lexicon: Lexicon, word: Str) -> Text {
  lexicon.trace(word)
    .map(reading => {
      explanation = explain(lexicon, reading, word)
      ([explanation.form] + explanation.steps.map(step => step.name)).join(" + ")
    })
    .join("; ")
}

fn sample(word: Str) -> Text { traced(samples.lexicon(), word) }

test sample {
  "cath"        => "cath"
  "gath"        => "cath + soft"
  "nghath"      => "cath + nasal"
  "chath"       => "cath + aspirate"
  "hafal"       => "afal + added-h"
  "ardd"        => "gardd + soft"
  "ddŵr"        => "dŵr + soft"
  "fan"         => "fan; ban + soft; man + soft"
  "lan"         => "glan + soft; llan + soft"
  "raff"        => "rhaff + soft"
  "cathod"      => "cath + plural"
  "gathod"      => "cath + plural + soft"
  "welodd"      => "gweld + past, he or she + soft"
  "mhlant"      => "plentyn + plural + nasal"
  "chŵn"        => "ci + plural + aspirate"
  "aeth"        => "mynd + past, he or she"
  "canwch"      => "canu + future, you; canu + command"
  "Gath"        => "cath + soft"
  "LLAW"        => "llaw + as written"
  "Cymru"       => "Cymru"
  "Nghymru"     => "Cymru + nasal"
  "mai"         => "Mai + as written; mai"
  "ddw\u{302}r" => "dŵr + soft + as written"
  "dwr"         => ""
  "cathau"      => ""
  "ghwaer"      => ""
  "kath"        => ""
  ""            => ""
}

test "ch is one letter only if the tables say so" {
  expect traced(samples.load_with("letters.csv", "letter\nll\n"), "ghwaer") == "chwaer + soft"
}

test "an ending doesn't remove half of dd" {
  lexicon = samples.load_with("endings.csv", "ending,kind,remove,add,becomes\nodd,,d,au,\n")
  expect traced(lexicon, "taau") == "tad + odd"
  expect traced(lexicon, "bedau") == ""
}

test "a mutation may be written in capitals" {
  rows = "mutation,from,to\nsoft,Ll,L\nnasal,B,M\naspirate,C,Ch\nadded-h,A,Ha\n"
  lexicon = samples.load_with("mutations.csv", rows)
  expect traced(lexicon, "law") == "llaw + soft"
}

test "a mutation needs its own row for an accented vowel" {
  expect last_verdicts(samples.lexicon(), "ei hôl") == ""
  lexicon = samples.with_rows([("mutations.csv", "added-h,ô,hô")])
  expect traced(lexicon, "hôl") == "ôl + added-h"
  expect last_verdicts(lexicon, "ei hôl") == "expected, ei 0 added-h"
}

test "a row that's repeated gives one reading" {
  (file, header, row) = each(
    ("dictionary.csv", "form,kinds,meaning\n", "cath,plural-od,cat\n"),
    ("endings.csv", "ending,kind,remove,add,becomes\n", "plural,,,od,\n"),
    ("mutations.csv", "mutation,from,to\nnasal,b,m\naspirate,c,ch\nadded-h,a,ha\n", "soft,c,g\n"),
  )
  expect traced(samples.load_with(file, header + row + row), "gathod") == "cath + plural + soft"
}

data DrawnTables {
  long_letters: List<(Character, Character)> where it.size <= 3,
  entries: List<(Character, Spelling, Kind)> where it.size <= 6,
  mutations: List<(Character, Spelling, Spelling)> where it.size <= 5,
  endings: List<(Kind?, Spelling, Spelling)> where it.size <= 5,
}

test "a word has just the readings that the model gives it" (tables: DrawnTables, other: Spelling) {
  long_letters = tables.long_letters.map(((first, second)) => spelled([first, second]))
  var entries = List<Entry>(), mutations: List<Mutation?> = [none], endings: List<Ending?> = [none]
  for at, (first, rest, kind) in tables.entries {
    entry = Entry { form: first.name + spelled(rest), kinds: [kind.name], meaning: "{at}" }
    entries.push(entry)
  }

  for at, (first, rest, to) in tables.mutations {
    mutation = Mutation { name: "{at}", from: first.name + spelled(rest), to: spelled(to) }
    mutations.push(mutation)
  }

  for at, (kind, remove, add) in tables.endings {
    label: Text? = kind.map(each => copy each.name)
    ending = Ending { name: "{at}", kind: label, remove: spelled(remove), add: spelled(add) }
    endings.push(ending)
  }

  lexicon = Lexicon(Tables {
    alphabet: Alphabet { long_letters },
    entries,
    mutations: mutations.filter_map(each => each),
    endings: endings.filter_map(each => each),
    triggers: [],
    rules: [],
  })

  var expected = Map<Text, List<Reading>>()
  expected[spelled(other)] = []
  for entry in entries {
    for ending in endings {
      for mutation in mutations {
        reading = Reading { entry, ending, mutation }
        expected.get_or_insert(written_as(reading, long_letters) else continue, []).push(reading)
      }
    }
  }

  for word, readings in expected {
    found = lexicon.trace(word)
    expect found.size == readings.size
    expect readings.all(reading => found.has(reading))
    expect found.all(reading => explain(lexicon, reading, word).written == word)
  }
}
