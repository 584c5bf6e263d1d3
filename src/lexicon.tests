import ./explaining { explain }
import ./replies { last_verdicts }
import ./samples

// Lists a word's readings, each as its form and the names of its steps.
fn traced(lexicon: Lexicon, word: Str) -> Text {
  lexicon.trace(word)
    .map(reading => {
      explanation = explain(lexicon, reading, word)
      ([explanation.form] + explanation.steps.map(step => step.name)).join(" + ")
    })
    .join("; ")
}

fn sample(word: Str) -> Text { traced(samples.lexicon(), word) }

test sample {
  "cath"        => "cath"
  "gath"        => "cath + soft"
  "nghath"      => "cath + nasal"
  "chath"       => "cath + aspirate"
  "hafal"       => "afal + added-h"
  "ardd"        => "gardd + soft"
  "ddŵr"        => "dŵr + soft"
  "fan"         => "fan; ban + soft; man + soft"
  "lan"         => "glan + soft; llan + soft"
  "raff"        => "rhaff + soft"
  "cathod"      => "cath + plural"
  "gathod"      => "cath + plural + soft"
  "welodd"      => "gweld + past, he or she + soft"
  "mhlant"      => "plentyn + plural + nasal"
  "chŵn"        => "ci + plural + aspirate"
  "aeth"        => "mynd + past, he or she"
  "canwch"      => "canu + future, you; canu + command"
  "Gath"        => "cath + soft"
  "LLAW"        => "llaw + as written"
  "Cymru"       => "Cymru"
  "Nghymru"     => "Cymru + nasal"
  "mai"         => "Mai + as written; mai"
  "ddw\u{302}r" => "dŵr + soft + as written"
  "dwr"         => ""
  "cathau"      => ""
  "ghwaer"      => ""
  "kath"        => ""
  ""            => ""
}

test "ch is one letter only if the tables say so" {
  expect traced(samples.load_with("letters.csv", "letter\nll\n"), "ghwaer") == "chwaer + soft"
}

test "an ending doesn't remove half of dd" {
  lexicon = samples.load_with("endings.csv", "ending,kind,remove,add,becomes\nodd,,d,au,\n")
  expect traced(lexicon, "taau") == "tad + odd"
  expect traced(lexicon, "bedau") == ""
}

test "a mutation may be written in capitals" {
  rows = "mutation,from,to\nsoft,Ll,L\nnasal,B,M\naspirate,C,Ch\nadded-h,A,Ha\n"
  lexicon = samples.load_with("mutations.csv", rows)
  expect traced(lexicon, "law") == "llaw + soft"
}

test "a mutation needs its own row for an accented vowel" {
  expect last_verdicts(samples.lexicon(), "ei hôl") == ""
  lexicon = samples.with_rows([("mutations.csv", "added-h,ô,hô")])
  expect traced(lexicon, "hôl") == "ôl + added-h"
  expect last_verdicts(lexicon, "ei hôl") == "expected, ei 0 added-h"
}

test "a row that's repeated gives one reading" {
  (file, header, row) = each(
    ("dictionary.csv", "form,kinds,meaning\n", "cath,plural-od,cat\n"),
    ("endings.csv", "ending,kind,remove,add,becomes\n", "plural,,,od,\n"),
    ("mutations.csv", "mutation,from,to\nnasal,b,m\naspirate,c,ch\nadded-h,a,ha\n", "soft,c,g\n"),
  )
  expect traced(samples.load_with(file, header + row + row), "gathod") == "cath + plural + soft"
}
