import ./protocol { Word }
import ./replies { last_verdicts, page, tap, verdicts }
import ./samples

fn sample(text: Str) -> Text { last_verdicts(samples.lexicon(), text) }

test sample {
  "y gath"                      => "expected, y 0 soft"
  "y gath ddu"                  => "expected, gath 0 soft (feminine noun)"
  "y gath ddu fach"             => "expected, gath 1 soft (feminine noun)"
  "“Cath”\nddu"                 => "expected, Cath 0 soft (feminine noun)"
  "cathod ddu"                  => "unexplained"
  "cath, ddu"                   => "unexplained"
  "cath. Du fach"               => "unexplained"
  "cath ddu, fach"              => "unexplained"
  "cath\n\nddu fach"            => "unexplained"
  "cath gi"                     => "unexplained"
  "cath xyz fach"               => "unexplained"
  "cath nu"                     => "unexplained"
  "cath ddu fach fawr dda"      => "expected, cath 3 soft (feminine noun)"
  "cath ddu fach fawr dda lawn" => "unexplained"
  "fan fawr"                    => "expected, fan 0 soft (feminine noun)"
  "pen blwydd dda"              => "expected, blwydd 0 soft (feminine noun)"
  "Cath du"                     => "mutation_missing, Cath 0 soft (feminine noun)"
  "cathod du"                   => "plain"
  "ci du"                       => "plain"
  "cath ci"                     => "plain"
  "cath, du"                    => "plain"
  "cath ddu bach"               => "plain"
  "fan mawr"                    => "plain"
  "dy cath"                     => "mutation_missing, dy 0 soft"
}

test "a heading counts as the word before, unless a blank line follows it" {
  lexicon = samples.lexicon()
  expect verdicts(page(lexicon, "Y gath\nDu yw hi")[2].readings)
    == "mutation_missing, gath 0 soft (feminine noun)"
  parted = page(lexicon, "Y gath\n\nDu yw hi")[2]
  expect verdicts(parted.readings) == "plain"
  expect parted.previous is none
}

test "a trigger is matched as it's written, and not when it's mutated" {
  rows: List<(Str, Str)> = [("dictionary.csv", "dau,number,two"), ("triggers.csv", "dau,soft,,")]
  expect last_verdicts(samples.with_rows(rows), "dau gi") == "expected, dau 0 soft"
  expect last_verdicts(samples.with_rows(rows), "y ddau gi") == "unexplained"
  expect last_verdicts(samples.with_rows(rows + [("triggers.csv", "ddau,soft,,")]), "y ddau gi")
    == "expected, ddau 0 soft"
}

test "a tap finds its sources in the text before it" {
  lexicon = samples.lexicon()
  on_page = page(lexicon, "y gath ddu fach")[3]
  expect on_page.previous == "ddu"
  expect tap(lexicon, "fach", before: "y gath ddu") == [Word { ..on_page, start: none }]
  alone = tap(lexicon, "fach", before: "ddu")
  expect verdicts(alone[0].readings) == "unexplained"
}

fn with_phrases(text: Str) -> Text {
  lexicon = samples.with_rows([
    ("dictionary.csv", "ystafell wely,noun feminine,bedroom"),
    ("dictionary.csv", "gwely,noun masculine,bed"),
    ("dictionary.csv", "nos,noun feminine,night"),
    ("dictionary.csv", "nos da,greeting,good night"),
    ("dictionary.csv", "\"hip, hwrê\",noun feminine,cheer"),
    ("dictionary.csv", "y nos,noun feminine,the night"),
    ("dictionary.csv", "du iawn,adjective,very black"),
  ])
  last_verdicts(lexicon, text)
}

test with_phrases {
  "ystafell wely fawr"      => "expected, ystafell wely 0 soft (feminine noun)"
  "Ystafell  wely ddu fawr" => "expected, Ystafell  wely 1 soft (feminine noun)"
  "hip, hwrê fawr"          => "expected, hip, hwrê 0 soft (feminine noun)"
  "ystafell wely mawr"      => "plain"
  "pen blwydd da"           => "plain"
  "nos da"                  => "plain"
  "blwydd da"               => "mutation_missing, blwydd 0 soft (feminine noun)"
  "nos du"                  => "mutation_missing, nos 0 soft (feminine noun)"
  "hip, hwrê mawr"          => "mutation_missing, hip, hwrê 0 soft (feminine noun)"
  "y nos du"                => "mutation_missing, nos 0 soft (feminine noun), y nos 0 soft (feminine noun)"
  "cath ddu iawn fawr"      => "unexplained"
}

fn object_tables() -> Lexicon {
  samples.with_rows([
    ("endings.csv", "\"past, we\",stem-d,d,on,verb inflected"),
    ("grammar.csv", "object,verb inflected,,soft,noun,,no"),
  ])
}

fn with_object(text: Str) -> Text { last_verdicts(object_tables(), text) }

test with_object {
  "gwelon gi"    => "expected, gwelon 0 soft (object)"
  "gwelon ci"    => "plain"
  "gweld gi"     => "unexplained"
  "gwelon du gi" => "unexplained"
}

test "a phrase is ranked from its first word" {
  expect page(object_tables(), "gwelon ben blwydd")[1..]
      .map(word => verdicts(word.phrases[0].readings))
    == List.filled(2, "expected, gwelon 0 soft (object)")
}

test "another spelling is ranked by the rules, but isn't a source" {
  lexicon = samples.with_rows([("dictionary.csv", "du',adjective,\nci',noun feminine,")])
  expect verdicts(page(lexicon, "cath ddu'")[1].other_spellings[0].readings)
    == "expected, cath 0 soft (feminine noun)"
  expect last_verdicts(lexicon, "ci' fawr") == "unexplained"
}

fn with_triggers(text: Str) -> Text {
  last_verdicts(samples.with_rows([("triggers.csv", "cath,soft,,\nmam,aspirate,,")]), text)
}

test with_triggers {
  "cath ddu" => "expected, cath 0 soft, cath 0 soft (feminine noun)"
  "cath du"  => "mutation_missing, cath 0 soft"
  "mam du"   => "plain"
  "mam ddu"  => "expected, mam 0 soft (feminine noun)"
}

test "each source of each rule is a reason, and the nearest come first" {
  lexicon = samples.with_rows([
    ("dictionary.csv", "du,noun feminine,"),
    ("grammar.csv", "run,adjective,,soft,,m,no\nfeminine noun,feminine,,soft,,,no"),
  ])
  expect last_verdicts(lexicon, "cath ddu fach")
    == "expected, ddu 0 soft (feminine noun), " + "ddu 0 soft (run), cath 1 soft (feminine noun)"
  expect last_verdicts(lexicon, "da fawr") == "unexplained"
}

test "a rule doesn't part readings that look the same" {
  lexicon = samples.with_rows([("endings.csv", "odd,,,x,noun\nodd,,,x,adjective")])
  expect last_verdicts(lexicon, "cath ddux") == "expected, cath 0 soft (feminine noun)"
  expect last_verdicts(lexicon, "cath dux") == "plain"
}

test "a mutation isn't missing where it would change nothing" {
  lexicon = samples.with_rows([
    ("dictionary.csv", "hir,adjective,long"),
    ("grammar.csv", "odd,masculine,,soft,,ll,yes"),
  ])
  expect last_verdicts(lexicon, each("cath hir", "ci llawn")) == "plain"
}

test "a trigger for another kind doesn't excuse a missing mutation" {
  expect last_verdicts(samples.with_rows([("triggers.csv", "mam,aspirate,noun,")]), "mam du")
    == "mutation_missing, mam 0 soft (feminine noun)"
}

test "a listed phrase excuses a missing mutation wherever in it the two words are" {
  lexicon = samples.with_rows([("dictionary.csv", "y cath du hyn,,")])
  expect verdicts(page(lexicon, "y cath du hyn")[2].readings) == "plain"
  expect verdicts(page(lexicon, "y cath du ci")[2].readings)
    == "mutation_missing, cath 0 soft (feminine noun)"
}

test "readings are sorted by the fits that the rules give them" {
  lexicon = samples.with_rows([("dictionary.csv", "glas,adjective,blue\nclas,adjective,")])
  expect page(lexicon, "cath glas")[1].readings.map(each => "{each.form} {each.fit}")
    == ["clas expected", "glas mutation_missing"]
}

fn for_ever_tables() -> Lexicon {
  samples.with_rows([("dictionary.csv", "byth,adverb,ever\nam byth,adverb,for ever")])
}

fn with_for_ever(text: Str) -> Text { last_verdicts(for_ever_tables(), text) }

test with_for_ever {
  "Cymru am byth" => "plain"
  "am fyth"       => "expected, am 0 soft"
  "am cath"       => "mutation_missing, am 0 soft"
  "dy byth"       => "mutation_missing, dy 0 soft"
}

test "a listed phrase excuses a trigger, in a page and in a tap" {
  lexicon = for_ever_tables()
  on_page = page(lexicon, "Cymru am byth")[2]
  expect verdicts(on_page.readings) == "plain"
  expect on_page.phrases.map(phrase => phrase.written) == ["am byth"]
  expect tap(lexicon, "byth", before: "Cymru am ") == [Word { ..on_page, start: none }]
}

test "a listed phrase excuses another phrase that begins inside it" {
  faulted = page(samples.lexicon(), "am pen blwydd")[1]
  expect verdicts(faulted.readings) == "mutation_missing, am 0 soft"
  expect phrase_verdicts(faulted) == ["pen blwydd: mutation_missing, am 0 soft"]

  excused = page(samples.with_rows([("dictionary.csv", "am pen,,")]), "am pen blwydd")
  expect verdicts(excused[1].readings) == "plain"
  expect phrase_verdicts(excused[1]) == ["am pen: plain", "pen blwydd: plain"]
  expect phrase_verdicts(excused[2]) == ["pen blwydd: plain"]
}

fn phrase_verdicts(word: Word) -> List<Text> {
  word.phrases.map(phrase => "{phrase.written}: {verdicts(phrase.readings)}")
}

test "a phrase that isn't listed excuses nothing" {
  expect last_verdicts(samples.with_rows([("dictionary.csv", "byth,adverb,ever")]), "Cymru am byth")
    == "mutation_missing, am 0 soft"
}

test "a mutation inside a listed phrase keeps its reason" {
  expect last_verdicts(samples.lexicon(), "ar hyn o bryd") == "expected, o 0 soft"
}
