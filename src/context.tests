import ./job { Job }
import ./protocol { Page, Suggestion, Tap, Word }
import ./replies { answers }
import ./samples

fn page(lexicon: Lexicon, text: Str) -> List<Word> {
  answers(lexicon, Job.for_page(Page { id: 1, text }))
}

// Lists each reading's fit, and its reasons with their words between, as in "expected, gath 1
// soft".
fn verdicts(readings: [Suggestion]) -> Text {
  readings
    .map(each => {
      "{each.fit}"
        + each.because
          .map(reason => {
            rule = if reason.rule is some(name) { " ({name})" } else { "" }
            ", {reason.word} {reason.between} {reason.mutation}{rule}"
          })
          .join("")
    })
    .join("; ")
}

fn last_word(lexicon: Lexicon, text: Str) -> Text {
  words = page(lexicon, text)
  verdicts(words[words.size - 1].readings)
}

fn sample(text: Str) -> Text { last_word(samples.lexicon(), text) }

test sample {
  "y gath"                      => "expected, y 0 soft"
  "y gath ddu"                  => "expected, gath 0 soft (feminine noun)"
  "y gath ddu fach"             => "expected, gath 1 soft (feminine noun)"
  "“Cath”\nddu"                 => "expected, Cath 0 soft (feminine noun)"
  "cathod ddu"                  => "unexplained"
  "cath, ddu"                   => "unexplained"
  "cath. Du fach"               => "unexplained"
  "cath ddu, fach"              => "unexplained"
  "cath\n\nddu fach"            => "unexplained"
  "cath gi"                     => "unexplained"
  "cath xyz fach"               => "unexplained"
  "cath nu"                     => "unexplained"
  "cath ddu fach fawr dda"      => "expected, cath 3 soft (feminine noun)"
  "cath ddu fach fawr dda lawn" => "unexplained"
  "fan fawr"                    => "expected, fan 0 soft (feminine noun)"
  "pen blwydd dda"              => "expected, blwydd 0 soft (feminine noun)"
  "dy cath"                     => "mutation_missing, dy 0 soft"
}

test "a tap finds its sources in the text before it" {
  lexicon = samples.lexicon()
  on_page = page(lexicon, "y gath ddu fach")[3]
  expect on_page.previous == "ddu"
  expect answers(lexicon, Job.for_tap(Tap { id: 1, word: "fach", before: "y gath ddu" }))
    == [Word { ..on_page, start: none }]
  alone = answers(lexicon, Job.for_tap(Tap { id: 1, word: "fach", before: "ddu" }))
  expect verdicts(alone[0].readings) == "unexplained"
}

fn with_phrases(text: Str) -> Text {
  lexicon = samples.with_rows([
    ("dictionary.csv", "ystafell wely,noun feminine,bedroom"),
    ("dictionary.csv", "gwely,noun masculine,bed"),
    ("dictionary.csv", "nos,noun feminine,night"),
    ("dictionary.csv", "nos da,greeting,good night"),
    ("dictionary.csv", "\"hip, hwrê\",noun feminine,cheer"),
    ("dictionary.csv", "du iawn,adjective,very black"),
  ])
  last_word(lexicon, text)
}

test with_phrases {
  "ystafell wely fawr"      => "expected, ystafell wely 0 soft (feminine noun)"
  "Ystafell  wely ddu fawr" => "expected, Ystafell  wely 1 soft (feminine noun)"
  "hip, hwrê fawr"          => "expected, hip, hwrê 0 soft (feminine noun)"
  "cath ddu iawn fawr"      => "unexplained"
}

fn object_tables() -> Lexicon {
  samples.with_rows([
    ("endings.csv", "\"past, we\",stem-d,d,on,verb inflected"),
    ("grammar.csv", "object,verb inflected,,soft,noun,,no"),
  ])
}

fn with_object(text: Str) -> Text { last_word(object_tables(), text) }

test with_object {
  "gwelon gi"    => "expected, gwelon 0 soft (object)"
  "gweld gi"     => "unexplained"
  "gwelon du gi" => "unexplained"
}

test "a phrase is ranked from its first word" {
  expect page(object_tables(), "gwelon ben blwydd")[1..]
      .map(word => verdicts(word.phrases[0].readings))
    == List.filled(2, "expected, gwelon 0 soft (object)")
}

test "another spelling is ranked by the rules, but isn't a source" {
  lexicon = samples.with_rows([("dictionary.csv", "du',adjective,\nci',noun feminine,")])
  expect verdicts(page(lexicon, "cath ddu'")[1].other_spellings[0].readings)
    == "expected, cath 0 soft (feminine noun)"
  expect last_word(lexicon, "ci' fawr") == "unexplained"
}

fn with_triggers(text: Str) -> Text {
  last_word(samples.with_rows([("triggers.csv", "cath,soft,,\nmam,aspirate,,")]), text)
}

test with_triggers {
  "cath ddu" => "expected, cath 0 soft, cath 0 soft (feminine noun)"
  "mam ddu"  => "expected, mam 0 soft (feminine noun)"
}

test "each source of each rule is a reason, and the nearest come first" {
  lexicon = samples.with_rows([
    ("dictionary.csv", "du,noun feminine,"),
    ("grammar.csv", "run,adjective,,soft,,m,no\nfeminine noun,feminine,,soft,,,no"),
  ])
  expect last_word(lexicon, "cath ddu fach")
    == "expected, ddu 0 soft (feminine noun), " + "ddu 0 soft (run), cath 1 soft (feminine noun)"
  expect last_word(lexicon, "da fawr") == "unexplained"
}

test "a rule doesn't part readings that look the same" {
  lexicon = samples.with_rows([("endings.csv", "odd,,,x,noun\nodd,,,x,adjective")])
  expect last_word(lexicon, "cath ddux") == "expected, cath 0 soft (feminine noun)"
}
