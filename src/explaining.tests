import ./protocol { Suggestion }
import ./replies { last_word, page }
import ./samples

// Lists each reading's form and steps, as in "cath, c>G Gath". A change of spelling is shown as
// "= GATH".
fn explained(readings: [Suggestion]) -> Text {
  readings
    .map(each => {
      each.form
        + each.steps
          .map(step => match step.change {
            :spelling => ", = {step.gives}"
            :mutation | :ending => ", {step.remove}>{step.add} {step.gives}"
          })
          .join("")
    })
    .join("; ")
}

fn last_steps(lexicon: Lexicon, text: Str) -> Text { explained(last_word(lexicon, text).readings) }

fn sample(text: Str) -> Text { last_steps(samples.lexicon(), text) }

test sample {
  "yng Nghymru" => "Cymru, C>Ngh Nghymru"
  "i Fangor"    => "Bangor, B>F Fangor"
  "y Gymraeg"   => "Cymraeg, C>G Gymraeg"
  "Gath"        => "cath, c>G Gath"
  "Ddu"         => "du, d>Dd Ddu"
  "Law"         => "llaw, ll>L Law"
  "Henw"        => "enw, e>He Henw"
  "Gathod"      => "cath, >od cathod, c>G Gathod"
  "Aeth"        => "mynd, mynd>Aeth Aeth"
  "Gŵn"         => "ci, ci>cŵn cŵn, c>G Gŵn"
  "GŴN"         => "ci, ci>cŴN cŴN, c>G GŴN"
  "Haeth"       => "mynd, mynd>aeth aeth, a>Ha Haeth"
  "fai"         => "Mai, M>f fai; mai, m>f fai"
  "y gath"      => "cath, c>g gath"
  "yn Cymru"    => "Cymru"
}

test "a capital that no mutation or ending removes or adds still takes a step" {
  (text, steps) = each(
    ("Cath", "cath, = Cath"),
    ("Cathod", "cath, >od cathod, = Cathod"),
    ("Ardd", "gardd, g> ardd, = Ardd"),
    ("GATH", "cath, c>G Gath, = GATH"),
    ("NGHYMRU", "Cymru, C>NGH NGHymru, = NGHYMRU"),
  )
  expect sample(text) == steps
}

test "other differences keep their steps" {
  (text, steps) = each(
    ("mae’r", "'r, = ’r"),
    ("G\u{ad}ath", "cath, c>G Gath, = G\u{ad}ath"),
    ("GW\u{302}N", "ci, ci>cŴN cŴN, c>G GŴN, = GW\u{302}N"),
    ("Ddi\u{2011}waith", "di-waith, d>Dd Ddi-waith, = Ddi\u{2011}waith"),
  )
  expect sample(text) == steps
}

fn with_entry(form: Str, text: Str) -> Text {
  entry = "{form},noun plural-y,"
  ending = "plural,plural-y,o,y,noun plural"
  last_steps(samples.with_rows([("dictionary.csv", entry), ("endings.csv", ending)]), text)
}

test with_entry {
  "Llanelli", "i Lanelli"    => "Llanelli, Ll>L Lanelli"
  "Cymro", "Cymry"           => "Cymro, o>y Cymry"
  "Cymro", "o Gymry"         => "Cymro, o>y Cymry, C>G Gymry"
  "Cymro", "cymry"           => "Cymro, o>y Cymry, = cymry"
  "CYMRO", "GYMRY"           => "CYMRO, O>Y CYMRY, C>G GYMRY"
  "Gwynedd", "o Wynedd"      => "Gwynedd, G> wynedd, = Wynedd"
  "Pen-y-Bont", "Ben-y-Bont" => "Pen-y-Bont, P>B Ben-y-Bont"
  "Cynta’", "Gynta'"         => "Cynta’, = Cynta', C>G Gynta'"
  "Cynta’", "Gynta’"         => "Cynta’, = Cynta', C>G Gynta', = Gynta’"
  "Caer-İzmir", "Gaer-İzmir" => "Caer-İzmir, C>G Gaer-İzmir"
}

test "a form's own change of spelling saves a step for capitals" {
  (form, text, steps) = each(
    ("Ca\u{302}r-Fo", "gâr-fy", "= Câr-fo, o>y Câr-fy, C>g gâr-fy"),
    ("ca\u{302}ro", "Câry", "= Câro, o>y Câry"),
    ("Pen\u{2011}y\u{2011}Bont", "Mhen-y-bont", "= Pen-y-bont, P>Mh Mhen-y-bont"),
  )
  expect with_entry(form, text) == "{form}, {steps}"
}

test "the steps that are shown decide the order within a fit" {
  lexicon = samples.with_rows([("dictionary.csv", "Beddau,noun place,Beddau")])
  readings = page(lexicon, "i Feddau")[1].readings
  expect explained(readings) == "Beddau, B>F Feddau; bedd, >au beddau, b>F Feddau"
  expect readings.all(each => each.fit is :expected)
}

test "a name keeps its fit" {
  expect page(samples.lexicon(), "yng Nghymru")[1].readings.map(each => each.fit) == [:expected]
  expect page(samples.lexicon(), "yn Cymru")[1].readings.map(each => each.fit)
    == [:mutation_missing]
}

test "a phrase's mutation carries the capitals, for each of its words" {
  word = page(samples.lexicon(), "Ben blwydd")[each(0, 1)]
  expect word.phrases.map(phrase => explained(phrase.readings)) == ["pen blwydd, p>B Ben blwydd"]
}

test "so does that of another spelling" {
  word = page(samples.with_rows([("dictionary.csv", "cath',,")]), "Gath'")[0]
  expect word.other_spellings.map(other => explained(other.readings)) == ["cath', c>G Gath'"]
}

test "a capital may have more bytes than its small letter, or fewer" {
  lexicon = samples.with_rows([("dictionary.csv", "Ⱥa,,"), ("mutations.csv", "odd,ⱥ,ß")])
  expect last_steps(lexicon, "ẞa") == "Ⱥa, Ⱥ>ẞ ẞa"
}

test "a mutation that would change half of a capital is shown in lower case" {
  expect with_entry("İzmir", "Hİzmir") == "İzmir, = i\u{307}zmir, i>hi hi\u{307}zmir, = Hİzmir"
}

test "so is one that makes a word too long to be respelled" {
  rest = "a".repeat(510)
  expect with_entry("C{rest}A", "g{rest}a") == "C{rest}A, C>g g{rest}A, = g{rest}a"
  expect with_entry("C{rest}A", "ch{rest}a") == "C{rest}A, = c{rest}a, c>ch ch{rest}a"
}
