// Puts a word's readings in order, by how well each fits the words before it.
import ./context { Context, Cue }
import ./explanation { reproduces }
import ./lexicon { Ending, Lexicon, Mutation, Reading, Trigger, has_steps_for }
import ./protocol { Fit, Reason, Suggestion }
import ./spelling { plain }

// `list` has every reading of `word` once and no others, each with its explanation and its fit.
pub spec fn are_readings(
  list: [Suggestion],
  lexicon: Lexicon,
  word: Str,
  context: Context,
) -> Bool {
  opaque

  previous = context.previous
  explains = every shown in list { reproduces(shown.form, shown.steps, word) }

  // Which readings there are doesn't depend on the word before.
  has_all = every reading: Reading {
    if lexicon.allows(reading, plain(word)) {
      any shown in list {
        shows(shown, reading) and shown.fit == fit_of(lexicon, reading, previous)
      }
    }
  }

  has_only = every shown in list {
    any reading: Reading {
      lexicon.allows(reading, plain(word))
        and shows(shown, reading)
        and shown.fit == fit_of(lexicon, reading, previous)
    }
  }

  explains
    and has_all
    and has_only
    and every shown in list { list.count(each => each == shown) == 1 }
    and every at in 1..list.size { may_precede(list[at - 1], list[at]) }
}

// The best fit comes first, and among those that fit equally well, the shortest explanation.
spec fn may_precede(a: Suggestion, b: Suggestion) -> Bool {
  Int(a.fit) < Int(b.fit) or (a.fit == b.fit and a.steps.size <= b.steps.size)
}

// This is README.md's table of fits.
spec fn fit_of(lexicon: Lexicon, reading: Reading, previous: Str?) -> Fit {
  opaque

  if reading.mutation is some(mutation) {
    is_called_for = any trigger: Trigger {
      concerns(lexicon, trigger, reading, previous)
        and trigger.call.mutation == mutation.name
        and lexicon.calls_for_change(trigger.call, reading)
    }

    return if is_called_for { :expected } else { :unexplained }
  }

  has_trigger = any trigger: Trigger { concerns(lexicon, trigger, reading, previous) }
  is_excused = any trigger: Trigger {
    concerns(lexicon, trigger, reading, previous)
      and not lexicon.calls_for_change(trigger.call, reading)
  }

  if has_trigger and not is_excused { :mutation_missing } else { :plain }
}

// The word before has this trigger, and it's for words of the reading's kind.
spec fn concerns(lexicon: Lexicon, trigger: Trigger, reading: Reading, previous: Str?) -> Bool {
  word = previous else return false
  if not lexicon.has_trigger(plain(word), trigger) { return false }
  kind = trigger.call.kind else return true
  if reading.ending is some(ending) and ending.becomes is some(kinds) { return kinds.has(kind) }
  reading.entry.kinds.has(kind)
}

// A learner is only told that a mutation is missing if the tables offer a way to put it right.
pub proof fn missing_mutation_can_be_supplied(lexicon: Lexicon, reading: Reading, previous: Str?) {
  require fit_of(lexicon, reading, previous) is :mutation_missing
  claim reading.mutation is none and previous is not none
  claim any rule: Mutation {
    lexicon.can_mutate(reading, rule)
      and fit_of(lexicon, Reading { ..reading, mutation: rule }, previous) is :expected
  }
}

pub fn suggestions(lexicon: Lexicon, word: Str, context: Context) -> List<Suggestion> {
  claim are_readings(result, lexicon, word, context)

  previous = context.previous
  readings = lexicon.trace(word)
  var list = List<Suggestion>()
  for at, reading in readings {
    invariant every shown in list {
      list.count(each => each == shown) == 1
        and reproduces(shown.form, shown.steps, word)
        and any each in readings {
          shows(shown, each) and shown.fit == fit_of(lexicon, each, previous)
        }
    }

    invariant every i in 0..at {
      any shown in list {
        shows(shown, readings[i]) and shown.fit == fit_of(lexicon, readings[i], previous)
      }
    }

    if readings[..at].any(other => are_twins(lexicon, other, reading, previous)) { continue }
    because = shared_reasons(lexicon, readings, reading, context)
    list.push(suggestion(lexicon, reading, word, because))
  }

  spec unsorted = list
  list.sort_by(each => (Int(each.fit), each.steps.size))
  prove every shown in unsorted { list.has(shown) }
  prove every shown in list { unsorted.has(shown) }
  prove every reading in readings {
    any shown in list {
      shows(shown, reading) and shown.fit == fit_of(lexicon, reading, previous)
    }
  }

  prove every shown in list {
    any reading in readings {
      shows(shown, reading) and shown.fit == fit_of(lexicon, reading, previous)
    }
  }

  list
}

// The suggestion has the reading's entry, and a step for each of its rules.
spec fn shows(shown: Suggestion, reading: Reading) -> Bool {
  entry = reading.entry
  shown.form == entry.form
    and shown.kinds == entry.kinds
    and shown.meaning == entry.meaning
    and has_steps_for(shown.steps, reading)
}

fn suggestion(
  lexicon: Lexicon,
  reading: Reading,
  word: Str,
  take because: List<Reason>,
) -> Suggestion {
  proved require lexicon.allows(reading, plain(word))
  claim shows(result, reading) and reproduces(result.form, result.steps, word)

  entry = reading.entry
  fit = fit_with(reading.mutation is not none, not because.is_empty())
  steps = lexicon.explain(reading, word).steps
  Suggestion { form: entry.form, kinds: entry.kinds, meaning: entry.meaning, fit, because, steps }
}

table fit_with(is_mutated: Bool, has_reason: Bool) -> Fit {
  true  | true  => :expected
  false | false => :plain
  true  | false => :unexplained
  false | true  => :mutation_missing
}

// Endings that differ only in their kinds look the same to a learner. So their readings are shown
// as one, if the triggers give them the same fit.
fn are_twins(lexicon: Lexicon, a: Reading, b: Reading, previous: Str?) -> Bool {
  if a == b { return true }
  a.entry == b.entry
    and a.mutation == b.mutation
    and look_alike(a.ending, b.ending)
    and trigger_reasons(lexicon, a, previous).is_empty()
      == trigger_reasons(lexicon, b, previous).is_empty()
}

fn look_alike(a: Ending?, b: Ending?) -> Bool {
  a?.name == b?.name and a?.remove == b?.remove and a?.add == b?.add
}

// Returns the reasons of `reading` and of its twins among `readings`, once each and nearest first.
// They share the best of their fits, so a mutation is only missing if each of them lacks it.
fn shared_reasons(
  lexicon: Lexicon,
  readings: [Reading],
  reading: Reading,
  context: Context,
) -> List<Reason> {
  var found = Set<Reason>()
  for twin in readings {
    if not are_twins(lexicon, twin, reading, context.previous) { continue }
    reasons = reasons_for(lexicon, twin, context)
    if reasons.is_empty() and reading.mutation is none { return [] }
    found.extend(reasons)
  }

  found.keys().sorted_by(reason => reason.between)
}

fn reasons_for(lexicon: Lexicon, reading: Reading, context: Context) -> List<Reason> {
  trigger_reasons(lexicon, reading, context.previous) + rule_reasons(lexicon, reading, context)
}

// A rule only finds a mutation missing if it's binding, and no trigger has a say in the reading.
fn rule_reasons(lexicon: Lexicon, reading: Reading, context: Context) -> List<Reason> {
  var calling = context.cues.filter(cue => lexicon.bears_on(cue.rule.call, reading))
  if reading.mutation is none and not calling.is_empty() {
    if not triggers_for(lexicon, reading, context.previous).is_empty() { return [] }
    calling.retain(cue => cue.is_binding)
  }

  calling.map(cue => {
    Cue { rule, source, between, .. } = cue
    Reason { word: source, between, mutation: rule.call.mutation, rule: rule.name }
  })
}

// Each trigger is one thing that the word before may be doing, so it's enough to agree with one.
// "Ei gardd" is fine, since "ei" may call for the aspirate mutation, which leaves a g alone.
fn trigger_reasons(lexicon: Lexicon, reading: Reading, previous: Str?) -> List<Reason> {
  word = previous else return []
  relevant = triggers_for(lexicon, reading, word)
  calling = relevant.filter(trigger => lexicon.bears_on(trigger.call, reading))
  if reading.mutation is none and calling.size < relevant.size { return [] }
  calling.map(trigger => Reason { word, between: 0, mutation: trigger.call.mutation })
}

fn triggers_for(lexicon: Lexicon, reading: Reading, previous: Str?) -> List<Trigger> {
  word = previous else return []
  lexicon.triggers_of(word).filter(trigger => reading.is_of_kind(trigger.call.kind))
}
