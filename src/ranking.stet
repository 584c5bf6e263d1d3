// Puts a word's readings in order, by how well each fits the words before it.
import ./calls { asks_for, asks_for_spec, can_inflect, can_mutate, would_mutate_spec }
import ./context { Context, Cue, Previous, cites, is_in_tables, is_in_text }
import ./explaining { explain, has_steps_for }
import ./explanation { reproduces }
import ./lexicon { Lexicon }
import ./passage { Passage }
import ./places { Place, has_phrase }
import ./protocol { Fit, Reason, Suggestion }
import ./rows { Call, Ending, Entry, Mutation, Reading, Trigger }
import ./spelling { plain }

part lemmas/ranking

// `list` has every reading of `word` once and no others, each with its explanation, its fit and its
// reasons.
pub spec fn are_readings(
  list: [Suggestion],
  lexicon: Lexicon,
  word: Str,
  context: Context,
) -> Bool {
  opaque

  explains = every shown in list { reproduces(shown.form, shown.steps, word) }

  // Which readings there are doesn't depend on the words before, and how many suggestions they
  // make doesn't depend on the rules of grammar.
  has_all = every reading: Reading {
    if lexicon.allows(reading, plain(word)) {
      list.count(shown => stands_for(shown, lexicon, word, context.previous, reading)) == 1
    }
  }

  explains
    and has_all
    and every shown in list { is_ranked(shown, lexicon, word, context) }
    and every shown in list { list.count(each => each == shown) == 1 }
    and every at in 1..list.size { may_precede(list[at - 1], list[at]) }
}

// `shown` looks like this reading of `word`, and has its fit if the rules of grammar are left out.
spec fn stands_for(
  shown: Suggestion,
  lexicon: Lexicon,
  word: Str,
  previous: Previous,
  reading: Reading,
) -> Bool {
  opaque

  lexicon.allows(reading, plain(word))
    and shows_reading(shown, reading)
    and fit_without_rules(shown) == trigger_fit(lexicon, reading, previous)
}

spec fn fit_without_rules(shown: Suggestion) -> Fit {
  if any reason in shown.because { reason.rule is none } { return shown.fit }
  if shown.fit is :expected | :unexplained { :unexplained } else { :plain }
}

// `shown` has the best fit of the readings that it stands for, of which there's usually just one,
// and the reasons of those that have that fit.
spec fn is_ranked(shown: Suggestion, lexicon: Lexicon, word: Str, context: Context) -> Bool {
  opaque

  has_fit = any reading: Reading {
    stands_for(shown, lexicon, word, context.previous, reading)
      and fit_of(lexicon, reading, context) == shown.fit
  }

  is_best = every reading: Reading {
    if stands_for(shown, lexicon, word, context.previous, reading) {
      Int(shown.fit) <= Int(fit_of(lexicon, reading, context))
    }
  }

  has_reasons = every reason: Reason {
    shown.because.has(reason) == any reading: Reading {
      stands_for(shown, lexicon, word, context.previous, reading)
        and fit_of(lexicon, reading, context) == shown.fit
        and is_reason(reason, lexicon, reading, context)
    }
  }

  has_fit
    and is_best
    and has_reasons
    and shown.because.is_empty() == (shown.fit is :plain | :unexplained)
    and are_in_order(shown.because)
}

// The nearest come first, and none is given twice.
spec fn are_in_order(reasons: [Reason]) -> Bool {
  opaque

  every at in 1..reasons.size { reasons[at - 1].between <= reasons[at].between }
    and every reason in reasons { reasons.count(each => each == reason) == 1 }
}

// The best fit comes first, and among those that fit equally well, the shortest explanation.
spec fn may_precede(a: Suggestion, b: Suggestion) -> Bool {
  Int(a.fit) < Int(b.fit) or (a.fit == b.fit and a.steps.size <= b.steps.size)
}

// This is README.md's table of fits. The rules of grammar can change just two of them.
spec fn fit_of(lexicon: Lexicon, reading: Reading, context: Context) -> Fit {
  opaque

  has_rule = any cue in context.cues { counts(cue, lexicon, reading, context.previous) }
  match trigger_fit(lexicon, reading, context.previous) {
    :unexplained if has_rule => :expected
    :plain if has_rule => :mutation_missing
    fit => fit
  }
}

// The cue calls for the reading's mutation, or makes one missing from a reading that has none, and
// that no trigger or listed phrase has a say in.
spec fn counts(cue: Cue, lexicon: Lexicon, reading: Reading, previous: Previous) -> Bool {
  opaque

  has_trigger = any trigger: Trigger { concerns(lexicon, trigger, reading, previous) }
  can_be_missing = cue.is_binding and not has_trigger and not previous.shares_phrase
  asks_for_spec(lexicon, cue.rule.call, reading)
    and (reading.mutation is not none or can_be_missing)
}

spec fn is_reason(reason: Reason, lexicon: Lexicon, reading: Reading, context: Context) -> Bool {
  opaque

  is_trigger_reason(reason, lexicon, reading, context.previous) or any cue in context.cues {
    counts(cue, lexicon, reading, context.previous) and cites(reason, cue)
  }
}

spec fn is_trigger_reason(
  reason: Reason,
  lexicon: Lexicon,
  reading: Reading,
  previous: Previous,
) -> Bool {
  opaque

  previous.spellings.has(reason.word)
    and trigger_fit(lexicon, reading, previous) is :expected | :mutation_missing
    and cites_trigger(reason, lexicon, reading)
}

spec fn cites_trigger(reason: Reason, lexicon: Lexicon, reading: Reading) -> Bool {
  reason.between == 0 and reason.rule is none and any trigger: Trigger {
    lexicon.has_trigger(plain(reason.word), trigger)
      and trigger.call.mutation == reason.mutation
      and asks_for_spec(lexicon, trigger.call, reading)
  }
}

// The fit that the triggers of the word before would give if there were no rules of grammar. No
// mutation is missing if a listed phrase has both words, or if one of the triggers would change
// nothing.
spec fn trigger_fit(lexicon: Lexicon, reading: Reading, previous: Previous) -> Fit {
  opaque

  if reading.mutation is some(mutation) {
    is_called_for = any trigger: Trigger {
      concerns(lexicon, trigger, reading, previous)
        and trigger.call.mutation == mutation.name
        and would_mutate_spec(lexicon, trigger.call, reading)
    }

    return if is_called_for { :expected } else { :unexplained }
  }

  has_trigger = any trigger: Trigger { concerns(lexicon, trigger, reading, previous) }
  is_excused = previous.shares_phrase or any trigger: Trigger {
    concerns(lexicon, trigger, reading, previous)
      and not would_mutate_spec(lexicon, trigger.call, reading)
  }

  if has_trigger and not is_excused { :mutation_missing } else { :plain }
}

// The word before has this trigger in one of its spellings, and it's for the reading's kind.
spec fn concerns(lexicon: Lexicon, trigger: Trigger, reading: Reading, previous: Previous) -> Bool {
  any word in previous.spellings { is_trigger_for(lexicon, trigger, reading, word) }
}

spec fn is_trigger_for(lexicon: Lexicon, trigger: Trigger, reading: Reading, word: Str) -> Bool {
  if not lexicon.has_trigger(plain(word), trigger) { return false }
  kind = trigger.call.kind else return true
  reading.kinds().has(kind)
}

// Whatever the ranking, no reason in a reply for the word at `at` is made up.
pub proof fn reasons_are_true(
  list: [Suggestion],
  lexicon: Lexicon,
  word: Str,
  passage: Passage,
  at: Int,
  context: Context,
) {
  require are_readings(list, lexicon, word, context) and context.is_of(lexicon, passage, at)
  claim every shown in list {
    shown.because.is_empty() == (shown.fit is :plain | :unexplained)
  }

  claim every shown in list {
    every reason in shown.because {
      is_in_text(reason, passage, at) and is_in_tables(reason, lexicon)
    }
  }

  prove every shown in list { is_ranked(shown, lexicon, word, context) }
  prove every cue in context.cues {
    every reason: Reason {
      if cites(reason, cue) { is_in_text(reason, passage, at) }
    }
  }

  prove every reason: Reason {
    every reading: Reading {
      if is_reason(reason, lexicon, reading, context) {
        is_in_text(reason, passage, at) and is_in_tables(reason, lexicon)
      }
    }
  }
}

// A learner is only told that a mutation is missing if the tables offer a way to put it right.
pub proof fn missing_mutation_can_be_supplied(
  lexicon: Lexicon,
  reading: Reading,
  context: Context,
) {
  require fit_of(lexicon, reading, context) is :mutation_missing
  claim reading.mutation is none
  claim context.previous.spellings.size > 0 or any cue in context.cues { cue.is_binding }
  claim any mutation: Mutation {
    can_mutate(lexicon, reading, mutation)
      and fit_of(lexicon, Reading { ..reading, mutation }, context) is :expected
  }

  prove every mutation: Mutation {
    if can_mutate(lexicon, reading, mutation) and any trigger: Trigger {
      concerns(lexicon, trigger, reading, context.previous)
        and trigger.call.mutation == mutation.name
        and would_mutate_spec(lexicon, trigger.call, reading)
    } {
      fit_of(lexicon, Reading { ..reading, mutation }, context) is :expected
    }
  }

  prove every mutation: Mutation {
    if can_mutate(lexicon, reading, mutation) and any cue in context.cues {
      asks_for_spec(lexicon, cue.rule.call, reading) and cue.rule.call.mutation == mutation.name
    } {
      fit_of(lexicon, Reading { ..reading, mutation }, context) is :expected
    }
  }

  prove every call: Call {
    if would_mutate_spec(lexicon, call, reading) {
      any mutation: Mutation {
        can_mutate(lexicon, reading, mutation) and mutation.name == call.mutation
      }
    }
  }
}

// What the tutors have listed is correct Welsh. So after a phrase's first word, no mutation is
// missing from a word, from its other spellings or from another phrase that begins with it.
pub proof fn listed_phrase_is_not_faulted(
  list: [Suggestion],
  lexicon: Lexicon,
  word: Str,
  passage: Passage,
  at: Int,
  context: Context,
  place: Place,
) {
  require are_readings(list, lexicon, word, context) and context.is_of(lexicon, passage, at)
  require has_phrase(lexicon, passage, place) and place.first < at <= place.last
  claim every shown in list { shown.fit is not :mutation_missing }

  prove every reading: Reading { fit_of(lexicon, reading, context) is not :mutation_missing }
}

pub fn suggestions(lexicon: Lexicon, word: Str, context: Context) -> List<Suggestion> {
  claim are_readings(result, lexicon, word, context)

  readings = lexicon.trace(word)
  var list = List<Suggestion>()
  for at, reading in readings {
    invariant every shown in list {
      list.count(each => each == shown) == 1
        and reproduces(shown.form, shown.steps, word)
        and is_ranked(shown, lexicon, word, context)
    }

    invariant every each in readings {
      list.count(shown => stands_for(shown, lexicon, word, context.previous, each))
        == Int(any other in readings[..at] { are_twins_spec(lexicon, other, each, context) })
    }

    if readings[..at].any(other => are_twins(lexicon, other, reading, context)) { continue }
    list.push(suggestion(lexicon, readings, reading, word, context))
  }

  spec unsorted = list
  list.sort_by(each => (Int(each.fit), each.steps.size))
  prove every shown in list { unsorted.has(shown) }
  prove every reading in readings {
    list.count(shown => stands_for(shown, lexicon, word, context.previous, reading)) == 1
  }

  list
}

// The suggestion has the reading's entry, and the steps for its ending and its mutation.
spec fn shows_reading(shown: Suggestion, reading: Reading) -> Bool {
  entry = reading.entry
  shown.form == entry.form
    and shown.kinds == entry.kinds
    and shown.meaning == entry.meaning
    and has_steps_for(shown.steps, reading)
}

// Makes the one suggestion for `reading` and its twins.
fn suggestion(
  lexicon: Lexicon,
  readings: [Reading],
  reading: Reading,
  word: Str,
  context: Context,
) -> Suggestion {
  proved require readings.has(reading)
  proved require every each: Reading { readings.has(each) == lexicon.allows(each, plain(word)) }
  claim reproduces(result.form, result.steps, word)
  claim every each: Reading {
    stands_for(result, lexicon, word, context.previous, each)
      == (readings.has(each) and are_twins_spec(lexicon, each, reading, context))
  }

  claim is_ranked(result, lexicon, word, context)

  entry = reading.entry
  because = shared_reasons(lexicon, readings, reading, context)
  fit = fit_with(reading.mutation is not none, not because.is_empty())
  steps = explain(lexicon, reading, word).steps
  shown = Suggestion {
    form: entry.form,
    kinds: entry.kinds,
    meaning: entry.meaning,
    fit,
    because,
    steps,
  }

  proof keeps_trigger_fit(shown, lexicon, readings, reading, context)
  prove every each: Reading {
    stands_for(shown, lexicon, word, context.previous, each)
      == (readings.has(each) and are_twins_spec(lexicon, each, reading, context))
  } by {
    shows_twins(shown, lexicon, each, reading, context)
  }

  proof has_best_fit(shown, lexicon, readings, reading, word, context)
  shown
}

table fit_with(is_mutated: Bool, has_reason: Bool) -> Fit {
  true  | true  => :expected
  false | false => :plain
  true  | false => :unexplained
  false | true  => :mutation_missing
}

// Endings that differ only in their kinds look the same to a learner. So their readings are shown
// as one, if the triggers give them the same fit.
fn are_twins(lexicon: Lexicon, a: Reading, b: Reading, context: Context) -> Bool {
  proved require can_inflect(lexicon, a) and can_inflect(lexicon, b)
  claim result == are_twins_spec(lexicon, a, b, context)

  if a == b { return true }
  a.entry == b.entry
    and a.mutation == b.mutation
    and endings_look_the_same(a.ending, b.ending)
    and trigger_reasons(lexicon, a, context.previous).is_empty()
      == trigger_reasons(lexicon, b, context.previous).is_empty()
}

fn endings_look_the_same(a: Ending?, b: Ending?) -> Bool {
  a?.name == b?.name and a?.remove == b?.remove and a?.add == b?.add
}

// Returns the reasons of `reading` and of its twins among `readings`, once each and nearest first.
// They share the best of their fits, so a mutation is only missing if each of them lacks it.
fn shared_reasons(
  lexicon: Lexicon,
  readings: [Reading],
  reading: Reading,
  context: Context,
) -> List<Reason> {
  proved require readings.has(reading) and every each in readings { can_inflect(lexicon, each) }
  claim are_shared(result, lexicon, readings, reading, context) and are_in_order(result)

  var found = Set<Reason>()
  for at, twin in readings {
    invariant not has_plain_twin(lexicon, readings[..at], reading, context)
    invariant every reason: Reason {
      found.has(reason) == any each in readings[..at] {
        are_twins_spec(lexicon, each, reading, context)
          and is_reason(reason, lexicon, each, context)
      }
    }

    if not are_twins(lexicon, twin, reading, context) { continue }
    reasons = reasons_for(lexicon, twin, context)
    if reasons.is_empty() and twin.mutation is none { return [] }
    found.extend(reasons)
  }

  nearest_first(found)
}

fn nearest_first(reasons: Set<Reason>) -> List<Reason> {
  claim are_in_order(result) and every reason: Reason { result.has(reason) == reasons.has(reason) }

  reasons.keys().sorted_by(reason => reason.between)
}

fn reasons_for(lexicon: Lexicon, reading: Reading, context: Context) -> List<Reason> {
  proved require can_inflect(lexicon, reading)
  claim every reason: Reason {
    result.has(reason) == is_reason(reason, lexicon, reading, context)
  }

  claim fit_of(lexicon, reading, context)
    == fit_with(reading.mutation is not none, not result.is_empty())

  trigger_reasons(lexicon, reading, context.previous) + rule_reasons(lexicon, reading, context)
}

// A rule only finds a mutation missing if it's binding, and no phrase or trigger has a say.
fn rule_reasons(lexicon: Lexicon, reading: Reading, context: Context) -> List<Reason> {
  proved require can_inflect(lexicon, reading)
  claim result.is_empty()
    == not any cue in context.cues { counts(cue, lexicon, reading, context.previous) }
  claim every reason: Reason {
    result.has(reason) == any cue in context.cues {
      counts(cue, lexicon, reading, context.previous) and cites(reason, cue)
    }
  }

  var calling = context.cues.filter(cue => asks_for(lexicon, cue.rule.call, reading))
  if reading.mutation is none and not calling.is_empty() {
    Previous { spellings, shares_phrase } = context.previous
    if shares_phrase or spellings.any(word => not triggers_for(lexicon, reading, word).is_empty()) {
      return []
    }

    calling.retain(cue => cue.is_binding)
  }

  calling.map(cue => {
    Cue { rule, source, between, .. } = cue
    Reason { word: source, between, mutation: rule.call.mutation, rule: rule.name }
  })
}

// Each trigger is one thing that the word before may be doing, so it's enough to agree with one.
// "Ei gardd" is fine, since "ei" may call for the aspirate mutation, which leaves a g alone.
fn trigger_reasons(lexicon: Lexicon, reading: Reading, previous: Previous) -> List<Reason> {
  proved require can_inflect(lexicon, reading)
  claim trigger_fit(lexicon, reading, previous)
    == fit_with(reading.mutation is not none, not result.is_empty())
  claim every reason: Reason {
    result.has(reason) == is_trigger_reason(reason, lexicon, reading, previous)
  }

  if reading.mutation is none and previous.shares_phrase { return [] }
  var reasons = List<Reason>()
  for done, word in previous.spellings {
    invariant if reading.mutation is none {
      every each in previous.spellings[..done] {
        every trigger: Trigger {
          if is_trigger_for(lexicon, trigger, reading, each) {
            asks_for_spec(lexicon, trigger.call, reading)
          }
        }
      }
    }

    invariant reasons.is_empty() == every each in previous.spellings[..done] {
      every trigger: Trigger {
        if is_trigger_for(lexicon, trigger, reading, each) {
          not asks_for_spec(lexicon, trigger.call, reading)
        }
      }
    }

    invariant every reason: Reason {
      reasons.has(reason)
        == (previous.spellings[..done].has(reason.word) and cites_trigger(reason, lexicon, reading))
    }

    relevant = triggers_for(lexicon, reading, word)
    calling = relevant.filter(trigger => asks_for(lexicon, trigger.call, reading))
    if reading.mutation is none and calling.size < relevant.size { return [] }
    reasons.append(calling.map(trigger => Reason {
      word,
      between: 0,
      mutation: trigger.call.mutation,
    }))
  }

  reasons
}

fn triggers_for(lexicon: Lexicon, reading: Reading, word: Str) -> List<Trigger> {
  claim every trigger: Trigger {
    result.has(trigger) == is_trigger_for(lexicon, trigger, reading, word)
  }

  lexicon.triggers_of(word).filter(trigger => reading.is_of_kind(trigger.call.kind))
}
