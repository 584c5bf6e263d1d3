// Steps of the proof that one suggestion stands for a reading and its twins.
part of ranking

// A learner would see no difference between the two. `are_twins` is the code for this.
spec fn are_twins_spec(lexicon: Lexicon, a: Reading, b: Reading, context: Context) -> Bool {
  look_of(lexicon, a, context.previous) == look_of(lexicon, b, context.previous)
}

// All that a learner sees of a reading, when only the triggers rank it.
spec data Look { entry: Entry, ending: (Text, Text, Text)?, mutation: Mutation?, fit: Fit }

spec fn look_of(lexicon: Lexicon, reading: Reading, previous: Previous) -> Look {
  opaque

  Look {
    entry: reading.entry,
    ending: if reading.ending is some(row) { (row.name, row.remove, row.add) } else { none },
    mutation: reading.mutation,
    fit: trigger_fit(lexicon, reading, previous),
  }
}

spec fn are_shared(
  reasons: [Reason],
  lexicon: Lexicon,
  readings: [Reading],
  reading: Reading,
  context: Context,
) -> Bool {
  every reason: Reason {
    reasons.has(reason)
      == (not has_plain_twin(lexicon, readings, reading, context) and any twin in readings {
        are_twins_spec(lexicon, twin, reading, context)
          and is_reason(reason, lexicon, twin, context)
      })
  }
}

spec fn has_plain_twin(
  lexicon: Lexicon,
  readings: [Reading],
  reading: Reading,
  context: Context,
) -> Bool {
  any twin in readings {
    are_twins_spec(lexicon, twin, reading, context) and fit_of(lexicon, twin, context) is :plain
  }
}

proof fn shows_twins(
  shown: Suggestion,
  lexicon: Lexicon,
  a: Reading,
  b: Reading,
  context: Context,
) {
  require shows_reading(shown, b)
  claim are_twins_spec(lexicon, a, b, context)
    == (shows_reading(shown, a)
      and trigger_fit(lexicon, a, context.previous) == trigger_fit(lexicon, b, context.previous))
}

proof fn keeps_trigger_fit(
  shown: Suggestion,
  lexicon: Lexicon,
  readings: [Reading],
  reading: Reading,
  context: Context,
) {
  require readings.has(reading) and are_shared(shown.because, lexicon, readings, reading, context)
  require shown.fit == fit_with(reading.mutation is not none, not shown.because.is_empty())
  claim fit_without_rules(shown) == trigger_fit(lexicon, reading, context.previous)

  fit_follows_reasons(lexicon, reading, context)
}

proof fn has_best_fit(
  shown: Suggestion,
  lexicon: Lexicon,
  readings: [Reading],
  reading: Reading,
  word: Str,
  context: Context,
) {
  require readings.has(reading) and are_shared(shown.because, lexicon, readings, reading, context)
  require are_in_order(shown.because)
  require shown.fit == fit_with(reading.mutation is not none, not shown.because.is_empty())
  require every each: Reading {
    stands_for(shown, lexicon, word, context.previous, each)
      == (readings.has(each) and are_twins_spec(lexicon, each, reading, context))
  }

  claim is_ranked(shown, lexicon, word, context)

  prove every twin in readings {
    if are_twins_spec(lexicon, twin, reading, context) {
      fit_of(lexicon, twin, context) == fit_with(reading.mutation is not none, any reason: Reason {
        is_reason(reason, lexicon, twin, context)
      })
    }
  } by {
    fit_follows_reasons(lexicon, twin, context)
  }

  prove if shown.because.size > 0 { shown.because.has(shown.because[0]) }

  prove every twin in readings {
    if are_twins_spec(lexicon, twin, reading, context) {
      Int(shown.fit) <= Int(fit_of(lexicon, twin, context))
    }
  }
}

proof fn fit_follows_reasons(lexicon: Lexicon, reading: Reading, context: Context) {
  claim trigger_fit(lexicon, reading, context.previous)
    == fit_with(reading.mutation is not none, any reason: Reason {
      reason.rule is none and is_reason(reason, lexicon, reading, context)
    })

  claim fit_of(lexicon, reading, context)
    == fit_with(reading.mutation is not none, any reason: Reason {
      is_reason(reason, lexicon, reading, context)
    })

  prove every cue in context.cues {
    if counts(cue, lexicon, reading, context.previous) {
      is_reason(
        Reason {
          word: cue.source,
          between: cue.between,
          mutation: cue.rule.call.mutation,
          rule: cue.rule.name,
        },
        lexicon,
        reading,
        context,
      )
    }
  }

  if trigger_fit(lexicon, reading, context.previous) is :expected | :mutation_missing {
    prove every word in context.previous.spellings {
      every trigger: Trigger {
        if lexicon.has_trigger(plain(word), trigger)
            and asks_for_spec(lexicon, trigger.call, reading) {
          is_reason(
            Reason { word, between: 0, mutation: trigger.call.mutation },
            lexicon,
            reading,
            context,
          )
        }
      }
    }
  }
}
