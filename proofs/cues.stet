// Lemmas about writing a cue sheet a count at a time.

part of cues

spec fn by_count(steps: [TimedStep]) -> List<List<TimedStep>> {
  steps.chunks_by(step => step.timing.count)
}

// The next run of a schedule has all of one count's steps.
proof fn next_count(steps: [TimedStep], done: Int) {
  require in_dance_order(steps), 0 <= done < steps.size

  spec runs = by_count(steps[done..])
  spec end = done + runs[0].size
  claim runs.size > 0 and done < end <= steps.size
  claim runs[0] == steps[done..end] and runs[1..] == by_count(steps[end..])
  claim every at in done..end { steps[at].timing.count == steps[done].timing.count }
  claim end == steps.size or steps[end - 1].timing.count < steps[end].timing.count
}

// Whether these cues are right on every count, in a piece of just these steps.
spec fn cover(cues: [Cue], cast: Cast, steps: [TimedStep], dancer: Dancer) -> Bool {
  are_in_order(cues, steps) and every count: Int { are_right_on(cues, cast, steps, dancer, count) }
}

// What's right on a count doesn't depend on the steps after it.
proof fn later_steps_are_ignored(
  cast: Cast,
  steps: [TimedStep],
  dancer: Dancer,
  done: Int,
  count: Int,
) {
  require 0 <= done <= steps.size, every at in done..steps.size { steps[at].timing.count > count }

  claim up_to(steps, count) == up_to(steps[..done], count)
  claim moves_for(cast, steps, dancer, count) == moves_for(cast, steps[..done], dancer, count)

  if done < steps.size {
    later_steps_are_ignored(cast, steps[..steps.size - 1], dancer, done, count)
  }
}

// There are no moves on a count after the last step.
proof fn nothing_moves_later(cast: Cast, steps: [TimedStep], dancer: Dancer, count: Int) {
  require every step in steps { step.timing.count < count }

  claim moves_for(cast, steps, dancer, count).is_empty()
}

// Cues that cover the steps before `done` are extended to cover the rest, which share a count.
proof fn count_is_covered(
  earlier: [Cue],
  cues: [Cue],
  cast: Cast,
  steps: [TimedStep],
  dancer: Dancer,
  done: Int,
) {
  require 0 <= done < steps.size

  spec timing = steps[done].timing
  spec actions = moves_for(cast, steps, dancer, timing.count)
  spec place = position_on(after_steps(cast, steps), dancer)

  require every at in 0..done { steps[at].timing.count < timing.count }
  require every at in done..steps.size { steps[at].timing.count == timing.count }
  require cover(earlier, cast, steps[..done], dancer)
  require if actions.is_empty() {
    cues == earlier and place == position_on(after_steps(cast, steps[..done]), dancer)
  } else {
    cues.last() is some(cue)
      and cues == earlier + [cue]
      and cue.timing == timing
      and cue.actions == actions
      and position_of(cue.place) == place
  }

  claim cover(cues, cast, steps, dancer)

  prove every cue in earlier { cue.timing.count < timing.count }
  prove every count: Int { are_right_on(cues, cast, steps, dancer, count) } by {
    if count < timing.count {
      later_steps_are_ignored(cast, steps, dancer, done, count)
    } else {
      prove up_to(steps, count) == steps and up_to(steps[..done], count) == steps[..done]
      if count > timing.count { nothing_moves_later(cast, steps, dancer, count) }
    }
  }
}

// Cues that cover the steps before a broken count make the whole sheet.
proof fn sheet_stops(cues: [Cue], cast: Cast, steps: [TimedStep], dancer: Dancer, done: Int) {
  require in_dance_order(steps), 0 <= done < steps.size, cover(cues, cast, steps[..done], dancer)
  require done == 0 or steps[done - 1].timing.count < steps[done].timing.count

  claim are_in_order(cues, steps)
  claim every cue in cues { cue.timing.count < steps[done].timing.count }
  claim every count: Int {
    if count < steps[done].timing.count { are_right_on(cues, cast, steps, dancer, count) }
  } by {
    if count < steps[done].timing.count {
      later_steps_are_ignored(cast, steps, dancer, done, count)
    }
  }
}
