// Why removing an absent dancer changes nothing: the schedules line up, and so does each move.

part of model

pub proof fn removal_changes_nothing(
  cast: Cast,
  now: Piece,
  old_cast: Cast,
  earlier: Piece,
  dancer: Dancer,
) {
  require is_removal(cast, old_cast, dancer), now.enters_without(earlier, dancer)

  claim dance_alike(cast, now.schedule(), old_cast, earlier.schedule())

  (steps, old_steps) = (now.schedule(), earlier.schedule())

  prove every step in old_steps { lists_step(steps, step.timing.phrase, step.index) }
  prove every step in steps { lists_step(old_steps, step.timing.phrase, step.index) }
  prove every step in steps {
    every other in old_steps {
      if step.timing.phrase == other.timing.phrase and step.index == other.index {
        step.timing == other.timing and is_move_without(step.action, other.action, dancer)
      }
    }
  }

  same_steps_line_up(steps, old_steps)
  steps_ignore_removal(cast, steps, old_cast, old_steps, dancer)
  prove every count: Int {
    after_steps(cast, up_to(steps, count)) == after_steps(old_cast, up_to(old_steps, count))
  } by {
    rehearsal.up_to_is_prefix(steps, count)
    rehearsal.up_to_is_prefix(old_steps, count)
    steps_ignore_removal(cast, up_to(steps, count), old_cast, up_to(old_steps, count), dancer)
  }
}

// Whether the first cast is the second one, less a dancer who was absent.
pub spec fn is_removal(cast: Cast, old_cast: Cast, dancer: Dancer) -> Bool {
  old_cast.absent.has(dancer)
    and cast.dancers == old_cast.dancers.filter(other => other != dancer)
    and cast.absent == old_cast.absent.filter(other => other != dancer)
}

pub spec fn has_timings_of(steps: [TimedStep], wanted: [TimedStep]) -> Bool {
  every step in wanted {
    any other in steps { other.timing == step.timing and other.index == step.index }
  }
}

// There's only one way to put the same steps in order.
pub proof fn same_steps_line_up(steps: [TimedStep], old_steps: [TimedStep]) {
  require in_dance_order(steps), in_dance_order(old_steps)
  require has_timings_of(steps, old_steps), has_timings_of(old_steps, steps)

  claim are_timed_alike(steps, old_steps)

  if steps.last() is some(last) and old_steps.last() is some(old_last) {
    // Each list has the other's last step, and has nothing after its own.
    prove last.timing == old_last.timing and last.index == old_last.index
    same_steps_line_up(steps[..steps.size - 1], old_steps[..old_steps.size - 1])
  }
}

proof fn steps_ignore_removal(
  cast: Cast,
  steps: [TimedStep],
  old_cast: Cast,
  old_steps: [TimedStep],
  dancer: Dancer,
) {
  require is_removal(cast, old_cast, dancer), are_timed_alike(steps, old_steps)
  require every at, step in steps { is_move_without(step.action, old_steps[at].action, dancer) }

  claim after_steps(cast, steps) == after_steps(old_cast, old_steps)
  claim are_timed_alike(broken_steps(cast, steps), broken_steps(old_cast, old_steps))

  if steps.size > 0 {
    last = steps.size - 1
    steps_ignore_removal(cast, steps[..last], old_cast, old_steps[..last], dancer)
    if old_steps[last].action is :enter(dancers) {
      entrance_ignores_removal(cast, old_cast, after_steps(cast, steps[..last]), dancers, dancer)
    }
  }
}

proof fn entrance_ignores_removal(
  cast: Cast,
  old_cast: Cast,
  chains: [Chain],
  dancers: [Dancer],
  dancer: Dancer,
) {
  require is_removal(cast, old_cast, dancer)

  spec rest = dancers.filter(other => other != dancer)
  claim after_entrance(cast, chains, rest) == after_entrance(old_cast, chains, dancers)

  same_dancers_enter(cast, old_cast, dancers, dancer)
}

proof fn same_dancers_enter(cast: Cast, old_cast: Cast, dancers: [Dancer], dancer: Dancer) {
  require is_removal(cast, old_cast, dancer)

  claim others(dancers.filter(other => other != dancer), cast.absent)
    == others(dancers, old_cast.absent)

  if dancers.size > 0 {
    same_dancers_enter(cast, old_cast, dancers[..dancers.size - 1], dancer)
  }
}
