// Why removing an absent dancer changes nothing with close ranks off: the schedules line up, and so
// does each move.

part of model

pub proof fn removal_changes_nothing(
  cast: Cast,
  now: Piece,
  old_cast: Cast,
  earlier: Piece,
  dancer: Dancer,
) {
  spec steps = now.schedule()
  spec old_steps = earlier.schedule()

  require is_removal(cast, old_cast, dancer), now.enters_without(earlier, dancer)
  require broken_steps(old_cast, old_steps).is_empty()

  claim broken_steps(cast, steps).is_empty()
  claim every count: Int {
    after_steps(cast, up_to(steps, count)) == after_steps(old_cast, up_to(old_steps, count))
  }

  prove every step in old_steps { lists_step(steps, step.timing.phrase, step.index) }
  prove every step in steps { lists_step(old_steps, step.timing.phrase, step.index) }
  prove every step in steps {
    every other in old_steps {
      if step.timing.phrase == other.timing.phrase and step.index == other.index {
        step.timing == other.timing and is_move_without(step.action, other.action, dancer)
      }
    }
  }

  same_steps_line_up(steps, old_steps)
  steps_ignore_removal(cast, steps, old_cast, old_steps, dancer)
  prove every count: Int {
    after_steps(cast, up_to(steps, count)) == after_steps(old_cast, up_to(old_steps, count))
  } by {
    rehearsal.up_to_is_prefix(steps, count)
    rehearsal.up_to_is_prefix(old_steps, count)
    steps_ignore_removal(cast, up_to(steps, count), old_cast, up_to(old_steps, count), dancer)
  }
}

proof fn steps_ignore_removal(
  cast: Cast,
  steps: [TimedStep],
  old_cast: Cast,
  old_steps: [TimedStep],
  dancer: Dancer,
) {
  require is_removal(cast, old_cast, dancer), are_timed_alike(steps, old_steps)
  require every at, step in steps { is_move_without(step.action, old_steps[at].action, dancer) }

  claim after_steps(cast, steps) == after_steps(old_cast, old_steps)
  claim if broken_steps(old_cast, old_steps).is_empty() { broken_steps(cast, steps).is_empty() }

  if steps.size > 0 {
    last = steps.size - 1
    steps_ignore_removal(cast, steps[..last], old_cast, old_steps[..last], dancer)
    if old_steps[last].action is :enter(dancers) {
      entrance_ignores_removal(cast, old_cast, after_steps(cast, steps[..last]), dancers, dancer)
    }
  }
}

proof fn entrance_ignores_removal(
  cast: Cast,
  old_cast: Cast,
  chains: [Chain],
  dancers: [Dancer],
  dancer: Dancer,
) {
  require is_removal(cast, old_cast, dancer)

  spec rest = dancers.filter(other => other != dancer)
  claim after_entrance(cast, chains, rest) == after_entrance(old_cast, chains, dancers)

  same_dancers_enter(cast, old_cast, dancers, dancer)
}

proof fn same_dancers_enter(cast: Cast, old_cast: Cast, dancers: [Dancer], dancer: Dancer) {
  require is_removal(cast, old_cast, dancer)

  claim those_present(dancers.filter(other => other != dancer), cast.absent)
    == those_present(dancers, old_cast.absent)

  if dancers.size > 0 {
    same_dancers_enter(cast, old_cast, dancers[..dancers.size - 1], dancer)
  }
}
