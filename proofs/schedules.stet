// When two schedules line up, step for step.

part of model

// Whether these are the same written steps in the same order, whatever their moves.
pub spec fn are_timed_alike(steps: [TimedStep], other_steps: [TimedStep]) -> Bool {
  steps.size == other_steps.size and every at, step in steps {
    step.timing == other_steps[at].timing and step.index == other_steps[at].index
  }
}

// Whether these are the same moves on the same counts, wherever their phrases list them.
pub spec fn are_same_moves(steps: [TimedStep], other_steps: [TimedStep]) -> Bool {
  steps.size == other_steps.size and every at, step in steps {
    step.timing == other_steps[at].timing and step.action == other_steps[at].action
  }
}

// Whether each of the wanted steps is among these, whatever its move.
pub spec fn has_timings_of(steps: [TimedStep], wanted: [TimedStep]) -> Bool {
  every step in wanted {
    any other in steps { other.timing == step.timing and other.index == step.index }
  }
}

// There's only one way to put the same steps in order.
pub proof fn same_steps_line_up(steps: [TimedStep], other_steps: [TimedStep]) {
  require in_dance_order(steps), in_dance_order(other_steps)
  require has_timings_of(steps, other_steps), has_timings_of(other_steps, steps)

  claim are_timed_alike(steps, other_steps)

  if steps.last() is some(last) and other_steps.last() is some(other_last) {
    // Each list has the other's last step, and has nothing after its own.
    prove last.timing == other_last.timing and last.index == other_last.index
    same_steps_line_up(steps[..steps.size - 1], other_steps[..other_steps.size - 1])
  }
}
