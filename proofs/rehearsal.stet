// Lemmas about running through a schedule.

part of rehearsal

// In a schedule, the steps up to a count come before all the others.
pub proof fn up_to_is_prefix(steps: [TimedStep], count: Int) {
  require in_dance_order(steps)

  spec made = up_to(steps, count).size
  claim up_to(steps, count) == steps[..made]
  claim every at, step in steps { (at < made) == (step.timing.count <= count) }

  made_steps = steps.find_where(step => step.timing.count > count) else steps.size
  filter_all(steps[..made_steps], step => step.timing.count <= count)
  filter_none(steps[made_steps..], step => step.timing.count <= count)
}

// Once a step has broken, later steps don't change which was the first.
pub proof fn first_break_stays(cast: Cast, steps: [TimedStep], done: Int) {
  require 0 <= done <= steps.size, not broken_steps(cast, steps[..done]).is_empty()

  claim broken_steps(cast, steps).first() == broken_steps(cast, steps[..done]).first()

  if done < steps.size { first_break_stays(cast, steps[..steps.size - 1], done) }
}

// If the first steps all work, whatever breaks is among the rest.
proof fn later_breaks_are_later_steps(cast: Cast, steps: [TimedStep], done: Int) {
  require 0 <= done <= steps.size, broken_steps(cast, steps[..done]).is_empty()

  claim every broken in broken_steps(cast, steps) { steps[done..].has(broken) }

  if done < steps.size {
    later_breaks_are_later_steps(cast, steps[..steps.size - 1], done)
  }
}

// The steps up to a count all work, if it comes before the first break.
pub proof fn earlier_steps_work(cast: Cast, steps: [TimedStep], count: Int) {
  require in_dance_order(steps)
  require if broken_steps(cast, steps).first() is some(first) { count < first.timing.count }

  claim broken_steps(cast, up_to(steps, count)).is_empty()

  made = up_to(steps, count).size
  up_to_is_prefix(steps, count)
  if not broken_steps(cast, steps[..made]).is_empty() {
    first_break_stays(cast, steps, made)
    later_breaks_are_later_steps(cast, steps[..made], 0)
  }
}

pub proof fn up_to_twice(steps: [TimedStep], later: Int, count: Int) {
  require count <= later

  claim up_to(up_to(steps, later), count) == up_to(steps, count)

  if steps.size > 0 { up_to_twice(steps[..steps.size - 1], later, count) }
}
