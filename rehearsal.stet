// Runs through a piece's steps with a cast, to see where they lead and which of them break.

part proofs/rehearsal

import ./cast { Cast }
import ./model { after_steps, broken_steps, up_to }
import ./piece { TimedStep, in_dance_order }
import ./stage { Obstacle, Stage }

// A step that doesn't work, and why.
pub data Break { step: TimedStep, obstacle: Obstacle }

pub Break is Shown {
  fn text(self) -> Text { "{@step.timing}: {@step.action}, but {@obstacle}" }
}

// Whether the reason is true of the stage that the earlier steps lead to.
pub spec fn Break.has_true_reason(self, cast: Cast, steps: [TimedStep]) -> Bool {
  any at in 0..steps.size {
    steps[at] == @step
      and model.is_reason(cast, after_steps(cast, steps[..at]), @step.action, @obstacle)
  }
}

// Whether a count comes before this break, if there is one.
pub spec fn is_before(count: Int, first_break: Break?) -> Bool {
  if first_break is some(first) { count < first.step.timing.count } else { true }
}

// Whether all of these steps worked, and led to this stage.
pub spec fn has_danced(stage: Stage, cast: Cast, steps: [TimedStep]) -> Bool {
  stage.cast == cast
    and stage.chains() == after_steps(cast, steps)
    and broken_steps(cast, steps).is_empty()
}

// Makes a step, or else leaves the stage as it was and says why.
pub fn attempt(edit stage: Stage, step: TimedStep) -> Break? {
  spec expected = model.after_move(old stage.cast, (old stage).chains(), step.action)

  claim stage.cast == old stage.cast
  claim stage.chains() == (expected else (old stage).chains())
  claim (result is none) == (expected is not none)
  claim if result is some(broken) {
    broken.step == step
      and model.is_reason(stage.cast, stage.chains(), step.action, broken.obstacle)
  }

  stage.perform(step.action) catch obstacle { return Break { step, obstacle } }
  none
}

// The stage once every step up to and including this count has been made.
pub fn stage_at(cast: Cast, steps: [TimedStep], count: Int) -> Stage fails Break {
  proved require in_dance_order(steps)

  claim if succeeds { has_danced(result, cast, up_to(steps, count)) }
  claim succeeds
    == (broken_steps(cast, steps).first() is none
      or count < broken_steps(cast, steps)[0].timing.count)
  claim if fails first { first.step == broken_steps(cast, steps).first() }
  claim if fails first { first.has_true_reason(cast, steps) }

  var stage = Stage.new(cast)
  spec var done = 0
  for at, step in steps {
    invariant done == at and has_danced(stage, cast, steps[..at])

    if step.timing.count > count { break }
    if attempt(edit stage, step) is some(broken) {
      proof first_break_stays(cast, steps, at + 1)
      fail broken
    }

    spec done += 1
  }

  proof {
    up_to_is_prefix(steps, count)
    later_breaks_are_later_steps(cast, steps, done)
  }

  stage
}

// Every step that breaks, if the dancers leave each of those out and carry on.
pub fn breaks(cast: Cast, steps: [TimedStep]) -> List<Break> {
  claim result.map(broken => broken.step) == broken_steps(cast, steps)
  claim every broken in result { broken.has_true_reason(cast, steps) }

  var stage = Stage.new(cast), found = List<Break>()
  for at, step in steps {
    invariant stage.cast == cast and stage.chains() == after_steps(cast, steps[..at])

    // The breaks so far are the model's.
    invariant found.map(broken => broken.step) == broken_steps(cast, steps[..at])

    if attempt(edit stage, step) is some(broken) { found.push(broken) }
  }

  found
}
