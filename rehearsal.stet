// Runs through a piece's steps with a cast, to see where they lead and which of them break.

import ./cast { Cast }
import ./piece { TimedStep }
import ./stage { Obstacle, Stage }

// A step that doesn't work, and why.
pub data Break { step: TimedStep, obstacle: Obstacle }

pub Break is Shown {
  fn text(self) -> Text { "{@step.timing}: {@step.action}, but {@obstacle}" }
}

// Makes a step, or else leaves the stage as it was and says why.
pub fn attempt(edit stage: Stage, step: TimedStep) -> Break? {
  stage.perform(step.action) catch obstacle { return Break { step, obstacle } }
  none
}

// The stage once every step up to and including this count has been made.
pub fn stage_at(cast: Cast, steps: [TimedStep], count: Int) -> Stage fails Break {
  claim if succeeds { result.cast == cast }

  var stage = Stage.new(cast)
  for step in steps {
    if step.timing.count > count { break }
    if attempt(edit stage, step) is some(broken) { fail broken }
  }

  stage
}

// Every step that breaks, if the dancers leave each of those out and carry on.
pub fn breaks(cast: Cast, steps: [TimedStep]) -> List<Break> {
  var stage = Stage.new(cast)
  steps.filter_map(step => attempt(edit stage, step))
}
