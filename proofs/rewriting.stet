// Why a piece that's rewritten as some of its steps, with new moves, is scheduled as just those.

part of piece

pub proof fn rewritten_steps_are_scheduled(now: Piece, earlier: Piece, kept: [TimedStep]) {
  require now.is_rewrite_of(earlier, kept), in_dance_order(kept)
  require model.has_timings_of(earlier.schedule(), kept)

  claim model.are_same_moves(now.schedule(), kept)

  steps = now.schedule()
  prove every step in kept { move_at(kept, step.timing.phrase, step.index) == step.action } by {
    move_is_found(kept, step.timing.phrase, step.index)
  }

  prove every at in 0..now.phrases.size {
    now.phrases[..at].sum(phrase => phrase.length)
      == earlier.phrases[..at].sum(phrase => phrase.length)
  }

  moved = kept.map(step => renumbered(step, kept))
  prove every step in kept { now.has_step(renumbered(step, kept)) } by {
    step_moves_up(earlier.phrases[step.timing.phrase].steps, step.timing.phrase, kept, step.index)
  }

  prove every later in 0..kept.size {
    every sooner in 0..later { moved[sooner].comes_before(moved[later]) }
  } by {
    if kept[sooner].timing == kept[later].timing {
      indexes_keep_order(kept, kept[sooner].timing.phrase, kept[sooner].index, kept[later].index)
    }
  }

  prove every step in moved { lists_step(steps, step.timing.phrase, step.index) }
  prove every step in steps { lists_step(moved, step.timing.phrase, step.index) } by {
    kept_step_has_source(
      earlier.phrases[step.timing.phrase].steps,
      step.timing.phrase,
      kept,
      step.index,
    )
  }

  model.same_steps_line_up(steps, moved)
}

// How many of a phrase's steps before this index are kept.
spec fn kept_before(kept: [TimedStep], phrase: Int, index: Int) -> Int {
  claim 0 <= result <= max(index, 0)

  if index <= 0 { return 0 }
  kept_before(kept, phrase, index - 1) + Int(move_at(kept, phrase, index - 1) is not none)
}

spec fn renumbered(step: TimedStep, kept: [TimedStep]) -> TimedStep {
  TimedStep { ..step, index: kept_before(kept, step.timing.phrase, step.index) }
}

proof fn move_is_found(kept: [TimedStep], phrase: Int, index: Int) {
  claim (move_at(kept, phrase, index) is not none) == lists_step(kept, phrase, index)
  claim if move_at(kept, phrase, index) is some(move) {
    any step in kept {
      step.timing.phrase == phrase and step.index == index and step.action == move
    }
  }

  if kept.size > 0 { move_is_found(kept[..kept.size - 1], phrase, index) }
}

proof fn indexes_keep_order(kept: [TimedStep], phrase: Int, index: Int, later: Int) {
  require 0 <= index < later, move_at(kept, phrase, index) is not none

  claim kept_before(kept, phrase, index) < kept_before(kept, phrase, later)

  if index < later - 1 { indexes_keep_order(kept, phrase, index, later - 1) }
}

proof fn step_moves_up(written: [Step], phrase: Int, kept: [TimedStep], index: Int) {
  spec steps = rewritten_steps(written, phrase, kept)
  claim steps.size == kept_before(kept, phrase, written.size)
  claim if 0 <= index < written.size and move_at(kept, phrase, index) is some(action) {
    steps.get(kept_before(kept, phrase, index)) is some(step)
      and step.count == written[index].count
      and step.action == action
  }

  if written.size > 0 {
    step_moves_up(written[..written.size - 1], phrase, kept, index)
  }
}

proof fn kept_step_has_source(written: [Step], phrase: Int, kept: [TimedStep], index: Int) {
  require 0 <= index < rewritten_steps(written, phrase, kept).size

  claim any step in kept {
    step.timing.phrase == phrase and kept_before(kept, phrase, step.index) == index
  }

  earlier = written[..written.size - 1]
  if index < rewritten_steps(earlier, phrase, kept).size {
    kept_step_has_source(earlier, phrase, kept, index)
  } else {
    step_moves_up(earlier, phrase, kept, 0)
    move_is_found(kept, phrase, earlier.size)
  }
}
