// Personal cue sheets: the piece as one dancer needs to know it.

import ./cast { Cast, Dancer }
import ./group { Place }
import ./piece { TimedStep, Timing }
import ./rehearsal { Break }
import ./stage { Move, Stage }

// A count on which a step changes a dancer's place.
pub data Cue {
  timing: Timing,
  // The moves on that count which affect the dancer, in order.
  actions: List<Move>,
  // Where they leave the dancer.
  place: Place,
}

// A dancer is offstage until their first cue.
pub data CueSheet {
  dancer: Dancer,
  cues: List<Cue>,
  // The piece's first broken step, if it has one. The cues stop short of its count.
  stops_at: Break?,
}

pub Cue is Shown {
  fn text(self) -> Text {
    actions = @actions.map(action => "{action}").join("; ")
    "{@timing}: {actions}\n    {@place}"
  }
}

pub CueSheet is Shown {
  fn text(self) -> Text {
    var text = "Cues for {@dancer}"
    for cue in @cues { text.add("\n  {cue}") }
    if @stops_at is some(first) {
      text.add("\n  STOP at {first}")
    } else if @cues.is_empty() {
      text.add("\n  offstage throughout")
    }

    text
  }
}

pub fn sheet(cast: Cast, steps: [TimedStep], dancer: Dancer) -> CueSheet {
  var stage = Stage.new(cast), cues = List<Cue>()
  var place = stage.place(dancer)
  for together in steps.chunks_by(step => step.timing.count) {
    var actions = List<Move>()
    for step in together {
      if rehearsal.attempt(edit stage, step) is some(first) {
        return CueSheet { dancer, cues, stops_at: first }
      }

      next = stage.place(dancer)
      if next != place { actions.push(step.action) }
      place = next
    }

    if not actions.is_empty() {
      cues.push(Cue { timing: together[0].timing, actions, place })
    }
  }

  CueSheet { dancer, cues, stops_at: none }
}
