// Personal cue sheets: the piece as one dancer needs to know it.

part proofs/cues

import ./cast { Cast, Dancer }
import ./group { Place }
import ./model { after_steps, broken_steps, moves_for, position_of, position_on, up_to }
import ./names { printed }
import ./piece { Span, TimedStep, Timing, in_dance_order }
import ./rehearsal { Break, is_before }
import ./stage { Move, Stage }

// A count on which a step changes a dancer's place.
pub data Cue {
  timing: Timing,
  // The moves on that count which affect the dancer, in order.
  actions: List<Move>,
  // Where they leave the dancer.
  place: Place,
}

// A dancer is offstage until their first cue.
pub data CueSheet {
  dancer: Dancer,
  cues: List<Cue>,
  // The piece's first broken step, if it has one. The cues stop short of its count.
  stops_at: Break?,
}

// The part of a dancer's sheet that falls in one phrase. Until its first cue, they're at its start,
// or offstage if it has none.
pub data PhraseCueSheet {
  dancer: Dancer,
  // The index of the phrase, from 0.
  phrase: Size,
  phrase_name: Text,
  // Where the earlier phrases leave the dancer, unless that's offstage or one of them breaks.
  start: Place?,
  cues: List<Cue>,
  // The piece's first broken step, unless it comes after the phrase.
  stops_at: Break?,
  // Whether the sheet says "offstage throughout". A dancer who just keeps their place on stage has
  // no cues either. It's false if the sheet stops.
  sits_out: Bool,
}

pub Cue is Shown {
  fn text(self) -> Text {
    actions = @actions.map(action => "{action}").join("; ")
    "{@timing}: {actions}\n    {@place}"
  }
}

pub CueSheet is Shown {
  fn text(self) -> Text {
    var text = "Cues for {printed(@dancer)}"
    for cue in @cues { text.add("\n  {cue}") }
    if last_line(@stops_at, @never_enters()) is some(line) { text.add("\n  {line}") }
    text
  }
}

// A dancer's first cue would be their entrance.
fn CueSheet.never_enters(self) -> Bool { @cues.is_empty() }

pub PhraseCueSheet is Shown {
  fn text(self) -> Text {
    var text = "Cues for {printed(@dancer)} in {printed(@phrase_name)}"
    if @start is some(place) { text.add("\n  start: {place}") }
    for cue in @cues { text.add("\n  {cue}") }
    if last_line(@stops_at, @sits_out) is some(line) { text.add("\n  {line}") }
    text
  }
}

// What a printed sheet says after its cues, if anything.
fn last_line(stops_at: Break?, stays_offstage: Bool) -> Text? {
  if stops_at is some(first) { return "STOP at {first}" }
  if stays_offstage { "offstage throughout" } else { none }
}

// Where a dancer is on a count, going only by their cues.
pub spec fn follow(cues: [Cue], dancer: Dancer, count: Int) -> Place {
  latest(cues, count)?.place else offstage(dancer)
}

// Where a dancer is on a count of a phrase, going only by their sheet for that phrase.
pub spec fn PhraseCueSheet.follow(self, count: Int) -> Place {
  latest(@cues, count)?.place else @start else offstage(@dancer)
}

spec fn offstage(dancer: Dancer) -> Place {
  Place { dancer, role: :offstage, right: none, left: none }
}

spec fn latest(cues: [Cue], count: Int) -> Cue? {
  last = cues.last() else return none
  if last.timing.count <= count { last } else { latest(cues[..cues.size - 1], count) }
}

// Whether the sheet stops at the first of these steps that breaks, and gives a true reason.
pub spec fn CueSheet.stops_at_first_break(self, cast: Cast, steps: [TimedStep]) -> Bool {
  @stops_at?.step == broken_steps(cast, steps).first()
    and if @stops_at is some(first) { first.has_true_reason(cast, steps) } else { true }
}

// Whether this is the dancer's sheet for these steps, and is right on every count before it stops.
pub spec fn CueSheet.is_for(self, cast: Cast, steps: [TimedStep], dancer: Dancer) -> Bool {
  @dancer == dancer
    and are_in_order(@cues, steps)
    and (every cue in @cues { is_before(cue.timing.count, @stops_at) })
    and every count: Int {
      if is_before(count, @stops_at) { are_right_on(@cues, cast, steps, dancer, count) }
    }
}

// Each cue has a move and the timing of a step, and comes on a later count than the one before.
spec fn are_in_order(cues: [Cue], steps: [TimedStep]) -> Bool {
  (every cue in cues {
    cue.actions.size > 0 and any step in steps { step.timing == cue.timing }
  }) and every at in 1..cues.size { cues[at - 1].timing.count < cues[at].timing.count }
}

// The cues put the dancer in place on this count, and list just its moves that change their place.
spec fn are_right_on(
  cues: [Cue],
  cast: Cast,
  steps: [TimedStep],
  dancer: Dancer,
  count: Int,
) -> Bool {
  listed: List<Move> = if latest(cues, count) is some(cue) and cue.timing.count == count {
    cue.actions
  } else {
    []
  }

  position_of(follow(cues, dancer, count))
      == position_on(after_steps(cast, up_to(steps, count)), dancer)
    and listed == moves_for(cast, steps, dancer, count)
}

pub fn sheet(cast: Cast, steps: [TimedStep], dancer: Dancer) -> CueSheet {
  proved require in_dance_order(steps)

  claim result.is_for(cast, steps, dancer)
  claim result.stops_at_first_break(cast, steps)

  var stage = Stage.new(cast), cues = List<Cue>()
  var place = stage.place(dancer)
  spec var done = 0
  for run, together in steps.chunks_by(step => step.timing.count) {
    invariant 0 <= done <= steps.size and by_count(steps)[run..] == by_count(steps[done..])
    invariant done == 0
      or done == steps.size
      or steps[done - 1].timing.count < steps[done].timing.count
    invariant rehearsal.has_danced(stage, cast, steps[..done])
      and position_of(place) == position_on(stage.chains(), dancer)
    invariant cover(cues, cast, steps[..done], dancer)

    proof {
      next_count(steps, done)
      prove together == steps[done..done + together.size]
      nothing_moves_later(cast, steps[..done], dancer, steps[done].timing.count)
    }

    spec start = place
    spec earlier = cues
    var actions = List<Move>()
    for at, step in together {
      invariant rehearsal.has_danced(stage, cast, steps[..done + at])
        and position_of(place) == position_on(stage.chains(), dancer)
      invariant actions == moves_for(cast, steps[..done + at], dancer, steps[done].timing.count)
      invariant if actions.is_empty() { place == start }

      prove step == steps[done + at] and steps[..done + at + 1][..done + at] == steps[..done + at]
      if rehearsal.attempt(edit stage, step) is some(first) {
        proof {
          rehearsal.first_break_stays(cast, steps, done + at + 1)
          sheet_stops(cues, cast, steps, dancer, done)
        }

        return CueSheet { dancer, cues, stops_at: first }
      }

      next = stage.place(dancer)
      if next != place { actions.push(step.action) }
      place = next
    }

    if not actions.is_empty() {
      cues.push(Cue { timing: together[0].timing, actions, place })
    }

    prove steps[..done + together.size][..done] == steps[..done]
    proof count_is_covered(earlier, cues, cast, steps[..done + together.size], dancer, done)
    spec done += together.size
  }

  prove done == steps.size
  CueSheet { dancer, cues, stops_at: none }
}

// Cuts a whole sheet down to one phrase.
pub fn CueSheet.cut_to(self, span: Span) -> PhraseCueSheet {
  claim result.sits_out
    == (result.cues.is_empty()
      and result.stops_at is none
      and follow(@cues, @dancer, span.first - 1).role == :offstage)

  cues = @cues.filter(cue => span.first <= cue.timing.count <= span.last)
  stops = @has_stopped_by(span.last)

  // This is the count before the phrase, so a break on the phrase's first count leaves its start.
  start = @place_on(span.first - 1)
  sits_out = cues.is_empty() and start is none and not stops
  PhraseCueSheet {
    dancer: @dancer,
    phrase: span.phrase,
    phrase_name: span.phrase_name,
    start,
    cues,
    stops_at: if stops { @stops_at } else { none },
    sits_out,
  }
}

// Whether the piece breaks on this count or an earlier one.
fn CueSheet.has_stopped_by(self, count: Int) -> Bool {
  @stops_at is some(first) and first.step.timing.count <= count
}

// The dancer's place on a count, or none if they're offstage or the sheet has stopped.
fn CueSheet.place_on(self, count: Int) -> Place? {
  spec place = follow(@cues, @dancer, count)

  claim if is_before(count, @stops_at) and place.role != :offstage {
    result == place
  } else {
    result is none
  } by {
    latest_is_last_so_far(@cues, count)
  }

  if @has_stopped_by(count) { return none }
  current = try @cues.last_where(cue => cue.timing.count <= count)
  if current.place.role == :offstage { none } else { current.place }
}
