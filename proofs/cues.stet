// Lemmas about writing a cue sheet a count at a time, when two sheets are the same, and cutting one
// down to a phrase.

part of cues

spec fn by_count(steps: [TimedStep]) -> List<List<TimedStep>> {
  steps.chunks_by(step => step.timing.count)
}

// The next run of a schedule has all of one count's steps.
proof fn next_count(steps: [TimedStep], done: Int) {
  require in_dance_order(steps), 0 <= done < steps.size

  spec runs = by_count(steps[done..])
  spec end = done + runs[0].size
  claim runs.size > 0 and done < end <= steps.size
  claim runs[0] == steps[done..end] and runs[1..] == by_count(steps[end..])
  claim every at in done..end { steps[at].timing.count == steps[done].timing.count }
  claim end == steps.size or steps[end - 1].timing.count < steps[end].timing.count
}

// Whether these cues are right on every count, in a piece of just these steps.
spec fn cover(cues: [Cue], cast: Cast, steps: [TimedStep], dancer: Dancer) -> Bool {
  are_in_order(cues, steps) and every count: Int { are_right_on(cues, cast, steps, dancer, count) }
}

// What's right on a count doesn't depend on the steps after it.
proof fn later_steps_are_ignored(
  cast: Cast,
  steps: [TimedStep],
  dancer: Dancer,
  done: Int,
  count: Int,
) {
  require 0 <= done <= steps.size, every at in done..steps.size { steps[at].timing.count > count }

  claim up_to(steps, count) == up_to(steps[..done], count)
  claim moves_for(cast, steps, dancer, count) == moves_for(cast, steps[..done], dancer, count)

  if done < steps.size {
    later_steps_are_ignored(cast, steps[..steps.size - 1], dancer, done, count)
  }
}

// There are no moves on a count after the last step.
proof fn nothing_moves_later(cast: Cast, steps: [TimedStep], dancer: Dancer, count: Int) {
  require every step in steps { step.timing.count < count }

  claim moves_for(cast, steps, dancer, count).is_empty()
}

// Cues that cover the steps before `done` are extended to cover the rest, which share a count.
proof fn count_is_covered(
  earlier: [Cue],
  cues: [Cue],
  cast: Cast,
  steps: [TimedStep],
  dancer: Dancer,
  done: Int,
) {
  require 0 <= done < steps.size

  spec timing = steps[done].timing
  spec actions = moves_for(cast, steps, dancer, timing.count)
  spec place = position_on(after_steps(cast, steps), dancer)

  require every at in 0..done { steps[at].timing.count < timing.count }
  require every at in done..steps.size { steps[at].timing.count == timing.count }
  require cover(earlier, cast, steps[..done], dancer)
  require if actions.is_empty() {
    cues == earlier and place == position_on(after_steps(cast, steps[..done]), dancer)
  } else {
    cues.last() is some(cue)
      and cues == earlier + [cue]
      and cue.timing == timing
      and cue.actions == actions
      and position_of(cue.place) == place
  }

  claim cover(cues, cast, steps, dancer)

  prove every cue in earlier { cue.timing.count < timing.count }
  prove every count: Int { are_right_on(cues, cast, steps, dancer, count) } by {
    if count < timing.count {
      later_steps_are_ignored(cast, steps, dancer, done, count)
    } else {
      prove up_to(steps, count) == steps and up_to(steps[..done], count) == steps[..done]
      if count > timing.count { nothing_moves_later(cast, steps, dancer, count) }
    }
  }
}

// Cues that cover the steps before a broken count make the whole sheet.
proof fn sheet_stops(cues: [Cue], cast: Cast, steps: [TimedStep], dancer: Dancer, done: Int) {
  require in_dance_order(steps), 0 <= done < steps.size, cover(cues, cast, steps[..done], dancer)
  require done == 0 or steps[done - 1].timing.count < steps[done].timing.count

  claim are_in_order(cues, steps)
  claim every cue in cues { cue.timing.count < steps[done].timing.count }
  claim every count: Int {
    if count < steps[done].timing.count { are_right_on(cues, cast, steps, dancer, count) }
  } by {
    if count < steps[done].timing.count {
      later_steps_are_ignored(cast, steps, dancer, done, count)
    }
  }
}

// The same moves make the same cues.
pub proof fn same_moves_make_same_sheet(
  sheet: CueSheet,
  cast: Cast,
  steps: [TimedStep],
  other: CueSheet,
  other_cast: Cast,
  other_steps: [TimedStep],
  dancer: Dancer,
) {
  require model.are_same_moves(steps, other_steps), model.casts_agree(cast, other_cast, other_steps)
  require in_dance_order(steps), in_dance_order(other_steps)
  require sheet.is_for(cast, steps, dancer), other.is_for(other_cast, other_steps, dancer)
  require sheet.stops_at is none, other.stops_at is none

  claim sheet == other

  prove every cue in sheet.cues { other.cues.has(cue) } by {
    model.same_moves_cue_alike(cast, steps, other_cast, other_steps, dancer, cue.timing.count)
    model.same_moves_up_to(cast, steps, other_cast, other_steps, cue.timing.count)
    cue_is_on_both(sheet.cues, cast, steps, other.cues, other_cast, other_steps, dancer, cue)
  }

  prove every cue in other.cues { sheet.cues.has(cue) } by {
    model.same_moves_cue_alike(cast, steps, other_cast, other_steps, dancer, cue.timing.count)
    cue_is_on_both(other.cues, other_cast, other_steps, sheet.cues, cast, steps, dancer, cue)
  }

  same_cues_line_up(sheet.cues, other.cues)
}

proof fn cue_is_on_both(
  cues: [Cue],
  cast: Cast,
  steps: [TimedStep],
  other_cues: [Cue],
  other_cast: Cast,
  other_steps: [TimedStep],
  dancer: Dancer,
  cue: Cue,
) {
  spec count = cue.timing.count

  require cues.has(cue), model.are_same_moves(steps, other_steps), in_dance_order(steps)
  require are_in_order(cues, steps), are_in_order(other_cues, other_steps)
  require are_right_on(cues, cast, steps, dancer, count),
    are_right_on(other_cues, other_cast, other_steps, dancer, count)
  require moves_for(cast, steps, dancer, count) == moves_for(other_cast, other_steps, dancer, count)
  require after_steps(cast, up_to(steps, count))
    == after_steps(other_cast, up_to(other_steps, count))

  claim other_cues.has(cue)

  cue_is_latest(cues, cue)
  latest_is_a_cue(other_cues, count)
  if latest(other_cues, count) is some(twin) {
    prove any step in steps { step.timing == twin.timing }
    prove any step in steps { step.timing == cue.timing }
    prove twin.timing == cue.timing
  }
}

spec fn have_rising_counts(cues: [Cue]) -> Bool {
  every later in 0..cues.size {
    every earlier in 0..later { cues[earlier].timing.count < cues[later].timing.count }
  }
}

proof fn cue_is_latest(cues: [Cue], cue: Cue) {
  require have_rising_counts(cues), cues.has(cue)

  claim latest(cues, cue.timing.count) == cue

  if cues[cues.size - 1] != cue { cue_is_latest(cues[..cues.size - 1], cue) }
}

pub proof fn latest_is_a_cue(cues: [Cue], count: Int) {
  claim if latest(cues, count) is some(cue) { cues.has(cue) and cue.timing.count <= count }

  if cues.size > 0 { latest_is_a_cue(cues[..cues.size - 1], count) }
}

// There's only one way to put the same cues in order.
proof fn same_cues_line_up(cues: [Cue], other_cues: [Cue]) {
  require have_rising_counts(cues), have_rising_counts(other_cues)
  require every cue in cues { other_cues.has(cue) }
  require every cue in other_cues { cues.has(cue) }

  claim cues == other_cues

  if cues.last() is some(last) and other_cues.last() is some(other_last) {
    same_cues_line_up(cues[..cues.size - 1], other_cues[..other_cues.size - 1])
  }
}

proof fn latest_is_last_so_far(cues: [Cue], count: Int) {
  claim latest(cues, count) == cues.last_where(cue => cue.timing.count <= count)

  if cues.size > 0 { latest_is_last_so_far(cues[..cues.size - 1], count) }
}

// The latest cue on a count of a phrase is one of its own, or else the last one before it.
proof fn latest_is_in_span_or_before(cues: [Cue], span: Span, count: Int) {
  require have_rising_counts(cues), span.first <= count <= span.last

  spec own = cues.filter(cue => span.first <= cue.timing.count <= span.last)
  claim latest(cues, count) == (latest(own, count) else latest(cues, span.first - 1))

  if cues.size > 0 {
    latest_is_in_span_or_before(cues[..cues.size - 1], span, count)
  }
}

// On a phrase's counts, its part of a sheet leads where the whole one does.
pub proof fn cut_leads_alike(
  whole: CueSheet,
  cast: Cast,
  steps: [TimedStep],
  span: Span,
  count: Int,
) {
  require whole.is_for(cast, steps, whole.dancer)
  require span.first <= count <= span.last, is_before(count, whole.stops_at)

  claim whole.cut_to(span).follow(count) == follow(whole.cues, whole.dancer, count)

  latest_is_in_span_or_before(whole.cues, span, count)

  // Having no start loses nothing, since a dancer who is offstage holds no hand.
  before = follow(whole.cues, whole.dancer, span.first - 1)
  prove are_right_on(whole.cues, cast, steps, whole.dancer, span.first - 1)
  prove if before.role == :offstage { before == offstage(whole.dancer) }
}
