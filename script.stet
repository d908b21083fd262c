// What's danced: the steps as they're written, or with ranks closed, as those present take them
// over. Formations and cue sheets both come from this.

part of dabke

// Steps for a cast to dance.
type Script {
  steps: List<TimedStep>,
  // The break that the steps were made to end before, if any. With ranks closed, it can't be found
  // again by dancing on, since those present might be able to make that step.
  cut_short_by: Break?,
}
  claim piece.in_dance_order(@steps)
  claim every step in @steps { is_before(step.timing.count, @cut_short_by) }

// The cast that the written steps have to work for.
fn Book.checked_cast(self) -> Cast {
  claim result.dancers == @dancers()
  claim if @ranks_closed() { result.absent.is_empty() } else { result.absent == @absent() }

  if @is_closing_ranks { @cast.in_full() } else { @cast }
}

// The written steps that work, which are those before the first break's count.
fn Book.working_part(self) -> Script {
  claim result.cut_short_by == @first_break()
  claim result.steps
    == if result.cut_short_by is some(first) {
      model.up_to(@piece.schedule(), first.step.timing.count - 1)
    } else {
      @piece.schedule()
    }

  claim model.broken_steps(@checked_cast(), result.steps).is_empty()

  first = @first_break() else return Script { steps: @piece.schedule(), cut_short_by: none }
  proof {
    rehearsal.earlier_steps_work(@checked_cast(), @piece.schedule(), first.step.timing.count - 1)
    rehearsal.up_to_is_prefix(@piece.schedule(), first.step.timing.count - 1)
  }

  steps = @piece.schedule().filter(step => step.timing.count < first.step.timing.count)
  Script { steps, cut_short_by: first }
}

// What those who are present are given to dance.
fn Book.script(self) -> Script {
  claim if not @ranks_closed() {
    result.steps == @piece.schedule() and result.cut_short_by is none
  }

  claim if @ranks_closed() {
    result.cut_short_by == @first_break()
      and result.steps == model.danced_steps(@checked_cast(), @absent(), @working_part().steps)
  }

  // Every step as danced is a legal move for those present, and names nobody who is absent.
  claim if @ranks_closed() { model.broken_steps(@cast, result.steps).is_empty() }
  claim if @ranks_closed() {
    every step in result.steps {
      every dancer in @absent() { not model.is_named_in(dancer, step.action) }
    }
  }

  if not @is_closing_ranks {
    return Script { steps: @piece.schedule(), cut_short_by: none }
  }

  working = @working_part()
  proof {
    model.danced_steps_keep_time(@checked_cast(), @absent(), working.steps)
    model.danced_steps_name_no_absentee(@checked_cast(), @absent(), working.steps)
    model.ranks_close(@checked_cast(), @cast, @absent(), working.steps)
  }

  steps = ranks.as_danced(@cast.in_full(), @cast.absent, working.steps)
  Script { steps, cut_short_by: working.cut_short_by }
}

fn Book.stage_at(self, count: Int) -> Stage fails CountError {
  spec broken = model.broken_steps(@checked_cast(), @piece.schedule())

  claim succeeds
    == (1 <= count <= @length() and (broken.is_empty() or count < broken[0].timing.count))
  claim (fails :outside_piece(_, _)) == (count < 1 or count > @length())
  claim if fails :broken(first) { first.step == broken.first() }
  claim if fails :broken(first) { first.has_true_reason(@checked_cast(), @piece.schedule()) }
  claim if succeeds {
    rehearsal.has_danced(result, @cast, model.up_to(@script().steps, count))
  }

  if not (1 <= count <= @length()) { fail :outside_piece(count, @length()) }
  script = @script()
  if script.cut_short_by is some(first) and first.step.timing.count <= count { fail :broken(first) }
  rehearsal.stage_at(@cast, script.steps, count) catch first { fail :broken(first) }
}

fn Script.sheet(self, cast: Cast, dancer: Dancer) -> CueSheet {
  proved require @cut_short_by is none or model.broken_steps(cast, @steps).is_empty()

  claim result.is_for(cast, @steps, dancer)
  claim if @cut_short_by is none {
    result.stops_at_first_break(cast, @steps)
  } else {
    result.stops_at == @cut_short_by
  }

  var sheet = cues.sheet(cast, @steps, dancer)
  if @cut_short_by is some(first) { sheet.stops_at = first }
  sheet
}
