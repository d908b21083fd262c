// Why a removal with ranks closed changes nothing for the others: passing on one dancer's steps,
// and then the other absent dancers', comes to the same as passing them all on at once.

part of model

// Whether those who are absent are those who are gone for good, and the rest.
pub spec fn are_parts_of(gone: [Dancer], rest: [Dancer], absent: [Dancer]) -> Bool {
  gone.all(dancer => absent.has(dancer))
    and rest.all(dancer => absent.has(dancer))
    and absent.all(dancer => gone.has(dancer) or rest.has(dancer))
}

pub proof fn steps_pass_on_twice(
  full: Cast,
  reduced: Cast,
  gone: [Dancer],
  rest: [Dancer],
  absent: [Dancer],
  steps: [TimedStep],
  rewritten: [TimedStep],
) {
  require stands_in_for(reduced, full, gone), are_parts_of(gone, rest, absent)
  require broken_steps(full, steps).is_empty()
  require are_same_moves(rewritten, danced_steps(full, gone, steps))

  claim are_same_moves(danced_steps(reduced, rest, rewritten), danced_steps(full, absent, steps))

  if steps.last() is some(last) {
    earlier = steps[..steps.size - 1]
    before = danced_steps(full, gone, earlier)
    steps_pass_on_twice(full, reduced, gone, rest, absent, earlier, rewritten[..before.size])
    ranks_close(full, reduced, gone, earlier)
    same_moves_lead_alike(reduced, rewritten[..before.size], reduced, before)
    move_passes_on_twice(
      full,
      after_steps(full, earlier),
      after_steps(reduced, before),
      gone,
      rest,
      absent,
      last.action,
    )
  }
}

proof fn absences_add_up(dancers: [Dancer], gone: [Dancer], rest: [Dancer], absent: [Dancer]) {
  require are_parts_of(gone, rest, absent)

  claim those_present(those_present(dancers, gone), rest) == those_present(dancers, absent)

  if dancers.size > 0 {
    absences_add_up(dancers[..dancers.size - 1], gone, rest, absent)
  }
}

proof fn move_passes_on_twice(
  full: Cast,
  many: [Chain],
  few: [Chain],
  gone: [Dancer],
  rest: [Dancer],
  absent: [Dancer],
  move: Move,
) {
  require are_in_step(few, many, gone), are_parts_of(gone, rest, absent)
  require after_move(full, many, move) is not none

  spec once = danced_move(many, gone, move)
  claim danced_move(many, absent, move)
    == if once is some(passed) { danced_move(few, rest, passed) } else { none }

  match move {
    :enter(dancers) => absences_add_up(dancers, gone, rest, absent)
    :exit(dancer) | :circle(dancer) | :solo(dancer) =>
      company_passes_on(many, few, gone, rest, absent, dancer)
    :join(tail, leader) => {
      company_passes_on(many, few, gone, rest, absent, tail)
      company_passes_on(many, few, gone, rest, absent, leader)
    }
    :split(dancer) => {
      if chain_of(many, dancer) is some(chain) and chain.dancers.find(dancer) is some(at) {
        (ahead, behind) =
          (those_present(chain.dancers[..at], gone), those_present(chain.dancers[at..], gone))
        if once is some(:split(leader)) {
          cut = if behind.size > 0 { ahead.size } else { 0 }
          chain_closes_up(few, many, gone, dancer)
          prove (ahead + behind)[cut] == leader
          one_chain_each(few)
          prove (ahead + behind).count_of(leader) == 1
          prove (ahead + behind).find(leader) == cut
        }
      }
    }
  }
}

// Whoever takes over in a dancer's chain has the same company.
proof fn company_passes_on(
  many: [Chain],
  few: [Chain],
  gone: [Dancer],
  rest: [Dancer],
  absent: [Dancer],
  dancer: Dancer,
) {
  require are_in_step(few, many, gone), are_parts_of(gone, rest, absent)

  spec staying = present_with(many, gone, dancer)
  claim those_present(staying, rest) == present_with(many, absent, dancer)
  claim every other in staying {
    present_with(few, rest, other) == those_present(staying, rest)
  }

  claim chain_of(many, dancer) is none or gone.has(dancer) or staying.has(dancer)

  chain_closes_up(few, many, gone, dancer)
  if chain_of(many, dancer) is some(chain) { absences_add_up(chain.dancers, gone, rest, absent) }
}

// Whether the two casts are alike for everyone whom these steps name.
pub spec fn casts_agree(cast: Cast, other_cast: Cast, steps: [TimedStep]) -> Bool {
  every step in steps {
    if step.action is :enter(dancers) {
      every dancer in dancers {
        cast.dancers.has(dancer) == other_cast.dancers.has(dancer)
          and cast.absent.has(dancer) == other_cast.absent.has(dancer)
      }
    }
  }
}

pub proof fn same_moves_lead_alike(
  cast: Cast,
  steps: [TimedStep],
  other_cast: Cast,
  other_steps: [TimedStep],
) {
  require are_same_moves(steps, other_steps), casts_agree(cast, other_cast, other_steps)

  claim after_steps(cast, steps) == after_steps(other_cast, other_steps)
  claim broken_steps(cast, steps).size == broken_steps(other_cast, other_steps).size

  if steps.size > 0 {
    last = steps.size - 1
    same_moves_lead_alike(cast, steps[..last], other_cast, other_steps[..last])
    if other_steps[last].action is :enter(dancers) {
      prove those_present(dancers, cast.absent) == those_present(dancers, other_cast.absent)
    }
  }
}

pub proof fn same_moves_cue_alike(
  cast: Cast,
  steps: [TimedStep],
  other_cast: Cast,
  other_steps: [TimedStep],
  dancer: Dancer,
  count: Int,
) {
  require are_same_moves(steps, other_steps), casts_agree(cast, other_cast, other_steps)

  claim moves_for(cast, steps, dancer, count) == moves_for(other_cast, other_steps, dancer, count)

  if steps.size > 0 {
    last = steps.size - 1
    same_moves_cue_alike(cast, steps[..last], other_cast, other_steps[..last], dancer, count)
    same_moves_lead_alike(cast, steps[..last], other_cast, other_steps[..last])
    same_moves_lead_alike(cast, steps, other_cast, other_steps)
  }
}

pub proof fn same_moves_up_to(
  cast: Cast,
  steps: [TimedStep],
  other_cast: Cast,
  other_steps: [TimedStep],
  count: Int,
) {
  require are_same_moves(steps, other_steps), casts_agree(cast, other_cast, other_steps)
  require in_dance_order(steps), in_dance_order(other_steps)

  claim after_steps(cast, up_to(steps, count)) == after_steps(other_cast, up_to(other_steps, count))

  rehearsal.up_to_is_prefix(steps, count)
  rehearsal.up_to_is_prefix(other_steps, count)
  same_moves_lead_alike(cast, up_to(steps, count), other_cast, up_to(other_steps, count))
}
