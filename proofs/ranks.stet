// Why a piece can be danced with ranks closed: each move as danced keeps two stages in step. `many`
// is the full cast's stage, and `few` has just those who are present.

part of model

// Whether the second cast has everyone of the first present, unless they're one of these.
pub spec fn stands_in_for(short: Cast, full: Cast, absent: [Dancer]) -> Bool {
  full.absent.is_empty() and every dancer in full.dancers {
    absent.has(dancer) or (short.dancers.has(dancer) and not short.absent.has(dancer))
  }
}

pub proof fn ranks_close(full: Cast, short: Cast, absent: [Dancer], steps: [TimedStep]) {
  require stands_in_for(short, full, absent), broken_steps(full, steps).is_empty()

  spec danced = danced_steps(full, absent, steps)
  claim broken_steps(short, danced).is_empty()
  claim are_in_step(after_steps(short, danced), after_steps(full, steps), absent)

  steps_keep_sound(full, steps)
  if steps.last() is some(last) {
    earlier = steps[..steps.size - 1]
    ranks_close(full, short, absent, earlier)
    (many, few) =
      (after_steps(full, earlier), after_steps(short, danced_steps(full, absent, earlier)))
    move_stays_in_step(full, short, many, few, absent, last.action)
  }
}

pub spec fn are_in_step(few: [Chain], many: [Chain], absent: [Dancer]) -> Bool {
  is_sound(few) and is_sound(many) and has_closed_ranks(few, many, absent)
}

// Whether a move that works for the full cast can be made as it's danced, and closes ranks again.
spec fn stays_in_step(
  full: Cast,
  short: Cast,
  many: [Chain],
  few: [Chain],
  absent: [Dancer],
  move: Move,
) -> Bool {
  require names_fit(many)

  after = after_move(full, many, move) else return true
  danced = danced_move(many, absent, move) else return has_closed_ranks(few, after, absent)
  after_move(short, few, danced) is some(next) and has_closed_ranks(next, after, absent)
}

proof fn move_stays_in_step(
  full: Cast,
  short: Cast,
  many: [Chain],
  few: [Chain],
  absent: [Dancer],
  move: Move,
) {
  require stands_in_for(short, full, absent), are_in_step(few, many, absent)

  claim stays_in_step(full, short, many, few, absent, move)

  match move {
    :enter(_) => entrance_stays_in_step(full, short, many, few, absent, move)
    :exit(_) => exit_stays_in_step(full, short, many, few, absent, move)
    :split(_) => split_stays_in_step(full, short, many, few, absent, move)
    :join(_, _) => join_stays_in_step(full, short, many, few, absent, move)
    :circle(_) => circle_stays_in_step(full, short, many, few, absent, move)
    :solo(_) => solo_stays_in_step(full, short, many, few, absent, move)
  }
}

proof fn entrance_stays_in_step(
  full: Cast,
  short: Cast,
  many: [Chain],
  few: [Chain],
  absent: [Dancer],
  move: Move,
) {
  require stands_in_for(short, full, absent), are_in_step(few, many, absent), move is :enter(_)

  claim stays_in_step(full, short, many, few, absent, move)

  :enter(dancers) = move else return
  if after_entrance(full, many, dancers) is not none {
    present = those_present(dancers, absent)
    prove those_present(dancers, full.absent) == dancers
    prove every dancer in present { dancers.has(dancer) and not absent.has(dancer) }
    prove every dancer in present { short.dancers.has(dancer) and not short.absent.has(dancer) }
    prove those_present(present, short.absent) == present

    prove if present.size > 0 { after_entrance(short, few, present) is not none }
    entrance_effect(full, many, dancers)
    entrance_effect(short, few, present)
  }
}

proof fn exit_stays_in_step(
  full: Cast,
  short: Cast,
  many: [Chain],
  few: [Chain],
  absent: [Dancer],
  move: Move,
) {
  require are_in_step(few, many, absent), move is :exit(_)

  claim stays_in_step(full, short, many, few, absent, move)

  :exit(dancer) = move else return
  chain_closes_up(few, many, absent, dancer)
  exit_effect(many, dancer)
  if danced_move(many, absent, move) is some(:exit(other)) { exit_effect(few, other) }
}

proof fn split_stays_in_step(
  full: Cast,
  short: Cast,
  many: [Chain],
  few: [Chain],
  absent: [Dancer],
  move: Move,
) {
  require are_in_step(few, many, absent), move is :split(_)

  claim stays_in_step(full, short, many, few, absent, move)

  :split(dancer) = move else return
  moves_keep_sound(full, many, move)
  if danced_move(many, absent, move) is some(danced) { moves_keep_sound(short, few, danced) }
  if after_split(many, dancer) is some(after)
      and chain_of(many, dancer) is some(chain)
      and chain.dancers.find(dancer) is some(at) {
    (ahead, behind) =
      (those_present(chain.dancers[..at], absent), those_present(chain.dancers[at..], absent))
    chain_closes_up(few, many, absent, dancer)
    split_effect(many, dancer)
    prove closed_up(chain, absent).dancers == ahead + behind
    prove those_present(chain.dancers[at..] + chain.dancers[..at], absent) == behind + ahead
    prove every other in chain.dancers {
      chain.dancers[..at].has(other) or chain.dancers[at..].has(other)
    }

    if danced_move(many, absent, move) is some(:split(leader)) {
      cut = if behind.size > 0 { ahead.size } else { 0 }
      prove (ahead + behind)[cut] == leader
      prove chain_of(few, leader) == closed_up(chain, absent)
      one_chain_each(few)
      prove (ahead + behind).count_of(leader) == 1
      prove (ahead + behind).find(leader) == cut
      prove (ahead + behind)[cut..] + (ahead + behind)[..cut] == behind + ahead
      prove after_split(few, leader) is not none
      split_effect(few, leader)
      if after_split(few, leader) is some(next) {
        if chain.is_circle {
          prove is_formed(line(behind + ahead), next)
          prove has_closed_ranks(next, after, absent)
        } else {
          prove is_formed(line(ahead), next) and is_formed(line(behind), next)
          prove has_closed_ranks(next, after, absent)
        }
      }
    } else {
      if chain.is_circle {
        prove behind + ahead == ahead + behind
        prove closed_up(chain, absent) == line(behind + ahead)
        prove has_closed_ranks(few, after, absent)
      } else {
        prove closed_up(chain, absent) == line(ahead) or closed_up(chain, absent) == line(behind)
        prove has_closed_ranks(few, after, absent)
      }
    }
  }
}

proof fn join_stays_in_step(
  full: Cast,
  short: Cast,
  many: [Chain],
  few: [Chain],
  absent: [Dancer],
  move: Move,
) {
  require are_in_step(few, many, absent), move is :join(_, _)

  claim stays_in_step(full, short, many, few, absent, move)

  :join(tail, leader) = move else return
  if after_join(many, tail, leader) is some(after)
      and chain_of(many, tail) is some(front)
      and chain_of(many, leader) is some(back) {
    (ahead, behind) = (those_present(front.dancers, absent), those_present(back.dancers, absent))
    chain_closes_up(few, many, absent, tail)
    chain_closes_up(few, many, absent, leader)
    join_effect(many, tail, leader)
    prove those_present(front.dancers + back.dancers, absent) == ahead + behind
    if ahead.last() is some(last) and behind.first() is some(first) {
      prove danced_move(many, absent, move) is some(:join(one, other))
        and one == last
        and other == first
      prove chain_of(few, last) == line(ahead) and chain_of(few, first) == line(behind)
      prove front.dancers.has(last) and back.dancers.has(first)
      prove not back.dancers.has(last) by { one_chain_each(many) }
      prove chain_with(few, last) != chain_with(few, first)
      prove after_join(few, last, first) is not none
      join_effect(few, last, first)
      if after_join(few, last, first) is some(next) { prove has_closed_ranks(next, after, absent) }
    } else {
      prove has_closed_ranks(few, after, absent)
    }
  }
}

proof fn circle_stays_in_step(
  full: Cast,
  short: Cast,
  many: [Chain],
  few: [Chain],
  absent: [Dancer],
  move: Move,
) {
  require are_in_step(few, many, absent), move is :circle(_)

  claim stays_in_step(full, short, many, few, absent, move)

  :circle(leader) = move else return
  chain_closes_up(few, many, absent, leader)
  circle_effect(many, leader)
  if danced_move(many, absent, move) is some(:circle(other)) { circle_effect(few, other) }
}

proof fn solo_stays_in_step(
  full: Cast,
  short: Cast,
  many: [Chain],
  few: [Chain],
  absent: [Dancer],
  move: Move,
) {
  require are_in_step(few, many, absent), move is :solo(_)

  claim stays_in_step(full, short, many, few, absent, move)

  :solo(dancer) = move else return
  moves_keep_sound(full, many, move)
  if danced_move(many, absent, move) is some(danced) { moves_keep_sound(short, few, danced) }
  if after_solo(many, dancer) is some(after)
      and chain_of(many, dancer) is some(chain)
      and chain.dancers.find(dancer) is some(at) {
    (present, rest) = (those_present(chain.dancers, absent), chain.dancers.without(at))
    chain_closes_up(few, many, absent, dancer)
    solo_effect(many, dancer)
    if absent.has(dancer) {
      prove those_present(rest, absent) == present
      prove has_closed_ranks(few, after, absent)
    } else {
      same_sides(chain.dancers, absent, dancer)
      solo_effect(few, dancer)
      prove chain_of(few, dancer) == closed_up(chain, absent)
      prove closed_up(line([dancer]), absent) == line([dancer])
      if after_solo(few, dancer) is some(next) {
        prove present.size > 1
        prove is_formed(
          closed_up(
            Chain { is_circle: chain.is_circle and chain.dancers.size > 2, dancers: rest },
            absent,
          ),
          next,
        )
        prove has_closed_ranks(next, after, absent)
      } else {
        prove has_closed_ranks(few, after, absent)
      }
    }
  }
}

// A chain of the full cast's is whole on both stages.
proof fn chain_closes_up(few: [Chain], many: [Chain], absent: [Dancer], dancer: Dancer) {
  require are_in_step(few, many, absent)

  claim if chain_of(many, dancer) is some(chain) {
    chain.dancers.has(dancer)
      and is_formed(chain, many)
      and is_formed(closed_up(chain, absent), few)
  }

  all_are_formed(many)
}

// Each step as danced is a written one with another move, so they're still in order.
pub proof fn danced_steps_keep_time(full: Cast, absent: [Dancer], steps: [TimedStep]) {
  require in_dance_order(steps)

  spec danced = danced_steps(full, absent, steps)
  claim has_timings_of(steps, danced) and in_dance_order(danced)

  if steps.size > 0 {
    danced_steps_keep_time(full, absent, steps[..steps.size - 1])
  }
}

pub proof fn danced_steps_name_no_absentee(full: Cast, absent: [Dancer], steps: [TimedStep]) {
  claim every step in danced_steps(full, absent, steps) {
    every dancer in absent { not is_named_in(dancer, step.action) }
  }

  if steps.last() is some(last) {
    earlier = steps[..steps.size - 1]
    danced_steps_name_no_absentee(full, absent, earlier)
    steps_keep_sound(full, earlier)
    danced_move_names_no_absentee(after_steps(full, earlier), absent, last.action)
  }
}

proof fn danced_move_names_no_absentee(chains: [Chain], absent: [Dancer], move: Move) {
  require names_fit(chains)

  claim if danced_move(chains, absent, move) is some(danced) {
    every dancer in absent { not is_named_in(dancer, danced) }
  }
}

// How a step is danced doesn't depend on the steps after it.
pub proof fn danced_up_to(full: Cast, absent: [Dancer], steps: [TimedStep], count: Int) {
  require in_dance_order(steps)

  claim up_to(danced_steps(full, absent, steps), count)
    == danced_steps(full, absent, up_to(steps, count))

  if steps.last() is some(last) {
    if last.timing.count <= count {
      prove up_to(steps, count) == steps
    } else {
      danced_up_to(full, absent, steps[..steps.size - 1], count)
    }
  }
}

// It doesn't matter how those who are absent are listed.
pub proof fn same_absences(chains: [Chain], absent: [Dancer], listed: [Dancer], move: Move) {
  require names_fit(chains),
    absent.all(dancer => listed.has(dancer)),
    listed.all(dancer => absent.has(dancer))

  claim danced_move(chains, absent, move) == danced_move(chains, listed, move)

  match move {
    :enter(dancers) => same_dancers_are_present(dancers, absent, listed)
    :join(tail, leader) => {
      if chain_of(chains, tail) is some(chain) {
        same_dancers_are_present(chain.dancers, absent, listed)
      }

      if chain_of(chains, leader) is some(chain) {
        same_dancers_are_present(chain.dancers, absent, listed)
      }
    }
    :split(dancer) => {
      if chain_of(chains, dancer) is some(chain) and chain.dancers.find(dancer) is some(at) {
        same_dancers_are_present(chain.dancers[..at], absent, listed)
        same_dancers_are_present(chain.dancers[at..], absent, listed)
      }
    }
    :exit(dancer) | :circle(dancer) | :solo(dancer) => {
      if chain_of(chains, dancer) is some(chain) {
        same_dancers_are_present(chain.dancers, absent, listed)
      }
    }
  }
}

proof fn same_dancers_are_present(dancers: [Dancer], absent: [Dancer], listed: [Dancer]) {
  require absent.all(dancer => listed.has(dancer)), listed.all(dancer => absent.has(dancer))

  claim those_present(dancers, absent) == those_present(dancers, listed)
}
