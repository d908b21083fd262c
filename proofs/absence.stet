// Why the others keep their order when dancers are absent: each move keeps the two stages in step.

part of model

// Steps that work with both casts lead to the same chains, less those who are absent.
pub proof fn steps_close_up(full: Cast, short: Cast, steps: [TimedStep]) {
  require every dancer in full.absent { short.absent.has(dancer) }
  require broken_steps(full, steps).is_empty(), broken_steps(short, steps).is_empty()

  claim is_closed_up(after_steps(short, steps), after_steps(full, steps), short.absent)

  if steps.last() is some(last) {
    earlier = steps[..steps.size - 1]
    steps_close_up(full, short, earlier)
    (many, few) = (after_steps(full, earlier), after_steps(short, earlier))

    // An exit or a circle moves nobody within a chain, so it needs no lemma.
    if last.action is :enter(dancers) { entrance_closes_up(full, short, many, few, dancers) }
    if last.action is :split(dancer) { split_closes_up(many, few, short.absent, dancer) }
    if last.action is :join(tail, leader) { join_closes_up(many, few, short.absent, tail, leader) }
    if last.action is :solo(dancer) { solo_closes_up(many, few, short.absent, dancer) }
  }
}

// Whether the first stage is the second one, less those who are absent.
pub spec fn is_closed_up(few: [Chain], many: [Chain], absent: [Dancer]) -> Bool {
  few.size == many.size and every index, chain in few {
    chain.dancers == others(many[index].dancers, absent)
      and chain.is_circle == (many[index].is_circle and chain.dancers.size > 1)
  }
}

// The same, of the stages after a move, if it can be made on both.
spec fn stays_closed_up(few: List<Chain>?, many: List<Chain>?, absent: [Dancer]) -> Bool {
  if few is some(short) and many is some(full) { is_closed_up(short, full, absent) } else { true }
}

proof fn entrance_closes_up(
  full: Cast,
  short: Cast,
  many: [Chain],
  few: [Chain],
  dancers: [Dancer],
) {
  require every dancer in full.absent { short.absent.has(dancer) }
  require is_closed_up(few, many, short.absent)

  claim stays_closed_up(
    after_entrance(short, few, dancers),
    after_entrance(full, many, dancers),
    short.absent,
  )

  prove others(others(dancers, full.absent), short.absent) == others(dancers, short.absent)
}

proof fn split_closes_up(many: [Chain], few: [Chain], absent: [Dancer], dancer: Dancer) {
  require is_closed_up(few, many, absent)

  claim stays_closed_up(after_split(few, dancer), after_split(many, dancer), absent)

  if chain_with(few, dancer) is some(index) { same_sides(many[index].dancers, absent, dancer) }
}

proof fn join_closes_up(
  many: [Chain],
  few: [Chain],
  absent: [Dancer],
  tail: Dancer,
  leader: Dancer,
) {
  require is_closed_up(few, many, absent)

  claim stays_closed_up(after_join(few, tail, leader), after_join(many, tail, leader), absent)

  same_chain(many, few, absent, tail)
}

proof fn solo_closes_up(many: [Chain], few: [Chain], absent: [Dancer], dancer: Dancer) {
  require is_closed_up(few, many, absent)

  claim stays_closed_up(after_solo(few, dancer), after_solo(many, dancer), absent)

  if chain_with(few, dancer) is some(index) { same_sides(many[index].dancers, absent, dancer) }
}

// A dancer who is there is in the same chain on both stages.
proof fn same_chain(many: [Chain], few: [Chain], absent: [Dancer], dancer: Dancer) {
  require is_closed_up(few, many, absent)

  claim if chain_with(few, dancer) is some(index) {
    not absent.has(dancer) and chain_with(many, dancer) == index
  }
}

// They have the same dancers ahead of them and behind them, less those who are absent.
proof fn same_sides(dancers: [Dancer], absent: [Dancer], dancer: Dancer) {
  require not absent.has(dancer)

  spec present = others(dancers, absent)
  claim if dancers.find(dancer) is some(at) {
    present.find(dancer) is some(now)
      and present[..now] == others(dancers[..at], absent)
      and present[now..] == others(dancers[at..], absent)
      and present.without(now) == others(dancers.without(at), absent)
  }

  if dancers.find(dancer) is some(at) {
    (ahead, behind) = (others(dancers[..at], absent), others(dancers[at + 1..], absent))
    prove present == ahead + [dancer] + behind
  }
}
