// Why those present keep their order with close ranks off: each move that can be made both with and
// without the absent dancers keeps it. `many` is the stage with them, and `few` is the one without.

part of model

// Steps that work with both casts lead to the same chains, less those who are absent.
pub proof fn steps_keep_order(full: Cast, short: Cast, steps: [TimedStep]) {
  require every dancer in full.absent { short.absent.has(dancer) }
  require broken_steps(full, steps).is_empty(), broken_steps(short, steps).is_empty()

  claim has_order_of(after_steps(short, steps), after_steps(full, steps), short.absent)

  if steps.last() is some(last) {
    earlier = steps[..steps.size - 1]
    steps_keep_order(full, short, earlier)
    (many, few) = (after_steps(full, earlier), after_steps(short, earlier))

    // An exit or a circle moves nobody within a chain, so it needs no lemma.
    if last.action is :enter(dancers) { entrance_keeps_order(full, short, many, few, dancers) }
    if last.action is :split(dancer) { split_keeps_order(many, few, short.absent, dancer) }
    if last.action is :join(tail, leader) {
      join_keeps_order(many, few, short.absent, tail, leader)
    }

    if last.action is :solo(dancer) { solo_keeps_order(many, few, short.absent, dancer) }
  }
}

// Whether the first stage is the second one, less those who are absent.
pub spec fn has_order_of(few: [Chain], many: [Chain], absent: [Dancer]) -> Bool {
  few.size == many.size and every index, chain in few {
    chain.dancers == those_present(many[index].dancers, absent)
      and chain.is_circle == (many[index].is_circle and chain.dancers.size > 1)
  }
}

// The same, of the stages after a move, if it can be made on both.
spec fn still_has_order_of(few: List<Chain>?, many: List<Chain>?, absent: [Dancer]) -> Bool {
  if few is some(short) and many is some(full) { has_order_of(short, full, absent) } else { true }
}

proof fn entrance_keeps_order(
  full: Cast,
  short: Cast,
  many: [Chain],
  few: [Chain],
  dancers: [Dancer],
) {
  require every dancer in full.absent { short.absent.has(dancer) }
  require has_order_of(few, many, short.absent)

  claim still_has_order_of(
    after_entrance(short, few, dancers),
    after_entrance(full, many, dancers),
    short.absent,
  )

  prove those_present(those_present(dancers, full.absent), short.absent)
    == those_present(dancers, short.absent)
}

proof fn split_keeps_order(many: [Chain], few: [Chain], absent: [Dancer], dancer: Dancer) {
  require has_order_of(few, many, absent)

  claim still_has_order_of(after_split(few, dancer), after_split(many, dancer), absent)

  if chain_with(few, dancer) is some(index) { same_sides(many[index].dancers, absent, dancer) }
}

proof fn join_keeps_order(
  many: [Chain],
  few: [Chain],
  absent: [Dancer],
  tail: Dancer,
  leader: Dancer,
) {
  require has_order_of(few, many, absent)

  claim still_has_order_of(after_join(few, tail, leader), after_join(many, tail, leader), absent)

  same_chain(many, few, absent, tail)
}

proof fn solo_keeps_order(many: [Chain], few: [Chain], absent: [Dancer], dancer: Dancer) {
  require has_order_of(few, many, absent)

  claim still_has_order_of(after_solo(few, dancer), after_solo(many, dancer), absent)

  if chain_with(few, dancer) is some(index) { same_sides(many[index].dancers, absent, dancer) }
}

// A dancer who is there is in the same chain on both stages.
proof fn same_chain(many: [Chain], few: [Chain], absent: [Dancer], dancer: Dancer) {
  require has_order_of(few, many, absent)

  claim if chain_with(few, dancer) is some(index) {
    not absent.has(dancer) and chain_with(many, dancer) == index
  }
}

// They have the same dancers ahead of them and behind them, less those who are absent.
proof fn same_sides(dancers: [Dancer], absent: [Dancer], dancer: Dancer) {
  require not absent.has(dancer)

  spec present = those_present(dancers, absent)
  claim if dancers.find(dancer) is some(at) {
    present.find(dancer) is some(now)
      and present[..now] == those_present(dancers[..at], absent)
      and present[now..] == those_present(dancers[at..], absent)
      and present.without(now) == those_present(dancers.without(at), absent)
  }

  if dancers.find(dancer) is some(at) {
    (ahead, behind) =
      (those_present(dancers[..at], absent), those_present(dancers[at + 1..], absent))
    prove present == ahead + [dancer] + behind
  }
}
