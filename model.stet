// The dance in plain terms, for claims to compare the library with. None of this is built, and it
// has to stay apart from the code that it judges, so that one mistake can't change both.

part proofs/absence, proofs/chains, proofs/passing_on, proofs/ranks
part proofs/removal_ranks_off, proofs/schedules

import ./cast { Cast, Dancer }
import ./group { Group, Place }
import ./piece { Piece, TimedStep, in_dance_order, is_move_without, lists_step }
import ./rehearsal
import ./stage { Move, Obstacle }

// A line, circle or solo, leader first.
pub spec data Chain { is_circle: Bool, dancers: List<Dancer> }

pub spec fn chains_of(groups: [Group]) -> List<Chain> {
  groups.map(group => Chain { is_circle: group.shape == :circle, dancers: group.dancers })
}

spec fn line(dancers: [Dancer]) -> Chain { Chain { is_circle: false, dancers } }

// The index of the dancer's chain, or none if they're offstage.
pub spec fn chain_with(chains: [Chain], dancer: Dancer) -> Int? {
  chains.find_where(chain => chain.dancers.has(dancer))
}

// The steps on this count or an earlier one.
pub spec fn up_to(steps: [TimedStep], count: Int) -> List<TimedStep> {
  steps.filter(step => step.timing.count <= count)
}

// Where these steps lead from an empty stage, if those that can't be made are left out.
pub spec fn after_steps(cast: Cast, steps: [TimedStep]) -> List<Chain> {
  last = steps.last() else return []
  before = after_steps(cast, steps[..steps.size - 1])
  after_move(cast, before, last.action) else before
}

// The steps that can't be made, in order.
pub spec fn broken_steps(cast: Cast, steps: [TimedStep]) -> List<TimedStep> {
  last = steps.last() else return []
  earlier = steps[..steps.size - 1]
  is_broken = after_move(cast, after_steps(cast, earlier), last.action) is none
  if is_broken { broken_steps(cast, earlier) + [last] } else { broken_steps(cast, earlier) }
}

// The moves on this count that change a dancer's place, in order.
pub spec fn moves_for(cast: Cast, steps: [TimedStep], dancer: Dancer, count: Int) -> List<Move> {
  last = steps.last() else return []
  earlier = steps[..steps.size - 1]
  moves = moves_for(cast, earlier, dancer, count)
  is_moved =
    position_on(after_steps(cast, steps), dancer) != position_on(after_steps(cast, earlier), dancer)
  if last.timing.count == count and is_moved { moves + [last.action] } else { moves }
}

// The stage after a move, or none if the move can't be made.
pub spec fn after_move(cast: Cast, chains: [Chain], move: Move) -> List<Chain>? {
  match move {
    :enter(dancers) => after_entrance(cast, chains, dancers)
    :exit(dancer) => after_exit(chains, dancer)
    :split(dancer) => after_split(chains, dancer)
    :join(tail, leader) => after_join(chains, tail, leader)
    :circle(leader) => after_circle(chains, leader)
    :solo(dancer) => after_solo(chains, dancer)
  }
}

pub spec fn after_entrance(cast: Cast, chains: [Chain], dancers: [Dancer]) -> List<Chain>? {
  present = dancers.filter(dancer => not cast.absent.has(dancer))
  can_enter = present.size > 0
    and (every dancer in dancers { cast.dancers.has(dancer) })
    and every dancer in present {
      present.count_of(dancer) == 1 and chain_with(chains, dancer) is none
    }

  if can_enter { chains + [line(present)] } else { none }
}

pub spec fn after_exit(chains: [Chain], dancer: Dancer) -> List<Chain>? {
  index = chain_with(chains, dancer) else return none
  chains.without(index)
}

pub spec fn after_split(chains: [Chain], dancer: Dancer) -> List<Chain>? {
  index = chain_with(chains, dancer) else return none
  dancers = chains[index].dancers
  at = dancers.find(dancer) else return none
  if chains[index].is_circle {
    return chains.with_item_at(index, line(dancers[at..] + dancers[..at]))
  }

  if at == 0 { return none }
  chains.with_item_at(index, line(dancers[..at])) + [line(dancers[at..])]
}

pub spec fn after_join(chains: [Chain], tail: Dancer, leader: Dancer) -> List<Chain>? {
  front = chain_with(chains, tail) else return none
  back = chain_with(chains, leader) else return none
  if front == back or chains[front].is_circle or chains[back].is_circle { return none }
  if chains[front].dancers.last() != tail or chains[back].dancers.first() != leader { return none }
  chains.with_item_at(front, line(chains[front].dancers + chains[back].dancers)).without(back)
}

pub spec fn after_circle(chains: [Chain], leader: Dancer) -> List<Chain>? {
  index = chain_with(chains, leader) else return none
  dancers = chains[index].dancers
  if chains[index].is_circle or dancers.size < 2 or dancers[0] != leader { return none }
  chains.with_item_at(index, Chain { is_circle: true, dancers })
}

pub spec fn after_solo(chains: [Chain], dancer: Dancer) -> List<Chain>? {
  index = chain_with(chains, dancer) else return none
  at = chains[index].dancers.find(dancer) else return none
  dancers = chains[index].dancers.without(at)
  if dancers.size == 0 { return none }
  rest = Chain { is_circle: chains[index].is_circle and dancers.size > 1, dancers }
  chains.with_item_at(index, rest) + [line([dancer])]
}

// Those of these dancers who are present, in order.
pub spec fn those_present(dancers: [Dancer], absent: [Dancer]) -> List<Dancer> {
  dancers.filter(dancer => not absent.has(dancer))
}

// Whether the first cast is the second one, less a dancer who was absent.
pub spec fn is_removal(cast: Cast, old_cast: Cast, dancer: Dancer) -> Bool {
  old_cast.absent.has(dancer)
    and cast.dancers == old_cast.dancers.filter(other => other != dancer)
    and cast.absent == old_cast.absent.filter(other => other != dancer)
}

// The dancer's chain, or none if they're offstage.
pub spec fn chain_of(chains: [Chain], dancer: Dancer) -> Chain? {
  index = chain_with(chains, dancer) else return none
  chains[index]
}

// Whether everyone who is present has the chain that they have on the full cast's stage, less those
// who are absent, and nobody else is on stage.
pub spec fn has_closed_ranks(few: [Chain], many: [Chain], absent: [Dancer]) -> Bool {
  every dancer: Dancer {
    if not absent.has(dancer) and chain_of(many, dancer) is some(chain) {
      chain_of(few, dancer) == closed_up(chain, absent)
    } else {
      chain_of(few, dancer) is none
    }
  }
}

spec fn closed_up(chain: Chain, absent: [Dancer]) -> Chain {
  dancers = those_present(chain.dancers, absent)
  Chain { is_circle: chain.is_circle and dancers.size > 1, dancers }
}

// With ranks closed, the steps that are danced in place of these, which work for the full cast.
pub spec fn danced_steps(full: Cast, absent: [Dancer], steps: [TimedStep]) -> List<TimedStep> {
  last = steps.last() else return []
  earlier = steps[..steps.size - 1]
  before = danced_steps(full, absent, earlier)
  proof steps_keep_sound(full, earlier)
  action = danced_move(after_steps(full, earlier), absent, last.action) else return before
  before + [TimedStep { ..last, action }]
}

// What a move on the full cast's stage becomes with ranks closed, or none if it's left out.
pub spec fn danced_move(chains: [Chain], absent: [Dancer], move: Move) -> Move? {
  require names_fit(chains)

  match move {
    :enter(dancers) => {
      present = those_present(dancers, absent)
      if present.size > 0 { :enter(present) } else { none }
    }
    :exit(dancer) => {
      first = try present_with(chains, absent, dancer).first()
      :exit(if absent.has(dancer) { first } else { dancer })
    }
    :split(dancer) => {
      chain = try chain_of(chains, dancer)
      at = try chain.dancers.find(dancer)
      (ahead, behind) =
        (those_present(chain.dancers[..at], absent), those_present(chain.dancers[at..], absent))
      if chain.is_circle {
        if ahead.size + behind.size > 1 { :split((behind + ahead)[0]) } else { none }
      } else {
        if ahead.size > 0 and behind.size > 0 { :split(behind[0]) } else { none }
      }
    }
    :join(tail, leader) => {
      last = try present_with(chains, absent, tail).last()
      :join(last, try present_with(chains, absent, leader).first())
    }
    :circle(leader) => {
      present = present_with(chains, absent, leader)
      if present.size > 1 { :circle(present[0]) } else { none }
    }
    :solo(dancer) => {
      if not absent.has(dancer) and present_with(chains, absent, dancer).size > 1 {
        move
      } else {
        none
      }
    }
  }
}

// Whether a move names this dancer.
pub spec fn is_named_in(dancer: Dancer, move: Move) -> Bool {
  needs_on_stage(move, dancer) or (move is :enter(dancers) and dancers.has(dancer))
}

// A proof's names may be of any length, but those in a Move may not.
pub spec fn names_fit(chains: [Chain]) -> Bool {
  every chain in chains {
    every dancer in chain.dancers { dancer.size <= Size.max_items() }
  }
}

// Those who are present in the dancer's chain, leader first.
spec fn present_with(chains: [Chain], absent: [Dancer], dancer: Dancer) -> List<Dancer> {
  chain = chain_of(chains, dancer) else return []
  those_present(chain.dancers, absent)
}

// A Place, as a proof can hold it.
pub spec data Position {
  dancer: Dancer,
  part: Part = :offstage,
  right: Dancer? = none,
  left: Dancer? = none,
}

pub spec type Part =
  | offstage
  | solo
  | in_line(leader: Dancer, number: Int)
  | in_circle(leader: Dancer, number: Int)

pub spec fn position_of(place: Place) -> Position {
  part: Part = match place.role {
    :offstage => :offstage
    :solo => :solo
    :in_line(spot) => :in_line(spot.leader, spot.number)
    :in_circle(spot) => :in_circle(spot.leader, spot.number)
  }

  Position { dancer: place.dancer, part, right: place.right, left: place.left }
}

// Where a dancer is on this stage.
pub spec fn position_on(chains: [Chain], dancer: Dancer) -> Position {
  index = chain_with(chains, dancer) else return Position { dancer }
  dancers = chains[index].dancers
  at = dancers.find(dancer) else return Position { dancer }
  if dancers.size == 1 { return Position { dancer, part: :solo } }

  (right, left) = (dancers.get(at - 1), dancers.get(at + 1))
  if chains[index].is_circle {
    Position {
      dancer,
      part: :in_circle(dancers[0], at + 1),
      right: right else dancers.last(),
      left: left else dancers.first(),
    }
  } else {
    Position { dancer, part: :in_line(dancers[0], at + 1), right, left }
  }
}

// Whether this reason is true of the stage, and is about a dancer and a hand that the move needs.
pub spec fn is_reason(cast: Cast, chains: [Chain], move: Move, obstacle: Obstacle) -> Bool {
  match obstacle {
    :not_in_cast(dancer) => not cast.dancers.has(dancer)
      and (needs_on_stage(move, dancer) or (move is :enter(dancers) and dancers.has(dancer)))
    :absent(dancer) => needs_on_stage(move, dancer) and cast.absent.has(dancer)
    :offstage(dancer) => needs_on_stage(move, dancer)
      and cast.dancers.has(dancer)
      and not cast.absent.has(dancer)
      and chain_with(chains, dancer) is none
    :enters_twice(dancer) => move is :enter(dancers)
      and not cast.absent.has(dancer)
      and dancers.count_of(dancer) + Int(chain_with(chains, dancer) is not none) > 1
    :nobody_enters => move is :enter(dancers)
      and every dancer in dancers { cast.absent.has(dancer) }
    :left_hand_taken(dancer, holding) =>
      move is :join(tail, _) and tail == dancer and position_on(chains, dancer).left == holding
    :right_hand_taken(dancer, holding) => position_on(chains, dancer).right == holding
      and (move == :circle(dancer) or (move is :join(_, leader) and leader == dancer))
    :same_line(tail, leader) => move == :join(tail, leader)
      and chain_with(chains, tail) is not none
      and chain_with(chains, tail) == chain_with(chains, leader)
      and position_on(chains, tail).left is none
      and position_on(chains, leader).right is none
    :nobody_ahead(dancer) => move == :split(dancer)
      and chain_with(chains, dancer) is not none
      and position_on(chains, dancer).right is none
    :alone(dancer) => (move == :circle(dancer) or move == :solo(dancer))
      and position_on(chains, dancer).part == :solo
  }
}

spec fn needs_on_stage(move: Move, dancer: Dancer) -> Bool {
  match move {
    :enter(_) => false
    :join(tail, leader) => dancer == tail or dancer == leader
    :exit(named) | :split(named) | :circle(named) | :solo(named) => dancer == named
  }
}
