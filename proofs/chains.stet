// What each move does to each dancer's chain, whatever order the chains are listed in.

part of model

pub spec fn is_sound(chains: [Chain]) -> Bool { are_apart(chains) and names_fit(chains) }

// Whether nobody is on stage twice.
spec fn are_apart(chains: [Chain]) -> Bool {
  every dancer: Dancer { chains.sum(chain => chain.dancers.count_of(dancer)) <= 1 }
}

pub proof fn steps_keep_sound(cast: Cast, steps: [TimedStep]) {
  claim is_sound(after_steps(cast, steps))

  if steps.last() is some(last) {
    earlier = steps[..steps.size - 1]
    steps_keep_sound(cast, earlier)
    moves_keep_sound(cast, after_steps(cast, earlier), last.action)
  }
}

proof fn moves_keep_sound(cast: Cast, chains: [Chain], move: Move) {
  require is_sound(chains)

  claim if after_move(cast, chains, move) is some(after) { names_fit(after) }
  claim if after_move(cast, chains, move) is some(after) { are_apart(after) }

  if move is :enter(dancers) {
    prove if after_entrance(cast, chains, dancers) is some(after) { are_apart(after) }
  }
}

// Everyone in a chain is there once, and is in no other.
pub proof fn one_chain_each(chains: [Chain]) {
  require is_sound(chains)

  claim every index, chain in chains {
    every dancer in chain.dancers {
      chain.dancers.count_of(dancer) == 1 and chain_with(chains, dancer) == index
    }
  } by {
    is_only_here(chains, index, dancer)
  }
}

proof fn is_only_here(chains: [Chain], index: Int, dancer: Dancer) {
  require 0 <= index < chains.size, chains[index].dancers.has(dancer)
  require chains.sum(chain => chain.dancers.count_of(dancer)) <= 1

  claim chains[index].dancers.count_of(dancer) == 1 and chain_with(chains, dancer) == index
}

// Whether everyone keeps their chain, except for these dancers.
spec fn moves_only(moved: [Dancer], before: [Chain], after: [Chain]) -> Bool {
  every dancer: Dancer {
    moved.has(dancer) or chain_of(after, dancer) == chain_of(before, dancer)
  }
}

// Whether this is the chain of everyone in it.
spec fn is_formed(chain: Chain, chains: [Chain]) -> Bool {
  every dancer in chain.dancers { chain_of(chains, dancer) == chain }
}

proof fn entrance_effect(cast: Cast, chains: [Chain], dancers: [Dancer]) {
  spec present = those_present(dancers, cast.absent)
  claim if after_entrance(cast, chains, dancers) is some(after) {
    moves_only(present, chains, after) and is_formed(line(present), after)
  }
}

proof fn exit_effect(chains: [Chain], dancer: Dancer) {
  require is_sound(chains)

  claim if after_exit(chains, dancer) is some(after) and chain_of(chains, dancer) is some(chain) {
    moves_only(chain.dancers, chains, after)
      and every other in chain.dancers { chain_of(after, other) is none }
  }

  one_chain_each(chains)
}

proof fn split_effect(chains: [Chain], dancer: Dancer) {
  require is_sound(chains)
  require if after_split(chains, dancer) is some(after) { is_sound(after) }

  claim if after_split(chains, dancer) is some(after)
      and chain_of(chains, dancer) is some(chain)
      and chain.dancers.find(dancer) is some(at) {
    moves_only(chain.dancers, chains, after)
      and if chain.is_circle {
        is_formed(line(chain.dancers[at..] + chain.dancers[..at]), after)
      } else {
        is_formed(line(chain.dancers[..at]), after) and is_formed(line(chain.dancers[at..]), after)
      }
  }

  if after_split(chains, dancer) is some(after) { all_are_formed(after) }
}

proof fn join_effect(chains: [Chain], tail: Dancer, leader: Dancer) {
  require is_sound(chains)

  claim if after_join(chains, tail, leader) is some(after)
      and chain_of(chains, tail) is some(front)
      and chain_of(chains, leader) is some(back) {
    moves_only(front.dancers + back.dancers, chains, after)
      and is_formed(line(front.dancers + back.dancers), after)
  }

  one_chain_each(chains)
}

proof fn circle_effect(chains: [Chain], leader: Dancer) {
  require is_sound(chains)

  claim if after_circle(chains, leader) is some(after) and chain_of(chains, leader) is some(chain) {
    moves_only(chain.dancers, chains, after)
      and is_formed(Chain { is_circle: true, dancers: chain.dancers }, after)
  }

  one_chain_each(chains)
}

proof fn solo_effect(chains: [Chain], dancer: Dancer) {
  require is_sound(chains)
  require if after_solo(chains, dancer) is some(after) { is_sound(after) }

  claim if after_solo(chains, dancer) is some(after)
      and chain_of(chains, dancer) is some(chain)
      and chain.dancers.find(dancer) is some(at) {
    moves_only(chain.dancers, chains, after)
      and chain_of(after, dancer) == line([dancer])
      and is_formed(
        Chain {
          is_circle: chain.is_circle and chain.dancers.size > 2,
          dancers: chain.dancers.without(at),
        },
        after,
      )
  }

  if after_solo(chains, dancer) is some(after) { all_are_formed(after) }
}

proof fn all_are_formed(chains: [Chain]) {
  require is_sound(chains)

  claim every chain in chains { is_formed(chain, chains) }

  one_chain_each(chains)
}
