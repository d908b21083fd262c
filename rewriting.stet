// The three ways that an edit to the cast rewrites a piece's steps: swapping two parts, dropping a
// name from the entrances, and writing in the steps as they're danced.

part of piece

// Whether this is the earlier piece with two names exchanged, and nothing else changed.
pub spec fn Piece.is_swap_of(self, earlier: Piece, one: Dancer, other: Dancer) -> Bool {
  @phrases.size == earlier.phrases.size
    and every at, phrase in @phrases { phrase.is_swap_of(earlier.phrases[at], one, other) }
}

spec fn Phrase.is_swap_of(self, earlier: Phrase, one: Dancer, other: Dancer) -> Bool {
  @name == earlier.name
    and @length == earlier.length
    and @steps.size == earlier.steps.size
    and every index, step in @steps {
      step.count == earlier.steps[index].count
        and is_swapped_move(step.action, earlier.steps[index].action, one, other)
    }
}

spec fn is_swapped_move(now: Move, earlier: Move, one: Dancer, other: Dancer) -> Bool {
  match earlier {
    :enter(dancers) =>
      now is :enter(line) and line == dancers.map(dancer => swapped(dancer, one, other))
    :exit(dancer) => now == :exit(swapped(dancer, one, other))
    :split(dancer) => now == :split(swapped(dancer, one, other))
    :join(tail, leader) => now == :join(swapped(tail, one, other), swapped(leader, one, other))
    :circle(leader) => now == :circle(swapped(leader, one, other))
    :solo(dancer) => now == :solo(swapped(dancer, one, other))
  }
}

spec fn swapped(dancer: Dancer, one: Dancer, other: Dancer) -> Dancer {
  if dancer == one { other } else if dancer == other { one } else { dancer }
}

pub fn Piece.swap_parts(edit self, one: Dancer, other: Dancer) {
  claim @is_swap_of(old self, one, other)

  for at, edit phrase in @phrases {
    invariant @phrases.size == old @phrases.size
    invariant every done in 0..at { @phrases[done].is_swap_of((old @phrases)[done], one, other) }
    invariant every rest in at..@phrases.size { @phrases[rest] == (old @phrases)[rest] }

    spec written = phrase
    for index, edit step in phrase.steps {
      invariant phrase.name == written.name
        and phrase.length == written.length
        and phrase.steps.size == written.steps.size
      invariant every done in 0..index {
        phrase.steps[done].count == written.steps[done].count
          and is_swapped_move(phrase.steps[done].action, written.steps[done].action, one, other)
      }

      invariant every rest in index..phrase.steps.size { phrase.steps[rest] == written.steps[rest] }

      step.action = step.action.recast(dancer => {
        if dancer == one { other } else if dancer == other { one } else { dancer }
      })
    }
  }
}

// Whether this is the earlier piece with a name left out of its entrances, and no other change.
pub spec fn Piece.enters_without(self, earlier: Piece, dancer: Dancer) -> Bool {
  @phrases.size == earlier.phrases.size
    and every at, phrase in @phrases { phrase.enters_without(earlier.phrases[at], dancer) }
}

spec fn Phrase.enters_without(self, earlier: Phrase, dancer: Dancer) -> Bool {
  @name == earlier.name
    and @length == earlier.length
    and @steps.size == earlier.steps.size
    and every index, step in @steps {
      step.count == earlier.steps[index].count
        and is_move_without(step.action, earlier.steps[index].action, dancer)
    }
}

pub spec fn is_move_without(now: Move, earlier: Move, dancer: Dancer) -> Bool {
  :enter(dancers) = earlier else return now == earlier
  now is :enter(line) and line == dancers.filter(other => other != dancer)
}

pub fn Piece.drop_from_entrances(edit self, dancer: Dancer) {
  claim @enters_without(old self, dancer)

  for edit phrase in @phrases { phrase.drop_from_entrances(dancer) }
}

fn Phrase.drop_from_entrances(edit self, dancer: Dancer) {
  claim @enters_without(old self, dancer)

  for edit step in @steps {
    if edit step.action is :enter(line) { line.retain(other => other != dancer) }
  }
}

// Whether this is the earlier piece with just these steps left, each with its move from this list,
// and no other change.
pub spec fn Piece.is_rewrite_of(self, earlier: Piece, kept: [TimedStep]) -> Bool {
  @phrases.size == earlier.phrases.size
    and every at, phrase in @phrases { phrase.is_rewrite_of(earlier.phrases[at], at, kept) }
}

spec fn Phrase.is_rewrite_of(self, earlier: Phrase, at: Int, kept: [TimedStep]) -> Bool {
  @name == earlier.name
    and @length == earlier.length
    and @steps == rewritten_steps(earlier.steps, at, kept)
}

// Those of a phrase's steps that are kept, with their new moves, as listed and on the same counts.
spec fn rewritten_steps(written: [Step], phrase: Int, kept: [TimedStep]) -> List<Step> {
  last = written.last() else return []
  earlier = rewritten_steps(written[..written.size - 1], phrase, kept)
  action = move_at(kept, phrase, written.size - 1) else return earlier
  earlier + [Step { count: last.count, action }]
}

spec fn move_at(steps: [TimedStep], phrase: Int, index: Int) -> Move? {
  last = steps.last() else return none
  if last.timing.phrase == phrase and last.index == index { return last.action }
  move_at(steps[..steps.size - 1], phrase, index)
}

// Gives each of these steps its new move, where it's written, and deletes all the others.
pub fn Piece.rewrite_as(edit self, steps: [TimedStep]) {
  claim @is_rewrite_of(old self, steps)

  var moves = Map<(Size, Size), Move>()
  for done, step in steps {
    invariant every at: Size, index: Size {
      moves.get((at, index)) == move_at(steps[..done], at, index)
    }

    moves[(step.timing.phrase, step.index)] = step.action
  }

  for at, edit phrase in @phrases {
    invariant @phrases.size == old @phrases.size
    invariant every done in 0..at {
      @phrases[done].is_rewrite_of((old @phrases)[done], done, steps)
    }

    invariant every rest in at..@phrases.size { @phrases[rest] == (old @phrases)[rest] }

    var kept = List<Step>()
    for index, step in phrase.steps {
      invariant kept == rewritten_steps(phrase.steps[..index], at, steps)
      invariant every other in kept { 1 <= other.count <= phrase.length }

      if moves.get((at, index)) is some(action) { kept.push(Step { count: step.count, action }) }
    }

    phrase.steps = kept
  }
}
