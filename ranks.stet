// Closing ranks: who takes over each step of a piece that's danced short-handed.

import ./cast { Cast, Dancer }
import ./group { Group }
import ./model { after_steps, those_present }
import ./piece { TimedStep }
import ./rehearsal
import ./stage { Move, Stage }

// A step that's danced otherwise than it's written, and what those present do in its place.
pub data Change {
  step: TimedStep,
  // This is none if the step is left out.
  danced: Move?,
}

pub Change is Shown {
  fn text(self) -> Text {
    now: Text = if @danced is some(move) { "{move}" } else { "left out" }
    "{@step.timing}: {@step.action}; now {now}"
  }
}

// What becomes of any written step: it's danced as written, as another move, or not at all.
data Fate { step: TimedStep, danced: Move? }

// The steps that are danced without these dancers, in place of ones that work for the full cast.
pub fn as_danced(full: Cast, absent: [Dancer], steps: [TimedStep]) -> List<TimedStep> {
  claim result == model.danced_steps(full, absent, steps)

  proof fates_are_danced(full, absent, steps)
  walk_through(full, absent, steps)
    .filter_map(fate => fate.danced.map(action => TimedStep { ..fate.step, action }))
}

// Those of the steps that are then danced otherwise than they're written.
pub fn changes(full: Cast, absent: [Dancer], steps: [TimedStep]) -> List<Change> {
  claim result == expected_changes(full, absent, steps)

  var found = List<Change>()
  for fate in walk_through(full, absent, steps) {
    if fate.danced != fate.step.action {
      found.push(Change { step: fate.step, danced: fate.danced })
    }
  }

  found
}

// The steps that the model alters or leaves out.
pub spec fn expected_changes(full: Cast, absent: [Dancer], steps: [TimedStep]) -> List<Change> {
  fates(full, absent, steps)
    .filter(fate => fate.danced != fate.step.action)
    .map(fate => Change { step: fate.step, danced: fate.danced })
}

// Each step, with the move that the model dances in its place.
spec fn fates(full: Cast, absent: [Dancer], steps: [TimedStep]) -> List<Fate> {
  step = steps.last() else return []
  earlier = steps[..steps.size - 1]
  proof model.steps_keep_sound(full, earlier)
  danced = model.danced_move(after_steps(full, earlier), absent, step.action)
  fates(full, absent, earlier) + [Fate { step, danced }]
}

proof fn fates_are_danced(full: Cast, absent: [Dancer], steps: [TimedStep]) {
  claim model.danced_steps(full, absent, steps)
    == fates(full, absent, steps)
      .filter_map(fate => fate.danced.map(action => TimedStep { ..fate.step, action }))

  if steps.size > 0 { fates_are_danced(full, absent, steps[..steps.size - 1]) }
}

// What becomes of every step, even one that stays as it's written.
fn walk_through(full: Cast, absent: [Dancer], steps: [TimedStep]) -> List<Fate> {
  claim result == fates(full, absent, steps)

  missing = Set.of(absent)
  var stage = Stage.new(full), found = List<Fate>()
  for at, step in steps {
    invariant stage.cast == full and stage.chains() == after_steps(full, steps[..at])

    proof {
      model.steps_keep_sound(full, steps[..at])
      model.same_absences(stage.chains(), absent, missing.keys(), step.action)
    }

    found.push(Fate { step, danced: danced_move(stage, missing, step.action) })
    _ = rehearsal.attempt(edit stage, step)
  }

  found
}

// The move that those present make in place of a written one, or none if it's left out. The stage
// is the full cast's, just before a move that works there.
fn danced_move(stage: Stage, absent: Set<Dancer>, move: Move) -> Move? {
  proved require model.is_sound(stage.chains())

  claim result == model.danced_move(stage.chains(), absent.keys(), move)

  proof model.one_chain_each(stage.chains())
  match move {
    :enter(dancers) => {
      present = dancers.filter(dancer => not absent.has(dancer))
      prove present == those_present(dancers, absent.keys())
      if present.is_empty() { none } else { :enter(present) }
    }
    :exit(dancer) => {
      (index, _) = try stage.find(dancer)
      first = try first_present(stage.groups[index].dancers, absent)
      if absent.has(dancer) { :exit(first) } else { move }
    }
    :split(dancer) => {
      (index, at) = try stage.find(dancer)
      :split(try leader_after_split(stage.groups[index], at, absent))
    }
    :join(tail, leader) => {
      (front, _) = try stage.find(tail)
      (back, _) = try stage.find(leader)
      last = try last_present(stage.groups[front].dancers, absent)
      :join(last, try first_present(stage.groups[back].dancers, absent))
    }
    :circle(leader) => {
      (index, _) = try stage.find(leader)
      first = try first_present(stage.groups[index].dancers, absent)
      if has_company(first, stage.groups[index], absent) { :circle(first) } else { none }
    }
    :solo(dancer) => {
      (index, _) = try stage.find(dancer)
      if absent.has(dancer) { return none }
      if has_company(dancer, stage.groups[index], absent) { move } else { none }
    }
  }
}

// Who lets go when a group splits at this index, or none if it parts no two present dancers.
fn leader_after_split(group: Group, at: Size, absent: Set<Dancer>) -> Dancer? {
  require at < group.dancers.size
  proved require every dancer in group.dancers { group.dancers.count_of(dancer) == 1 }

  spec front = those_present(group.dancers[..at], absent.keys())
  spec back = those_present(group.dancers[at..], absent.keys())
  claim result
    == if group.shape == :circle {
      if front.size + back.size > 1 { (back + front).first() } else { none }
    } else {
      if front.size > 0 { back.first() } else { none }
    }

  ahead = first_present(group.dancers[..at], absent)
  behind = first_present(group.dancers[at..], absent)
  if group.shape != :circle {
    return if ahead is none { none } else { behind }
  }

  leader = try (behind else ahead)
  if has_company(leader, group, absent) { leader } else { none }
}

fn first_present(dancers: [Dancer], absent: Set<Dancer>) -> Dancer? {
  claim result == those_present(dancers, absent.keys()).first()

  dancers.first_where(dancer => not absent.has(dancer))
}

fn last_present(dancers: [Dancer], absent: Set<Dancer>) -> Dancer? {
  claim result == those_present(dancers, absent.keys()).last()

  dancers.last_where(dancer => not absent.has(dancer))
}

// Whether anyone else in the dancer's group is present.
fn has_company(dancer: Dancer, group: Group, absent: Set<Dancer>) -> Bool {
  claim if group.dancers.count_of(dancer) == 1 and not absent.has(dancer) {
    result == (those_present(group.dancers, absent.keys()).size > 1)
  }

  group.dancers.any(other => other != dancer and not absent.has(other))
}
