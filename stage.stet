// The stage at one moment, and the moves that change it.

import ./cast { Cast, Dancer }
import ./group { Group, Place }
import ./model { Chain, chains_of }
import ./names { printed }

pub type Move =
  // These dancers come on as a line, leader first, or one comes on as a solo. The line closes up
  // around any who are absent.
  | enter(List<Dancer>)
  // This dancer's whole line, circle or solo goes offstage.
  | exit(Dancer)
  // This dancer lets go of the one ahead, and leads those behind. A circle opens into a line.
  | split(Dancer)
  // The left hand of one line's tail takes the right hand of another line's leader. A soloist can
  // be either.
  | join(tail: Dancer, leader: Dancer)
  // This leader takes the hand of their own line's tail.
  | circle(Dancer)
  // This dancer steps out alone, and the others close the gap.
  | solo(Dancer)

pub Move is Shown {
  fn text(self) -> Text {
    match self {
      :enter([]) => "an empty entrance"
      :enter([dancer]) => "{printed(dancer)} enters"
      :enter(dancers) => "{dancers.map(dancer => printed(dancer)).join(", ")} enter"
      :exit(dancer) => "{printed(dancer)}'s group exits"
      :split(dancer) => "{printed(dancer)} splits off and leads"
      :join(tail, leader) => "{printed(leader)} joins behind {printed(tail)}"
      :circle(leader) => "{printed(leader)} closes the circle"
      :solo(dancer) => "{printed(dancer)} steps out for a solo"
    }
  }
}

// The same move, with a stand-in for each dancer that it names.
pub fn Move.recast(self, stand_in: fn(Dancer) -> Dancer) -> Move {
  match self {
    :enter(dancers) => :enter(dancers.map(stand_in))
    :exit(dancer) => :exit(stand_in(dancer))
    :split(dancer) => :split(stand_in(dancer))
    :join(tail, leader) => :join(stand_in(tail), stand_in(leader))
    :circle(leader) => :circle(stand_in(leader))
    :solo(dancer) => :solo(stand_in(dancer))
  }
}

// Why a move can't be made.
pub type Obstacle =
  | not_in_cast(Dancer)
  | absent(Dancer)
  | offstage(Dancer)
  // The dancer is on stage before their entrance, or is named twice in it.
  | enters_twice(Dancer)
  // Everyone in an entrance is absent, or it names nobody.
  | nobody_enters
  | left_hand_taken(dancer: Dancer, holding: Dancer)
  | right_hand_taken(dancer: Dancer, holding: Dancer)
  // A join names the two ends of one line.
  | same_line(tail: Dancer, leader: Dancer)
  // A split names a dancer whose right hand is already free.
  | nobody_ahead(Dancer)
  // A circle or a solo names a dancer who is already dancing alone.
  | alone(Dancer)

pub Obstacle is Shown {
  fn text(self) -> Text {
    match self {
      :not_in_cast(dancer) => "{printed(dancer)} isn't in the cast"
      :absent(dancer) => "{printed(dancer)} is absent"
      :offstage(dancer) => "{printed(dancer)} is offstage"
      :enters_twice(dancer) => "{printed(dancer)} would be on stage twice"
      :nobody_enters => "nobody is there to enter"
      :left_hand_taken(dancer, holding) =>
        "{printed(dancer)}'s left hand is holding {printed(holding)}"
      :right_hand_taken(dancer, holding) =>
        "{printed(dancer)}'s right hand is holding {printed(holding)}"
      :same_line(tail, leader) =>
        "{printed(tail)} and {printed(leader)} are the ends of the same line"
      :nobody_ahead(dancer) => "{printed(dancer)} has nobody ahead to let go of"
      :alone(dancer) => "{printed(dancer)} is dancing alone"
    }
  }
}

// Everyone in the cast, at one moment.
pub data Formation {
  // The order of the groups says nothing about where they stand.
  groups: List<Group>,
  // These are in the cast's order, and include those who are absent.
  offstage: List<Dancer>,
}

pub type Stage { pub readonly cast: Cast, pub readonly groups: List<Group> }
  // Nobody is on stage twice, and only the dancers who are present are there at all.
  claim every dancer: Dancer {
    appearances(@groups, dancer) <= Int(@cast.is_present(dancer))
  }

// How many spots in these groups the dancer fills.
pub spec fn appearances(groups: [Group], dancer: Dancer) -> Int {
  groups.sum(group => group.dancers.count_of(dancer))
}

pub spec fn Stage.chains(self) -> List<Chain> { chains_of(@groups) }

// Whether this is the stage that the model expects. If it allows no such move, nothing may succeed.
spec fn Stage.matches(self, expected: List<Chain>?, was_made: Bool) -> Bool {
  if was_made { expected == @chains() } else { expected is none }
}

spec fn Stage.is_stopped_by(self, move: Move, obstacle: Obstacle) -> Bool {
  model.is_reason(@cast, @chains(), move, obstacle)
}

// An empty stage, with the whole cast in the wings.
pub fn Stage.new(take cast: Cast) -> Stage { Stage { cast, groups: [] } }

pub fn Stage.formation(self) -> Formation {
  claim result.groups == @groups
  claim result.offstage == @cast.dancers.filter(dancer => appearances(@groups, dancer) == 0)
  claim every dancer: Dancer {
    appearances(result.groups, dancer) + result.offstage.count_of(dancer)
      == Int(@cast.dancers.has(dancer))
  }

  Formation { groups: @groups, offstage: @cast.dancers.filter(dancer => @find(dancer) is none) }
}

// Everyone's place, in the cast's order.
pub fn Stage.places(self) -> List<Place> {
  claim result.map(place => model.position_of(place))
    == @cast.dancers.map(dancer => model.position_on(@chains(), dancer))
  claim result.map(place => place.dancer) == @cast.dancers
  claim holds_are_mutual(result)

  prove every group in @groups {
    every dancer in group.dancers {
      appearances(@groups, dancer) > 0 and @cast.dancers.has(dancer)
    }
  }

  places = @cast.dancers.map(dancer => @place(dancer))
  prove every place in places {
    if place.left is some(other) {
      holds(@groups, place.dancer, other) and @cast.dancers.has(other)
    }
  }

  prove every place in places {
    if place.right is some(other) {
      holds(@groups, other, place.dancer) and @cast.dancers.has(other)
    }
  }

  places
}

// Whoever a dancer holds is in the list too, and holds that dancer with the opposite hand.
pub spec fn holds_are_mutual(places: [Place]) -> Bool {
  every place in places {
    (place.left is none
        or any other in places { place.left == other.dancer and other.right == place.dancer })
      and (place.right is none
        or any other in places { place.right == other.dancer and other.left == place.dancer })
  }
}

// Whether one dancer's left hand holds the other's right.
spec fn holds(groups: [Group], ahead: Dancer, behind: Dancer) -> Bool {
  any group in groups { group.holds(ahead, behind) }
}

spec fn are_together(groups: [Group], one: Dancer, other: Dancer) -> Bool {
  any group in groups { group.dancers.has(one) and group.dancers.has(other) }
}

pub fn Stage.place(self, dancer: Dancer) -> Place {
  claim model.position_of(result) == model.position_on(@chains(), dancer)
  claim result.dancer == dancer
  claim (result.role == :offstage) == (appearances(@groups, dancer) == 0)
  claim every other: Dancer { (result.left == other) == holds(@groups, dancer, other) }
  claim every other: Dancer { (result.right == other) == holds(@groups, other, dancer) }

  (index, at) = @find(dancer) else return Place { dancer, role: :offstage, right: none, left: none }
  @groups[index].place(at)
}

pub fn Stage.perform(edit self, move: Move) fails Obstacle {
  claim @matches(model.after_move(@cast, (old self).chains(), move), succeeds)
  claim if fails obstacle { (old self).is_stopped_by(move, obstacle) }
  claim @cast == old @cast
  claim if fails { identical(self, old self) }

  // Nobody comes on or goes off, except by an entrance or an exit.
  claim if move is not :enter(_) and move is not :exit(_) {
    every dancer: Dancer {
      appearances(@groups, dancer) == appearances(old @groups, dancer)
    }
  }

  match move {
    :enter(dancers) => @enter(dancers)
    :exit(dancer) => @exit(dancer)
    :split(dancer) => @split(dancer)
    :join(tail, leader) => @join(tail, leader)
    :circle(leader) => @circle(leader)
    :solo(dancer) => @solo(dancer)
  }
}

// Returns the index of the dancer's group, and the dancer's index within it.
pub fn Stage.find(self, dancer: Dancer) -> (Size, Size)? {
  claim (result is none) == (appearances(@groups, dancer) == 0)
  claim match result {
    none => model.chain_with(@chains(), dancer) is none
    some((index, at)) =>
      model.chain_with(@chains(), dancer) == index and @groups[index].dancers.find(dancer) == at
  }

  claim every index, group in @groups {
    every at, other in group.dancers {
      if other == dancer { result is some(found) and found.0 == index and found.1 == at }
    }
  }

  claim if result is some((index, at)) {
    index < @groups.size
      and at < @groups[index].dancers.size
      and @groups[index].dancers[at] == dancer
  }

  for index, group in @groups {
    if group.dancers.find(dancer) is some(at) { return (index, at) }
  }

  none
}

// Finds a dancer whom a move needs on stage.
fn Stage.locate(self, dancer: Dancer) -> (Size, Size) fails Obstacle {
  if @find(dancer) is some(found) { return found }
  if not @cast.dancers.has(dancer) { fail :not_in_cast(dancer) }
  if @cast.absent.has(dancer) { fail :absent(dancer) }
  fail :offstage(dancer)
}

fn Stage.enter(edit self, dancers: [Dancer]) fails Obstacle {
  claim @matches(model.after_entrance(@cast, (old self).chains(), dancers), succeeds)
  claim if fails obstacle { (old self).is_stopped_by(:enter(dancers), obstacle) }

  // Those who are present come on in the order that was written.
  claim if succeeds {
    @groups.size == old @groups.size + 1
      and @groups[..@groups.size - 1] == old @groups
      and @groups[@groups.size - 1].dancers
        == dancers.filter(dancer => not @cast.absent.has(dancer))
  }

  var present = List<Dancer>()
  for at, dancer in dancers {
    invariant present == dancers[..at].filter(other => not @cast.absent.has(other))
    invariant every other in dancers[..at] { @cast.dancers.has(other) }
    invariant every other in present {
      present.count_of(other) == 1 and model.chain_with(@chains(), other) is none
    }

    if not @cast.dancers.has(dancer) { fail :not_in_cast(dancer) }
    if @cast.absent.has(dancer) { continue }
    if present.has(dancer) or @find(dancer) is not none { fail :enters_twice(dancer) }
    present.push(dancer)
  }

  if present.is_empty() { fail :nobody_enters }
  @groups.push(Group.open(present))
}

fn Stage.exit(edit self, dancer: Dancer) fails Obstacle {
  claim @matches(model.after_exit((old self).chains(), dancer), succeeds)
  claim if fails obstacle { (old self).is_stopped_by(:exit(dancer), obstacle) }
  claim succeeds == (appearances(old @groups, dancer) > 0)

  // The dancer's group goes off and lets go. Everyone else stays, and keeps their holds.
  claim if succeeds {
    every other: Dancer {
      appearances(@groups, other)
        == if are_together(old @groups, dancer, other) {
          0
        } else {
          appearances(old @groups, other)
        }
    }
  }

  claim if succeeds {
    every ahead: Dancer, behind: Dancer {
      holds(@groups, ahead, behind)
        == (holds(old @groups, ahead, behind) and not are_together(old @groups, dancer, ahead))
    }
  }

  (index, _) = @locate(dancer)
  proof nobody_is_shared(@groups, index)
  prove every other: Dancer {
    are_together(@groups, dancer, other) == @groups[index].dancers.has(other)
  }

  @groups.remove(index)
}

fn Stage.split(edit self, dancer: Dancer) fails Obstacle {
  claim @matches(model.after_split((old self).chains(), dancer), succeeds)
  claim if fails obstacle { (old self).is_stopped_by(:split(dancer), obstacle) }
  claim succeeds == ((old self).place(dancer).right is not none)

  // It drops the hold of that dancer's right hand, and changes no other.
  claim if succeeds {
    every ahead: Dancer, behind: Dancer {
      holds(@groups, ahead, behind) == (holds(old @groups, ahead, behind) and behind != dancer)
    }
  }

  (index, at) = @locate(dancer)
  dancers = @groups[index].dancers
  if @groups[index].shape == :circle {
    @groups[index] = Group.open(dancers[at..] + dancers[..at])
    return
  }

  if at == 0 { fail :nobody_ahead(dancer) }
  @groups[index] = Group.open(dancers[..at])
  @groups.push(Group.open(dancers[at..]))
}

fn Stage.join(edit self, tail: Dancer, leader: Dancer) fails Obstacle {
  claim @matches(model.after_join((old self).chains(), tail, leader), succeeds)
  claim if fails obstacle { (old self).is_stopped_by(:join(tail, leader), obstacle) }

  // It's made exactly when these are free ends of two different groups.
  claim succeeds
    == (appearances(old @groups, tail) > 0
      and (old self).place(tail).left is none
      and appearances(old @groups, leader) > 0
      and (old self).place(leader).right is none
      and not (old @groups).any(group => group.dancers.has(tail) and group.dancers.has(leader)))

  // It adds that one hold, and nobody lets go.
  claim if succeeds {
    every ahead: Dancer, behind: Dancer {
      holds(@groups, ahead, behind)
        == (holds(old @groups, ahead, behind) or (ahead == tail and behind == leader))
    }
  }

  (front, _) = @locate(tail)
  (back, _) = @locate(leader)
  if @place(tail).left is some(holding) { fail :left_hand_taken(tail, holding) }
  if @place(leader).right is some(holding) { fail :right_hand_taken(leader, holding) }
  if front == back { fail :same_line(tail, leader) }

  prove @groups[front].dancers.last() == tail and @groups[back].dancers.first() == leader
  joined = @groups[front].followed_by(@groups[back])
  @groups[front] = joined
  @groups.remove(back)
}

fn Stage.circle(edit self, leader: Dancer) fails Obstacle {
  claim @matches(model.after_circle((old self).chains(), leader), succeeds)
  claim if fails obstacle { (old self).is_stopped_by(:circle(leader), obstacle) }
  claim succeeds
    == ((old self).place(leader).right is none and (old self).place(leader).left is not none)

  // The free left hand of the leader's own line takes the leader's right, and nobody lets go.
  claim if succeeds {
    every ahead: Dancer, behind: Dancer {
      holds(@groups, ahead, behind)
        == (holds(old @groups, ahead, behind)
          or (behind == leader
            and are_together(old @groups, leader, ahead)
            and (old self).place(ahead).left is none))
    }
  }

  (index, _) = @locate(leader)
  if @place(leader).right is some(holding) { fail :right_hand_taken(leader, holding) }
  if @groups[index].shape == :solo { fail :alone(leader) }
  @groups[index].shape = :circle
}

fn Stage.solo(edit self, dancer: Dancer) fails Obstacle {
  spec was = (old self).place(dancer)

  claim @matches(model.after_solo((old self).chains(), dancer), succeeds)
  claim if fails obstacle { (old self).is_stopped_by(:solo(dancer), obstacle) }
  claim succeeds == (was.right is not none or was.left is not none)

  // The dancer lets go with both hands, two neighbors take each other's, and no other hold changes.
  claim if succeeds {
    every ahead: Dancer, behind: Dancer {
      holds(@groups, ahead, behind)
        == ((holds(old @groups, ahead, behind) and ahead != dancer and behind != dancer)
          or (was.right == ahead and was.left == behind and ahead != behind))
    }
  }

  (index, at) = @locate(dancer)
  if @groups[index].shape == :solo { fail :alone(dancer) }
  proof nobody_is_shared(@groups, index)
  spec before = @groups
  prove was == @groups[index].place(at)
  @groups[index] = @groups[index].without(at)
  prove every ahead: Dancer, behind: Dancer {
    @groups[index].holds(ahead, behind)
      == ((before[index].holds(ahead, behind) and ahead != dancer and behind != dancer)
        or (was.right == ahead and was.left == behind and ahead != behind))
  }

  @groups.push(Group.open([dancer]))
}

// Nobody in one group is in another as well, or in that one twice.
proof fn nobody_is_shared(groups: [Group], index: Int) {
  require 0 <= index < groups.size
  require every dancer: Dancer { appearances(groups, dancer) <= 1 }

  claim groups[index].has_no_repeats()
  claim every other, group in groups {
    other == index or every dancer in group.dancers { not groups[index].dancers.has(dancer) }
  }

  dancers = groups[index].dancers
  prove every dancer in dancers { dancers.count_of(dancer) <= appearances(groups, dancer) }
}
