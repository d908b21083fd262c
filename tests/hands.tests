// A slow model of the stage that has no lines, only pairs of hands. It calls none of the library.

import /cast { Dancer }
import /group { Place, Role, Spot }
import /stage { Move, Obstacle }

pub data Hands {
  cast: List<Dancer>,
  absent: List<Dancer> = [],
  on_stage: List<Dancer> = [],
  // The first dancer's left hand holds the second's right.
  holds: List<(Dancer, Dancer)> = [],
  circle_leaders: List<Dancer> = [],
}

fn Hands.left(self, dancer: Dancer) -> Dancer? {
  @holds.first_where(hold => hold.0 == dancer).map(hold => hold.1)
}

fn Hands.right(self, dancer: Dancer) -> Dancer? {
  @holds.first_where(hold => hold.1 == dancer).map(hold => hold.0)
}

// Follows right hands as far as a leader.
fn Hands.spot(self, dancer: Dancer) -> Spot {
  var spot = Spot { leader: dancer, number: 1 }
  while not @circle_leaders.has(spot.leader) {
    ahead = @right(spot.leader) else break
    spot = Spot { leader: ahead, number: spot.number + 1 }
  }

  spot
}

pub fn Hands.place(self, dancer: Dancer) -> Place {
  (left, right, spot) = (@left(dancer), @right(dancer), @spot(dancer))
  role: Role = if not @on_stage.has(dancer) {
    :offstage
  } else if left is none and right is none {
    :solo
  } else if @circle_leaders.has(spot.leader) {
    :in_circle(spot)
  } else {
    :in_line(spot)
  }

  Place { dancer, role, right, left }
}

// Returns false, and changes nothing, if the move can't be made.
pub fn Hands.perform(edit self, move: Move) -> Bool {
  match move {
    :enter(dancers) => {
      line = dancers.filter(dancer => not @absent.has(dancer))
      if line.is_empty() or Set.of(line).size < line.size { return false }
      if line.any(dancer => @on_stage.has(dancer) or not @cast.has(dancer)) { return false }
      @on_stage.extend(line)
      for at in 1..line.size { @holds.push((line[at - 1], line[at])) }
    }
    :exit(dancer) => {
      if not @on_stage.has(dancer) { return false }
      staying = @on_stage.filter(other => @spot(other).leader != @spot(dancer).leader)
      @holds.retain(hold => staying.has(hold.0))
      @circle_leaders.retain(leader => staying.has(leader))
      @on_stage = staying
    }
    :split(dancer) => {
      if @right(dancer) is none { return false }
      spot = @spot(dancer)
      @circle_leaders.retain(leader => leader != spot.leader)
      @holds.retain(hold => hold.1 != dancer)
    }
    :join(tail, leader) => {
      if not @on_stage.has(tail) or not @on_stage.has(leader) { return false }
      if @left(tail) is not none or @right(leader) is not none { return false }
      if @spot(tail).leader == leader { return false }
      @holds.push((tail, leader))
    }
    :circle(leader) => {
      if @right(leader) is not none { return false }
      var tail = @left(leader) else return false
      while @left(tail) is some(behind) { tail = behind }
      @holds.push((tail, leader))
      @circle_leaders.push(leader)
    }
    :solo(dancer) => {
      (left, right) = (@left(dancer), @right(dancer))
      if left is none and right is none { return false }
      was_leader = @circle_leaders.has(dancer)
      @holds.retain(hold => hold.0 != dancer and hold.1 != dancer)
      @circle_leaders.retain(leader => leader != dancer)
      if right is some(ahead) and left is some(behind) {
        if ahead == behind {
          @circle_leaders.retain(leader => leader != ahead)
        } else {
          @holds.push((ahead, behind))
          if was_leader { @circle_leaders.push(behind) }
        }
      }
    }
  }

  true
}

pub fn Hands.places(self) -> List<Place> { @cast.map(dancer => @place(dancer)) }

// The same stage, once each of these dancers has stepped out and gone off.
pub fn Hands.without(self, missing: [Dancer]) -> Hands {
  var rest = copy self
  for dancer in missing {
    _ = rest.perform(:solo(dancer))
    _ = rest.perform(:exit(dancer))
  }

  rest
}

// What's danced with ranks closed in place of a move that works here, or none if it's left out.
pub fn Hands.as_danced(self, move: Move, missing: [Dancer]) -> Move? {
  var after = copy self
  expect after.perform(move)
  if after.without(missing).places() == @without(missing).places() { return none }

  match move {
    :enter(dancers) => :enter(dancers.filter(dancer => not missing.has(dancer)))
    :exit(dancer) if missing.has(dancer) => :exit(@back_from(@spot(dancer).leader, missing))
    :exit(_) | :solo(_) => move
    :split(dancer) => :split(@back_from(dancer, missing))
    :join(tail, leader) => :join(@forward_from(tail, missing), @back_from(leader, missing))
    :circle(leader) => :circle(@back_from(leader, missing))
  }
}

// Follows left hands as far as someone who is present.
fn Hands.back_from(self, dancer: Dancer, missing: [Dancer]) -> Dancer {
  if not missing.has(dancer) { return dancer }
  @back_from(@left(dancer) else panic("nobody behind is present"), missing)
}

fn Hands.forward_from(self, dancer: Dancer, missing: [Dancer]) -> Dancer {
  if not missing.has(dancer) { return dancer }
  @forward_from(@right(dancer) else panic("nobody ahead is present"), missing)
}

// Whether this reason for refusing a move is true, and is about a dancer whom the move names.
pub fn Hands.is_stopped_by(self, move: Move, obstacle: Obstacle) -> Bool {
  named: List<Dancer> = match move {
    :enter(dancers) => dancers
    :join(tail, leader) => [tail, leader]
    :exit(dancer) | :split(dancer) | :circle(dancer) | :solo(dancer) => [dancer]
  }

  is_entrance = move is :enter(_)
  match obstacle {
    :not_in_cast(dancer) => named.has(dancer) and not @cast.has(dancer)
    :absent(dancer) => not is_entrance and named.has(dancer) and @absent.has(dancer)
    :offstage(dancer) => not is_entrance
      and named.has(dancer)
      and @cast.has(dancer)
      and not @absent.has(dancer)
      and not @on_stage.has(dancer)
    :enters_twice(dancer) => is_entrance
      and not @absent.has(dancer)
      and named.count(other => other == dancer) + Int(@on_stage.has(dancer)) > 1
    :nobody_enters => is_entrance and named.all(dancer => @absent.has(dancer))
    :left_hand_taken(dancer, holding) =>
      move is :join(tail, _) and tail == dancer and @left(dancer) == holding
    :right_hand_taken(dancer, holding) => (move is :join(_, _) or move is :circle(_))
      and named.last() == dancer
      and @right(dancer) == holding
    :same_line(tail, leader) =>
      move == :join(tail, leader) and @left(tail) is none and @spot(tail).leader == leader
    :nobody_ahead(dancer) =>
      move == :split(dancer) and @on_stage.has(dancer) and @right(dancer) is none
    :alone(dancer) =>
      (move == :circle(dancer) or move == :solo(dancer)) and @place(dancer).role == :solo
  }
}
