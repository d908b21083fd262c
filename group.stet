// One line, circle or solo, and the holds within it.

import ./cast { Dancer }
import ./names { printed }

pub type Shape = solo | line | circle

// Dancers who are linked by their hands. Each one's left hand holds the right hand of the next, and
// in a circle the last one's left hand holds the leader's right.
pub data Group {
  shape: Shape,
  // The leader comes first.
  dancers: List<Dancer>,
} where dancers.size >= 1 and (shape == :solo) == (dancers.size == 1)

// A dancer's spot in a group. The leader is number 1.
pub data Spot { leader: Dancer, number: Size }

pub type Role = offstage | solo | in_line(Spot) | in_circle(Spot)

// Where a dancer is, and who their neighbors are.
pub data Place {
  dancer: Dancer,
  role: Role,
  // Whom the right hand holds, which is the dancer ahead.
  right: Dancer?,
  // Whom the left hand holds, which is the dancer behind.
  left: Dancer?,
}

pub Place is Shown {
  fn text(self) -> Text {
    var text: Text = match @role {
      :offstage => "offstage"
      :solo => "solo"
      :in_line(spot) => spot.describe("line")
      :in_circle(spot) => spot.describe("circle")
    }

    if @right is some(ahead) { text.add(", right hand to {printed(ahead)}") }
    if @left is some(behind) { text.add(", left hand to {printed(behind)}") }
    text
  }
}

fn Spot.describe(self, shape: Str) -> Text {
  if @number == 1 {
    "leading the {shape}"
  } else {
    "number {@number} in {printed(@leader)}'s {shape}"
  }
}

// A line of these dancers, or a solo if there's just one.
pub fn Group.open(take dancers: List<Dancer>) -> Group {
  require dancers.size >= 1

  Group { shape: if dancers.size == 1 { :solo } else { :line }, dancers }
}

// The line that's made when this group's tail takes the hand of the other's leader.
pub fn Group.followed_by(self, back: Group) -> Group {
  require @shape != :circle, back.shape != :circle

  claim result.dancers == @dancers + back.dancers
  claim every ahead: Dancer, behind: Dancer {
    result.holds(ahead, behind)
      == (@holds(ahead, behind)
        or back.holds(ahead, behind)
        or (@dancers.last() == ahead and back.dancers.first() == behind))
  }

  Group { shape: :line, dancers: @dancers + back.dancers }
}

// The group that's left when one dancer steps out and the others close the gap.
pub fn Group.without(self, at: Size) -> Group {
  require @dancers.size >= 2, at < @dancers.size

  claim result.dancers == @dancers.without(at)
  claim if @has_no_repeats() {
    every ahead: Dancer, behind: Dancer {
      result.holds(ahead, behind)
        == ((@holds(ahead, behind) and ahead != @dancers[at] and behind != @dancers[at])
          or (@place(at).right == ahead and @place(at).left == behind and ahead != behind))
    }
  }

  dancers = @dancers[..at] + @dancers[at + 1..]
  Group { shape: if dancers.size == 1 { :solo } else { @shape }, dancers }
}

// Whether one dancer's left hand holds the other's right.
pub spec fn Group.holds(self, ahead: Dancer, behind: Dancer) -> Bool {
  (any at in 1..@dancers.size { @dancers[at - 1] == ahead and @dancers[at] == behind })
    or (@shape == :circle and @dancers.last() == ahead and @dancers.first() == behind)
}

pub spec fn Group.has_no_repeats(self) -> Bool {
  every later in 0..@dancers.size {
    every earlier in 0..later { @dancers[earlier] != @dancers[later] }
  }
}

pub fn Group.place(self, at: Size) -> Place {
  require at < @dancers.size

  spot = Spot { leader: @dancers[0], number: at + 1 }
  is_circle = @shape == :circle
  Place {
    dancer: @dancers[at],
    role: match @shape {
      :solo => :solo
      :line => :in_line(spot)
      :circle => :in_circle(spot)
    },
    right: if is_circle and at == 0 { @dancers.last() } else { @dancers.get(at - 1) },
    left: if is_circle and at == @dancers.size - 1 {
      @dancers.first()
    } else {
      @dancers.get(at + 1)
    },
  }
}
