import /tests/helpers { lettered }

// A stage with a cast of A to F, on which each word has entered as a line.
fn staged(lines: Str, absent: Str = "") -> Stage {
  var cast = Cast.new(lettered("ABCDEF"))
  for dancer in lettered(absent) { cast.mark_absent(dancer) }

  var stage = Stage.new(cast)
  for line in lines.words() { stage.enter(lettered(line)) }
  stage
}

// A word for each group, with circles in parentheses.
fn Stage.sketch(self) -> Text {
  words = @groups.map(group => {
    letters = group.dancers.join("")
    if group.shape == :circle { "({letters})" } else { letters }
  })

  words.join(" ")
}

test "a line's leader has a free right hand, and its last dancer a free left" {
  stage = staged("ABC D")
  expect stage.place("A") == Place {
    dancer: "A",
    role: :in_line(group.Spot { leader: "A", number: 1 }),
    right: none,
    left: "B",
  }

  expect stage.place("B").right == "A" and stage.place("B").left == "C"
  expect stage.place("C").right == "B" and stage.place("C").left is none
  expect stage.place("D") == Place { dancer: "D", role: :solo, right: none, left: none }
  expect stage.place("E") == Place { dancer: "E", role: :offstage, right: none, left: none }
}

test "an entrance closes up around those who are absent" {
  expect staged("DBCA", absent: "B").sketch() == "DCA"
  expect staged("DBCA", absent: "DA").sketch() == "BC"
  expect staged("AB", absent: "A").place("B").role == :solo
  expect staged("AB", absent: "AB") fails Obstacle.nobody_enters
}

test "only a member of the cast who is offstage can enter" {
  expect staged("AB CA") fails Obstacle.enters_twice("A")
  expect staged("ABA") fails Obstacle.enters_twice("A")
  expect staged("AZ") fails Obstacle.not_in_cast("Z")
}

test "an exit takes the dancer's whole group off" {
  var stage = staged("ABC DE", absent: "F")
  stage.exit("B")
  expect stage.sketch() == "DE"
  expect stage.formation().offstage == lettered("ABCF")
  expect stage.exit("A") fails :offstage("A")
  expect stage.exit("F") fails :absent("F")
  expect stage.exit("Z") fails :not_in_cast("Z")
}

fn after(lines: Str, moves: [Move]) -> Text {
  var stage = staged(lines)
  for move in moves { stage.perform(move) }
  stage.sketch()
}

test "a split makes a new leader" {
  expect after("ABCD", [:split("C")]) == "AB CD"
  expect after("AB", [:split("B")]) == "A B"
  expect after("ABCD", [:circle("A"), :split("C")]) == "CDAB"
  expect after("ABCD", [:circle("A"), :split("A")]) == "ABCD"
  expect after("ABCD", [:split("A")]) fails Obstacle.nobody_ahead("A")
  expect after("A", [:split("A")]) fails Obstacle.nobody_ahead("A")
}

test "lines and solos join at their free ends" {
  expect after("AB CD", [:join("B", "C")]) == "ABCD"
  expect after("AB CD", [:join("D", "A")]) == "CDAB"
  expect after("A B", [:join("B", "A")]) == "BA"
}

test "they join nowhere else" {
  expect after("AB CD", [:join("A", "C")]) fails Obstacle.left_hand_taken("A", "B")
  expect after("AB CD", [:join("B", "D")]) fails Obstacle.right_hand_taken("D", "C")
  expect after("AB CD", [:circle("A"), :join("B", "C")]) fails Obstacle.left_hand_taken("B", "A")
  expect after("AB", [:join("B", "A")]) fails Obstacle.same_line("B", "A")
  expect after("A", [:join("A", "A")]) fails Obstacle.same_line("A", "A")
  expect after("AB", [:join("B", "C")]) fails Obstacle.offstage("C")
}

test "only a line's leader can close it into a circle" {
  var stage = staged("ABC D")
  expect stage.circle("B") fails :right_hand_taken("B", "A")
  expect stage.circle("D") fails :alone("D")

  stage.circle("A")
  expect stage.place("A").right == "C" and stage.place("C").left == "A"
  expect stage.circle("A") fails :right_hand_taken("A", "C")
}

test "the others close the gap that a soloist leaves" {
  expect after("ABC", [:solo("B")]) == "AC B"
  expect after("ABC", [:solo("A")]) == "BC A"
  expect after("ABC", [:circle("A"), :solo("A")]) == "(BC) A"
  expect after("AB", [:circle("A"), :solo("A")]) == "B A"
  expect after("A", [:solo("A")]) fails Obstacle.alone("A")
}
