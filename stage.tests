// In these tests each dancer's name is one letter.
fn names(letters: Str) -> List<Dancer> { letters.char_list().map(letter => "{letter}") }

// A stage with a cast of A to F, on which each word has entered as a line.
fn staged(lines: Str, absent: Str = "") -> Stage {
  var cast = Cast.new(names("ABCDEF"))
  for dancer in names(absent) { cast.mark_absent(dancer) }

  var stage = Stage.new(cast)
  for line in lines.words() { stage.enter(names(line)) }
  stage
}

// A word for each group, with circles in parentheses.
fn Stage.sketch(self) -> Text {
  words = @groups.map(group => {
    letters = group.dancers.join("")
    if group.shape == :circle { "({letters})" } else { letters }
  })

  words.join(" ")
}

test "a line's leader has a free right hand, and its last dancer a free left" {
  stage = staged("ABC D")
  expect stage.place("A") == Place {
    dancer: "A",
    role: :in_line(group.Spot { leader: "A", number: 1 }),
    right: none,
    left: "B",
  }

  expect stage.place("B").right == "A" and stage.place("B").left == "C"
  expect stage.place("C").right == "B" and stage.place("C").left is none
  expect stage.place("D") == Place { dancer: "D", role: :solo, right: none, left: none }
  expect stage.place("E") == Place { dancer: "E", role: :offstage, right: none, left: none }
}

test "an entrance closes up around those who are absent" {
  expect staged("DBCA", absent: "B").sketch() == "DCA"
  expect staged("DBCA", absent: "DA").sketch() == "BC"
  expect staged("AB", absent: "A").place("B").role == :solo
  expect staged("AB", absent: "AB") fails Obstacle.nobody_enters
}

test "only a member of the cast who is offstage can enter" {
  expect staged("AB CA") fails Obstacle.enters_twice("A")
  expect staged("ABA") fails Obstacle.enters_twice("A")
  expect staged("AZ") fails Obstacle.not_in_cast("Z")
}

test "an exit takes the dancer's whole group off" {
  var stage = staged("ABC DE", absent: "F")
  stage.exit("B")
  expect stage.sketch() == "DE"
  expect stage.formation().offstage == names("ABCF")
  expect stage.exit("A") fails :offstage("A")
  expect stage.exit("F") fails :absent("F")
  expect stage.exit("Z") fails :not_in_cast("Z")
}
