import /tests/helpers { lettered }

// How a move is danced on a stage with a group for each word. A circle is in parentheses.
fn danced(groups: Str, move: Move, absent: Str) -> Move? {
  var stage = Stage.new(Cast.new(lettered("ABCDEF")))
  for word in groups.words() {
    dancers = lettered(word.trim_prefix("(").trim_suffix(")"))
    stage.perform(:enter(dancers))
    if word.starts_with("(") { stage.perform(:circle(dancers[0])) }
  }

  danced_move(stage, Set.of(lettered(absent)), move)
}

test "an entrance brings on those who are present" {
  expect danced("", :enter(lettered("DBCA")), absent: "B") == :enter(lettered("DCA"))
  expect danced("", :enter(lettered("AB")), absent: "AB") is none
}

test "an exit passes to the group's first present dancer, if it names an absent one" {
  expect danced("ABCD", :exit("C"), absent: "AC") == :exit("B")
  expect danced("ABCD", :exit("C"), absent: "A") == :exit("C")
  expect danced("AB CD", :exit("A"), absent: "AB") is none
}

test "a split passes back along a line, and needs someone on each side" {
  expect danced("ABCDE", :split("B"), absent: "BC") == :split("D")
  expect danced("ABCD", :split("C"), absent: "B") == :split("C")
  expect danced("ABCD", :split("C"), absent: "CD") is none
  expect danced("ABCD", :split("C"), absent: "AB") is none
}

test "a split passes on round a circle, and needs two to open it" {
  expect danced("(ABCD)", :split("C"), absent: "C") == :split("D")
  expect danced("(ABCDE)", :split("D"), absent: "DEA") == :split("B")
  expect danced("(ABCD)", :split("C"), absent: "AB") == :split("C")
  expect danced("(ABC)", :split("B"), absent: each("AB", "AC", "BC", "ABC")) is none
}

test "a join is made by the nearest present dancer on each side" {
  expect danced("ABC DEF", :join("C", "D"), absent: "CD") == :join("B", "E")
  expect danced("AB CD", :join("B", "C"), absent: each("AB", "CD")) is none
}

test "a circle is closed by the first present dancer, and needs two" {
  expect danced("ABCD", :circle("A"), absent: "AB") == :circle("C")
  expect danced("ABC", :circle("A"), absent: each("AB", "BC", "ABC")) is none
}

test "a solo never passes, and is left out for a dancer who's already alone" {
  expect danced("ABC", :solo("B"), absent: "A") == :solo("B")
  expect danced("ABC", :solo("B"), absent: each("B", "AC")) is none
}
