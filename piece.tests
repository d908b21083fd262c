// A phrase with a solo on each of these counts.
fn solos(name: Str, length: Int, counts: [Int] = []) -> Phrase {
  Phrase { name, length, steps: counts.map(count => Step { count, action: :solo("Layla") }) }
}

fn piece_of(phrases: [Phrase]) -> Piece {
  var piece = Piece.new()
  for at, written in phrases { piece.insert(at, written) }
  piece
}

fn Piece.counts(self) -> List<Int> { @schedule().map(step => step.timing.count) }

test "steps are danced by count, and as they're listed on the same count" {
  piece = piece_of([solos("a", 8, [5, 1, 5, 1])])
  expect piece.schedule().map(step => step.index) == [1, 3, 0, 2]
}

test "an edit renumbers the later counts" {
  var piece = piece_of([solos("a", 8, [8]), solos("b", 6, [1])])
  expect piece.counts() == [8, 9]

  piece.insert(1, solos("rest", 4))
  expect piece.counts() == [8, 13]
  expect "{piece.schedule()[1].timing}" == "count 13 (b, 1)"

  piece.replace(1, solos("rest", 2))
  expect piece.counts() == [8, 11]

  piece.move(0, 2)
  expect piece.counts() == [3, 16]

  piece.remove(0)
  expect piece.counts() == [1, 14]
  expect piece.length == 14
}

expect piece_of([solos("a", 0)]) fails PieceError.no_counts
expect piece_of([solos("a", 8, [0])]) fails PieceError.step_outside_phrase(0, 8)
expect piece_of([solos("a", 8, [9])]) fails PieceError.step_outside_phrase(9, 8)

test "an edit needs a phrase that's there" {
  var piece = piece_of([solos("a", 8)])
  expect piece.insert(2, solos("b", 8)) fails :no_such_phrase(2)
  expect piece.replace(1, solos("b", 8)) fails :no_such_phrase(1)
  expect piece.remove(1) fails :no_such_phrase(1)
  expect piece.move(0, 1) fails :no_such_phrase(1)
  expect piece.move(1, 0) fails :no_such_phrase(1)
}

test "a piece may have as many counts as can be numbered" {
  most = Int.max_value()
  var piece = piece_of([solos("a", most - 1), solos("b", 1)])
  piece.replace(1, solos("b", 1, [1]))
  expect piece.counts() == [most]
  expect piece.insert(0, solos("c", 1)) fails :too_long
  expect piece.replace(1, solos("b", 2)) fails :too_long
}
