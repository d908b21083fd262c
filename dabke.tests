// Formations and breaks, as phrases are edited and dancers come and go.

import /tests/helpers { phrase, sketch, verdict }
import /tests/samples { circle_piece, line_piece }

test "a formation lasts from its step until the next" {
  book = circle_piece()
  expect book.first_break() is none and book.breaks().is_empty()
  expect book.formation_at(1).offstage == book.dancers()
  expect sketch(book, each(2, 8)) == "line Layla, Omar, Rami, Salma"
  expect sketch(book, each(9, 16)) == "line Layla, Omar; line Rami, Salma"
  expect sketch(book, 17) == "line Rami, Salma, Layla, Omar"
  expect book.places_at(24).map(place => place.left else "-")
    == ["Omar", "Rami", "Salma", "Layla", "-"]
}

expect circle_piece().formation_at(0) fails CountError.outside_piece(0, 24)
expect circle_piece().places_at(25) fails CountError.outside_piece(25, 24)
expect Book.new([]).formation_at(1) fails CountError.outside_piece(1, 0)
expect Book.new([]).first_break() is none

test "there's no formation from a broken step on" {
  var book = circle_piece()
  finale = phrase("Finale", 8, [(7, :exit("Nour")), (5, :solo("Omar")), (3, :join("Omar", "Rami"))])
  first = book.add_phrase(finale) else panic("a circle has no free ends")
  expect "{first}"
    == "count 27 (Finale, 3): Rami joins behind Omar, but Omar's left hand is holding Rami"
  expect first.step.timing.phrase == 3 and first.step.index == 2
  expect book.breaks().map(broken => broken.step.timing.count) == [27, 31]
  expect sketch(book, 26) == "circle Rami, Salma, Layla, Omar"
  expect book.formation_at(each(27, 32)) fails :broken(_)
}

test "an edit to one phrase rechecks the later ones" {
  var book = circle_piece()
  halves = book.phrases()[1]
  expect verdict(book.remove_phrase(1)) == "9: Salma and Layla are the ends of the same line"
  expect verdict(book.insert_phrase(1, halves)) == "works"
  expect verdict(book.move_phrase(0, 2)) == "1: Rami is offstage"
  expect verdict(book.move_phrase(2, 0)) == "works"

  // The join still works after a different split, but Rami no longer leads the line.
  uneven = phrase("Halves", 8, [(1, :split("Omar"))])
  expect verdict(book.replace_phrase(1, uneven)) == "21: Rami's right hand is holding Omar"
}

test "a phrase is refused for its index, then its length, and then its first stray step" {
  var book = line_piece()
  empty = phrase("Stray", 0, [(9, :solo("Omar"))])
  expect book.insert_phrase(4, empty) fails :no_such_phrase(4)
  expect book.insert_phrase(3, empty) fails :no_counts

  short = phrase("Stray", 4, [(9, :solo("Omar")), (0, :solo("Rami"))])
  expect book.insert_phrase(3, short) fails :step_outside_phrase(9, 4)
  expect book == line_piece()
}

test "a moved phrase breaks steps in itself and in others, until it's moved back" {
  var book = line_piece()
  first = book.move_phrase(1, 2) else panic("Rami rejoins before he splits off")
  expect book.breaks().first() == first
  expect book.breaks().map(broken => "{broken}") == [
    "count 9 (Finale, 1): Rami joins behind Omar, but Omar's left hand is holding Rami",
    "count 13 (Parting, 1): Rami splits off and leads, but Rami is offstage",
    "count 20 (Parting, 8): Nour joins behind Salma, but Salma is offstage",
  ]
  expect "{book.phrase_cue_sheet("Nour", 2)}" == "Cues for Nour in Parting\n  STOP at {first}"
  expect book.move_phrase(2, 1) is none
}

test "an edit that changes nothing still returns the first break" {
  var book = line_piece()
  first = book.mark_absent("Rami") else panic("Rami leads the split")
  expect "{first}" == "count 9 (Parting, 1): Rami splits off and leads, but Rami is absent"

  before = copy book
  expect book.swap_parts("Rami", "Rami") == first
  expect book == before
  expect book.mark_present("Omar") == first
  expect book == before
  expect book.swap_parts("Dima", "Huda") fails :not_in_cast("Dima")
}

test "an absence breaks only the steps that need that dancer" {
  var book = circle_piece()
  expect verdict(book.mark_absent("Omar")) == "works"
  expect sketch(book, 2) == "line Layla, Rami, Salma"
  expect verdict(book.mark_absent("Salma")) == "17: Salma is absent"
  expect verdict(book.mark_absent("Layla")) == "9: Rami has nobody ahead to let go of"

  for dancer in book.absent() { _ = book.mark_present(dancer) }
  expect book == circle_piece()
}

test "the others keep their order through every kind of move, with several dancers absent" {
  line: List<Dancer> = ["A", "B", "C", "D", "E", "F", "G", "H"]
  var book = Book.new(line)
  _ = book.add_phrase(phrase("All", 8, [
    (1, :enter(line)),
    (2, :split("E")),
    (3, :join("H", "A")),
    (4, :circle("E")),
    (5, :solo("A")),
    (6, :split("C")),
    (7, :exit("A")),
  ]))
  for dancer in ["G", "B", "F"] { expect verdict(book.mark_absent(dancer)) == "works" }
  expect List.filled_by(7, at => sketch(book, at + 1)) == [
    "line A, C, D, E, H",
    "line A, C, D; line E, H",
    "line E, H, A, C, D",
    "circle E, H, A, C, D",
    "circle E, H, C, D; solo A",
    "line C, D, E, H; solo A",
    "line C, D, E, H",
  ]
}

test "an understudy can take over an absent dancer's part" {
  var book = circle_piece()
  expect verdict(book.mark_absent("Rami")) == "9: Rami is absent"
  expect verdict(book.swap_parts("Rami", "Nour")) == "works"
  expect sketch(book, 24) == "circle Nour, Salma, Layla, Omar"
  expect verdict(book.swap_parts("Rami", "Nour")) == "9: Rami is absent"
  expect book.swap_parts("Rami", "Noor") fails :not_in_cast("Noor")
  expect book.swap_parts("Ramy", "Nour") fails :not_in_cast("Ramy")
}

test "a return or a new dancer reports the step that still breaks" {
  var book = circle_piece()
  for dancer in ["Rami", "Salma"] { _ = book.mark_absent(dancer) }
  expect verdict(book.mark_present("Rami")) == "17: Salma is absent"
  expect verdict(book.add_dancer("Huda")) == "17: Salma is absent"
}

test "a dancer's return can break a step that was written without them" {
  var book = circle_piece()
  _ = book.mark_absent("Nour")
  guests = phrase("Guests", 8, [
    (1, :exit("Rami")),
    (2, :enter(["Nour", "Omar", "Rami"])),
    (3, :circle("Omar")),
  ])
  expect verdict(book.add_phrase(guests)) == "works"
  expect verdict(book.mark_present("Nour")) == "27: Omar's right hand is holding Nour"
}
