// Taking dancers out of the cast, present or absent, with close ranks off and on.

import /cast { CastError }
import /piece { Step }
import ./helpers { phrase, sketch, verdict }
import ./samples { circle_piece, line_piece, medley_without, opening, patched_medley }

test "a step that names someone outside the cast breaks until they join it" {
  var book = circle_piece()
  expect verdict(book.remove_dancer("Omar")) == "2: Omar isn't in the cast"
  expect verdict(book.add_dancer("Omar")) == "works"
}

test "removing a present dancer changes no phrase, even while a step breaks" {
  (before, _) = patched_medley()
  var book = copy before
  expect book.remove_dancer("Omar") is some(first)
    and "{first}"
      == "count 1 (Opening, 1): Layla, Omar, Rami, Salma, Nour enter, but Omar isn't in the cast"
  expect book.phrases() == before.phrases()
}

test "the others stay in order when an absent dancer is removed from the cast" {
  var book = circle_piece()
  expect verdict(book.mark_absent("Omar")) == "works"
  expect verdict(book.remove_dancer("Omar")) == "works"
  expect sketch(book, 2) == "line Layla, Rami, Salma"
  expect sketch(book, 24) == "circle Rami, Salma, Layla"
}

test "one dancer's return or removal leaves the others absent" {
  var book = circle_piece()
  for dancer in ["Salma", "Omar", "Nour"] { _ = book.mark_absent(dancer) }
  _ = book.mark_present("Salma")
  expect book.absent() == ["Omar", "Nour"]
  _ = book.remove_dancer("Nour")
  expect book.absent() == ["Omar"]
  _ = book.remove_dancer("Layla")
  expect book.absent() == ["Omar"]
}

test "an absent dancer isn't removed while a step breaks, whether or not it needs them" {
  var book = circle_piece()
  _ = book.add_phrase(phrase("Guest", 8, [(1, :enter(["Nour"]))]))
  expect verdict(book.mark_absent("Nour")) == "25: nobody is there to enter"
  expect book.remove_dancer("Nour") fails :broken(first)
    and verdict(first) == "25: nobody is there to enter"
  expect verdict(book.mark_absent("Rami")) == "9: Rami is absent"
  _ = book.mark_absent("Omar")
  expect book.remove_dancer(each("Rami", "Omar")) fails :broken(earlier)
    and verdict(earlier) == "9: Rami is absent"
}

test "an absent dancer isn't removed until their steps can be passed on" {
  var book = line_piece()
  _ = book.mark_absent("Rami")
  before = copy book
  expect book.remove_dancer("Rami") fails :broken(first)
    and "{CastError.broken(first)}"
      == "the piece breaks at count 9 (Parting, 1): Rami splits off and leads, but Rami is absent"
  expect book == before

  expect book.set_close_ranks(true) is none
  expect book.remove_dancer("Rami") is none
  expect book.phrases()[1].steps[0].action == :split("Salma")
  expect book.phrases()[2].steps[0].action == :join("Omar", "Salma")
}

test "a dancer can be removed once an understudy has their part, or at any time if they're present" {
  var book = line_piece()
  _ = book.mark_absent("Rami")
  _ = book.add_dancer("Dima")
  _ = book.swap_parts("Rami", "Dima")
  expect book.remove_dancer("Rami") is none
  expect book.phrases()[0].steps[0].action == :enter(["Layla", "Omar", "Dima", "Salma"])

  first = book.remove_dancer("Nour") else panic("Nour has an entrance")
  expect "{first}" == "count 13 (Parting, 5): Nour enters, but Nour isn't in the cast"
  expect book.remove_dancer("Omar") is not none
  expect book.dancers() == ["Layla", "Salma", "Dima"]
}

test "with ranks closed, removing an absent soloist deletes their steps, and keeps the counts" {
  var book = medley_without(["Salma"])
  expect book.remove_dancer("Salma") is none
  expect book.length() == 8 and book.changes().is_empty()
  expect book.phrases()[0].steps.map(step => step.count) == [1, 2, 3, 4, 5, 8]
}

test "with ranks closed, a removal passes on that dancer's steps, and no other absent dancer's" {
  before = medley_without(["Rami", "Omar"])
  var book = copy before
  expect book.remove_dancer("Rami") is none
  expect book.phrases() == [
    opening([
      :enter(["Layla", "Omar", "Salma", "Nour"]),
      :split("Salma"),
      :join("Nour", "Layla"),
      :circle("Salma"),
      :split("Omar"),
      :solo("Salma"),
      :join("Layla", "Salma"),
      :exit("Omar"),
    ]),
  ]
  for count in 1..=8 { expect sketch(book, count) == sketch(before, count) }
  expect book.cue_sheets() == before.cue_sheets().filter(sheet => sheet.dancer != "Rami")

  expect book.mark_present("Omar") is none
  expect sketch(book, 5) == "line Omar, Salma, Nour, Layla"
}

test "with ranks closed, a removal keeps the steps' listed order, and a phrase that it empties" {
  var book = medley_without(["Omar"])
  var encore = opening([:enter(["Omar", "Nour"]), :circle("Omar"), :exit("Omar")])
  encore.steps.reverse()
  expect book.add_phrase(encore) is none
  expect book.add_phrase(opening([:enter(["Omar"])])) is none

  expect book.remove_dancer("Omar") is none
  expect book.phrases()[1].steps
    == [Step { count: 3, action: :exit("Nour") }, Step { count: 1, action: :enter(["Nour"]) }]
  expect book.phrases()[2] == opening([])
}

test "with ranks closed, removing an absent dancer is refused while a step breaks" {
  (before, first) = patched_medley()
  var book = copy before
  expect book.remove_dancer("Nour") fails :broken(reported) and reported == first
  expect book.remove_dancer("Noor") fails :not_in_cast("Noor")
  expect book == before
}

test "with ranks closed, steps that make room for an absent dancer outlast their removal" {
  var book = line_piece()
  expect book.remove_phrase(2) is none
  expect book.replace_phrase(1, phrase("Guest", 8, [
    (1, :enter(["Nour"])),
    (5, :split("Rami")),
    (5, :join("Omar", "Nour")),
    (5, :join("Nour", "Rami")),
  ])) is none
  expect book.set_close_ranks(true) is none
  expect book.mark_absent("Nour") is none
  sheet = book.phrase_cue_sheet("Rami", 1)
  expect "{sheet}".lines() == [
    "Cues for Rami in Guest",
    "  start: number 3 in Layla's line, right hand to Omar, left hand to Salma",
    "  count 13 (Guest, 5): Rami splits off and leads; Rami joins behind Omar",
    "    number 3 in Layla's line, right hand to Omar, left hand to Salma",
  ]

  expect book.remove_dancer("Nour") is none
  expect book.phrases()[1] == phrase("Guest", 8, [(5, :split("Rami")), (5, :join("Omar", "Rami"))])
  expect book.phrase_cue_sheet("Rami", 1) == sheet
}
