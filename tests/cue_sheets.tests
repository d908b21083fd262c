// A dancer's sheet for the whole piece.

import /cast { CastError }
import ./helpers { phrase }
import ./samples { circle_piece }

test "a cue sheet says when a dancer's place changes, and whom they then hold" {
  expect "{circle_piece().cue_sheet("Layla")}".lines() == [
    "Cues for Layla",
    "  count 2 (Entrance, 2): Layla, Omar, Rami, Salma enter",
    "    leading the line, left hand to Omar",
    "  count 17 (Return, 1): Layla joins behind Salma",
    "    number 3 in Rami's line, right hand to Salma, left hand to Omar",
    "  count 21 (Return, 5): Rami closes the circle",
    "    number 3 in Rami's circle, right hand to Salma, left hand to Omar",
  ]
  expect "{circle_piece().cue_sheet("Nour")}" == "Cues for Nour\n  offstage throughout"
  expect circle_piece().cue_sheet("Noor") fails CastError.not_in_cast("Noor")
}

test "steps on the same count make one cue" {
  var book = circle_piece()
  _ = book.add_phrase(phrase("Guest", 8, [
    (1, :enter(["Nour"])),
    (1, :split("Rami")),
    (1, :join("Omar", "Nour")),
  ]))
  cues = book.cue_sheet("Nour").cues
  expect cues.size == 1 and cues[0].place.right == "Omar"
  expect cues[0].actions == [:enter(["Nour"]), :join("Omar", "Nour")]
}

test "moves that undo each other on one count are still cued" {
  var book = circle_piece()
  _ = book.add_phrase(phrase("Breath", 8, [(1, :split("Rami")), (1, :circle("Rami"))]))
  cues = book.cue_sheet("Layla").cues
  expect cues.size == 4 and cues[3].place == cues[2].place
  expect cues[3].actions == [:split("Rami"), :circle("Rami")]
}

test "a sheet gives no cue for a count that only half works" {
  var book = circle_piece()
  _ = book.add_phrase(phrase("Guest", 8, [(1, :enter(["Nour"])), (1, :circle("Nour"))]))
  expect "{book.cue_sheet("Nour")}".lines() == [
    "Cues for Nour",
    "  STOP at count 25 (Guest, 1): Nour closes the circle, but Nour is dancing alone",
  ]
}
