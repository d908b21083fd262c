// One short piece, handed out a phrase at a time.

import /cast { CastError, Dancer }
import /dabke { Book }
import /piece { Phrase, PieceError }
import ./helpers { phrase }
import ./samples { line_piece }

fn Book.sheet_text(self, dancer: Dancer, at: Size) -> Text { "{@phrase_cue_sheet(dancer, at)}" }

test "a phrase's sheet has just its own cues, even if another phrase shares its name" {
  var book = line_piece()
  _ = book.replace_phrase(2, Phrase { ..book.phrases()[2], name: each("Finale", "Parting") })
  expect book.sheet_text("Salma", 1).lines() == [
    "Cues for Salma in Parting",
    "  start: number 4 in Layla's line, right hand to Rami",
    "  count 9 (Parting, 1): Rami splits off and leads",
    "    number 2 in Rami's line, right hand to Rami",
    "  count 16 (Parting, 8): Nour joins behind Salma",
    "    number 2 in Rami's line, right hand to Rami, left hand to Nour",
  ]
}

test "a dancer sits out the phrases before their entrance" {
  expect line_piece().sheet_text("Nour", 0) == "Cues for Nour in Opening\n  offstage throughout"
  expect line_piece().sheet_text("Nour", 1).lines() == [
    "Cues for Nour in Parting",
    "  count 13 (Parting, 5): Nour enters",
    "    solo",
    "  count 16 (Parting, 8): Nour joins behind Salma",
    "    number 3 in Rami's line, right hand to Salma",
  ]
}

test "a dancer who is on stage is told where they start, with a cue or without" {
  start = "  start: leading the line, left hand to Omar"
  expect line_piece().sheet_text("Layla", 1) == "Cues for Layla in Parting\n{start}"
  expect line_piece().sheet_text("Layla", 2).lines() == [
    "Cues for Layla in Finale",
    start,
    "  count 20 (Finale, 4): Layla's group exits",
    "    offstage",
  ]
}

test "a dancer may start in a solo or a circle" {
  var book = line_piece()
  _ = book.replace_phrase(1, phrase("Ring", 8, [(1, :circle("Layla")), (8, :solo("Layla"))]))
  stop =
    "  STOP at count 17 (Finale, 1): Rami joins behind Omar, but Omar's left hand is holding Rami"
  expect book.sheet_text("Layla", 2).lines() == ["Cues for Layla in Finale", "  start: solo", stop]
  expect book.sheet_text("Omar", 2).lines() == [
    "Cues for Omar in Finale",
    "  start: leading the circle, right hand to Salma, left hand to Rami",
    stop,
  ]
}

test "nobody has a start in the first phrase" {
  book = line_piece()
  for dancer in book.dancers() { expect not book.sheet_text(dancer, 0).contains("start") }
}

test "a break on a phrase's first count leaves its start, but not the next phrase's" {
  var book = line_piece()
  _ = book.mark_absent("Rami")
  stop = "  STOP at count 9 (Parting, 1): Rami splits off and leads, but Rami is absent"
  expect book.sheet_text("Salma", 1).lines()
    == ["Cues for Salma in Parting", "  start: number 3 in Layla's line, right hand to Omar", stop]
  expect book.sheet_text("Salma", 2) == "Cues for Salma in Finale\n{stop}"

  expect book.set_close_ranks(true) is none
  expect book.sheet_text("Salma", 2).lines() == [
    "Cues for Salma in Finale",
    "  start: leading the line, left hand to Nour",
    "  count 17 (Finale, 1): Salma joins behind Omar",
    "    number 3 in Layla's line, right hand to Omar, left hand to Nour",
    "  count 20 (Finale, 4): Layla's group exits",
    "    offstage",
  ]
}

test "an exit on a phrase's first count is cued, and the next phrase is sat out" {
  var book = line_piece()
  expect book.replace_phrase(2, phrase("Off", 1, [(1, :exit("Layla"))])) is none
  expect book.add_phrase(phrase("Drums", 4, [])) is none
  expect book.sheet_text("Omar", 2).lines() == [
    "Cues for Omar in Off",
    "  start: number 2 in Layla's line, right hand to Layla",
    "  count 17 (Off, 1): Layla's group exits",
    "    offstage",
  ]
  expect book.sheet_text("Omar", 3) == "Cues for Omar in Drums\n  offstage throughout"
}

test "a dancer who comes on and goes off in one count doesn't sit the phrase out" {
  var book = line_piece()
  peek = phrase("Peek", 2, [(2, :enter(["Nour"])), (2, :exit("Nour"))])
  expect book.insert_phrase(1, peek) is none
  expect book.formation_at(each(9, 10)).offstage == ["Nour"]
  expect not book.phrase_cue_sheet("Nour", 1).sits_out
  expect book.sheet_text("Nour", 1).lines() == [
    "Cues for Nour in Peek",
    "  count 10 (Peek, 2): Nour enters; Nour's group exits",
    "    offstage",
  ]
}

test "with ranks closed, a phrase's sheet gives the steps as they're danced" {
  var book = line_piece()
  _ = book.mark_absent("Rami")
  expect book.set_close_ranks(true) is none
  expect book.sheet_text("Salma", 1).lines() == [
    "Cues for Salma in Parting",
    "  start: number 3 in Layla's line, right hand to Omar",
    "  count 9 (Parting, 1): Salma splits off and leads",
    "    solo",
    "  count 16 (Parting, 8): Nour joins behind Salma",
    "    leading the line, left hand to Nour",
  ]
  for at, name in ["Opening", "Parting", "Finale"] {
    expect book.sheet_text("Rami", at) == "Cues for Rami in {name}\n  offstage throughout"
  }
}

test "the first break stops the sheets of its own phrase and the later ones" {
  var book = line_piece()
  _ = book.mark_absent("Salma")
  stop = "  STOP at count 16 (Parting, 8): Nour joins behind Salma, but Salma is absent"
  expect book.sheet_text("Rami", 0).lines() == [
    "Cues for Rami in Opening",
    "  count 1 (Opening, 1): Layla, Omar, Rami, Salma enter",
    "    number 3 in Layla's line, right hand to Omar",
  ]
  expect book.sheet_text("Rami", 1).lines() == [
    "Cues for Rami in Parting",
    "  start: number 3 in Layla's line, right hand to Omar",
    "  count 9 (Parting, 1): Rami splits off and leads",
    "    solo",
    stop,
  ]
  expect book.sheet_text("Salma", 0) == "Cues for Salma in Opening\n  offstage throughout"
  expect book.sheet_text("Salma", 1) == "Cues for Salma in Parting\n{stop}"
  expect book.sheet_text("Salma", 2) == "Cues for Salma in Finale\n{stop}"
}

test "an unknown dancer is reported before an index that isn't there" {
  expect line_piece().phrase_cue_sheet("Omar", 3) fails PieceError.no_such_phrase(3)
  expect line_piece().phrase_cue_sheet("Dima", each(0, 3)) fails CastError.not_in_cast("Dima")
  expect Book.new(["Omar"]).phrase_cue_sheet("Omar", 0) fails PieceError.no_such_phrase(0)
}

test "a phrase may end on the last count that can be numbered" {
  var book = Book.new(["Omar"])
  _ = book.add_phrase(phrase("Wait", Int.max_value() - 1, []))
  _ = book.add_phrase(phrase("Bow", 1, [(1, :enter(["Omar"]))]))
  expect book.phrase_cue_sheet("Omar", 0).sits_out
  expect book.phrase_cue_sheet("Omar", 1).cues.map(cue => cue.timing.count) == [Int.max_value()]
}
