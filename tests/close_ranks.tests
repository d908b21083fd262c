// One short piece, danced with ranks closed and different dancers absent.

import /cast { Dancer }
import /dabke { Book }
import /piece { Step }
import ./helpers { sketch }
import ./samples { medley_without, opening, patched_medley, troupe }

// A line for each move on a dancer's sheet.
fn Book.cued(self, dancer: Dancer) -> List<Text> {
  @cue_sheet(dancer).cues.flat_map(cue => cue.actions.map(action => "{cue.timing.count}: {action}"))
}

// Each change's count, and the move that's danced there.
fn Book.tonight(self) -> List<Text> {
  @changes().map(change => {
    count = change.step.timing.count
    if change.danced is some(move) { "{count}: {move}" } else { "{count}: left out" }
  })
}

test "close ranks starts off, and switching it changes no phrase" {
  expect not Book.new(troupe).ranks_closed()

  var book = medley_without(["Rami"])
  expect book.ranks_closed()
  expect book.set_close_ranks(false) is some(first)
    and "{first}" == "count 2 (Opening, 2): Rami splits off and leads, but Rami is absent"
  expect not book.ranks_closed() and book.phrases() == medley_without([]).phrases()
  expect book.changes().is_empty()
  expect book.set_close_ranks(true) is none
  expect book == medley_without(["Rami"])
}

test "with everyone there, the piece is danced as written" {
  book = medley_without([])
  expect book.changes().is_empty()
  expect List.filled_by(8, at => sketch(book, at + 1)) == [
    "line Layla, Omar, Rami, Salma, Nour",
    "line Layla, Omar; line Rami, Salma, Nour",
    "line Rami, Salma, Nour, Layla, Omar",
    "circle Rami, Salma, Nour, Layla, Omar",
    "line Omar, Rami, Salma, Nour, Layla",
    "line Omar, Rami, Nour, Layla; solo Salma",
    "line Omar, Rami, Nour, Layla, Salma",
    "",
  ]
}

test "an absent soloist's solo and return are left out" {
  book = medley_without(["Salma"])
  expect sketch(book, each(5, 6, 7)) == "line Omar, Rami, Nour, Layla"
  expect book.cue_sheets().all(sheet => sheet.cues.all(cue => cue.timing.count is not 6 | 7))
  expect book.cued("Layla")[0] == "1: Layla, Omar, Rami, Nour enter"
  expect "{book.cue_sheet("Salma")}" == "Cues for Salma\n  offstage throughout"
  expect book.changes().map(change => "{change}") == [
    "count 1 (Opening, 1): Layla, Omar, Rami, Salma, Nour enter; now Layla, Omar, Rami, Nour enter",
    "count 6 (Opening, 6): Salma steps out for a solo; now left out",
    "count 7 (Opening, 7): Salma joins behind Layla; now left out",
  ]
}

test "a neighbor takes over an absent leader's steps, until an understudy does" {
  var book = medley_without(["Rami"])
  expect book.tonight() == [
    "1: Layla, Omar, Salma, Nour enter",
    "2: Salma splits off and leads",
    "4: Salma closes the circle",
  ]
  expect "{book.cue_sheet("Nour").cues[1]}".lines() == [
    "count 2 (Opening, 2): Salma splits off and leads",
    "    number 2 in Salma's line, right hand to Salma",
  ]

  expect book.add_dancer("Dima") is none
  expect book.swap_parts("Dima", "Rami") is none
  expect book.changes().is_empty()
  expect sketch(book, 4) == "circle Dima, Salma, Nour, Layla, Omar"
}

test "a split and a join are left out when one whole side is absent" {
  book = medley_without(["Layla", "Omar"])
  expect sketch(book, 7) == "line Rami, Nour, Salma"
  expect book.tonight() == [
    "1: Rami, Salma, Nour enter",
    "2: left out",
    "3: left out",
    "5: Rami splits off and leads",
    "7: Salma joins behind Nour",
    "8: Rami's group exits",
  ]
  expect book.cued("Salma") == [
    "1: Rami, Salma, Nour enter",
    "4: Rami closes the circle",
    "5: Rami splits off and leads",
    "6: Salma steps out for a solo",
    "7: Salma joins behind Nour",
    "8: Rami's group exits",
  ]
}

test "a split passes round a circle, past another absent dancer" {
  book = medley_without(["Rami", "Omar"])
  expect sketch(book, 2) == "solo Layla; line Salma, Nour"
  expect book.cued("Nour").has("5: Salma splits off and leads")
  expect book.cued("Nour").last() == "8: Nour's group exits"
}

test "one dancer can dance the piece, and so can none" {
  var book = medley_without(["Layla", "Omar", "Rami", "Salma"])
  expect sketch(book, each(1..8)) == "solo Nour"
  expect book.cued("Nour") == ["1: Nour enters", "8: Nour's group exits"]
  expect book.tonight()[1..7] == List.filled_by(6, at => "{at + 2}: left out")

  expect book.mark_absent("Nour") is none
  expect book.formation_at(each(1..9)).offstage == troupe
  expect book.tonight() == List.filled_by(8, at => "{at + 1}: left out")
}

test "a step breaks if it would with everyone there" {
  (closed, first) = patched_medley()
  expect "{first}"
    == "count 3 (Opening, 3): Layla joins behind Salma, but Salma's left hand is holding Nour"
  expect closed.tonight() == ["1: Layla, Omar, Rami, Salma enter"]
  expect closed.breaks().first() == first
  expect sketch(closed, 2) == "line Layla, Omar; line Rami, Salma"
  expect closed.formation_at(each(3..9)) fails :broken(reported) and reported == first
  expect "{closed.cue_sheet("Layla")}".lines() == [
    "Cues for Layla",
    "  count 1 (Opening, 1): Layla, Omar, Rami, Salma enter",
    "    leading the line, left hand to Omar",
    "  STOP at {first}",
  ]

  var book = copy closed
  expect book.set_close_ranks(false) is none
  expect book.set_close_ranks(true) == first
}

test "a STOP line quotes the step as written, and nothing on its count is cued or listed" {
  var book = medley_without(["Layla"])
  var phrase = copy book.phrases()[0]
  phrase.steps.push(Step { count: 1, action: :enter(["Layla"]) })
  _ = book.replace_phrase(0, phrase)
  expect book.changes().is_empty()
  expect "{book.cue_sheet("Omar")}".lines() == [
    "Cues for Omar",
    "  STOP at count 1 (Opening, 1): Layla enters, but Layla would be on stage twice",
  ]
}

test "changes are in dance order, and each points to where its step is written" {
  var book = medley_without(["Omar"])
  var encore = opening([:enter(["Omar", "Nour"]), :circle("Omar"), :exit("Omar")])
  encore.steps.reverse()
  expect book.add_phrase(encore) is none

  later = book.changes().filter(change => change.step.timing.phrase == 1)
  expect later.map(change => (change.step.timing.count, change.step.index))
    == [(9, 2), (10, 1), (11, 0)]
}
