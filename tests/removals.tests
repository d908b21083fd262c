// Taking dancers out of one short piece, starting with close ranks off.

import /cast { CastError }
import ./samples { line_piece }

test "an absent dancer isn't removed until their steps can be passed on" {
  var book = line_piece()
  _ = book.mark_absent("Rami")
  before = copy book
  expect book.remove_dancer("Rami") fails :broken(first)
    and "{CastError.broken(first)}"
      == "the piece breaks at count 9 (Parting, 1): Rami splits off and leads, but Rami is absent"
  expect book == before

  expect book.set_close_ranks(true) is none
  expect book.remove_dancer("Rami") is none
  expect book.phrases()[1].steps[0].action == :split("Salma")
  expect book.phrases()[2].steps[0].action == :join("Omar", "Salma")
}

test "a dancer can be removed once an understudy has their part, or at any time if they're present" {
  var book = line_piece()
  _ = book.mark_absent("Rami")
  _ = book.add_dancer("Dima")
  _ = book.swap_parts("Rami", "Dima")
  expect book.remove_dancer("Rami") is none
  expect book.phrases()[0].steps[0].action == :enter(["Layla", "Omar", "Dima", "Salma"])

  first = book.remove_dancer("Nour") else panic("Nour has an entrance")
  expect "{first}" == "count 13 (Parting, 5): Nour enters, but Nour isn't in the cast"
  expect book.remove_dancer("Omar") is not none
  expect book.dancers() == ["Layla", "Salma", "Dima"]
}
