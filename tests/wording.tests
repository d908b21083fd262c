// The words that a dancer reads, where no test of a cue sheet or a break has them.

import /cast { CastError }
import /dabke { Book, CountError }
import /group { Place, Role }
import /piece { Phrase, PieceError, Step }
import /stage { Move, Obstacle }

test "refusals" {
  expect "{CastError.blank_name}" == "a dancer needs a name"
  expect "{CastError.already_in_cast("Omar")}" == "Omar is already in the cast"
  expect "{CastError.not_in_cast("Omar")}" == "Omar isn't in the cast"
  expect "{PieceError.no_such_phrase(3)}" == "there's no phrase at index 3"
  expect "{PieceError.no_counts}" == "a phrase needs at least one count"
  expect "{PieceError.step_outside_phrase(9, 8)}" == "count 9 isn't in a phrase of 8"
  expect "{PieceError.too_long}" == "the piece has too many counts to number"
  expect "{CountError.outside_piece(25, 24)}" == "count 25 isn't in a piece of 24"
}

test "a count past a break, and a removal that it stops" {
  var book = Book.new(["Omar"])
  steps: List<Step> = [Step { count: 2, action: :exit("Omar") }]
  first = book.add_phrase(Phrase { name: "Bow", length: 4, steps }) else panic("Omar never entered")
  expect "{CountError.broken(first)}"
    == "the piece breaks at count 2 (Bow, 2): Omar's group exits, but Omar is offstage"
  expect "{CastError.broken(first)}"
    == "the piece breaks at count 2 (Bow, 2): Omar's group exits, but Omar is offstage"
}

test "a printed sheet has every move of a count, and says where it stops after its cues" {
  var book = Book.new(["Layla", "Omar"])
  steps: List<Step> = [
    Step { count: 1, action: :enter(["Layla", "Omar"]) },
    Step { count: 1, action: :circle("Layla") },
    Step { count: 3, action: :circle("Omar") },
  ]
  _ = book.add_phrase(Phrase { name: "Ring", length: 4, steps })
  expect "{book.cue_sheet("Layla")}".lines() == [
    "Cues for Layla",
    "  count 1 (Ring, 1): Layla, Omar enter; Layla closes the circle",
    "    leading the circle, right hand to Omar, left hand to Omar",
    "  STOP at count 3 (Ring, 3): Omar closes the circle, but Omar's right hand is holding Layla",
  ]
}

test "moves and obstacles" {
  expect "{Move.enter([])}" == "an empty entrance"
  expect "{Move.enter(["Omar"])}" == "Omar enters"
  expect "{Move.split("Omar")}" == "Omar splits off and leads"
  expect "{Move.solo("Omar")}" == "Omar steps out for a solo"
  expect "{Obstacle.enters_twice("Omar")}" == "Omar would be on stage twice"
  expect "{Obstacle.nobody_enters}" == "nobody is there to enter"
}

fn with_free_hands(role: Role) -> Place { Place { dancer: "Omar", role, right: none, left: none } }

expect "{with_free_hands(:offstage)}" == "offstage"
expect "{with_free_hands(:solo)}" == "solo"
