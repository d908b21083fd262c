// The short pieces that the examples share. All three have the same cast.

import /cast { Dancer }
import /dabke { Book }
import /piece { Phrase, Step }
import /rehearsal { Break }
import /stage { Move }
import ./helpers { phrase }

pub const troupe: List<Dancer> = ["Layla", "Omar", "Rami", "Salma", "Nour"]

fn book_of(phrases: [Phrase]) -> Book {
  var book = Book.new(troupe)
  for written in phrases { expect book.add_phrase(written) is none }
  book
}

// Four dancers enter and split in two. Nour joins the back half, and they all rejoin and exit.
pub fn line_piece() -> Book {
  book_of([
    phrase("Opening", 8, [(1, :enter(["Layla", "Omar", "Rami", "Salma"]))]),
    phrase("Parting", 8, [(1, :split("Rami")), (5, :enter(["Nour"])), (8, :join("Salma", "Nour"))]),
    phrase("Finale", 4, [(1, :join("Omar", "Rami")), (4, :exit("Layla"))]),
  ])
}

// Four dancers enter, split in two, rejoin the other way around and make a circle. Nour has no
// part.
pub fn circle_piece() -> Book {
  book_of([
    phrase("Entrance", 8, [(2, :enter(["Layla", "Omar", "Rami", "Salma"]))]),
    phrase("Halves", 8, [(1, :split("Rami"))]),
    phrase("Return", 8, [(1, :join("Salma", "Layla")), (5, :circle("Rami"))]),
  ])
}

// A phrase with one move on each count.
pub fn opening(moves: [Move]) -> Phrase {
  steps = List.filled_by(moves.size, at => Step { count: at + 1, action: moves[at] })
  Phrase { name: "Opening", length: 8, steps }
}

// One phrase that has every kind of move, with ranks closed and these dancers absent.
pub fn medley_without(absent: [Dancer]) -> Book {
  var book = Book.new(troupe)
  expect book.set_close_ranks(true) is none
  expect book.add_phrase(opening([
    :enter(troupe),
    :split("Rami"),
    :join("Nour", "Layla"),
    :circle("Rami"),
    :split("Omar"),
    :solo("Salma"),
    :join("Layla", "Salma"),
    :exit("Omar"),
  ])) is none
  for dancer in absent { expect book.mark_absent(dancer) is none }
  book
}

// Nour is absent, and the join on 3 is rewritten so that it only works without her.
pub fn patched_medley() -> (Book, Break) {
  var book = medley_without(["Nour"])
  var phrase = copy book.phrases()[0]
  phrase.steps[2].action = :join("Salma", "Layla")
  first = book.replace_phrase(0, phrase) else panic("the full cast can't make that join")
  (book, first)
}
