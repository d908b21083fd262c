// Makes up pieces that work, and edits them at random.

import random
import /cast { Dancer }
import /dabke { Book }
import /piece { Phrase, Step }
import /rehearsal { Break }
import /stage { Move }
import /tests/hands { Hands }

pub const troupe: List<Dancer> = ["A", "B", "C", "D", "E", "F"]

pub fn anyone(edit rng: random.Rng) -> Dancer { troupe[rng.below(troupe.size)] }

pub fn any_move(edit rng: random.Rng) -> Move {
  dancer = anyone(edit rng)
  match rng.below(16) {
    0..=3 => :enter(List.filled_by(rng.below(6), _ => anyone(edit rng)))
    4 => :exit(dancer)
    5 => :split(dancer)
    6 => :solo(dancer)
    7..=9 => :circle(dancer)
    else => :join(dancer, anyone(edit rng))
  }
}

// Four phrases, of just the moves that Hands can make.
pub fn working_book(edit rng: random.Rng) -> Book {
  var book = Book.new(troupe), hands = Hands { cast: troupe }
  for number in 1..=4 {
    var phrase = Phrase { name: "Phrase {number}", length: 1 + rng.below(6), steps: [] }
    for count in 1..=phrase.length {
      for _ in 0..5 {
        action = any_move(edit rng)
        if hands.perform(action) { phrase.steps.push(Step { count, action }) }
      }
    }

    expect book.add_phrase(phrase) is none
  }

  book
}

// A piece that works for the full cast, with ranks closed and anything from none to all absent.
pub fn short_handed_book(edit rng: random.Rng) -> Book {
  var book = working_book(edit rng)
  expect book.set_close_ranks(true) is none
  for _ in 0..rng.below(10) { expect book.mark_absent(anyone(edit rng)) is none }
  book
}

pub type Edit =
  | absence
  | leave_or_rejoin
  | swap_parts
  | move_phrase
  | repeat_phrase
  | remove_phrase
  | shuffle_steps
  | add_step

pub fn any_edit(edit rng: random.Rng) -> Edit { Edit.all[rng.below(Edit.all.size)] }

// Makes a random edit of this kind, and returns the step that it reports as the first to break.
pub fn apply(edit book: Book, kind: Edit, edit rng: random.Rng) -> Break? {
  (dancers, phrases) = (book.dancers(), book.phrases())
  (at, to) = (rng.below(phrases.size), rng.below(phrases.size))
  var phrase = copy phrases[at]
  match kind {
    :absence => {
      dancer = dancers[rng.below(dancers.size)]
      if book.absent().has(dancer) { book.mark_present(dancer) } else { book.mark_absent(dancer) }
    }
    :leave_or_rejoin => {
      dancer = anyone(edit rng)
      if dancers.has(dancer) { try_to_remove(edit book, dancer) } else { book.add_dancer(dancer) }
    }
    :swap_parts =>
      book.swap_parts(dancers[rng.below(dancers.size)], dancers[rng.below(dancers.size)])
    :move_phrase => book.move_phrase(at, to)
    :repeat_phrase => book.insert_phrase(to, phrase)
    :remove_phrase => book.remove_phrase(at)
    :shuffle_steps => {
      rng.shuffle(edit phrase.steps)
      book.replace_phrase(at, phrase)
    }
    :add_step => {
      phrase.steps.push(Step { count: 1 + rng.below(phrase.length), action: any_move(edit rng) })
      book.replace_phrase(at, phrase)
    }
  }
}

// Removes a dancer, unless they're absent and a step breaks, when it has to be refused. Returns the
// first break either way.
pub fn try_to_remove(edit book: Book, dancer: Dancer) -> Break? {
  first = book.first_break()
  if first is none or not book.absent().has(dancer) { return book.remove_dancer(dancer) }

  before = copy book
  expect book.remove_dancer(dancer) fails :broken(reported) and reported == first
  expect book == before
  first
}
