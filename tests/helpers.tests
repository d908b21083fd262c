// Short ways for tests to write a phrase, and to read a book's answers.

import /cast { Dancer }
import /dabke { Book }
import /piece { Phrase, Step }
import /rehearsal { Break }
import /stage { Move }

// A dancer for each letter.
pub fn lettered(letters: Str) -> List<Dancer> { letters.char_list().map(letter => "{letter}") }

pub fn phrase(name: Str, length: Int, steps: [(Int, Move)]) -> Phrase {
  Phrase { name, length, steps: steps.map(((count, action)) => Step { count, action }) }
}

// The count on which a step breaks, and why.
pub fn verdict(first: Break?) -> Text {
  broken = first else return "works"
  "{broken.step.timing.count}: {broken.obstacle}"
}

// The groups on a count, as in "solo Layla; line Salma, Nour".
pub fn sketch(book: Book, count: Int) -> Text {
  book.formation_at(count).groups
    .map(group => "{group.shape.name} {group.dancers.join(", ")}")
    .join("; ")
}
