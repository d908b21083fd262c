// Checks all the text that a random piece prints, with its names in any script.

import random
import /cast { CastError }
import /dabke { Book, CountError }
import /piece { Phrase, Step }
import ./drawing { any_move, anyone, troupe, working_book }

// The same book, with each dancer and phrase given a new name.
fn renamed(book: Book, new_name: fn(Text) -> Text) -> Book {
  var twin = Book.new(book.dancers().map(new_name))
  for phrase in book.phrases() {
    steps = phrase.steps.map(step => Step { ..step, action: step.action.recast(new_name) })
    _ = twin.add_phrase(Phrase { name: new_name(phrase.name), length: phrase.length, steps })
  }

  for dancer in book.absent() { _ = twin.mark_absent(new_name(dancer)) }
  _ = twin.set_close_ranks(book.ranks_closed())
  twin
}

// Every sheet, break and change of a book, and each refusal that could name its dancers or steps.
fn all_text(book: Book) -> Text {
  var texts = book.changes().map(change => "{change}")
  for broken in book.breaks() {
    texts += ["{broken}", "{CastError.broken(broken)}", "{CountError.broken(broken)}"]
  }

  for dancer in book.dancers() {
    texts += ["{CastError.already_in_cast(dancer)}", "{CastError.not_in_cast(dancer)}"]
    texts.push("{book.cue_sheet(dancer)}")
    for at in 0..book.phrases().size { texts.push("{book.phrase_cue_sheet(dancer, at)}") }
  }

  texts.join("\n")
}

const ascii_words: List<Text> = ["Omar", "Abu Ali (Jr.)", "7"]

// Arabic, Hebrew, an Arabic digit, an accent, two scripts in one name, and a direction mark.
const other_words: List<Text> = ["عمر", "נור", "٣", "Zoé", "DJ نور", "Omar\u{200f}"]

test "in any script, each name is printed where a Latin one is, and set apart unless it's ASCII" (
  seed: Int,
) {
  var rng = random.new(seed)
  var book = working_book(edit rng)

  // These steps break for every kind of reason.
  var steps = List.filled_by(40, _ => Step { count: 1, action: any_move(edit rng) })
  steps.push(Step { count: 1, action: :solo("Guest") })
  _ = book.add_phrase(Phrase { name: "Muddle", length: 1, steps })
  for _ in 0..rng.below(3) { _ = book.mark_absent(anyone(edit rng)) }
  _ = book.set_close_ranks(rng.below(2) == 0)

  var expected = all_text(renamed(book, name => "<{name}>")), spellings = Map<Text, Text>()
  for number, name in troupe + ["Guest"] + book.phrases().map(phrase => phrase.name) {
    is_ascii = rng.below(4) == 0
    words = if is_ascii { ascii_words } else { other_words }
    spelling = "{words[rng.below(words.size)]} {number}"
    expected =
      expected.replace("<{name}>", if is_ascii { spelling } else { "\u{2068}{spelling}\u{2069}" })
    spellings[name] = spelling
  }

  expect all_text(renamed(book, name => spellings[name])) == expected
}
