// Checks every count of random pieces, with ranks closed.

import random
import /dabke { Book }
import /ranks { Change }
import /stage { Move }
import /tests/hands { Hands }
import ./drawing { any_edit, apply, short_handed_book }
import ./formations { compare_with_hands }
import ./reading { follow, lines, lines_without, steps_by_count }

// Dances a book with ranks closed twice in Hands: as written with everyone there, and as it's
// danced by those present.
fn compare_with_closed_ranks(book: Book) {
  (dancers, absent, sheets) = (book.dancers(), book.absent(), book.cue_sheets())
  var everyone = copy book
  for dancer in absent { _ = everyone.mark_present(dancer) }
  first = everyone.set_close_ranks(false)
  expect first?.step == compare_with_hands(everyone).first()
  expect book.first_break() == first and book.breaks() == everyone.breaks()
  expect sheets.all(sheet => sheet.stops_at == first)

  var full = Hands { cast: dancers }, short = Hands { cast: dancers, absent }
  var changes = List<Change>(), cued = List.filled(dancers.size, List<(Int, Move)>())
  for count, steps in steps_by_count(book) {
    if first is some(broken) and broken.step.timing.count <= count {
      expect book.formation_at(count) fails :broken(reported) and reported == broken
      expect book.places_at(count) fails :broken(reported) and reported == broken
      continue
    }

    for step in steps {
      danced = full.as_danced(step.action, absent)
      expect full.perform(step.action)
      if danced != step.action { changes.push(Change { step, danced }) }

      move = danced else continue
      before = short.places()
      expect short.perform(move)
      for number, place in short.places() {
        if place != before[number] { cued[number].push((count, move)) }
      }
    }

    places = full.without(absent).places()
    expect short.places() == places and book.places_at(count) == places
    expect sheets.map(sheet => follow(sheet, count)) == places
    expect lines(book, count) == lines_without(everyone, count, absent)
  }

  expect book.changes() == changes
  for number, sheet in sheets {
    expect sheet.cues.flat_map(cue => cue.actions.map(move => (cue.timing.count, move)))
      == cued[number]
  }
}

test "with ranks closed, places, cues, changes and breaks agree with Hands after each edit" (
  seed: Int,
) {
  var rng = random.new(seed)
  var book = short_handed_book(edit rng)
  compare_with_closed_ranks(book)
  for _ in 0..3 {
    first = apply(edit book, any_edit(edit rng), edit rng)
    expect first == book.first_break()
    compare_with_closed_ranks(book)
  }
}
