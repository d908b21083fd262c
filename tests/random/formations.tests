// Checks every count of random pieces, with close ranks off.

import random
import /cast { Dancer }
import /dabke { Book }
import /piece { TimedStep }
import /tests/hands { Hands }
import ./drawing { any_edit, anyone, apply, troupe, working_book }
import ./reading { follow, lines, lines_without, steps_by_count }

// Dances the book in Hands, a count at a time, and returns the steps that can't be made there.
pub fn compare_with_hands(book: Book) -> List<TimedStep> {
  (dancers, sheets, breaks) = (book.dancers(), book.cue_sheets(), book.breaks())
  var hands = Hands { cast: dancers, absent: book.absent() }, broken = List<TimedStep>()
  for count, steps in steps_by_count(book) {
    for step in steps {
      if not hands.perform(step.action) {
        expect hands.is_stopped_by(step.action, breaks[broken.size].obstacle)
        broken.push(step)
      }
    }

    if broken.is_empty() {
      places = hands.places()
      expect book.places_at(count) == places
      expect sheets.map(sheet => follow(sheet, count)) == places
      formation = book.formation_at(count)
      expect formation.offstage == dancers.filter(dancer => not hands.on_stage.has(dancer))
      for line in formation.groups {
        for number, dancer in line.dancers { expect line.place(number) == hands.place(dancer) }
      }
    } else {
      expect book.places_at(count) fails :broken(first) and first == breaks[0]
      expect book.formation_at(count) fails :broken(first) and first == breaks[0]
      expect sheets.all(sheet => sheet.cues.all(cue => cue.timing.count < count))
    }
  }

  expect breaks.map(found => found.step) == broken
  expect book.first_break() == breaks.first()
  expect sheets.all(sheet => sheet.stops_at == breaks.first())
  broken
}

test "places, cue sheets and breaks agree with Hands after each edit" (seed: Int) {
  var rng = random.new(seed)
  var book = working_book(edit rng)
  expect compare_with_hands(book).is_empty()
  for _ in 0..3 {
    first = apply(edit book, any_edit(edit rng), edit rng)
    expect first?.step == compare_with_hands(book).first()
  }
}

test "as far as a piece works without some dancers, the others keep their order" (seed: Int) {
  var rng = random.new(seed)
  full = working_book(edit rng)
  for missing in troupe {
    var short = copy full
    for absentee in [missing, anyone(edit rng), anyone(edit rng)] {
      first = short.mark_absent(absentee)
      end = if first is some(broken) { broken.step.timing.count - 1 } else { full.length() }
      for count in 1..=end {
        expect lines(short, count) == lines_without(full, count, short.absent())
      }
    }
  }
}

test "two dancers who swap parts swap spots on every count" (seed: Int) {
  var rng = random.new(seed)
  book = working_book(edit rng)
  var swapped = copy book
  expect swapped.swap_parts("A", "B") is none

  stand_ins = Map<Dancer, Dancer>.of_pairs([("A", "B"), ("B", "A")])
  for count in 1..=book.length() {
    expected = lines(book, count).map(line => line.map(dancer => stand_ins.get(dancer) else dancer))
    expect lines(swapped, count) == expected.sorted()
  }
}
