// Makes up pieces that work, edits them at random, and checks every count.

import random
import /cast { Dancer }
import /cues { CueSheet }
import /dabke { Book }
import /group { Place }
import /piece { Phrase, Step, TimedStep, Timing }
import /rehearsal { Break }
import /stage { Move }
import ./hands { Hands }

const troupe: List<Dancer> = ["A", "B", "C", "D", "E", "F"]

fn anyone(edit rng: random.Rng) -> Dancer { troupe[rng.below(troupe.size)] }

fn any_move(edit rng: random.Rng) -> Move {
  dancer = anyone(edit rng)
  match rng.below(16) {
    0..=3 => :enter(List.filled_by(rng.below(6), _ => anyone(edit rng)))
    4 => :exit(dancer)
    5 => :split(dancer)
    6 => :solo(dancer)
    7..=9 => :circle(dancer)
    else => :join(dancer, anyone(edit rng))
  }
}

// Four phrases, of just the moves that the model can make.
fn working_book(edit rng: random.Rng) -> Book {
  var book = Book.new(troupe), model = Hands { cast: troupe }
  for number in 1..=4 {
    var phrase = Phrase { name: "Phrase {number}", length: 1 + rng.below(6), steps: [] }
    for count in 1..=phrase.length {
      for _ in 0..5 {
        action = any_move(edit rng)
        if model.perform(action) { phrase.steps.push(Step { count, action }) }
      }
    }

    expect book.add_phrase(phrase) is none
  }

  book
}

type Edit =
  | absence
  | leave_or_rejoin
  | swap_parts
  | move_phrase
  | repeat_phrase
  | remove_phrase
  | shuffle_steps
  | add_step

// Returns the step that the edit reports as the first to break.
fn apply(edit book: Book, change: Edit, edit rng: random.Rng) -> Break? {
  (dancers, phrases) = (book.dancers(), book.phrases())
  (at, to) = (rng.below(phrases.size), rng.below(phrases.size))
  var phrase = copy phrases[at]
  match change {
    :absence => {
      dancer = dancers[rng.below(dancers.size)]
      if book.absent().has(dancer) { book.mark_present(dancer) } else { book.mark_absent(dancer) }
    }
    :leave_or_rejoin => {
      dancer = anyone(edit rng)
      if dancers.has(dancer) { book.remove_dancer(dancer) } else { book.add_dancer(dancer) }
    }
    :swap_parts =>
      book.swap_parts(dancers[rng.below(dancers.size)], dancers[rng.below(dancers.size)])
    :move_phrase => book.move_phrase(at, to)
    :repeat_phrase => book.insert_phrase(to, phrase)
    :remove_phrase => book.remove_phrase(at)
    :shuffle_steps => {
      rng.shuffle(edit phrase.steps)
      book.replace_phrase(at, phrase)
    }
    :add_step => {
      phrase.steps.push(Step { count: 1 + rng.below(phrase.length), action: any_move(edit rng) })
      book.replace_phrase(at, phrase)
    }
  }
}

// Dances the book in the model, a count at a time, and returns the steps that the model can't make.
fn compare_with_model(book: Book) -> List<TimedStep> {
  (dancers, sheets, breaks) = (book.dancers(), book.cue_sheets(), book.breaks())
  var model = Hands { cast: dancers, absent: book.absent() }, broken = List<TimedStep>(), count = 0
  for at, phrase in book.phrases() {
    for phrase_count in 1..=phrase.length {
      count += 1
      timing = Timing { count, phrase: at, phrase_name: phrase.name, phrase_count }
      for index, step in phrase.steps {
        if step.count == phrase_count and not model.perform(step.action) {
          expect model.is_stopped_by(step.action, breaks[broken.size].obstacle)
          broken.push(TimedStep { timing, index, action: step.action })
        }
      }

      if broken.is_empty() {
        places = dancers.map(dancer => model.place(dancer))
        expect book.places_at(count) == places
        expect sheets.map(sheet => follow(sheet, count)) == places
        formation = book.formation_at(count)
        expect formation.offstage == dancers.filter(dancer => not model.on_stage.has(dancer))
        for line in formation.groups {
          for number, dancer in line.dancers { expect line.place(number) == model.place(dancer) }
        }
      } else {
        expect book.places_at(count) fails :broken(first) and first == breaks[0]
        expect book.formation_at(count) fails :broken(first) and first == breaks[0]
        expect sheets.all(sheet => sheet.cues.all(cue => cue.timing.count < count))
      }
    }
  }

  expect breaks.map(found => found.step) == broken
  expect book.first_break() == breaks.first()
  expect sheets.all(sheet => sheet.stops_at == breaks.first())
  broken
}

// Where a dancer is on a count, going only by their sheet.
fn follow(sheet: CueSheet, count: Int) -> Place {
  sheet.cues.last_where(cue => cue.timing.count <= count)?.place
    else Place { dancer: sheet.dancer, role: :offstage, right: none, left: none }
}

test "places, cue sheets and breaks agree with the model after each edit" (seed: Int) {
  var rng = random.new(seed)
  var book = working_book(edit rng)
  expect compare_with_model(book).is_empty()
  for _ in 0..3 {
    change = Edit.all[rng.below(Edit.all.size)]
    first = apply(edit book, change, edit rng)
    expect first?.step == compare_with_model(book).first()
  }
}

fn lines(book: Book, count: Int) -> List<List<Dancer>> {
  book.formation_at(count).groups.map(line => line.dancers).sorted()
}

test "as far as a piece works without some dancers, the others keep their order" (seed: Int) {
  var rng = random.new(seed)
  full = working_book(edit rng)
  for missing in troupe {
    var short = copy full
    for absentee in [missing, anyone(edit rng), anyone(edit rng)] {
      first = short.mark_absent(absentee)
      end = if first is some(broken) { broken.step.timing.count - 1 } else { full.length() }
      for count in 1..=end {
        others =
          lines(full, count).map(line => line.filter(dancer => not short.absent().has(dancer)))
        expect lines(short, count) == others.filter(line => not line.is_empty()).sorted()
      }
    }
  }
}

// Where each broken step is written.
fn break_points(book: Book) -> List<(Timing, Size)> {
  book.breaks().map(broken => (broken.step.timing, broken.step.index))
}

test "removing absent dancers moves nobody, and breaks or mends no step" (seed: Int) {
  var rng = random.new(seed)
  var before = working_book(edit rng)
  for _ in 0..=rng.below(3) { _ = before.mark_absent(anyone(edit rng)) }

  var after = copy before
  for dancer in before.absent() {
    first = after.remove_dancer(dancer)
    expect break_points(after) == break_points(before)
    end = if first is some(broken) { broken.step.timing.count - 1 } else { after.length() }
    for count in 1..=end {
      expect after.formation_at(count).groups == before.formation_at(count).groups
    }
  }
}

test "two dancers who swap parts swap spots on every count" (seed: Int) {
  var rng = random.new(seed)
  book = working_book(edit rng)
  var swapped = copy book
  expect swapped.swap_parts("A", "B") is none

  stand_ins = Map<Dancer, Dancer>.of_pairs([("A", "B"), ("B", "A")])
  for count in 1..=book.length() {
    renamed = lines(book, count).map(line => line.map(dancer => stand_ins.get(dancer) else dancer))
    expect lines(swapped, count) == renamed.sorted()
  }
}
