// Makes up pieces that work, edits them at random, and checks every count.

import random
import /cast { CastError, Dancer }
import /cues { CueSheet }
import /dabke { Book, CountError }
import /group { Place }
import /piece { Phrase, Step, TimedStep, Timing }
import /ranks { Change }
import /rehearsal { Break }
import /stage { Move }
import ./hands { Hands }

const troupe: List<Dancer> = ["A", "B", "C", "D", "E", "F"]

fn anyone(edit rng: random.Rng) -> Dancer { troupe[rng.below(troupe.size)] }

fn any_move(edit rng: random.Rng) -> Move {
  dancer = anyone(edit rng)
  match rng.below(16) {
    0..=3 => :enter(List.filled_by(rng.below(6), _ => anyone(edit rng)))
    4 => :exit(dancer)
    5 => :split(dancer)
    6 => :solo(dancer)
    7..=9 => :circle(dancer)
    else => :join(dancer, anyone(edit rng))
  }
}

// Four phrases, of just the moves that Hands can make.
fn working_book(edit rng: random.Rng) -> Book {
  var book = Book.new(troupe), hands = Hands { cast: troupe }
  for number in 1..=4 {
    var phrase = Phrase { name: "Phrase {number}", length: 1 + rng.below(6), steps: [] }
    for count in 1..=phrase.length {
      for _ in 0..5 {
        action = any_move(edit rng)
        if hands.perform(action) { phrase.steps.push(Step { count, action }) }
      }
    }

    expect book.add_phrase(phrase) is none
  }

  book
}

type Edit =
  | absence
  | leave_or_rejoin
  | swap_parts
  | move_phrase
  | repeat_phrase
  | remove_phrase
  | shuffle_steps
  | add_step

fn any_edit(edit rng: random.Rng) -> Edit { Edit.all[rng.below(Edit.all.size)] }

// Removes a dancer, unless they're absent and a step breaks, when it has to be refused. Returns the
// first break either way.
fn try_to_remove(edit book: Book, dancer: Dancer) -> Break? {
  first = book.first_break()
  if first is none or not book.absent().has(dancer) { return book.remove_dancer(dancer) }

  before = copy book
  expect book.remove_dancer(dancer) fails :broken(reported) and reported == first
  expect book == before
  first
}

// Makes a random edit of this kind, and returns the step that it reports as the first to break.
fn apply(edit book: Book, kind: Edit, edit rng: random.Rng) -> Break? {
  (dancers, phrases) = (book.dancers(), book.phrases())
  (at, to) = (rng.below(phrases.size), rng.below(phrases.size))
  var phrase = copy phrases[at]
  match kind {
    :absence => {
      dancer = dancers[rng.below(dancers.size)]
      if book.absent().has(dancer) { book.mark_present(dancer) } else { book.mark_absent(dancer) }
    }
    :leave_or_rejoin => {
      dancer = anyone(edit rng)
      if dancers.has(dancer) { try_to_remove(edit book, dancer) } else { book.add_dancer(dancer) }
    }
    :swap_parts =>
      book.swap_parts(dancers[rng.below(dancers.size)], dancers[rng.below(dancers.size)])
    :move_phrase => book.move_phrase(at, to)
    :repeat_phrase => book.insert_phrase(to, phrase)
    :remove_phrase => book.remove_phrase(at)
    :shuffle_steps => {
      rng.shuffle(edit phrase.steps)
      book.replace_phrase(at, phrase)
    }
    :add_step => {
      phrase.steps.push(Step { count: 1 + rng.below(phrase.length), action: any_move(edit rng) })
      book.replace_phrase(at, phrase)
    }
  }
}

// Every count of a book in order, with its steps as they're listed. This goes by the phrases alone,
// so that it checks the library's schedule.
fn steps_by_count(book: Book) -> Map<Int, List<TimedStep>> {
  var counts = Map<Int, List<TimedStep>>()
  for at, phrase in book.phrases() {
    for phrase_count in 1..=phrase.length {
      count = counts.size + 1
      timing = Timing { count, phrase: at, phrase_name: phrase.name, phrase_count }
      var steps = List<TimedStep>()
      for index, step in phrase.steps {
        if step.count != phrase_count { continue }
        steps.push(TimedStep { timing, index, action: step.action })
      }

      counts[count] = steps
    }
  }

  counts
}

// Dances the book in Hands, a count at a time, and returns the steps that can't be made there.
fn compare_with_hands(book: Book) -> List<TimedStep> {
  (dancers, sheets, breaks) = (book.dancers(), book.cue_sheets(), book.breaks())
  var hands = Hands { cast: dancers, absent: book.absent() }, broken = List<TimedStep>()
  for count, steps in steps_by_count(book) {
    for step in steps {
      if not hands.perform(step.action) {
        expect hands.is_stopped_by(step.action, breaks[broken.size].obstacle)
        broken.push(step)
      }
    }

    if broken.is_empty() {
      places = hands.places()
      expect book.places_at(count) == places
      expect sheets.map(sheet => follow(sheet, count)) == places
      formation = book.formation_at(count)
      expect formation.offstage == dancers.filter(dancer => not hands.on_stage.has(dancer))
      for line in formation.groups {
        for number, dancer in line.dancers { expect line.place(number) == hands.place(dancer) }
      }
    } else {
      expect book.places_at(count) fails :broken(first) and first == breaks[0]
      expect book.formation_at(count) fails :broken(first) and first == breaks[0]
      expect sheets.all(sheet => sheet.cues.all(cue => cue.timing.count < count))
    }
  }

  expect breaks.map(found => found.step) == broken
  expect book.first_break() == breaks.first()
  expect sheets.all(sheet => sheet.stops_at == breaks.first())
  broken
}

// Where a dancer is on a count, going only by their sheet.
fn follow(sheet: CueSheet, count: Int) -> Place {
  sheet.cues.last_where(cue => cue.timing.count <= count)?.place
    else Place { dancer: sheet.dancer, role: :offstage, right: none, left: none }
}

test "places, cue sheets and breaks agree with Hands after each edit" (seed: Int) {
  var rng = random.new(seed)
  var book = working_book(edit rng)
  expect compare_with_hands(book).is_empty()
  for _ in 0..3 {
    first = apply(edit book, any_edit(edit rng), edit rng)
    expect first?.step == compare_with_hands(book).first()
  }
}

// Each group's dancers on a count, whatever order the groups are listed in.
fn lines(book: Book, count: Int) -> List<List<Dancer>> {
  book.formation_at(count).groups.map(line => line.dancers).sorted()
}

// The same, with these dancers struck out.
fn lines_without(book: Book, count: Int, absent: [Dancer]) -> List<List<Dancer>> {
  lines(book, count)
    .map(line => line.filter(dancer => not absent.has(dancer)))
    .filter(line => not line.is_empty())
    .sorted()
}

test "as far as a piece works without some dancers, the others keep their order" (seed: Int) {
  var rng = random.new(seed)
  full = working_book(edit rng)
  for missing in troupe {
    var short = copy full
    for absentee in [missing, anyone(edit rng), anyone(edit rng)] {
      first = short.mark_absent(absentee)
      end = if first is some(broken) { broken.step.timing.count - 1 } else { full.length() }
      for count in 1..=end {
        expect lines(short, count) == lines_without(full, count, short.absent())
      }
    }
  }
}

test "an absent dancer's removal is refused, or else moves nobody and leaves no break" (seed: Int) {
  var rng = random.new(seed)
  var before = working_book(edit rng)
  for _ in 0..=rng.below(3) { _ = before.mark_absent(anyone(edit rng)) }

  // Few whole pieces work without them, so try ever shorter ones.
  for at in reverse 0..before.phrases().size {
    var after = copy before
    for dancer in before.absent() {
      first = try_to_remove(edit after, dancer)
      expect first == before.first_break()
      if first is not none { continue }
      for count in 1..=after.length() {
        expect after.formation_at(count).groups == before.formation_at(count).groups
      }
    }

    _ = before.remove_phrase(at)
  }
}

test "two dancers who swap parts swap spots on every count" (seed: Int) {
  var rng = random.new(seed)
  book = working_book(edit rng)
  var swapped = copy book
  expect swapped.swap_parts("A", "B") is none

  stand_ins = Map<Dancer, Dancer>.of_pairs([("A", "B"), ("B", "A")])
  for count in 1..=book.length() {
    expected = lines(book, count).map(line => line.map(dancer => stand_ins.get(dancer) else dancer))
    expect lines(swapped, count) == expected.sorted()
  }
}

// A piece that works for the full cast, with ranks closed and anything from none to all absent.
fn short_handed_book(edit rng: random.Rng) -> Book {
  var book = working_book(edit rng)
  expect book.set_close_ranks(true) is none
  for _ in 0..rng.below(10) { expect book.mark_absent(anyone(edit rng)) is none }
  book
}

// Dances a book with ranks closed twice in Hands: as written with everyone there, and as it's
// danced by those present.
fn compare_with_closed_ranks(book: Book) {
  (dancers, absent, sheets) = (book.dancers(), book.absent(), book.cue_sheets())
  var everyone = copy book
  for dancer in absent { _ = everyone.mark_present(dancer) }
  first = everyone.set_close_ranks(false)
  expect first?.step == compare_with_hands(everyone).first()
  expect book.first_break() == first and book.breaks() == everyone.breaks()
  expect sheets.all(sheet => sheet.stops_at == first)

  var full = Hands { cast: dancers }, short = Hands { cast: dancers, absent }
  var changes = List<Change>(), cued = List.filled(dancers.size, List<(Int, Move)>())
  for count, steps in steps_by_count(book) {
    if first is some(broken) and broken.step.timing.count <= count {
      expect book.formation_at(count) fails :broken(reported) and reported == broken
      expect book.places_at(count) fails :broken(reported) and reported == broken
      continue
    }

    for step in steps {
      danced = full.as_danced(step.action, absent)
      expect full.perform(step.action)
      if danced != step.action { changes.push(Change { step, danced }) }

      move = danced else continue
      before = short.places()
      expect short.perform(move)
      for number, place in short.places() {
        if place != before[number] { cued[number].push((count, move)) }
      }
    }

    places = full.without(absent).places()
    expect short.places() == places and book.places_at(count) == places
    expect sheets.map(sheet => follow(sheet, count)) == places
    expect lines(book, count) == lines_without(everyone, count, absent)
  }

  expect book.changes() == changes
  for number, sheet in sheets {
    expect sheet.cues.flat_map(cue => cue.actions.map(move => (cue.timing.count, move)))
      == cued[number]
  }
}

test "with ranks closed, places, cues, changes and breaks agree with Hands after each edit" (
  seed: Int,
) {
  var rng = random.new(seed)
  var book = short_handed_book(edit rng)
  compare_with_closed_ranks(book)
  for _ in 0..3 {
    first = apply(edit book, any_edit(edit rng), edit rng)
    expect first == book.first_break()
    compare_with_closed_ranks(book)
  }
}

// The phrases, with these changes made by hand.
fn rewritten(phrases: [Phrase], changes: [Change]) -> List<Phrase> {
  var edited = copy phrases
  for change in reverse changes.sorted_by(change => change.step.index) {
    edit steps = edited[change.step.timing.phrase].steps
    if change.danced is some(move) {
      steps[change.step.index].action = move
    } else {
      steps.remove(change.step.index)
    }
  }

  edited
}

test "with ranks closed, a removal writes in that dancer's changes, and nobody else notices" (
  seed: Int,
) {
  var rng = random.new(seed)
  var book = short_handed_book(edit rng)

  // List each phrase's last count first, so that the listed order isn't the dance order.
  for at, phrase in book.phrases() {
    steps = phrase.steps.sorted_by(step => -step.count)
    expect book.replace_phrase(at, Phrase { ..phrase, steps }) is none
  }

  for dancer in book.absent() {
    before = copy book
    var alone = copy book
    for other in before.absent() {
      if other != dancer { _ = alone.mark_present(other) }
    }

    expect book.remove_dancer(dancer) is none
    expect book.phrases() == rewritten(before.phrases(), alone.changes())
    expect book.cue_sheets() == before.cue_sheets().filter(sheet => sheet.dancer != dancer)
    for count in 1..=book.length() {
      expect book.formation_at(count).groups == before.formation_at(count).groups
    }
  }
}

// The words for where a dancer is on a count, going only by a printed sheet.
fn read_place(sheet: Str, count: Int) -> Text {
  var place: Text = "offstage"
  for line in sheet.lines() {
    if line.strip_prefix("  count ")?.cut(' ').0.to_int() is some(cued) and cued > count { break }
    if (line.strip_prefix("  start: ") else line.strip_prefix("    ")) is some(words) {
      place = words
    }
  }

  place
}

// Checks everyone's sheet for each phrase against their whole sheet, and against their places.
fn compare_phrase_sheets(book: Book) {
  first = book.first_break()
  for number, whole in book.cue_sheets() {
    var count = 0
    for at, phrase in book.phrases() {
      sheet = book.phrase_cue_sheet(whole.dancer, at)
      stops = first is some(broken) and broken.step.timing.phrase <= at
      expect sheet.dancer == whole.dancer
        and sheet.phrase == at
        and sheet.phrase_name == phrase.name
      expect sheet.cues == whole.cues.filter(cue => cue.timing.phrase == at)
      expect sheet.stops_at == if stops { first } else { none }

      if at == 0 or (first is some(broken) and broken.step.timing.phrase < at) {
        expect sheet.start is none
      } else {
        place = book.places_at(count)[number]
        expect sheet.start == if place.role == :offstage { none } else { place }
      }

      // A dancer who enters and exits on one count is in no formation, but has a cue.
      var sits_out = not stops and sheet.cues.is_empty()
      for _ in 0..phrase.length {
        count += 1
        sits_out = sits_out and book.places_at(count)[number].role == :offstage

        // The printed sheet is enough by itself, on each count before the first break.
        if first is some(broken) and broken.step.timing.count <= count { continue }
        expect read_place("{sheet}", count) == "{book.places_at(count)[number]}"
      }

      expect sheet.sits_out == sits_out
      expect "{sheet}".contains("offstage throughout") == sits_out
    }
  }
}

test "the phrases' sheets share out the whole one, with ranks closed or not" (seed: Int) {
  var rng = random.new(seed)
  var book = working_book(edit rng)
  compare_phrase_sheets(book)
  for kind in [:absence, any_edit(edit rng)] {
    _ = apply(edit book, kind, edit rng)
    for is_on in [true, false] {
      _ = book.set_close_ranks(is_on)
      compare_phrase_sheets(book)
    }
  }
}

// The same book, with each dancer and phrase given a new name.
fn renamed(book: Book, new_name: fn(Text) -> Text) -> Book {
  var twin = Book.new(book.dancers().map(new_name))
  for phrase in book.phrases() {
    steps = phrase.steps.map(step => Step { ..step, action: step.action.recast(new_name) })
    _ = twin.add_phrase(Phrase { name: new_name(phrase.name), length: phrase.length, steps })
  }

  for dancer in book.absent() { _ = twin.mark_absent(new_name(dancer)) }
  _ = twin.set_close_ranks(book.ranks_closed())
  twin
}

// Every sheet, break and change of a book, and each refusal that could name its dancers or steps.
fn all_text(book: Book) -> Text {
  var texts = book.changes().map(change => "{change}")
  for broken in book.breaks() {
    texts += ["{broken}", "{CastError.broken(broken)}", "{CountError.broken(broken)}"]
  }

  for dancer in book.dancers() {
    texts += ["{CastError.already_in_cast(dancer)}", "{CastError.not_in_cast(dancer)}"]
    texts.push("{book.cue_sheet(dancer)}")
    for at in 0..book.phrases().size { texts.push("{book.phrase_cue_sheet(dancer, at)}") }
  }

  texts.join("\n")
}

const ascii_words: List<Text> = ["Omar", "Abu Ali (Jr.)", "7"]

// Arabic, Hebrew, an Arabic digit, an accent, two scripts in one name, and a direction mark.
const other_words: List<Text> = ["عمر", "נור", "٣", "Zoé", "DJ نور", "Omar\u{200f}"]

test "in any script, each name is printed where a Latin one is, and set apart unless it's ASCII" (
  seed: Int,
) {
  var rng = random.new(seed)
  var book = working_book(edit rng)

  // These steps break for every kind of reason.
  var steps = List.filled_by(40, _ => Step { count: 1, action: any_move(edit rng) })
  steps.push(Step { count: 1, action: :solo("Guest") })
  _ = book.add_phrase(Phrase { name: "Muddle", length: 1, steps })
  for _ in 0..rng.below(3) { _ = book.mark_absent(anyone(edit rng)) }
  _ = book.set_close_ranks(rng.below(2) == 0)

  var expected = all_text(renamed(book, name => "<{name}>")), spellings = Map<Text, Text>()
  for number, name in troupe + ["Guest"] + book.phrases().map(phrase => phrase.name) {
    is_ascii = rng.below(4) == 0
    words = if is_ascii { ascii_words } else { other_words }
    spelling = "{words[rng.below(words.size)]} {number}"
    expected =
      expected.replace("<{name}>", if is_ascii { spelling } else { "\u{2068}{spelling}\u{2069}" })
    spellings[name] = spelling
  }

  expect all_text(renamed(book, name => spellings[name])) == expected
}
