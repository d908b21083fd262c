// Names in Arabic or with direction marks: how they're printed, and which are refused.

import /cast { CastError, Dancer }
import /dabke { Book }
import /group { Place, Spot }
import /piece { Phrase }
import ./helpers { phrase }
import ./samples { circle_piece }

const layla: Dancer = "ليلى"
const omar: Dancer = "عمر"
const nour: Dancer = "نور"
const opening_name: Text = "افتتاح"

// Spells out a line in which capitals stand for Arabic, and ⟨ and ⟩ for the marks around a name.
fn spelled(line: Str) -> Text {
  line
    .replace("⟨", "\u{2068}")
    .replace("⟩", "\u{2069}")
    .replace("LAYLA", layla)
    .replace("OMAR", omar)
    .replace("NOUR", nour)
    .replace("OPENING", opening_name)
}

fn arabic_opening() -> Phrase {
  phrase(opening_name, 8, [
    (1, :enter([layla, omar])),
    (2, :enter([nour])),
    (5, :join(omar, nour)),
    (5, :circle(layla)),
  ])
}

fn arabic_piece() -> Book {
  var book = Book.new([layla, omar, nour])
  expect book.add_phrase(arabic_opening()) is none
  book
}

test "each Arabic name on a sheet is set apart from the text around it" {
  cues = [
    "  count 1 (⟨OPENING⟩, 1): ⟨LAYLA⟩, ⟨OMAR⟩ enter",
    "    number 2 in ⟨LAYLA⟩'s line, right hand to ⟨LAYLA⟩",
    "  count 5 (⟨OPENING⟩, 5): ⟨NOUR⟩ joins behind ⟨OMAR⟩; ⟨LAYLA⟩ closes the circle",
    "    number 2 in ⟨LAYLA⟩'s circle, right hand to ⟨LAYLA⟩, left hand to ⟨NOUR⟩",
  ].join("\n")
  expect "{arabic_piece().cue_sheet(omar)}" == spelled("Cues for ⟨OMAR⟩\n{cues}")
  expect "{arabic_piece().phrase_cue_sheet(omar, 0)}"
    == spelled("Cues for ⟨OMAR⟩ in ⟨OPENING⟩\n{cues}")
}

test "Arabic names are set apart in a refusal, a break and the changes" {
  var book = arabic_piece()
  expect book.add_dancer(omar) fails :already_in_cast(name) and name == omar
  expect "{CastError.already_in_cast(omar)}" == spelled("⟨OMAR⟩ is already in the cast")

  first = book.mark_absent(omar) else panic("Nour joins behind him")
  expect "{first}"
    == spelled("count 5 (⟨OPENING⟩, 5): ⟨NOUR⟩ joins behind ⟨OMAR⟩, but ⟨OMAR⟩ is absent")

  expect book.set_close_ranks(true) is none
  expect book.changes().map(change => "{change}")
    == [
      "count 1 (⟨OPENING⟩, 1): ⟨LAYLA⟩, ⟨OMAR⟩ enter; now ⟨LAYLA⟩ enters",
      "count 5 (⟨OPENING⟩, 5): ⟨NOUR⟩ joins behind ⟨OMAR⟩; now ⟨NOUR⟩ joins behind ⟨LAYLA⟩",
    ].map(line => spelled(line))
}

test "names in the data stay as they're spelled" {
  book = arabic_piece()
  expect book.dancers() == [layla, omar, nour] and book.phrases() == [arabic_opening()]

  (whole, sheet) = (book.cue_sheet(omar), book.phrase_cue_sheet(omar, 0))
  expect whole.dancer == omar and sheet.dancer == omar and sheet.phrase_name == opening_name
  expect sheet.cues == whole.cues and whole.cues.all(cue => cue.timing.phrase_name == opening_name)
  expect whole.cues.flat_map(cue => cue.actions)
    == [:enter([layla, omar]), :join(omar, nour), :circle(layla)]

  spot = Spot { leader: layla, number: 2 }
  expect whole.cues[1].place
    == Place { dancer: omar, role: :in_circle(spot), right: layla, left: nour }
}

test "a name that's only direction marks and spaces is blank" {
  name: Dancer = each("\u{200f}", "\u{61c}", " \u{200e} ", "\u{2067}\u{2069}")
  var book = circle_piece()
  expect book.add_dancer(name) fails :blank_name
  expect Book.new(["Layla", name]) fails :blank_name
}

test "a name with a direction mark is another dancer's" {
  var book = circle_piece()
  expect book.add_dancer("Omar\u{200f}") is none
  expect book.dancers() == circle_piece().dancers() + ["Omar\u{200f}"]
}
