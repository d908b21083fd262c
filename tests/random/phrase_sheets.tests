// Checks everyone's sheet for each phrase of random pieces, as data and as it's printed.

import random
import /dabke { Book }
import ./drawing { any_edit, apply, working_book }

// The words for where a dancer is on a count, going only by a printed sheet.
fn read_place(sheet: Str, count: Int) -> Text {
  var place: Text = "offstage"
  for line in sheet.lines() {
    if line.strip_prefix("  count ")?.cut(' ').0.to_int() is some(cued) and cued > count { break }
    if (line.strip_prefix("  start: ") else line.strip_prefix("    ")) is some(words) {
      place = words
    }
  }

  place
}

// Checks everyone's sheet for each phrase against their whole sheet, and against their places.
fn compare_phrase_sheets(book: Book) {
  first = book.first_break()
  for number, whole in book.cue_sheets() {
    var count = 0
    for at, phrase in book.phrases() {
      sheet = book.phrase_cue_sheet(whole.dancer, at)
      stops = first is some(broken) and broken.step.timing.phrase <= at
      expect sheet.dancer == whole.dancer
        and sheet.phrase == at
        and sheet.phrase_name == phrase.name
      expect sheet.cues == whole.cues.filter(cue => cue.timing.phrase == at)
      expect sheet.stops_at == if stops { first } else { none }

      if at == 0 or (first is some(broken) and broken.step.timing.phrase < at) {
        expect sheet.start is none
      } else {
        place = book.places_at(count)[number]
        expect sheet.start == if place.role == :offstage { none } else { place }
      }

      // A dancer who enters and exits on one count is in no formation, but has a cue.
      var sits_out = not stops and sheet.cues.is_empty()
      for _ in 0..phrase.length {
        count += 1
        sits_out = sits_out and book.places_at(count)[number].role == :offstage

        // The printed sheet is enough by itself, on each count before the first break.
        if first is some(broken) and broken.step.timing.count <= count { continue }
        expect read_place("{sheet}", count) == "{book.places_at(count)[number]}"
      }

      expect sheet.sits_out == sits_out
      expect "{sheet}".contains("offstage throughout") == sits_out
    }
  }
}

test "the phrases' sheets share out the whole one, with ranks closed or not" (seed: Int) {
  var rng = random.new(seed)
  var book = working_book(edit rng)
  compare_phrase_sheets(book)
  for kind in [:absence, any_edit(edit rng)] {
    _ = apply(edit book, kind, edit rng)
    for is_on in [true, false] {
      _ = book.set_close_ranks(is_on)
      compare_phrase_sheets(book)
    }
  }
}
