// Rules that compare several of a book's calls, and so aren't claims on any one of them.

part of dabke

// With close ranks off, however many more dancers are absent, the others keep their groups and
// their order, on every count that has a formation both with them and without them.
pub proof fn absences_keep_order(full: Book, short: Book, count: Int) {
  require short.phrases() == full.phrases(), not short.ranks_closed(), not full.ranks_closed()
  require every dancer in full.absent() { short.absent().has(dancer) }

  claim if full.formation_at(count) returns before and short.formation_at(count) returns after {
    after.groups.map(group => group.dancers)
      == before.groups.map(group => group.dancers.filter(dancer => not short.absent().has(dancer)))
  } by {
    model.steps_keep_order(full.cast, short.cast, model.up_to(full.piece.schedule(), count))
  }
}

// With ranks closed, no absence breaks a piece, and those present have the groups and the order
// that they'd have with everyone there.
pub proof fn closed_ranks_follow_the_full_cast(full: Book, short: Book, count: Int) {
  require short.dancers() == full.dancers(), short.phrases() == full.phrases()
  require short.ranks_closed(), not full.ranks_closed(), full.absent().is_empty()

  claim short.first_break() == full.first_break() and short.breaks() == full.breaks()
  claim if full.formation_at(count) returns before and short.formation_at(count) returns after {
    model.has_closed_ranks(chains_of(after.groups), chains_of(before.groups), short.absent())
  } by {
    steps = short.piece.schedule()
    working = short.working_part().steps
    prove steps == full.piece.schedule() and short.checked_cast() == full.checked_cast()
    if short.first_break() is some(first) {
      rehearsal.up_to_twice(steps, first.step.timing.count - 1, count)
    }

    model.danced_up_to(full.cast, short.absent(), working, count)
    model.ranks_close(full.cast, short.cast, short.absent(), model.up_to(steps, count))
  }
}

// If I follow my cue sheet, I'm where the book says I am on every count that has a formation.
pub proof fn cues_lead_to_places(book: Book, count: Int) {
  claim if book.places_at(count) returns places {
    every place in places {
      cues.follow(book.cue_sheet(place.dancer).cues, place.dancer, count) == place
    }
  }

  claim if book.places_at(count) returns places {
    book.cue_sheets().map(sheet => cues.follow(sheet.cues, sheet.dancer, count)) == places
  }

  if book.places_at(count) returns places
      and book.cue_sheets() returns sheets
      and book.script() returns script {
    prove every at, sheet in sheets { sheet.is_for(book.cast, script.steps, book.dancers()[at]) }
    prove every at, sheet in sheets {
      model.position_of(cues.follow(sheet.cues, sheet.dancer, count))
        == model.position_of(places[at])
    }
  }
}

// That's so even if a phrase's sheet is all that I have.
pub proof fn a_phrase_sheet_is_enough(book: Book, number: Size, at: Size, count: Int) {
  require number < book.dancers().size, at < book.phrases().size
  require book.piece.counts_before(at) < count <= book.piece.counts_before(at + 1)

  claim if book.phrase_cue_sheet(book.dancers()[number], at) returns sheet
      and book.places_at(count) returns places {
    sheet.follow(count) == places[number]
  }

  dancer = book.dancers()[number]
  if book.phrase_cue_sheet(dancer, at) returns sheet
      and book.places_at(count) returns places
      and book.cue_sheet(dancer) returns whole
      and book.piece.span(at) returns span {
    cues_lead_to_places(book, count)
    prove places[number].dancer == dancer
    prove is_before(count, whole.stops_at)
    cues.cut_leads_alike(whole, book.cast, book.script().steps, span, count)
    prove sheet == whole.cut_to(span)
  }
}

// A phrase's sheet has a start just if the count before it has a formation with me on stage, and
// it's my place there.
pub proof fn start_is_the_place_before(book: Book, number: Size, at: Size, count: Int) {
  require number < book.dancers().size, at < book.phrases().size
  require count == book.piece.counts_before(at)

  claim if book.phrase_cue_sheet(book.dancers()[number], at) returns sheet
      and book.places_at(count) returns places {
    sheet.start == if places[number].role == :offstage { none } else { places[number] }
  }

  claim if book.phrase_cue_sheet(book.dancers()[number], at) returns sheet
      and book.first_break() returns first
      and (at == 0 or not is_before(count, first)) {
    sheet.start is none
  }

  dancer = book.dancers()[number]
  if book.places_at(count) returns places and book.cue_sheet(dancer) returns whole {
    cues_lead_to_places(book, count)
    prove cues.follow(whole.cues, dancer, count) == places[number]
  }

  everyone_starts_offstage(book, dancer)
}

// If my sheet says that I sit a phrase out, I'm offstage on each of its counts. If it doesn't, and
// has no cue or stop, I'm on stage on each of them.
pub proof fn sitting_out_is_being_offstage(book: Book, number: Size, at: Size, count: Int) {
  require number < book.dancers().size, at < book.phrases().size
  require book.piece.counts_before(at) < count <= book.piece.counts_before(at + 1)

  claim if book.phrase_cue_sheet(book.dancers()[number], at) returns sheet
      and book.places_at(count) returns places {
    sheet.sits_out
      == (places[number].role == :offstage and sheet.cues.is_empty() and sheet.stops_at is none)
  }

  // With no cue, the sheet leaves the dancer at its start, or offstage if it has none.
  a_phrase_sheet_is_enough(book, number, at, count)
}
