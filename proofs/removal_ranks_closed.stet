// Why nobody else notices when an absent dancer is removed from a book with ranks closed.

part of dabke

proof fn removal_keeps_the_moves(now: Book, earlier: Book, dancer: Dancer) {
  spec full = earlier.cast.in_full()
  spec reduced = now.cast.in_full()
  spec written = earlier.piece.schedule()
  spec rewritten = now.piece.schedule()
  spec passed = model.danced_steps(full, [dancer], written)
  spec before = model.danced_steps(full, earlier.absent(), written)

  require model.is_removal(now.cast, earlier.cast, dancer),
    model.broken_steps(full, written).is_empty()
  require now.piece.is_rewrite_of(earlier.piece, passed)

  claim model.broken_steps(reduced, rewritten).is_empty()
  claim model.are_same_moves(model.danced_steps(reduced, now.absent(), rewritten), before)
  claim model.casts_agree(now.cast, earlier.cast, before)

  model.danced_steps_keep_time(full, [dancer], written)
  piece.rewritten_steps_are_scheduled(now.piece, earlier.piece, passed)
  model.ranks_close(full, reduced, [dancer], written)
  model.same_moves_lead_alike(reduced, rewritten, reduced, passed)
  model.steps_pass_on_twice(
    full,
    reduced,
    [dancer],
    now.absent(),
    earlier.absent(),
    written,
    rewritten,
  )
  model.danced_steps_name_no_absentee(full, earlier.absent(), written)
}

// Whether those present are given the same moves in both books.
spec fn have_same_script(now: Book, earlier: Book) -> Bool {
  if now.script() returns after and earlier.script() returns before {
    model.are_same_moves(after.steps, before.steps)
      and model.casts_agree(now.cast, earlier.cast, before.steps)
  }
}

proof fn same_script_makes_same_groups(now: Book, earlier: Book) {
  require have_same_script(now, earlier)

  claim now.has_groups_of(earlier)

  prove every count: Int {
    if now.formation_at(count) returns after and earlier.formation_at(count) returns before {
      chains_of(after.groups) == chains_of(before.groups)
    }
  } by {
    model.same_moves_up_to(
      now.cast,
      now.script().steps,
      earlier.cast,
      earlier.script().steps,
      count,
    )
  }
}

proof fn same_script_makes_same_sheets(now: Book, earlier: Book) {
  require now.first_break() is none, earlier.first_break() is none
  require have_same_script(now, earlier)

  claim now.has_sheets_of(earlier)

  prove every other in now.dancers() {
    if now.cue_sheet(other) returns after and earlier.cue_sheet(other) returns before {
      after == before
    }
  } by {
    if now.cue_sheet(other) returns after and earlier.cue_sheet(other) returns before {
      cues.same_moves_make_same_sheet(
        after,
        now.cast,
        now.script().steps,
        before,
        earlier.cast,
        earlier.script().steps,
        other,
      )
    }
  }
}
