// Why a phrase's counts pick out just its own cues and its start.

part of dabke

proof fn span_picks_out_its_phrase(book: Book, dancer: Dancer, at: Size) {
  claim if book.cue_sheet(dancer) returns whole and book.piece.span(at) returns span {
    whole.cues.filter(cue => span.first <= cue.timing.count <= span.last)
      == whole.cues.filter(cue => cue.timing.phrase == at)
  }

  claim if book.cue_sheet(dancer) returns whole
      and book.piece.span(at) returns span
      and whole.stops_at is some(first) {
    (first.step.timing.count <= span.last) == (first.step.timing.phrase <= at)
  }

  if book.cue_sheet(dancer) returns whole and book.piece.span(at) returns span {
    steps = book.piece.schedule()
    piece.counts_follow_phrases(book.piece, at)
    piece.counts_follow_phrases(book.piece, at + 1)
    if book.ranks_closed() {
      working = book.working_part().steps
      model.danced_steps_keep_time(book.checked_cast(), book.absent(), working)
    }

    prove every step in book.script().steps {
      (span.first <= step.timing.count <= span.last) == (step.timing.phrase == at)
    }

    filter_same(
      whole.cues,
      cue => span.first <= cue.timing.count <= span.last,
      cue => cue.timing.phrase == at,
    )
  }
}

proof fn everyone_starts_offstage(book: Book, dancer: Dancer) {
  claim if book.cue_sheet(dancer) returns whole {
    cues.follow(whole.cues, dancer, 0).role == :offstage
  }

  if book.cue_sheet(dancer) returns whole {
    if book.ranks_closed() {
      working = book.working_part().steps
      model.danced_steps_keep_time(book.checked_cast(), book.absent(), working)
    }

    prove every step in book.script().steps { step.timing.count >= 1 }
    cues.latest_is_a_cue(whole.cues, 0)
  }
}
