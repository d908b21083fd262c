// Why a step's count says which phrase it's in.

part of piece

pub proof fn counts_follow_phrases(piece: Piece, at: Int) {
  require 0 <= at <= piece.phrases.size

  claim every step in piece.schedule() {
    (step.timing.count <= piece.counts_before(at)) == (step.timing.phrase < at)
  } by {
    if step.timing.phrase < at {
      later_phrases_start_later(piece, step.timing.phrase + 1, at)
    } else {
      later_phrases_start_later(piece, at, step.timing.phrase)
    }
  }
}

proof fn later_phrases_start_later(piece: Piece, at: Int, later: Int) {
  require 0 <= at <= later <= piece.phrases.size

  claim piece.counts_before(at) <= piece.counts_before(later)

  if at < later { later_phrases_start_later(piece, at, later - 1) }
}
