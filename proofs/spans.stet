// Why a step's count says which phrase it's in.

part of piece

pub proof fn counts_follow_phrases(piece: Piece, at: Int) {
  require 0 <= at <= piece.phrases.size

  claim every step in piece.schedule() {
    (step.timing.count <= piece.counts_before(at)) == (step.timing.phrase < at)
  }
}
