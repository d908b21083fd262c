// A book of dabke formations: who holds whose hand on each count of a piece.

// A panic during an edit would cost the caller its book.
must only panic explicitly

import ./cast { Cast, CastError, Dancer }
import ./group { Place }
import ./piece { Phrase, Piece, PieceError }
import ./rehearsal { Break }
import ./stage { Formation, Stage, appearances, holds_are_mutual }

// A piece and its cast. Formations are worked out whenever they're asked for, so none goes stale.
// An edit is kept even if it breaks a step, and returns the first step that then doesn't work.
pub type Book { cast: Cast, piece: Piece }

// Why a count has no formation.
pub type CountError =
  | outside_piece(count: Int, length: Int)
  // This step, on that count or an earlier one, doesn't work.
  | broken(Break)

CountError is Shown {
  fn text(self) -> Text {
    match self {
      :outside_piece(count, length) => "count {count} isn't in a piece of {length}"
      :broken(first) => "the piece breaks at {first}"
    }
  }
}

// A book with no phrases yet, and all of these dancers present.
export fn Book.new(dancers: [Dancer]) -> Book fails CastError {
  Book { cast: Cast.new(dancers), piece: Piece.new() }
}

// The whole cast, in the order that they were added.
export fn Book.dancers(self) -> List<Dancer> { @cast.dancers }

export fn Book.phrases(self) -> List<Phrase> { @piece.phrases }

// How many counts the piece lasts. They're numbered from 1.
export fn Book.length(self) -> Int { @piece.length }

// Adds a phrase at the end.
export fn Book.add_phrase(edit self, phrase: Phrase) -> Break? fails PieceError {
  @piece.insert(@piece.phrases.size, phrase)
  @first_break()
}

// The first step that doesn't work, or none if the whole piece can be danced.
export fn Book.first_break(self) -> Break? {
  _ = rehearsal.stage_at(@cast, @piece.schedule(), @length()) catch first { return first }
  none
}

// Every step that doesn't work, in order, if the dancers leave each of those out and carry on.
// Mending one may mend those after it, or break others.
export fn Book.breaks(self) -> List<Break> { rehearsal.breaks(@cast, @piece.schedule()) }

// The lines, circles and solos on a count, once its steps have been made.
export fn Book.formation_at(self, count: Int) -> Formation fails CountError {
  // Everyone in the cast is in exactly one spot or else offstage, and nobody else is anywhere.
  claim if succeeds {
    every dancer: Dancer {
      appearances(result.groups, dancer) + result.offstage.count_of(dancer)
        == Int(@dancers().has(dancer))
    }
  }

  claim if succeeds {
    every dancer in @cast.absent { appearances(result.groups, dancer) == 0 }
  }

  @stage_at(count).formation()
}

// Everyone's place and neighbors on a count, once its steps have been made, in the cast's order.
export fn Book.places_at(self, count: Int) -> List<Place> fails CountError {
  claim if succeeds { result.map(place => place.dancer) == @dancers() }
  claim if succeeds { holds_are_mutual(result) }
  claim if succeeds {
    every place in result {
      if @cast.absent.has(place.dancer) { place.role == :offstage }
    }
  }

  @stage_at(count).places()
}

fn Book.stage_at(self, count: Int) -> Stage fails CountError {
  if not (1 <= count <= @length()) { fail :outside_piece(count, @length()) }
  rehearsal.stage_at(@cast, @piece.schedule(), count) catch first { fail :broken(first) }
}
