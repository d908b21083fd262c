// A book of dabke formations: who holds whose hand on each count of a piece.

part script, theorems, proofs/phrase_sheets, proofs/removal_ranks_closed

// A panic during an edit would cost the caller its book.
must only panic explicitly

import ./cast { Cast, CastError, Dancer }
import ./cues { CueSheet, PhraseCueSheet }
import ./group { Place }
import ./model { chains_of }
import ./names
import ./piece { Phrase, Piece, PieceError, TimedStep }
import ./ranks { Change }
import ./rehearsal { Break, is_before }
import ./stage { Formation, Stage, appearances, holds_are_mutual }

// A piece and its cast. Formations are worked out whenever they're asked for, so none goes stale.
// An edit is kept even if it breaks a step, and returns the first step that then doesn't work.
pub type Book { cast: Cast, piece: Piece, is_closing_ranks: Bool = false }
  // An edit that's refused changes nothing.
  claim every method {
    if fails { identical(self, old self) }
  }
  claim every method except [set_close_ranks] { @ranks_closed() == (old self).ranks_closed() }

// Why a count has no formation.
pub type CountError =
  | outside_piece(count: Int, length: Int)
  // This step, on that count or an earlier one, doesn't work.
  | broken(Break)

CountError is Shown {
  fn text(self) -> Text {
    match self {
      :outside_piece(count, length) => "count {count} isn't in a piece of {length}"
      :broken(first) => "the piece breaks at {first}"
    }
  }
}

// A book with no phrases yet, all of these dancers present, and close ranks off.
export fn Book.new(dancers: [Dancer]) -> Book fails CastError {
  claim succeeds
    == every dancer in dancers { names.is_visible(dancer) and dancers.count_of(dancer) == 1 }

  claim if succeeds {
    result.dancers() == dancers and result.absent().is_empty() and result.phrases().is_empty()
  }

  claim if succeeds { not result.ranks_closed() }

  Book { cast: Cast.new(dancers), piece: Piece.new() }
}

// The whole cast, in the order that they were added.
export fn Book.dancers(self) -> List<Dancer> { @cast.dancers }

// Those who are absent, in the order that they were marked.
export fn Book.absent(self) -> List<Dancer> { @cast.absent }

export fn Book.phrases(self) -> List<Phrase> { @piece.phrases }

// Whether close ranks is on.
export fn Book.ranks_closed(self) -> Bool { @is_closing_ranks }

// How many counts the piece lasts. They're numbered from 1.
export fn Book.length(self) -> Int {
  claim result == @phrases().sum(phrase => phrase.length)

  @piece.length
}

// Adds a phrase at the end.
export fn Book.add_phrase(edit self, phrase: Phrase) -> Break? fails PieceError {
  claim if succeeds { result == @first_break() }
  claim succeeds == phrase.fits_beside((old self).length())
  claim if succeeds { @phrases() == (old self).phrases() + [phrase] }
  claim @cast == old @cast

  @insert_phrase(@piece.phrases.size, phrase)
}

// Adds a phrase so that it has this index, from 0.
export fn Book.insert_phrase(edit self, at: Size, phrase: Phrase) -> Break? fails PieceError {
  spec before = (old self).phrases()

  claim if succeeds { result == @first_break() }
  claim succeeds == (at <= before.size and phrase.fits_beside((old self).length()))
  claim if succeeds { @phrases() == before[..at] + [phrase] + before[at..] }
  claim @cast == old @cast

  @piece.insert(at, phrase)
  @first_break()
}

// Changes a phrase's name, length or steps.
export fn Book.replace_phrase(edit self, at: Size, phrase: Phrase) -> Break? fails PieceError {
  spec before = (old self).phrases()

  claim if succeeds { result == @first_break() }
  claim succeeds
    == (at < before.size and phrase.fits_beside((old self).length() - before[at].length))
  claim if succeeds { @phrases() == before.with_item_at(at, phrase) }
  claim @cast == old @cast

  @piece.replace(at, phrase)
  @first_break()
}

export fn Book.remove_phrase(edit self, at: Size) -> Break? fails PieceError {
  spec before = (old self).phrases()

  claim if succeeds { result == @first_break() }
  claim succeeds == (at < before.size)
  claim if succeeds { @phrases() == before.without(at) }
  claim @cast == old @cast

  @piece.remove(at)
  @first_break()
}

// Moves a phrase so that its index becomes `to`.
export fn Book.move_phrase(edit self, from: Size, to: Size) -> Break? fails PieceError {
  spec before = (old self).phrases()

  claim if succeeds { result == @first_break() }
  claim succeeds == (from < before.size and to < before.size)
  claim if succeeds {
    @phrases()[to] == before[from] and @phrases().without(to) == before.without(from)
  }

  claim @cast == old @cast

  @piece.move(from, to)
  @first_break()
}

export fn Book.add_dancer(edit self, dancer: Dancer) -> Break? fails CastError {
  claim if succeeds { result == @first_break() }
  claim succeeds == (names.is_visible(dancer) and not (old self).dancers().has(dancer))
  claim if succeeds { @dancers() == (old self).dancers() + [dancer] }
  claim @absent() == (old self).absent() and @piece == old @piece

  @cast.add(dancer)
  @first_break()
}

// Takes a dancer out of the cast. If they were present, every step that names them breaks.
//
// An absent dancer is taken out of the entrances too, so those stay closed up. With ranks closed,
// their steps are passed on or deleted, as if they alone were absent. Either way, it's refused
// while the piece has a break, since their part could then be lost.
export fn Book.remove_dancer(edit self, dancer: Dancer) -> Break? fails CastError {
  spec before = old self
  spec was_absent = before.absent().has(dancer)

  claim if not before.dancers().has(dancer) {
    fails CastError.not_in_cast(dancer)
  } else if was_absent and before.first_break() is some(first) {
    fails CastError.broken(first)
  } else {
    succeeds and result == @first_break() and @is_without(before, dancer)
  }

  // The others were already dancing without an absent dancer, so nothing breaks and nobody moves.
  claim if was_absent and succeeds { result is none and @has_groups_of(before) } by {
    if @ranks_closed() {
      removal_keeps_the_moves(self, before, dancer)
      same_script_makes_same_groups(self, before)
    } else {
      model.removal_changes_nothing(@cast, @piece, before.cast, before.piece, dancer)
    }
  }

  // With ranks closed, nobody else's sheet changes either.
  claim if was_absent and @ranks_closed() and succeeds { @has_sheets_of(before) } by {
    removal_keeps_the_moves(self, before, dancer)
    same_script_makes_same_sheets(self, before)
  }

  if @cast.absent.has(dancer) {
    if @first_break() is some(first) { fail :broken(first) }
    if @is_closing_ranks {
      @piece.rewrite_as(ranks.as_danced(@cast.in_full(), [dancer], @piece.schedule()))
    } else {
      @piece.drop_from_entrances(dancer)
    }
  }

  @cast.remove(dancer)
  @first_break()
}

// Whether this is the earlier book less one dancer, with its steps as their removal leaves them.
spec fn Book.is_without(self, earlier: Book, dancer: Dancer) -> Bool {
  @dancers() == earlier.dancers().filter(other => other != dancer)
    and @absent() == earlier.absent().filter(other => other != dancer)
    and if not earlier.absent().has(dancer) {
      @piece == earlier.piece
    } else if earlier.ranks_closed() {
      passed_on = model.danced_steps(earlier.checked_cast(), [dancer], earlier.piece.schedule())
      @piece.is_rewrite_of(earlier.piece, passed_on)
    } else {
      @piece.enters_without(earlier.piece, dancer)
    }
}

// Whether the groups are the same on each count that has a formation in both books.
spec fn Book.has_groups_of(self, earlier: Book) -> Bool {
  every count: Int {
    if @formation_at(count) returns after and earlier.formation_at(count) returns before {
      chains_of(after.groups) == chains_of(before.groups)
    }
  }
}

// Whether each dancer who is in both books has the same cue sheet in each.
spec fn Book.has_sheets_of(self, earlier: Book) -> Bool {
  every dancer in @dancers() {
    if @cue_sheet(dancer) returns after and earlier.cue_sheet(dancer) returns before {
      after == before
    }
  }
}

// Keeps a dancer offstage for the whole piece. Entrances close up around them, and unless ranks are
// closed, any other step that names them breaks. The phrases stay as they were written.
export fn Book.mark_absent(edit self, dancer: Dancer) -> Break? fails CastError {
  spec before = (old self).absent()

  claim if succeeds { result == @first_break() }
  claim succeeds == @dancers().has(dancer)
  claim if succeeds {
    @absent() == if before.has(dancer) { before } else { before + [dancer] }
  }

  claim @dancers() == (old self).dancers() and @piece == old @piece

  @cast.mark_absent(dancer)
  @first_break()
}

export fn Book.mark_present(edit self, dancer: Dancer) -> Break? fails CastError {
  claim if succeeds { result == @first_break() }
  claim succeeds == @dancers().has(dancer)
  claim @absent() == (old self).absent().filter(other => other != dancer)
  claim @dancers() == (old self).dancers() and @piece == old @piece

  @cast.mark_present(dancer)
  @first_break()
}

// Exchanges two dancers' names in every step, as when an understudy takes over a part. Doing it
// again gives the parts back.
export fn Book.swap_parts(edit self, one: Dancer, other: Dancer) -> Break? fails CastError {
  claim if succeeds { result == @first_break() }
  claim succeeds == (@dancers().has(one) and @dancers().has(other))
  claim if succeeds { @piece.is_swap_of(old @piece, one, other) }
  claim @cast == old @cast

  @cast.check_has(one)
  @cast.check_has(other)
  @piece.swap_parts(one, other)
  @first_break()
}

// Turns close ranks on or off. While it's on, the piece is checked as if everyone were present, and
// an absent dancer's steps pass to a neighbor or are left out. The phrases stay as they were
// written.
export fn Book.set_close_ranks(edit self, is_on: Bool) -> Break? {
  claim result == @first_break()
  claim @ranks_closed() == is_on
  claim @cast == old @cast and @piece == old @piece

  @is_closing_ranks = is_on
  @first_break()
}

// The first step that doesn't work, or none if the whole piece can be danced.
export fn Book.first_break(self) -> Break? {
  claim result?.step == model.broken_steps(@checked_cast(), @piece.schedule()).first()
  claim if result is some(first) { first.has_true_reason(@checked_cast(), @piece.schedule()) }

  _ = rehearsal.stage_at(@checked_cast(), @piece.schedule(), @length()) catch first { return first }
  none
}

// Every step that doesn't work, in order, if the dancers leave each of those out and carry on.
// Mending one may mend those after it, or break others.
export fn Book.breaks(self) -> List<Break> {
  claim result.map(broken => broken.step) == model.broken_steps(@checked_cast(), @piece.schedule())
  claim every broken in result { broken.has_true_reason(@checked_cast(), @piece.schedule()) }

  rehearsal.breaks(@checked_cast(), @piece.schedule())
}

// Each step that's danced otherwise than it's written, in dance order, as far as the piece works.
// There are none unless ranks are closed.
export fn Book.changes(self) -> List<Change> {
  claim if not @ranks_closed() { result.is_empty() }
  claim if @ranks_closed() {
    result == ranks.expected_changes(@checked_cast(), @absent(), @working_part().steps)
  }

  if not @is_closing_ranks { return [] }
  ranks.changes(@cast.in_full(), @cast.absent, @working_part().steps)
}

// The lines, circles and solos on a count, once its steps have been made.
export fn Book.formation_at(self, count: Int) -> Formation fails CountError {
  // There's one on each count before the first break, and it's where the steps so far lead.
  claim if @first_break() returns first {
    succeeds == (1 <= count <= @length() and is_before(count, first))
  }

  claim (fails :outside_piece(_, _)) == (count < 1 or count > @length())
  claim if @first_break() returns expected and fails :broken(first) { first.step == expected?.step }
  claim if fails :broken(first) { first.has_true_reason(@checked_cast(), @piece.schedule()) }
  claim if succeeds {
    chains_of(result.groups) == model.after_steps(@cast, model.up_to(@script().steps, count))
  }

  // Everyone in the cast is in exactly one spot or else offstage, and nobody else is anywhere.
  claim if succeeds {
    every dancer: Dancer {
      appearances(result.groups, dancer) + result.offstage.count_of(dancer)
        == Int(@dancers().has(dancer))
    }
  }

  claim if succeeds {
    every dancer in @cast.absent { appearances(result.groups, dancer) == 0 }
  }

  claim if succeeds {
    result.offstage == @dancers().filter(dancer => appearances(result.groups, dancer) == 0)
  }

  @stage_at(count).formation()
}

// Everyone's place and neighbors on a count, once its steps have been made, in the cast's order.
export fn Book.places_at(self, count: Int) -> List<Place> fails CountError {
  // These are the places in that count's formation.
  claim if @first_break() returns first {
    succeeds == (1 <= count <= @length() and is_before(count, first))
  }

  claim (fails :outside_piece(_, _)) == (count < 1 or count > @length())
  claim if @first_break() returns expected and fails :broken(first) { first.step == expected?.step }
  claim if fails :broken(first) { first.has_true_reason(@checked_cast(), @piece.schedule()) }
  claim if succeeds {
    result.map(place => model.position_of(place))
      == @dancers().map(dancer => model.position_on(chains_of(@formation_at(count).groups), dancer))
  }

  claim if succeeds { result.map(place => place.dancer) == @dancers() }
  claim if succeeds { holds_are_mutual(result) }
  claim if succeeds {
    every place in result {
      if @cast.absent.has(place.dancer) { place.role == :offstage }
    }
  }

  @stage_at(count).places()
}

// One dancer's cues, as far as the piece works.
export fn Book.cue_sheet(self, dancer: Dancer) -> CueSheet fails CastError {
  claim succeeds == @dancers().has(dancer)
  claim if succeeds { result.is_for(@cast, @script().steps, dancer) }
  claim if succeeds {
    result.stops_at_first_break(@checked_cast(), @piece.schedule())
  }

  @cast.check_has(dancer)
  @script().sheet(@cast, dancer)
}

// Everyone's cues, in the cast's order.
export fn Book.cue_sheets(self) -> List<CueSheet> {
  claim result.size == @dancers().size
  claim every at, sheet in result { sheet.is_for(@cast, @script().steps, @dancers()[at]) }
  claim every sheet in result {
    sheet.stops_at_first_break(@checked_cast(), @piece.schedule())
  }

  script = @script()
  @cast.dancers.map(dancer => script.sheet(@cast, dancer))
}

// One dancer's cues for just the phrase that has this index, from 0.
export fn Book.phrase_cue_sheet(self, dancer: Dancer, at: Size) -> PhraseCueSheet
    fails CastError | PieceError {
  claim succeeds == (@dancers().has(dancer) and at < @phrases().size)
  claim (fails CastError.not_in_cast(dancer)) == not @dancers().has(dancer)
  claim (fails PieceError.no_such_phrase(at)) == (@dancers().has(dancer) and at >= @phrases().size)
  claim if succeeds {
    result.dancer == dancer and result.phrase == at and result.phrase_name == @phrases()[at].name
  }

  // Every cue on the whole sheet is on its own phrase's and no other, unchanged and in order.
  claim if succeeds and @cue_sheet(dancer) returns whole {
    result.cues == whole.cues.filter(cue => cue.timing.phrase == at)
  } by {
    span_picks_out_its_phrase(self, dancer, at)
  }

  // It stops where the whole sheet does, unless that's in a later phrase.
  claim if succeeds and @cue_sheet(dancer) returns whole {
    if whole.stops_at is some(first) and first.step.timing.phrase <= at {
      result.stops_at == first
    } else {
      result.stops_at is none
    }
  }

  @cast.check_has(dancer)
  span = @piece.span(at)
  @cue_sheet(dancer).cut_to(span)
}
