// A piece as it's written: phrases of steps on numbered counts. The steps needn't work yet.

part rewriting, proofs/rewriting, proofs/spans

import ./cast { Dancer }
import ./model
import ./names { printed }
import ./stage { Move }

pub data Step {
  // The count within its phrase, from 1.
  count: Int,
  action: Move,
}

pub data Phrase {
  name: Text,
  // How many counts it lasts.
  length: Int,
  // These may be in any order. Steps on the same count are made in the order that they're listed.
  steps: List<Step>,
}

// One count, as the music numbers it and as the dancers do.
pub data Timing {
  // The count within the whole piece, from 1.
  count: Int,
  // The index of its phrase, from 0.
  phrase: Size,
  phrase_name: Text,
  // The count within that phrase, from 1.
  phrase_count: Int,
}

pub Timing is Shown {
  fn text(self) -> Text { "count {@count} ({printed(@phrase_name)}, {@phrase_count})" }
}

// A step, with its index in its phrase's list.
pub data TimedStep { timing: Timing, index: Size, action: Move }

// Where a phrase lies in the piece: its index and name, and its first and last counts.
pub data Span { phrase: Size, phrase_name: Text, first: Int, last: Int } where 1 <= first <= last

// Why a phrase's index, or an edit to the phrases, was refused.
pub type PieceError =
  | no_such_phrase(Size)
  | no_counts
  | step_outside_phrase(count: Int, length: Int)
  // The piece's last count wouldn't fit in 64 bits.
  | too_long

pub PieceError is Shown {
  fn text(self) -> Text {
    match self {
      :no_such_phrase(at) => "there's no phrase at index {at}"
      :no_counts => "a phrase needs at least one count"
      :step_outside_phrase(count, length) => "count {count} isn't in a phrase of {length}"
      :too_long => "the piece has too many counts to number"
    }
  }
}

pub type Piece { pub readonly phrases: List<Phrase>, pub readonly length: Int }
  claim every phrase in @phrases { phrase.is_well_formed() }
  claim @length == @phrases.sum(phrase => phrase.length)

spec fn Phrase.is_well_formed(self) -> Bool {
  @length >= 1 and every step in @steps { 1 <= step.count <= @length }
}

// Whether a phrase may go in a piece whose other phrases last this long.
pub spec fn Phrase.fits_beside(self, other_counts: Int) -> Bool {
  @is_well_formed() and other_counts + @length <= Int.max_value()
}

pub fn Piece.new() -> Piece { Piece { phrases: [], length: 0 } }

// Checks that a phrase can go in a piece whose other phrases last this long.
fn Phrase.check(self, other_counts: Int) fails PieceError {
  if @length < 1 { fail :no_counts }
  if other_counts > Int.max_value() - @length { fail :too_long }
  for step in @steps {
    if not (1 <= step.count <= @length) { fail :step_outside_phrase(step.count, @length) }
  }
}

pub fn Piece.insert(edit self, at: Size, take phrase: Phrase) fails PieceError {
  if at > @phrases.size { fail :no_such_phrase(at) }
  phrase.check(@length)
  @length += phrase.length
  @phrases.insert(at, phrase)
}

pub fn Piece.replace(edit self, at: Size, take phrase: Phrase) fails PieceError {
  if at >= @phrases.size { fail :no_such_phrase(at) }
  other_counts = @length - @phrases[at].length
  phrase.check(other_counts)
  @length = other_counts + phrase.length
  @phrases[at] = phrase
}

pub fn Piece.remove(edit self, at: Size) fails PieceError {
  if at >= @phrases.size { fail :no_such_phrase(at) }
  @length -= @phrases[at].length
  @phrases.remove(at)
}

pub fn Piece.move(edit self, from: Size, to: Size) fails PieceError {
  if from >= @phrases.size { fail :no_such_phrase(from) }
  if to >= @phrases.size { fail :no_such_phrase(to) }
  phrase = @phrases.remove(from)
  @phrases.insert(to, phrase)
}

// How long the phrases before this index last.
pub spec fn Piece.counts_before(self, at: Int) -> Int {
  require 0 <= at <= @phrases.size

  @phrases[..at].sum(earlier => earlier.length)
}

pub fn Piece.span(self, at: Size) -> Span fails PieceError {
  claim if at < @phrases.size { succeeds } else { fails PieceError.no_such_phrase(at) }
  claim if succeeds {
    result.phrase == at and result.phrase_name == @phrases[at].name
  }

  claim if succeeds {
    result.first == @counts_before(at) + 1 and result.last == @counts_before(at + 1)
  }

  phrase = @phrases.get(at) else fail :no_such_phrase(at)
  var start = 0
  for earlier in 0..at { start += @phrases[earlier].length }

  Span { phrase: at, phrase_name: phrase.name, first: start + 1, last: start + phrase.length }
}

// Whether this step is written in the piece, and is numbered after the earlier phrases' counts.
spec fn Piece.has_step(self, step: TimedStep) -> Bool {
  @phrases.get(step.timing.phrase) is some(phrase)
    and phrase.steps.get(step.index) is some(written)
    and step.action == written.action
    and step.timing.phrase_name == phrase.name
    and step.timing.phrase_count == written.count
    and step.timing.count
      == @phrases[..step.timing.phrase].sum(earlier => earlier.length) + written.count
}

// Whether steps are in order of count, and on the same count, as their phrase lists them.
pub spec fn in_dance_order(steps: [TimedStep]) -> Bool {
  every later in 0..steps.size {
    every earlier in 0..later { steps[earlier].comes_before(steps[later]) }
  }
}

spec fn TimedStep.comes_before(self, other: TimedStep) -> Bool {
  @timing.count < other.timing.count or (@timing == other.timing and @index < other.index)
}

pub spec fn lists_step(steps: [TimedStep], phrase: Int, index: Int) -> Bool {
  any step in steps { step.timing.phrase == phrase and step.index == index }
}

// Every step of the piece, in the order that they're danced.
pub fn Piece.schedule(self) -> List<TimedStep> {
  // No step is made up or left out, and the order is strict, so none is repeated.
  claim every step in result { @has_step(step) and 1 <= step.timing.count <= @length }
  claim every at, phrase in @phrases {
    every index in 0..phrase.steps.size { lists_step(result, at, index) }
  }

  claim in_dance_order(result)

  var steps = List<TimedStep>(), start = 0
  for at, phrase in @phrases {
    invariant start == @phrases[..at].sum(earlier => earlier.length)
    invariant every step in steps { @has_step(step) and 1 <= step.timing.count <= start }
    invariant every done in 0..at {
      every index in 0..@phrases[done].steps.size { lists_step(steps, done, index) }
    }

    for index, step in phrase.steps {
      invariant every timed in steps {
        timed.timing.count <= start or (timed.timing.phrase == at and timed.index < index)
      }

      invariant ties_are_as_listed(steps)

      timing = Timing {
        count: start + step.count,
        phrase: at,
        phrase_name: phrase.name,
        phrase_count: step.count,
      }

      steps.push(TimedStep { timing, index, action: step.action })
    }

    start += phrase.length
  }

  steps.sort_by_int(step => step.timing.count)
  steps
}

// Whether the steps that share a count are in order, as they have to be before a stable sort.
spec fn ties_are_as_listed(steps: [TimedStep]) -> Bool {
  every later in 0..steps.size {
    every earlier in 0..later {
      if steps[earlier].timing.count == steps[later].timing.count {
        steps[earlier].comes_before(steps[later])
      }
    }
  }
}
