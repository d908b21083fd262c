// Removes absent dancers from random pieces.

import random
import /piece { Phrase }
import /ranks { Change }
import ./drawing { anyone, short_handed_book, try_to_remove, working_book }

test "an absent dancer's removal is refused, or else moves nobody and leaves no break" (seed: Int) {
  var rng = random.new(seed)
  var before = working_book(edit rng)
  for _ in 0..=rng.below(3) { _ = before.mark_absent(anyone(edit rng)) }

  // Few whole pieces work without them, so try ever shorter ones.
  for at in reverse 0..before.phrases().size {
    var after = copy before
    for dancer in before.absent() {
      first = try_to_remove(edit after, dancer)
      expect first == before.first_break()
      if first is not none { continue }
      for count in 1..=after.length() {
        expect after.formation_at(count).groups == before.formation_at(count).groups
      }
    }

    _ = before.remove_phrase(at)
  }
}

// The phrases, with these changes made by hand.
fn rewritten(phrases: [Phrase], changes: [Change]) -> List<Phrase> {
  var edited = copy phrases
  for change in reverse changes.sorted_by(change => change.step.index) {
    edit steps = edited[change.step.timing.phrase].steps
    if change.danced is some(move) {
      steps[change.step.index].action = move
    } else {
      steps.remove(change.step.index)
    }
  }

  edited
}

test "with ranks closed, a removal writes in that dancer's changes, and nobody else notices" (
  seed: Int,
) {
  var rng = random.new(seed)
  var book = short_handed_book(edit rng)

  // List each phrase's last count first, so that the listed order isn't the dance order.
  for at, phrase in book.phrases() {
    steps = phrase.steps.sorted_by(step => -step.count)
    expect book.replace_phrase(at, Phrase { ..phrase, steps }) is none
  }

  for dancer in book.absent() {
    before = copy book
    var alone = copy book
    for other in before.absent() {
      if other != dancer { _ = alone.mark_present(other) }
    }

    expect book.remove_dancer(dancer) is none
    expect book.phrases() == rewritten(before.phrases(), alone.changes())
    expect book.cue_sheets() == before.cue_sheets().filter(sheet => sheet.dancer != dancer)
    for count in 1..=book.length() {
      expect book.formation_at(count).groups == before.formation_at(count).groups
    }
  }
}
