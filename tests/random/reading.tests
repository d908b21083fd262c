// Reads a book a count at a time: its steps, its lines, and where a sheet puts its dancer.

import /cast { Dancer }
import /cues { CueSheet }
import /dabke { Book }
import /group { Place }
import /piece { TimedStep, Timing }

// Every count of a book in order, with its steps as they're listed. This goes by the phrases alone,
// so that it checks the library's schedule.
pub fn steps_by_count(book: Book) -> Map<Int, List<TimedStep>> {
  var counts = Map<Int, List<TimedStep>>()
  for at, phrase in book.phrases() {
    for phrase_count in 1..=phrase.length {
      count = counts.size + 1
      timing = Timing { count, phrase: at, phrase_name: phrase.name, phrase_count }
      var steps = List<TimedStep>()
      for index, step in phrase.steps {
        if step.count != phrase_count { continue }
        steps.push(TimedStep { timing, index, action: step.action })
      }

      counts[count] = steps
    }
  }

  counts
}

// Each group's dancers on a count, whatever order the groups are listed in.
pub fn lines(book: Book, count: Int) -> List<List<Dancer>> {
  book.formation_at(count).groups.map(line => line.dancers).sorted()
}

// The same, with these dancers struck out.
pub fn lines_without(book: Book, count: Int, absent: [Dancer]) -> List<List<Dancer>> {
  lines(book, count)
    .map(line => line.filter(dancer => not absent.has(dancer)))
    .filter(line => not line.is_empty())
    .sorted()
}

// Where a dancer is on a count, going only by their sheet.
pub fn follow(sheet: CueSheet, count: Int) -> Place {
  sheet.cues.last_where(cue => cue.timing.count <= count)?.place
    else Place { dancer: sheet.dancer, role: :offstage, right: none, left: none }
}
