// The dancers in a piece, and which of them are absent.

import ./names { printed }
import ./rehearsal { Break }

// A dancer's name, in any script. Names are compared exactly as they're spelled.
pub type Dancer = Text

// Why a name, or an edit to the cast, was refused.
pub type CastError =
  | blank_name
  | already_in_cast(Dancer)
  | not_in_cast(Dancer)
  // An absent dancer can't be removed while a step breaks. This is the first.
  | broken(Break)

pub CastError is Shown {
  fn text(self) -> Text {
    match self {
      :blank_name => "a dancer needs a name"
      :already_in_cast(dancer) => "{printed(dancer)} is already in the cast"
      :not_in_cast(dancer) => "{printed(dancer)} isn't in the cast"
      :broken(first) => "the piece breaks at {first}"
    }
  }
}

pub type Cast { pub readonly dancers: List<Dancer>, pub readonly absent: List<Dancer> }
  // No two dancers share a name.
  claim every dancer: Dancer { @dancers.count_of(dancer) <= 1 }
  // Only they can be absent, and none is listed twice.
  claim every dancer: Dancer { @absent.count_of(dancer) <= @dancers.count_of(dancer) }

pub fn Cast.new(dancers: [Dancer]) -> Cast fails CastError {
  var cast = Cast { dancers: [], absent: [] }
  for dancer in dancers { cast.add(dancer) }
  cast
}

// The same dancers, with nobody absent.
pub fn Cast.in_full(self) -> Cast { Cast { dancers: @dancers, absent: [] } }

pub fn Cast.is_present(self, dancer: Dancer) -> Bool {
  @dancers.has(dancer) and not @absent.has(dancer)
}

pub fn Cast.check_has(self, dancer: Dancer) fails CastError {
  if not @dancers.has(dancer) { fail :not_in_cast(dancer) }
}

pub fn Cast.add(edit self, dancer: Dancer) fails CastError {
  if names.is_blank(dancer) { fail :blank_name }
  if @dancers.has(dancer) { fail :already_in_cast(dancer) }
  @dancers.push(dancer)
}

pub fn Cast.remove(edit self, dancer: Dancer) fails CastError {
  at = @dancers.find(dancer) else fail :not_in_cast(dancer)
  @dancers.remove(at)
  @absent.retain(other => other != dancer)
}

pub fn Cast.mark_absent(edit self, dancer: Dancer) fails CastError {
  @check_has(dancer)
  @absent.push_unique(dancer)
}

pub fn Cast.mark_present(edit self, dancer: Dancer) fails CastError {
  @check_has(dancer)
  @absent.retain(other => other != dancer)
}
