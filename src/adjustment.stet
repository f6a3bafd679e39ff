// A proposed change to the forecast, and what has been decided about it.
import ./period { Period }
import ./spread { Spread }

pub type Note = Text where it.size <= 2_000

// Something that a person did. `by` is their id.
pub data Act { by: Text, at: Moment, note: Note }

// What was asked for, which never changes.
pub data Terms { authors: List<Text>, causes: List<Text>, spread: Spread, submission: Act }

pub table Status | is_open: Bool {
  pending        | true
  rejected       | false
  withdrawn      | false
}

// `ending` says who gave it its final status.
pub data Adjustment { terms: Terms, status: Status = :pending, ending: Act? = none }

pub fn Adjustment.period(self) -> Period { @terms.spread.period }

pub fn Adjustment.is_by(self, person: Str) -> Bool { @terms.authors.has(person) }
