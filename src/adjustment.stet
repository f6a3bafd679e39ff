// A proposed change to the forecast, and what has been decided about it.
import server/saved_state { Tx }
import ./period { Interval, Period }
import ./spread { Spread }
import ./staffing { Assessment }

pub type Note = Text where it.size <= 2_000

// Something that a person did. `by` is their id.
pub data Act { by: Text, at: Moment, note: Note }

pub fn act(tx: Tx, note: Note) -> Act { Act { by: tx.user_id, at: tx.now, note } }

// What was asked for. Only its causes ever change, by a correction. A merge starts with the authors
// and causes of all that it `replaces`, and its submission is a planner's. A revision replaces one
// adjustment, its original, and has the same shares before `changes_from`.
pub data Terms {
  authors: List<Text>,
  causes: List<Text>,
  spread: Spread,
  submission: Act,
  replaces: List<Text> = [],
  changes_from: Interval? = none,
} where spread.period.from <= (changes_from else spread.period.from) <= spread.period.to

// The id of the adjustment that a revision replaces.
pub fn Terms.original_id(self) -> Text? {
  if @changes_from is none or @replaces.is_empty() { none } else { @replaces[0] }
}

// Whether these are a revision's terms, and differ from the original's only from `changes_from` on.
pub fn Terms.continues(self, original: Terms) -> Bool {
  from = @changes_from else return false
  @authors == original.authors and @spread.matches_before(original.spread, from)
}

pub fn Terms.matches_apart_from_causes(self, other: Terms) -> Bool {
  self == Terms { ..other, causes: @causes }
}

// A planner's change of a cause that was picked by mistake.
pub data Correction { old_cause: Text, new_cause: Text, act: Act }

// An open one hasn't been applied or dropped. It's also waiting only while it could still be
// applied, as `State.is_waiting` says.
pub table Status   | is_open: Bool {
  pending          | true
  awaiting_manager | true
  applied          | false
  rejected         | false
  merged           | false
  canceled         | false
  withdrawn        | false
  revised          | false
}

// Whether it's in the forecast, or may yet be.
pub fn Status.is_live(self) -> Bool { @is_open or self is :applied }

// No store could hold a longer chain of merges. It gives an end to following them back, both in the
// code and in claims.
pub const max_merge_depth = 1 << 48

// By author, a number of calls for each of a period's intervals.
pub type ByAuthor = Map<Text, List<Int>>

// `assessment` is from the latest approval or signature, and `ending` says who dropped it. A
// revision is given `requests` as it's applied: what each author has then asked for in its period.
pub data Adjustment {
  terms: Terms,
  status: Status = :pending,
  assessment: Assessment? = none,
  approval: Act? = none,
  signature: Act? = none,
  ending: Act? = none,
  merged_into: Text? = none,
  revised_into: Text? = none,
  requests: ByAuthor = Map(),
  corrections: List<Correction> = [],  // oldest first
}

pub fn Adjustment.period(self) -> Period { @terms.spread.period }

pub fn Adjustment.is_by(self, person: Str) -> Bool { @terms.authors.has(person) }

pub fn Adjustment.is_revision(self) -> Bool { @terms.changes_from is not none }

pub fn Adjustment.is_merge(self) -> Bool { not @terms.replaces.is_empty() and not @is_revision() }

pub fn Adjustment.is_replacement(self) -> Bool { @is_merge() or @is_revision() }

// Whether applying it is still to come, and would take that one out.
pub fn Adjustment.would_replace(self, id: Str) -> Bool {
  @status.is_open and @terms.replaces.has(id)
}

// It can be applied until this interval begins.
pub fn Adjustment.first_change(self) -> Interval { @terms.changes_from else @period().from }

// Whether the two may be about the same calls.
pub fn Adjustment.duplicates(self, other: Adjustment) -> Bool {
  claim result
    == (@period().overlaps(other.period())
      and any cause in @terms.causes { other.terms.causes.has(cause) })

  @period().overlaps(other.period()) and @terms.causes.any(cause => other.terms.causes.has(cause))
}

// Whether it has each of that one's causes, or shows the correction that removed it.
pub fn Adjustment.accounts_for_causes(self, source: Adjustment) -> Bool {
  claim result == every cause in source.terms.causes {
    @terms.causes.has(cause) or any correction in @corrections { correction.old_cause == cause }
  }

  source.terms.causes.all(cause => {
    @terms.causes.has(cause) or @corrections.any(correction => correction.old_cause == cause)
  })
}

// The new cause takes the old one's place, unless it's there already.
pub fn Adjustment.corrected(self, correction: Correction) -> Adjustment {
  Correction { old_cause, new_cause, .. } = correction
  causes = if @terms.causes.has(new_cause) {
    @terms.causes.filter(cause => cause != old_cause)
  } else {
    @terms.causes.map(cause => if cause == old_cause { new_cause } else { cause })
  }

  Adjustment { ..self, terms: Terms { ..@terms, causes }, corrections: @corrections + [correction] }
}
