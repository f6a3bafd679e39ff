// How much one person may submit. `refuse_if_over_quota` holds each request to both limits.
part of state

// No adjustment is ever removed, so this is what limits the memory that one person can use up.
pub const max_submissions_per_day = 1_000

// The adjustments and merges that they've submitted in the last 24 hours, whatever became of them.
pub fn State.submissions_in_a_day(self, person: Str, now: Moment) -> Int {
  @adjustments.all_by(it => it.submitted).under(person).after((person, now - 24h)).count()
}

pub const max_open_ahead_per_person = 500

// Those that they've submitted which are open, and whose first change is still ahead by the clock.
// That may be more than are waiting, since it takes in a merge that has lost a source.
pub fn State.open_ahead(self, person: Str, now: Moment) -> Int {
  theirs = @adjustments.all_by(it => it.open_by_submitter).under(person)
  theirs.from((person, current_interval(now) + 1)).count()
}
