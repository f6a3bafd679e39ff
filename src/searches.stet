// Finding the adjustments that overlap a period, by the indexes.
part of state

type Walk = store.Iter<Text, Adjustment, store.InMemory, store.ByIndex<Int>>

// Each of these three walks one index, over every row that may overlap the period and some that
// don't. They copy nothing, so a caller can take the rows or just their ids. They're `inline` so
// that its proof sees the bounds.
inline fn State.applied_near(self, period: Period) -> Walk {
  claim every id: Text {
    if @adjustments.row(id) is some(row)
        and row.status is :applied
        and row.period().overlaps(period) {
      result.keys().has(id)
    }
  }

  @adjustments.all_by(it => it.applied).after(period.from - max_intervals).before(period.to)
}

// It leaves out revisions. No quota limits those that have begun, so they aren't even read.
inline fn State.open_near(self, period: Period, now: Moment) -> Walk {
  claim every id: Text {
    if @adjustments.row(id) is some(row)
        and not row.is_revision()
        and @is_waiting(row, now)
        and row.period().overlaps(period) {
      result.keys().has(id)
    }
  }

  @adjustments
    .all_by(it => it.open)
    .after(max(period.from - max_intervals, current_interval(now)))
    .before(period.to)
}

// A revision's changes may begin a whole period after it does.
inline fn State.open_revisions_near(self, period: Period, now: Moment) -> Walk {
  claim every id: Text {
    if @adjustments.row(id) is some(row)
        and row.is_revision()
        and @is_waiting(row, now)
        and row.period().overlaps(period) {
      result.keys().has(id)
    }
  }

  @adjustments
    .all_by(it => it.open_revisions)
    .after(max(period.from - max_intervals, current_interval(now)))
    .before(period.to + max_intervals)
}

// The applied adjustments that overlap the period, by id.
pub fn State.applied_during(self, period: Period) -> Map<Text, Adjustment> {
  // The index misses none, however long before the period it began.
  claim every id: Text {
    if @adjustments.row(id) is some(row)
        and row.status is :applied
        and row.period().overlaps(period) {
      identical(result.get(id), some(row))
    } else {
      result.get(id) is none
    }
  }

  // So they're all that has to be added up.
  claim every whose: Whose {
    every interval in period.from..period.to {
      added(result.entry_list(), whose, interval) == @added_at(whose, interval)
    }
  }

  nearby = @applied_near(period).to_map()
  prove every id: Text {
    nearby.get(id) is none or identical(nearby.get(id), @adjustments.row(id))
  }

  prove every id: Text {
    if nearby.get(id) is some(row) { row.status is :applied }
  }

  prove every id: Text {
    if @adjustments.row(id) is some(row)
        and row.status is :applied
        and row.period().overlaps(period) {
      nearby.has(id)
    }
  }

  found = nearby.filter((_, adjustment) => adjustment.period().overlaps(period))
  prove every whose: Whose {
    every interval in period.from..period.to {
      added(found.entry_list(), whose, interval) == @added_at(whose, interval)
    }
  } by {
    prove every id: Text {
      adds(SpecMap.of(found).get(id), whose, interval)
        == adds(@adjustments.contents().get(id), whose, interval)
    }

    totals_agree(SpecMap.of(found), @adjustments.contents(), whose, interval)
  }

  found
}

pub fn State.has_live_sources(self, adjustment: Adjustment) -> Bool {
  adjustment.terms.replaces.all(id => @adjustments.get(id) is some(row) and row.status.is_live())
}

// Whether it may yet be applied. One that has missed its start or lost a source keeps its open
// status until someone drops it, but no decision can put it in the forecast.
pub fn State.is_waiting(self, adjustment: Adjustment, now: Moment) -> Bool {
  adjustment.status.is_open
    and not @has_begun(adjustment.first_change(), now)
    and @has_live_sources(adjustment)
}

// The waiting adjustments that overlap the period, by id.
pub fn State.waiting_during(self, period: Period, now: Moment) -> Map<Text, Adjustment> {
  claim every id: Text {
    if @adjustments.row(id) is some(row)
        and @is_waiting(row, now)
        and row.period().overlaps(period) {
      identical(result.get(id), some(row))
    } else {
      result.get(id) is none
    }
  }

  var found = @waiting_apart_from_revisions(period, now)
  revisions = @waiting_revisions(period, now)
  for revision_id, revision in revisions { found[revision_id] = revision }

  found
}

fn State.waiting_apart_from_revisions(self, period: Period, now: Moment) -> Map<Text, Adjustment> {
  claim every id: Text {
    if @adjustments.row(id) is some(row)
        and not row.is_revision()
        and @is_waiting(row, now)
        and row.period().overlaps(period) {
      identical(result.get(id), some(row))
    } else {
      result.get(id) is none
    }
  }

  nearby = @open_near(period, now).to_map()
  prove every id: Text {
    nearby.get(id) is none or identical(nearby.get(id), @adjustments.row(id))
  }

  prove every id: Text {
    if nearby.get(id) is some(row) { not row.is_revision() }
  }

  prove every id: Text {
    if @adjustments.row(id) is some(row)
        and not row.is_revision()
        and @is_waiting(row, now)
        and row.period().overlaps(period) {
      nearby.has(id)
    }
  }

  nearby.filter((_, row) => @is_waiting(row, now) and row.period().overlaps(period))
}

fn State.waiting_revisions(self, period: Period, now: Moment) -> Map<Text, Adjustment> {
  claim every id: Text {
    if @adjustments.row(id) is some(row)
        and row.is_revision()
        and @is_waiting(row, now)
        and row.period().overlaps(period) {
      identical(result.get(id), some(row))
    } else {
      result.get(id) is none
    }
  }

  nearby = @open_revisions_near(period, now).to_map()
  prove every id: Text {
    nearby.get(id) is none or identical(nearby.get(id), @adjustments.row(id))
  }

  prove every id: Text {
    if nearby.get(id) is some(row) { row.is_revision() }
  }

  prove every id: Text {
    if @adjustments.row(id) is some(row)
        and row.is_revision()
        and @is_waiting(row, now)
        and row.period().overlaps(period) {
      nearby.has(id)
    }
  }

  nearby.filter((_, row) => @is_waiting(row, now) and row.period().overlaps(period))
}

// No other adjustment of theirs that's applied or waiting has this cause during the period.
pub spec fn State.has_no_stake(
  self,
  person: Text,
  id: Text,
  cause: Text,
  period: Period,
  now: Moment,
) -> Bool {
  every other_id: Text {
    if other_id != id
        and @adjustments.row(other_id) is some(other)
        and (other.status is :applied or @is_waiting(other, now))
        and other.period().overlaps(period) {
      not (other.terms.authors.has(person) and other.terms.causes.has(cause))
    }
  }
}

pub fn State.has_stake(
  self,
  person: Str,
  id: Str,
  cause: Str,
  period: Period,
  now: Moment,
) -> Bool {
  claim result == not @has_no_stake(person, id, cause, period, now)

  // It takes only ids, since copies of that many rows might not fit in a request's memory.
  nearby = @applied_near(period).keys()
    + @open_near(period, now).keys()
    + @open_revisions_near(period, now).keys()
  nearby.any(other_id => {
    other_id != id
      and @adjustments.get(other_id) is some(other)
      and other.is_by(person)
      and other.terms.causes.has(cause)
      and other.period().overlaps(period)
      and (other.status is :applied or @is_waiting(other, now))
  })
}
