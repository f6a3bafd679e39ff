// Finding the adjustments that would count the same calls twice, and the rulings that allow them.
part of state

// This id, and then those that it's descended from by revision. A merge has no ancestors.
fn State.ancestry(self, id: Str) -> List<Text> {
  claim every ancestor in result { descends(@adjustments.contents(), id, ancestor) }

  var ids = List<Text>(), next: Text? = id
  while next is some(ancestor) {
    invariant next == ancestor_of(@adjustments.contents(), id, ids.size)

    ids.push(ancestor)
    next = @adjustments.read(ancestor, row => row.terms.original_id()) else none
  }

  ids
}

// The rulings on this adjustment and its ancestors, by the other id that each names.
pub fn State.rulings_for(self, id: Str) -> Map<Text, Act> {
  claim every other_id, _ in result { @inherits_ruling(id, other_id) }

  var found = Map<Text, Act>()
  for ancestor in reverse @ancestry(id) {
    for (one, other), ruling in @rulings.all_with_key(it => it.adjustment, ancestor).to_map() {
      found[if one == ancestor { other } else { one }] = ruling
    }
  }

  found
}

// Of the rulings for one adjustment, returns the one that covers this other.
pub fn State.ruling_among(self, rulings: Map<Text, Act>, other_id: Str) -> Act? {
  claim result is none or any ancestor: Text {
    rulings.has(ancestor) and descends(@adjustments.contents(), other_id, ancestor)
  }

  if rulings.is_empty() { return none }
  rulings.get(try @ancestry(other_id).first_where(ancestor => rulings.has(ancestor)))
}

// A ruling on two adjustments also covers every revision descended from either.
pub spec fn State.is_ruled(self, id: Text, other_id: Text) -> Bool {
  opaque
  any other: Text {
    descends(@adjustments.contents(), other_id, other) and @inherits_ruling(id, other)
  }
}

pub spec fn State.inherits_ruling(self, id: Text, other_id: Text) -> Bool {
  any ancestor: Text {
    descends(@adjustments.contents(), id, ancestor) and @has_ruling(ancestor, other_id)
  }
}

spec fn State.has_ruling(self, id: Text, other_id: Text) -> Bool {
  @rulings.row((id, other_id)) is not none or @rulings.row((other_id, id)) is not none
}

// Each applied duplicate of this adjustment has a ruling, or would be replaced by it.
pub spec fn State.has_room_for(self, id: Text, adjustment: Adjustment) -> Bool {
  every other_id: Text {
    if other_id != id
        and @adjustments.row(other_id) is some(other)
        and other.status is :applied
        and (adjustment.duplicates(other) or other.duplicates(adjustment)) {
      @is_ruled(id, other_id) or adjustment.would_replace(other_id)
    }
  }
}

// The ids of the applied adjustments that stop this one from being applied with these causes.
pub fn State.unruled_duplicates(self, id: Str, adjustment: Adjustment) -> List<Text> {
  claim if result.is_empty() { @has_room_for(id, adjustment) }

  duplicates: List<Text> = @applied_during(adjustment.period()).filter_map((other_id, other) => {
    stays = other_id != id and not adjustment.would_replace(other_id)
    if stays and adjustment.duplicates(other) { other_id } else { none }
  })

  rulings = @rulings_for(id)
  duplicates.filter(other_id => @ruling_among(rulings, other_id) is none)
}

// Two adjustments for the same cause and period are never both applied without a ruling. This is
// about every pair of rows, so it doesn't rest on the index that the routes search.
pub spec fn State.counts_nothing_twice(self) -> Bool {
  every id: Text, other_id: Text {
    if id != other_id
        and @adjustments.row(id) is some(one)
        and one.status is :applied
        and @adjustments.row(other_id) is some(other)
        and other.status is :applied
        and one.duplicates(other) {
      @is_ruled(id, other_id)
    }
  }
}

pub proof fn a_new_server_counts_nothing_twice() { claim State {}.counts_nothing_twice() }

// Two adjustments that a ruling covers stay covered, in either order.
pub proof fn rulings_keep_their_cover(before: State, after: State) {
  spec keeps_rows = keeps_terms(before.adjustments.contents(), after.adjustments.contents())
    and every pair: (Text, Text) {
      before.rulings.row(pair) is none or after.rulings.row(pair) is not none
    }

  claim if keeps_rows {
    every id: Text, other_id: Text {
      if before.is_ruled(id, other_id) {
        after.is_ruled(id, other_id) and after.is_ruled(other_id, id)
      }
    }
  }

  if keeps_rows {
    descent_stays(before.adjustments.contents(), after.adjustments.contents())
  }
}
