// What a change does to the agents needed, and whether that takes a manager.
import ./erlang { Calls, Service, agents_needed }

// One half hour's calls: the baseline, and the forecast before and after a change.
pub data Shift { baseline: Calls, before: Calls, after: Calls }

// The change is measured together with those before it as well as alone, so that a large one can't
// get through as several small ones.
fn Shift.agents_moved(self, service: Service) -> Size {
  if @after == @before { return 0 }
  needed = agents_needed(@after, service)
  alone = needed - agents_needed(@before, service)
  combined = needed - agents_needed(@baseline, service)
  max(alone.abs(), combined.abs())
}

// The most agents that the change moves, up or down, in any half hour.
pub fn agents_moved(shifts: [Shift], service: Service) -> Size {
  claim every shift in shifts {
    if shift.after != shift.before {
      needed = agents_needed(shift.after, service)
      (needed - agents_needed(shift.before, service)).abs() <= result
        and (needed - agents_needed(shift.baseline, service)).abs() <= result
    }
  }

  shifts.map(shift => shift.agents_moved(service)).max() else 0
}

// `undoes_signature` says that the change takes a signed adjustment out of the forecast.
pub data Assessment {
  agents_moved: Size,
  limit: Size,
  is_late: Bool,
  undoes_signature: Bool = false,
}

pub fn Assessment.is_large(self) -> Bool { @agents_moved > @limit }

pub fn Assessment.needs_manager(self) -> Bool {
  claim result == (@agents_moved > @limit or @is_late or @undoes_signature)

  @is_large() or @is_late or @undoes_signature
}
