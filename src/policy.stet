// What managers decide once for the whole call center.
import json { Json }
import ./erlang { Service }
import ./period { Interval, start_of }

pub type NoticeHours = Int where 0 <= it <= 8_760
pub type AgentLimit = Int where 0 <= it <= 1_000_000
pub type CallsPerStep = Int where 1 <= it <= 1_000_000_000

// A change is late if its period begins in less than `notice_hours`. An author's limit begins at
// `starting_limit` agents, and moves by one for each `calls_per_step` calls of forecast error that
// their changes have removed or added.
pub data Policy {
  service: Service,
  notice_hours: NoticeHours,
  starting_limit: AgentLimit,
  highest_limit: AgentLimit,
  calls_per_step: CallsPerStep,
} where starting_limit <= highest_limit

pub Policy is Json

pub const first_policy = Policy {
  service: Service { handle_seconds: 300, answer_percent: 80, answer_seconds: 20 },
  notice_hours: 48,
  starting_limit: 3,
  highest_limit: 20,
  calls_per_step: 100,
}

pub fn Policy.is_late(self, from: Interval, now: Moment) -> Bool {
  claim result == (from * 1_800_000_000 - now.micros() < @notice_hours * 3_600_000_000)

  start_of(from).micros() - now.micros() < @notice_hours * 3_600_000_000
}
