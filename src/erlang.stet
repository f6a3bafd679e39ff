// The Erlang C queue formula, which turns half an hour's calls into the agents needed.
import json { Json }
import ./period { interval_seconds }

pub const max_calls = 100_000

// The calls in one half hour.
pub type Calls = Int where 0 <= it <= max_calls

pub type HandleSeconds = Int where 1 <= it <= 3_600
pub type AnswerSeconds = Int where 0 <= it <= 3_600

// No number of agents answers 100% in time.
pub type AnswerPercent = Int where 1 <= it <= 99

// A call takes `handle_seconds` on average, and `answer_percent` of them should be answered within
// `answer_seconds`.
pub data Service {
  handle_seconds: HandleSeconds,
  answer_percent: AnswerPercent,
  answer_seconds: AnswerSeconds,
}

pub Service is Json

// Returns the fewest agents who meet the service's target.
pub fn agents_needed(calls: Calls, service: Service) -> Size {
  claim (result == 0) == (calls == 0)

  // The agents have more time than the calls take, so the queue doesn't grow without end.
  claim if calls > 0 { result * 1_800 > calls * service.handle_seconds }

  if calls == 0 { return 0 }
  work_seconds = calls * service.handle_seconds
  load = F64(work_seconds) / F64(interval_seconds)
  var agents = work_seconds / interval_seconds + 1
  var inverse = inverse_blocking(agents, load)
  while not meets_target(agents, load, inverse, service) {
    agents += 1
    inverse = 1.0 + inverse * F64(agents) / load
  }

  agents
}

// Returns 1 / Erlang B, which is 1 + n/a + n(n-1)/a² + … for n agents and a load of a. In this form
// nothing overflows. With n just above a, the terms vanish after about 9√a of them.
fn inverse_blocking(agents: Int, load: F64) -> F64 {
  var sum = 1.0, term = 1.0
  for factor in reverse 1..=agents {
    term *= F64(factor) / load
    if term < sum * 1e-18 { break }
    sum += term
  }

  sum
}

fn meets_target(agents: Int, load: F64, inverse_blocking: F64, service: Service) -> Bool {
  occupancy = load / F64(agents)
  waits = 1.0 / (occupancy + (1.0 - occupancy) * inverse_blocking)  // This is Erlang C.
  decay = (F64(agents) - load) * F64(service.answer_seconds) / F64(service.handle_seconds)
  waits * (-decay).exp() * 100.0 <= F64(100 - service.answer_percent)
}
