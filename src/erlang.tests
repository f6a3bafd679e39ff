fn agents(
  calls: Calls,
  handle: HandleSeconds,
  percent: AnswerPercent,
  within: AnswerSeconds,
) -> Int {
  agents_needed(calls, Service {
    handle_seconds: handle,
    answer_percent: percent,
    answer_seconds: within,
  })
}

// These were worked out from the textbook formula, in 80-digit arithmetic.
test "known answers" {
  expect agents(0, 300, 80, 20) == 0
  expect agents(1, 300, 80, 20) == 1
  expect agents(100, 180, 80, 20) == 14
  expect agents(360, 240, 80, 20) == 54
  expect agents(1_000, 300, 90, 10) == 183
  expect agents(100_000, 300, 80, 20) == 16_688
  expect agents(100_000, 3_600, 99, 0) == 201_064
}

// The share of calls answered in time, with the powers and factorials written out.
fn textbook_level(agents: Int, calls: Int, service: Service) -> F64 {
  load = F64(calls * service.handle_seconds) / 1_800.0
  if F64(agents) <= load { return 0.0 }
  var below = 0.0, term = 1.0
  for count in 1..=agents {
    below += term
    term *= load / F64(count)
  }

  queued = term * F64(agents) / (F64(agents) - load)
  exponent = (load - F64(agents)) * F64(service.answer_seconds) / F64(service.handle_seconds)
  1.0 - queued / (below + queued) * exponent.exp()
}

// The textbook's terms overflow at larger loads.
type FewCalls = Int where 1 <= it <= 300

test "it gives the fewest agents who meet the target" (calls: FewCalls, service: Service) {
  needed = agents_needed(calls, service)
  target = F64(service.answer_percent) / 100.0
  expect textbook_level(needed, calls, service) >= target - 1e-9
  expect textbook_level(needed - 1, calls, service) < target + 1e-9
}

test "more calls never need fewer agents" (calls: Calls, service: Service) {
  if calls > 0 {
    expect agents_needed(calls - 1, service) <= agents_needed(calls, service)
  }
}
