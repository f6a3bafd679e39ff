import ./access { Role }
import ./forecast { set_baseline }

test "a half hour that has been counted stays frozen if the clock is set back" {
  var state = State {}
  period = Period { from: 10, to: 11 }
  report(edit state, saved_state.fake_tx("pat", Moment.epoch() + 6h, Role.planner.rank), period, [
    70,
  ])

  earlier = saved_state.fake_tx("pat", Moment.epoch(), Role.planner.rank)
  expect set_baseline(edit state, earlier, period, [70]) fails error.Error { code: "frozen", .. }
  set_baseline(edit state, earlier, Period { from: 11, to: 12 }, [70])
}
