// These tests break each rule in `State.rules` on purpose, which the commands never do.
import ./hillsides { two_valve_week }

fn broken_rule(make_edit: fn(edit State)) -> Text {
  before = two_valve_week()
  var after = copy before, tx = saved_state.fake_tx("", Moment.epoch())
  make_edit(edit after)
  saved_state.run_rules(before, after, edit tx)
  tx.broken_rule.map(rule => "{rule}") else "none"
}

test "a change that makes the plan unsafe isn't saved" {
  expect broken_rule(state => { state.network.tank.reserve = 24_430 }) == "none"
  expect broken_rule(state => { state.network.tank.reserve = 24_431 }).contains("the plan")
  expect broken_rule(state => _ = state.network.clashes.add((2, 0))).contains("the plan")
}

test "water can't be marked as delivered without a turn" {
  expect broken_rule(state => state.ledger.post(0, :delivery(1), -1)).contains("only water")
}

test "a sector can't be removed" {
  expect broken_rule(state => {
    state.phase = :between_weeks
    _ = state.network.sectors.pop()
  }).contains("a sector is never removed")
}
