// These tests break each rule in `State.rules` on purpose. The routes never do, so nothing else
// would notice if a rule were weakened or removed.
import ./calibration { Distance }

// Returns whether the rules let this member make this edit.
fn is_allowed(before: State, user_id: Str, rank: Int, make_edit: fn(edit State)) -> Bool {
  var after = copy before, tx = saved_state.fake_tx(user_id, Moment.epoch(), rank)
  make_edit(edit after)
  saved_state.run_rules(before, after, edit tx)
  tx.broken_rule is none
}

test "only the crew changes a calibration" {
  measured = Calibration { distances: [Distance { from: "elbow", to: "wrist", mm: 250 }] }
  expect is_allowed(State {}, "tom", 1, state => state.calibrations.put("ann", measured))
  expect not is_allowed(State {}, "ann", 0, state => state.calibrations.put("ann", measured))
}
