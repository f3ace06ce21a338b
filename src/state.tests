// These tests break each rule in `State.rules` on purpose. The routes never do, so nothing else
// would notice if a rule were weakened or removed.
import ./calibration { Distance }
import ./fill
import ./swap { Swap }
import ./swap_search { FoundSwap }

// Returns whether the rules let this member make this edit.
fn is_allowed(before: State, user_id: Str, rank: Int, make_edit: fn(edit State)) -> Bool {
  var after = copy before, tx = saved_state.fake_tx(user_id, Moment.epoch(), rank)
  make_edit(edit after)
  saved_state.run_rules(before, after, edit tx)
  tx.broken_rule is none
}

test "only the crew changes a calibration" {
  measured = Calibration { distances: [Distance { from: "elbow", to: "wrist", mm: 250 }] }
  expect is_allowed(State {}, "tom", 1, state => state.calibrations.put("ann", measured))
  expect not is_allowed(State {}, "ann", 0, state => state.calibrations.put("ann", measured))
}

fn add_take(edit state: State, id: Str) {
  state.takes.put(id, Take {
    day: time.date(Moment.epoch()),
    name: "bow",
    frames_per_second: 120,
    frame_count: 1,
    swap_count: 0,
    fill_count: 0,
    limits: Limits { max_gap: 10, tolerance: 20 },
    labels: ["ann:wrist"],
    performer_ids: ["ann"],
  })

  state.captures.put(id, Capture { links: [], frames: [[none]] })
  state.plans.put(id, Plan { swaps: [], fills: [], needs: [] })
}

fn with_take() -> State {
  var state = State {}
  add_take(edit state, "t")
  state
}

test "only the crew adds a take" {
  expect is_allowed(State {}, "tom", 1, state => add_take(edit state, "t"))
  expect not is_allowed(State {}, "ann", 0, state => add_take(edit state, "t"))
}

test "what was measured never changes" {
  other = Capture { links: [], frames: [[none], [none]] }
  expect not is_allowed(with_take(), "sue", 2, state => state.captures.put("t", other))
}

test "a take's proposed repairs never change" {
  other = Plan { swaps: [], fills: [fill.Fill { label: 0, start: 1, points: [] }], needs: [[]] }
  expect not is_allowed(with_take(), "sue", 2, state => state.plans.put("t", other))
}

fn add_flag(edit state: State, performer: Str) {
  state.flags.put(("t", 0, performer), Flag { performer, reason: "" })
}

test "a flag is set or withdrawn only by its performer, in their own take" {
  expect is_allowed(with_take(), "ann", 0, state => add_flag(edit state, "ann"))
  expect not is_allowed(with_take(), "bo", 0, state => add_flag(edit state, "bo"))
  expect not is_allowed(with_take(), "sue", 2, state => add_flag(edit state, "ann"))

  var flagged = with_take()
  add_flag(edit flagged, "ann")
  expect is_allowed(flagged, "ann", 0, state => state.flags.remove(("t", 0, "ann")))
  expect not is_allowed(flagged, "sue", 2, state => state.flags.remove(("t", 0, "ann")))
}

fn accept(edit state: State, supervisor: Str) {
  state.acceptances.put("t", Acceptance { supervisor, at: Moment.epoch() })
}

fn with_accepted_take() -> State {
  var state = with_take()
  accept(edit state, "sue")
  state
}

test "an accepted take's flags never change" {
  expect not is_allowed(with_accepted_take(), "ann", 0, state => add_flag(edit state, "ann"))
}

test "only a supervisor accepts a take, and that's final" {
  expect is_allowed(with_take(), "sue", 2, state => accept(edit state, "sue"))
  expect not is_allowed(with_take(), "tom", 1, state => accept(edit state, "tom"))
  expect not is_allowed(State {}, "sue", 2, state => accept(edit state, "sue"))
  expect not is_allowed(with_accepted_take(), "sam", 2, state => accept(edit state, "sam"))
  expect not is_allowed(with_accepted_take(), "sue", 2, state => state.acceptances.remove("t"))
}

// Lists a hand swap with no fills.
fn swap_by_hand(edit state: State, number: Size) {
  found = FoundSwap { swap: Swap { start: 0, end: 1, exchanges: [] }, reduction: 1 }
  added = HandSwap { swap: ListedSwap { number, found, needs: [] }, fill_count: 0 }
  listed = (state.hand_swaps.get("t")?.listed else []) + [added]
  state.hand_swaps.put("t", HandSwaps { listed, next_number: added.end() })
  state.hand_fills.put(("t", number), [])
}

fn with_hand_swaps() -> State {
  var state = with_take()
  for number in 0..2 { swap_by_hand(edit state, number) }
  state
}

test "only the crew swaps by hand, until a take is accepted" {
  expect is_allowed(with_take(), "tom", 1, state => swap_by_hand(edit state, 0))
  expect not is_allowed(with_take(), "ann", 0, state => swap_by_hand(edit state, 0))
  expect not is_allowed(with_accepted_take(), "sue", 2, state => swap_by_hand(edit state, 0))
  expect not is_allowed(State {}, "sue", 2, state => swap_by_hand(edit state, 0))
}

test "a hand swap never changes, and has unused numbers" {
  expect is_allowed(with_hand_swaps(), "tom", 1, state => swap_by_hand(edit state, 2))
  expect not is_allowed(with_hand_swaps(), "tom", 1, state => swap_by_hand(edit state, 1))
  expect not is_allowed(with_hand_swaps(), "tom", 1, state => {
    _ = state.hand_swaps.update("t", row => { row.listed[1].swap.found.reduction = 2 })
  })
}

// Keeps only the first `count` hand swaps.
fn cut_back(edit state: State, count: Size, next_number: Size) {
  listed = state.hand_swaps.get("t")?.listed else []
  state.hand_swaps.put("t", HandSwaps { listed: listed[..count], next_number })
  for made in listed[count..] { state.hand_fills.remove(("t", made.swap.number)) }
}

test "a hand swap's numbers stay used once it's taken back" {
  expect is_allowed(with_hand_swaps(), "tom", 1, state => cut_back(edit state, 1, 2))
  expect not is_allowed(with_hand_swaps(), "ann", 0, state => cut_back(edit state, 1, 2))
  expect not is_allowed(with_hand_swaps(), "tom", 1, state => cut_back(edit state, 1, 1))
  expect not is_allowed(with_hand_swaps(), "tom", 1, state => cut_back(edit state, 0, 2))
  expect not is_allowed(with_hand_swaps(), "tom", 1, state => state.hand_swaps.remove("t"))
}

test "a flagged hand swap isn't taken back" {
  var flagged = with_hand_swaps()
  add_flag(edit flagged, "ann")
  expect is_allowed(flagged, "tom", 1, state => cut_back(edit state, 1, 2))
  cut_back(edit flagged, 1, 2)
  expect not is_allowed(flagged, "tom", 1, state => cut_back(edit state, 0, 2))
}

test "a take's own row never changes" {
  expect not is_allowed(with_take(), "sue", 2, state => {
    _ = state.takes.update("t", row => { row.limits.max_gap = 99 })
  })
}

test "a take is deleted whole, and by a supervisor if it was accepted" {
  var flagged = with_hand_swaps()
  add_flag(edit flagged, "ann")
  expect is_allowed(flagged, "tom", 1, state => state.remove_take("t"))
  expect not is_allowed(flagged, "ann", 0, state => state.remove_take("t"))
  expect is_allowed(with_accepted_take(), "sue", 2, state => state.remove_take("t"))
  expect not is_allowed(with_accepted_take(), "tom", 1, state => state.remove_take("t"))

  accept(edit flagged, "sue")
  for keep in 0..6 {
    expect not is_allowed(flagged, "sue", 2, state => {
      state.takes.remove("t")
      if keep != 0 { state.captures.remove("t") }
      if keep != 1 { state.plans.remove("t") }
      if keep != 2 { state.acceptances.remove("t") }
      if keep != 3 { state.flags.remove(("t", 0, "ann")) }
      if keep != 4 { state.hand_swaps.remove("t") }
      if keep != 5 { _ = state.hand_fills.remove_range(:under("t")) }
    })
  }

  expect is_allowed(flagged, "sue", 2, state => state.remove_take("t"))
  flagged.remove_take("t")
  expect flagged.takes.size() + flagged.captures.size() + flagged.plans.size() == 0
  expect flagged.acceptances.size() + flagged.flags.size() == 0
  expect flagged.hand_swaps.size() + flagged.hand_fills.size() == 0
}
