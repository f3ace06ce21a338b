// Why what's stored for a take is all that the promises about its export need.
part of state

pub proof fn new_state_is_valid() { claim State {}.is_valid() }

// What's claimed of an export or a preview is all that promises.stet needs.
pub proof fn promises_apply(
  state: State,
  id: Str,
  repairs: Listing,
  verdicts: Verdicts,
  frames: [CleanFrame],
) {
  require state.is_valid() and state.is_cleaned(id, frames)
  require state.is_listing(id, repairs) and state.are_verdicts(id, repairs, verdicts)
  claim state.takes.row(id) is some(staged)
    and state.captures.row(id) is some(recorded)
    and repairs.is_right_for(recorded, staged.limits.max_gap)
    and verdicts.follow_from_flags(repairs)
    and is_cleaned(frames, recorded.frames, repairs, verdicts, staged.limits.max_gap)
    and frames.size == staged.frame_count
    and every frame in frames { frame.size == staged.labels.size }

  listing_is_right(state, id, repairs.swaps, repairs.fills, state.listed_by_hand(id).size)
  prove every other: Listing {
    if state.is_listing(id, other) { other == repairs }
  }

  prove every other: Verdicts {
    if state.are_verdicts(id, repairs, other) { other == verdicts }
  } by {
    verdicts_agree(state, id, repairs, verdicts, other, repairs.swaps.size)
  }
}

// No two of a take's repairs have the same number, so a flag is for just one of them.
pub proof fn numbers_are_distinct(state: State, id: Str, repairs: Listing) {
  require state.is_valid() and state.is_listing(id, repairs)
  claim listing.have_own_numbers(repairs.swaps, repairs.fills)

  numbers_rise(state, id, repairs.swaps, repairs.fills, state.listed_by_hand(id).size)
}

proof fn numbers_rise(state: State, id: Str, swaps: [ListedSwap], fills: [ListedFill], count: Int) {
  require state.is_valid() and 0 <= count <= state.listed_by_hand(id).size
  require state.is_listing_with(id, swaps, fills, state.listed_by_hand(id)[..count])
  claim listing.have_own_numbers(swaps, fills)
  claim every later in state.listed_by_hand(id)[count..] {
    (every listed in swaps { listed.number < later.swap.number })
      and every listed in fills { listed.number < later.swap.number }
  }

  if count > 0 {
    made = state.listed_by_hand(id)[count - 1].swap
    brought = state.hand_fills.row((id, made.number)) else []
    (earlier, older) = (swaps[..swaps.size - 1], fills[..fills.size - brought.size])
    numbers_rise(state, id, earlier, older, count - 1)
  }
}

// The upload's repairs are right, and so are they together with the first `count` hand swaps'.
proof fn listing_is_right(
  state: State,
  id: Str,
  swaps: [ListedSwap],
  fills: [ListedFill],
  count: Int,
) {
  require state.is_valid() and 0 <= count <= state.listed_by_hand(id).size
  require state.is_listing_with(id, swaps, fills, state.listed_by_hand(id)[..count])
  claim state.takes.row(id) is some(staged)
    and state.captures.row(id) is some(recorded)
    and listing.are_right_for(swaps, fills, recorded, staged.limits.max_gap)

  if count > 0
      and state.takes.row(id) is some(staged)
      and state.captures.row(id) is some(recorded)
      and state.plans.row(id) is some(proposed) {
    by_hand = state.listed_by_hand(id)
    made = by_hand[count - 1].swap
    brought = state.hand_fills.row((id, made.number)) else []
    (earlier, older) = (swaps[..swaps.size - 1], fills[..fills.size - brought.size])
    prove as_found(earlier) == proposed.swaps + as_found(as_listed(by_hand[..count - 1]))
    listing_is_right(state, id, earlier, older, count - 1)
    hand_swap.keeps_them_right(earlier, older, made, brought, recorded, staged.limits.max_gap)
  }
}

proof fn verdicts_agree(
  state: State,
  id: Str,
  repairs: Listing,
  ours: Verdicts,
  theirs: Verdicts,
  count: Int,
) {
  require state.are_verdicts(id, repairs, ours) and state.are_verdicts(id, repairs, theirs)
  require 0 <= count <= repairs.swaps.size
  claim every index in 0..count { ours.of_swaps[index] == theirs.of_swaps[index] }

  if count > 0 { verdicts_agree(state, id, repairs, ours, theirs, count - 1) }
}
