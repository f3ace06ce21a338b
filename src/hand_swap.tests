import ./dancers { counterparts, head, right, second, thumb, wrist }
import ./listing { Listing }
import ./markers { hide, swap_of }
import ./plan

const limits = Limits { max_gap: 10, tolerance: 20 }

fn draft_for(recorded: Capture, asked: Swap) -> Draft {
  swaps = Listing(plan.propose(recorded, dancers.label_count, limits)).swaps
  basis = Basis { recorded, label_count: dancers.label_count, limits, swaps, number: 50 }
  Draft(basis, asked, "tom")
}

test "a hand swap is weighed after the listed swaps, and needs those that it builds on" {
  var dance = dancers.dance(0, 120)
  swap_of(10, 60, counterparts(wrist)).apply(edit dance.frames)
  swaps = plan.propose(dance, dancers.label_count, limits).swaps
  expect swaps.size == 1

  undone = draft_for(dance, swap_of(10, 60, counterparts(wrist))).swap
  expect undone.found.reduction == -swaps[0].reduction and undone.needs == [0]
  expect draft_for(dance, swap_of(59, 70, counterparts(thumb))).swap.needs == [0]
  expect draft_for(dance, swap_of(60, 70, counterparts(thumb))).swap.needs == []
  expect draft_for(dance, swap_of(10, 60, counterparts(right + thumb))).swap.needs == []
}

test "a hand swap brings a fill for each short gap that it disturbs, by last frame and label" {
  var dance = dancers.dance(0, 120)
  for (label, start, end) in [
    (wrist, 35, 38),           // This ends three frames before the swap.
    (second + wrist, 35, 39),  // This ends two before.
    (wrist, 41, 52),           // This is too long.
    (head, 45, 47),            // This isn't calibrated against a thumb.
    (second + wrist, 45, 56),  // This is too long.
    (thumb, 48, 50),           // This passes to the other thumb.
    (dancers.pinky, 42, 50),
    (wrist, 61, 63),           // This starts two frames after the swap.
    (second + wrist, 62, 64),  // This starts three after.
  ] {
    hide(edit dance.frames, label, start, end)
  }

  fills = draft_for(dance, swap_of(40, 60, counterparts(thumb))).fills
  expect fills.map(it => (it.number, it.filled.label, it.filled.start, it.filled.end())) == [
    (51, second + wrist, 35, 39),
    (52, dancers.pinky, 42, 50),
    (53, second + thumb, 48, 50),
    (54, wrist, 61, 63),
  ]
  expect fills.all(listed => listed.needs == [0] and listed.swaps_before == 1)
}
