import ./dancers { head, right, second, thumb, wrist }
import ./listing
import ./swap { Exchange, Swap }

fn tangle(edit frames: List<Frame>, start: Size, end: Size, label: Size) {
  Swap { start, end, exchanges: [Exchange { a: label, b: second + label }] }.apply(edit frames)
}

fn hide(edit frames: List<Frame>, start: Size, end: Size, label: Size) {
  for edit frame in frames[start..end] { frame[label] = none }
}

test "a repair needs the swaps that it was worked out from, and no others" {
  var dance = dancers.dance(0, 120)
  tangle(edit dance.frames, 10, 60, wrist)          // 0
  tangle(edit dance.frames, 20, 30, right + wrist)  // 1 is on the other arm.
  tangle(edit dance.frames, 40, 50, thumb)          // 2 is measured from the wrist.
  tangle(edit dance.frames, 80, 90, thumb)          // 3 comes after the wrist's swap.
  hide(edit dance.frames, 12, 15, thumb)            // 4 is estimated from the wrist.
  hide(edit dance.frames, 42, 45, head)             // 5 is nowhere near a swap.
  hide(edit dance.frames, 91, 95, thumb)            // 6 takes its speed from the end of swap 3.

  found = propose(dance, dancers.label_count, Limits { max_gap: 10, tolerance: 20 })
  expect found.needs == [[], [], [0], [], [0], [], [3]]
  listed = listing.Listing(found)
  expect listed.labels_of(2)?.sorted() == [thumb, second + thumb]
  expect listed.labels_of(5) == [head]
  expect listed.labels_of(7) is none
}
