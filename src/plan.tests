import ./dancers { counterparts, head, right, second, thumb, wrist }
import ./listing
import ./markers { hide, swap_of }

test "a repair needs the swaps that it was worked out from, and no others" {
  var dance = dancers.dance(0, 120)
  for (label, start, end) in [
    (wrist, 10, 60),          // 0
    (right + wrist, 20, 30),  // 1 is on the other arm.
    (thumb, 40, 50),          // 2 is measured from the wrist.
    (thumb, 80, 90),          // 3 comes after the wrist's swap.
  ] {
    swap_of(start, end, counterparts(label)).apply(edit dance.frames)
  }

  hide(edit dance.frames, thumb, 12, 15)  // 4 is estimated from the wrist.
  hide(edit dance.frames, head, 42, 45)   // 5 is nowhere near a swap.
  hide(edit dance.frames, thumb, 91, 95)  // 6 takes its speed from the end of swap 3.

  found = propose(dance, dancers.label_count, Limits { max_gap: 10, tolerance: 20 })
  expect found.needs == [[], [], [0], [], [0], [], [3]]
  listed = listing.Listing(found)
  expect listed.labels_of(2)?.sorted() == [thumb, second + thumb]
  expect listed.labels_of(5) == [head]
  expect listed.labels_of(7) is none
}
