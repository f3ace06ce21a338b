// Notices handovers, where a marker leaves one label and carries on its movement under another.
// That's how a mistake begins and ends, and how it changes partway through.
import ./capture { Frame }
import ./cut { Cut }
import ./movement
import ./skeleton { Skeleton }
import ./swap { Exchange }
import ./untangle { max_exchanges }

// How many frames away a handover is looked for.
pub const reach = 600

// A marker has the label `inner` inside a cut, and `outer` outside it.
data Handover { outer: Size, inner: Size }

// Whether a walk from the frame `from` would pass a handover of one of the labels by crossing the
// cut. While its markers are hidden, a handover could be at any of several cuts. So the walk goes
// on to the last of those, and ignores one whose marker it hasn't seen, which may be behind it.
pub fn stops_walk(body: Skeleton, frames: [Frame], labels: [Size], from: Size, cut: Cut) -> Bool {
  beyond = frames.get(cut.outer_frame()) else return false
  walked = frames[min(from, cut.at)..max(from + 1, cut.at)]
  labels.any(label => find(body, frames, label, cut).any(it => {
    (beyond[it.outer] is not none or beyond[it.inner] is not none)
      and walked.any(frame => frame[it.inner] is not none)
  }))
}

// The exchanges inside the cut that undo the labels' handovers, and any that those lead to. Returns
// none if there's nothing to undo, or it would take more than `limit`.
pub fn undo(
  body: Skeleton,
  frames: [Frame],
  labels: [Size],
  cut: Cut,
  limit: Size = max_exchanges,
) -> List<Exchange>? {
  var suspects = copy labels, exchanges = List<Exchange>()
  while suspects.pop() is some(label) {
    for it in find(body, frames, label, cut) {
      holder = swap.destination_of(exchanges, it.inner)
      if holder == it.outer { continue }
      if exchanges.size == limit { return none }
      exchanges.push(Exchange { a: it.outer, b: holder })
      suspects.push(if it.outer == label { it.inner } else { it.outer })
    }
  }

  if exchanges.is_empty() { none } else { exchanges }
}

// Whether their labels are handed over at the cut, in just the way that the exchanges undo.
pub fn is_undone_by(body: Skeleton, frames: [Frame], cut: Cut, exchanges: [Exchange]) -> Bool {
  undo(body, frames, swap.labels_of(exchanges), cut) is some(undone)
    and swap.are_alike(undone, exchanges)
}

// Whether one of the labels is seen just inside the cut, and its steady movement ends there in a
// handover.
pub fn breaks_off(body: Skeleton, frames: [Frame], labels: [Size], cut: Cut) -> Bool {
  labels.any(label => {
    frames[cut.inner_frame()][label] is not none
      and not cut.is_steady(body, frames, label, label)
      and not find(body, frames, label, cut).is_empty()
  })
}

// Whether one of the labels has a handover at the cut.
pub fn happens_at(body: Skeleton, frames: [Frame], labels: [Size], cut: Cut) -> Bool {
  labels.any(label => not find(body, frames, label, cut).is_empty())
}

// The handover to the label and the one from it, or whichever of those there are.
fn find(body: Skeleton, frames: [Frame], label: Size, cut: Cut) -> List<Handover> {
  var looks_out = true, looks_in = true
  if cut.is_steady(body, frames, label, label) {
    // A marker that goes out of sight and comes back may have worn another label meanwhile.
    (inside, outside) = (frames[cut.inner_frame()][label], frames[cut.outer_frame()][label])
    looks_out = inside is not none and outside is none
    looks_in = inside is none and outside is not none
  }

  var found = List<Handover>()
  if looks_out and partner(body, frames, label, cut) is some(outer) {
    found.push(Handover { outer, inner: label })
  }

  if looks_in and partner(body, frames, label, cut.reversed()) is some(inner) {
    found.push(Handover { outer: label, inner })
  }

  found
}

// The label outside the cut of the marker that has this one inside it. Each has to be the other's
// best match, since a marker may well pass through the place where a hidden one was last seen.
pub fn partner(body: Skeleton, frames: [Frame], label: Size, cut: Cut) -> Size? {
  outer = try movement.best_match(frames, label, cut.inner_frame(), cut.direction, body.tolerance)
  if outer == label { return none }
  back = cut.reversed()
  inner = try movement.best_match(frames, outer, back.inner_frame(), back.direction, body.tolerance)
  if inner == label { outer } else { none }
}
