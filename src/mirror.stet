// Keeps the swaps from leaving two of a performer's markers under each other's labels. The sides of
// a foot nearly fit either way round, so no broken distance shows that they're mirrored, and a swap
// that has them wrong still gains plenty from its other markers.
import ./capture { Frame }
import ./cut { Cut }
import ./detour
import ./handover
import ./lead
import ./movement { Join }
import ./round_trip
import ./skeleton { Skeleton }
import ./stray
import ./swap { Exchange, Swap }
import ./swap_span

// ## Before a mix-up's swaps are made

// Takes the stretches of one mix-up, in order. Each carries on its neighbor's labeling, so a pair
// that's mirrored in one is mirrored in them all. This turns any such pair back.
pub fn straightened(body: Skeleton, frames: [Frame], take stretches: List<Swap>) -> List<Swap> {
  labels = swap.labels_of(stretches.flat_map(stretch => stretch.exchanges))
  for index, a in labels {
    for b in labels[..index] {
      pair = Exchange { a, b }
      if would_mirror(body, frames, stretches, pair) { stretches = turned(stretches, pair) }
    }
  }

  stretches
}

fn turned(stretches: [Swap], pair: Exchange) -> List<Swap> {
  stretches.map(it => Swap { ..it, exchanges: swap.simplified(it.exchanges + [pair]) })
}

// Whether the stretches would be better with the pair turned. Never if that breaks its movement.
fn would_mirror(body: Skeleton, frames: [Frame], stretches: [Swap], pair: Exchange) -> Bool {
  (first, last) = (stretches[0], stretches[stretches.size - 1])
  var is_steadier = false
  for (stretch, cut) in [(first, Cut.of(first, :earlier)), (last, Cut.of(last, :later))] {
    (a, b) = (swap.source_of(stretch.exchanges, pair.a), swap.source_of(stretch.exchanges, pair.b))
    kept = steady_count(body, [cut.join(frames, pair.a, a), cut.join(frames, pair.b, b)])
    crossed = steady_count(body, [cut.join(frames, pair.a, b), cut.join(frames, pair.b, a)])
    if crossed < kept { return false }
    if crossed > kept { is_steadier = true }
  }

  others = turned(stretches, pair)
  moves_fewer = moved_count(others) < moved_count(stretches)
  if not is_steadier and not moves_fewer { return false }

  links = body.links_touching([pair.a, pair.b])
  added_reduction =
    others.sum(it => it.reduction(links, frames)) - stretches.sum(it => it.reduction(links, frames))
  whole = Swap { start: first.start, end: last.end, exchanges: [pair] }

  // A pair that's simply exchanged along the way needs what a swap of its own would.
  if stretches.all(it => trades(it, pair))
      and not lead.is_enough(body, frames, whole, -added_reduction) {
    return true
  }

  // Otherwise it takes two of three: steadier movement, fewer entries moved and a better fit.
  added_reduction > 0
    or (is_steadier and moves_fewer and not lead.is_clear(body, frames, whole, -added_reduction))
}

fn trades(stretch: Swap, pair: Exchange) -> Bool {
  swap.source_of(stretch.exchanges, pair.a) == pair.b
    and swap.source_of(stretch.exchanges, pair.b) == pair.a
}

fn steady_count(body: Skeleton, joins: [Join?]) -> Int {
  joins.count(joined => joined is some(it) and it.is_steady(body.tolerance))
}

fn moved_count(stretches: [Swap]) -> Int {
  stretches.sum(it => swap.labels_of(it.exchanges).size * (it.end - it.start))
}

// ## After all the swaps are made

// A cut at which two markers are handed to each other's labels. They're wrong on one side of it.
data Flip { cut: Cut, pair: Exchange }

// `swap` would exchange the pair on one side of a flip, and `is_closed` says that they flip again
// at its far end. `restored` is how many more positions would then have their uploaded labels.
data Side { swap: Swap, is_closed: Bool, restored: Int }

// The swap that turns back a pair with this label, if the swap that has this `end` left one
// mirrored, in its own frames or next to them.
pub fn left_at(body: Skeleton, uploaded: [Frame], frames: [Frame], end: Cut, label: Size) -> Swap? {
  Flip { cut, pair } = try next_flip(body, uploaded, frames, end, label)
  sides = [cut, cut.reversed()].filter_map(entry => side_from(body, uploaded, frames, entry, pair))
  likeliest = try sides.max_by(side => (side.is_closed, side.restored))
  for side in sides {
    // A flip that's further off is another mistake's, unless it mirrors the swap's own frames.
    if cut != end and not side.swap.start <= end.inner_frame() < side.swap.end { continue }
    if should_turn(body, frames, side, side == likeliest) { return side.swap }
  }

  none
}

// Whether this is the side of its flip that has the wrong labels.
fn should_turn(body: Skeleton, frames: [Frame], side: Side, is_likeliest: Bool) -> Bool {
  // With a stale calibration, it's the side with the right labels that has a slim lead.
  is_likely = is_likeliest and (side.is_closed or side.restored >= 0)
  links = body.links_touching(swap.labels_of(side.swap.exchanges))
  reduction = side.swap.reduction(links, frames)
  is_better = (is_likely and reduction > 0) or lead.is_clear(body, frames, side.swap, reduction)

  // The flip may be a short mistake's end. But giving back uploaded labels doesn't spread that.
  is_better and (side.restored > 0 or detour.spread_of(body, frames, side.swap) is none)
}

// The label's flip at a swap's end, or else where its steady movement next stops, since the swap
// may have carried on labels that were uploaded mirrored.
fn next_flip(body: Skeleton, uploaded: [Frame], frames: [Frame], end: Cut, label: Size) -> Flip? {
  var cut = end
  for _ in 0..handover.reach {
    beyond = cut.outer_frame()
    if not 0 <= beyond < frames.size { break }
    is_steady = cut.is_steady(body, frames, label, label)
    if (cut == end or not is_steady) and flip_at(body, frames, cut, label) is some(flip) {
      return flip
    }

    // Another swap has its own ends to look from.
    if not is_steady or frames[beyond][label] != uploaded[beyond][label] { break }
    cut = Cut.past(beyond, cut.direction)
  }

  none
}

fn flip_at(body: Skeleton, frames: [Frame], cut: Cut, label: Size) -> Flip? {
  // Trying the labels within two distances first saves most of the work in a scrambled take.
  is_passed_on = Set.of(body.labels_near(body.labels_near([label]))).any(other => {
    joins = [cut.join(frames, label, other), cut.join(frames, other, label)]
    other != label and steady_count(body, joins) > 0
  })

  if not is_passed_on { return none }
  [pair] = try handover.undo(body, frames, [label], cut, limit: 1) else return none
  Flip { cut, pair }
}

// Returns none if the exchange would only move the jump to the side's far end.
fn side_from(
  body: Skeleton,
  uploaded: [Frame],
  frames: [Frame],
  entry: Cut,
  pair: Exchange,
) -> Side? {
  stretch = round_trip.find(body, frames, entry, [pair])
    else swap_span.extend_from(body, frames, entry, [pair]).swap
  exit = entry.far_end(stretch)
  if exit.healed(body, frames, [pair]) < -body.tolerance { return none }

  var restored = 0
  for at in stretch.start..stretch.end {
    for (label, other) in [(pair.a, pair.b), (pair.b, pair.a)] {
      position = frames[at][label] else continue
      if uploaded[at][other] == position { restored += 1 }
      if uploaded[at][label] == position { restored -= 1 }
    }
  }

  Side { swap: stretch, is_closed: handover.is_undone_by(body, frames, exit, [pair]), restored }
}

// The swap that turns back a pair with this label, if it's mirrored from `start` on, and from one
// long gap or end of the take to the next. No flip shows that, so the distances have to. A stray
// can mislead them, so that's ruled out.
pub fn left_between_gaps(body: Skeleton, frames: [Frame], start: Size, label: Size) -> Swap? {
  entry = Cut.past(start, :earlier)
  for link in body.links_from(label) {
    pair = [Exchange { a: label, b: link.b }]
    if entry.tells(body, frames, pair) or link.measure(frames[start]) is none { continue }
    if body.gain(frames[start], pair) <= body.tolerance { continue }
    exit = entry.first_exit(frames, frames.size, cut => not cut.tells(body, frames, pair))
    end = exit?.at else frames.size
    whole = swap_span.extend_from(body, frames[..end], entry, pair).swap
    if whole.end == end and not stray.could_explain_swap(body, frames, whole) { return whole }
  }

  none
}
