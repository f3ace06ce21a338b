// Follows markers across one end of a swap, for the labeling that carries on their movement. The
// distances can't tell which way round a symmetric part goes, such as a headband, but this can.
import ./capture { Frame, Link }
import ./movement
import ./skeleton { Skeleton, max_exchanges }
import ./swap { Exchange }
import ./swap_span { Cut }

// Enough to give back two whole performers.
pub const max_traced = 64

// Changes the `known` exchanges a step at a time, for as long as that steadies the movement across
// the cut. Returns none if there's nothing to change, or too much.
pub fn follow(
  body: Skeleton,
  frames: [Frame],
  cut: Cut,
  broken: Link,
  known: [Exchange],
) -> List<Exchange>? {
  var exchanges = copy known, step = try next_step(body, frames, cut, broken, known)
  limit = if is_right_outside(body, frames, cut, broken) { max_traced } else { max_exchanges }
  loop {
    exchanges = swap.simplified(exchanges + [step])

    // Undoing a wrong guess can take more exchanges on the way than are left in the end.
    if exchanges.size > known.size + limit { return none }
    step = next_step(body, frames, cut, broken, exchanges) else break
  }

  if exchanges.size <= limit { exchanges } else { none }
}

// A long trace is only worth its cost if it carries on labels that are right. In a take that's
// scrambled throughout, every cut would lead to one.
fn is_right_outside(body: Skeleton, frames: [Frame], cut: Cut, broken: Link) -> Bool {
  outside = frames.get(cut.reversed().inner_frame()) else return false
  [broken.a, broken.b].all(label => body.support(outside, label) > 0)
}

// It only starts from the labels that are broken or moved, and those that they're calibrated
// against, so a mistake elsewhere in the same frame is left for a swap of its own.
fn next_step(
  body: Skeleton,
  frames: [Frame],
  cut: Cut,
  broken: Link,
  exchanges: [Exchange],
) -> Exchange? {
  var suspects = swap.labels_of(exchanges)
  suspects.push_unique(broken.a)
  for link in body.links_touching(suspects) { suspects.push_unique(link.b) }

  for label in suspects {
    // A label that the exchanges leave empty may have had a marker that was carrying on.
    source = swap.source_of(exchanges, label)
    is_settled = cut.join(frames, label, source)?.is_steady(body.tolerance) else (source == label)
    if is_settled or is_unsteady_outside(body, frames, cut, label) { continue }
    if best_trade(body, frames, cut, exchanges, label) is some(trade) { return trade }
  }

  none
}

// If the label isn't steady just outside the swap either, it has no movement to carry on. That
// saves most of the work in a take that's scrambled throughout.
fn is_unsteady_outside(body: Skeleton, frames: [Frame], cut: Cut, label: Size) -> Bool {
  outer_cut = match cut.direction {
    :earlier => movement.nearest(frames, label, cut.at - 1, -1)?.at
    :later => movement.nearest(frames, label, cut.at, 1).map(seen => seen.at + 1)
  }

  outer_cut is some(at)
    and movement.join(frames, at, label, label) is some(joined)
    and not joined.is_steady(body.tolerance)
}

// The further exchange for this label that steadies the movement most, if any does.
fn best_trade(
  body: Skeleton,
  frames: [Frame],
  cut: Cut,
  exchanges: [Exchange],
  label: Size,
) -> Exchange? {
  ours = swap.source_of(exchanges, label)
  our_misfit = cut.misfit(body, frames, label, ours)
  var best: Exchange? = none, most_healed = 0
  for other in 0..frames[0].size {
    theirs = swap.source_of(exchanges, other)

    // A marker that the label would jump to doesn't carry on its movement, however near it is.
    taken = cut.join(frames, label, theirs)
    if taken is some(joined) and joined.is_jump(body.tolerance) { continue }
    before = our_misfit + cut.misfit(body, frames, other, theirs)
    after = movement.misfit(taken, body.tolerance) + cut.misfit(body, frames, other, ours)
    if before - after > most_healed {
      best = Exchange { a: label, b: other }
      most_healed = before - after
    }
  }

  best
}
