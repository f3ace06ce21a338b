// Follows markers across one end of a swap, for the labeling that carries on their movement. The
// distances can't tell which way round a symmetric part goes, such as a headband, but this can.
import ./capture { Frame, Link }
import ./cut { Cut }
import ./handover
import ./movement
import ./skeleton { Skeleton }
import ./swap { Exchange }
import ./untangle { max_exchanges }

// Enough to give back two whole performers.
pub const max_traced = 64

// Changes the `known` exchanges a step at a time, for as long as that steadies the movement across
// the cut. Returns none if there's nothing to change, or too much.
pub fn follow(
  body: Skeleton,
  frames: [Frame],
  cut: Cut,
  broken: Link,
  known: [Exchange],
) -> List<Exchange>? {
  limit = if is_right_outside(body, frames, cut, broken) { max_traced } else { max_exchanges }
  var exchanges = copy known, step_count = 0, steady_count = 0
  loop {
    earlier_count = step_count
    for label in suspects(body, frames[cut.inner_frame()], broken, exchanges) {
      step = step_for(body, frames, cut, exchanges, label) else continue
      exchanges = swap.simplified(exchanges + [step])
      step_count += 1
      if cut.is_steady(body, frames, label, swap.source_of(exchanges, label)) { steady_count += 1 }

      // Undoing a wrong guess can take more exchanges on the way than are left in the end. But if
      // hardly a marker carried on steadily across a gap, the steps are only guesses.
      if exchanges.size > known.size + min(limit, max_exchanges * (1 + steady_count)) {
        return none
      }
    }

    if step_count == earlier_count { break }
  }

  if step_count == 0 { return none }
  if exchanges.size > max_exchanges { exchanges = completed(body, frames, cut, broken, exchanges) }
  if exchanges.size <= limit { exchanges } else { none }
}

// A long trace is only worth its cost if it carries on labels that are right. In a take that's
// scrambled throughout, every cut would lead to one.
fn is_right_outside(body: Skeleton, frames: [Frame], cut: Cut, broken: Link) -> Bool {
  [broken.a, broken.b].all(label => {
    cut.reversed().nearest_frame(frames, frame => body.support(frame, label) != 0) is some(at)
      and body.support(frames[at], label) > 0
  })
}

// A few of a body's markers may have changed course in a gap, or been hidden for too long to
// follow. So that they don't cost it the whole swap, the distances choose their labels.
fn completed(
  body: Skeleton,
  frames: [Frame],
  cut: Cut,
  broken: Link,
  traced: [Exchange],
) -> List<Exchange> {
  at = cut.nearest_frame(frames, frame => broken.measure(frame) is not none) else return traced
  unsettled = Set.of(body.labels_near(swap.labels_of(traced)))
    .keys()
    .filter(label => not cut.is_steady(body, frames, label, swap.source_of(traced, label)))
  swap.simplified(traced + untangle.rearrange(body, swap.relabel(frames[at], traced), unsettled))
}

// The labels that are broken or moved, and those that they're calibrated against, so a mistake
// elsewhere in the same frame is left for a swap of its own. A whole part's goes on past hidden
// ones.
fn suspects(body: Skeleton, frame: Frame, broken: Link, exchanges: [Exchange]) -> List<Size> {
  var found = swap.labels_of(exchanges)
  found.push_unique(broken.a)
  var latest = copy found
  while not latest.is_empty() {
    known_count = found.size
    for link in body.links_touching(latest) { found.push_unique(link.b) }
    if exchanges.size <= 1 { break }
    latest = found[known_count..].filter(label => frame[label] is none)
  }

  found
}

fn step_for(
  body: Skeleton,
  frames: [Frame],
  cut: Cut,
  exchanges: [Exchange],
  label: Size,
) -> Exchange? {
  source = swap.source_of(exchanges, label)
  joined = cut.join(frames, label, source)
  if joined is some(it) and it.is_steady(body.tolerance) { return none }
  if is_unsteady_outside(body, frames, cut, label) { return none }

  // A label that the exchanges leave empty may have had a marker that was carrying on.
  if (joined is not none or source != label)
      and best_trade(body, frames, cut, exchanges, label) is some(trade) {
    return trade
  }

  // A hidden marker has no movement to carry on, but the one that has taken its label does.
  trade = Exchange { a: label, b: try handover.partner(body, frames, source, cut) }
  is_steadier = cut.healed(body, frames, exchanges + [trade]) > cut.healed(body, frames, exchanges)
  if is_steadier { trade } else { none }
}

// If the label isn't steady just outside the swap either, it has no movement to carry on. That
// saves most of the work in a take that's scrambled throughout.
fn is_unsteady_outside(body: Skeleton, frames: [Frame], cut: Cut, label: Size) -> Bool {
  outer_cut = match cut.direction {
    :earlier => movement.nearest(frames, label, cut.at - 1, :earlier)?.at
    :later => movement.nearest(frames, label, cut.at, :later).map(seen => seen.at + 1)
  }

  outer_cut is some(at)
    and movement.join(frames, at, label, label) is some(joined)
    and not joined.is_steady(body.tolerance)
}

// The further exchange for this label that steadies the movement most, if any does.
fn best_trade(
  body: Skeleton,
  frames: [Frame],
  cut: Cut,
  exchanges: [Exchange],
  label: Size,
) -> Exchange? {
  ours = swap.source_of(exchanges, label)
  our_misfit = cut.misfit(body, frames, label, ours)
  var best: Exchange? = none, most_healed = 0
  for other in 0..frames[0].size {
    theirs = swap.source_of(exchanges, other)

    // A marker that the label would jump to doesn't carry on its movement, however near it is.
    taken = cut.join(frames, label, theirs) else continue
    if taken.is_jump(body.tolerance) { continue }
    before = our_misfit + cut.misfit(body, frames, other, theirs)
    after = movement.misfit(taken, body.tolerance) + cut.misfit(body, frames, other, ours)
    if before - after > most_healed {
      best = Exchange { a: label, b: other }
      most_healed = before - after
    }
  }

  best
}
