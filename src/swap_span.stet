// Decides when a swap begins and ends. Labels get swapped where markers are close together, which
// is where the distances say least, so the continuity of movement counts too.
import ./capture { Frame }
import ./cut { Cut }
import ./handover
import ./movement { Direction }
import ./skeleton { Skeleton }
import ./swap { Exchange, Swap }
import ./untangle { max_exchanges }

// A jump happens once, while a distance's error is counted again in each frame.
pub const jump_weight = 8

// The search gives up once it has lost this many tolerances since the best frame that it saw.
const patience = 20

// An edge heals a clear jump if it steadies the movement by more than the tolerance over this.
// Labels are swapped where markers are close, so a real jump may be well under a whole tolerance.
// But it has to be well over the cameras' noise, which would end a swap anywhere.
const clear_jump_divisor = 4

// `score` is what the swap gains by reaching the cut.
data Edge { cut: Cut, score: Int }

// `score` is what the swap gains in distances and in smoothness together.
pub data Candidate { swap: Swap, score: Int }

// Extends exchanges that suit the frame `at` to the frames around it.
pub fn extend(body: Skeleton, frames: [Frame], at: Size, exchanges: [Exchange]) -> Candidate {
  start = find_edge(body, frames, at, exchanges, :earlier)
  end = find_edge(body, frames, at, exchanges, :later)
  Candidate {
    swap: Swap { start: start.cut.at, end: end.cut.at, exchanges },
    score: body.gain(frames[at], exchanges) + start.score + end.score,
  }
}

// Like `extend`, for a swap that has one end at `entry`.
pub fn extend_from(
  body: Skeleton,
  frames: [Frame],
  entry: Cut,
  exchanges: [Exchange],
) -> Candidate {
  from = entry.inner_frame()
  exit = find_edge(body, frames, from, exchanges, entry.direction.reversed())
  Candidate {
    swap: between(entry, exit.cut, exchanges),
    score: body.gain(frames[from], exchanges) + exit.score,
  }
}

// The swap from `entry` to its labels' next handover, whatever the distances say.
pub fn up_to_handover(body: Skeleton, frames: [Frame], entry: Cut, exchanges: [Exchange]) -> Swap? {
  (labels, from) = (swap.labels_of(exchanges), entry.inner_frame())
  exit = try entry.first_exit(frames, handover.reach, cut => {
    handover.stops_walk(body, frames, labels, from, cut)
  })

  between(entry, exit, exchanges)
}

fn between(entry: Cut, exit: Cut, exchanges: [Exchange]) -> Swap {
  Swap { start: min(entry.at, exit.at), end: max(entry.at, exit.at), exchanges }
}

// Whether the swap would begin or end by breaking steady movement.
pub fn ends_in_steady_movement(body: Skeleton, frames: [Frame], stretch: Swap) -> Bool {
  Cut.ends_of(stretch).any(cut => cut.breaks_steady_movement(body, frames, stretch.exchanges))
}

fn find_edge(
  body: Skeleton,
  frames: [Frame],
  from: Size,
  exchanges: [Exchange],
  direction: Direction,
) -> Edge {
  (clear_jump, labels) = (body.tolerance / clear_jump_divisor, swap.labels_of(exchanges))
  var at: Int = from, gained = 0, most_gained = 0, best: Edge? = none
  loop {
    (cut, next) = (Cut.past(at, direction), at + direction.step)
    healed = cut.healed(body, frames, exchanges)

    // Past a handover, other exchanges are needed, even if these would fit the distances. A jump
    // that's left there isn't charged to this swap, since the next stretch's can mend it.
    if handover.stops_walk(body, frames, labels, from, cut)
        and not is_outvoted(body, frames, cut, exchanges) {
      last = Edge { cut, score: gained + jump_weight * max(healed, 0) }
      return if best is some(known) and known.score > last.score { known } else { last }
    }

    here = Edge { cut, score: gained + jump_weight * healed }
    edge = if best is some(known) and known.score >= here.score { known } else { here }
    is_lost = gained < most_gained - patience * body.tolerance
    if is_lost or not 0 <= next < frames.size { return edge }

    // Past a clear jump, the labels are right again, even if they're soon swapped once more. But
    // the middle of a very short swap can look like one too, so the distances have to agree.
    gain = body.gain(frames[next], exchanges)
    if healed > clear_jump and gain <= 0 { return edge }

    best = edge
    at = next
    gained += gain
    most_gained = max(most_gained, gained)
  }
}

// Among a whole body's markers, one may well turn up after a gap where another was heading. That
// doesn't end a large swap, if none is seen to jump and they carry on best as they are.
fn is_outvoted(body: Skeleton, frames: [Frame], cut: Cut, exchanges: [Exchange]) -> Bool {
  exchanges.size > max_exchanges
    and cut.healed(body, frames, exchanges) < 0
    and not swap.labels_of(exchanges).any(label => {
      cut.join(frames, label, label) is some(own) and own.span == 1 and own.is_jump(body.tolerance)
    })
}
