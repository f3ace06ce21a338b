// Decides when a swap begins and ends. Labels get swapped where markers are close together, which
// is where the distances say least, so the continuity of movement counts too.
import ./capture { Frame }
import ./skeleton { Skeleton }
import ./swap { Exchange, Swap }

// A jump happens once, while a distance's error is counted again in each frame.
const jump_weight = 4

// The search gives up once it has lost this many tolerances since the best frame that it saw.
const patience = 20

type Direction = earlier | later

// `cut` is the frame after the boundary, and `score` is what the swap gains by reaching it.
data Edge { cut: Int, score: Int }

// `score` is what the swap gains in distances and in smoothness together.
pub data Candidate { swap: Swap, score: Int }

// Extends exchanges that suit the frame `at` to the frames around it.
pub fn extend(body: Skeleton, frames: [Frame], at: Size, exchanges: [Exchange]) -> Candidate {
  start = find_edge(body, frames, at, exchanges, :earlier)
  end = find_edge(body, frames, at, exchanges, :later)
  Candidate {
    swap: Swap { start: start.cut, end: end.cut, exchanges },
    score: body.gain(frames[at], exchanges) + start.score + end.score,
  }
}

fn find_edge(
  body: Skeleton,
  frames: [Frame],
  from: Size,
  exchanges: [Exchange],
  direction: Direction,
) -> Edge {
  clear_jump = body.tolerance * swap.labels_of(exchanges).size
  var at: Int = from, gained = 0, most_gained = 0, best: Edge? = none
  loop {
    (cut, next) = match direction {
      :earlier => (at, at - 1)
      :later => (at + 1, at + 1)
    }

    healed = jump_healed(frames, cut, exchanges, direction)
    here = Edge { cut, score: gained + jump_weight * healed }
    edge = if best is some(known) and known.score >= here.score { known } else { here }

    // Past a clear jump, the labels are right again, even if they're soon swapped once more.
    is_lost = gained < most_gained - patience * body.tolerance
    if healed > clear_jump or is_lost or not 0 <= next < frames.size { return edge }

    best = edge
    at = next
    gained += body.gain(frames[at], exchanges)
    most_gained = max(most_gained, gained)
  }
}

// How much smoother the movement across `cut` is if the swap's edge in that direction is there.
fn jump_healed(frames: [Frame], cut: Int, exchanges: [Exchange], direction: Direction) -> Int {
  first = max(cut - 2, 0)
  around = frames[first..min(cut + 2, frames.size)]
  var swapped = List<Frame>()
  for offset, frame in around {
    is_inside = (first + offset < cut) == (direction is :later)
    swapped.push(if is_inside { swap.relabel(frame, exchanges) } else { frame })
  }

  swap.labels_of(exchanges).sum(label => roughness(around, label) - roughness(swapped, label))
}

fn roughness(frames: [Frame], label: Size) -> Int {
  var total = 0
  for at in 1..frames.size - 1 { total += capture.jump(frames, at, label) }
  total
}
