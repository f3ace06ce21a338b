// Decides when a swap begins and ends. Labels get swapped where markers are close together, which
// is where the distances say least, so the continuity of movement counts too.
import ./capture { Frame }
import ./handover
import ./movement { Join }
import ./skeleton { Skeleton }
import ./swap { Exchange, Swap }

// A jump happens once, while a distance's error is counted again in each frame.
const jump_weight = 8

// The search gives up once it has lost this many tolerances since the best frame that it saw.
const patience = 20

pub table Direction | step: Int {
  earlier           | -1
  later             | 1
}

// A swap's boundary in one direction. `at` is the frame after it.
pub data Cut { at: Int, direction: Direction }

// The cut that has this frame just inside it.
pub fn Cut.past(frame: Int, direction: Direction) -> Cut {
  Cut { at: if direction is :earlier { frame } else { frame + 1 }, direction }
}

pub fn Cut.inner_frame(self) -> Int {
  if @direction is :earlier { @at } else { @at - 1 }
}

// The same boundary, for a swap on its other side.
pub fn Cut.reversed(self) -> Cut {
  Cut { at: @at, direction: if @direction is :earlier { :later } else { :earlier } }
}

// `score` is what the swap gains by reaching the cut.
data Edge { cut: Cut, score: Int }

// `score` is what the swap gains in distances and in smoothness together.
pub data Candidate { swap: Swap, score: Int }

// Extends exchanges that suit the frame `at` to the frames around it.
pub fn extend(body: Skeleton, frames: [Frame], at: Size, exchanges: [Exchange]) -> Candidate {
  start = find_edge(body, frames, at, exchanges, :earlier)
  end = find_edge(body, frames, at, exchanges, :later)
  Candidate {
    swap: Swap { start: start.cut.at, end: end.cut.at, exchanges },
    score: body.gain(frames[at], exchanges) + start.score + end.score,
  }
}

// For choosing between labelings of the same markers. In `score`, a fit that's better by a hair
// adds up over a long swap until it outweighs any jump.
pub fn Candidate.clear_score(self, body: Skeleton, frames: [Frame]) -> Int {
  frames[@swap.start..@swap.end].sum(frame => body.clear_gain(frame, @swap.exchanges))
    + jump_weight * @cuts().sum(cut => cut.healed(body, frames, @swap.exchanges))
}

// A long bend gains enough in distances to pay for any jump. So a swap that cuts into steady
// movement needs a distance that no bend explains, whatever its score.
pub fn Candidate.may_be_a_bend(self, body: Skeleton, frames: [Frame]) -> Bool {
  @cuts().any(cut => cut.breaks_steady_movement(body, frames, @swap.exchanges))
    and not frames[@swap.start..@swap.end].any(
      frame => body.mends_more_than_a_bend(frame, @swap.exchanges)
    )
}

pub fn Candidate.cuts(self) -> List<Cut> {
  [Cut { at: @swap.start, direction: :earlier }, Cut { at: @swap.end, direction: :later }]
}

fn find_edge(
  body: Skeleton,
  frames: [Frame],
  from: Size,
  exchanges: [Exchange],
  direction: Direction,
) -> Edge {
  (clear_jump, labels) = (body.tolerance / 4, swap.labels_of(exchanges))
  var at: Int = from, gained = 0, most_gained = 0, best: Edge? = none
  loop {
    (cut, next) = (Cut.past(at, direction), at + direction.step)
    healed = cut.healed(body, frames, exchanges)

    // Past a handover, other exchanges are needed, even if these would fit the distances. A jump
    // that's left there isn't charged to this swap, since the next stretch's can mend it.
    if handover.stops_walk(body, frames, labels, from, cut) {
      last = Edge { cut, score: gained + jump_weight * max(healed, 0) }
      return if best is some(known) and known.score > last.score { known } else { last }
    }

    here = Edge { cut, score: gained + jump_weight * healed }
    edge = if best is some(known) and known.score >= here.score { known } else { here }
    is_lost = gained < most_gained - patience * body.tolerance
    if is_lost or not 0 <= next < frames.size { return edge }

    // Past a clear jump, the labels are right again, even if they're soon swapped once more. But
    // the middle of a very short swap can look like one too, so the distances have to agree.
    gain = body.gain(frames[next], exchanges)
    if healed > clear_jump and gain <= 0 { return edge }

    best = edge
    at = next
    gained += gain
    most_gained = max(most_gained, gained)
  }
}

// The label's movement across the cut, if inside the swap it's given the entries of `source`.
pub fn Cut.join(self, frames: [Frame], label: Size, source: Size) -> Join? {
  match @direction {
    :earlier => movement.join(frames, @at, label, source)
    :later => movement.join(frames, @at, source, label)
  }
}

pub fn Cut.misfit(self, body: Skeleton, frames: [Frame], label: Size, source: Size) -> Int {
  movement.misfit(@join(frames, label, source), body.tolerance)
}

// How much steadier the movement across the cut is with the exchanges made up to it.
fn Cut.healed(self, body: Skeleton, frames: [Frame], exchanges: [Exchange]) -> Int {
  swap.labels_of(exchanges).sum(label => {
    source = swap.source_of(exchanges, label)
    @misfit(body, frames, label, label) - @misfit(body, frames, label, source)
  })
}

// Where one of the labels jumps already, the cut may be part of a tangle that takes several swaps,
// and the first of those can leave the movement worse.
fn Cut.breaks_steady_movement(
  self,
  body: Skeleton,
  frames: [Frame],
  exchanges: [Exchange],
) -> Bool {
  unswapped = swap.labels_of(exchanges).filter_map(label => @join(frames, label, label))
  unswapped.any(joined => joined.is_steady(body.tolerance))
    and not unswapped.any(joined => joined.is_jump(body.tolerance))
    and @healed(body, frames, exchanges) < 0
}
