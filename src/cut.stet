// A cut is the boundary between two frames at which a swap begins or ends. It faces away from the
// swap, whose frames are inside it.
import ./capture { Frame }
import ./movement { Direction, Join }
import ./skeleton { Skeleton }
import ./swap { Exchange, Swap }

// ## Where a cut is

// `at` is the frame after it, whichever way it faces.
pub data Cut { at: Int, direction: Direction }

pub fn Cut.of(stretch: Swap, direction: Direction) -> Cut {
  Cut { at: if direction is :earlier { stretch.start } else { stretch.end }, direction }
}

pub fn Cut.ends_of(stretch: Swap) -> List<Cut> {
  Direction.all.map(direction => Cut.of(stretch, direction))
}

// The cut that has this frame just inside it.
pub fn Cut.past(frame: Int, direction: Direction) -> Cut {
  Cut { at: if direction is :earlier { frame } else { frame + 1 }, direction }
}

pub fn Cut.inner_frame(self) -> Int {
  if @direction is :earlier { @at } else { @at - 1 }
}

pub fn Cut.outer_frame(self) -> Int { @reversed().inner_frame() }

// The other end of a swap that has this one.
pub fn Cut.far_end(self, stretch: Swap) -> Cut { Cut.of(stretch, @direction.reversed()) }

// The same boundary, for a swap on its other side.
pub fn Cut.reversed(self) -> Cut { Cut { at: @at, direction: @direction.reversed() } }

// The cut that's one frame further out.
pub fn Cut.further(self) -> Cut { Cut { at: @at + @direction.step, direction: @direction } }

// Of the cuts at which a swap that has this one could have its other end, the nearest that passes
// the test. It's at most `limit` frames away.
pub fn Cut.first_exit(self, frames: [Frame], limit: Int, passes: fn(Cut) -> Bool) -> Cut? {
  direction = @direction.reversed()
  for walked in 0..limit {
    cut = Cut.past(@inner_frame() + walked * direction.step, direction)
    if not 0 < cut.at < frames.size { break }
    if passes(cut) { return cut }
  }

  none
}

// The nearest frame inside the cut that passes the test, as far as movement is followed.
pub fn Cut.nearest_frame(self, frames: [Frame], passes: fn(Frame) -> Bool) -> Size? {
  for skipped in 0..=movement.longest_gap {
    at = @inner_frame() - skipped * @direction.step
    if passes(try frames.get(at)) { return at }
  }

  none
}

// ## The movement across a cut

// The label's movement across the cut, if inside the swap it's given the entries of `source`.
pub fn Cut.join(self, frames: [Frame], label: Size, source: Size) -> Join? {
  match @direction {
    :earlier => movement.join(frames, @at, label, source)
    :later => movement.join(frames, @at, source, label)
  }
}

pub fn Cut.is_steady(self, body: Skeleton, frames: [Frame], label: Size, source: Size) -> Bool {
  @join(frames, label, source) is some(joined) and joined.is_steady(body.tolerance)
}

pub fn Cut.misfit(self, body: Skeleton, frames: [Frame], label: Size, source: Size) -> Int {
  movement.misfit(@join(frames, label, source), body.tolerance)
}

// How much steadier the movement across the cut is with the exchanges made up to it.
pub fn Cut.healed(self, body: Skeleton, frames: [Frame], exchanges: [Exchange]) -> Int {
  swap.labels_of(exchanges).sum(label => {
    source = swap.source_of(exchanges, label)
    @misfit(body, frames, label, label) - @misfit(body, frames, label, source)
  })
}

// Whether the movement can be followed across the cut: under one of the labels, or from one to
// another. It can't at an end of the take, or in a long gap.
pub fn Cut.tells(self, body: Skeleton, frames: [Frame], exchanges: [Exchange]) -> Bool {
  swap.labels_of(exchanges).any(label => {
    swapped = @join(frames, label, swap.source_of(exchanges, label))
    @join(frames, label, label) is not none
      or (swapped is some(it) and it.is_steady(body.tolerance))
  })
}

// Where one of the labels jumps already, the cut may be part of a tangle that takes several swaps,
// and the first of those can leave the movement worse.
pub fn Cut.breaks_steady_movement(
  self,
  body: Skeleton,
  frames: [Frame],
  exchanges: [Exchange],
) -> Bool {
  unswapped = swap.labels_of(exchanges).filter_map(label => @join(frames, label, label))
  unswapped.any(joined => joined.is_steady(body.tolerance))
    and not unswapped.any(joined => joined.is_jump(body.tolerance))
    and @healed(body, frames, exchanges) < 0
}
