// Decides when a swap begins and ends. Labels get swapped where markers are close together, which
// is where the distances say least, so the continuity of movement counts too.
import ./capture { Frame }
import ./handover
import ./movement { Direction, Join }
import ./round_trip
import ./skeleton { Skeleton, max_exchanges }
import ./swap { Exchange, Swap }

// A jump happens once, while a distance's error is counted again in each frame.
pub const jump_weight = 8

// The search gives up once it has lost this many tolerances since the best frame that it saw.
const patience = 20

// A swap's boundary in one direction. `at` is the frame after it.
pub data Cut { at: Int, direction: Direction }

pub fn Cut.of(stretch: Swap, direction: Direction) -> Cut {
  Cut { at: if direction is :earlier { stretch.start } else { stretch.end }, direction }
}

pub fn Cut.ends_of(stretch: Swap) -> List<Cut> {
  Direction.all.map(direction => Cut.of(stretch, direction))
}

// The cut that has this frame just inside it.
pub fn Cut.past(frame: Int, direction: Direction) -> Cut {
  Cut { at: if direction is :earlier { frame } else { frame + 1 }, direction }
}

pub fn Cut.inner_frame(self) -> Int {
  if @direction is :earlier { @at } else { @at - 1 }
}

// The same boundary, for a swap on its other side.
pub fn Cut.reversed(self) -> Cut { Cut { at: @at, direction: @direction.reversed() } }

// The cut that's one frame further out.
pub fn Cut.further(self) -> Cut { Cut { at: @at + @direction.step, direction: @direction } }

// Of the cuts at which a swap that has this one could have its other end, the nearest that passes
// the test. It's at most `limit` frames away.
pub fn Cut.first_exit(self, frames: [Frame], limit: Int, passes: fn(Cut) -> Bool) -> Cut? {
  direction = @reversed().direction
  for walked in 0..limit {
    cut = Cut.past(@inner_frame() + walked * direction.step, direction)
    if not 0 < cut.at < frames.size { break }
    if passes(cut) { return cut }
  }

  none
}

// The nearest frame inside the cut that passes the test, as far as movement is followed.
pub fn Cut.nearest_frame(self, frames: [Frame], passes: fn(Frame) -> Bool) -> Size? {
  for skipped in 0..=movement.longest_gap {
    at = @inner_frame() - skipped * @direction.step
    if passes(try frames.get(at)) { return at }
  }

  none
}

// `score` is what the swap gains by reaching the cut.
data Edge { cut: Cut, score: Int }

// `score` is what the swap gains in distances and in smoothness together.
pub data Candidate { swap: Swap, score: Int }

// Extends exchanges that suit the frame `at` to the frames around it.
pub fn extend(body: Skeleton, frames: [Frame], at: Size, exchanges: [Exchange]) -> Candidate {
  start = find_edge(body, frames, at, exchanges, :earlier)
  end = find_edge(body, frames, at, exchanges, :later)
  Candidate {
    swap: Swap { start: start.cut.at, end: end.cut.at, exchanges },
    score: body.gain(frames[at], exchanges) + start.score + end.score,
  }
}

// Like `extend`, for a swap that has one end at `entry`.
pub fn extend_from(
  body: Skeleton,
  frames: [Frame],
  entry: Cut,
  exchanges: [Exchange],
) -> Candidate {
  from = entry.inner_frame()
  exit = find_edge(body, frames, from, exchanges, entry.reversed().direction)
  Candidate {
    swap: between(entry, exit.cut, exchanges),
    score: body.gain(frames[from], exchanges) + exit.score,
  }
}

// The swap from `entry` to its labels' next handover, whatever the distances say.
pub fn up_to_handover(body: Skeleton, frames: [Frame], entry: Cut, exchanges: [Exchange]) -> Swap? {
  (labels, from) = (swap.labels_of(exchanges), entry.inner_frame())
  exit = try entry.first_exit(frames, handover.reach, cut => {
    handover.stops_walk(body, frames, labels, from, cut)
  })

  between(entry, exit, exchanges)
}

fn between(entry: Cut, exit: Cut, exchanges: [Exchange]) -> Swap {
  Swap { start: min(entry.at, exit.at), end: max(entry.at, exit.at), exchanges }
}

// Whether the swap clearly mends a distance. The two sides of a wrist fit about as well either way
// round, so noise would decide between them.
pub fn shows_in_distances(body: Skeleton, frames: [Frame], stretch: Swap) -> Bool {
  frames[stretch.start..stretch.end].any(
    frame => body.clear_gain(frame, stretch.exchanges) > body.tolerance
  )
}

// Where the movement can't tell, a stale calibration may be all that speaks for a swap.
pub fn is_well_founded(body: Skeleton, frames: [Frame], stretch: Swap, reduction: Int) -> Bool {
  Cut.ends_of(stretch).any(cut => cut.tells(body, frames, stretch.exchanges))
    or is_clear_lead(body, frames, stretch, reduction)
}

pub fn is_clear_lead(body: Skeleton, frames: [Frame], stretch: Swap, lead: Int) -> Bool {
  lead > slim_lead(body, frames, stretch)
}

// The largest lead that isn't clear: a tolerance for each frame in which the swap moves a position.
pub fn slim_lead(body: Skeleton, frames: [Frame], stretch: Swap) -> Int {
  (inside, labels) = (frames[stretch.start..stretch.end], swap.labels_of(stretch.exchanges))
  body.tolerance * inside.count(frame => labels.any(label => frame[label] is not none))
}

// A long bend gains enough in distances to pay for any jump. So a swap that would take a marker's
// own label from it needs a distance that no bend explains, whatever its score.
pub fn Candidate.may_be_a_bend(self, body: Skeleton, frames: [Frame]) -> Bool {
  if mends_more_than_a_bend(body, frames, @swap) { return false }
  @breaks_steady_movement(body, frames) or @spreads_a_mistake(body, frames)
}

pub fn mends_more_than_a_bend(body: Skeleton, frames: [Frame], stretch: Swap) -> Bool {
  frames[stretch.start..stretch.end].any(
    frame => body.mends_more_than_a_bend(frame, stretch.exchanges)
  )
}

pub fn Candidate.breaks_steady_movement(self, body: Skeleton, frames: [Frame]) -> Bool {
  @cuts().any(cut => cut.breaks_steady_movement(body, frames, @swap.exchanges))
}

// In a bend, a borrowed label can fit as well as the right one, and then it isn't given back. A
// swap next to it could carry on the movement by giving the marker that label for longer. Such a
// swap only mends ends that lead to a round trip, and it leaves a distance broken or adds a jump.
fn Candidate.spreads_a_mistake(self, body: Skeleton, frames: [Frame]) -> Bool {
  exchanges = @swap.exchanges
  is_flawed = frames[@swap.start..@swap.end].any(frame => body.leaves_broken(frame, exchanges))
    or @cuts().any(cut => cut.healed(body, frames, exchanges) < 0)
  mended = @cuts().filter(cut => cut.is_mended(body, frames, exchanges))
  is_flawed
    and not mended.is_empty()
    and mended.all(cut => round_trip.find(body, frames, cut.reversed(), exchanges) is not none)
}

pub fn Candidate.cuts(self) -> List<Cut> { Cut.ends_of(@swap) }

fn find_edge(
  body: Skeleton,
  frames: [Frame],
  from: Size,
  exchanges: [Exchange],
  direction: Direction,
) -> Edge {
  (clear_jump, labels) = (body.tolerance / 4, swap.labels_of(exchanges))
  var at: Int = from, gained = 0, most_gained = 0, best: Edge? = none
  loop {
    (cut, next) = (Cut.past(at, direction), at + direction.step)
    healed = cut.healed(body, frames, exchanges)

    // Past a handover, other exchanges are needed, even if these would fit the distances. A jump
    // that's left there isn't charged to this swap, since the next stretch's can mend it.
    if handover.stops_walk(body, frames, labels, from, cut)
        and not cut.is_outvoted(body, frames, exchanges) {
      last = Edge { cut, score: gained + jump_weight * max(healed, 0) }
      return if best is some(known) and known.score > last.score { known } else { last }
    }

    here = Edge { cut, score: gained + jump_weight * healed }
    edge = if best is some(known) and known.score >= here.score { known } else { here }
    is_lost = gained < most_gained - patience * body.tolerance
    if is_lost or not 0 <= next < frames.size { return edge }

    // Past a clear jump, the labels are right again, even if they're soon swapped once more. But
    // the middle of a very short swap can look like one too, so the distances have to agree.
    gain = body.gain(frames[next], exchanges)
    if healed > clear_jump and gain <= 0 { return edge }

    best = edge
    at = next
    gained += gain
    most_gained = max(most_gained, gained)
  }
}

// The label's movement across the cut, if inside the swap it's given the entries of `source`.
pub fn Cut.join(self, frames: [Frame], label: Size, source: Size) -> Join? {
  match @direction {
    :earlier => movement.join(frames, @at, label, source)
    :later => movement.join(frames, @at, source, label)
  }
}

pub fn Cut.is_steady(self, body: Skeleton, frames: [Frame], label: Size, source: Size) -> Bool {
  @join(frames, label, source) is some(joined) and joined.is_steady(body.tolerance)
}

pub fn Cut.misfit(self, body: Skeleton, frames: [Frame], label: Size, source: Size) -> Int {
  movement.misfit(@join(frames, label, source), body.tolerance)
}

// How much steadier the movement across the cut is with the exchanges made up to it.
pub fn Cut.healed(self, body: Skeleton, frames: [Frame], exchanges: [Exchange]) -> Int {
  swap.labels_of(exchanges).sum(label => {
    source = swap.source_of(exchanges, label)
    @misfit(body, frames, label, label) - @misfit(body, frames, label, source)
  })
}

// Whether the movement can be followed across the cut: under one of the labels, or from one to
// another. It can't at an end of the take, or in a long gap.
pub fn Cut.tells(self, body: Skeleton, frames: [Frame], exchanges: [Exchange]) -> Bool {
  swap.labels_of(exchanges).any(label => {
    swapped = @join(frames, label, swap.source_of(exchanges, label))
    @join(frames, label, label) is not none
      or (swapped is some(it) and it.is_steady(body.tolerance))
  })
}

// Among a whole body's markers, one may well turn up after a gap where another was heading. That
// doesn't end a large swap, if none is seen to jump and they carry on best as they are.
fn Cut.is_outvoted(self, body: Skeleton, frames: [Frame], exchanges: [Exchange]) -> Bool {
  exchanges.size > max_exchanges
    and @healed(body, frames, exchanges) < 0
    and not swap.labels_of(exchanges).any(label => {
      @join(frames, label, label) is some(own) and own.span == 1 and own.is_jump(body.tolerance)
    })
}

// Whether their labels are handed over at the cut, in just the way that the exchanges undo.
pub fn Cut.is_mended(self, body: Skeleton, frames: [Frame], exchanges: [Exchange]) -> Bool {
  handover.undo(body, frames, swap.labels_of(exchanges), self) is some(undone)
    and swap.are_alike(undone, exchanges)
}

// Where one of the labels jumps already, the cut may be part of a tangle that takes several swaps,
// and the first of those can leave the movement worse.
pub fn Cut.breaks_steady_movement(
  self,
  body: Skeleton,
  frames: [Frame],
  exchanges: [Exchange],
) -> Bool {
  unswapped = swap.labels_of(exchanges).filter_map(label => @join(frames, label, label))
  unswapped.any(joined => joined.is_steady(body.tolerance))
    and not unswapped.any(joined => joined.is_jump(body.tolerance))
    and @healed(body, frames, exchanges) < 0
}
