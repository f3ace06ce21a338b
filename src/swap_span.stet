// Decides when a swap begins and ends. Labels get swapped where markers are close together, which
// is where the distances say least, so the continuity of movement counts too.
import ./capture { Frame }
import ./cut { Cut }
import ./handover
import ./movement { Direction }
import ./round_trip
import ./skeleton { Skeleton, max_exchanges }
import ./swap { Exchange, Swap }

// A jump happens once, while a distance's error is counted again in each frame.
pub const jump_weight = 8

// The search gives up once it has lost this many tolerances since the best frame that it saw.
const patience = 20

// `score` is what the swap gains by reaching the cut.
data Edge { cut: Cut, score: Int }

// `score` is what the swap gains in distances and in smoothness together.
pub data Candidate { swap: Swap, score: Int }

// Extends exchanges that suit the frame `at` to the frames around it.
pub fn extend(body: Skeleton, frames: [Frame], at: Size, exchanges: [Exchange]) -> Candidate {
  start = find_edge(body, frames, at, exchanges, :earlier)
  end = find_edge(body, frames, at, exchanges, :later)
  Candidate {
    swap: Swap { start: start.cut.at, end: end.cut.at, exchanges },
    score: body.gain(frames[at], exchanges) + start.score + end.score,
  }
}

// Like `extend`, for a swap that has one end at `entry`.
pub fn extend_from(
  body: Skeleton,
  frames: [Frame],
  entry: Cut,
  exchanges: [Exchange],
) -> Candidate {
  from = entry.inner_frame()
  exit = find_edge(body, frames, from, exchanges, entry.direction.reversed())
  Candidate {
    swap: between(entry, exit.cut, exchanges),
    score: body.gain(frames[from], exchanges) + exit.score,
  }
}

// The swap from `entry` to its labels' next handover, whatever the distances say.
pub fn up_to_handover(body: Skeleton, frames: [Frame], entry: Cut, exchanges: [Exchange]) -> Swap? {
  (labels, from) = (swap.labels_of(exchanges), entry.inner_frame())
  exit = try entry.first_exit(frames, handover.reach, cut => {
    handover.stops_walk(body, frames, labels, from, cut)
  })

  between(entry, exit, exchanges)
}

fn between(entry: Cut, exit: Cut, exchanges: [Exchange]) -> Swap {
  Swap { start: min(entry.at, exit.at), end: max(entry.at, exit.at), exchanges }
}

// Whether the swap clearly mends a distance. The two sides of a wrist fit about as well either way
// round, so noise would decide between them.
pub fn shows_in_distances(body: Skeleton, frames: [Frame], stretch: Swap) -> Bool {
  frames[stretch.start..stretch.end].any(
    frame => body.clear_gain(frame, stretch.exchanges) > body.tolerance
  )
}

// Where the movement can't tell, a stale calibration may be all that speaks for a swap.
pub fn is_well_founded(body: Skeleton, frames: [Frame], stretch: Swap, reduction: Int) -> Bool {
  Cut.ends_of(stretch).any(cut => cut.tells(body, frames, stretch.exchanges))
    or is_clear_lead(body, frames, stretch, reduction)
}

pub fn is_clear_lead(body: Skeleton, frames: [Frame], stretch: Swap, lead: Int) -> Bool {
  lead > slim_lead(body, frames, stretch)
}

// The largest lead that isn't clear: a tolerance for each frame in which the swap moves a position.
pub fn slim_lead(body: Skeleton, frames: [Frame], stretch: Swap) -> Int {
  (inside, labels) = (frames[stretch.start..stretch.end], swap.labels_of(stretch.exchanges))
  body.tolerance * inside.count(frame => labels.any(label => frame[label] is not none))
}

// A long bend gains enough in distances to pay for any jump. So a swap that would take a marker's
// own label from it needs a distance that no bend explains, whatever its score.
pub fn Candidate.may_be_a_bend(self, body: Skeleton, frames: [Frame]) -> Bool {
  if mends_more_than_a_bend(body, frames, @swap) { return false }
  @breaks_steady_movement(body, frames) or @spreads_a_mistake(body, frames)
}

pub fn mends_more_than_a_bend(body: Skeleton, frames: [Frame], stretch: Swap) -> Bool {
  frames[stretch.start..stretch.end].any(
    frame => body.mends_more_than_a_bend(frame, stretch.exchanges)
  )
}

pub fn Candidate.breaks_steady_movement(self, body: Skeleton, frames: [Frame]) -> Bool {
  @cuts().any(cut => cut.breaks_steady_movement(body, frames, @swap.exchanges))
}

// In a bend, a borrowed label can fit as well as the right one, and then it isn't given back. A
// swap next to it could carry on the movement by giving the marker that label for longer. Such a
// swap only mends ends that lead to a round trip, and it leaves a distance broken or adds a jump.
fn Candidate.spreads_a_mistake(self, body: Skeleton, frames: [Frame]) -> Bool {
  exchanges = @swap.exchanges
  is_flawed = frames[@swap.start..@swap.end].any(frame => body.leaves_broken(frame, exchanges))
    or @cuts().any(cut => cut.healed(body, frames, exchanges) < 0)
  mended = @cuts().filter(cut => handover.is_undone_by(body, frames, cut, exchanges))
  is_flawed
    and not mended.is_empty()
    and mended.all(cut => round_trip.find(body, frames, cut.reversed(), exchanges) is not none)
}

pub fn Candidate.cuts(self) -> List<Cut> { Cut.ends_of(@swap) }

fn find_edge(
  body: Skeleton,
  frames: [Frame],
  from: Size,
  exchanges: [Exchange],
  direction: Direction,
) -> Edge {
  (clear_jump, labels) = (body.tolerance / 4, swap.labels_of(exchanges))
  var at: Int = from, gained = 0, most_gained = 0, best: Edge? = none
  loop {
    (cut, next) = (Cut.past(at, direction), at + direction.step)
    healed = cut.healed(body, frames, exchanges)

    // Past a handover, other exchanges are needed, even if these would fit the distances. A jump
    // that's left there isn't charged to this swap, since the next stretch's can mend it.
    if handover.stops_walk(body, frames, labels, from, cut)
        and not is_outvoted(body, frames, cut, exchanges) {
      last = Edge { cut, score: gained + jump_weight * max(healed, 0) }
      return if best is some(known) and known.score > last.score { known } else { last }
    }

    here = Edge { cut, score: gained + jump_weight * healed }
    edge = if best is some(known) and known.score >= here.score { known } else { here }
    is_lost = gained < most_gained - patience * body.tolerance
    if is_lost or not 0 <= next < frames.size { return edge }

    // Past a clear jump, the labels are right again, even if they're soon swapped once more. But
    // the middle of a very short swap can look like one too, so the distances have to agree.
    gain = body.gain(frames[next], exchanges)
    if healed > clear_jump and gain <= 0 { return edge }

    best = edge
    at = next
    gained += gain
    most_gained = max(most_gained, gained)
  }
}

// Among a whole body's markers, one may well turn up after a gap where another was heading. That
// doesn't end a large swap, if none is seen to jump and they carry on best as they are.
fn is_outvoted(body: Skeleton, frames: [Frame], cut: Cut, exchanges: [Exchange]) -> Bool {
  exchanges.size > max_exchanges
    and cut.healed(body, frames, exchanges) < 0
    and not swap.labels_of(exchanges).any(label => {
      cut.join(frames, label, label) is some(own) and own.span == 1 and own.is_jump(body.tolerance)
    })
}
