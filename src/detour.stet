// Keeps a short mistake from spreading to the right labels around it. It ends any swap that reaches
// it, and such an end looks like evidence. So this follows the markers through the mistake, and
// judges the swap as if they had made no detour.
import ./bend
import ./capture { Frame }
import ./cut { Cut }
import ./handover
import ./lead
import ./movement { Direction }
import ./skeleton { Skeleton }
import ./stray
import ./swap { Exchange, Swap }
import ./swap_span

// How many labels a marker is followed through. In a scrambled take, there's no end to them.
const max_handovers = 8

// If a run is more than this many times as long as the rest of the take beyond it, those few frames
// are as likely to be the mistake as the run is. A larger number would let a shorter flip at the
// take's end mirror all the rest, and a smaller one would leave more long mistakes as uploaded.
// README.md gives this limit as "a tenth".
const lopsided_ratio = 10

// Where a marker goes from a handover at a swap's end. It may get the label that the swap would
// give it, come back to the one that it has, or do neither.
type Fate = confirms | returns(Return) | unknown

// The marker is back just inside `entry`. Meanwhile it had the swap's label for `confirming`
// frames.
data Return { entry: Cut, confirming: Int }

// A marker is first seen under the label just inside `entry`.
data Worn { label: Size, entry: Cut }

// What the movement says at the far end of a run. It's only `barely_shown` if so few frames lie
// beyond that they may be a short mistake with no time to end. At a `doubtful` end, a bend may be
// all that speaks for the swap.
type Evidence = shown | barely_shown | blind | doubtful

// A swap, and the stretches beyond its markers' detours that the same exchanges would suit.
data Run { pieces: List<Swap>, confirming: Int = 0, meets_a_mistake: Bool = false }

// If the swap would spread a mistake, returns all the frames that it would be spread to.
pub fn spread_of(body: Skeleton, frames: [Frame], stretch: Swap) -> Swap? {
  if bend.is_ruled_out(body, frames, stretch) and not stray.gives_lead(body, frames, stretch) {
    return none
  }

  var run = Run { pieces: [stretch] }, ends = List<Evidence>()
  for cut in Cut.ends_of(stretch) {
    ends.push(run.carry_on(body, frames, cut))
    if ends.has(:shown) { return none }
  }

  if not run.meets_a_mistake or ends.all(end => end is :barely_shown) { return none }

  // If the detours are the longer part, it's the pieces that are the short mistakes.
  if run.confirming >= run.length() { return none }
  if not ends.has(:doubtful) and run.has_clear_lead(body, frames) { return none }

  pieces = run.pieces.sorted_by(piece => piece.start)
  Swap { ..stretch, start: pieces[0].start, end: pieces[pieces.size - 1].end }
}

fn Run.carry_on(edit self, body: Skeleton, frames: [Frame], from: Cut) -> Evidence {
  exchanges = copy @pieces[0].exchanges
  var cut = from
  loop {
    fates = fates_at(body, frames, cut, exchanges)
    if fates.is_empty() {
      if cut.breaks_steady_movement(body, frames, exchanges) { return :doubtful }
      return if cut.tells(body, frames, exchanges) { :shown } else { :blind }
    }

    @meets_a_mistake = true
    if fates.has(:confirms) {
      beyond = if cut.direction is :earlier { cut.at } else { frames.size - cut.at }
      return if lopsided_ratio * beyond < @length() { :barely_shown } else { :shown }
    }

    back = last_return(fates, cut.direction) else return :doubtful
    piece = swap_span.extend_from(body, frames, back.entry, exchanges).swap
    cut = Cut.of(piece, cut.direction)
    @pieces.push(piece)
    @confirming += back.confirming
  }
}

fn Run.length(self) -> Int { @pieces.sum(piece => piece.end - piece.start) }

fn Run.has_clear_lead(self, body: Skeleton, frames: [Frame]) -> Bool {
  links = body.links_touching(swap.labels_of(@pieces[0].exchanges))
  @pieces.sum(piece => piece.reduction(links, frames) - lead.largest_slim(body, frames, piece)) > 0
    and not @pieces.any(piece => stray.gives_lead(body, frames, piece))
}

// Where the last of the markers is back, if they all come back.
fn last_return(fates: [Fate], direction: Direction) -> Return? {
  if fates.has(:unknown) { return none }
  fates
    .filter_map(fate => if fate is :returns(back) { back } else { none })
    .max_by(back => back.entry.at * direction.step)
}

// The fates of the swap's markers that are handed over at the cut, up to one that confirms it.
fn fates_at(body: Skeleton, frames: [Frame], cut: Cut, exchanges: [Exchange]) -> List<Fate> {
  var fates = List<Fate>()
  for label in swap.labels_of(exchanges) {
    wanted = swap.destination_of(exchanges, label)
    fate = fate_of(body, frames, cut, label, wanted) else continue
    fates.push(fate)
    if fate is :confirms { break }
  }

  fates
}

// Follows the marker that has the label `own` inside the cut, and that the swap would give
// `wanted`.
fn fate_of(body: Skeleton, frames: [Frame], cut: Cut, own: Size, wanted: Size) -> Fate? {
  // While it's hidden, its label may be taken at any cut up to that label's next sighting.
  next = movement.nearest(frames, own, cut.outer_frame(), cut.direction)
  last = next.map(seen => Cut.past(seen.at - cut.direction.step, cut.direction)) else cut
  var worn = next_label(body, frames, own, cut, (last.at - cut.at).abs() + 1) else {
    return if handover.happens_at(body, frames, [own], last) { :unknown } else { none }
  }

  var confirming = 0
  for _ in 0..max_handovers {
    if worn.label == own { return :returns(Return { entry: worn.entry, confirming }) }
    (onward, away) = (worn.entry.reversed().further(), (worn.entry.at - cut.at).abs())
    then = next_label(body, frames, worn.label, onward, handover.reach - away) else {
      return if worn.label == wanted or confirming > 0 { :confirms } else { :unknown }
    }

    if worn.label == wanted { confirming += (then.entry.at - worn.entry.at).abs() }
    worn = then
  }

  if confirming > 0 { :confirms } else { :unknown }
}

// The marker's next handover, at `from` or at one of the cuts after it. It looks at `limit` in all.
fn next_label(body: Skeleton, frames: [Frame], label: Size, from: Cut, limit: Int) -> Worn? {
  var cut = from
  for _ in 0..limit {
    if not 0 < cut.at < frames.size { break }
    if (cut == from or may_hand_over(body, frames, label, cut))
        and handover.partner(body, frames, label, cut) is some(outer) {
      seen = try movement.nearest(frames, outer, cut.outer_frame(), cut.direction)
      return Worn { label: outer, entry: Cut.past(seen.at, cut.direction.reversed()) }
    }

    cut = cut.further()
  }

  none
}

// This rules out the middle of a gap, and plain movement, for much less than a search costs.
fn may_hand_over(body: Skeleton, frames: [Frame], label: Size, cut: Cut) -> Bool {
  match frames[cut.at - 1..cut.at + 1].count(frame => frame[label] is not none) {
    0 => false
    1 => true
    else => not cut.is_steady(body, frames, label, label)
  }
}
