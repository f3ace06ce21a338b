// Measures how steadily a marker moves, including across the frames in which it's hidden.
import ./capture { Frame }
import ./geometry { Point }

// Movement says nothing about a marker that's been hidden for more frames than this.
pub const longest_gap = 30

// A way through the take. Adding `step` to a frame's number gives the next one that way.
pub table Direction | step: Int {
  earlier           | -1
  later             | 1
}

pub fn Direction.reversed(self) -> Direction {
  if self is :earlier { :later } else { :earlier }
}

pub data Sighting { at: Int, point: Point }

// Two sightings that are `span` frames apart, taken to be of one marker. `miss` is how far one is
// from where the movement around the other would have put it, in micrometers.
pub data Join { miss: Int, span: Int }

pub fn Join.is_steady(self, tolerance: Int) -> Bool { @miss <= tolerance }

// A marker can change course while it's hidden, so a join across a gap may be neither steady nor a
// jump.
pub fn Join.is_jump(self, tolerance: Int) -> Bool { @miss > tolerance * @span }

// Joins the last sighting of `earlier` before the frame `cut` to the first of `later` from there
// on. Returns none if there are no such sightings, or they're too far apart in time.
pub fn join(frames: [Frame], cut: Int, earlier: Size, later: Size) -> Join? {
  last = try nearest(frames, earlier, cut - 1, :earlier)
  first = try nearest(frames, later, cut, :later)
  span = first.at - last.at
  if span - 1 > longest_gap { return none }

  // The speed on either side may be another jump's, so the smallest of three misses counts: that
  // of standing still, of carrying on from before, and of going back from after.
  var miss = geometry.distance(last.point, first.point)
  (behind, ahead) =
    (nearest(frames, earlier, last.at - 1, :earlier), nearest(frames, later, first.at + 1, :later))
  if behind is some(before) { miss = min(miss, span * acceleration(before, last, first)) }
  if ahead is some(after) { miss = min(miss, span * acceleration(last, first, after)) }

  // Across a gap, it may also have turned evenly from the one speed to the other.
  if span > 1 and behind is some(before) and ahead is some(after) {
    miss = min(miss, span * unevenness(before, last, first, after))
  }

  Join { miss, span }
}

// How far the speed from `q` to `r` is from the mean of those before and after, in micrometers a
// frame.
fn unevenness(p: Sighting, q: Sighting, r: Sighting, s: Sighting) -> Int {
  [0, 1, 2]
    .sum(axis => (q.speed_to(r, axis) - (p.speed_to(q, axis) + r.speed_to(s, axis)) / 2).pow(2))
    .isqrt()
}

fn Sighting.speed_to(self, later: Sighting, axis: Size) -> Int {
  @offset_to(later, axis) / (later.at - @at)
}

// How far a join is outside the tolerance, which is negative if the movement is steady. It counts
// for less across a gap. One that can't be measured scores 0, so emptying a label isn't as good as
// carrying on its movement.
pub fn misfit(joined: Join?, tolerance: Int) -> Int {
  if joined is some(it) { (it.miss - tolerance) / (it.span * it.span) } else { 0 }
}

// Of the markers that are next seen beyond the frame `from`, the label of the one that best carries
// on this label's movement, if any does so steadily.
pub fn best_match(
  frames: [Frame],
  label: Size,
  from: Int,
  direction: Direction,
  tolerance: Int,
) -> Size? {
  ours = try heading(frames, label, from, direction.reversed())
  beyond = from + direction.step
  var best: Size? = none, least = 0
  for other in 0..frames[0].size {
    theirs = heading(frames, other, beyond, direction) else continue
    if not ours.may_reach(theirs.seen, tolerance) and not theirs.may_reach(ours.seen, tolerance) {
      continue
    }

    (earlier, later) = if direction is :later { (label, other) } else { (other, label) }
    here = misfit(join(frames, max(from, beyond), earlier, later), tolerance)
    if here >= least { continue }

    // A sighting in between may be of the same marker, and then it changed labels at another cut.
    cuts = [min(ours.seen.at, theirs.seen.at) + 1, max(ours.seen.at, theirs.seen.at)]
    if cuts.all(cut => here <= misfit(join(frames, cut, earlier, later), tolerance)) {
      best = other
      least = here
    }
  }

  best
}

// A marker's nearest sighting, and the next one beyond that.
data Heading { seen: Sighting, further: Sighting }

fn heading(frames: [Frame], label: Size, from: Int, direction: Direction) -> Heading? {
  seen = try nearest(frames, label, from, direction)
  Heading { seen, further: nearest(frames, label, seen.at + direction.step, direction) else seen }
}

// Whether standing still or carrying on would bring it within the tolerance of the target on each
// axis. This rules out nearly every marker, for a fraction of what `join` costs.
fn Heading.may_reach(self, target: Sighting, tolerance: Int) -> Bool {
  (span, last_span) = (target.at - @seen.at, @seen.at - @further.at)
  [0, 1, 2].all(axis => @seen.offset_to(target, axis).abs() <= tolerance)
    or (last_span != 0 and [0, 1, 2].all(axis => {
      miss = @seen.offset_to(target, axis) * last_span - @further.offset_to(@seen, axis) * span
      miss.abs() <= tolerance * last_span.abs()
    }))
}

fn Sighting.offset_to(self, other: Sighting, axis: Size) -> Int {
  other.point[axis].units - @point[axis].units
}

// The furthest that one of the marker's sightings is from where the two before it, or the two after
// it, were heading. It's in micrometers, so hidden frames don't make a jump look any smaller.
pub fn largest_miss(frames: [Frame], label: Size) -> Int {
  var sightings = List<Sighting>(), largest = 0
  for at, frame in frames {
    sightings.push(Sighting { at, point: frame[label] else continue })
  }

  for i in 2..sightings.size {
    (p, q, r) = (sightings[i - 2], sightings[i - 1], sightings[i])
    largest = max(largest, max(q.at - p.at, r.at - q.at) * acceleration(p, q, r))
  }

  largest
}

// The label's first sighting from the frame `from` on, as far as movement is followed.
pub fn nearest(frames: [Frame], label: Size, from: Int, direction: Direction) -> Sighting? {
  for hidden in 0..=longest_gap {
    at = from + hidden * direction.step
    frame = try frames.get(at)
    if frame[label] is some(point) { return Sighting { at, point } }
  }

  none
}

fn acceleration(p: Sighting, q: Sighting, r: Sighting) -> Int {
  geometry.acceleration(p.point, q.point, r.point, q.at - p.at, r.at - q.at)
}
