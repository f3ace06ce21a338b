// Estimates where a hidden marker was. Continuity gives a first guess, which is then moved to the
// right distance from the markers that it's calibrated against.
import ./capture { Frame, Link }
import ./geometry { Coordinate, Millimeters, Point }
import ./movement
import ./skeleton { Skeleton }

// An estimate reads this many frames on each side of its gap: one for where the marker was, and one
// more for its speed there. So a swap in those frames changes the fill too.
pub const margin = 2

// A distance that holds changes by at most the tolerance over this, from one frame to the next. The
// whole tolerance allows for how far skin moves in a take, and it moves far less in one frame.
const steady_distance_divisor = 4

const max_rounds = 16

type Vector = [F64; 3]  // in micrometers

// A neighbor to go by, and its distance just before and just after the gap. Skin moves, so those
// differ a little from the calibration, and a fill that ignored that would jump at both ends.
data Anchor { label: Size, before: F64, after: F64 }

// Returns the label's position in each frame between `before` and `after`, where it was seen.
pub fn path(
  body: Skeleton,
  frames: [Frame],
  label: Size,
  before: Size,
  after: Size,
) -> List<Point> {
  claim result.size == after - before - 1

  from = to_vector(frames[before][label] else panic("the marker was seen before its gap"))
  to = to_vector(frames[after][label] else panic("the marker was seen after its gap"))
  span = F64(after - before)
  straight = minus(to, from)
  leaving = outer_position(body, frames, label, before, after).map(p => times(minus(from, p), span))
    else straight
  arriving = outer_position(body, frames, label, after, before).map(p => times(minus(p, to), span))
    else straight
  anchors = body.links_from(label).filter_map(link => anchor(body, frames, link, before, after))

  List.filled_by(after - before - 1, step => {
    share = F64(step + 1) / span
    guess = hermite(from, leaving, to, arriving, share)

    // The guess is good near the gap's ends, where many rounds would only add the neighbors' noise.
    rounds = min(min(step + 1, after - before - 1 - step), max_rounds)

    // A curve can leave the capture volume, but the straight line can't.
    to_point(settle(guess, anchors, frames[before + 1 + step], share, rounds))
      else to_point(plus(from, times(straight, share)))
      else panic("the volume holds every point between two of its own")
  })
}

// Where the marker was one frame further out than the gap's `near` end, which gives its speed
// there. Returns none if that step may be a glitch, which the curve would keep up across the gap. A
// real movement either heads roughly for the `far` end, or keeps the marker's distances.
fn outer_position(body: Skeleton, frames: [Frame], label: Size, near: Size, far: Size) -> Vector? {
  outside = try frames.get(near + (near - far).sign())
  (p, q, r) = (try outside[label], try frames[near][label], try frames[far][label])
  turn = geometry.acceleration(p, q, r, to_r: (far - near).abs())
  if turn > body.tolerance and not keeps_distances(body, label, outside, frames[near]) {
    return none
  }

  to_vector(p)
}

// Whether most of the distances that can be measured in both frames hardly change between them.
fn keeps_distances(body: Skeleton, label: Size, one: [Point?], other: [Point?]) -> Bool {
  changes = body.links_from(label)
    .filter_map(link => (try link.measure(one) - try link.measure(other)).abs())
  2 * changes.count(change => change <= body.tolerance / steady_distance_divisor) > changes.size
}

// A neighbor is trusted only if it's seen at both ends of the gap, keeps its calibrated distance
// there, and doesn't jump in between. Any other may be a reflection, or be falling off.
fn anchor(body: Skeleton, frames: [Frame], link: Link, before: Size, after: Size) -> Anchor? {
  (first, last) = (try link.measure(frames[before]), try link.measure(frames[after]))
  lengths = [link.length.units, first, last]
  if lengths.any(one => lengths.any(other => one - other > body.tolerance)) { return none }
  if movement.largest_miss(frames[before..after + 1], link.b) > 2 * body.tolerance { return none }

  Anchor { label: link.b, before: F64(first), after: F64(last) }
}

// Each round moves the guess to the right distance from each neighbor in turn. `share` is how far
// through the gap the frame is.
fn settle(guess: Vector, anchors: [Anchor], frame: [Point?], share: F64, rounds: Int) -> Vector {
  var settled = guess
  for _ in 0..rounds {
    for neighbor in anchors {
      center = to_vector(frame[neighbor.label] else continue)
      offset = minus(settled, center)
      length = offset.sum(part => part * part).sqrt()
      wanted = neighbor.before + (neighbor.after - neighbor.before) * share
      if length > 0.0 { settled = plus(center, times(offset, wanted / length)) }
    }
  }

  settled
}

// The cubic curve that leaves `from` and arrives at `to` with the given velocities, as `t` goes
// from 0 to 1.
fn hermite(from: Vector, leaving: Vector, to: Vector, arriving: Vector, t: F64) -> Vector {
  ends = plus(from, times(minus(to, from), t * t * (3.0 - 2.0 * t)))
  plus(ends, times(minus(times(leaving, 1.0 - t), times(arriving, t)), t * (1.0 - t)))
}

fn to_vector(point: Point) -> Vector {
  [F64(point[0].units), F64(point[1].units), F64(point[2].units)]
}

fn to_point(v: Vector) -> Point? {
  [try to_coordinate(v[0]), try to_coordinate(v[1]), try to_coordinate(v[2])]
}

fn to_coordinate(micrometers: F64) -> Coordinate? {
  Coordinate.of(Millimeters.units(try micrometers.round().to_int()))
}

fn plus(u: Vector, v: Vector) -> Vector { [u[0] + v[0], u[1] + v[1], u[2] + v[2]] }
fn minus(u: Vector, v: Vector) -> Vector { [u[0] - v[0], u[1] - v[1], u[2] - v[2]] }
fn times(v: Vector, factor: F64) -> Vector { [v[0] * factor, v[1] * factor, v[2] * factor] }
