import random
import ./capture { Link }
import ./dancers { elbow, pinky, second, thumb, wrist }
import ./markers { hide }

// The fills for one marker with no calibrated distances.
fn fills_for(track: [Point?], max_gap: Size) -> List<Fill> {
  find_fills(Skeleton(1, [], 20), track.map<Frame>(entry => [entry]), max_gap)
}

fn at(x: geometry.Coordinate) -> Point { [x, 0, 0] }

test "steady movement is carried across a gap" {
  expect fills_for([at(0), at(10), none, none, at(40), at(50)], 2)
    == [Fill { label: 0, start: 2, points: [at(20), at(30)] }]
}

test "a long gap stays empty, and so do the ends of the take" {
  expect fills_for([none, at(0), none, none, none, at(40), none], 2).is_empty()
  expect fills_for([at(0), none, at(20)], 0).is_empty()
}

test "a curve that would leave the capture volume is filled straight" {
  expect fills_for([at(99_000), at(100_000), none, at(100_000), at(99_000)], 1)[0].points
    == [at(100_000)]
}

type ShortLimit = Size where it <= 4

test "just the short gaps are filled, wherever the marker goes" (
  track: List<Point?>,
  max_gap: ShortLimit,
) {
  var wanted = List<(Int, Int)>()
  for start in 1..track.size {
    for end in start + 1..min(start + max_gap + 1, track.size) {
      is_bounded = track[start - 1] is not none and track[end] is not none
      if is_bounded and track[start..end].all(entry => entry is none) { wanted.push((start, end)) }
    }
  }

  expect fills_for(track, max_gap).map(fill => (Int(fill.start), fill.end())) == wanted
}

// Hides a wrist for `size` frames, and returns how far its fill strays, in whole millimeters.
fn worst_error(truth: [Frame], links: [Link], size: Size, disturb: fn(edit List<Frame>)) -> Int {
  var frames = copy truth
  hide(edit frames, wrist, 50, 50 + size)
  disturb(edit frames)

  var worst = 0
  fills = find_fills(Skeleton(dancers.label_count, links, 20), frames, size)
  filled = fills.first_where(it => it.label == wrist) else panic("its gap is short")
  for step, point in filled.points {
    worst = max(worst, geometry.distance(point, truth[50 + step][wrist] else panic("it was seen")))
  }

  worst / 1_000
}

test "a dancer's wrist is filled within a few millimeters" {
  dance = dancers.dance(each(0..10), 120)
  expect worst_error(dance.frames, dance.links, 10, _ => {}) < 5
}

test "the calibrated distances hold a fill in place where continuity alone drifts" {
  dance = dancers.dance(each(0..10), 120)
  with_links = worst_error(dance.frames, dance.links, 40, _ => {})
  expect with_links < 10 and with_links < worst_error(dance.frames, [], 40, _ => {})
}

test "a neighbor that jumps away during the gap doesn't drag the fill with it" {
  dance = dancers.dance(each(0..10), 120)
  expect worst_error(dance.frames, dance.links, 10, frames => frames[55].swap(elbow, second)) < 5
}

test "nor does a neighbor that's hidden on either side of its jump" {
  dance = dancers.dance(each(0..10), 120)
  (before, after) = (each(0..3), each(0..3))
  error = worst_error(dance.frames, dance.links, 10, frames => {
    stray = frames[55][second]
    hide(edit frames, elbow, 55 - before, 56 + after)
    frames[55][elbow] = stray
  })

  expect error < 5
}

// Hides the label in up to three stretches in or around the wrist's gap.
fn hide_at_times(edit frames: List<Frame>, label: Size, edit rng: random.Rng) {
  for _ in 0..rng.below(4) {
    start = rng.between(35, 65)
    hide(edit frames, label, start, start + rng.between(1, 30))
  }
}

fn shifted(point: Point?, axis: Size, micrometers: Int) -> Point {
  var moved = copy point else panic("the dancers are seen")
  moved[axis] += geometry.Millimeters.units(micrometers)
  moved
}

test "a fill stays close, wherever a neighbor strays for a moment and whenever it's hidden" {
  var rng = random.new(each(0..500))
  dance = dancers.dance(rng.below(1_000), 120)
  neighbor = rng.choice([elbow, thumb, pinky]) else panic("there are three")
  (first, axis) = (rng.between(48, 61), rng.below(3))
  offset = rng.between(50, if rng.chance(0.5) { 150 } else { 2_000 }) * 1_000
  error = worst_error(dance.frames, dance.links, 10, frames => {
    hide_at_times(edit frames, neighbor, edit rng)
    for at in first..first + rng.between(1, 3) {
      frames[at][neighbor] = shifted(dance.frames[at][neighbor], axis, offset)
    }
  })

  unaided = worst_error(dance.frames, dance.links, 10, frames => {
    hide(edit frames, neighbor, 0, frames.size)
  })

  expect error < 5 or error == unaided
}

// A marker that has only just come off still fits its distance, so it can pull a little.
test "a fill stays within the tolerance, whenever a neighbor falls off and whenever it's hidden" {
  var rng = random.new(each(0..500))
  dance = dancers.dance(rng.below(1_000), 120)
  neighbor = rng.choice([elbow, thumb, pinky]) else panic("there are three")
  start = rng.between(20, 60)
  error = worst_error(dance.frames, dance.links, 10, frames => {
    for at in start..frames.size {
      frames[at][neighbor] = shifted(frames[at][neighbor], 2, -340 * (at - start).pow(2))
    }

    hide_at_times(edit frames, neighbor, edit rng)
  })

  expect error < 20
}

test "a neighbor that's hidden for a moment still holds a long fill in place" {
  dance = dancers.dance(each(0..10), 120)
  error = worst_error(dance.frames, dance.links, 40, frames => {
    for label in [elbow, thumb, pinky] { frames[51][label] = none }
  })

  expect error < 10
}

test "a glitch just before a gap doesn't fling its fill" {
  var track = List<Point?>.filled(14, at(0))
  track[0] = at(200)
  for edit entry in track[2..12] { entry = none }
  expect fills_for(track, 10)[0].points.all(point => point == at(0))
}

// Without any speed to go by on one side, a fill is a little less close than it would be.
test "a fill stays close, wherever its marker was misplaced two frames from the gap" {
  var rng = random.new(each(0..300))
  dance = dancers.dance(rng.below(1_000), 120)
  (frame, axis) = (if rng.chance(0.5) { 48 } else { 61 }, rng.below(3))
  offset = rng.between(60, 2_000) * if rng.chance(0.5) { 1_000 } else { -1_000 }
  links = dance.links.filter(_ => rng.chance(0.7))
  error = worst_error(dance.frames, links, 10, frames => {
    if edit frames[frame][wrist] is some(seen) { seen[axis] += geometry.Millimeters.units(offset) }
  })

  expect error < 15
}

test "a fast turn isn't taken for a glitch, if the marker keeps its distances" {
  // At 30 frames a second.
  dance = dancers.dance(each(0..10), 480)
  frames = List.filled_by(120, frame => dance.frames[4 * frame])
  expect worst_error(frames, dance.links, 10, _ => {}) < 15
}
