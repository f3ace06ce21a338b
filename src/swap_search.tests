// Each test makes a take with right labels, mixes some of them up, and looks at what the search
// makes of that. src/scenes/ has fixed examples that go through the server.
import random
import ./dancers { Shape, biceps, counterparts, elbow, pinky, right, second, thumb, wrist }
import ./geometry { Point }
import ./markers { hide, mm, point, swap_of, whole_bodies }

// Returns the swaps that are found, and the frames that they leave.
fn search(recorded: Capture, tangles: [Swap]) -> (List<FoundSwap>, List<Frame>) {
  var frames = copy recorded.frames
  for tangle in tangles { tangle.apply(edit frames) }
  body = Skeleton(frames[0].size, recorded.links, 20)
  found = find_swaps(body, Capture { ..recorded, frames })
  (found.swaps, found.frames)
}

// Expects to get the dance back, by one swap for each tangle.
fn expect_untangled(dance: Capture, tangles: [Swap]) {
  (found, frames) = search(dance, tangles)
  expect found.map(it => (it.swap.start, it.swap.end)) == tangles.map(it => (it.start, it.end))
  expect frames == dance.frames
}

// ## Plain swaps and borrowed labels

test "a clean take needs no swaps" { expect_untangled(dancers.dance(each(0..5), 240), []) }

test "a swap is found to the frame, wherever it is in the take" {
  (start, end) = each((100, 170), (0, 30), (200, 240), (0, 240), (120, 121))
  expect_untangled(dancers.dance(each(0..3), 240), [swap_of(start, end, counterparts(wrist))])
}

test "a whole hand is given back by one swap" {
  hands = [wrist, thumb, pinky].map(label => (label, second + right + label))
  expect_untangled(dancers.dance(each(0..5), 240), [swap_of(120, 200, hands)])
}

test "two swaps of the same labels leave the frames between them alone" {
  pairs = [(elbow, second + right + elbow)]
  expect_untangled(dancers.dance(each(0..5), 240), [
    swap_of(100, 118, pairs),
    swap_of(121, 140, pairs),
  ])
}

test "a swap that begins while both markers are hidden is found" {
  var dance = dancers.dance(each(0..5), 240)
  for label in [wrist, second + wrist] { hide(edit dance.frames, label, 100, 130) }
  expect search(dance, [swap_of(110, 200, counterparts(wrist))]).1 == dance.frames
}

test "each time that a marker borrows a hidden one's label, one swap gives it all back" {
  var rng = random.new(each(0..200)), dance = dancers.dance(rng.below(1_000), 120)
  link = rng.choice(dance.links) else panic("the dancers are calibrated")
  (borrower, owner) = if rng.chance(0.5) { (link.a, link.b) } else { (link.b, link.a) }

  // It happens up to three times, close together, and often for just a frame or two.
  var tangles = List<Swap>(), start = rng.below(30)
  for _ in 0..rng.between(1, 3) {
    end = start + rng.between(1, if rng.chance(0.5) { 3 } else { 25 })
    tangles.push(swap_of(start, end, [(borrower, owner)]))

    // The owner may be hidden for longer than its label is borrowed.
    (before, after) = (rng.below(2) * rng.below(40), rng.below(2) * rng.below(40))
    hide(edit dance.frames, owner, start - before, end + after)
    start = end + rng.between(1, 5)
  }

  expect_untangled(dance, tangles)
}

// ## Several mistakes at once

test "one scrambled frame doesn't hide a swap that comes soon after it" {
  var dance = dancers.dance(each(0..5), 60)
  for edit entry in dance.frames[10] { entry = [0, 0, 0] }
  expect_untangled(dance, [swap_of(25, 35, counterparts(wrist))])
}

test "two mistakes on one arm aren't mended by trading it for its mirror image" {
  var dance = dancers.dance(346, 240)
  hide(edit dance.frames, each(0..second), 18, 32)
  hide(edit dance.frames, each(0..second), 20, 27)
  tangles = [
    swap_of(23, 34, [(biceps, second + right + elbow)]),
    swap_of(23, 62, [(wrist, second + right + thumb)]),
  ]

  expect search(dance, tangles).1 == dance.frames
}

test "nearly every entry of a badly tangled dance gets its label back" {
  var tangled_count = 0, wrong_count = 0
  for seed in 0..40 {
    var rng = random.new(seed), dance = dancers.dance(seed, 240), tangles = List<Swap>()
    for _ in 0..20 {
      (start, label) = (rng.below(220), rng.below(dancers.label_count))
      hide(edit dance.frames, label, start, start + rng.below(20))
    }

    for _ in 0..6 {
      start = rng.below(180)
      tangles.push(swap_of(start, start + 1 + rng.below(60), [
        (rng.below(second), second + rng.below(second)),
      ]))
    }

    tangled_count += tangles.sum(tangle => 2 * (tangle.end - tangle.start))
    for at, frame in search(dance, tangles).1 {
      for label, entry in frame {
        if entry != dance.frames[at][label] { wrong_count += 1 }
      }
    }
  }

  expect wrong_count * 1_000 < tangled_count
}

// ## Where a swap begins and ends

// Two wrists, which are labels 1 and 3, start 30 mm apart. Each is as far from the other's elbow as
// from its own until frame 10, when they move apart.
fn parting_wrists() -> Capture {
  Capture {
    links: [Link { a: 0, b: 1, length: 250 }, Link { a: 2, b: 3, length: 250 }],
    frames: List.filled_by(20, at => {
      x = 10 * max(at - 10, 0)
      [point(-250 - x, 0), point(-x, 15), point(250 + x, 0), point(x, -15)]
    }),
  }
}

test "continuity finds where a swap began when the distances can't tell" {
  expect_untangled(parting_wrists(), [swap_of(each(3..8), 20, [(1, 3)])])
}

test "smooth movement isn't broken for one frame's better distances" {
  // The elbows dip in frame 5, so that each is nearer its calibration from the other's wrist.
  var recorded = parting_wrists()
  recorded.frames[5][0] = point(-200, -165)
  recorded.frames[5][2] = point(200, 165)
  expect swap_of(5, 6, [(1, 3)]).reduction(recorded.links, recorded.frames) > 0
  expect search(recorded, []).0.is_empty()
}

test "a label that's handed over without a jump is given back once no bend explains it" {
  // One wrist comes into sight just where the other goes out of it, and takes its label.
  var recorded = Capture {
    links: parting_wrists().links,
    frames: List.filled_by(40, at => {
      x = 5 * (at - 10).abs()
      [point(-250 - x, 0), point(-x, 0), point(250 + x, 0), point(x, 0)]
    }),
  }

  hide(edit recorded.frames, 3, 0, 11)
  hide(edit recorded.frames, 1, 11, 40)
  expect_untangled(recorded, [swap_of(11, 40, [(1, 3)])])
}

// ## Bends

const inner = 1
const outer = 2

// An elbow and two markers on its wrist. A bend of 30 mm takes the outer one as far from the elbow
// as the inner one is.
fn forearm(bend: F64) -> List<Shape> {
  [[[0.0, 0.0, 0.0], [76.0, 0.0, 238.0], [0.0, 0.0, 220.0 + bend]]]
}

// Three markers on someone else.
const passerby: Shape = [[0.0, 0.0, 0.0], [0.0, 30.0, 400.0], [300.0, 0.0, 0.0]]

// The wrist bends out of the tolerance and back around the frame `middle`, quickly or slowly.
fn bending_forearm(edit rng: random.Rng, middle: Int) -> Capture {
  (width, depth) = (F64(rng.between(3, 30)), F64(rng.between(22, 60)))
  dancers.sway(edit rng, 240, forearm(0.0), at => {
    forearm(depth * (-(F64(at - middle) / width).powi(2)).exp())
  })
}

test "a marker that moves steadily keeps its label, however long it bends and whatever is hidden" {
  var rng = random.new(each(0..200))
  middle = rng.between(40, 200)
  var recorded = bending_forearm(edit rng, middle)
  reach = if rng.chance(0.5) { 15 } else { 240 }
  hide(edit recorded.frames, inner, middle - rng.below(reach), middle + 1 + rng.below(reach))
  for _ in 0..rng.below(10) {
    start = rng.below(240)
    hide(edit recorded.frames, rng.below(3), start, start + rng.between(1, 5))
  }

  expect_untangled(recorded, [])
}

// Two forearms. On the first, the inner marker is hidden, and from frame 100 the outer one slides
// to where the inner one would fit, and stays there.
fn slipped_forearm(frame_count: Size) -> Capture {
  var rng = random.new(0)
  var recorded = dancers.sway(edit rng, frame_count, forearm(0.0) + forearm(0.0), at => {
    forearm(F64((at - 100).clamp(0, 30))) + forearm(0.0)
  })

  hide(edit recorded.frames, inner, 0, frame_count)
  recorded
}

test "a label that's borrowed in the middle of a bend is still given back" {
  var recorded = slipped_forearm(240)
  hide(edit recorded.frames, 0, 200, 220)
  expect_untangled(recorded, [swap_of(200, 220, [(0, 3)])])
}

// A forearm, and a finger that moves with the outer marker.
fn hand(bend: F64) -> Shape { forearm(bend)[0] + [[0.0, 90.0, 220.0 + bend / 2.0]] }

// Under a hidden marker's label, the bent one would no longer be measured against its neighbor, and
// that would take the neighbor's whole error off the disagreement.
test "a marker isn't given a hidden one's label to cover up its neighbor's mistake" {
  var rng = random.new(each(0..300))
  (finger, stranger) = (3, rng.between(4, 6))
  (width, depth) = (F64(rng.between(10, 60)), F64(rng.between(22, 40)))
  var recorded = dancers.sway(edit rng, 240, [hand(0.0), passerby], at => {
    [hand(depth * (-(F64(at - 120) / width).powi(2)).exp()), passerby]
  })

  // The finger is calibrated against the outer marker, and perhaps the elbow.
  anchors: List<Size> = if rng.chance(0.5) { [outer] } else { [outer, 0] }
  recorded.links.retain(link => link.a != finger or anchors.has(link.b))
  hide(edit recorded.frames, inner, rng.below(100), 240 - rng.below(80))
  start = rng.between(100, 140)
  expect_untangled(recorded, [swap_of(start, start + rng.between(1, 40), [(finger, stranger)])])
}

// ## Long bends are searched in time

// Puts a marker 40 mm out of place for one frame.
fn glitch(edit recorded: Capture, at: Size, label: Size) {
  if edit recorded.frames[at][label] is some(seen) { seen[1] += 40 }
}

// This would run out of time if the bend were searched again in each of its frames.
test "a marker keeps its label through a bend that lasts for minutes" {
  expect_untangled(slipped_forearm(20_000), [])
}

test "a long bend isn't searched again each time that a neighbor glitches" {
  var recorded = slipped_forearm(40_000)
  for at in 0..recorded.frames.size by 20 { glitch(edit recorded, at, 0) }
  expect_untangled(recorded, [])
}

// Any of these would run out of time if it led to a search of the whole bend again.
test "whatever keeps happening to a neighbor, a long bend is searched in time" {
  var rng = random.new(each(0..6)), recorded = slipped_forearm(20_000)
  var at = 200
  while at < 19_900 {
    match rng.below(4) {
      0 => hide(edit recorded.frames, 0, at, at + rng.between(1, 5))
      1 => for step in 0..rng.between(2, 5) { glitch(edit recorded, at + step, 0) }
      else => glitch(edit recorded, at, 0)
    }

    at += rng.between(6, 20)
  }

  expect_untangled(recorded, [])
}

// Its sides bend in turn. One's bend fits the mirror image a little better, and the other's worse.
test "a wrist that fits as well either way round isn't searched again at each bend" {
  period = each(10, 50)
  frames = List<Frame>.filled_by(40_000, at => {
    bend = max(21 - 7 * (at % period - 4).abs(), 0)
    (inner_bend, outer_bend) = if at / period % 2 == 0 { (bend, 0) } else { (0, bend) }
    [point(0, 0), point(-70, 240 + inner_bend), point(70, 240 + outer_bend)]
  })

  links = [Link { a: 0, b: inner, length: 249 }, Link { a: 0, b: outer, length: 251 }]
  expect_untangled(Capture { links, frames }, [])
}

// ## Heads, which fit either way round

// The front may be a little wider than the back.
fn headband(width: F64, depth: F64, taper: F64) -> Shape {
  [[-taper, 0.0, 0.0], [width + taper, 0.0, 0.0], [0.0, depth, 0.0], [width, depth, 0.0]]
}

// Two headbands that are square or oblong. They may have been calibrated with a slight taper the
// other way, so that their distances are best when they're turned around.
fn two_heads(edit rng: random.Rng, frame_count: Size) -> Capture {
  (depth, taper) = (if rng.chance(0.3) { 90.0 } else { 120.0 }, F64(rng.below(3)))
  worn = [headband(90.0, depth, taper), headband(120.0, depth + 30.0, taper)]
  calibrated = [headband(90.0, depth, -taper), headband(120.0, depth + 30.0, -taper)]
  dancers.sway(edit rng, frame_count, calibrated, _ => worn)
}

test "of the labelings that fit a head, the one that carries on its movement is proposed" {
  var rng = random.new(each(0..200)), heads = two_heads(edit rng, 120)
  (start, end) = (rng.between(10, 50), rng.between(51, 110))

  // One end of the swap is enough, and it may be next to frames in which nothing was seen.
  for label in 0..8 { hide(edit heads.frames, label, start - rng.below(6), start) }
  (first, after_last) = each((start, end), (0, end), (start, 120))
  expect_untangled(heads, [swap_of(first, after_last, whole_bodies(4))])
}

test "a slightly better fit doesn't turn a head around, however long it adds up" {
  var rng = random.new(each(0..10))
  expect_untangled(two_heads(edit rng, 5_000), [swap_of(10, 4_990, whole_bodies(4))])
}

test "two swapped markers on a head are swapped back, and not their mirror images" {
  var rng = random.new(each(0..20))
  pair = each((0, 1), (2, 3), (0, 2), (1, 3))
  expect_untangled(two_heads(edit rng, 60), [swap_of(20, 40, [pair])])
}

// ## Whole bodies

// Two bodies with `size` markers each, of which the second is a fifth larger. A marker is
// calibrated against the three before it.
fn two_bodies(edit rng: random.Rng, size: Size) -> Capture {
  shape = List.filled_by(size, i => [150.0 * F64(i).cos(), 150.0 * F64(i).sin(), 40.0 * F64(i)])
  shapes: List<Shape> = [shape, shape.map(p => [1.2 * p[0], 1.2 * p[1], 1.2 * p[2]])]
  var recorded = dancers.sway(edit rng, 60, shapes, _ => shapes)
  recorded.links.retain(link => link.a - link.b <= 3)
  recorded
}

test "any part of two bodies that's traded is given back, if the movement shows one end" {
  var rng = random.new(each(0..40))
  size = if rng.chance(0.2) { 64 } else { rng.between(9, 64) }
  count = if rng.chance(0.5) { size } else { rng.between(1, size) }
  var recorded = two_bodies(edit rng, size)
  for _ in 0..rng.below(10) {
    start = rng.below(60)
    hide(edit recorded.frames, rng.below(2 * size), start, start + rng.between(1, 8))
  }

  (start, end) = each((20, 40), (20, 60), (0, 40))
  traded = swap_of(start, end, whole_bodies(size)[..count])
  expect search(recorded, [traded]).1 == recorded.frames
}

// The markers of two bodies that glide along at their own speeds, with no noise. Each is calibrated
// against the next, and perhaps the two after that.
fn gliding_bodies(edit rng: random.Rng, size: Size) -> Capture {
  (speeds, reach) = ([rng.between(-9, 9), rng.between(-9, 9)], rng.between(1, 3))
  frames = List<Frame>.filled_by(140, at => List.filled_by(2 * size, label => {
    (body, marker) = (label / size, label % size)
    point((100 + 50 * body) * marker + speeds[body] * at, 2_000 * body + at)
  }))

  var links = List<Link>()
  for a in 0..2 * size {
    for b in max(a - reach, a - a % size)..a {
      links.push(Link { a, b, length: mm((100 + 50 * (a / size)) * (a - b)) })
    }
  }

  Capture { links, frames }
}

// Hides all the markers, one body's, a half of them or just a few, for up to `longest` frames that
// begin, end or lie around the frame `cut`.
fn hide_around(edit recorded: Capture, cut: Int, longest: Int, edit rng: random.Rng) {
  length = if rng.chance(0.3) { longest } else { rng.between(1, longest) }
  first = cut - (rng.choice([0, length, rng.below(length)]) else panic("there are three"))
  (count, kind) = (recorded.frames[0].size, rng.below(4))
  for label in 0..count {
    is_hidden = [true, label < count / 2, rng.chance(0.5), rng.chance(0.1)][kind]
    if is_hidden { hide(edit recorded.frames, label, first, first + length) }
  }
}

test "two traded bodies are given back across any gap that their markers cross steadily" {
  var rng = random.new(each(0..150))
  size = rng.between(9, 30)
  var recorded = gliding_bodies(edit rng, size)
  (start, end) = each((40, 140), (0, 100), (40, 100), (40, 50))
  cut = rng.choice([start, end, (start + end) / 2]) else panic("there are three")
  hide_around(edit recorded, cut, 30, edit rng)
  traded = swap_of(start, end, whole_bodies(size))
  expect search(recorded, [traded]).1 == recorded.frames
}

test "two swaying bodies that trade labels in a short gap are given back" {
  var rng = random.new(each(0..30))
  var recorded = two_bodies(edit rng, 43)
  (start, end) = each((20, 40), (20, 60), (0, 40))
  for cut in [20, 40] { hide_around(edit recorded, cut, 10, edit rng) }
  traded = swap_of(start, end, whole_bodies(43))
  expect search(recorded, [traded]).1 == recorded.frames
}

// ## Mix-ups that change partway through

// A wrist and a foot. On each, the markers 1 and 2 are mirror images.
const symmetric_parts: List<Shape> = [
  [[0.0, 0.0, 0.0], [-45.0, 0.0, 240.0], [45.0, 0.0, 240.0]],
  [[0.0, 0.0, 0.0], [120.0, -50.0, -60.0], [120.0, 50.0, -60.0], [190.0, 0.0, -60.0]],
]

// One of those parts, and the passerby, who has the last labels.
fn passing_pair(edit rng: random.Rng, frame_count: Size) -> Capture {
  part = rng.choice(symmetric_parts) else panic("there are two")
  shapes: List<Shape> = [part, passerby]
  dancers.sway(edit rng, frame_count, shapes, _ => shapes)
}

// Two to five stretches from `start` on. In each, the part's two sides and one of the other
// performer's markers are tangled in another way than in the last.
fn changing_mix_up(edit rng: random.Rng, recorded: Capture, start: Size) -> List<Swap> {
  stranger = recorded.frames[0].size - rng.between(1, 3)
  ways: List<List<(Int, Int)>> = [
    [(1, stranger)],
    [(2, stranger)],
    [(1, 2), (1, stranger)],
    [(1, 2), (2, stranger)],
  ]

  var stretches = List<Swap>(), at = start, way = rng.below(4)
  for _ in 0..rng.between(2, 5) {
    end = at + rng.between(1, if rng.chance(0.3) { 3 } else { 30 })
    stretches.push(swap_of(at, end, ways[way]))
    at = end
    way = (way + rng.between(1, 3)) % 4
  }

  stretches
}

test "each stretch of a mix-up gets the labeling that carries on the movement" {
  var rng = random.new(each(0..200)), recorded = passing_pair(edit rng, 200)
  expect_untangled(recorded, changing_mix_up(edit rng, recorded, rng.between(2, 40)))
}

test "a mix-up may change while one of its markers is hidden" {
  var rng = random.new(each(0..200)), recorded = passing_pair(edit rng, 200)
  stretches = changing_mix_up(edit rng, recorded, rng.between(10, 40))
  change = stretches[rng.between(1, stretches.size - 1)].start
  hide(edit recorded.frames, rng.between(1, 2), change - rng.below(6), change + rng.below(6))
  expect search(recorded, stretches).1 == recorded.frames
}

test "a mix-up that begins with the take, or in a long gap, is put right from its far end" {
  var rng = random.new(each(0..200)), recorded = passing_pair(edit rng, 240)
  start = each(0, 50)
  for label in 0..recorded.frames[0].size { hide(edit recorded.frames, label, start - 40, start) }
  expect_untangled(recorded, changing_mix_up(edit rng, recorded, start))
}

// The mirrored stretch gets a swap only if the noise happens to make that reduce the disagreement.
test "a stretch that's only mirrored doesn't spread to the mix-up or the right labels next to it" {
  var rng = random.new(each(0..200)), recorded = passing_pair(edit rng, 240)
  stretches = changing_mix_up(edit rng, recorded, 50)
  (end, length) = (stretches[stretches.size - 1].end, rng.between(1, 30))
  mirrored = each(swap_of(50 - length, 50, [(1, 2)]), swap_of(end, end + length, [(1, 2)]))

  var expected = copy recorded.frames
  mirrored.apply(edit expected)
  if mirrored.reduction(recorded.links, expected) > 0 { mirrored.apply(edit expected) }
  expect search(recorded, stretches + [mirrored]).1 == expected
}

test "right labels between a mix-up and a mirrored stretch are left alone" {
  var rng = random.new(each(0..200)), recorded = passing_pair(edit rng, 240)
  stretches = changing_mix_up(edit rng, recorded, 50)
  flips = [swap_of(10, 30, [(1, 2)]), swap_of(210, 230, [(1, 2)])]
  expect search(recorded, stretches + flips).1[30..210] == recorded.frames[30..210]
}

// Each distance is calibrated up to 3 mm off, so a mirror image often fits a little better.
test "whatever bends before a mix-up, the mix-up is all that's relabeled" {
  var rng = random.new(each(0..400))
  part = rng.choice(symmetric_parts) else panic("there are two")
  (side, axis) = (rng.between(1, 2), rng.below(3))
  (width, depth) = (F64(rng.between(3, 12)), F64(rng.between(-45, 45)))
  var recorded = dancers.sway(edit rng, 240, [part, passerby], at => {
    var bent = copy part
    bent[side][axis] += depth * (-(F64(at - 40) / width).powi(2)).exp()
    [bent, passerby]
  })

  for edit link in recorded.links {
    link.length += geometry.Millimeters.units(rng.between(-3_000, 3_000))
  }

  stretches = changing_mix_up(edit rng, recorded, rng.between(70, 80))
  expect_untangled(recorded, stretches.first_items(rng.between(1, 5)))
}

// ## Labels that are borrowed in a bend

const thigh = 1
const knee = 2

fn leg(bend: F64) -> List<Shape> {
  [[[0.0, 0.0, 0.0], [0.0, 0.0, 250.0 + bend], [0.0, 0.0, 420.0 + bend], [0.0, 0.0, 820.0 + bend]]]
}

// Each marker is calibrated against the next. The hip bends by up to `deepest` around frame 120,
// for a moment or for the whole take.
fn bending_leg(edit rng: random.Rng, deepest: Int) -> Capture {
  (width, depth) = (F64(rng.between(10, 400)), F64(rng.between(-deepest, deepest)))
  var recorded = dancers.sway(edit rng, 240, leg(0.0), at => {
    leg(depth * (-(F64(at - 120) / width).powi(2)).exp())
  })

  recorded.links.retain(link => link.a == link.b + 1)
  recorded
}

test "a borrowed label is given back by one swap, however deep a bend is" {
  var rng = random.new(each(0..400)), recorded = bending_leg(edit rng, 140)
  if rng.chance(0.3) { recorded.links[2].length = 375 }  // The shin is outside the tolerance too.
  (borrower, owner) = if rng.chance(0.5) { (thigh, knee) } else { (knee, thigh) }
  start = 120 - rng.below(30)
  end = start + rng.between(1, if rng.chance(0.3) { 3 } else { 60 })
  hide(
    edit recorded.frames,
    owner,
    start - rng.below(2) * rng.below(50),
    end + rng.below(2) * rng.below(50),
  )

  // The borrower may turn up under the wrong label after a gap, or the marker that shows that the
  // label is wrong may be hidden at first.
  if rng.chance(0.3) {
    hide(edit recorded.frames, borrower, start - rng.below(4), start)
  }

  if rng.chance(0.3) {
    hide(edit recorded.frames, if owner == knee { 3 } else { 0 }, start, (start + end) / 2)
  }

  tangle = swap_of(start, end, [(borrower, owner)])
  var uploaded = copy recorded.frames
  tangle.apply(edit uploaded)
  if tangle.reduction(recorded.links, uploaded) > 0 {
    expect_untangled(recorded, [tangle])
  } else {
    frames = search(recorded, [tangle]).1
    expect frames[..start] == recorded.frames[..start] and frames[end..] == recorded.frames[end..]
  }
}

test "a borrowed label is given back just when that fits the distances better" {
  var rng = random.new(each(0..10))
  bend = each(165.0, 175.0)  // Under the knee's label, the thigh is 170 mm too far from the ankle.
  var recorded = dancers.sway(edit rng, 60, leg(0.0), _ => leg(bend))
  recorded.links.retain(link => link.a == link.b + 1)
  hide(edit recorded.frames, knee, 20, 40)
  found = search(recorded, [swap_of(20, 40, [(thigh, knee)])]).0
  expect found.size == if bend < 170.0 { 1 } else { 0 }
}

test "a label that's borrowed in a bend up to an end of the take is given back" {
  var rng = random.new(each(0..100)), recorded = bending_leg(edit rng, 95)
  (start, end) = each((0, 120), (120, 240))
  hide(edit recorded.frames, knee, start, end)
  expect_untangled(recorded, [swap_of(start, end, [(thigh, knee)])])
}

test "a marker keeps its own label next to a borrowed one that a bend makes fit better" {
  var rng = random.new(each(0..200)), recorded = bending_forearm(edit rng, 120)
  (start, end) = (120 - rng.between(1, 10), 120 + rng.between(1, 10))
  hide(
    edit recorded.frames,
    inner,
    start - rng.below(2) * rng.below(60),
    end + rng.below(2) * rng.below(60),
  )
  frames = search(recorded, [swap_of(start, end, [(inner, outer)])]).1
  expect frames[..start] == recorded.frames[..start] and frames[end..] == recorded.frames[end..]
}

test "a marker keeps its own label between two mirrored stretches, also in a bend" {
  var rng = random.new(each(0..100))
  var bent = copy symmetric_parts[0]
  bent[1][2] += F64(rng.between(30, 60))
  var recorded = dancers.sway(edit rng, 120, [symmetric_parts[0]], _ => [bent])
  recorded.links[0].length += geometry.Millimeters.units(rng.between(-3_000, 3_000))
  if rng.chance(0.5) { hide(edit recorded.frames, 2, 10, 110) }
  frames = search(recorded, [swap_of(20, 40, [(1, 2)]), swap_of(80, 100, [(1, 2)])]).1
  for (start, end) in [(0, 20), (40, 80), (100, 120)] {
    expect frames[start..end] == recorded.frames[start..end]
  }
}

// ## Tangled feet

// A heel, a toe and two sides, which fit within the tolerance either way round.
const feet: List<Shape> = [
  [[0.0, 0.0, 0.0], [0.0, 0.0, 200.0], [-50.0, 0.0, 160.0], [50.0, 0.0, 150.0]],
  [[0.0, 0.0, 0.0], [0.0, 0.0, 240.0], [-60.0, 0.0, 190.0], [60.0, 0.0, 180.0]],
]

fn two_feet(edit rng: random.Rng, frame_count: Size) -> Capture {
  dancers.sway(edit rng, frame_count, feet, _ => feet)
}

fn trade_on_feet(edit rng: random.Rng, start: Size, end: Size) -> Swap {
  swap_of(start, end, [(rng.below(4), 4 + rng.below(4))])
}

// The entries that are under another label of the foot that they belong to.
fn count_mirrored(truth: [Frame], frames: [Frame]) -> Int {
  var count = 0
  for at, frame in frames {
    for label, entry in frame {
      owner = truth[at].find(entry else continue) else panic("positions are only relabeled")
      if owner != label and owner / 4 == label / 4 { count += 1 }
    }
  }

  count
}

test "however two feet are tangled, neither comes back mirrored" {
  var rng = random.new(each(0..2_000)), recorded = two_feet(edit rng, 80)

  // One trade lasts, perhaps to an end of the take, and a few short ones overlap it.
  (start, end) = (if rng.chance(0.2) { 0 } else { 10 }, if rng.chance(0.3) { 80 } else { 70 })
  var tangles: List<Swap> = [trade_on_feet(edit rng, start, end)]
  for _ in 0..rng.between(2, 4) {
    first = 5 * rng.between(2, 6)
    tangles.push(trade_on_feet(edit rng, first, first + 5 * rng.between(1, 3)))
  }

  rng.shuffle(edit tangles)
  if rng.chance(0.4) { hide(edit recorded.frames, rng.below(8), 8, 23) }
  expect count_mirrored(recorded.frames, search(recorded, tangles).1) == 0
}

// The two feet stand still, and each trade has two labels, a start and an end.
fn tangled_feet(frame_count: Size, trades: [(Int, Int, Int, Int)]) -> (Capture, List<Swap>) {
  var rng = random.new(0)
  places = [(0, 0), (0, 200), (-50, 160), (50, 150), (150, 0), (150, 240), (90, 190), (210, 180)]
  standing = Capture {
    links: two_feet(edit rng, 1).links,
    frames: List.filled_by(frame_count, _ => places[..].map(((x, y)) => point(x, y))),
  }

  (standing, trades.map(((a, b, start, end)) => swap_of(start, end, [(a, b)])))
}

test "a foot that's mirrored partway through a tangle is turned back, however long that lasts" {
  (frame_count, end) = each((100, 90), (100, 100), (2_000, 1_990))
  (standing, tangles) =
    tangled_feet(frame_count, [(3, 4, 10, end), (3, 7, 25, 40), (0, 5, 25, 30), (2, 6, 20, 30)])
  expect search(standing, tangles).1 == standing.frames
}

test "a foot is turned back from where the tracker mirrored it, if a later swap carries that on" {
  (standing, tangles) = tangled_feet(100, [(2, 7, 23, 39), (2, 6, 32, 54), (2, 7, 10, 100)])
  expect search(standing, tangles).1 == standing.frames
}

test "a foot that the swaps would leave mirrored for the whole take is turned back" {
  (standing, tangles) =
    tangled_feet(100, [(2, 4, 25, 33), (1, 4, 22, 38), (1, 7, 0, 100), (2, 7, 28, 36)])
  expect search(standing, tangles).1 == standing.frames
}

// If one swap mirrored it and another turned it back, a flag on either would leave it mirrored.
test "no swap of a tangle moves a side of the foot that has its own label throughout" {
  (standing, tangles) = tangled_feet(
    100,
    each(
      [(1, 7, 10, 90), (0, 6, 25, 30), (2, 6, 20, 30), (0, 4, 10, 15)],
      [(2, 6, 0, 100), (0, 6, 20, 35), (1, 5, 25, 40)],
    ),
  )

  expect search(standing, tangles).0.all(it => not swap.labels_of(it.swap.exchanges).has(3))
}

// The first foot's sides are calibrated so that its mirror image fits a little better.
fn stale_feet(edit rng: random.Rng, frame_count: Size) -> Capture {
  var calibrated = copy feet
  (calibrated[0][2][2], calibrated[0][3][2]) = (153.0, 157.0)
  dancers.sway(edit rng, frame_count, calibrated, _ => feet)
}

test "a stale calibration doesn't spread a mirrored end of the take to the right labels" {
  var rng = random.new(each(0..200)), recorded = stale_feet(edit rng, 200)
  trade = swap_of(70, 130, [(rng.between(2, 3), 4 + rng.below(4))])
  length = if rng.chance(0.5) { 70 } else { rng.between(1, 70) }
  (start, end) = each((0, length), (200 - length, 200))
  frames = search(recorded, [trade, swap_of(start, end, [(2, 3)])]).1
  for at in 0..200 {
    if not (start <= at < end or 70 <= at < 130) { expect frames[at] == recorded.frames[at] }
  }
}

test "a steady side keeps its label through a tangle, though its mirror image fits a little better" {
  var rng = random.new(each(0..300)), recorded = stale_feet(edit rng, 80)
  (start, end) = each((0, 70), (10, 80), (10, 70))
  var tangles: List<Swap> = [swap_of(start, end, [(2, 4 + rng.below(4))])]
  for _ in 0..2 {
    first = 5 * rng.between(2, 6)
    tangles.push(swap_of(first, first + 5 * rng.between(1, 3), [(rng.below(3), 4 + rng.below(4))]))
  }

  rng.shuffle(edit tangles)
  expect search(recorded, tangles).1.map(frame => frame[3])
    == recorded.frames.map(frame => frame[3])
}

// This would run out of time if each swap led to a walk along the whole take.
test "a foot whose mirror image fits a little better isn't searched again after each swap" {
  var rng = random.new(0), recorded = stale_feet(edit rng, 40_000), trades = List<Swap>()
  has_long_gaps = each(false, true)
  for start in 40..40_000 by 50 {
    trades.push(swap_of(start, start + 5, [(2, 4)]))
    if has_long_gaps {
      for label in 0..8 { hide(edit recorded.frames, label, start - 35, start) }
    }
  }

  expect_untangled(recorded, trades)
}

// ## Strays

// From the frame `start`, the marker falls to the floor, which is at `floor`. It gains `pull`
// micrometers a frame in each frame.
fn let_fall(edit recorded: Capture, label: Size, start: Size, floor: Int, pull: Int) {
  from = recorded.frames[start][label] else panic("it's seen as it comes off")
  for step, edit frame in recorded.frames[start..] {
    height = geometry.Millimeters.units(max(from[2].units - pull * step * step / 2, floor * 1_000))
    frame[label] = [from[0], from[1], height]
  }
}

test "a dancer's marker that falls off leads to no swap, whatever is hidden" {
  var rng = random.new(each(0..100)), dance = dancers.dance(rng.below(1_000), 160)
  let_fall(edit dance, rng.below(dancers.label_count), rng.between(5, 40), rng.below(2) * 600, 680)
  for _ in 0..rng.below(12) {
    start = rng.below(160)
    hide(edit dance.frames, rng.below(dancers.label_count), start, start + rng.between(1, 60))
  }

  expect_untangled(dance, [])
}

// Markers that stand still on a coarse grid, so that many distances are alike, with only some of
// those calibrated.
fn crowded_markers(edit rng: random.Rng) -> Capture {
  var places = List<Point?>(), links = List<Link>()
  while places.size < 6 {
    places.push_unique([mm(80 * rng.below(3)), mm(80 * rng.below(2)), mm(600 + 120 * rng.below(3))])
  }

  for a in 1..places.size {
    anchor = rng.below(a)
    for b in 0..a {
      length = Link { a, b, length: 1 }.measure(places) else panic("they're all seen")
      if b == anchor or rng.chance(0.3) {
        links.push(Link { a, b, length: geometry.Millimeters.units(length) })
      }
    }
  }

  Capture { links, frames: List.filled(120, places) }
}

test "a marker that falls past its neighbors takes none of their labels" {
  var rng = random.new(each(0..400)), recorded = crowded_markers(edit rng)
  let_fall(edit recorded, rng.below(6), 20, 0, each(680, 2_700))
  if rng.chance(0.5) {
    start = rng.between(1, 90)
    hide(edit recorded.frames, rng.below(6), start, start + rng.between(1, 25))
  }

  expect_untangled(recorded, [])
}

test "a fallen marker keeps its label where a hidden one would fit, however long that's hidden" {
  var rng = random.new(each(0..200))
  (neck, head, heel, toe) = (0, 1, 2, 3)
  var recorded = Capture {
    links: [Link { a: neck, b: head, length: 200 }, Link { a: heel, b: toe, length: 200 }],
    frames: List.filled(200, [[0, 0, 1_500], [0, 0, 1_700], [200, 0, 0], [400, 0, 0]]),
  }

  // At 120, 60 or 30 frames a second. It may be out of sight for a moment, too.
  let_fall(edit recorded, head, 20, 0, each(680, 2_700, 10_900))
  (start, blink) = (rng.below(190) * rng.below(2), rng.between(20, 180))
  hide(
    edit recorded.frames,
    toe,
    start,
    start + rng.between(1, if rng.chance(0.5) { 30 } else { 400 }),
  )
  hide(edit recorded.frames, head, blink, blink + rng.below(10))
  expect_untangled(recorded, [])
}

test "a reflection that fits a hidden marker's distances leads to no swap" {
  var rng = random.new(each(0..400)), recorded = crowded_markers(edit rng)
  (shown, owner) = (rng.below(6), rng.below(6))
  hide(edit recorded.frames, shown, 60 - rng.below(50), 61 + rng.below(50))
  hide(edit recorded.frames, owner, 60 - rng.below(3), 60 + rng.below(4))

  // It's between the grid's heights, so it isn't any real marker's position.
  recorded.frames[60][shown] = [
    mm(80 * rng.between(-2, 4)),
    mm(80 * rng.below(2)),
    mm(540 + 120 * rng.below(4)),
  ]
  expect_untangled(recorded, [])
}

// ## Short mistakes

// A wrist whose sides are 250 and 225 mm from the elbow, and someone else's arm. The calibration
// makes the first one's mirror image fit better by `lead` mm a frame, which is even.
fn stale_arms(lead: Int, frame_count: Size) -> Capture {
  places = [(0, 0), (-70, 240), (63, 216), (1_000, 0), (916, 288), (1_105, 360)]
  Capture {
    links: [
      Link { a: 0, b: inner, length: 226 },
      Link { a: 0, b: outer, length: mm(226 + lead / 2) },
      Link { a: inner, b: outer, length: 135 },
      Link { a: 3, b: 4, length: 300 },
      Link { a: 3, b: 5, length: 375 },
      Link { a: 4, b: 5, length: 202 },
    ],
    frames: List.filled_by(frame_count, at => places[..].map(((x, y)) => point(x + at, y))),
  }
}

// One to four mistakes of the given kinds, which last up to 12 frames each, between the frames 5
// and 235. A marker may be hidden for a moment where one begins or ends.
fn short_mistakes(
  edit recorded: Capture,
  kinds: [List<(Int, Int)>],
  edit rng: random.Rng,
) -> List<Swap> {
  var mistakes = List<Swap>(), start = rng.between(5, 200)
  for _ in 0..rng.between(1, 4) {
    end = start + rng.between(1, 12)
    if end > 235 { break }
    mistakes.push(swap_of(start, end, kinds[rng.below(kinds.size)]))
    if rng.chance(0.3) {
      cut = if rng.chance(0.5) { start } else { end }
      hide(edit recorded.frames, rng.below(3), cut - rng.below(3), cut + rng.below(3))
    }

    start = end + rng.between(20, 60)
  }

  mistakes
}

fn expect_rest_kept(recorded: Capture, mistakes: [Swap]) {
  frames = search(recorded, mistakes).1
  for at, frame in frames {
    if not mistakes.any(it => it.start <= at < it.end) { expect frame == recorded.frames[at] }
  }
}

const arm_trades: List<List<(Int, Int)>> = [
  [(0, 3), (1, 4), (2, 5)],
  [(1, 4), (2, 5)],
  [(1, 4)],
  [(2, 3)],
  [(0, 3)],
  [(0, 1)],
]

test "short mistakes don't cost the frames around them their labels, whatever the slim lead" {
  var rng = random.new(each(0..400)), recorded = stale_arms(2 * rng.between(1, 9), 240)
  mistakes = short_mistakes(edit recorded, arm_trades + [[(inner, outer)]], edit rng)
  expect_rest_kept(recorded, mistakes)
}

test "nor does a label that flickers" {
  var rng = random.new(each(0..100)), flickers = List<Swap>()
  recorded = each(stale_arms(12, 240), lasting_bend(edit rng))
  var start = rng.between(5, 150)
  for _ in 0..rng.between(2, 7) {
    end = start + rng.between(1, 6)
    flickers.push(swap_of(start, end, [(1, 2)]))
    start = end + rng.between(1, 6)
  }

  expect_rest_kept(recorded, flickers)
}

test "nor does a short flip at either end of the take, unless the lead is clear" {
  (lead, length) = (each(8, 20, 22), each(1, 10, 20))
  (start, end) = each((0, length), (240 - length, 240))
  (recorded, flip) = (stale_arms(lead, 240), swap_of(start, end, [(inner, outer)]))
  expect search(recorded, [flip]).0.size == if lead > 20 { 1 } else { 0 }
}

test "a trade is given back whichever way round a stale wrist fits, also at an end of the take" {
  var rng = random.new(each(0..100)), recorded = stale_arms(2 * rng.between(1, 9), 240)
  (start, end) = each((0, 10), (100, 110), (230, 240))
  expect_untangled(recorded, [swap_of(start, end, arm_trades[rng.below(arm_trades.size)])])
}

test "a clear lead still mirrors a wrist on both sides of ten frames that are the other way round" {
  lead = each(20, 22)
  (recorded, flip) = (stale_arms(lead, 240), swap_of(100, 110, [(inner, outer)]))
  expect search(recorded, [flip]).0.map(it => (it.swap.start, it.swap.end))
    == if lead > 20 { [(0, 100), (110, 240)] } else { [] }
}

test "a slim lead is still enough for a long mistake that shows its end beyond a short one" {
  var recorded = stale_arms(each(8, 18), 240)
  swap_of(0, 240, [(inner, outer)]).apply(edit recorded.frames)
  (start, end) = each((0, 200), (40, 240), (40, 200))
  trade = swap_of(100, 110, arm_trades[each(0..arm_trades.size)])
  expect search(recorded, [swap_of(start, end, [(inner, outer)]), trade]).1 == recorded.frames
}

// The knee bends to about where the hidden thigh would fit, and stays there to an end of the take.
// The last three markers are someone else's.
fn lasting_bend(edit rng: random.Rng) -> Capture {
  (depth, start, is_reversed) = (rng.between(35, 95), rng.between(10, 100), rng.chance(0.5))
  frames = List<Frame>.filled_by(240, at => {
    bend = ((if is_reversed { 239 - at } else { at }) - start).clamp(0, depth)
    [point(at, 0), none, point(at, 400 - bend), point(900, 0), point(900, 600), point(1_400, 0)]
  })

  links = [
    Link { a: 0, b: knee, length: 400 },
    Link { a: 0, b: thigh, length: mm(400 - depth + rng.between(-15, 10)) },
    Link { a: 3, b: 4, length: 600 },
    Link { a: 3, b: 5, length: 500 },
  ]

  Capture { links, frames }
}

test "a marker that comes back to its own label keeps it, in a bend that lasts to an end" {
  var rng = random.new(each(0..400)), recorded = lasting_bend(edit rng)
  kinds: List<List<(Int, Int)>> = [
    [(knee, thigh)],
    [(knee, thigh)],
    [(knee, 4)],
    [(knee, 0)],
    [(0, 3)],
  ]
  mistakes = short_mistakes(edit recorded, kinds, edit rng)
  expect_rest_kept(recorded, mistakes)
}

// This would run out of time if each mistake led to a walk along the whole take.
test "a long take with many short mistakes isn't searched again after each" {
  recorded = stale_arms(12, 20_000)
  kind = each(arm_trades[0], arm_trades[5])
  expect_untangled(recorded, List.filled_by(199, i => swap_of(100 * i + 50, 100 * i + 60, kind)))
}

// ## Slim leads

// Where the movement can't tell, a real trade looks just like right labels and a stale calibration.
// So this checks both: the trade is undone just when one end shows it, or its lead is clear.
test "a swap needs an end that the movement shows, or more than a tolerance a frame" {
  var rng = random.new(each(0..600))

  // The sides are 250 and 225 mm from the elbow. Traded, they fit from 2 to 50 mm worse.
  var recorded = Capture {
    links: [
      Link { a: 0, b: inner, length: mm(rng.between(246, 250)) },
      Link { a: 0, b: outer, length: mm(rng.between(225, 245)) },
    ],
    frames: List.filled_by(200, at => [point(at, 0), point(at - 70, 240), point(at + 63, 216)]),
  }

  // Each end is at an end of the take, or in a gap of about 30 frames or of just a few. The two
  // markers needn't go out of sight together.
  (start, end) = (rng.below(2) * 50, 200 - rng.below(2) * 50)
  cuts = [start, end].filter(cut => 0 < cut < 200)
  for cut in cuts {
    for label in [inner, outer] {
      length = if rng.chance(0.1) { rng.below(5) } else { rng.between(30, 36) }
      first = cut - rng.between(0, length)
      hide(edit recorded.frames, label, first, first + length)
    }
  }

  // Frames in which neither is seen don't count, and those in which just one is do.
  for label in [inner, outer] { hide(edit recorded.frames, label, 95, 95 + rng.below(15)) }
  trade = swap_of(start, end, [(inner, outer)])
  var uploaded = copy recorded.frames
  trade.apply(edit uploaded)
  moved = uploaded[start..end].count(frame => frame[inner] is not none or frame[outer] is not none)
  is_shown = cuts.any(cut => [inner, outer].any(label => {
    min(gap_at(recorded.frames, label, cut), gap_at(uploaded, label, cut)) <= 30
  }))

  is_clear = trade.reduction(recorded.links, uploaded) > 20_000 * moved
  expect search(recorded, [trade]).1
    == if is_shown or is_clear { recorded.frames } else { uploaded }
}

// The elbow only seems to fit once its broken distance to the inner marker is mended too.
test "a slim lead doesn't mirror a wrist as part of its elbow's swap for the whole take" {
  to_outer = each(226..=239)
  places = [(0, 0), (-70, 240), (63, 216), (400, 0), (400, 400), (700, 0)]
  recorded = Capture {
    links: [
      Link { a: 0, b: inner, length: 229 },
      Link { a: 0, b: outer, length: mm(to_outer) },
      Link { a: inner, b: outer, length: 135 },
      Link { a: 3, b: 4, length: 400 },
      Link { a: 3, b: 5, length: 300 },
    ],
    frames: List.filled_by(30, at => places[..].map(((x, y)) => point(x + at, y))),
  }

  frames = search(recorded, [swap_of(0, 30, [(0, 3)])]).1
  for at, frame in frames {
    expect frame[inner..outer + 1] == recorded.frames[at][inner..outer + 1]
  }

  // Below 230, the wrist fits neither way round, so the search has no guess for the elbow.
  if to_outer >= 230 { expect frames == recorded.frames }
}

// How many frames in a row the label is empty for, around the start of the frame `cut`.
fn gap_at(frames: [Frame], label: Size, cut: Size) -> Int {
  last = frames[..cut].find_last_where(frame => frame[label] is not none) else panic("it's seen")
  next = frames[cut..].find_where(frame => frame[label] is not none) else panic("it's seen again")
  cut + next - last - 1
}
