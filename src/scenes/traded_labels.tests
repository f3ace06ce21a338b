// The swaps that are proposed where two performers' markers have each other's labels.
import server/scenarios
import ../capture { Frame }
import ../geometry { Millimeters }
import ../main { with_server }
import ../markers { hidden, point, swapped, whole_bodies }
import ./helpers { Span, Studio, as_measured, expect_filled, flag, set_up_studio, sign_up }
import ./samples { inner, mirrored, outer, two_rows }

with scenarios

// ## Heads

// The x and y of LF, RF, LB and RB, first Ann's and then Bob's.
const headbands: List<List<(Int, Int)>> = [
  [(0, 0), (90, 0), (0, 120), (90, 120), (320, 160), (200, 160), (320, 0), (200, 0)],
  [(0, 0), (89, 0), (0, 120), (90, 120), (200, 0), (320, 0), (200, 160), (320, 160)],
]

test "two heads that traded labels come back facing the right way" {
  places = headbands[each(0..headbands.size)]
  with_server(() => {
    (studio, _) = (set_up_studio(), sign_up("bob"))
    var labels = List<Text>()
    for (name, width, depth, diagonal) in [("ann", 90, 120, 150), ("bob", 120, 160, 200)] {
      labels.extend(["LF", "RF", "LB", "RB"].map(marker => "{name}:{marker}"))
      studio.calibrate(name, [
        ("LF", "RF", width),
        ("LB", "RB", width),
        ("LF", "LB", depth),
        ("RF", "RB", depth),
        ("LF", "RB", diagonal),
        ("RF", "LB", diagonal),
      ])
    }

    truth = List.filled_by(30, t => places.map(((x, y)) => point(x, y, t)))
    traded = swapped(truth, 10, 20, whole_bodies(4))
    expect studio.accept_and_export(studio.stage_frames(labels, traded)) == as_measured(truth)
  })
}

// ## Whole bodies

test "two whole performers who traded labels get their own back" {
  with_server(() => {
    (studio, _) = (set_up_studio(), sign_up("bob"))
    labels = studio.calibrate_rows(9)
    truth = List.filled_by(30, t => {
      List.filled_by(9, i => point(0, t, 100 * i)) + List.filled_by(9, i => point(400, t, 150 * i))
    })

    traded = swapped(truth, 10, 20, whole_bodies(9))
    expect studio.accept_and_export(studio.stage_frames(labels, traded)) == as_measured(truth)
  })
}

// The two have each other's labels in the stretch.
fn Studio.stage_rows(self, frames: List<Frame>, start: Size, end: Size) -> Text {
  _ = sign_up("bob")
  @stage_frames(@calibrate_rows(10), swapped(frames, start, end, whole_bodies(10)))
}

test "two performers who trade labels after a dropped frame get them back" {
  var seen = two_rows(60)
  for edit entry in seen[19] { entry = none }
  with_server(() => {
    studio = set_up_studio()
    path = studio.stage_rows(seen, 20, 60)
    repairs = studio.repairs(path)
    expect repairs.filter_map(repair => repair.swap)
      == [Span { first_frame: 20, last_frame: 59, reduction_mm: 36_000 }]
    expect repairs.size == 21
    expect_filled(
      studio.accept_and_export(path),
      two_rows(60),
      List.filled_by(20, label => label),
      19,
      20,
    )
  })
}

test "two performers who trade labels while one marker is hidden get them back" {
  seen = hidden(two_rows(60), 3, 20, 30)
  with_server(() => {
    studio = set_up_studio()
    path = studio.stage_rows(seen, 20, 30)
    expect studio.repairs(path).map(repair => repair.swap)
      == [Span { first_frame: 20, last_frame: 29, reduction_mm: 8_000 }, none]
    expect_filled(studio.accept_and_export(path), two_rows(60), [3], 20, 30)
  })
}

// ## Mix-ups that change partway through

const hip = 3

// Ann's elbow and the two sides of her wrist, and Bob's hip, knee and chest.
fn duet() -> List<Frame> {
  places = [(0, 0), (-70, 240), (70, 240), (200, 240), (200, 640), (500, 240)]
  List.filled_by(30, t => places.map(((x, z)) => point(x, t, z)))
}

// Her calibration has the inner marker nearer to the elbow by `skew`, and the outer one further.
fn Studio.stage_duet(self, frames: List<Frame>, skew: Int = 0) -> Text {
  _ = sign_up("bob")
  @calibrate("ann", [
    ("elbow", "inner", 250 - skew),
    ("elbow", "outer", 250 + skew),
    ("inner", "outer", 140),
  ])
  @calibrate("bob", [("hip", "knee", 400), ("hip", "chest", 300)])
  labels = ["ann:elbow", "ann:inner", "ann:outer", "bob:hip", "bob:knee", "bob:chest"]
  @stage_frames(labels.map(label => "{label}"), frames)
}

// Ann's outer marker trades labels with Bob's hip, or those two and her inner one pass theirs on.
type Mistake = pair | ring

// Each mistake comes with its start and its end.
fn mixed_up(take frames: List<Frame>, mistakes: [(Mistake, Int, Int)]) -> List<Frame> {
  for (mistake, start, end) in mistakes {
    if mistake is :ring { frames = mirrored(frames, start, end) }
    frames = swapped(frames, start, end, [(outer, hip)])
  }

  frames
}

const changing_mix_ups: List<List<(Mistake, Int, Int)>> = [
  [(:ring, 5, 15), (:pair, 15, 25)],
  [(:pair, 5, 10), (:ring, 10, 20), (:pair, 20, 25)],
]

test "a wrist isn't mirrored when its mix-up changes partway through" {
  mistakes = changing_mix_ups[each(0..changing_mix_ups.size)]
  with_server(() => {
    studio = set_up_studio()
    path = studio.stage_duet(mixed_up(duet(), mistakes))
    reductions = studio.repairs(path).filter_map(repair => repair.swap?.reduction_mm)
    expect studio.accept_and_export(path) == as_measured(duet())
    expect reductions.all(it => it > 0) and reductions.sum() == 7680.09
  })
}

test "a wrist isn't mirrored when its mix-up changes while one side is hidden" {
  with_server(() => {
    (studio, seen) = (set_up_studio(), hidden(duet(), inner, 13, 17))
    path = studio.stage_duet(mixed_up(seen, [(:pair, 5, 15), (:ring, 15, 25)]))
    expect_filled(studio.accept_and_export(path), duet(), [inner], 13, 17)
    expect studio.repairs(path).filter_map(repair => repair.fill?.text())
      == [`{"first_frame":13,"last_frame":16,"label":"ann:inner"}`]
  })
}

test "a flag stops the repair of one stretch of a mix-up, and the other is still right" {
  (number, mistakes) = (each(0, 1), changing_mix_ups[0])
  with_server(() => {
    studio = set_up_studio()
    path = studio.stage_duet(mixed_up(duet(), mistakes))
    expect flag(studio.ann, path, number) == 204
    expect studio.accept_and_export(path) == as_measured(mixed_up(duet(), [mistakes[number]]))
  })
}

test "a mirrored wrist whose distances fit just as well gets no swap" {
  with_server(() => {
    studio = set_up_studio()
    expect studio.repairs(studio.stage_duet(mirrored(duet(), 10, 20))).is_empty()
  })
}

test "a wrist that bends before a mix-up keeps its labels" {
  // In frame 5, the inner marker is just outside its own tolerance, and inside the outer one's.
  var bent = duet()
  for step, z in [247, 254, 261, 254, 247] { bent[3 + step][inner] = point(-70, 3 + step, z) }
  with_server(() => {
    studio = set_up_studio()
    path = studio.stage_duet(mixed_up(bent, [(:pair, 15, 25)]), skew: 1)
    expect studio.repairs(path).map(it => (it.swap?.first_frame, it.swap?.last_frame)) == [(15, 24)]
    expect studio.accept_and_export(path) == as_measured(bent)
  })
}

// ## Tangled feet

const feet_labels: List<Text> = [
  "ann:heel", "ann:toe", "ann:inner", "ann:outer", "bob:heel", "bob:toe", "bob:inner", "bob:outer",
]

fn foot_label(name: Str) -> Size { feet_labels.find(name) else panic("it's on a foot") }

fn feet() -> List<Frame> {
  anns = [(0, 0), (0, 200), (-50, 160), (50, 150)]
  bobs = [(150, 0), (150, 240), (90, 190), (210, 180)]
  List.filled_by(100, t => (anns[..] + bobs).map(((x, z)) => point(x, t, z)))
}

// Each trade has two labels, a start and an end. Expects every measured position back
// under its own label, by swaps whose reductions add up to `total`, and no fills.
fn expect_feet_back(truth: List<Frame>, trades: [(Str, Str, Int, Int)], total: Millimeters) {
  var frames = copy truth
  for (ours, theirs, start, end) in trades {
    frames = swapped(frames, start, end, [(foot_label(ours), foot_label(theirs))])
  }

  (studio, _) = (set_up_studio(), sign_up("bob"))
  for (name, lengths) in [
    ("ann", [200, 168, 158, 64, 71, 100]),
    ("bob", [240, 199, 190, 78, 85, 120]),
  ] {
    studio.calibrate(name, [
      ("heel", "toe", lengths[0]),
      ("heel", "inner", lengths[1]),
      ("heel", "outer", lengths[2]),
      ("toe", "inner", lengths[3]),
      ("toe", "outer", lengths[4]),
      ("inner", "outer", lengths[5]),
    ])
  }

  path = studio.stage_frames(feet_labels, frames)
  expect studio.accept_and_export(path) == as_measured(truth)
  repairs = studio.repairs(path)
  expect repairs.all(repair => repair.swap is some(made) and made.reduction_mm > 0)
  expect repairs.filter_map(repair => repair.swap?.reduction_mm).sum() == total
}

test "a foot isn't mirrored after a short tangle in which its heel is traded" {
  with_server(
    () => expect_feet_back(
      feet(),
      [
        ("ann:toe", "bob:outer", 10, 90),
        ("ann:heel", "bob:inner", 25, 30),
        ("ann:inner", "bob:inner", 20, 30),
        ("ann:heel", "bob:heel", 10, 15),
      ],
      45159.93,
    )
  )
}

test "a foot isn't mirrored after a short tangle in which one side is hidden" {
  with_server(
    () => expect_feet_back(
      hidden(feet(), foot_label("ann:inner"), 8, 23),
      [
        ("ann:inner", "bob:outer", 15, 30),
        ("ann:inner", "bob:heel", 20, 35),
        ("ann:inner", "bob:toe", 10, 90),
      ],
      39970.417,
    )
  )
}

test "a foot isn't mirrored by a short tangle in the middle of a long trade of one side" {
  with_server(
    () => expect_feet_back(
      feet(),
      [
        ("ann:outer", "bob:outer", 10, 90),
        ("ann:heel", "bob:inner", 20, 35),
        ("ann:inner", "bob:toe", 25, 40),
      ],
      46750.715,
    )
  )
}
