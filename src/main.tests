// These tests run the real server on a simulated network, disk and clock.
import json
import server/access_test { Customer }
import server/request_search
import server/scenarios { anonymous }
import server/two_worlds
import ./capture { Frame }
import ./clean { Position }
import ./geometry { Coordinate, Millimeters }
import ./markers { hidden, point, swapped, whole_bodies }
import ./upload { Upload }
import ./scenes/helpers {
  Problems, Span, Studio, accept, as_measured, day_path, exchange_body, expect_filled, flag, hire,
  log_in, set_up_studio, sign_up, wrist_swap,
}
import ./scenes/samples {
  forearm, handshake, handshake_entry, inner, mirrored, mirrored_wrist_with_gap, outer, two_rows,
  uneven_wrist, wrist_moves,
}

with scenarios

pub fn with_server(scene: fn()) {
  scenarios.run(main, settings: ["SUPERVISOR_NAME=sue", "SUPERVISOR_PASSWORD=sue password"], scene)
}

// ## Steady movement

// Ann's elbow and the two markers on her wrist, moving steadily.
fn arm(frame_count: Size) -> List<Frame> {
  List.filled_by(frame_count, t => [point(0, t, 0), point(76, t, 238), point(0, t, 220)])
}

fn Studio.stage_arm(self, frames: List<Frame>) -> Text {
  @calibrate("ann", [("elbow", "inner", 250), ("elbow", "outer", 220), ("inner", "outer", 80)])
  @stage_frames(["ann:elbow", "ann:inner", "ann:outer"], frames)
}

// The outer marker is hidden in the stretch, and the inner one wears its label.
fn borrowed(frame_count: Size, start: Size, end: Size) -> List<Frame> {
  mirrored(hidden(arm(frame_count), outer, start, end), start, end)
}

test "a borrowed label is given back by one swap, and its owner is filled where it was" {
  with_server(() => {
    studio = set_up_studio()
    path = studio.stage_arm(borrowed(9, 3, 6))
    listed = studio.ann.get("{path}/repairs")
    expect listed.int_at("repairs.size") == 2
    expect listed.json_at("repairs.0.swap")
      == `{"first_frame":3,"last_frame":5,` + wrist_moves + `,"reduction_mm":89.034}`
    expect listed.json_at("repairs.1.fill")
      == `{"first_frame":3,"last_frame":5,"label":"ann:outer"}`

    expect_filled(studio.accept_and_export(path), arm(9), [outer], 3, 6)
  })
}

test "one flag stops the whole repair of a borrowed label" {
  with_server(() => {
    studio = set_up_studio()
    path = studio.stage_arm(borrowed(9, 3, 6))
    expect flag(studio.ann, path, 0) == 204
    expect studio.ann.get("{path}/repairs").text_at("repairs.1.status") == "held"
    expect studio.accept_and_export(path) == as_measured(borrowed(9, 3, 6))
  })
}

test "giving back a label that was borrowed for long leaves its owner's gap empty" {
  with_server(() => {
    studio = set_up_studio()
    path = studio.stage_arm(borrowed(40, 10, 30))
    listed = studio.ann.get("{path}/repairs")
    expect listed.int_at("repairs.size") == 1
    expect listed.json_at("repairs.0.swap")
      == `{"first_frame":10,"last_frame":29,` + wrist_moves + `,"reduction_mm":593.560}`
    expect studio.accept_and_export(path) == as_measured(hidden(arm(40), outer, 10, 30))
  })
}

// A bend puts the outer marker 2 mm outside the tolerance in frame 9.
fn bent_arm() -> List<Frame> {
  var frames = arm(19)
  for step, z in [224, 231, 238, 242, 238, 231, 224] {
    frames[6 + step][outer] = point(0, 6 + step, z)
  }

  frames
}

test "a marker that bends keeps its label, and its neighbor's long gap stays empty" {
  with_server(() => {
    (studio, frames) = (set_up_studio(), hidden(bent_arm(), inner, 2, 17))
    path = studio.stage_arm(frames)
    expect studio.ann.get("{path}/repairs").int_at("repairs.size") == 0
    expect studio.accept_and_export(path) == as_measured(frames)
  })
}

test "a marker that bends keeps its label, and its neighbor's short gap is filled" {
  with_server(() => {
    studio = set_up_studio()
    listed = studio.ann.get("{studio.stage_arm(hidden(bent_arm(), inner, 5, 14))}/repairs")
    expect listed.int_at("repairs.size") == 1
    expect listed.json_at("repairs.0.fill")
      == `{"first_frame":5,"last_frame":13,"label":"ann:inner"}`
  })
}

test "a marker that bends keeps its label when its neighbor's is swapped" {
  // Only the outer marker is calibrated against her finger, which trades labels with Bo's wrist.
  (finger, bo_wrist) = (3, 5)
  var frames = hidden(bent_arm(), inner, 0, 19)
  for t, edit frame in frames {
    if t > 9 { frame[outer] = point(0, t, 242) }  // The bend lasts.
    frame.extend([point(0, t, 330), point(600, t, 0), point(600, t, 250)])
  }

  tangled = swapped(frames, 11, 17, [(finger, bo_wrist)])
  with_server(() => {
    studio = set_up_studio()
    studio.calibrate("ann", [
      ("elbow", "inner", 250),
      ("elbow", "outer", 220),
      ("elbow", "finger", 330),
      ("outer", "finger", 105),
    ])
    labels = ["ann:elbow", "ann:inner", "ann:outer", "ann:finger", "bo:elbow", "bo:wrist"]
    path = studio.stage_frames(labels.map(label => "{label}"), tangled)
    expect studio.accept_and_export(path) == as_measured(frames)
  })
}

// The x and y of LF, RF, LB and RB, first Ann's and then Bob's.
const headbands: List<List<(Int, Int)>> = [
  [(0, 0), (90, 0), (0, 120), (90, 120), (320, 160), (200, 160), (320, 0), (200, 0)],
  [(0, 0), (89, 0), (0, 120), (90, 120), (200, 0), (320, 0), (200, 160), (320, 160)],
]

test "two heads that traded labels come back facing the right way" {
  places = headbands[each(0..headbands.size)]
  with_server(() => {
    (studio, _) = (set_up_studio(), sign_up("bob"))
    var labels = List<Text>()
    for (name, width, depth, diagonal) in [("ann", 90, 120, 150), ("bob", 120, 160, 200)] {
      labels.extend(["LF", "RF", "LB", "RB"].map(marker => "{name}:{marker}"))
      studio.calibrate(name, [
        ("LF", "RF", width),
        ("LB", "RB", width),
        ("LF", "LB", depth),
        ("RF", "RB", depth),
        ("LF", "RB", diagonal),
        ("RF", "LB", diagonal),
      ])
    }

    truth = List.filled_by(30, t => places.map(((x, y)) => point(x, y, t)))
    traded = swapped(truth, 10, 20, whole_bodies(4))
    expect studio.accept_and_export(studio.stage_frames(labels, traded)) == as_measured(truth)
  })
}

test "two whole performers who traded labels get their own back" {
  with_server(() => {
    (studio, _) = (set_up_studio(), sign_up("bob"))
    labels = studio.calibrate_rows(9)
    truth = List.filled_by(30, t => {
      List.filled_by(9, i => point(0, t, 100 * i)) + List.filled_by(9, i => point(400, t, 150 * i))
    })

    traded = swapped(truth, 10, 20, whole_bodies(9))
    expect studio.accept_and_export(studio.stage_frames(labels, traded)) == as_measured(truth)
  })
}

// ## Mix-ups that change partway through

const hip = 3

// Ann's elbow and the two sides of her wrist, and Bob's hip, knee and chest.
fn duet() -> List<Frame> {
  places = [(0, 0), (-70, 240), (70, 240), (200, 240), (200, 640), (500, 240)]
  List.filled_by(30, t => places.map(((x, z)) => point(x, t, z)))
}

// Her calibration has the inner marker nearer to the elbow by `skew`, and the outer one further.
fn Studio.stage_duet(self, frames: List<Frame>, skew: Int = 0) -> Text {
  _ = sign_up("bob")
  @calibrate("ann", [
    ("elbow", "inner", 250 - skew),
    ("elbow", "outer", 250 + skew),
    ("inner", "outer", 140),
  ])
  @calibrate("bob", [("hip", "knee", 400), ("hip", "chest", 300)])
  labels = ["ann:elbow", "ann:inner", "ann:outer", "bob:hip", "bob:knee", "bob:chest"]
  @stage_frames(labels.map(label => "{label}"), frames)
}

// Ann's outer marker trades labels with Bob's hip, or those two and her inner one pass theirs on.
type Mistake = pair | ring

// Each mistake comes with its start and its end.
fn mixed_up(take frames: List<Frame>, mistakes: [(Mistake, Int, Int)]) -> List<Frame> {
  for (mistake, start, end) in mistakes {
    if mistake is :ring { frames = mirrored(frames, start, end) }
    frames = swapped(frames, start, end, [(outer, hip)])
  }

  frames
}

const changing_mix_ups: List<List<(Mistake, Int, Int)>> = [
  [(:ring, 5, 15), (:pair, 15, 25)],
  [(:pair, 5, 10), (:ring, 10, 20), (:pair, 20, 25)],
]

test "a wrist isn't mirrored when its mix-up changes partway through" {
  mistakes = changing_mix_ups[each(0..changing_mix_ups.size)]
  with_server(() => {
    studio = set_up_studio()
    path = studio.stage_duet(mixed_up(duet(), mistakes))
    reductions = studio.repairs(path).filter_map(repair => repair.swap?.reduction_mm)
    expect studio.accept_and_export(path) == as_measured(duet())
    expect reductions.all(it => it > 0) and reductions.sum() == 7680.09
  })
}

test "a wrist isn't mirrored when its mix-up changes while one side is hidden" {
  with_server(() => {
    (studio, seen) = (set_up_studio(), hidden(duet(), inner, 13, 17))
    path = studio.stage_duet(mixed_up(seen, [(:pair, 5, 15), (:ring, 15, 25)]))
    expect_filled(studio.accept_and_export(path), duet(), [inner], 13, 17)
    expect studio.repairs(path).filter_map(repair => repair.fill?.text())
      == [`{"first_frame":13,"last_frame":16,"label":"ann:inner"}`]
  })
}

test "a flag stops the repair of one stretch of a mix-up, and the other is still right" {
  (number, mistakes) = (each(0, 1), changing_mix_ups[0])
  with_server(() => {
    studio = set_up_studio()
    path = studio.stage_duet(mixed_up(duet(), mistakes))
    expect flag(studio.ann, path, number) == 204
    expect studio.accept_and_export(path) == as_measured(mixed_up(duet(), [mistakes[number]]))
  })
}

test "a mirrored wrist whose distances fit just as well gets no swap" {
  with_server(() => {
    studio = set_up_studio()
    expect studio.repairs(studio.stage_duet(mirrored(duet(), 10, 20))).is_empty()
  })
}

test "a wrist that bends before a mix-up keeps its labels" {
  // In frame 5, the inner marker is just outside its own tolerance, and inside the outer one's.
  var bent = duet()
  for step, z in [247, 254, 261, 254, 247] { bent[3 + step][inner] = point(-70, 3 + step, z) }
  with_server(() => {
    studio = set_up_studio()
    path = studio.stage_duet(mixed_up(bent, [(:pair, 15, 25)]), skew: 1)
    expect studio.repairs(path).map(it => (it.swap?.first_frame, it.swap?.last_frame)) == [(15, 24)]
    expect studio.accept_and_export(path) == as_measured(bent)
  })
}

// ## Labels that are borrowed in a bend

const thigh = 1
const knee = 2

// Ann's leg, with her thigh 25 mm too far from her hip.
fn bent_leg(frame_count: Size) -> List<Frame> {
  List.filled_by(frame_count, t => [0, 275, 445, 845].map(z => point(0, t, z)))
}

// The knee is hidden in the stretch, and the thigh wears its label.
fn knee_on_thigh(frames: List<Frame>, start: Size, end: Size) -> List<Frame> {
  swapped(hidden(frames, knee, start, end), start, end, [(thigh, knee)])
}

fn Studio.stage_leg(self, frames: List<Frame>) -> Text {
  @calibrate("ann", [("hip", "thigh", 250), ("thigh", "knee", 170), ("knee", "ankle", 400)])
  @stage_frames(["ann:hip", "ann:thigh", "ann:knee", "ann:ankle"], frames)
}

const leg_moves =
  `"moves":[{"from":"ann:knee","to":"ann:thigh"},{"from":"ann:thigh","to":"ann:knee"}]`

const knee_fill = `{"first_frame":3,"last_frame":5,"label":"ann:knee"}`

test "a label that's borrowed while a joint is bent is given back, and its owner is filled" {
  with_server(() => {
    studio = set_up_studio()
    path = studio.stage_leg(knee_on_thigh(bent_leg(9), 3, 6))
    listed = studio.ann.get("{path}/repairs")
    expect listed.int_at("repairs.size") == 2
    expect listed.json_at("repairs.0.swap")
      == `{"first_frame":3,"last_frame":5,` + leg_moves + `,"reduction_mm":435.000}`
    expect listed.json_at("repairs.1.fill") == knee_fill

    expect_filled(studio.accept_and_export(path), bent_leg(9), [knee], 3, 6)
  })
}

test "a label that's borrowed for long in a bend is given back, and its owner's gap stays empty" {
  with_server(() => {
    studio = set_up_studio()
    path = studio.stage_leg(knee_on_thigh(bent_leg(40), 10, 30))
    listed = studio.ann.get("{path}/repairs")
    expect listed.int_at("repairs.size") == 1
    expect listed.json_at("repairs.0.swap")
      == `{"first_frame":10,"last_frame":29,` + leg_moves + `,"reduction_mm":2900.000}`
    expect studio.accept_and_export(path) == as_measured(hidden(bent_leg(40), knee, 10, 30))
  })
}

test "a bent leg whose labels are right only has its knee filled" {
  with_server(() => {
    studio = set_up_studio()
    listed = studio.ann.get("{studio.stage_leg(hidden(bent_leg(9), knee, 3, 6))}/repairs")
    expect listed.int_at("repairs.size") == 1
    expect listed.json_at("repairs.0.fill") == knee_fill
  })
}

// ## Tangled feet

const feet_labels: List<Text> = [
  "ann:heel", "ann:toe", "ann:inner", "ann:outer", "bob:heel", "bob:toe", "bob:inner", "bob:outer",
]

fn foot_label(name: Str) -> Size { feet_labels.find(name) else panic("it's on a foot") }

fn feet() -> List<Frame> {
  anns = [(0, 0), (0, 200), (-50, 160), (50, 150)]
  bobs = [(150, 0), (150, 240), (90, 190), (210, 180)]
  List.filled_by(100, t => (anns[..] + bobs).map(((x, z)) => point(x, t, z)))
}

// Each trade has two labels, a start and an end. Expects every measured position back
// under its own label, by swaps whose reductions add up to `total`, and no fills.
fn expect_feet_back(truth: List<Frame>, trades: [(Str, Str, Int, Int)], total: Millimeters) {
  var frames = copy truth
  for (ours, theirs, start, end) in trades {
    frames = swapped(frames, start, end, [(foot_label(ours), foot_label(theirs))])
  }

  (studio, _) = (set_up_studio(), sign_up("bob"))
  for (name, lengths) in [
    ("ann", [200, 168, 158, 64, 71, 100]),
    ("bob", [240, 199, 190, 78, 85, 120]),
  ] {
    studio.calibrate(name, [
      ("heel", "toe", lengths[0]),
      ("heel", "inner", lengths[1]),
      ("heel", "outer", lengths[2]),
      ("toe", "inner", lengths[3]),
      ("toe", "outer", lengths[4]),
      ("inner", "outer", lengths[5]),
    ])
  }

  path = studio.stage_frames(feet_labels, frames)
  expect studio.accept_and_export(path) == as_measured(truth)
  repairs = studio.repairs(path)
  expect repairs.all(repair => repair.swap is some(made) and made.reduction_mm > 0)
  expect repairs.filter_map(repair => repair.swap?.reduction_mm).sum() == total
}

test "a foot isn't mirrored after a short tangle in which its heel is traded" {
  with_server(
    () => expect_feet_back(
      feet(),
      [
        ("ann:toe", "bob:outer", 10, 90),
        ("ann:heel", "bob:inner", 25, 30),
        ("ann:inner", "bob:inner", 20, 30),
        ("ann:heel", "bob:heel", 10, 15),
      ],
      45159.93,
    )
  )
}

test "a foot isn't mirrored after a short tangle in which one side is hidden" {
  with_server(
    () => expect_feet_back(
      hidden(feet(), foot_label("ann:inner"), 8, 23),
      [
        ("ann:inner", "bob:outer", 15, 30),
        ("ann:inner", "bob:heel", 20, 35),
        ("ann:inner", "bob:toe", 10, 90),
      ],
      39970.417,
    )
  )
}

test "a foot isn't mirrored by a short tangle in the middle of a long trade of one side" {
  with_server(
    () => expect_feet_back(
      feet(),
      [
        ("ann:outer", "bob:outer", 10, 90),
        ("ann:heel", "bob:inner", 20, 35),
        ("ann:inner", "bob:toe", 25, 40),
      ],
      46750.715,
    )
  )
}

// ## Slim leads

fn with_long_gap(take frames: List<Frame>) -> List<Frame> {
  hidden(hidden(frames, inner, 10, 50), outer, 10, 50)
}

test "a lead of up to a tolerance a frame doesn't mirror a whole take" {
  to_outer = each(235, 239)  // The mirror image gains 12 mm a frame, or exactly 20.
  with_server(() => {
    studio = set_up_studio()
    path = studio.stage_wrist(uneven_wrist(30), 229, to_outer)
    expect studio.repairs(path).is_empty()
    expect studio.accept_and_export(path) == as_measured(uneven_wrist(30))
  })
}

test "a lead of more than a tolerance a frame exchanges two markers for a whole take" {
  with_server(() => {
    studio = set_up_studio()
    path = studio.stage_wrist(uneven_wrist(30), 229, 240)
    expect studio.repairs(path).map(repair => repair.swap)
      == [Span { first_frame: 0, last_frame: 29, reduction_mm: 660 }]
    expect studio.accept_and_export(path) == as_measured(mirrored(uneven_wrist(30), 0, 30))
  })
}

test "a slim lead doesn't mirror a wrist from a long gap to the end of the take" {
  var frames = with_long_gap(uneven_wrist(80))
  for t in 0..10 {
    frames[t] = [point(0, t, 0), point(-70, t, 218), point(65, t, 226)]
  }

  with_server(() => {
    studio = set_up_studio()
    expect studio.repairs(studio.stage_wrist(frames, 229, 235)).is_empty()
  })
}

test "the frames in which a swap moves nothing don't count against its lead" {
  with_server(() => {
    (studio, frames) = (set_up_studio(), with_long_gap(uneven_wrist(80)))
    path = studio.stage_wrist(frames, 229, 240)
    expect studio.repairs(path).filter_map(repair => repair.swap?.reduction_mm).sum() == 880
    expect studio.accept_and_export(path) == as_measured(mirrored(frames, 0, 80))
  })
}

test "a slim lead is enough for a swap whose ends the movement shows" {
  with_server(() => {
    studio = set_up_studio()
    path = studio.stage_wrist(mirrored(uneven_wrist(30), 10, 20), 246, 240)
    expect studio.repairs(path).map(repair => repair.swap)
      == [Span { first_frame: 10, last_frame: 19, reduction_mm: 120 }]
    expect studio.accept_and_export(path) == as_measured(uneven_wrist(30))
  })
}

// ## Small mishaps

// Ann's elbow, and then her wrist.
fn steady_forearm() -> List<Frame> { List.filled_by(31, t => [point(0, t, 0), point(250, t, 0)]) }

test "one stray sighting of a hidden elbow doesn't throw the wrist's fill off" {
  var with_wrist = hidden(steady_forearm(), 0, 3, 28)
  with_wrist[15][0] = point(2_000, 15, 0)
  frames = hidden(with_wrist, 1, 14, 17)
  with_server(() => {
    studio = set_up_studio()
    path = studio.stage_frames(["ann:elbow", "ann:wrist"], frames)
    expect studio.repairs(path).map(repair => repair.fill?.text())
      == [`{"first_frame":14,"last_frame":16,"label":"ann:wrist"}`]
    expect_filled(studio.accept_and_export(path), with_wrist, [1], 14, 17)
  })
}

// A step aside of 20 mm puts the elbow just two tolerances from where it was heading.
test "a fill follows a neighbor that misses its course by two tolerances, and no further" {
  cases: List<(Coordinate, Int)> = [(20, 270), (20.001, 250)]
  (aside, filled_x) = cases[each(0..cases.size)]
  var frames = hidden(steady_forearm(), 1, 14, 17)
  frames[15][0] = [aside, 15, 0]
  with_server(() => {
    studio = set_up_studio()
    path = studio.stage_frames(["ann:elbow", "ann:wrist"], frames)
    expect studio.repairs(path).map(repair => repair.fill?.text())
      == [`{"first_frame":14,"last_frame":16,"label":"ann:wrist"}`]

    wanted = [point(250, 14, 0), point(filled_x, 15, 0), point(250, 16, 0)]
    expect studio.accept_and_export(path)[14..=16].map(frame => frame[1])
      == wanted.map(entry => entry.map(it => Position.filled(it)))
  })
}

// The two have each other's labels in the stretch.
fn Studio.stage_rows(self, frames: List<Frame>, start: Size, end: Size) -> Text {
  _ = sign_up("bob")
  @stage_frames(@calibrate_rows(10), swapped(frames, start, end, whole_bodies(10)))
}

test "two performers who trade labels after a dropped frame get them back" {
  var seen = two_rows(60)
  for edit entry in seen[19] { entry = none }
  with_server(() => {
    studio = set_up_studio()
    path = studio.stage_rows(seen, 20, 60)
    repairs = studio.repairs(path)
    expect repairs.filter_map(repair => repair.swap)
      == [Span { first_frame: 20, last_frame: 59, reduction_mm: 36_000 }]
    expect repairs.size == 21
    expect_filled(
      studio.accept_and_export(path),
      two_rows(60),
      List.filled_by(20, label => label),
      19,
      20,
    )
  })
}

test "two performers who trade labels while one marker is hidden get them back" {
  seen = hidden(two_rows(60), 3, 20, 30)
  with_server(() => {
    studio = set_up_studio()
    path = studio.stage_rows(seen, 20, 30)
    expect studio.repairs(path).map(repair => repair.swap)
      == [Span { first_frame: 20, last_frame: 29, reduction_mm: 8_000 }, none]
    expect_filled(studio.accept_and_export(path), two_rows(60), [3], 20, 30)
  })
}

// How high a marker is that falls from frame 20 on.
fn falling(height: Int, t: Int) -> Int { max(0, height - max(t - 20, 0).pow(2) / 3) }

test "a marker that falls off doesn't take the label of one that's still on" {
  frames = List<Frame>.filled_by(240, t => [
    point(0, 0, 1_400),
    point(0, 60, 1_250),
    point(0, 40, falling(1_100, t)),
    point(0, -40, 1_100),
    point(250, 0, 1_100),
  ])

  with_server(() => {
    studio = set_up_studio()
    studio.calibrate("ann", [
      ("shoulder", "outer", 303),
      ("upper", "outer", 151),
      ("wrist", "outer", 253),
      ("inner", "outer", 80),
      ("upper", "inner", 180),
      ("shoulder", "upper", 162),
    ])
    path = studio.stage_frames(
      ["ann:shoulder", "ann:upper", "ann:outer", "ann:inner", "ann:wrist"],
      frames,
    )
    expect studio.repairs(path).is_empty()
    listed = json.decode<Problems>(studio.tom.get("{path}/problems").body).problems
    expect listed.map(it => "{it.kind} {it.labels.join(" ")} to {it.last_frame}").sorted() == [
      "distance ann:outer ann:inner to 239",
      "distance ann:outer ann:wrist to 239",
      "distance ann:shoulder ann:outer to 239",
      "distance ann:upper ann:outer to 239",
      "jump ann:outer to 78",
    ]
  })
}

test "a marker that has fallen off isn't given a hidden one's label" {
  truth = List<Frame>.filled_by(240, t => {
    [point(0, 0, 1_500), point(0, 0, falling(1_700, t)), point(200, 0, 0), point(400, 0, 0)]
  })

  seen = hidden(truth, 3, 150, 160)
  with_server(() => {
    (studio, _) = (set_up_studio(), sign_up("bob"))
    studio.calibrate("ann", [("head", "neck", 200)])
    studio.calibrate("bob", [("heel", "toe", 200)])
    path = studio.stage_frames(["ann:neck", "ann:head", "bob:heel", "bob:toe"], seen)
    expect studio.repairs(path).map(repair => repair.fill?.text())
      == [`{"first_frame":150,"last_frame":159,"label":"bob:toe"}`]
    expect_filled(studio.accept_and_export(path), truth, [3], 150, 160)
  })
}

// Ann's calibration is stale, so her wrist's mirror image leads by 12 mm a frame.
fn Studio.stage_stale_duet(self, frames: List<Frame>) -> Text {
  _ = sign_up("bob")
  var labels = List<Text>()
  for (name, to_inner, to_outer, across) in [("ann", 229, 235, 135), ("bob", 300, 375, 202)] {
    labels.extend(["elbow", "inner", "outer"].map(marker => "{name}:{marker}"))
    @calibrate(name, [
      ("elbow", "inner", to_inner),
      ("elbow", "outer", to_outer),
      ("inner", "outer", across),
    ])
  }

  @stage_frames(labels, frames)
}

fn stale_duet() -> List<Frame> {
  places = [(0, 0), (-70, 240), (63, 216), (1_000, 0), (916, 288), (1_105, 360)]
  List.filled_by(600, t => places.map(((x, z)) => point(x, t, z)))
}

test "a short trade doesn't get a wrist with a stale calibration mirrored" {
  traded = swapped(stale_duet(), 300, 310, whole_bodies(3))
  with_server(() => {
    studio = set_up_studio()
    path = studio.stage_stale_duet(traded)
    expect studio.repairs(path).map(repair => repair.swap)
      == [Span { first_frame: 300, last_frame: 309, reduction_mm: 5137.04 }]
    expect studio.accept_and_export(path) == as_measured(stale_duet())
  })
}

test "ten mirrored frames don't get the rest of a wrist with a stale calibration mirrored" {
  frames = mirrored(stale_duet(), 300, 310)
  with_server(() => {
    studio = set_up_studio()
    path = studio.stage_stale_duet(frames)
    expect studio.repairs(path).is_empty()
    expect studio.accept_and_export(path) == as_measured(frames)
  })
}

test "a slim lead mirrors the rest of a take if the flip at its start is a tenth as long" {
  with_server(() => {
    studio = set_up_studio()
    longer = studio.stage_wrist(mirrored(uneven_wrist(221), 0, 20), 229, 235)
    expect studio.repairs(longer).is_empty()

    path = studio.stage_wrist(mirrored(uneven_wrist(220), 0, 20), 229, 235)
    listed = studio.ann.get("{path}/repairs")
    expect listed.int_at("repairs.size") == 1
    expect listed.json_at("repairs.0.swap")
      == `{"first_frame":20,"last_frame":219,` + wrist_moves + `,"reduction_mm":2400.000}`
  })
}

test "a label that's borrowed for ten frames of a bend isn't spread to the rest of the take" {
  seen = List<Frame>.filled_by(600, t => [point(0, t, 0), point(0, t, 400 - min(t, 50)), none])
  frames = swapped(seen, 60, 70, [(1, 2)])
  with_server(() => {
    studio = set_up_studio()
    studio.calibrate("ann", [("hip", "knee", 400), ("hip", "thigh", 340)])
    path = studio.stage_frames(["ann:hip", "ann:knee", "ann:thigh"], frames)
    expect studio.repairs(path).map(repair => repair.fill?.text())
      == [`{"first_frame":60,"last_frame":69,"label":"ann:knee"}`]

    var exported = studio.accept_and_export(path)
    for t in 60..70 { expect exported[t][1].take() is some(:filled(_)) }
    expect exported == as_measured(frames)
  })
}

// ## What's private

test "a performer can't tell whether another has been calibrated" {
  two_worlds.run(with_server, worlds => {
    (tom, _, bo) = (hire("tom", "technician"), sign_up("ann"), sign_up("bo"))
    _ = worlds.secretly(
      owner: tom,
      outsiders: [bo, anonymous()],
      () => tom.put("/performers/ann/calibration", forearm),
    )
    for outsider in [bo, anonymous()] { _ = outsider.post(day_path, handshake) }
    worlds.also_get(["/performers/ann/calibration"])
  })
}

test "a performer can't tell that there's a take which they aren't in" {
  two_worlds.run(with_server, worlds => {
    (studio, cy) = (set_up_studio(), sign_up("cy"))
    expect studio.tom.put("/performers/cy/calibration", forearm).status() == 204
    expect studio.tom.post(day_path, handshake.replace("bo:", "cy:")).status() == 201
    secret = worlds.secretly(
      owner: studio.tom,
      outsiders: [cy, anonymous()],
      () => studio.tom.post(day_path, handshake),
    )
    for outsider in [cy, anonymous()] {
      _ = outsider.post(
        "/takes/{secret.text_at("id")}/swaps",
        exchange_body(0, 1, "ann:wrist", "bo:wrist"),
      )
    }

    worlds.also_get([day_path, "{day_path}?limit=1"])
  })
}

// ## Faults and generated requests

test "whatever fails, an upload that's retried is staged once, and whole" {
  with_server(() => {
    studio = set_up_studio()
    tom = studio.tom.with_header("idempotency-key", "handshake")
    first = simulate(() => tom.post(day_path, handshake))

    id = tom.post(day_path, handshake).text_at("id")
    if first.end is :status(201) { expect first.text_at("id") == id }
    expect tom.get(day_path).int_at("takes.size") == 1
    expect tom.get("/takes/{id}/preview").json_at("repaired.3.0") == handshake_entry("filled", 0, 3)
  })
}

test "whatever fails, a flag that was acknowledged is honored" {
  with_server(() => {
    studio = set_up_studio()
    path = studio.stage_handshake()
    reply = simulate(() => studio.ann.put("{path}/repairs/1/flag", "\{}"))

    expect accept(studio.sue, path) == 200
    exported = studio.sue.get("{path}/export")
    if reply.end is :status(204) { expect exported.json_at("frames.3.0") == "null" }
  })
}

test "whatever fails, a hand swap that's retried is made once, with its fills" {
  with_server(() => {
    studio = set_up_studio()
    path = studio.stage_wrist(mirrored_wrist_with_gap())
    tom = studio.tom.with_header("idempotency-key", "wrist")
    first = simulate(() => tom.post("{path}/swaps", wrist_swap(10, 19)))

    again = tom.post("{path}/swaps", wrist_swap(10, 19))
    expect again.status() == 201 and again.int_at("number") == 2
    if first.end is :status(201) { expect first.body == again.body }
    expect studio.verdicts(path) == "0 replaced, 1 replaced, 2 remains, 3 remains"
  })
}

// A customer here is one performer, who has a staged take with a flag, an accepted take, and one
// with hand swaps.
fn set_up_performer(name: Str) -> Customer {
  (performer, spare) = (sign_up(name), log_in(name))
  (technician, supervisor) = (hire("{name}-crew", "technician"), log_in("sue"))
  with_thumb = forearm.replace("}]", `},{"from":"elbow","to":"thumb","mm":240}]`)
  expect technician.put("/performers/{name}/calibration", with_thumb).status() == 204

  solo = "\{\"name\":\"{name}'s solo\",\"labels\":[\"{name}:elbow\",\"{name}:wrist\"],"
    + `"frames_per_second":120,"frames":[[[0,0,0],[250,0,0]],[[0,0,1],null],[[0,0,2],[250,0,2]]]}`
  paths = [0, 1].map(_ => "/takes/{technician.post(day_path, solo).text_at("id")}")
  expect flag(performer, paths[0], 0) == 204
  expect accept(supervisor, paths[1]) == 200

  // The wrist and the thumb have each other's labels throughout.
  (wrist, thumb) = ("{name}:wrist", "{name}:thumb")
  frames: List<Frame> = List.filled_by(4, t => [point(0, t, 0), point(240, t, 0), point(250, t, 0)])
  labels: List<Text> = ["{name}:elbow", wrist, thumb]
  sent = Upload { name: "{name}'s wave", frames_per_second: 120, labels, frames }
  swaps = "/takes/{technician.post(day_path, json.encode(sent)).text_at("id")}/swaps"
  for at in 0..2 {
    expect technician.post(swaps, exchange_body(at, at, wrist, thumb)).status() == 201
  }

  expect technician.delete("{swaps}/1").status() == 204

  Customer {
    people: [performer],
    staff: [supervisor, technician],
    staff_only: [
      "PUT /members/:name/role",
      "PUT /performers/:name/calibration",
      "POST /days/:day/takes",
      "DELETE /takes/:id",
      "POST /takes/:id/accept",
      "GET /takes/:id/export",
      "GET /takes/:id/problems",
      "POST /takes/:id/swaps",
      "DELETE /takes/:id/swaps/:number",
    ],
    leavers: [(spare, spare.new_request("POST", "/logout", ""))],
  }
}

test "no route lets a performer see or change a take that they aren't in" {
  set_time_limit(5m)
  access_test.run(with_server, set_up_performer)
}

test "no sequence of requests breaks a rule or causes a panic" (seed: request_search.Seed) {
  request_search.run(with_server, seed, set_up_performer)
}
