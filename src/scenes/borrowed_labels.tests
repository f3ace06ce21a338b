// The swaps that are proposed where a marker wears a hidden one's label, and not where it only
// bends.
import server/scenarios
import ../capture { Frame }
import ../main { with_server }
import ../markers { hidden, point, swapped }
import ./helpers { Studio, as_measured, expect_filled, flag, set_up_studio }
import ./samples { inner, mirrored, outer, wrist_moves }

with scenarios

// ## Borrowed labels

// Ann's elbow and the two markers on her wrist, moving steadily.
fn arm(frame_count: Size) -> List<Frame> {
  List.filled_by(frame_count, t => [point(0, t, 0), point(76, t, 238), point(0, t, 220)])
}

fn Studio.stage_arm(self, frames: List<Frame>) -> Text {
  @calibrate("ann", [("elbow", "inner", 250), ("elbow", "outer", 220), ("inner", "outer", 80)])
  @stage_frames(["ann:elbow", "ann:inner", "ann:outer"], frames)
}

// The outer marker is hidden in the stretch, and the inner one wears its label.
fn borrowed(frame_count: Size, start: Size, end: Size) -> List<Frame> {
  mirrored(hidden(arm(frame_count), outer, start, end), start, end)
}

test "a borrowed label is given back by one swap, and its owner is filled where it was" {
  with_server(() => {
    studio = set_up_studio()
    path = studio.stage_arm(borrowed(9, 3, 6))
    listed = studio.ann.get("{path}/repairs")
    expect listed.int_at("repairs.size") == 2
    expect listed.json_at("repairs.0.swap")
      == `{"first_frame":3,"last_frame":5,` + wrist_moves + `,"reduction_mm":89.034}`
    expect listed.json_at("repairs.1.fill")
      == `{"first_frame":3,"last_frame":5,"label":"ann:outer"}`

    expect_filled(studio.accept_and_export(path), arm(9), [outer], 3, 6)
  })
}

test "one flag stops the whole repair of a borrowed label" {
  with_server(() => {
    studio = set_up_studio()
    path = studio.stage_arm(borrowed(9, 3, 6))
    expect flag(studio.ann, path, 0) == 204
    expect studio.ann.get("{path}/repairs").text_at("repairs.1.status") == "held"
    expect studio.accept_and_export(path) == as_measured(borrowed(9, 3, 6))
  })
}

test "giving back a label that was borrowed for long leaves its owner's gap empty" {
  with_server(() => {
    studio = set_up_studio()
    path = studio.stage_arm(borrowed(40, 10, 30))
    listed = studio.ann.get("{path}/repairs")
    expect listed.int_at("repairs.size") == 1
    expect listed.json_at("repairs.0.swap")
      == `{"first_frame":10,"last_frame":29,` + wrist_moves + `,"reduction_mm":593.560}`
    expect studio.accept_and_export(path) == as_measured(hidden(arm(40), outer, 10, 30))
  })
}

// ## Bends

// A bend puts the outer marker 2 mm outside the tolerance in frame 9.
fn bent_arm() -> List<Frame> {
  var frames = arm(19)
  for step, z in [224, 231, 238, 242, 238, 231, 224] {
    frames[6 + step][outer] = point(0, 6 + step, z)
  }

  frames
}

test "a marker that bends keeps its label, and its neighbor's long gap stays empty" {
  with_server(() => {
    (studio, frames) = (set_up_studio(), hidden(bent_arm(), inner, 2, 17))
    path = studio.stage_arm(frames)
    expect studio.ann.get("{path}/repairs").int_at("repairs.size") == 0
    expect studio.accept_and_export(path) == as_measured(frames)
  })
}

test "a marker that bends keeps its label, and its neighbor's short gap is filled" {
  with_server(() => {
    studio = set_up_studio()
    listed = studio.ann.get("{studio.stage_arm(hidden(bent_arm(), inner, 5, 14))}/repairs")
    expect listed.int_at("repairs.size") == 1
    expect listed.json_at("repairs.0.fill")
      == `{"first_frame":5,"last_frame":13,"label":"ann:inner"}`
  })
}

test "a marker that bends keeps its label when its neighbor's is swapped" {
  // Only the outer marker is calibrated against her finger, which trades labels with Bo's wrist.
  (finger, bo_wrist) = (3, 5)
  var frames = hidden(bent_arm(), inner, 0, 19)
  for t, edit frame in frames {
    if t > 9 { frame[outer] = point(0, t, 242) }  // The bend lasts.
    frame.extend([point(0, t, 330), point(600, t, 0), point(600, t, 250)])
  }

  tangled = swapped(frames, 11, 17, [(finger, bo_wrist)])
  with_server(() => {
    studio = set_up_studio()
    studio.calibrate("ann", [
      ("elbow", "inner", 250),
      ("elbow", "outer", 220),
      ("elbow", "finger", 330),
      ("outer", "finger", 105),
    ])
    labels = ["ann:elbow", "ann:inner", "ann:outer", "ann:finger", "bo:elbow", "bo:wrist"]
    path = studio.stage_frames(labels.map(label => "{label}"), tangled)
    expect studio.accept_and_export(path) == as_measured(frames)
  })
}

// ## Labels that are borrowed in a bend

const thigh = 1
const knee = 2

// Ann's leg, with her thigh 25 mm too far from her hip.
fn bent_leg(frame_count: Size) -> List<Frame> {
  List.filled_by(frame_count, t => [0, 275, 445, 845].map(z => point(0, t, z)))
}

// The knee is hidden in the stretch, and the thigh wears its label.
fn knee_on_thigh(frames: List<Frame>, start: Size, end: Size) -> List<Frame> {
  swapped(hidden(frames, knee, start, end), start, end, [(thigh, knee)])
}

fn Studio.stage_leg(self, frames: List<Frame>) -> Text {
  @calibrate("ann", [("hip", "thigh", 250), ("thigh", "knee", 170), ("knee", "ankle", 400)])
  @stage_frames(["ann:hip", "ann:thigh", "ann:knee", "ann:ankle"], frames)
}

const leg_moves =
  `"moves":[{"from":"ann:knee","to":"ann:thigh"},{"from":"ann:thigh","to":"ann:knee"}]`

const knee_fill = `{"first_frame":3,"last_frame":5,"label":"ann:knee"}`

test "a label that's borrowed while a joint is bent is given back, and its owner is filled" {
  with_server(() => {
    studio = set_up_studio()
    path = studio.stage_leg(knee_on_thigh(bent_leg(9), 3, 6))
    listed = studio.ann.get("{path}/repairs")
    expect listed.int_at("repairs.size") == 2
    expect listed.json_at("repairs.0.swap")
      == `{"first_frame":3,"last_frame":5,` + leg_moves + `,"reduction_mm":435.000}`
    expect listed.json_at("repairs.1.fill") == knee_fill

    expect_filled(studio.accept_and_export(path), bent_leg(9), [knee], 3, 6)
  })
}

test "a label that's borrowed for long in a bend is given back, and its owner's gap stays empty" {
  with_server(() => {
    studio = set_up_studio()
    path = studio.stage_leg(knee_on_thigh(bent_leg(40), 10, 30))
    listed = studio.ann.get("{path}/repairs")
    expect listed.int_at("repairs.size") == 1
    expect listed.json_at("repairs.0.swap")
      == `{"first_frame":10,"last_frame":29,` + leg_moves + `,"reduction_mm":2900.000}`
    expect studio.accept_and_export(path) == as_measured(hidden(bent_leg(40), knee, 10, 30))
  })
}

test "a bent leg whose labels are right only has its knee filled" {
  with_server(() => {
    studio = set_up_studio()
    listed = studio.ann.get("{studio.stage_leg(hidden(bent_leg(9), knee, 3, 6))}/repairs")
    expect listed.int_at("repairs.size") == 1
    expect listed.json_at("repairs.0.fill") == knee_fill
  })
}

test "a label that's borrowed for ten frames of a bend isn't spread to the rest of the take" {
  seen = List<Frame>.filled_by(600, t => [point(0, t, 0), point(0, t, 400 - min(t, 50)), none])
  frames = swapped(seen, 60, 70, [(1, 2)])
  with_server(() => {
    studio = set_up_studio()
    studio.calibrate("ann", [("hip", "knee", 400), ("hip", "thigh", 340)])
    path = studio.stage_frames(["ann:hip", "ann:knee", "ann:thigh"], frames)
    expect studio.repairs(path).map(repair => repair.fill?.text())
      == [`{"first_frame":60,"last_frame":69,"label":"ann:knee"}`]

    var exported = studio.accept_and_export(path)
    for t in 60..70 { expect exported[t][1].take() is some(:filled(_)) }
    expect exported == as_measured(frames)
  })
}
