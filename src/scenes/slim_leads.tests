// A labeling that fits only a little better may be due to a stale calibration.
import server/scenarios
import ../capture { Frame }
import ../main { with_server }
import ../markers { hidden, point, swapped, whole_bodies }
import ./helpers { Span, Studio, as_measured, set_up_studio, sign_up }
import ./samples { inner, mirrored, outer, uneven_wrist, wrist_moves }

with scenarios

// ## How much of a lead is enough

fn with_long_gap(take frames: List<Frame>) -> List<Frame> {
  hidden(hidden(frames, inner, 10, 50), outer, 10, 50)
}

test "a lead of up to a tolerance a frame doesn't mirror a whole take" {
  to_outer = each(235, 239)  // The mirror image gains 12 mm a frame, or exactly 20.
  with_server(() => {
    studio = set_up_studio()
    path = studio.stage_wrist(uneven_wrist(30), 229, to_outer)
    expect studio.repairs(path).is_empty()
    expect studio.accept_and_export(path) == as_measured(uneven_wrist(30))
  })
}

test "a lead of more than a tolerance a frame exchanges two markers for a whole take" {
  with_server(() => {
    studio = set_up_studio()
    path = studio.stage_wrist(uneven_wrist(30), 229, 240)
    expect studio.repairs(path).map(repair => repair.swap)
      == [Span { first_frame: 0, last_frame: 29, reduction_mm: 660 }]
    expect studio.accept_and_export(path) == as_measured(mirrored(uneven_wrist(30), 0, 30))
  })
}

test "a slim lead doesn't mirror a wrist from a long gap to the end of the take" {
  var frames = with_long_gap(uneven_wrist(80))
  for t in 0..10 {
    frames[t] = [point(0, t, 0), point(-70, t, 218), point(65, t, 226)]
  }

  with_server(() => {
    studio = set_up_studio()
    expect studio.repairs(studio.stage_wrist(frames, 229, 235)).is_empty()
  })
}

test "the frames in which a swap moves nothing don't count against its lead" {
  with_server(() => {
    (studio, frames) = (set_up_studio(), with_long_gap(uneven_wrist(80)))
    path = studio.stage_wrist(frames, 229, 240)
    expect studio.repairs(path).filter_map(repair => repair.swap?.reduction_mm).sum() == 880
    expect studio.accept_and_export(path) == as_measured(mirrored(frames, 0, 80))
  })
}

test "a slim lead is enough for a swap whose ends the movement shows" {
  with_server(() => {
    studio = set_up_studio()
    path = studio.stage_wrist(mirrored(uneven_wrist(30), 10, 20), 246, 240)
    expect studio.repairs(path).map(repair => repair.swap)
      == [Span { first_frame: 10, last_frame: 19, reduction_mm: 120 }]
    expect studio.accept_and_export(path) == as_measured(uneven_wrist(30))
  })
}

// ## Short mistakes next to a slim lead

// Ann's calibration is stale, so her wrist's mirror image leads by 12 mm a frame.
fn Studio.stage_stale_duet(self, frames: List<Frame>) -> Text {
  _ = sign_up("bob")
  var labels = List<Text>()
  for (name, to_inner, to_outer, across) in [("ann", 229, 235, 135), ("bob", 300, 375, 202)] {
    labels.extend(["elbow", "inner", "outer"].map(marker => "{name}:{marker}"))
    @calibrate(name, [
      ("elbow", "inner", to_inner),
      ("elbow", "outer", to_outer),
      ("inner", "outer", across),
    ])
  }

  @stage_frames(labels, frames)
}

fn stale_duet() -> List<Frame> {
  places = [(0, 0), (-70, 240), (63, 216), (1_000, 0), (916, 288), (1_105, 360)]
  List.filled_by(600, t => places.map(((x, z)) => point(x, t, z)))
}

test "a short trade doesn't get a wrist with a stale calibration mirrored" {
  traded = swapped(stale_duet(), 300, 310, whole_bodies(3))
  with_server(() => {
    studio = set_up_studio()
    path = studio.stage_stale_duet(traded)
    expect studio.repairs(path).map(repair => repair.swap)
      == [Span { first_frame: 300, last_frame: 309, reduction_mm: 5137.04 }]
    expect studio.accept_and_export(path) == as_measured(stale_duet())
  })
}

test "ten mirrored frames don't get the rest of a wrist with a stale calibration mirrored" {
  frames = mirrored(stale_duet(), 300, 310)
  with_server(() => {
    studio = set_up_studio()
    path = studio.stage_stale_duet(frames)
    expect studio.repairs(path).is_empty()
    expect studio.accept_and_export(path) == as_measured(frames)
  })
}

test "a slim lead mirrors the rest of a take if the flip at its start is a tenth as long" {
  with_server(() => {
    studio = set_up_studio()
    longer = studio.stage_wrist(mirrored(uneven_wrist(221), 0, 20), 229, 235)
    expect studio.repairs(longer).is_empty()

    path = studio.stage_wrist(mirrored(uneven_wrist(220), 0, 20), 229, 235)
    listed = studio.ann.get("{path}/repairs")
    expect listed.int_at("repairs.size") == 1
    expect listed.json_at("repairs.0.swap")
      == `{"first_frame":20,"last_frame":219,` + wrist_moves + `,"reduction_mm":2400.000}`
  })
}
