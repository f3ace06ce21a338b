// A reflection, or a marker that falls off, doesn't spoil its neighbors' fills or labels.
import json
import server/scenarios
import ../capture { Frame }
import ../clean { Position }
import ../geometry { Coordinate }
import ../main { with_server }
import ../markers { hidden, point }
import ./helpers { Problems, expect_filled, set_up_studio, sign_up }

with scenarios

// ## Fills next to a stray

// Ann's elbow, and then her wrist.
fn steady_forearm() -> List<Frame> { List.filled_by(31, t => [point(0, t, 0), point(250, t, 0)]) }

test "one stray sighting of a hidden elbow doesn't throw the wrist's fill off" {
  var with_wrist = hidden(steady_forearm(), 0, 3, 28)
  with_wrist[15][0] = point(2_000, 15, 0)
  frames = hidden(with_wrist, 1, 14, 17)
  with_server(() => {
    studio = set_up_studio()
    path = studio.stage_frames(["ann:elbow", "ann:wrist"], frames)
    expect studio.repairs(path).map(repair => repair.fill?.text())
      == [`{"first_frame":14,"last_frame":16,"label":"ann:wrist"}`]
    expect_filled(studio.accept_and_export(path), with_wrist, [1], 14, 17)
  })
}

// A step aside of 20 mm puts the elbow just two tolerances from where it was heading.
test "a fill follows a neighbor that misses its course by two tolerances, and no further" {
  cases: List<(Coordinate, Int)> = [(20, 270), (20.001, 250)]
  (aside, filled_x) = cases[each(0..cases.size)]
  var frames = hidden(steady_forearm(), 1, 14, 17)
  frames[15][0] = [aside, 15, 0]
  with_server(() => {
    studio = set_up_studio()
    path = studio.stage_frames(["ann:elbow", "ann:wrist"], frames)
    expect studio.repairs(path).map(repair => repair.fill?.text())
      == [`{"first_frame":14,"last_frame":16,"label":"ann:wrist"}`]

    wanted = [point(250, 14, 0), point(filled_x, 15, 0), point(250, 16, 0)]
    expect studio.accept_and_export(path)[14..=16].map(frame => frame[1])
      == wanted.map(entry => entry.map(it => Position.filled(it)))
  })
}

// ## Markers that fall off

// How high a marker is that falls from frame 20 on.
fn falling(height: Int, t: Int) -> Int { max(0, height - max(t - 20, 0).pow(2) / 3) }

test "a marker that falls off doesn't take the label of one that's still on" {
  frames = List<Frame>.filled_by(240, t => [
    point(0, 0, 1_400),
    point(0, 60, 1_250),
    point(0, 40, falling(1_100, t)),
    point(0, -40, 1_100),
    point(250, 0, 1_100),
  ])

  with_server(() => {
    studio = set_up_studio()
    studio.calibrate("ann", [
      ("shoulder", "outer", 303),
      ("upper", "outer", 151),
      ("wrist", "outer", 253),
      ("inner", "outer", 80),
      ("upper", "inner", 180),
      ("shoulder", "upper", 162),
    ])
    path = studio.stage_frames(
      ["ann:shoulder", "ann:upper", "ann:outer", "ann:inner", "ann:wrist"],
      frames,
    )
    expect studio.repairs(path).is_empty()
    listed = json.decode<Problems>(studio.tom.get("{path}/problems").body).problems
    expect listed.map(it => "{it.kind} {it.labels.join(" ")} to {it.last_frame}").sorted() == [
      "distance ann:outer ann:inner to 239",
      "distance ann:outer ann:wrist to 239",
      "distance ann:shoulder ann:outer to 239",
      "distance ann:upper ann:outer to 239",
      "jump ann:outer to 78",
    ]
  })
}

test "a marker that has fallen off isn't given a hidden one's label" {
  truth = List<Frame>.filled_by(240, t => {
    [point(0, 0, 1_500), point(0, 0, falling(1_700, t)), point(200, 0, 0), point(400, 0, 0)]
  })

  seen = hidden(truth, 3, 150, 160)
  with_server(() => {
    (studio, _) = (set_up_studio(), sign_up("bob"))
    studio.calibrate("ann", [("head", "neck", 200)])
    studio.calibrate("bob", [("heel", "toe", 200)])
    path = studio.stage_frames(["ann:neck", "ann:head", "bob:heel", "bob:toe"], seen)
    expect studio.repairs(path).map(repair => repair.fill?.text())
      == [`{"first_frame":150,"last_frame":159,"label":"bob:toe"}`]
    expect_filled(studio.accept_and_export(path), truth, [3], 150, 160)
  })
}
