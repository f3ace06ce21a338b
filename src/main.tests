// These tests run the real server on a simulated network, disk and clock.
import json
import server/access_test { Customer }
import server/request_search
import server/scenarios { anonymous }
import server/two_worlds
import ./capture { Frame }
import ./clean { Position }
import ./geometry { Coordinate }
import ./markers { hidden, point, swapped, whole_bodies }
import ./upload { Upload }
import ./scenes/helpers {
  Problems, Span, Studio, accept, as_measured, day_path, exchange_body, expect_filled, flag, hire,
  log_in, set_up_studio, sign_up, wrist_swap,
}
import ./scenes/samples {
  forearm, handshake, handshake_entry, inner, mirrored, mirrored_wrist_with_gap, outer,
  uneven_wrist, wrist_moves,
}

with scenarios

pub fn with_server(scene: fn()) {
  scenarios.run(main, settings: ["SUPERVISOR_NAME=sue", "SUPERVISOR_PASSWORD=sue password"], scene)
}

// ## Slim leads

fn with_long_gap(take frames: List<Frame>) -> List<Frame> {
  hidden(hidden(frames, inner, 10, 50), outer, 10, 50)
}

test "a lead of up to a tolerance a frame doesn't mirror a whole take" {
  to_outer = each(235, 239)  // The mirror image gains 12 mm a frame, or exactly 20.
  with_server(() => {
    studio = set_up_studio()
    path = studio.stage_wrist(uneven_wrist(30), 229, to_outer)
    expect studio.repairs(path).is_empty()
    expect studio.accept_and_export(path) == as_measured(uneven_wrist(30))
  })
}

test "a lead of more than a tolerance a frame exchanges two markers for a whole take" {
  with_server(() => {
    studio = set_up_studio()
    path = studio.stage_wrist(uneven_wrist(30), 229, 240)
    expect studio.repairs(path).map(repair => repair.swap)
      == [Span { first_frame: 0, last_frame: 29, reduction_mm: 660 }]
    expect studio.accept_and_export(path) == as_measured(mirrored(uneven_wrist(30), 0, 30))
  })
}

test "a slim lead doesn't mirror a wrist from a long gap to the end of the take" {
  var frames = with_long_gap(uneven_wrist(80))
  for t in 0..10 {
    frames[t] = [point(0, t, 0), point(-70, t, 218), point(65, t, 226)]
  }

  with_server(() => {
    studio = set_up_studio()
    expect studio.repairs(studio.stage_wrist(frames, 229, 235)).is_empty()
  })
}

test "the frames in which a swap moves nothing don't count against its lead" {
  with_server(() => {
    (studio, frames) = (set_up_studio(), with_long_gap(uneven_wrist(80)))
    path = studio.stage_wrist(frames, 229, 240)
    expect studio.repairs(path).filter_map(repair => repair.swap?.reduction_mm).sum() == 880
    expect studio.accept_and_export(path) == as_measured(mirrored(frames, 0, 80))
  })
}

test "a slim lead is enough for a swap whose ends the movement shows" {
  with_server(() => {
    studio = set_up_studio()
    path = studio.stage_wrist(mirrored(uneven_wrist(30), 10, 20), 246, 240)
    expect studio.repairs(path).map(repair => repair.swap)
      == [Span { first_frame: 10, last_frame: 19, reduction_mm: 120 }]
    expect studio.accept_and_export(path) == as_measured(uneven_wrist(30))
  })
}

// ## Small mishaps

// Ann's elbow, and then her wrist.
fn steady_forearm() -> List<Frame> { List.filled_by(31, t => [point(0, t, 0), point(250, t, 0)]) }

test "one stray sighting of a hidden elbow doesn't throw the wrist's fill off" {
  var with_wrist = hidden(steady_forearm(), 0, 3, 28)
  with_wrist[15][0] = point(2_000, 15, 0)
  frames = hidden(with_wrist, 1, 14, 17)
  with_server(() => {
    studio = set_up_studio()
    path = studio.stage_frames(["ann:elbow", "ann:wrist"], frames)
    expect studio.repairs(path).map(repair => repair.fill?.text())
      == [`{"first_frame":14,"last_frame":16,"label":"ann:wrist"}`]
    expect_filled(studio.accept_and_export(path), with_wrist, [1], 14, 17)
  })
}

// A step aside of 20 mm puts the elbow just two tolerances from where it was heading.
test "a fill follows a neighbor that misses its course by two tolerances, and no further" {
  cases: List<(Coordinate, Int)> = [(20, 270), (20.001, 250)]
  (aside, filled_x) = cases[each(0..cases.size)]
  var frames = hidden(steady_forearm(), 1, 14, 17)
  frames[15][0] = [aside, 15, 0]
  with_server(() => {
    studio = set_up_studio()
    path = studio.stage_frames(["ann:elbow", "ann:wrist"], frames)
    expect studio.repairs(path).map(repair => repair.fill?.text())
      == [`{"first_frame":14,"last_frame":16,"label":"ann:wrist"}`]

    wanted = [point(250, 14, 0), point(filled_x, 15, 0), point(250, 16, 0)]
    expect studio.accept_and_export(path)[14..=16].map(frame => frame[1])
      == wanted.map(entry => entry.map(it => Position.filled(it)))
  })
}

// How high a marker is that falls from frame 20 on.
fn falling(height: Int, t: Int) -> Int { max(0, height - max(t - 20, 0).pow(2) / 3) }

test "a marker that falls off doesn't take the label of one that's still on" {
  frames = List<Frame>.filled_by(240, t => [
    point(0, 0, 1_400),
    point(0, 60, 1_250),
    point(0, 40, falling(1_100, t)),
    point(0, -40, 1_100),
    point(250, 0, 1_100),
  ])

  with_server(() => {
    studio = set_up_studio()
    studio.calibrate("ann", [
      ("shoulder", "outer", 303),
      ("upper", "outer", 151),
      ("wrist", "outer", 253),
      ("inner", "outer", 80),
      ("upper", "inner", 180),
      ("shoulder", "upper", 162),
    ])
    path = studio.stage_frames(
      ["ann:shoulder", "ann:upper", "ann:outer", "ann:inner", "ann:wrist"],
      frames,
    )
    expect studio.repairs(path).is_empty()
    listed = json.decode<Problems>(studio.tom.get("{path}/problems").body).problems
    expect listed.map(it => "{it.kind} {it.labels.join(" ")} to {it.last_frame}").sorted() == [
      "distance ann:outer ann:inner to 239",
      "distance ann:outer ann:wrist to 239",
      "distance ann:shoulder ann:outer to 239",
      "distance ann:upper ann:outer to 239",
      "jump ann:outer to 78",
    ]
  })
}

test "a marker that has fallen off isn't given a hidden one's label" {
  truth = List<Frame>.filled_by(240, t => {
    [point(0, 0, 1_500), point(0, 0, falling(1_700, t)), point(200, 0, 0), point(400, 0, 0)]
  })

  seen = hidden(truth, 3, 150, 160)
  with_server(() => {
    (studio, _) = (set_up_studio(), sign_up("bob"))
    studio.calibrate("ann", [("head", "neck", 200)])
    studio.calibrate("bob", [("heel", "toe", 200)])
    path = studio.stage_frames(["ann:neck", "ann:head", "bob:heel", "bob:toe"], seen)
    expect studio.repairs(path).map(repair => repair.fill?.text())
      == [`{"first_frame":150,"last_frame":159,"label":"bob:toe"}`]
    expect_filled(studio.accept_and_export(path), truth, [3], 150, 160)
  })
}

// Ann's calibration is stale, so her wrist's mirror image leads by 12 mm a frame.
fn Studio.stage_stale_duet(self, frames: List<Frame>) -> Text {
  _ = sign_up("bob")
  var labels = List<Text>()
  for (name, to_inner, to_outer, across) in [("ann", 229, 235, 135), ("bob", 300, 375, 202)] {
    labels.extend(["elbow", "inner", "outer"].map(marker => "{name}:{marker}"))
    @calibrate(name, [
      ("elbow", "inner", to_inner),
      ("elbow", "outer", to_outer),
      ("inner", "outer", across),
    ])
  }

  @stage_frames(labels, frames)
}

fn stale_duet() -> List<Frame> {
  places = [(0, 0), (-70, 240), (63, 216), (1_000, 0), (916, 288), (1_105, 360)]
  List.filled_by(600, t => places.map(((x, z)) => point(x, t, z)))
}

test "a short trade doesn't get a wrist with a stale calibration mirrored" {
  traded = swapped(stale_duet(), 300, 310, whole_bodies(3))
  with_server(() => {
    studio = set_up_studio()
    path = studio.stage_stale_duet(traded)
    expect studio.repairs(path).map(repair => repair.swap)
      == [Span { first_frame: 300, last_frame: 309, reduction_mm: 5137.04 }]
    expect studio.accept_and_export(path) == as_measured(stale_duet())
  })
}

test "ten mirrored frames don't get the rest of a wrist with a stale calibration mirrored" {
  frames = mirrored(stale_duet(), 300, 310)
  with_server(() => {
    studio = set_up_studio()
    path = studio.stage_stale_duet(frames)
    expect studio.repairs(path).is_empty()
    expect studio.accept_and_export(path) == as_measured(frames)
  })
}

test "a slim lead mirrors the rest of a take if the flip at its start is a tenth as long" {
  with_server(() => {
    studio = set_up_studio()
    longer = studio.stage_wrist(mirrored(uneven_wrist(221), 0, 20), 229, 235)
    expect studio.repairs(longer).is_empty()

    path = studio.stage_wrist(mirrored(uneven_wrist(220), 0, 20), 229, 235)
    listed = studio.ann.get("{path}/repairs")
    expect listed.int_at("repairs.size") == 1
    expect listed.json_at("repairs.0.swap")
      == `{"first_frame":20,"last_frame":219,` + wrist_moves + `,"reduction_mm":2400.000}`
  })
}

// ## What's private

test "a performer can't tell whether another has been calibrated" {
  two_worlds.run(with_server, worlds => {
    (tom, _, bo) = (hire("tom", "technician"), sign_up("ann"), sign_up("bo"))
    _ = worlds.secretly(
      owner: tom,
      outsiders: [bo, anonymous()],
      () => tom.put("/performers/ann/calibration", forearm),
    )
    for outsider in [bo, anonymous()] { _ = outsider.post(day_path, handshake) }
    worlds.also_get(["/performers/ann/calibration"])
  })
}

test "a performer can't tell that there's a take which they aren't in" {
  two_worlds.run(with_server, worlds => {
    (studio, cy) = (set_up_studio(), sign_up("cy"))
    expect studio.tom.put("/performers/cy/calibration", forearm).status() == 204
    expect studio.tom.post(day_path, handshake.replace("bo:", "cy:")).status() == 201
    secret = worlds.secretly(
      owner: studio.tom,
      outsiders: [cy, anonymous()],
      () => studio.tom.post(day_path, handshake),
    )
    for outsider in [cy, anonymous()] {
      _ = outsider.post(
        "/takes/{secret.text_at("id")}/swaps",
        exchange_body(0, 1, "ann:wrist", "bo:wrist"),
      )
    }

    worlds.also_get([day_path, "{day_path}?limit=1"])
  })
}

// ## Faults and generated requests

test "whatever fails, an upload that's retried is staged once, and whole" {
  with_server(() => {
    studio = set_up_studio()
    tom = studio.tom.with_header("idempotency-key", "handshake")
    first = simulate(() => tom.post(day_path, handshake))

    id = tom.post(day_path, handshake).text_at("id")
    if first.end is :status(201) { expect first.text_at("id") == id }
    expect tom.get(day_path).int_at("takes.size") == 1
    expect tom.get("/takes/{id}/preview").json_at("repaired.3.0") == handshake_entry("filled", 0, 3)
  })
}

test "whatever fails, a flag that was acknowledged is honored" {
  with_server(() => {
    studio = set_up_studio()
    path = studio.stage_handshake()
    reply = simulate(() => studio.ann.put("{path}/repairs/1/flag", "\{}"))

    expect accept(studio.sue, path) == 200
    exported = studio.sue.get("{path}/export")
    if reply.end is :status(204) { expect exported.json_at("frames.3.0") == "null" }
  })
}

test "whatever fails, a hand swap that's retried is made once, with its fills" {
  with_server(() => {
    studio = set_up_studio()
    path = studio.stage_wrist(mirrored_wrist_with_gap())
    tom = studio.tom.with_header("idempotency-key", "wrist")
    first = simulate(() => tom.post("{path}/swaps", wrist_swap(10, 19)))

    again = tom.post("{path}/swaps", wrist_swap(10, 19))
    expect again.status() == 201 and again.int_at("number") == 2
    if first.end is :status(201) { expect first.body == again.body }
    expect studio.verdicts(path) == "0 replaced, 1 replaced, 2 remains, 3 remains"
  })
}

// A customer here is one performer, who has a staged take with a flag, an accepted take, and one
// with hand swaps.
fn set_up_performer(name: Str) -> Customer {
  (performer, spare) = (sign_up(name), log_in(name))
  (technician, supervisor) = (hire("{name}-crew", "technician"), log_in("sue"))
  with_thumb = forearm.replace("}]", `},{"from":"elbow","to":"thumb","mm":240}]`)
  expect technician.put("/performers/{name}/calibration", with_thumb).status() == 204

  solo = "\{\"name\":\"{name}'s solo\",\"labels\":[\"{name}:elbow\",\"{name}:wrist\"],"
    + `"frames_per_second":120,"frames":[[[0,0,0],[250,0,0]],[[0,0,1],null],[[0,0,2],[250,0,2]]]}`
  paths = [0, 1].map(_ => "/takes/{technician.post(day_path, solo).text_at("id")}")
  expect flag(performer, paths[0], 0) == 204
  expect accept(supervisor, paths[1]) == 200

  // The wrist and the thumb have each other's labels throughout.
  (wrist, thumb) = ("{name}:wrist", "{name}:thumb")
  frames: List<Frame> = List.filled_by(4, t => [point(0, t, 0), point(240, t, 0), point(250, t, 0)])
  labels: List<Text> = ["{name}:elbow", wrist, thumb]
  sent = Upload { name: "{name}'s wave", frames_per_second: 120, labels, frames }
  swaps = "/takes/{technician.post(day_path, json.encode(sent)).text_at("id")}/swaps"
  for at in 0..2 {
    expect technician.post(swaps, exchange_body(at, at, wrist, thumb)).status() == 201
  }

  expect technician.delete("{swaps}/1").status() == 204

  Customer {
    people: [performer],
    staff: [supervisor, technician],
    staff_only: [
      "PUT /members/:name/role",
      "PUT /performers/:name/calibration",
      "POST /days/:day/takes",
      "DELETE /takes/:id",
      "POST /takes/:id/accept",
      "GET /takes/:id/export",
      "GET /takes/:id/problems",
      "POST /takes/:id/swaps",
      "DELETE /takes/:id/swaps/:number",
    ],
    leavers: [(spare, spare.new_request("POST", "/logout", ""))],
  }
}

test "no route lets a performer see or change a take that they aren't in" {
  set_time_limit(5m)
  access_test.run(with_server, set_up_performer)
}

test "no sequence of requests breaks a rule or causes a panic" (seed: request_search.Seed) {
  request_search.run(with_server, seed, set_up_performer)
}
