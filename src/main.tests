// Scenes run the real server on a simulated network, disk and clock. These check what holds across
// all its routes, and src/scenes/ has a file for each subject.
import json
import server/access_test { Customer }
import server/request_search
import server/scenarios { anonymous }
import server/two_worlds
import ./capture { Frame }
import ./markers { point }
import ./upload { Upload }
import ./scenes/helpers {
  accept, day_path, exchange_body, flag, hire, log_in, set_up_studio, sign_up, wrist_swap,
}
import ./scenes/samples { forearm, handshake, handshake_entry, mirrored_wrist_with_gap }

with scenarios

pub fn with_server(scene: fn()) {
  scenarios.run(main, settings: ["SUPERVISOR_NAME=sue", "SUPERVISOR_PASSWORD=sue password"], scene)
}

// ## What's private

test "a performer can't tell whether another has been calibrated" {
  two_worlds.run(with_server, worlds => {
    (tom, _, bo) = (hire("tom", "technician"), sign_up("ann"), sign_up("bo"))
    _ = worlds.secretly(
      owner: tom,
      outsiders: [bo, anonymous()],
      () => tom.put("/performers/ann/calibration", forearm),
    )
    for outsider in [bo, anonymous()] { _ = outsider.post(day_path, handshake) }
    worlds.also_get(["/performers/ann/calibration"])
  })
}

test "a performer can't tell that there's a take which they aren't in" {
  two_worlds.run(with_server, worlds => {
    (studio, cy) = (set_up_studio(), sign_up("cy"))
    expect studio.tom.put("/performers/cy/calibration", forearm).status() == 204
    expect studio.tom.post(day_path, handshake.replace("bo:", "cy:")).status() == 201
    secret = worlds.secretly(
      owner: studio.tom,
      outsiders: [cy, anonymous()],
      () => studio.tom.post(day_path, handshake),
    )
    for outsider in [cy, anonymous()] {
      _ = outsider.post(
        "/takes/{secret.text_at("id")}/swaps",
        exchange_body(0, 1, "ann:wrist", "bo:wrist"),
      )
    }

    worlds.also_get([day_path, "{day_path}?limit=1"])
  })
}

// ## Faults and generated requests

test "whatever fails, an upload that's retried is staged once, and whole" {
  with_server(() => {
    studio = set_up_studio()
    tom = studio.tom.with_header("idempotency-key", "handshake")
    first = simulate(() => tom.post(day_path, handshake))

    id = tom.post(day_path, handshake).text_at("id")
    if first.end is :status(201) { expect first.text_at("id") == id }
    expect tom.get(day_path).int_at("takes.size") == 1
    expect tom.get("/takes/{id}/preview").json_at("repaired.3.0") == handshake_entry("filled", 0, 3)
  })
}

test "whatever fails, a flag that was acknowledged is honored" {
  with_server(() => {
    studio = set_up_studio()
    path = studio.stage_handshake()
    reply = simulate(() => studio.ann.put("{path}/repairs/1/flag", "\{}"))

    expect accept(studio.sue, path) == 200
    exported = studio.sue.get("{path}/export")
    if reply.end is :status(204) { expect exported.json_at("frames.3.0") == "null" }
  })
}

test "whatever fails, a hand swap that's retried is made once, with its fills" {
  with_server(() => {
    studio = set_up_studio()
    path = studio.stage_wrist(mirrored_wrist_with_gap())
    tom = studio.tom.with_header("idempotency-key", "wrist")
    first = simulate(() => tom.post("{path}/swaps", wrist_swap(10, 19)))

    again = tom.post("{path}/swaps", wrist_swap(10, 19))
    expect again.status() == 201 and again.int_at("number") == 2
    if first.end is :status(201) { expect first.body == again.body }
    expect studio.verdicts(path) == "0 replaced, 1 replaced, 2 remains, 3 remains"
  })
}

// A customer here is one performer, who has a staged take with a flag, an accepted take, and one
// with hand swaps.
fn set_up_performer(name: Str) -> Customer {
  (performer, spare) = (sign_up(name), log_in(name))
  (technician, supervisor) = (hire("{name}-crew", "technician"), log_in("sue"))
  with_thumb = forearm.replace("}]", `},{"from":"elbow","to":"thumb","mm":240}]`)
  expect technician.put("/performers/{name}/calibration", with_thumb).status() == 204

  solo = "\{\"name\":\"{name}'s solo\",\"labels\":[\"{name}:elbow\",\"{name}:wrist\"],"
    + `"frames_per_second":120,"frames":[[[0,0,0],[250,0,0]],[[0,0,1],null],[[0,0,2],[250,0,2]]]}`
  paths = [0, 1].map(_ => "/takes/{technician.post(day_path, solo).text_at("id")}")
  expect flag(performer, paths[0], 0) == 204
  expect accept(supervisor, paths[1]) == 200

  // The wrist and the thumb have each other's labels throughout.
  (wrist, thumb) = ("{name}:wrist", "{name}:thumb")
  frames: List<Frame> = List.filled_by(4, t => [point(0, t, 0), point(240, t, 0), point(250, t, 0)])
  labels: List<Text> = ["{name}:elbow", wrist, thumb]
  sent = Upload { name: "{name}'s wave", frames_per_second: 120, labels, frames }
  swaps = "/takes/{technician.post(day_path, json.encode(sent)).text_at("id")}/swaps"
  for at in 0..2 {
    expect technician.post(swaps, exchange_body(at, at, wrist, thumb)).status() == 201
  }

  expect technician.delete("{swaps}/1").status() == 204

  Customer {
    people: [performer],
    staff: [supervisor, technician],
    staff_only: [
      "PUT /members/:name/role",
      "PUT /performers/:name/calibration",
      "POST /days/:day/takes",
      "DELETE /takes/:id",
      "POST /takes/:id/accept",
      "GET /takes/:id/export",
      "GET /takes/:id/problems",
      "POST /takes/:id/swaps",
      "DELETE /takes/:id/swaps/:number",
    ],
    leavers: [(spare, spare.new_request("POST", "/logout", ""))],
  }
}

test "no route lets a performer see or change a take that they aren't in" {
  set_time_limit(5m)
  access_test.run(with_server, set_up_performer)
}

test "no sequence of requests breaks a rule or causes a panic" (seed: request_search.Seed) {
  request_search.run(with_server, seed, set_up_performer)
}
