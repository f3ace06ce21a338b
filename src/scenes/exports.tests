// Accepting a take, and exporting it as JSON or CSV.
import tasks
import server/scenarios { anonymous, kill, power_loss }
import ../capture { Frame }
import ../main { with_server }
import ../markers { point, swapped }
import ../upload { FrameRate }
import ./helpers { Studio, accept, day_path, flag, set_up_studio, wrist_swap }
import ./samples { forearm, handshake, handshake_entry, inner, mirrored_wrist }

with scenarios

// ## Accepting, and exporting as JSON

test "an accepted take is exported with its labels untangled and its fills marked" {
  with_server(() => {
    studio = set_up_studio()
    path = studio.stage_handshake()
    expect accept(studio.sue, path) == 200
    expect studio.ann.get(path).text_at("accepted.by") == "sue"

    exported = studio.sue.get("{path}/export")
    expect exported.json_at("labels") == `["ann:elbow","ann:wrist","bo:elbow","bo:wrist"]`
    expect exported.int_at("frames.size") == 9
    for frame in 0..9 {
      for label, x in [0, 250, 600, 350] {
        kind = if (frame, label) is (3, 0) | (7, 2) { "filled" } else { "measured" }
        expect exported.json_at("frames.{frame}.{label}") == handshake_entry(kind, x, frame)
      }
    }
  })
}

test "an export leaves out a flagged repair, and one that builds on it" {
  with_server(() => {
    studio = set_up_studio()
    path = studio.stage_handshake()
    expect flag(studio.bo, path, 0) == 204
    expect accept(studio.sue, path) == 200

    exported = studio.sue.get("{path}/export")
    expect exported.json_at("frames.3.1") == handshake_entry("measured", 350, 3)
    expect exported.json_at("frames.3.0") == "null"
    expect exported.json_at("frames.7.2") == handshake_entry("filled", 600, 7)
  })
}

test "each take is previewed and exported with its own frames, flags and limit" {
  with_server(() => {
    studio = set_up_studio()
    (flagged, plain) = (studio.stage_handshake(), studio.stage_handshake())
    other = handshake.replace(`"name"`, `"max_gap": 0, "name"`).replace("[0,0,0]", "[1,0,0]")
    strict = "/takes/{studio.tom.post(day_path, other).text_at("id")}"
    expect flag(studio.bo, flagged, 2) == 204

    for (path, first_x, ann_elbow, bo_elbow) in [
      (flagged, 0, handshake_entry("filled", 0, 3), "null"),
      (plain, 0, handshake_entry("filled", 0, 3), handshake_entry("filled", 600, 7)),
      (strict, 1, "null", "null"),
    ] {
      previewed = studio.ann.get("{path}/preview").json_at("repaired")
      expect accept(studio.sue, path) == 200
      exported = studio.sue.get("{path}/export")
      expect exported.json_at("frames") == previewed
      expect exported.json_at("frames.0.0") == handshake_entry("measured", first_x, 0)
      expect exported.json_at("frames.3.0") == ann_elbow
      expect exported.json_at("frames.7.2") == bo_elbow
    }
  })
}

test "only a supervisor accepts and exports, and in that order" {
  with_server(() => {
    studio = set_up_studio()
    path = studio.stage_handshake()
    expect studio.sue.get("{path}/export").status() == 409
    expect accept(studio.tom, path) == 403 and accept(studio.ann, path) == 403
    expect accept(studio.sue, "/takes/other") == 404
    expect accept(studio.sue, path) == 200
    for client in [studio.tom, studio.ann] { expect client.get("{path}/export").status() == 403 }
  })
}

test "nothing changes an export once its take is accepted" {
  with_server(() => {
    studio = set_up_studio()
    path = studio.stage_handshake()
    expect flag(studio.bo, path, 2) == 204
    expect accept(studio.sue, path) == 200
    exported = studio.sue.get("{path}/export").body

    expect accept(studio.sue, path) == 409
    expect flag(studio.ann, path, 0) == 409
    expect studio.bo.delete("{path}/repairs/2/flag").status() == 409
    expect studio.tom.put("/performers/ann/calibration", forearm.replace("250", "350")).status()
      == 204
    power_loss()
    scenarios.start([])
    expect studio.sue.get("{path}/export").body == exported
  })
}

test "a flag that races with the acceptance is either honored or refused" {
  with_server(() => {
    studio = set_up_studio()
    path = studio.stage_handshake()
    replies = simulate(only: [], () => tasks.map_index(2, i => {
      if i == 0 { return studio.ann.put("{path}/repairs/1/flag", "\{}") }
      expect accept(studio.sue, path) == 200
      studio.sue.get("{path}/export")
    }))

    is_filled = replies[1].json_at("frames.3.0") != "null"
    expect replies[0].status() == if is_filled { 409 } else { 204 }
  })
}

// ## Exporting as CSV

fn Studio.accept_and_export_csv(self, path: Str) -> Text {
  expect accept(@sue, path) == 200
  reply = @sue.get("{path}/export?format=csv")
  expect reply.status() == 200 and reply.header("content-type") == "text/csv; charset=utf-8"
  reply.body
}

fn as_lines(lines: [Str]) -> Text { lines.map(line => "{line}\r\n").join("") }

const forearm_labels: List<Text> = ["ann:wrist", "ann:elbow"]

const forearm_headings =
  "frame,seconds,ann:wrist.x,ann:wrist.y,ann:wrist.z,ann:elbow.x,ann:elbow.y,ann:elbow.z"

fn forearm_frames() -> List<Frame> { List.filled_by(3, t => [point(250, t, 0), point(0, t, 0)]) }

test "a CSV has the headings, and then a line for each frame" {
  with_server(() => {
    studio = set_up_studio()
    path = studio.stage_frames(forearm_labels, forearm_frames())
    expect studio.accept_and_export_csv(path) == as_lines([
      forearm_headings,
      "0,0.000000,250.000,0.000,0.000,0.000,0.000,0.000",
      "1,0.008333,250.000,1.000,0.000,0.000,1.000,0.000",
      "2,0.016667,250.000,2.000,0.000,0.000,2.000,0.000",
    ])
  })
}

test "a CSV's positions are exact, and its times follow the take's own rate" {
  frames: List<Frame> = [[some([-0.001, 100_000, -100_000])], [some([-0.5, 12.34, 0])]]
  times: List<(FrameRate, Text)> = [(128, "0.007813"), (59.94, "0.016683"), (0.001, "1000.000000")]
  with_server(() => {
    studio = set_up_studio()
    for (rate, seconds) in times {
      path = studio.stage_frames(["ann:elbow"], frames, rate)
      expect studio.accept_and_export_csv(path) == as_lines([
        "frame,seconds,ann:elbow.x,ann:elbow.y,ann:elbow.z",
        "0,0.000000,-0.001,100000.000,-100000.000",
        "1,{seconds},-0.500,12.340,0.000",
      ])
    }
  })
}

test "a CSV has empty cells where the export has no position" {
  with_server(() => {
    studio = set_up_studio()
    var frames = forearm_frames()
    frames[0][0] = none
    frames[2] = [none, none]
    expect studio.accept_and_export_csv(studio.stage_frames(forearm_labels, frames)) == as_lines([
      forearm_headings,
      "0,0.000000,,,,0.000,0.000,0.000",
      "1,0.008333,250.000,1.000,0.000,0.000,1.000,0.000",
      "2,0.016667,,,,,,",
    ])
  })
}

test "a CSV has a hand swap, and leaves out a flagged swap" {
  frames = swapped(mirrored_wrist(), 3, 6, [(0, inner)])
  with_server(() => {
    studio = set_up_studio()
    path = studio.stage_wrist(frames)
    expect studio.swap(path, wrist_swap(10, 19)) == "1 needs [] gains 100"
    expect flag(studio.ann, path, 0) == 204

    text = studio.accept_and_export_csv(path)
    expect text.lines()[5]
      == "4,0.033333,-70.000,4.000,240.000,0.000,4.000,0.000,63.000,4.000,216.000"
    expect text.lines()[13]
      == "12,0.100000,0.000,12.000,0.000,-70.000,12.000,240.000,63.000,12.000,216.000"
  })
}

test "a CSV marks the fills that remain, and has nothing of one that's flagged" {
  with_server(() => {
    studio = set_up_studio()
    path = studio.stage_handshake()
    expect flag(studio.bo, path, 2) == 204

    text = studio.accept_and_export_csv(path)
    expect text.lines()[0].ends_with(",bo:wrist.z,ann:elbow.filled")
    expect text.lines()[4]
      == "3,0.025000,0.000,0.000,3.000,250.000,0.000,3.000,"
        + "600.000,0.000,3.000,350.000,0.000,3.000,1"
    expect text.lines()[8]
      == "7,0.058333,0.000,0.000,7.000,250.000,0.000,7.000,,,,350.000,0.000,7.000,0"
  })
}

test "a CSV's headings have each label exactly as it was uploaded" {
  with_server(() => {
    studio = set_up_studio()
    studio.calibrate("ann", [("wrist, inner", `5" toe`, 250), (`5" toe`, "knä", 250)])
    labels: List<Text> = ["ann:wrist, inner", `ann:5" toe`, "ann:knä"]
    path = studio.stage_frames(labels, [[point(0, 0, 0), point(250, 0, 0), point(500, 0, 0)]])
    expect studio.accept_and_export_csv(path).lines()[0]
      == `frame,seconds,"ann:wrist, inner.x","ann:wrist, inner.y","ann:wrist, inner.z",`
        + `"ann:5"" toe.x","ann:5"" toe.y","ann:5"" toe.z",ann:knä.x,ann:knä.y,ann:knä.z`

    expect studio.accept_and_export_csv(studio.stage_frames([" BO:wrist"], [[none]]))
      == as_lines(["frame,seconds, BO:wrist.x, BO:wrist.y, BO:wrist.z", "0,0.000000,,,"])
  })
}

// The CSV library would quote such a heading, and only commas, quotes and line breaks may cause
// that.
test "no label starts with a byte order mark" {
  with_server(() => {
    studio = set_up_studio()
    expect anonymous().post("/join", "name=%EF%BB%BFcy&password=cy+password", :form).status() == 400
    expect studio.tom.post(day_path, handshake.replace("bo:", "\u{feff}bo:")).status() == 400
  })
}

test "a CSV is refused as the JSON is, and is the same after a restart" {
  with_server(() => {
    studio = set_up_studio()
    path = studio.stage_frames(forearm_labels, forearm_frames())
    as_csv = "{path}/export?format=csv"
    early = studio.sue.get(as_csv)
    expect early.status() == 409 and early.text_at("error") == "not_accepted"

    text = studio.accept_and_export_csv(path)
    for client in [studio.tom, studio.ann] {
      refusal = client.get(as_csv)
      expect refusal.status() == 403 and refusal.body == client.get("{path}/export").body
    }

    expect anonymous().get(as_csv).status() == 401
    missing = studio.sue.get("/takes/other/export?format=csv")
    expect missing.status() == 404 and missing.text_at("error") == "not_found"

    kill()
    scenarios.start([])
    expect studio.sue.get(as_csv).body == text
  })
}

test "an export is JSON by default, and has no format but that and CSV" {
  with_server(() => {
    studio = set_up_studio()
    path = studio.stage_frames(forearm_labels, forearm_frames())
    expect accept(studio.sue, path) == 200
    expect studio.sue.get("{path}/export?format=json").body == studio.sue.get("{path}/export").body
    for format in ["xml", "CSV", ""] {
      refusal = studio.sue.get("{path}/export?format={format}")
      expect refusal.status() == 400 and refusal.text_at("field") == "format"
    }

    expect studio.tom.get("{path}/export?format=xml").status() == 403
    expect studio.sue.get("/takes/other/export?format=xml").status() == 400
  })
}
