// What the people in a scene do, and how it reads the server's replies.
import json { Json }
import server/scenarios { TestClient, anonymous, as_user }
import ../capture { Frame }
import ../clean { CleanFrame, Position }
import ../geometry { Length, Millimeters }
import ../upload { FrameRate, Upload }
import ./samples { forearm, handshake }

// ## Members

pub fn sign_up(name: Str) -> TestClient {
  as_user(name).with_login(anonymous().post("/join", "name={name}&password={name}+password", :form))
}

pub fn log_in(name: Str) -> TestClient {
  as_user(name)
    .with_login(anonymous().post("/login", "name={name}&password={name}+password", :form))
}

// Signs someone up, and has Sue, the first supervisor, give them a role.
pub fn hire(name: Str, role: Str) -> TestClient {
  member = sign_up(name)
  expect set_role(log_in("sue"), name, role) == 204
  member
}

pub fn set_role(client: TestClient, name: Str, role: Str) -> Int {
  client.put("/members/{name}/role", json.object().put("role", role).finish()).status()
}

pub data Studio { sue: TestClient, tom: TestClient, ann: TestClient, bo: TestClient }

// Sue supervises, Tom is the technician, and Ann and Bo are calibrated performers.
pub fn set_up_studio() -> Studio {
  (tom, ann, bo) = (hire("tom", "technician"), sign_up("ann"), sign_up("bo"))
  for name in ["ann", "bo"] {
    expect tom.put("/performers/{name}/calibration", forearm).status() == 204
  }

  Studio { sue: log_in("sue"), tom, ann, bo }
}

// ## Calibrating and uploading

pub const day_path = "/days/2027-01-07/takes"

pub fn Studio.calibrate(self, name: Str, distances: [(Str, Str, Int)]) {
  listed = distances.map(((from, to, length)) => {
    json.object().put("from", from).put("to", to).put("mm", length).finish()
  })

  body = "\{\"distances\":[{listed.join(",")}]}"
  expect @tom.put("/performers/{name}/calibration", body).status() == 204
}

// Bob has to have joined. He and Ann each get a row of `size` markers, which are 100 mm apart on
// her and 150 on him. Returns their labels.
pub fn Studio.calibrate_rows(self, size: Size) -> List<Text> {
  markers = List.filled_by(size, marker => "m{marker}")
  var labels = List<Text>()
  for (name, length) in [("ann", 100), ("bob", 150)] {
    labels.extend(markers.map(marker => "{name}:{marker}"))
    @calibrate(name, List.filled_by(size - 1, i => (markers[i][..], markers[i + 1][..], length)))
  }

  labels
}

// Uploads the handshake, and returns its path.
pub fn Studio.stage_handshake(self) -> Text {
  "/takes/{@tom.post(day_path, handshake).text_at("id")}"
}

// Returns the take's path. A limit that isn't given has the server's own default.
pub fn Studio.stage_frames(
  self,
  labels: List<Text>,
  frames: List<Frame>,
  rate: FrameRate = 120,
  max_gap: Size? = none,
  tolerance_mm: Length? = none,
) -> Text {
  var sent = Upload { name: "sample", frames_per_second: rate, labels, frames }
  sent.max_gap = max_gap else sent.max_gap
  sent.tolerance_mm = tolerance_mm else sent.tolerance_mm
  "/takes/{@tom.post(day_path, json.encode(sent)).text_at("id")}"
}

// By default, the calibration is 10 mm off on each side. So the wrist is within the tolerance
// either way round, and fits 10 mm a frame better with the right labels.
pub fn Studio.stage_wrist(
  self,
  frames: List<Frame>,
  to_inner: Int = 240,
  to_outer: Int = 235,
  max_gap: Size? = none,
  tolerance_mm: Length? = none,
) -> Text {
  @calibrate("ann", [
    ("elbow", "inner", to_inner),
    ("elbow", "outer", to_outer),
    ("inner", "outer", 135),
  ])
  @stage_frames(
    ["ann:elbow", "ann:inner", "ann:outer"],
    frames,
    max_gap: max_gap,
    tolerance_mm: tolerance_mm,
  )
}

// ## Repairs, flags and problems

pub data Span is Json { first_frame: Int, last_frame: Int, reduction_mm: Millimeters }
pub data ListedRepair is Json { status: Text, swap: Span?, fill: json.RawJson? }
data Repairs is Json { repairs: List<ListedRepair> }

pub fn Studio.repairs(self, path: Str) -> List<ListedRepair> {
  json.decode<Repairs>(@ann.get("{path}/repairs").body).repairs
}

// The statuses of the handshake's three repairs.
pub fn statuses(client: TestClient, path: Str) -> List<Text> {
  listed = client.get("{path}/repairs")
  [0, 1, 2].map(number => listed.text_at("repairs.{number}.status"))
}

// Each repair's number and status.
pub fn Studio.verdicts(self, path: Str, query: Str = "") -> Text {
  listed = @tom.get("{path}/repairs?{query}")
  List
    .filled_by(listed.int_at("repairs.size"), index => {
      "{listed.int_at("repairs.{index}.number")} {listed.text_at("repairs.{index}.status")}"
    })
    .join(", ")
}

pub fn flag(client: TestClient, path: Str, number: Int) -> Int {
  client.put("{path}/repairs/{number}/flag", `{"reason":"I meant that"}`).status()
}

pub data ListedProblem is Json {
  kind: Text,
  labels: List<Text>,
  first_frame: Int,
  last_frame: Int,
  worst_mm: Millimeters?,
}

pub data Problems is Json { problems: List<ListedProblem> }

// Each problem on the page, in a few words.
pub fn Studio.problems(self, path: Str, query: Str = "") -> List<Text> {
  json.decode<Problems>(@tom.get("{path}/problems?{query}").body).problems.map(it => {
    worst = it.worst_mm.map(error => " by {error.text().without_trailing_zeros()}") else ""
    "{it.kind} {it.labels.join(" ")} {it.first_frame}-{it.last_frame}{worst}"
  })
}

// ## Hand swaps

// A request names a swap's last frame, and not its end.
pub fn swap_body(first: Int, last: Int, moves: [(Str, Str)]) -> Text {
  listed = moves.map(((from, to)) => json.object().put("from", from).put("to", to).finish())
  "\{\"first_frame\":{first},\"last_frame\":{last},\"moves\":[{listed.join(",")}]}"
}

pub fn exchange_body(first: Int, last: Int, ours: Str, theirs: Str) -> Text {
  swap_body(first, last, [(ours, theirs), (theirs, ours)])
}

pub fn wrist_swap(first: Int, last: Int) -> Text {
  exchange_body(first, last, "ann:inner", "ann:outer")
}

// Has Tom send the swap. Returns the new repair's number, needs and reduction, or else the refusal.
pub fn Studio.swap(self, path: Str, body: Str) -> Text {
  reply = @tom.post("{path}/swaps", body)
  if reply.status() != 201 { return "{reply.status()} {reply.text_at("error")}" }
  reduction = reply.json_at("swap.reduction_mm").without_trailing_zeros()
  "{reply.int_at("number")} needs {reply.json_at("needs")} gains {reduction}"
}

// ## Exports

pub fn accept(client: TestClient, path: Str) -> Int { client.post("{path}/accept", "").status() }

pub data Exported is Json { frames: List<CleanFrame> }

pub fn Studio.accept_and_export(self, path: Str) -> List<CleanFrame> {
  expect accept(@sue, path) == 200
  json.decode<Exported>(@sue.get("{path}/export").body).frames
}

pub fn as_measured(frames: [Frame]) -> List<CleanFrame> {
  frames.map(frame => frame.map(seen => seen.map(it => Position.measured(it))))
}

// Expects the export to have the truth as measured, except that these labels are filled in the
// stretch, within 1 mm of it.
pub fn expect_filled(
  take exported: List<CleanFrame>,
  take truth: List<Frame>,
  labels: [Size],
  start: Size,
  end: Size,
) {
  for label in labels {
    for t in start..end {
      expect exported[t][label].take() is some(:filled(filled))
        and truth[t][label].take() is some(real)
        and geometry.distance(filled, real) <= 1_000
    }
  }

  expect exported == as_measured(truth)
}
