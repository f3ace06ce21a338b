// Calibrations and takes that scenes on several subjects use.
import ../capture { Frame }
import ../markers { hidden, point, swapped }

pub const forearm = `{"distances":[{"from":"elbow","to":"wrist","mm":250}]}`

// Ann and Bo each raise a forearm. Their wrists' labels are swapped in frames 2 and 3, and Ann's
// elbow is hidden in frame 3. Bo's elbow is hidden in frame 7.
pub const handshake = """
  \{
    "name": "handshake",
    "frames_per_second": 120,
    "labels": ["ann:elbow", "ann:wrist", "bo:elbow", "bo:wrist"],
    "frames": [
      [[0,0,0], [250,0,0], [600,0,0], [350,0,0]],
      [[0,0,1], [250,0,1], [600,0,1], [350,0,1]],
      [[0,0,2], [350,0,2], [600,0,2], [250,0,2]],
      [null,    [350,0,3], [600,0,3], [250,0,3]],
      [[0,0,4], [250,0,4], [600,0,4], [350,0,4]],
      [[0,0,5], [250,0,5], [600,0,5], [350,0,5]],
      [[0,0,6], [250,0,6], [600,0,6], [350,0,6]],
      [[0,0,7], [250,0,7], null,      [350,0,7]],
      [[0,0,8], [250,0,8], [600,0,8], [350,0,8]]
    ]
  }
  """

// An exported entry of the handshake, whose z is its frame's number.
pub fn handshake_entry(kind: Str, x: Int, frame: Int) -> Text {
  "\{\"{kind}\":[{x}.000,0.000,{frame}.000]}"
}

// ## A wrist

// The labels of its two sides. The elbow's is 0.
pub const inner = 1
pub const outer = 2

// Ann's inner marker is 250 mm from her elbow, and the outer one 225.
pub fn uneven_wrist(frame_count: Size) -> List<Frame> {
  List.filled_by(frame_count, t => [point(0, t, 0), point(-70, t, 240), point(63, t, 216)])
}

// The two sides of the wrist have each other's labels.
pub fn mirrored(frames: List<Frame>, start: Size, end: Size) -> List<Frame> {
  swapped(frames, start, end, [(inner, outer)])
}

// Ann's wrist is mirrored in frames 10 to 19, which puts no distance outside the tolerance.
pub fn mirrored_wrist() -> List<Frame> { mirrored(uneven_wrist(30), 10, 20) }

// Like `mirrored_wrist`, with the inner marker hidden across the mirror's end.
pub fn mirrored_wrist_with_gap() -> List<Frame> {
  mirrored(hidden(uneven_wrist(30), inner, 18, 22), 10, 20)
}

pub const wrist_moves =
  `"moves":[{"from":"ann:outer","to":"ann:inner"},{"from":"ann:inner","to":"ann:outer"}]`

// ## Two whole performers

// Ann and Bob each have ten markers in a row.
pub fn two_rows(frame_count: Size) -> List<Frame> {
  List.filled_by(frame_count, t => {
    List.filled_by(10, i => point(100 * i, t, 0))
      + List.filled_by(10, i => point(150 * i, t, 2_000))
  })
}
