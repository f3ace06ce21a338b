// Made-up takes for tests: two dancers who swing their arms as they walk past each other, and
// single parts of a body that sway.
import random
import ./capture { Capture, Frame, Link }
import ./geometry { Coordinate, Length, Millimeters, Point }

// The first dancer's labels. Add `second` for the other's, and `right` for a right arm's.
pub const head = 0
pub const shoulder = 2
pub const elbow = 3
pub const biceps = 4
pub const wrist = 5
pub const thumb = 6
pub const pinky = 7
pub const right = 6
pub const second = 14
pub const label_count = 28

const hip = 1

// Pairs one of the first dancer's labels with the same one of the other's.
pub fn counterparts(label: Size) -> List<(Int, Int)> { [(label, second + label)] }

pub type Vector = [F64; 3]

// Where the markers are on one part of a body, in millimeters.
pub type Shape = List<Vector>

// Returns `frame_count` frames at 120 a second. Each seed gives another dance, and each coordinate
// has half a millimeter of noise.
pub fn dance(seed: Int, frame_count: Size) -> Capture {
  var rng = random.new(seed), frames = List<Frame>()
  phase = rng.float() * 6.0
  for at in 0..frame_count {
    exact = pose(F64(at - frame_count / 2) / 120.0, phase)
    frames.push(exact.map(point => observe(edit rng, point, 0.5)))
  }

  Capture { links: calibrate(pose(0.0, phase).map(to_point)), frames }
}

// The parts sway and turn side by side, each at a drawn pace, with 0.3 mm of noise. `shapes_at`
// gives their shapes in a frame, and every two markers on one of the `calibrated` shapes are
// linked.
pub fn sway(
  edit rng: random.Rng,
  frame_count: Size,
  calibrated: [Shape],
  shapes_at: fn(Int) -> List<Shape>,
) -> Capture {
  var frames = List.filled(frame_count, Frame()), links = List<Link>()
  for index, shape in calibrated {
    first = frames[0].size
    for a, p in shape {
      for b, q in shape[..a] {
        length = Millimeters.units(geometry.distance(to_point(p), to_point(q)))
        links.push(Link { a: first + a, b: first + b, length })
      }
    }

    (phase, pace) = (rng.float() * 6.0, rng.float() * 0.04)
    for at, edit frame in frames {
      beat = phase + pace * F64(at)
      center = [300.0 * beat.sin(), 400.0 * F64(index), 100.0 * beat.cos()]
      for offset in shapes_at(at)[index] {
        exact = place(center, offset, 1.0, 2.0 * (0.7 * beat).sin(), 0.3 * beat.cos())
        frame.push(observe(edit rng, exact, 0.3))
      }
    }
  }

  Capture { links, frames }
}

fn observe(edit rng: random.Rng, exact: Vector, noise: F64) -> Point? {
  error = [rng.normal() * noise, rng.normal() * noise, rng.normal() * noise]
  to_point([exact[0] + error[0], exact[1] + error[1], exact[2] + error[2]])
}

fn to_point(v: Vector) -> Point { [coordinate(v[0]), coordinate(v[1]), coordinate(v[2])] }

fn coordinate(mm: F64) -> Coordinate {
  Millimeters.from_float(mm, :half_even) else panic("the dancers stay on stage")
}

// Links every two markers on the same bone.
fn calibrate(points: [Point]) -> List<Link> {
  var bones = List<List<Size>>(), links = List<Link>()
  for dancer in [0, second] {
    bones.push([head, hip, shoulder, shoulder + right].map(label => dancer + label))
    for side in [0, right] {
      bones.push([shoulder, elbow, biceps].map(label => dancer + side + label))
      bones.push([elbow, wrist, thumb, pinky].map(label => dancer + side + label))
    }
  }

  for bone in bones {
    for index, a in bone {
      for b in bone[..index] {
        links.push(Link {
          a,
          b,
          length: Millimeters.units(geometry.distance(points[a], points[b])),
        })
      }
    }
  }

  links
}

fn pose(seconds: F64, phase: F64) -> List<Vector> {
  body([900.0 * seconds, 0.0, 950.0], 1.0, 3.0 * seconds + phase)
    + body([-900.0 * seconds, 500.0, 1000.0], 1.08, 3.7 * seconds - phase)
}

fn body(center: Vector, size: F64, beat: F64) -> List<Vector> {
  turn = 0.5 * beat.sin()
  var points: List<Vector> = [place(center, [30.0, 0.0, 750.0], size, turn, 0.0), center]
  for side in [1.0, -1.0] {
    top = place(center, [0.0, 200.0 * side, 500.0], size, turn, 0.0)
    swing = side * (1.3 * beat).sin()
    joint = place(top, [0.0, 60.0 * side, -300.0], size, turn, swing)
    points.extend([top, joint, place(top, [70.0, 60.0 * side, -120.0], size, turn, swing)])

    bend = swing + 0.8 + 0.6 * (2.0 * beat + side).cos()
    for offset in [[0.0, 0.0, -240.0], [65.0, 0.0, -290.0], [-25.0, 50.0 * side, -345.0]] {
      points.push(place(joint, offset, size, turn, bend))
    }
  }

  points
}

// Scales the offset, tilts it forward, turns it about the vertical, and adds it to the origin.
fn place(origin: Vector, offset: Vector, size: F64, turn: F64, tilt: F64) -> Vector {
  forward = offset[0] * tilt.cos() - offset[2] * tilt.sin()
  [
    origin[0] + size * (forward * turn.cos() - offset[1] * turn.sin()),
    origin[1] + size * (forward * turn.sin() + offset[1] * turn.cos()),
    origin[2] + size * (offset[0] * tilt.sin() + offset[2] * tilt.cos()),
  ]
}
