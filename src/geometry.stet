// Lengths and positions in the capture volume. They're exact decimals, so that a number is exported
// just as it was uploaded.

pub type Millimeters = Decimal(3)

// No two markers on one body are ten meters apart.
pub type Length = Millimeters where 0 < it <= 10_000

// The volume reaches a hundred meters each way, which keeps a squared distance within an Int.
pub type Coordinate = Millimeters where -100_000 <= it <= 100_000
pub type Point = [Coordinate; 3]

// In whole micrometers, rounded down.
pub fn distance(p: Point, q: Point) -> Int {
  claim 0 <= result
  claim result * result <= squared_distance(p, q) < (result + 1) * (result + 1)

  (x, y, z) = (p[0].units - q[0].units, p[1].units - q[1].units, p[2].units - q[2].units)
  (x * x + y * y + z * z).isqrt()
}

// How much a marker's velocity changes at `q`, in micrometers a frame. It takes `to_q` frames to
// get there from `p`, and `to_r` more to get to `r`.
pub fn acceleration(p: Point, q: Point, r: Point, to_q: Int = 1, to_r: Int = 1) -> Int {
  require to_q > 0 and to_r > 0
  claim if to_q == 1 and to_r == 1 { result == miss(p, q, r) }

  [0, 1, 2]
    .sum(axis => {
      (before, after) = (q[axis].units - p[axis].units, r[axis].units - q[axis].units)
      (after / to_r - before / to_q).pow(2)
    })
    .isqrt()
}

// How far `r` is from where repeating the step from `p` to `q` would put it, rounded down.
pub spec fn miss(p: Point, q: Point, r: Point) -> Int {
  (
    square(r[0].units - (2 * q[0].units - p[0].units))
      + square(r[1].units - (2 * q[1].units - p[1].units))
      + square(r[2].units - (2 * q[2].units - p[2].units))
  ).isqrt()
}

spec fn squared_distance(p: Point, q: Point) -> Int {
  square(p[0].units - q[0].units)
    + square(p[1].units - q[1].units)
    + square(p[2].units - q[2].units)
}

spec fn square(n: Int) -> Int { n * n }
