// Lengths and positions in the capture volume. They're exact decimals, so that a number is exported
// just as it was uploaded.

pub type Millimeters = Decimal(3)

// No two markers on one body are ten meters apart.
pub type Length = Millimeters where 0 < it <= 10_000

// The volume reaches a hundred meters each way, which keeps a squared distance within an Int.
pub type Coordinate = Millimeters where -100_000 <= it <= 100_000
pub type Point = [Coordinate; 3]
