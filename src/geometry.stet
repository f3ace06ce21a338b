// Lengths in the capture volume. They're exact decimals, so that a number is exported just as it
// was uploaded.

pub type Millimeters = Decimal(3)

// No two markers on one body are ten meters apart.
pub type Length = Millimeters where 0 < it <= 10_000
