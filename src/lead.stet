// Judges a swap's lead, which is how much better the distances fit with it than without. A slim one
// may be due to noise, or to a calibration that's a little stale.
import ./capture { Frame }
import ./cut { Cut }
import ./skeleton { Skeleton }
import ./swap { Swap }

// Where the movement can't tell, a stale calibration may be all that speaks for a swap.
pub fn is_enough(body: Skeleton, frames: [Frame], stretch: Swap, lead: Int) -> Bool {
  Cut.ends_of(stretch).any(cut => cut.tells(body, frames, stretch.exchanges))
    or is_clear(body, frames, stretch, lead)
}

pub fn is_clear(body: Skeleton, frames: [Frame], stretch: Swap, lead: Int) -> Bool {
  lead > largest_slim(body, frames, stretch)
}

// The largest lead that isn't clear: a tolerance for each frame in which the swap moves a position.
pub fn largest_slim(body: Skeleton, frames: [Frame], stretch: Swap) -> Int {
  (inside, labels) = (frames[stretch.start..stretch.end], swap.labels_of(stretch.exchanges))
  body.tolerance * inside.count(frame => labels.any(label => frame[label] is not none))
}

// Whether the swap clearly mends a distance. The two sides of a wrist fit about as well either way
// round, so noise would decide between them.
pub fn shows_in_distances(body: Skeleton, frames: [Frame], stretch: Swap) -> Bool {
  frames[stretch.start..stretch.end].any(
    frame => body.clear_gain(frame, stretch.exchanges) > body.tolerance
  )
}
