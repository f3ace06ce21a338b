// Keeps a bend from leading to a swap. Skin and joints move a marker away from its calibrated
// distances, perhaps to where another label would fit it better.
import ./capture { Frame }
import ./cut { Cut }
import ./handover
import ./round_trip
import ./skeleton { Skeleton }
import ./swap { Swap }
import ./swap_span

// Whether a bend may be all that speaks for the swap, so that it shouldn't be proposed.
//
// A long bend gains enough in distances to pay for any jump. So a swap that would take a marker's
// own label from it needs a distance that no bend explains, whatever its score.
pub fn could_explain_swap(body: Skeleton, frames: [Frame], stretch: Swap) -> Bool {
  if is_ruled_out(body, frames, stretch) { return false }
  swap_span.ends_in_steady_movement(body, frames, stretch)
    or prolongs_a_borrowing(body, frames, stretch)
}

// Whether, in any of its frames, the swap mends a distance that's too far off for a bend.
pub fn is_ruled_out(body: Skeleton, frames: [Frame], stretch: Swap) -> Bool {
  frames[stretch.start..stretch.end].any(
    frame => body.mends_more_than_a_bend(frame, stretch.exchanges)
  )
}

// In a bend, a borrowed label can fit as well as the right one, and then it isn't given back. A
// swap next to it could carry on the movement by giving the marker that label for longer. Such a
// swap only mends ends that lead to a round trip, and it leaves a distance broken or adds a jump.
fn prolongs_a_borrowing(body: Skeleton, frames: [Frame], stretch: Swap) -> Bool {
  (exchanges, ends) = (stretch.exchanges, Cut.ends_of(stretch))
  is_flawed = frames[stretch.start..stretch.end].any(frame => body.leaves_broken(frame, exchanges))
    or ends.any(cut => cut.healed(body, frames, exchanges) < 0)
  mended = ends.filter(cut => handover.is_undone_by(body, frames, cut, exchanges))
  is_flawed
    and not mended.is_empty()
    and mended.all(cut => round_trip.find(body, frames, cut.reversed(), exchanges) is not none)
}
