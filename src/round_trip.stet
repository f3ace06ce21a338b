// Finds where a marker takes another label, and later gives it back. Its movement then shows the
// whole swap, so the distances only have to be better in all, however deep a bend is.
import ./capture { Frame }
import ./cut { Cut }
import ./handover
import ./lead
import ./skeleton { Skeleton }
import ./swap { Exchange, Swap }
import ./swap_span { Candidate, jump_weight }

// Returns none unless the swap reduces the disagreement. For a borrowed label any reduction will
// do, but two markers that are both seen may be mirror images.
pub fn guess(body: Skeleton, frames: [Frame], entry: Cut, exchanges: [Exchange]) -> Candidate? {
  trip = try find(body, frames, entry, exchanges)
  (labels, inside) = (swap.labels_of(exchanges), frames[trip.start..trip.end])
  is_borrowed = labels.any(label => inside.all(frame => frame[label] is none))
  if not is_borrowed and not lead.shows_in_distances(body, frames, trip) { return none }

  reduction = trip.reduction(body.links_touching(labels), frames)
  if reduction <= 0 { return none }
  healed = Cut.ends_of(trip).sum(cut => cut.healed(body, frames, exchanges))
  Candidate { swap: trip, score: reduction + jump_weight * healed }
}

// The swap of two labels from `entry` to their next handover, if they're handed back there.
pub fn find(body: Skeleton, frames: [Frame], entry: Cut, exchanges: [Exchange]) -> Swap? {
  [only] = exchanges else return none

  // This rules out most walks, for much less than it costs to look for handovers.
  _ = try entry.first_exit(frames, handover.reach, cut => {
    [only.a, only.b].any(label => frames[cut.inner_frame()][label] is not none)
      and cut.healed(body, frames, exchanges) > 0
  })

  trip = try swap_span.up_to_handover(body, frames, entry, exchanges)
  exit = entry.far_end(trip)
  if handover.is_undone_by(body, frames, exit, exchanges) { trip } else { none }
}
