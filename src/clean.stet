// Makes the repairs that remain. Every position that leaves the service after a repair comes from
// here.
part proofs/clean
part promises

import ./capture { Capture, Frame, Link, agree_at, have_same_shape, is_near, is_seen }
import ./dependency { are_latest_near, fill_needs, is_last_to_touch, swap_needs }
import ./fill { Fill }
import ./geometry { Point }
import ./listing { ListedFill, ListedSwap, Listing, as_found }
import ./swap { disagreement }
import ./swap_search { FoundSwap, each_reduces, replayed }
import ./verdict { Verdict, Verdicts, is_replaced, suit_swaps }

// There's no way to get at a position without saying which kind it is.
pub type Position = measured(Point) | filled(Point)
pub type CleanFrame = List<Position?>

pub fn clean(
  uploaded: [Frame],
  repairs: Listing,
  verdicts: Verdicts,
  max_gap: Size,
) -> List<CleanFrame> {
  claim is_cleaned(result, uploaded, repairs, verdicts, max_gap)

  frames = make_swaps(uploaded, repairs.swaps.map(listed => listed.found), verdicts.of_swaps)
  cleaned = make_fills(frames, repairs.fills, verdicts.of_fills, max_gap)
  prove every at in 0..cleaned.size { measured_in(cleaned[at]) == frames[at] }
  cleaned
}

fn make_swaps(uploaded: [Frame], swaps: [FoundSwap], verdicts: [Verdict]) -> List<Frame> {
  claim result == relabeled(uploaded, swaps, verdicts)

  var frames = copy uploaded
  for number, found in swaps {
    if verdicts[number] is :remains { found.swap.apply(edit frames) }
  }

  frames
}

fn make_fills(
  frames: [Frame],
  fills: [ListedFill],
  verdicts: [Verdict],
  max_gap: Size,
) -> List<CleanFrame> {
  claim is_accounted_for(result, frames, fills, verdicts, max_gap)
  claim are_made(result, fills, verdicts)

  var cleaned = frames.map(frame => mark_measured(frame))
  for index, listed in fills {
    if verdicts[index] is not :remains { continue }
    filled = listed.filled
    if not filled.covers_short_gap(frames, max_gap) { panic("a fill remains only if its gap does") }
    for step, point in filled.points { cleaned[filled.start + step][filled.label] = :filled(point) }
  }

  cleaned
}

fn mark_measured(frame: [Point?]) -> CleanFrame {
  frame.map(entry => entry.map(point => Position.measured(point)))
}

// Whatever is flagged, each swap that remains still gives its whole reduction, and each fill that
// remains still has its gap.
pub proof fn needs_are_complete(
  recorded: Capture,
  repairs: Listing,
  verdicts: Verdicts,
  max_gap: Size,
) {
  require repairs.is_right_for(recorded, max_gap) and verdicts.follow_from_flags(repairs)

  spec swaps = as_found(repairs.swaps)
  spec frames = relabeled(recorded.frames, swaps, verdicts.of_swaps)
  claim each_still_reduces(recorded.links, recorded.frames, swaps, verdicts.of_swaps)
  claim every index, listed in repairs.fills {
    if verdicts.of_fills[index] is :remains { listed.filled.is_in_short_gap(frames, max_gap) }
  }

  (links, uploaded) = (recorded.links, recorded.frames)
  swaps_are_grounded(links, repairs.swaps, verdicts.of_swaps, swaps.size)
  swaps_still_reduce(links, uploaded, swaps, verdicts.of_swaps)
  prove every index, listed in repairs.fills {
    if verdicts.of_fills[index] is :remains { listed.filled.is_in_short_gap(frames, max_gap) }
  } by {
    fill_keeps_its_gap(recorded, repairs, verdicts, max_gap, index)
  }
}

// ## The terms that claims use

// The frames are the uploaded ones, with the repairs that remain made to them.
pub spec fn is_cleaned(
  cleaned: [CleanFrame],
  uploaded: [Frame],
  repairs: Listing,
  verdicts: Verdicts,
  max_gap: Size,
) -> Bool {
  if cleaned.size != uploaded.size { return false }

  // In each frame, what's marked as measured is just what the cameras measured.
  (every at in 0..cleaned.size { is_permutation(measured_in(cleaned[at]), uploaded[at]) })
    // Its labels are changed by the swaps that remain, and by no others. Any other position comes
    // from a fill that remains, in a gap that isn't longer than the limit.
    and is_accounted_for(
      cleaned,
      relabeled(uploaded, as_found(repairs.swaps), verdicts.of_swaps),
      repairs.fills,
      verdicts.of_fills,
      max_gap,
    )
    // No fill that remains is left out.
    and are_made(cleaned, repairs.fills, verdicts.of_fills)
}

spec fn measured_in(frame: [Position?]) -> [Point?] {
  frame.map(entry => if entry is some(:measured(point)) { some(point) } else { none })
}

// The frames after the swaps that remain.
spec fn relabeled(uploaded: [Frame], swaps: [FoundSwap], verdicts: [Verdict]) -> [Frame] {
  claim result.size == uploaded.size
  claim every at in 0..result.size { is_permutation(result[at], uploaded[at]) }

  last = swaps.last() else return uploaded
  before = relabeled(uploaded, swaps[..swaps.size - 1], verdicts)
  if verdicts.get(swaps.size - 1) is some(:remains) { last.swap.applied_to(before) } else { before }
}

// Each swap that remains, made after just those before it that remain, reduces the disagreement by
// as much as it says.
spec fn each_still_reduces(
  links: [Link],
  uploaded: [Frame],
  swaps: [FoundSwap],
  verdicts: [Verdict],
) -> Bool {
  last = swaps.last() else return true
  earlier = swaps[..swaps.size - 1]
  before = disagreement(links, relabeled(uploaded, earlier, verdicts))
  after = disagreement(links, relabeled(uploaded, swaps, verdicts))
  each_still_reduces(links, uploaded, earlier, verdicts)
    and if verdicts.get(earlier.size) is some(:remains) {
      after < before and last.reduction == before - after
    }
}

// `verdicts` has one for each fill.
spec fn is_accounted_for(
  cleaned: [CleanFrame],
  frames: [Frame],
  fills: [ListedFill],
  verdicts: [Verdict],
  max_gap: Int,
) -> Bool {
  cleaned.size == frames.size and every at in 0..frames.size {
    cleaned[at].size == frames[at].size and every label in 0..frames[at].size {
      match cleaned[at][label] {
        none => frames[at][label] is none
        some(:measured(point)) => frames[at][label] == some(point)
        some(:filled(point)) => frames[at][label] is none and any index in 0..fills.size {
          verdicts.get(index) is some(:remains)
            and fills_short_gap(fills[index].filled, frames, max_gap, at, label, point)
        }
      }
    }
  }
}

// The fill puts this point here, and the label was measured on both sides of it, with at most
// `max_gap` frames in between.
spec fn fills_short_gap(
  filled: Fill,
  frames: [Frame],
  max_gap: Int,
  at: Int,
  label: Int,
  point: Point,
) -> Bool {
  filled.label == label
    and filled.points.get(at - filled.start) == some(point)
    and filled.points.size <= max_gap
    and is_seen(frames, filled.start - 1, label)
    and is_seen(frames, filled.start + filled.points.size, label)
}

// Each entry of each fill that remains is filled. `verdicts` has one for each fill.
spec fn are_made(cleaned: [CleanFrame], fills: [ListedFill], verdicts: [Verdict]) -> Bool {
  every index, listed in fills {
    filled = listed.filled
    if verdicts.get(index) is some(:remains) {
      every at in filled.start..filled.start + filled.points.size {
        entry_at(cleaned, at, filled.label) is some(:filled(_))
      }
    }
  }
}

spec fn entry_at(cleaned: [CleanFrame], at: Int, label: Int) -> Position? {
  if cleaned.get(at) is some(frame) and frame.get(label) is some(entry) { entry } else { none }
}
