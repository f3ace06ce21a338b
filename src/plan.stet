// The repairs that are proposed for one take, and which of them build on which.
import ./capture { Capture, Frame, Limits }
import ./dependency { are_needs_of }
import ./fill { Fill, are_fills_for }
import ./skeleton { Skeleton }
import ./swap_search { FoundSwap, Relabeling, each_reduces, replayed }

// Repairs are numbered from 0 in the order that they're made, so the swaps come first. For each
// repair, `needs` has the numbers of the earlier swaps whose results it was worked out from.
pub data Plan { swaps: List<FoundSwap>, fills: List<Fill>, needs: List<List<Size>> }
  where needs.size == swaps.size + fills.size

pub fn propose(recorded: Capture, label_count: Size, limits: Limits) -> Plan {
  claim result.is_right_for(recorded, limits.max_gap)

  body = Skeleton(label_count, recorded.links, limits.tolerance)
  Relabeling { swaps, frames } = swap_search.find_swaps(body, recorded)
  fills = fill.find_fills(body, frames, limits.max_gap)
  needs = dependency.find_needs(body, recorded.links, swaps, fills, frames.size, label_count)
  Plan { swaps, fills, needs }
}

// ## The terms that claims use

// Each swap reduces the disagreement, each short gap that's left after them has a fill, and each
// repair needs just the swaps that it builds on.
pub spec fn Plan.is_right_for(self, recorded: Capture, max_gap: Size) -> Bool {
  each_reduces(recorded.links, recorded.frames, @swaps)
    and are_fills_for(@fills, replayed(recorded.frames, @swaps), max_gap, none)
    and are_needs_of(@needs, recorded.links, @swaps, @fills)
}
