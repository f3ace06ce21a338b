// The repairs that are proposed for one take, and which of them build on which.
import ./capture { Capture, Frame, Limits }
import ./fill { Fill, are_fills_for }
import ./skeleton { Skeleton }
import ./swap
import ./swap_search { FoundSwap, each_reduces, replayed }

// Repairs are numbered from 0 in the order that they're made, so the swaps come first. For each
// repair, `needs` has the numbers of the earlier swaps whose results it was worked out from.
pub data Plan { swaps: List<FoundSwap>, fills: List<Fill>, needs: List<List<Size>> }
  where needs.size == swaps.size + fills.size

pub type Repair = swap(FoundSwap) | fill(Fill)

pub fn Plan.repair(self, number: Size) -> Repair? {
  if number < @swaps.size { return :swap(@swaps[number]) }
  :fill(try @fills.get(number - @swaps.size))
}

// The labels whose entries it changes.
pub fn Repair.labels(self) -> List<Size> {
  match self {
    :swap(found) => swap.labels_of(found.swap.exchanges)
    :fill(filled) => [filled.label]
  }
}

pub fn propose(recorded: Capture, label_count: Size, limits: Limits) -> Plan {
  claim each_reduces(recorded.links, recorded.frames, result.swaps)
  claim are_fills_for(result.fills, replayed(recorded.frames, result.swaps), limits.max_gap)

  body = Skeleton(label_count, recorded.links, limits.tolerance)
  var frames = copy recorded.frames
  swaps = swap_search.find_swaps(body, recorded.links, edit frames)
  fills = fill.find_fills(body, frames, limits.max_gap)
  needs = find_needs(body, swaps, fills, frames.size, label_count)
  Plan { swaps, fills, needs }
}

// For each frame and label, the latest swap that has touched that entry. It needs any earlier ones
// itself, so a repair that reads the entry only has to name this one.
type LatestSwaps = List<List<Size?>>

fn find_needs(
  body: Skeleton,
  swaps: [FoundSwap],
  fills: [Fill],
  frame_count: Size,
  label_count: Size,
) -> List<List<Size>> {
  var latest: LatestSwaps = List.filled(frame_count, List<Size?>.filled(label_count, none))
  var needs = List<List<Size>>()
  for number, found in swaps {
    (start, end, labels) = (found.swap.start, found.swap.end, swap.labels_of(found.swap.exchanges))
    needs.push(swaps_near(body, latest[start..end], labels))
    for edit row in latest[start..end] {
      for label in labels { row[label] = number }
    }
  }

  // An estimate reads two frames on each side of its gap.
  for filled in fills {
    around = latest[max(filled.start - 2, 0)..min(filled.end() + 2, frame_count)]
    needs.push(swaps_near(body, around, [filled.label]))
  }

  needs
}

// The swaps that touched these labels in these frames, or a label that they're calibrated against.
fn swaps_near(body: Skeleton, rows: [List<Size?>], labels: [Size]) -> List<Size> {
  nearby = labels.flat_map(label => body.links_from(label).map(link => link.b) + [label])
  var numbers = Set<Size>()
  for row in rows {
    for label in nearby {
      if row[label] is some(number) { numbers.add(number) }
    }
  }

  numbers.keys().sorted()
}
