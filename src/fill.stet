// Finds the gaps that are short enough to fill.
import ./capture { Frame }
import ./estimate
import ./geometry { Point }
import ./skeleton { Skeleton }

// An estimated position for one label, in each frame from `start` on.
pub data Fill { label: Size, start: Size, points: List<Point> }

pub fn Fill.end(self) -> Int { @start + @points.size }

// Whether this covers exactly one gap of at most `max_gap` frames. A marker that's missing at the
// start or the end of the take isn't in a gap, since there's nothing on one side to go by.
pub fn Fill.covers_short_gap(self, frames: [Frame], max_gap: Size) -> Bool {
  0 < @start < @end() < frames.size
    and @points.size <= max_gap
    and frames[@start - 1][@label] is not none
    and frames[@end()][@label] is not none
    and every at in @start..@end() { frames[at][@label] is none }
}

// Returns the fills in the order that their gaps end.
pub fn find_fills(body: Skeleton, frames: [Frame], max_gap: Size) -> List<Fill> {
  claim every fill in result { fill.points.size <= max_gap }

  first = frames.first() else return []
  var fills = List<Fill>(), last_seen = List<Size?>.filled(first.size, none)
  for at, frame in frames {
    for label, entry in frame {
      if entry is none { continue }
      if last_seen[label] is some(seen) and 0 < at - seen - 1 <= max_gap {
        points = estimate.path(body, frames, label, seen, at)
        fills.push(Fill { label, start: seen + 1, points })
      }

      last_seen[label] = at
    }
  }

  fills
}
