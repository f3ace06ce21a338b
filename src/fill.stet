// Finds the gaps that are short enough to fill.
import ./capture { Frame, is_seen }
import ./estimate { margin }
import ./geometry { Point }
import ./skeleton { Skeleton }

// An estimated position for one label, in each frame from `start` on.
pub data Fill { label: Size, start: Size, points: List<Point> }

pub fn Fill.end(self) -> Int { @start + @points.size }

// Whether this covers exactly one gap of at most `max_gap` frames. A marker that's missing at the
// start or the end of the take isn't in a gap, since there's nothing on one side to go by.
pub fn Fill.covers_short_gap(self, frames: [Frame], max_gap: Size) -> Bool {
  claim result == @is_in_short_gap(frames, max_gap)

  0 < @start < @end() < frames.size
    and @points.size <= max_gap
    and frames[@start - 1][@label] is not none
    and frames[@end()][@label] is not none
    and every at in @start..@end() { frames[at][@label] is none }
}

// A swap's frames, with its labels and those that are calibrated against them.
pub data Reach { start: Size, end: Size, labels: List<Size> }

// Whether the swap touches an entry that this gap's fill is estimated from.
pub fn Reach.disturbs(self, label: Size, start: Size, end: Size) -> Bool {
  start - margin < @end and @start < end + margin and @labels.has(label)
}

// Returns the fills in the order that their gaps end. Given a swap's reach, it returns only those
// that the swap disturbs.
pub fn find_fills(
  body: Skeleton,
  frames: [Frame],
  max_gap: Size,
  only: Reach? = none,
) -> List<Fill> {
  claim are_fills_for(result, frames, max_gap, only)

  first = frames.first() else return []
  var fills = List<Fill>(), last_seen = List<Size?>.filled(first.size, none)
  for at, frame in frames {
    for label, entry in frame {
      invariant every other in 0..last_seen.size {
        is_last_sighting(last_seen[other], frames, other, if other < label { at + 1 } else { at })
      }

      invariant are_fills_up_to(fills, frames, max_gap, only, at, label)

      if entry is none { continue }
      if last_seen[label] is some(seen)
          and 0 < at - seen - 1 <= max_gap
          and is_wanted(only, label, seen + 1, at) {
        points = estimate.path(body, frames, label, seen, at)
        fills.push(Fill { label, start: seen + 1, points })
      }

      last_seen[label] = at
    }
  }

  fills
}

fn is_wanted(only: Reach?, label: Size, start: Size, end: Size) -> Bool {
  if only is some(reach) { reach.disturbs(label, start, end) } else { true }
}

// ## The terms that claims use

// The label is seen just before `start` and at `end`, and in none of the frames in between, of
// which there are at most `max_gap`.
pub spec fn is_short_gap(frames: [Frame], label: Int, start: Int, end: Int, max_gap: Int) -> Bool {
  0 < end - start <= max_gap
    and is_seen(frames, start - 1, label)
    and is_seen(frames, end, label)
    and every at in start..end { not is_seen(frames, at, label) }
}

pub spec fn Fill.is_in_short_gap(self, frames: [Frame], max_gap: Int) -> Bool {
  is_short_gap(frames, @label, @start, @start + @points.size, max_gap)
}

pub spec fn Fill.covers(self, at: Int, label: Size) -> Bool {
  @label == label and @start <= at < @start + @points.size
}

// They have the same label, and a frame in common.
pub spec fn Fill.overlaps(self, other: Fill) -> Bool {
  @label == other.label
    and max(@start, other.start) < min(@start + @points.size, other.start + other.points.size)
}

pub spec fn Fill.is_for(self, label: Int, start: Int, end: Int) -> Bool {
  @label == label and @start == start and @start + @points.size == end
}

// Each short gap that's wanted has exactly one fill, and nothing else has any.
pub spec fn are_fills_for(fills: [Fill], frames: [Frame], max_gap: Int, only: Reach?) -> Bool {
  (every filled in fills {
    filled.is_in_short_gap(frames, max_gap)
      and is_within(only, filled.label, filled.start, filled.start + filled.points.size)
  })
    and are_distinct(fills)
    and every label: Size, start: Size, end: Size {
      if is_short_gap(frames, label, start, end, max_gap) and is_within(only, label, start, end) {
        any filled in fills { filled.is_for(label, start, end) }
      }
    }
}

// The reach, if there is one, has this label in these frames or within two of them.
pub spec fn is_within(only: Reach?, label: Size, start: Int, end: Int) -> Bool {
  reach = only else return true
  reach.labels.has(label) and reach.start <= (end - 1) + 2 and start - 2 <= reach.end - 1
}

spec fn are_distinct(fills: [Fill]) -> Bool {
  every j in 0..fills.size {
    every i in 0..j {
      fills[i].label != fills[j].label or fills[i].start != fills[j].start
    }
  }
}

// The same, for the gaps that end before this entry.
spec fn are_fills_up_to(
  fills: [Fill],
  frames: [Frame],
  max_gap: Int,
  only: Reach?,
  at: Int,
  next: Int,
) -> Bool {
  (every filled in fills {
    filled.is_in_short_gap(frames, max_gap)
      and is_within(only, filled.label, filled.start, filled.start + filled.points.size)
      and comes_before(filled.start + filled.points.size, filled.label, at, next)
  })
    and are_distinct(fills)
    and every label: Size, start: Size, end: Size {
      if is_short_gap(frames, label, start, end, max_gap)
          and is_within(only, label, start, end)
          and comes_before(end, label, at, next) {
        any filled in fills { filled.is_for(label, start, end) }
      }
    }
}

spec fn comes_before(at: Int, label: Int, other_at: Int, other_label: Int) -> Bool {
  at < other_at or (at == other_at and label < other_label)
}

// `sighting` is the last frame before `end` in which the label is seen.
spec fn is_last_sighting(sighting: Size?, frames: [Frame], label: Int, end: Int) -> Bool {
  (if sighting is some(seen) { seen < end and is_seen(frames, seen, label) })
    and every at in (sighting else -1) + 1..end { not is_seen(frames, at, label) }
}
