// Works out which swaps each repair builds on.
import ./capture { Link, is_near }
import ./estimate { margin }
import ./fill { Fill }
import ./skeleton { Skeleton }
import ./swap
import ./swap_search { FoundSwap }

// For each frame and label, the latest swap that has touched that entry. It needs any earlier ones
// itself, so a repair that reads the entry only has to name this one.
type LatestSwaps { rows: List<List<Size?>> }

// Returns the numbers of the swaps that each swap needs, and then those that each fill needs.
pub fn find_needs(
  body: Skeleton,
  links: [Link],
  swaps: [FoundSwap],
  fills: [Fill],
  frame_count: Size,
  label_count: Size,
) -> List<List<Size>> {
  proved require body.is_made_of(links)
  claim are_needs_of(result, links, swaps, fills)

  var latest = LatestSwaps { rows: List.filled(frame_count, List<Size?>.filled(label_count, none)) }
  var needs = List<List<Size>>()
  for number, found in swaps {
    // `latest` knows just the swaps before this one, so a swap can't need itself or a later one.
    invariant latest.is_up_to_date(swaps[..number])
    invariant are_needs_of(needs, links, swaps[..number], [])

    (start, end, labels) = (found.swap.start, found.swap.end, swap.labels_of(found.swap.exchanges))
    nearby = body.labels_near(labels)
    needed = latest.among(start, end, nearby)
    prove every label: Size {
      nearby.has(label) == is_near(links, found.swap.labels(), label)
    }

    proof finds_the_latest(
      needed,
      latest,
      nearby,
      links,
      swaps[..number],
      start,
      end,
      found.swap.labels(),
    )
    needs.push(needed)
    latest.mark(start, end, labels, number)
  }

  for filled in fills {
    (start, end) = (filled.start - margin, filled.end() + margin)
    nearby = body.labels_near([filled.label])
    needed = latest.among(start, end, nearby)
    proof finds_the_latest(needed, latest, nearby, links, swaps, start, end, [filled.label])
    needs.push(needed)
  }

  needs
}

fn LatestSwaps.mark(edit self, start: Size, end: Size, labels: [Size], number: Size) {
  claim every at: Int, label: Size {
    @get(at, label)
      == if start <= at < end and labels.has(label) {
        some(number)
      } else {
        (old self).get(at, label)
      }
  }

  for row in start..end {
    for done, marked in labels {
      invariant every at: Int, label: Size {
        @get(at, label)
          == if (start <= at < row and labels.has(label))
              or (at == row and labels[..done].has(label)) {
                some(number)
              } else {
                (old self).get(at, label)
              }
      }

      @rows[row][marked] = number
    }
  }
}

// The latest swaps for these labels, in those frames from `start` to `end` that are in the take.
fn LatestSwaps.among(self, start: Int, end: Int, labels: [Size]) -> List<Size> {
  claim every number: Size { result.has(number) == @has(number, start, end, labels) }

  var numbers = Set<Size>()
  for at in max(start, 0)..min(end, @rows.size) {
    for done, label in labels {
      invariant every number: Size {
        numbers.has(number)
          == (@has(number, start, at, labels) or @has(number, at, at + 1, labels[..done]))
      }

      if @rows[at][label] is some(number) { numbers.add(number) }
    }
  }

  numbers.keys().sorted()
}

// ## The terms that claims use

// `needs` says what each swap needs, and then what each fill needs.
pub spec fn are_needs_of(
  needs: [List<Size>],
  links: [Link],
  swaps: [FoundSwap],
  fills: [Fill],
) -> Bool {
  needs.size == swaps.size + fills.size
    and (every number, found in swaps { swap_needs(needs[number], links, swaps[..number], found) })
    and every index, filled in fills { fill_needs(needs[swaps.size + index], links, swaps, filled) }
}

// A swap's reduction depends on its own frames alone.
pub spec fn swap_needs(
  needed: [Size],
  links: [Link],
  earlier: [FoundSwap],
  found: FoundSwap,
) -> Bool {
  are_latest_near(needed, links, earlier, found.swap.start, found.swap.end, found.swap.labels())
}

// A fill's estimate also depends on two frames on each side of its gap.
pub spec fn fill_needs(needed: [Size], links: [Link], swaps: [FoundSwap], filled: Fill) -> Bool {
  end = filled.start + filled.points.size
  are_latest_near(needed, links, swaps, filled.start - 2, end + 2, [filled.label])
}

// Take the entries of these labels in these frames, and those of the labels that they're calibrated
// against. `needed` has the last swap to touch each one, and has no others.
pub spec fn are_latest_near(
  needed: [Size],
  links: [Link],
  swaps: [FoundSwap],
  start: Int,
  end: Int,
  labels: [Size],
) -> Bool {
  opaque
  every number: Size {
    needed.has(number) == any at in start..end {
      any label: Size {
        is_near(links, labels, label) and is_last_to_touch(number, swaps, at, label)
      }
    }
  }
}

pub spec fn is_last_to_touch(number: Int, swaps: [FoundSwap], at: Int, label: Size) -> Bool {
  0 <= number < swaps.size
    and swaps[number].swap.touches(at, label)
    and every later in number + 1..swaps.size { not swaps[later].swap.touches(at, label) }
}

spec fn LatestSwaps.get(self, at: Int, label: Int) -> Size? {
  if @rows.get(at) is some(row) and row.get(label) is some(number) { number } else { none }
}

spec fn LatestSwaps.has(self, number: Size, start: Int, end: Int, labels: [Size]) -> Bool {
  any at in start..end {
    any label in labels { @get(at, label) == some(number) }
  }
}

spec fn LatestSwaps.is_up_to_date(self, swaps: [FoundSwap]) -> Bool {
  every at: Int, label: Size, number: Size {
    (@get(at, label) == some(number)) == is_last_to_touch(number, swaps, at, label)
  }
}

proof fn finds_the_latest(
  needed: [Size],
  latest: LatestSwaps,
  nearby: [Size],
  links: [Link],
  swaps: [FoundSwap],
  start: Int,
  end: Int,
  labels: [Size],
) {
  require latest.is_up_to_date(swaps)
  require every label: Size { nearby.has(label) == is_near(links, labels, label) }
  require every number: Size { needed.has(number) == latest.has(number, start, end, nearby) }
  claim are_latest_near(needed, links, swaps, start, end, labels)
}
