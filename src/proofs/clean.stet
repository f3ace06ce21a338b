// Why a repair that remains is as good as when it was proposed, whichever others are left out. An
// entry whose last swap remains is just what it would be after all the swaps, and a repair that
// remains only reads such entries.
part of clean

// Whether the last swap to touch this entry remains, if there is one.
spec fn is_settled(swaps: [FoundSwap], verdicts: [Verdict], at: Int, label: Size) -> Bool {
  every number: Size {
    if is_last_to_touch(number, swaps, at, label) { verdicts.get(number) is some(:remains) }
  }
}

spec fn reads_settled(
  links: [Link],
  earlier: [FoundSwap],
  verdicts: [Verdict],
  start: Int,
  end: Int,
  labels: [Size],
) -> Bool {
  every at in start..end {
    every label: Size {
      if is_near(links, labels, label) { is_settled(earlier, verdicts, at, label) }
    }
  }
}

// Each swap that remains only reads entries that are settled.
spec fn are_grounded(links: [Link], swaps: [FoundSwap], verdicts: [Verdict]) -> Bool {
  last = swaps.last() else return true
  earlier = swaps[..swaps.size - 1]
  are_grounded(links, earlier, verdicts)
    and if verdicts.get(earlier.size) is some(:remains) {
      reads_settled(links, earlier, verdicts, last.swap.start, last.swap.end, last.swap.labels())
    }
}

proof fn needs_settle_what_is_read(
  needed: [Size],
  links: [Link],
  earlier: [FoundSwap],
  verdicts: [Verdict],
  start: Int,
  end: Int,
  labels: [Size],
) {
  require are_latest_near(needed, links, earlier, start, end, labels)
  require every number in needed { verdicts.get(number) is some(:remains) }
  claim reads_settled(links, earlier, verdicts, start, end, labels)
}

proof fn swaps_are_grounded(links: [Link], swaps: [ListedSwap], verdicts: [Verdict], count: Int) {
  require every index, listed in swaps {
    swap_needs(listed.needs, links, as_found(swaps)[..index], listed.found)
  }

  require suit_swaps(verdicts, swaps) and 0 <= count <= swaps.size
  claim are_grounded(links, as_found(swaps)[..count], verdicts)

  number = count - 1
  if number >= 0 { swaps_are_grounded(links, swaps, verdicts, number) }
}

proof fn settled_entries_agree(
  links: [Link],
  uploaded: [Frame],
  swaps: [FoundSwap],
  verdicts: [Verdict],
) {
  require are_grounded(links, swaps, verdicts)
  claim have_same_shape(relabeled(uploaded, swaps, verdicts), replayed(uploaded, swaps))
  claim every at: Int, label: Size {
    if is_settled(swaps, verdicts, at, label) {
      agree_at(relabeled(uploaded, swaps, verdicts), replayed(uploaded, swaps), at, label)
    }
  }

  if swaps.last() is some(last) {
    earlier = swaps[..swaps.size - 1]
    (ours, theirs) = (relabeled(uploaded, earlier, verdicts), replayed(uploaded, earlier))
    settled_entries_agree(links, uploaded, earlier, verdicts)
    last.swap.leaves_the_rest(ours)
    last.swap.leaves_the_rest(theirs)

    if verdicts.get(earlier.size) is some(:remains) { last.swap.moves_alike(ours, theirs) }
  }
}

proof fn swaps_still_reduce(
  links: [Link],
  uploaded: [Frame],
  swaps: [FoundSwap],
  verdicts: [Verdict],
) {
  require are_grounded(links, swaps, verdicts) and each_reduces(links, uploaded, swaps)
  claim each_still_reduces(links, uploaded, swaps, verdicts)

  if swaps.last() is some(last) {
    earlier = swaps[..swaps.size - 1]
    swaps_still_reduce(links, uploaded, earlier, verdicts)
    if verdicts.get(earlier.size) is some(:remains) {
      settled_entries_agree(links, uploaded, earlier, verdicts)
      last.swap.reduces_alike(
        links,
        relabeled(uploaded, earlier, verdicts),
        replayed(uploaded, earlier),
      )
    }
  }
}

// Once a swap that doesn't remain has touched an entry, each later one that touches it is left out.
proof fn entry_stays_unsettled(
  links: [Link],
  swaps: [FoundSwap],
  verdicts: [Verdict],
  index: Size,
  at: Int,
  label: Size,
) {
  require are_grounded(links, swaps, verdicts) and index < swaps.size
  require swaps[index].swap.touches(at, label) and verdicts.get(index) is not some(:remains)
  claim not is_settled(swaps, verdicts, at, label)
  claim every later in index..swaps.size {
    if swaps[later].swap.touches(at, label) { verdicts.get(later) is not some(:remains) }
  }

  last = swaps.size - 1
  if index < last {
    entry_stays_unsettled(links, swaps[..last], verdicts, index, at, label)
  }
}

proof fn gap_is_still_there(
  links: [Link],
  uploaded: [Frame],
  swaps: [FoundSwap],
  verdicts: [Verdict],
  filled: Fill,
  needed: [Size],
  max_gap: Int,
) {
  require are_grounded(links, swaps, verdicts)
  require filled.is_in_short_gap(replayed(uploaded, swaps), max_gap)
  require fill_needs(needed, links, swaps, filled)
  require every number in needed { verdicts.get(number) is some(:remains) }
  claim filled.is_in_short_gap(relabeled(uploaded, swaps, verdicts), max_gap)

  end = filled.start + filled.points.size
  (ours, theirs) = (relabeled(uploaded, swaps, verdicts), replayed(uploaded, swaps))
  needs_settle_what_is_read(needed, links, swaps, verdicts, filled.start - 2, end + 2, [
    filled.label,
  ])
  settled_entries_agree(links, uploaded, swaps, verdicts)
  prove every at in filled.start - 1..end + 1 {
    is_seen(ours, at, filled.label) == is_seen(theirs, at, filled.label)
  }
}

proof fn fill_keeps_its_gap(
  recorded: Capture,
  repairs: Listing,
  verdicts: Verdicts,
  max_gap: Size,
  index: Int,
) {
  require repairs.is_right_for(recorded, max_gap) and verdicts.follow_from_flags(repairs)
  require verdicts.of_fills.get(index) is some(:remains)
  claim repairs.fills[index].filled.is_in_short_gap(
    relabeled(recorded.frames, as_found(repairs.swaps), verdicts.of_swaps),
    max_gap,
  )

  (listed, of_swaps) = (repairs.fills[index], verdicts.of_swaps)
  earlier = as_found(repairs.swaps)[..listed.swaps_before]
  swaps_are_grounded(recorded.links, repairs.swaps, of_swaps, listed.swaps_before)
  gap_is_still_there(
    recorded.links, recorded.frames, earlier, of_swaps, listed.filled, listed.needs, max_gap,
  )
  later_swaps_spare_gap(recorded, repairs.swaps, of_swaps, listed, max_gap, repairs.swaps.size)
}

// The swaps that came after a fill leave its gap alone, unless they replace it.
proof fn later_swaps_spare_gap(
  recorded: Capture,
  swaps: [ListedSwap],
  verdicts: [Verdict],
  listed: ListedFill,
  max_gap: Size,
  count: Int,
) {
  require listed.swaps_before <= count <= swaps.size and not is_replaced(listed, swaps, verdicts)
  require every later in listed.swaps_before..swaps.size {
    swaps[later].knows_its_reach(recorded.links)
  }

  require listed.filled.is_in_short_gap(
    relabeled(recorded.frames, as_found(swaps)[..listed.swaps_before], verdicts),
    max_gap,
  )
  claim listed.filled.is_in_short_gap(
    relabeled(recorded.frames, as_found(swaps)[..count], verdicts),
    max_gap,
  )

  if count > listed.swaps_before {
    later_swaps_spare_gap(recorded, swaps, verdicts, listed, max_gap, count - 1)
    (made, filled) = (swaps[count - 1].found.swap, listed.filled)
    before = relabeled(recorded.frames, as_found(swaps)[..count - 1], verdicts)
    if verdicts.get(count - 1) is some(:remains) {
      made.leaves_the_rest(before)
      prove every at in filled.start - 1..filled.start + filled.points.size + 1 {
        not made.touches(at, filled.label)
          and is_seen(made.applied_to(before), at, filled.label)
            == is_seen(before, at, filled.label)
      }
    }
  }
}

// Two fills that remain have no entry in common. They'd have the same gap, so the swap that brought
// the later one would have replaced the earlier.
proof fn remaining_fills_are_apart(
  recorded: Capture,
  repairs: Listing,
  verdicts: Verdicts,
  max_gap: Size,
) {
  require repairs.is_right_for(recorded, max_gap) and verdicts.follow_from_flags(repairs)
  claim every i, ours in repairs.fills {
    every j, theirs in repairs.fills {
      if verdicts.of_fills[i] is :remains
          and verdicts.of_fills[j] is :remains
          and ours.filled.overlaps(theirs.filled) {
        ours == theirs
      }
    }
  } by {
    fill_keeps_its_gap(recorded, repairs, verdicts, max_gap, i)
    fill_keeps_its_gap(recorded, repairs, verdicts, max_gap, j)
    if ours.swaps_before < theirs.swaps_before {
      fill_needs_its_swap(recorded.links, repairs.swaps, theirs)
    }
  }
}

// A fill needs the hand swap that brought it.
proof fn fill_needs_its_swap(links: [Link], swaps: [ListedSwap], listed: ListedFill) {
  require 0 < listed.swaps_before <= swaps.size
  require swaps[listed.swaps_before - 1].knows_its_reach(links)
  require swaps[listed.swaps_before - 1].disturbs(listed.filled)
  require fill_needs(listed.needs, links, as_found(swaps)[..listed.swaps_before], listed.filled)
  claim listed.needs.has(listed.swaps_before - 1)

  (last, filled) = (listed.swaps_before - 1, listed.filled)
  made = swaps[last].found.swap
  at = max(made.start, filled.start - 2)
  prove every label in made.labels() {
    is_last_to_touch(last, as_found(swaps)[..listed.swaps_before], at, label)
  }
}
