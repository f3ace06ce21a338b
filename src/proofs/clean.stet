// Why a repair that remains is as good as when it was proposed, whichever others are left out. An
// entry whose last swap remains is just what it would be after all the swaps, and a repair that
// remains only reads such entries.
part of clean

// Whether the last swap to touch this entry remains, if there is one.
spec fn is_settled(swaps: [FoundSwap], verdicts: [Verdict], at: Int, label: Size) -> Bool {
  every number: Size {
    if is_last_to_touch(number, swaps, at, label) { verdicts.get(number) is some(:remains) }
  }
}

spec fn reads_settled(
  links: [Link],
  earlier: [FoundSwap],
  verdicts: [Verdict],
  start: Int,
  end: Int,
  labels: [Size],
) -> Bool {
  every at in start..end {
    every label: Size {
      if is_near(links, labels, label) { is_settled(earlier, verdicts, at, label) }
    }
  }
}

// Each swap that remains only reads entries that are settled.
spec fn are_grounded(links: [Link], swaps: [FoundSwap], verdicts: [Verdict]) -> Bool {
  last = swaps.last() else return true
  earlier = swaps[..swaps.size - 1]
  are_grounded(links, earlier, verdicts)
    and if verdicts.get(earlier.size) is some(:remains) {
      reads_settled(links, earlier, verdicts, last.swap.start, last.swap.end, last.swap.labels())
    }
}

proof fn needs_settle_what_is_read(
  needed: [Size],
  links: [Link],
  earlier: [FoundSwap],
  verdicts: [Verdict],
  start: Int,
  end: Int,
  labels: [Size],
) {
  require are_latest_near(needed, links, earlier, start, end, labels)
  require every number in needed { verdicts.get(number) is some(:remains) }
  claim reads_settled(links, earlier, verdicts, start, end, labels)
}

proof fn swaps_are_grounded(links: [Link], swaps: [ListedSwap], verdicts: [Verdict], count: Int) {
  require every index, listed in swaps {
    swap_needs(listed.needs, links, as_found(swaps)[..index], listed.found)
  }

  require suit_swaps(verdicts, swaps) and 0 <= count <= swaps.size
  claim are_grounded(links, as_found(swaps)[..count], verdicts)

  number = count - 1
  if number >= 0 { swaps_are_grounded(links, swaps, verdicts, number) }
}

proof fn settled_entries_agree(
  links: [Link],
  uploaded: [Frame],
  swaps: [FoundSwap],
  verdicts: [Verdict],
) {
  require are_grounded(links, swaps, verdicts)
  claim have_same_shape(relabeled(uploaded, swaps, verdicts), replayed(uploaded, swaps))
  claim every at: Int, label: Size {
    if is_settled(swaps, verdicts, at, label) {
      agree_at(relabeled(uploaded, swaps, verdicts), replayed(uploaded, swaps), at, label)
    }
  }

  if swaps.last() is some(last) {
    earlier = swaps[..swaps.size - 1]
    (ours, theirs) = (relabeled(uploaded, earlier, verdicts), replayed(uploaded, earlier))
    settled_entries_agree(links, uploaded, earlier, verdicts)
    last.swap.leaves_the_rest(ours)
    last.swap.leaves_the_rest(theirs)

    if verdicts.get(earlier.size) is some(:remains) { last.swap.moves_alike(ours, theirs) }
  }
}

proof fn swaps_still_reduce(
  links: [Link],
  uploaded: [Frame],
  swaps: [FoundSwap],
  verdicts: [Verdict],
) {
  require are_grounded(links, swaps, verdicts) and each_reduces(links, uploaded, swaps)
  claim each_still_reduces(links, uploaded, swaps, verdicts)

  if swaps.last() is some(last) {
    earlier = swaps[..swaps.size - 1]
    swaps_still_reduce(links, uploaded, earlier, verdicts)
    if verdicts.get(earlier.size) is some(:remains) {
      settled_entries_agree(links, uploaded, earlier, verdicts)
      last.swap.reduces_alike(
        links,
        relabeled(uploaded, earlier, verdicts),
        replayed(uploaded, earlier),
      )
    }
  }
}

proof fn gap_is_still_there(
  links: [Link],
  uploaded: [Frame],
  swaps: [FoundSwap],
  verdicts: [Verdict],
  filled: Fill,
  needed: [Size],
  max_gap: Int,
) {
  require are_grounded(links, swaps, verdicts)
  require filled.is_in_short_gap(replayed(uploaded, swaps), max_gap)
  require fill_needs(needed, links, swaps, filled)
  require every number in needed { verdicts.get(number) is some(:remains) }
  claim filled.is_in_short_gap(relabeled(uploaded, swaps, verdicts), max_gap)

  end = filled.start + filled.points.size
  (ours, theirs) = (relabeled(uploaded, swaps, verdicts), replayed(uploaded, swaps))
  needs_settle_what_is_read(needed, links, swaps, verdicts, filled.start - 2, end + 2, [
    filled.label,
  ])
  settled_entries_agree(links, uploaded, swaps, verdicts)
  prove every at in filled.start - 1..end + 1 {
    is_seen(ours, at, filled.label) == is_seen(theirs, at, filled.label)
  }
}
