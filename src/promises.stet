// What someone can rely on in any cleaned take, whichever repairs were flagged. The claims on an
// export and a preview say that their frames meet `is_cleaned`, and `State.is_valid` says that a
// take's repairs are right for it.
part of clean

// Wherever a label isn't measured for longer than the limit, it's empty.
pub proof fn long_gaps_stay_empty(
  cleaned: [CleanFrame],
  uploaded: [Frame],
  repairs: Listing,
  verdicts: Verdicts,
  max_gap: Size,
  label: Size,
  start: Size,
  end: Size,
) {
  require is_cleaned(cleaned, uploaded, repairs, verdicts, max_gap)
  require end - start > max_gap
  require every at in start..end { entry_at(cleaned, at, label) is not some(:measured(_)) }
  claim every at in start..end { entry_at(cleaned, at, label) is none }
}

// A fill that remains puts just its own points in its gap. One that's flagged has nothing filled in
// its place, under any number. Nor has any other, except by a fill from before or after a hand
// swap.
pub proof fn fills_follow_their_verdicts(
  cleaned: [CleanFrame],
  recorded: Capture,
  repairs: Listing,
  verdicts: Verdicts,
  max_gap: Size,
  index: Size,
) {
  require is_cleaned(cleaned, recorded.frames, repairs, verdicts, max_gap)
  require repairs.is_right_for(recorded, max_gap) and verdicts.follow_from_flags(repairs)
  require index < repairs.fills.size

  spec listed = repairs.fills[index]
  claim every step, point in listed.filled.points {
    entry = entry_at(cleaned, listed.filled.start + step, listed.filled.label)
    match verdicts.of_fills[index] {
      :remains => entry == some(:filled(point))
      :flagged => entry is not some(:filled(_))
      :replaced | :held => entry is not some(:filled(_)) or any other in repairs.fills {
        other.swaps_before != listed.swaps_before and other.filled.overlaps(listed.filled)
      }
    }
  }

  remaining_fills_are_apart(recorded, repairs, verdicts, max_gap)
}

// A flagged swap can't come back under a new number. No later swap that remains touches any of its
// entries.
pub proof fn flagged_swaps_stay_out(
  recorded: Capture,
  repairs: Listing,
  verdicts: Verdicts,
  max_gap: Size,
  index: Size,
  at: Int,
  label: Size,
) {
  require repairs.is_right_for(recorded, max_gap) and verdicts.follow_from_flags(repairs)
  require verdicts.of_swaps.get(index) is some(:flagged)
  require repairs.swaps[index].found.swap.touches(at, label)
  claim every later in index..repairs.swaps.size {
    if verdicts.of_swaps[later] is :remains {
      not repairs.swaps[later].found.swap.touches(at, label)
    }
  }

  swaps_are_grounded(recorded.links, repairs.swaps, verdicts.of_swaps, repairs.swaps.size)
  entry_stays_unsettled(
    recorded.links,
    as_found(repairs.swaps),
    verdicts.of_swaps,
    index,
    at,
    label,
  )
}

// The measured positions agree with the calibration at least as well as they did in the upload.
pub proof fn never_fits_worse(
  cleaned: [CleanFrame],
  recorded: Capture,
  repairs: Listing,
  verdicts: Verdicts,
  max_gap: Size,
) {
  require is_cleaned(cleaned, recorded.frames, repairs, verdicts, max_gap)
  require repairs.is_right_for(recorded, max_gap) and verdicts.follow_from_flags(repairs)
  claim disagreement(recorded.links, cleaned.map(frame => measured_in(frame)))
    <= disagreement(recorded.links, recorded.frames)

  needs_are_complete(recorded, repairs, verdicts, max_gap)
  reductions_add_up(recorded.links, recorded.frames, as_found(repairs.swaps), verdicts.of_swaps)
  prove cleaned.map(frame => measured_in(frame))
    == relabeled(recorded.frames, as_found(repairs.swaps), verdicts.of_swaps)
}

// There's only one way to clean a take, so nothing else that's stored can change its export.
pub proof fn has_one_answer(
  ours: [CleanFrame],
  theirs: [CleanFrame],
  recorded: Capture,
  repairs: Listing,
  verdicts: Verdicts,
  max_gap: Size,
) {
  require is_cleaned(ours, recorded.frames, repairs, verdicts, max_gap)
  require is_cleaned(theirs, recorded.frames, repairs, verdicts, max_gap)
  require repairs.is_right_for(recorded, max_gap) and verdicts.follow_from_flags(repairs)
  claim ours == theirs

  remaining_fills_are_apart(recorded, repairs, verdicts, max_gap)
}

proof fn reductions_add_up(
  links: [Link],
  uploaded: [Frame],
  swaps: [FoundSwap],
  verdicts: [Verdict],
) {
  require each_still_reduces(links, uploaded, swaps, verdicts)
  claim disagreement(links, relabeled(uploaded, swaps, verdicts)) <= disagreement(links, uploaded)

  if swaps.size > 0 {
    reductions_add_up(links, uploaded, swaps[..swaps.size - 1], verdicts)
  }
}
