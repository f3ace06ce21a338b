// Decides which repairs remain, given the performers' flags.
import ./fill { Fill }
import ./listing { ListedFill, ListedSwap, Listing, Place }

// A repair is held if it builds on a swap that's flagged or held. Without that swap, it could make
// the take worse. A fill is also held if it would stand in for one that's flagged, and it's
// replaced while a later swap that disturbs it remains.
pub type Verdict = remains | flagged | replaced | held

// One for each of a listing's swaps, and one for each of its fills.
pub data Verdicts { of_swaps: List<Verdict>, of_fills: List<Verdict> }

pub fn Verdicts.at(self, place: Place) -> Verdict {
  match place {
    :swap(index) => @of_swaps[index]
    :fill(index) => @of_fills[index]
  }
}

// `flagged` has repairs' numbers.
pub fn decide(repairs: Listing, flagged: Set<Int>) -> Verdicts {
  claim result.follow_from_flags(repairs)
  claim every index, listed in repairs.swaps {
    (result.of_swaps[index] is :flagged) == flagged.has(listed.number)
  }

  claim every index, listed in repairs.fills {
    (result.of_fills[index] is :flagged) == flagged.has(listed.number)
  }

  of_swaps = decide_swaps(repairs.swaps, flagged)
  objected = flagged_entries(repairs.fills, flagged)
  of_fills = repairs.fills.map(listed => decide_fill(listed, repairs, of_swaps, flagged, objected))
  Verdicts { of_swaps, of_fills }
}

pub fn decide_swaps(swaps: [ListedSwap], flagged: Set<Int>) -> List<Verdict> {
  claim suit_swaps(result, swaps)
  claim every index, listed in swaps { (result[index] is :flagged) == flagged.has(listed.number) }

  var verdicts = List<Verdict>()
  for listed in swaps {
    status = by_needs(listed.needs, verdicts)
    verdicts.push(if flagged.has(listed.number) { :flagged } else { status })
  }

  verdicts
}

// `objected` has the entries of the flagged fills.
fn decide_fill(
  listed: ListedFill,
  repairs: Listing,
  of_swaps: [Verdict],
  flagged: Set<Int>,
  objected: Set<(Int, Size)>,
) -> Verdict {
  proved require every at: Int, label: Size {
    objected.has((at, label)) == is_objected_to(repairs.fills, flagged, at, label)
  }

  claim result
    == if flagged.has(listed.number) {
      :flagged
    } else if is_replaced(listed, repairs.swaps, of_swaps) {
      :replaced
    } else if all_remain(listed.needs, of_swaps)
        and not meets_flagged(listed.filled, repairs.fills, flagged) {
          :remains
        } else {
          :held
        }

  if flagged.has(listed.number) { return :flagged }
  if has_replacement(listed, repairs.swaps, of_swaps) { return :replaced }
  proof overlaps_share_an_entry(listed.filled, repairs.fills, flagged)
  if covers_any(listed.filled, objected) { :held } else { by_needs(listed.needs, of_swaps) }
}

fn by_needs(needs: [Size], earlier: [Verdict]) -> Verdict {
  claim needs.all(swap => swap < earlier.size)
  claim result == if all_remain(needs, earlier) { :remains } else { :held }

  if needs.any(swap => swap >= earlier.size) { panic("a repair needs only earlier swaps") }
  if needs.all(swap => earlier[swap] is :remains) { :remains } else { :held }
}

fn has_replacement(listed: ListedFill, swaps: [ListedSwap], verdicts: [Verdict]) -> Bool {
  claim result == is_replaced(listed, swaps, verdicts)

  filled = listed.filled
  any later in listed.swaps_before..swaps.size {
    verdicts[later] is :remains
      and swaps[later].reach is some(reach)
      and reach.disturbs(filled.label, filled.start, filled.end())
  }
}

// The frame and the label of each entry that a flagged fill has.
fn flagged_entries(fills: [ListedFill], flagged: Set<Int>) -> Set<(Int, Size)> {
  claim every at: Int, label: Size {
    result.has((at, label)) == is_objected_to(fills, flagged, at, label)
  }

  var entries = Set<(Int, Size)>()
  for done, listed in fills {
    if not flagged.has(listed.number) { continue }
    filled = listed.filled
    for next in filled.start..filled.end() {
      invariant every at: Int, label: Size {
        entries.has((at, label))
          == (is_objected_to(fills[..done], flagged, at, label)
            or (filled.covers(at, label) and at < next))
      }

      entries.add((next, filled.label))
    }
  }

  entries
}

fn covers_any(filled: Fill, entries: Set<(Int, Size)>) -> Bool {
  claim result
    == any at in filled.start..filled.start + filled.points.size { entries.has((at, filled.label)) }

  any at in filled.start..filled.end() { entries.has((at, filled.label)) }
}

// ## The terms that claims use

// There's a verdict for each repair, and those that aren't `flagged` follow from those that are.
pub spec fn Verdicts.follow_from_flags(self, repairs: Listing) -> Bool {
  suit_swaps(@of_swaps, repairs.swaps)
    and @of_fills.size == repairs.fills.size
    and every index, listed in repairs.fills {
      @of_fills[index] is :flagged or @of_fills[index] == @for_unflagged(repairs, listed)
    }
}

spec fn Verdicts.for_unflagged(self, repairs: Listing, listed: ListedFill) -> Verdict {
  if is_replaced(listed, repairs.swaps, @of_swaps) { return :replaced }
  is_in_the_way = any index, other in repairs.fills {
    @of_fills.get(index) is some(:flagged) and other.filled.overlaps(listed.filled)
  }

  if all_remain(listed.needs, @of_swaps) and not is_in_the_way { :remains } else { :held }
}

// A swap that came after the fill disturbs it, and remains.
pub spec fn is_replaced(listed: ListedFill, swaps: [ListedSwap], verdicts: [Verdict]) -> Bool {
  any later in listed.swaps_before..swaps.size {
    verdicts.get(later) is some(:remains) and swaps[later].disturbs(listed.filled)
  }
}

// A swap remains unless it's flagged, or needs one that doesn't remain.
pub spec fn suit_swaps(verdicts: [Verdict], swaps: [ListedSwap]) -> Bool {
  verdicts.size == swaps.size and every index, listed in swaps {
    listed.needs.all(swap => swap < index)
      and (verdicts[index] is :flagged
        or verdicts[index] == if all_remain(listed.needs, verdicts) { :remains } else { :held })
  }
}

pub spec fn all_remain(needs: [Size], verdicts: [Verdict]) -> Bool {
  every swap in needs { verdicts.get(swap) is some(:remains) }
}

spec fn is_objected_to(fills: [ListedFill], flagged: Set<Int>, at: Int, label: Size) -> Bool {
  any listed in fills {
    flagged.has(listed.number) and listed.filled.covers(at, label)
  }
}

spec fn meets_flagged(filled: Fill, fills: [ListedFill], flagged: Set<Int>) -> Bool {
  any other in fills { flagged.has(other.number) and other.filled.overlaps(filled) }
}

proof fn overlaps_share_an_entry(filled: Fill, fills: [ListedFill], flagged: Set<Int>) {
  claim meets_flagged(filled, fills, flagged)
    == any at in filled.start..filled.start + filled.points.size {
      is_objected_to(fills, flagged, at, filled.label)
    }

  prove every other in fills {
    if flagged.has(other.number) and other.filled.overlaps(filled) {
      is_objected_to(fills, flagged, max(other.filled.start, filled.start), filled.label)
    }
  }
}
