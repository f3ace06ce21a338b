// Decides which repairs remain, given the performers' flags.
import ./listing { ListedFill, ListedSwap, Listing, Place }

// A repair is held if it builds on a swap that's flagged or held. Without that swap, it could make
// the take worse.
pub type Verdict = remains | flagged | held

// One for each of a listing's swaps, and one for each of its fills.
pub data Verdicts { of_swaps: List<Verdict>, of_fills: List<Verdict> }

pub fn Verdicts.at(self, place: Place) -> Verdict {
  match place {
    :swap(index) => @of_swaps[index]
    :fill(index) => @of_fills[index]
  }
}

// `flagged` has repairs' numbers.
pub fn decide(repairs: Listing, flagged: Set<Int>) -> Verdicts {
  claim result.follow_from_flags(repairs)
  claim every index, listed in repairs.swaps {
    (result.of_swaps[index] is :flagged) == flagged.has(listed.number)
  }

  claim every index, listed in repairs.fills {
    (result.of_fills[index] is :flagged) == flagged.has(listed.number)
  }

  of_swaps = decide_swaps(repairs.swaps, flagged)
  of_fills = repairs.fills.map(listed => by_needs(listed.number, listed.needs, of_swaps, flagged))
  Verdicts { of_swaps, of_fills }
}

pub fn decide_swaps(swaps: [ListedSwap], flagged: Set<Int>) -> List<Verdict> {
  claim suit_swaps(result, swaps)
  claim every index, listed in swaps { (result[index] is :flagged) == flagged.has(listed.number) }

  var verdicts = List<Verdict>()
  for listed in swaps {
    verdicts.push(by_needs(listed.number, listed.needs, verdicts, flagged))
  }

  verdicts
}

fn by_needs(number: Size, needs: [Size], earlier: [Verdict], flagged: Set<Int>) -> Verdict {
  if needs.any(swap => swap >= earlier.size) { panic("a repair needs only earlier swaps") }
  has_its_needs = needs.all(swap => earlier[swap] is :remains)
  if flagged.has(number) { :flagged } else if has_its_needs { :remains } else { :held }
}

// ## The terms that claims use

// There's a verdict for each repair, and those that aren't `flagged` follow from those that are.
pub spec fn Verdicts.follow_from_flags(self, repairs: Listing) -> Bool {
  suit_swaps(@of_swaps, repairs.swaps)
    and @of_fills.size == repairs.fills.size
    and every index, listed in repairs.fills {
      @of_fills[index] is :flagged
        or @of_fills[index] == if all_remain(listed.needs, @of_swaps) { :remains } else { :held }
    }
}

// A swap remains unless it's flagged, or needs one that doesn't remain.
pub spec fn suit_swaps(verdicts: [Verdict], swaps: [ListedSwap]) -> Bool {
  verdicts.size == swaps.size and every index, listed in swaps {
    listed.needs.all(swap => swap < index)
      and (verdicts[index] is :flagged
        or verdicts[index] == if all_remain(listed.needs, verdicts) { :remains } else { :held })
  }
}

pub spec fn all_remain(needs: [Size], verdicts: [Verdict]) -> Bool {
  every swap in needs { verdicts.get(swap) is some(:remains) }
}
