// Decides which repairs remain, given the performers' flags.

// A repair is held if it builds on a swap that's flagged or held. Without that swap, it could make
// the take worse.
pub type Verdict = remains | flagged | held

// Returns a verdict for each repair. `needs` is a Plan's, and `flagged` has repairs' numbers.
pub fn decide(needs: [List<Size>], flagged: Set<Int>) -> List<Verdict> {
  claim result.size == needs.size
  claim every number in 0..needs.size {
    is_right(result, number, needs[number], flagged.has(number))
  }

  claim have_their_needs(result, needs)

  var verdicts = List<Verdict>()
  for number, needed in needs {
    if needed.any(swap => swap >= number) { panic("a repair needs only earlier ones") }
    has_its_needs = needed.all(swap => verdicts[swap] is :remains)
    verdicts.push(
      if flagged.has(number) { :flagged } else if has_its_needs { :remains } else { :held }
    )
  }

  verdicts
}

// A repair remains unless it's flagged, or needs one that doesn't remain.
pub spec fn is_right(verdicts: [Verdict], number: Size, needed: [Size], is_flagged: Bool) -> Bool {
  number < verdicts.size
    and needed.all(swap => swap < number)
    and (verdicts[number] is :flagged) == is_flagged
    and (verdicts[number] is :remains)
      == (not is_flagged and needed.all(swap => verdicts[swap] is :remains))
}

// There's a verdict for each repair, and one that remains needs only those that remain too.
pub spec fn have_their_needs(verdicts: [Verdict], needs: [List<Size>]) -> Bool {
  verdicts.size == needs.size and every number, status in verdicts {
    if status is :remains {
      every swap in needs[number] { verdicts.get(swap) is some(:remains) }
    }
  }
}
