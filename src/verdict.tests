import ./fill { Fill }
import ./plan { Plan }
import ./swap { Swap }
import ./swap_search { FoundSwap }

// Fill 3 builds on swap 2, which builds on swap 0. Fill 4 builds on swap 1.
fn decide_chain(flagged: [Int]) -> List<Verdict> {
  found = FoundSwap { swap: Swap { start: 0, end: 1, exchanges: [] }, reduction: 1 }
  chain = Plan {
    swaps: List.filled(3, found),
    fills: List.filled_by(2, label => Fill { label, start: 1, points: [[0, 0, 0]] }),
    needs: [[], [], [0], [2], [1]],
  }

  verdicts = decide(Listing(chain), Set.of(flagged))
  verdicts.of_swaps + verdicts.of_fills
}

test "a flag holds everything that builds on its repair, and nothing else" {
  expect decide_chain([]) == List.filled(5, Verdict.remains)
  expect decide_chain([0]) == [:flagged, :remains, :held, :held, :remains]
  expect decide_chain([3]) == [:remains, :remains, :remains, :flagged, :remains]
  expect decide_chain([0, 2]) == [:flagged, :remains, :flagged, :held, :remains]
}
