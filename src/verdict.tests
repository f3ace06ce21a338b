// Repair 3 builds on 2, which builds on 0. Repair 4 builds on 1.
const chain: List<List<Size>> = [[], [], [0], [2], [1]]

test "a flag holds everything that builds on its repair, and nothing else" {
  expect decide(chain, Set()) == List.filled(5, Verdict.remains)
  expect decide(chain, Set.of([0])) == [:flagged, :remains, :held, :held, :remains]
  expect decide(chain, Set.of([3])) == [:remains, :remains, :remains, :flagged, :remains]
  expect decide(chain, Set.of([0, 2])) == [:flagged, :remains, :flagged, :held, :remains]
}
