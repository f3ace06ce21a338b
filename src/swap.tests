import ./geometry { Coordinate }

fn at(x: Coordinate) -> Point? { [x, 0, 0] }

// Two forearms, whose labels are 0 and 1, and 2 and 3.
const forearms: List<Link> = [Link { a: 0, b: 1, length: 250 }, Link { a: 2, b: 3, length: 250 }]
const wrists: List<Exchange> = [Exchange { a: 1, b: 3 }]

test "a swap changes only its own labels and frames" {
  frame: Frame = [at(0), at(1), at(2), none]
  var frames = List.filled(3, frame)
  Swap { start: 1, end: 2, exchanges: wrists }.apply(edit frames)
  expect frames == [frame, [at(0), none, at(2), at(1)], frame]
}

test "two exchanges rotate three labels" {
  exchanges = [Exchange { a: 0, b: 1 }, Exchange { a: 1, b: 2 }]
  expect relabel([at(0), at(1), at(2)], exchanges) == [at(1), at(2), at(0)]
  expect labels_of(exchanges) == [0, 1, 2]
  expect [0, 1, 2, 3].map(label => source_of(exchanges, label)) == [1, 2, 0, 3]
  expect [0, 1, 2, 3].map(label => destination_of(exchanges, label)) == [2, 0, 1, 3]
}

type FewLabels = Size where it < 5

test "simplified exchanges do the same, and mention only the labels that they change" (
  pairs: List<(FewLabels, FewLabels)>,
) {
  exchanges = pairs.map(((a, b)) => Exchange { a, b })
  frame: Frame = [at(0), at(1), at(2), at(3), at(4)]
  after = relabel(frame, exchanges)
  expect relabel(frame, simplified(exchanges)) == after
  expect labels_of(simplified(exchanges)).all(label => after[label] != frame[label])
}

test "a reduction counts what a swap mends, and what it breaks" {
  right: Frame = [at(0), at(250), at(600), at(350)]
  wrong: Frame = [at(0), at(350), at(600), at(250)]
  one_elbow_hidden: Frame = [none, at(350), at(600), at(250)]
  frames = [wrong, one_elbow_hidden, right]
  expect Swap { start: 0, end: 1, exchanges: wrists }.reduction(forearms, frames) == 200_000
  expect Swap { start: 0, end: 2, exchanges: wrists }.reduction(forearms, frames) == 300_000
  expect Swap { start: 1, end: 3, exchanges: wrists }.reduction(forearms, frames) == -100_000
}
