import ./markers { mm }

// One marker that goes along a line, in whole millimeters.
fn track(places: [Int?]) -> List<Frame> {
  places.map<Frame>(place => [place.map<Point>(x => [mm(x), 0, 0])])
}

test "steady movement has no miss, however fast, and across a gap" {
  expect join(track([0, 50, 100, 150]), each(1..4), 0, 0) == Join { miss: 0, span: 1 }
  expect join(track([0, 50, none, none, 200]), each(2..5), 0, 0) == Join { miss: 0, span: 3 }
}

test "a jump counts where it is, and not in the frames next to it" {
  frames = track([0, 50, 100, 230, 280, 330])
  expect [2, 3, 4].map(cut => join(frames, cut, 0, 0)?.miss) == [0, 80_000, 0]
  expect join(track([0, 50, none, 230, 280]), 2, 0, 0) == Join { miss: 80_000, span: 2 }
}

test "movement says nothing at the ends of a take, or across more than 30 hidden frames" {
  expect join(track([0, 0]), each(0, 2), 0, 0) is none
  hidden = each(30, 31)
  frames = track(List.filled_by<Int?>(hidden + 2, at => if 0 < at <= hidden { none } else { 0 }))
  expect (join(frames, each(1, 15, 31), 0, 0) is none) == (hidden == 31)
}

test "a marker's best match is the label under which it carries on, in either direction" {
  (first, second) = (track([0, 50, 100, none, none]), track([none, 400, 400, 150, 200]))
  frames = List.filled_by(5, at => first[at] + second[at])
  expect best_match(frames, 0, 2, :later, 20_000) == 1
    and best_match(frames, 1, 3, :earlier, 20_000) == 0
  expect best_match(frames, 0, 1, :later, 20_000) == 0
  expect best_match(frames, 1, 2, :later, 20_000) is none
}

test "an even turn across a gap is steady, and the largest leaps can be measured" {
  expect join(track([0, 0, none, none, none, 200, 300]), 2, 0, 0) == Join { miss: 0, span: 4 }
  far = 100_000
  leaps = track([-far, far] + List<Int?>.filled(30, none) + [-far, far])
  expect join(leaps, 2, 0, 0) == Join { miss: 2_000 * far, span: 31 }
}
