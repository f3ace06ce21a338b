import ./dancers { elbow, head, pinky, right, second, thumb, wrist }
import ./markers { exchanges_of }

// Hides some markers in one frame of a dance and tangles it, and expects to get it back.
fn expect_untangled(pairs: [(Int, Int)], hidden: [Size] = []) {
  dance = dancers.dance(each(0..5), 1)
  body = Skeleton(dancers.label_count, dance.links, 20)
  var truth = copy dance.frames[0]
  for label in hidden { truth[label] = none }

  tangled = swap.relabel(truth, exchanges_of(pairs))
  broken = dance.links.first_where(link => body.is_broken(link, tangled)) else panic("it's tangled")
  best = guesses_for(body, tangled, broken).max_by(way => body.gain(tangled, way))
  expect best.map(way => swap.relabel(tangled, way)) == truth
}

test "two swapped markers are exchanged" { expect_untangled([(wrist, second + right + wrist)]) }

test "a whole hand is given back" {
  expect_untangled([wrist, thumb, pinky].map(label => (label, second + right + label)))
}

test "three tangled markers are rotated" {
  expect_untangled([(wrist, second + elbow), (wrist, second + right + thumb)])
}

test "a marker that took a hidden one's label gets its own back" {
  expect_untangled([(wrist, second + wrist)], hidden: [wrist])
}

test "a stray marker isn't passed to an empty label where it doesn't fit" {
  dance = dancers.dance(0, 1)
  body = Skeleton(dancers.label_count, dance.links, 20)
  var frame = copy dance.frames[0]
  frame[wrist] = [5_000, 5_000, 0]
  frame[second + head] = none
  expect body.links_from(wrist).all(link => guesses_for(body, frame, link).is_empty())
}
