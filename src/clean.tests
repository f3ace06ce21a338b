import random
import ./capture { Capture, Limits, Link }
import ./dancers
import ./hand_swap { Basis, Draft }
import ./markers { hide, swap_of }
import ./skeleton
import ./swap { Exchange, Swap }
import ./plan

// A dance with many gaps and swaps, all on top of each other.
fn messy_dance(edit rng: random.Rng) -> Capture {
  var dance = dancers.dance(rng.below(1_000), 60)
  for _ in 0..30 {
    (start, label) = (rng.below(50), rng.below(dancers.label_count))
    hide(edit dance.frames, label, start, start + rng.below(10))
  }

  for _ in 0..10 {
    start = rng.below(40)
    pair = (rng.below(dancers.label_count), rng.below(dancers.label_count))
    swap_of(start, start + 1 + rng.below(20), [pair]).apply(edit dance.frames)
  }

  dance
}

fn measured(entry: Position?) -> Point? {
  if entry is some(:measured(point)) { point } else { none }
}

// The disagreement in micrometers, worked out in floats from the spec's words.
fn plain_disagreement(links: [Link], frames: [CleanFrame]) -> F64 {
  frames.sum(frame => links.sum(link => match (measured(frame[link.a]), measured(frame[link.b])) {
    (some(p), some(q)) => {
      length = [0, 1, 2].sum(axis => F64(p[axis].units - q[axis].units).powi(2)).sqrt()
      (length.floor() - F64(link.length.units)).abs()
    }
    else => 0.0
  }))
}

// Tries swaps of two or three labels at random, and lists those that reduce the disagreement.
fn swap_by_hand(edit repairs: Listing, recorded: Capture, limits: Limits, edit rng: random.Rng) {
  (frame_count, label_count) = (recorded.frames.size, recorded.frames[0].size)
  for _ in 0..12 {
    var labels = List.filled_by(label_count, label => label)
    rng.shuffle(edit labels)
    exchanges = labels[1..].first_items(1 + rng.below(2)).map(b => Exchange { a: labels[0], b })
    start = rng.below(frame_count)
    asked = Swap { start, end: start + 1 + rng.below(frame_count - start), exchanges }
    number = repairs.swaps.size + repairs.fills.size
    draft =
      Draft(Basis { recorded, label_count, limits, swaps: repairs.swaps, number }, asked, "tom")
    if draft.swap.found.reduction > 0 { repairs.add(draft.swap, draft.fills) }
  }
}

fn plainly_disturbs(made: Swap, filled: Fill, links: [Link]) -> Bool {
  touched = swap.labels_of(made.exchanges)
  is_linked = links.any(link => {
    (link.a == filled.label and touched.has(link.b))
      or (link.b == filled.label and touched.has(link.a))
  })

  (touched.has(filled.label) or is_linked) and any at in made.start..made.end {
    any own in filled.start..filled.end() { (at - own).abs() <= 2 }
  }
}

// A fill's verdict, worked out from README.md's words on repairs and hand swaps.
fn plain_verdict(
  listed: ListedFill,
  repairs: Listing,
  of_swaps: [Verdict],
  flagged: Set<Int>,
  links: [Link],
) -> Verdict {
  if flagged.has(listed.number) { return :flagged }
  for index, later in repairs.swaps {
    if later.number < listed.number or of_swaps[index] is not :remains { continue }
    if plainly_disturbs(later.found.swap, listed.filled, links) { return :replaced }
  }

  for other in repairs.fills {
    if not flagged.has(other.number) or other.filled.label != listed.filled.label { continue }
    if other.filled.start < listed.filled.end() and listed.filled.start < other.filled.end() {
      return :held
    }
  }

  if listed.needs.all(index => of_swaps[index] is :remains) { :remains } else { :held }
}

// Checks the upload's repairs, and then those after some hand swaps.
fn expect_rules_hold(recorded: Capture, max_gap: Size, edit rng: random.Rng) {
  limits = Limits { max_gap, tolerance: 20 }
  var repairs = Listing(plan.propose(recorded, recorded.frames[0].size, limits))
  expect_rules_hold_for(repairs, 0.2, recorded, max_gap, edit rng)
  swap_by_hand(edit repairs, recorded, limits, edit rng)
  for share in [0.0, 0.1, 0.3] {
    expect_rules_hold_for(repairs, share, recorded, max_gap, edit rng)
  }
}

// `share` is how many of the repairs are flagged.
fn expect_rules_hold_for(
  repairs: Listing,
  share: F64,
  recorded: Capture,
  max_gap: Size,
  edit rng: random.Rng,
) {
  label_count = recorded.frames[0].size
  numbers = repairs.places().map(((number, _)) => Int(number))
  flagged = Set.of(numbers.filter(_ => rng.chance(share)))
  verdicts = verdict.decide(repairs, flagged)
  expect verdicts.of_fills == repairs.fills.map(
    it => plain_verdict(it, repairs, verdicts.of_swaps, flagged, recorded.links)
  )
  cleaned = clean(recorded.frames, repairs, verdicts, max_gap)

  for at, frame in cleaned {
    expect frame.filter_map(measured).sorted() == recorded.frames[at].filter_map(it => it).sorted()
  }

  // Whatever is flagged, each swap that remains still takes off all that it promised. And each fill
  // that remains is what it would be if the other swaps had never been proposed.
  body = skeleton.Skeleton(label_count, recorded.links, 20)
  afresh = fill.find_fills(body, cleaned.map(frame => frame.map(measured)), max_gap)
  var promised = 0, filled_count = 0
  for (_, place) in repairs.places() {
    if verdicts.at(place) is not :remains { continue }
    match place {
      :swap(index) => promised += repairs.swaps[index].found.reduction
      :fill(index) => {
        expect afresh.has(repairs.fills[index].filled)
        filled_count += repairs.fills[index].filled.points.size
      }
    }
  }

  // With no flags, no gap is left without a fill.
  if flagged.is_empty() {
    expect afresh.sum(filled => filled.points.size) == filled_count
  }

  for listed in repairs.fills.filter(it => flagged.has(it.number)) {
    for frame in cleaned[listed.filled.start..listed.filled.end()] {
      expect frame[listed.filled.label] is not some(:filled(_))
    }
  }

  before = plain_disagreement(recorded.links, recorded.frames.map(frame => mark_measured(frame)))
  expect before - plain_disagreement(recorded.links, cleaned) == F64(promised)
  expect cleaned.sum(frame => frame.count(entry => entry is some(:filled(_)))) == filled_count

  for label in 0..label_count {
    for run in cleaned.map(frame => frame[label]).chunks_by(entry => measured(entry) is none) {
      if run.size > max_gap { expect run.all(entry => entry is not some(:filled(_))) }
    }
  }
}

test "the rules hold for a messy dance, whichever repairs are flagged" {
  var rng = random.new(each(0..60))
  expect_rules_hold(messy_dance(edit rng), 5, edit rng)
}

// Markers jump about on a small grid, so there are many ties and many markers in the same place.
test "the rules hold for a take that's all noise" {
  var rng = random.new(each(0..500))
  label_count = 2 + rng.below(5)
  links = List.filled_by(label_count - 1, a => Link { a, b: a + 1, length: 50 })
  places: List<Point?> = [none, [0, 0, 0], [50, 0, 0], [100, 0, 0], [50, 50, 0], [100, 50, 0]]
  var frames = List<Frame>(), frame = List<Point?>.filled(label_count, none)
  for _ in 0..1 + rng.below(30) {
    frame[rng.below(label_count)] = places[rng.below(places.size)]
    if rng.chance(0.3) { frame.swap(rng.below(label_count), rng.below(label_count)) }
    frames.push(copy frame)
  }

  expect_rules_hold(Capture { links, frames }, rng.below(4), edit rng)
}
