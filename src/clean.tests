import random
import ./capture { Capture, Limits, Link }
import ./dancers
import ./skeleton
import ./swap { Exchange, Swap }
import ./plan

// A dance with many gaps and swaps, all on top of each other.
fn messy_dance(edit rng: random.Rng) -> Capture {
  var dance = dancers.dance(rng.below(1_000), 60)
  for _ in 0..30 {
    (start, label) = (rng.below(50), rng.below(dancers.label_count))
    for edit frame in dance.frames[start..start + rng.below(10)] { frame[label] = none }
  }

  for _ in 0..10 {
    start = rng.below(40)
    exchange = Exchange { a: rng.below(dancers.label_count), b: rng.below(dancers.label_count) }
    Swap { start, end: start + 1 + rng.below(20), exchanges: [exchange] }.apply(edit dance.frames)
  }

  dance
}

fn measured(entry: Position?) -> Point? {
  if entry is some(:measured(point)) { point } else { none }
}

// The disagreement in micrometers, worked out in floats from the spec's words.
fn plain_disagreement(links: [Link], frames: [CleanFrame]) -> F64 {
  frames.sum(frame => links.sum(link => match (measured(frame[link.a]), measured(frame[link.b])) {
    (some(p), some(q)) => {
      length = [0, 1, 2].sum(axis => F64(p[axis].units - q[axis].units).powi(2)).sqrt()
      (length.floor() - F64(link.length.units)).abs()
    }
    else => 0.0
  }))
}

fn expect_rules_hold(recorded: Capture, max_gap: Size, edit rng: random.Rng) {
  label_count = recorded.frames[0].size
  proposed = plan.propose(recorded, label_count, Limits { max_gap, tolerance: 20 })
  flagged = Set.of(List.filled_by(proposed.needs.size, n => Int(n)).filter(_ => rng.chance(0.2)))
  repairs = Listing(proposed)
  verdicts = verdict.decide(repairs, flagged)
  cleaned = clean(recorded.frames, repairs, verdicts, max_gap)

  for at, frame in cleaned {
    expect frame.filter_map(measured).sorted() == recorded.frames[at].filter_map(it => it).sorted()
  }

  // Whatever is flagged, each swap that remains still takes off all that it promised. And each fill
  // that remains is what it would be if the other swaps had never been proposed.
  body = skeleton.Skeleton(label_count, recorded.links, 20)
  afresh = fill.find_fills(body, cleaned.map(frame => frame.map(measured)), max_gap)
  var promised = 0, filled_count = 0
  for (_, place) in repairs.places() {
    if verdicts.at(place) is not :remains { continue }
    match place {
      :swap(index) => promised += repairs.swaps[index].found.reduction
      :fill(index) => {
        expect afresh.has(repairs.fills[index].filled)
        filled_count += repairs.fills[index].filled.points.size
      }
    }
  }

  before = plain_disagreement(recorded.links, recorded.frames.map(frame => mark_measured(frame)))
  expect before - plain_disagreement(recorded.links, cleaned) == F64(promised)
  expect cleaned.sum(frame => frame.count(entry => entry is some(:filled(_)))) == filled_count

  for label in 0..label_count {
    for run in cleaned.map(frame => frame[label]).chunks_by(entry => measured(entry) is none) {
      if run.size > max_gap { expect run.all(entry => entry is not some(:filled(_))) }
    }
  }
}

test "the rules hold for a messy dance, whichever repairs are flagged" {
  var rng = random.new(each(0..60))
  expect_rules_hold(messy_dance(edit rng), 5, edit rng)
}

// Markers jump about on a small grid, so there are many ties and many markers in the same place.
test "the rules hold for a take that's all noise" {
  var rng = random.new(each(0..500))
  label_count = 2 + rng.below(5)
  links = List.filled_by(label_count - 1, a => Link { a, b: a + 1, length: 50 })
  places: List<Point?> = [none, [0, 0, 0], [50, 0, 0], [100, 0, 0], [50, 50, 0], [100, 50, 0]]
  var frames = List<Frame>(), frame = List<Point?>.filled(label_count, none)
  for _ in 0..1 + rng.below(30) {
    frame[rng.below(label_count)] = places[rng.below(places.size)]
    if rng.chance(0.3) { frame.swap(rng.below(label_count), rng.below(label_count)) }
    frames.push(copy frame)
  }

  expect_rules_hold(Capture { links, frames }, rng.below(4), edit rng)
}
