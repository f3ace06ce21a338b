import random
import ./clean { Position }

fn is_at(entry: Position?) -> Point? {
  match entry {
    some(:measured(point)) | some(:filled(point)) => point
    none => none
  }
}

// In whole micrometers.
fn length_of(part: fn(Int) -> Int) -> Int {
  [0, 1, 2].sum(axis => F64(part(axis)).powi(2)).sqrt().floor().to_int() else panic("it's small")
}

// The first frame, the kind, the labels, the last frame and the worst error, which is how they
// sort.
type Row = (Int, Int, List<Size>, Int, Int)

fn as_row(found: Problem) -> Row {
  (found.start, Int(found.check.kind()), found.check.labels(), found.end - 1, found.worst)
}

// `errors` has one for each frame, which is none where there's no problem.
fn runs(kind: Kind, labels: List<Size>, errors: List<Int?>) -> List<Row> {
  var rows = List<Row>(), first = 0
  for run in errors.chunks_by(error => error is none) {
    if run.filter_map(error => error).max() is some(worst) {
      rows.push((first, Int(kind), copy labels, first + run.size - 1, worst))
    }

    first += run.size
  }

  rows
}

// Every problem at once, worked out from README.md's words on problems.
fn plain_problems(frames: [CleanFrame], links: [Link], search: Search) -> List<Row> {
  var rows = List<Row>()
  for link in links {
    rows.append(
      runs(
        :distance,
        [link.a, link.b].sorted(),
        frames.map(frame => {
          (p, q) = (try is_at(frame[link.a]), try is_at(frame[link.b]))
          error = (length_of(axis => p[axis].units - q[axis].units) - link.length.units).abs()
          if error > search.over { some(error) } else { none }
        }),
      )
    )
  }

  for label in 0..frames[0].size {
    path = frames.map(frame => is_at(frame[label]))
    rows.append(runs(:empty, [label], path.map(it => if it is none { some(0) } else { none })))
    rows.append(runs(:jump, [label], List.filled_by(path.size, at => {
      (p, q, r) = (try try path.get(at - 2), try try path.get(at - 1), try path[at])
      error = length_of(axis => r[axis].units - (q[axis].units + (q[axis].units - p[axis].units)))
      if error > search.tolerance { some(error) } else { none }
    })))
  }

  rows.filter(row => search.kind is none or search.kind.map(it => Int(it)) == row.1).sorted()
}

// Markers jump about on a small grid, so many errors are exactly at their limits.
test "the pages together are the plain list of problems" {
  var rng = random.new(each(0..500))
  label_count = 1 + rng.below(5)
  var links = List<Link>()
  for a in 0..label_count {
    for b in 0..label_count {
      if a != b and (a < b) == ((a + b) % 2 == 0) and rng.chance(0.7) {
        links.push(Link { a, b, length: 50 })
      }
    }
  }

  rng.shuffle(edit links)
  places: List<Point> = [[0, 0, 0], [50, 0, 0], [100, 0, 0], [50, 50, 0], [0, 30, 40]]
  var frames = List<CleanFrame>(), frame = List<Position?>.filled(label_count, none)
  for _ in 0..1 + rng.below(30) {
    place = places[rng.below(places.size)]
    entries: List<Position?> = [none, :measured(place), :measured(place), :filled(place)]
    frame[rng.below(label_count)] = entries[rng.below(entries.size)]
    frames.push(copy frame)
  }

  search = Search {
    kind: Kind.all.get(rng.below(6)),
    over: 25_000 * rng.below(3),
    tolerance: 50_000 * (1 + rng.below(2)),
  }

  (checks, limit) = (checks_for(links, label_count), 1 + rng.below(8))
  var found = List<Problem>(), from = Cursor { at: 0, index: 0 }
  loop {
    page = search.page(frames, checks, from, limit)
    found.extend(page.problems)
    from = page.next else break
    expect page.problems.size == limit
    expect not search.page(frames, checks, from, 1).problems.is_empty()
  }

  expect found.map(as_row) == plain_problems(frames, links, search)
}

test "the largest jump that the volume allows is measured" {
  (near, far) = (Position.measured([-100_000; 3]), Position.measured([100_000; 3]))
  frames: List<CleanFrame> = [[far], [near], [far]]
  search = Search { kind: none, over: 0, tolerance: 20_000 }
  expect search.page(frames, checks_for([], 1), Cursor { at: 0, index: 0 }, 9).problems
    == [Problem { check: :jump(0), index: 0, start: 2, end: 3, worst: 692_820_323 }]
}
