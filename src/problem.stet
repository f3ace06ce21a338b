// Finds what's still wrong in a cleaned take. A take can have many millions of problems, so they're
// found a page at a time.
import ./capture { Link }
import ./clean { CleanFrame }
import ./geometry { Point }

pub type Kind = distance | jump | empty

// One thing that can be wrong in any frame: a calibrated pair's distance, or a label's position.
pub type Check = distance(Link) | jump(Size) | empty(Size)

pub fn Check.kind(self) -> Kind {
  match self {
    :distance(_) => :distance
    :jump(_) => :jump
    :empty(_) => :empty
  }
}

pub fn Check.labels(self) -> List<Size> {
  match self {
    :distance(link) => [link.a, link.b]
    :jump(label) | :empty(label) => [label]
  }
}

// All of a take's checks, by kind and then by labels.
pub fn checks_for(links: [Link], label_count: Size) -> List<Check> {
  pairs = links.map(link => Link { ..link, a: min(link.a, link.b), b: max(link.a, link.b) })
  pairs.sorted_by(link => (link.a, link.b)).map(link => Check.distance(link))
    + List.filled_by(label_count, label => Check.jump(label))
    + List.filled_by(label_count, label => Check.empty(label))
}

// What's looked for. `over` is the largest error of a distance that's no problem, and `tolerance`
// that of a jump, in micrometers.
pub data Search { kind: Kind?, over: Int, tolerance: Int }

// A longest run of frames that fail the check, from `start` up to but not including `end`. `worst`
// is its largest error, in micrometers, which is 0 for an empty label.
pub data Problem { check: Check, start: Size, end: Size, worst: Int }

// A place in the list of problems: the frame in which one starts, and the index of its check.
pub data Cursor { at: Size, index: Size }

pub data Page { problems: List<Problem>, next: Cursor? }

// Returns up to `limit` problems from that place on, by their first frames and then their checks.
pub fn Search.page(self, frames: [CleanFrame], checks: [Check], from: Cursor, limit: Size) -> Page {
  var problems = List<Problem>()
  for at in from.at..frames.size {
    for index, check in checks {
      if (at == from.at and index < from.index) or not @starts_at(frames, check, at) { continue }
      if problems.size == limit { return Page { problems, next: Cursor { at, index } } }
      problems.push(@follow(frames, check, at))
    }
  }

  Page { problems, next: none }
}

fn Search.starts_at(self, frames: [CleanFrame], check: Check, at: Size) -> Bool {
  (@kind is none or @kind == some(check.kind()))
    and @fault(frames, check, at) is not none
    and (at == 0 or @fault(frames, check, at - 1) is none)
}

fn Search.follow(self, frames: [CleanFrame], check: Check, start: Size) -> Problem {
  var end = start, worst = 0
  while end < frames.size {
    worst = max(worst, @fault(frames, check, end) else break)
    end += 1
  }

  Problem { check, start, end, worst }
}

// The check's error in this frame, or none if the frame passes it.
fn Search.fault(self, frames: [CleanFrame], check: Check, at: Size) -> Int? {
  match check {
    :distance(link) => {
      (p, q) = (try position(frames[at], link.a), try position(frames[at], link.b))
      error = (geometry.distance(p, q) - link.length.units).abs()
      if error > @over { error } else { none }
    }
    :jump(label) => {
      if at < 2 { return none }
      (p, q) = (try position(frames[at - 2], label), try position(frames[at - 1], label))
      error = geometry.acceleration(p, q, try position(frames[at], label))
      if error > @tolerance { error } else { none }
    }
    :empty(label) => if frames[at][label] is none { 0 } else { none }
  }
}

// A filled position counts just as a measured one does.
fn position(frame: CleanFrame, label: Size) -> Point? {
  match try frame[label] {
    :measured(point) | :filled(point) => point
  }
}
