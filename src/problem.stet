// Finds what's still wrong in a cleaned take. A take can have many millions of problems, so they're
// found a page at a time.
import ./capture { Link }
import ./clean { CleanFrame }
import ./geometry { Point }

pub type Kind = distance | jump | empty

// One thing that can be wrong in any frame: a calibrated pair's distance, or a label's position.
pub type Check = distance(Link) | jump(Size) | empty(Size)

pub fn Check.kind(self) -> Kind {
  match self {
    :distance(_) => :distance
    :jump(_) => :jump
    :empty(_) => :empty
  }
}

pub fn Check.labels(self) -> List<Size> {
  match self {
    :distance(link) => [link.a, link.b]
    :jump(label) | :empty(label) => [label]
  }
}

// All of a take's checks, by kind and then by labels.
pub fn checks_for(links: [Link], label_count: Size) -> List<Check> {
  claim are_checks_for(result, links, label_count)

  pairs = links.map(link => in_order(link))
  pairs.sorted_by(link => (link.a, link.b)).map(link => Check.distance(link))
    + List.filled_by(label_count, label => Check.jump(label))
    + List.filled_by(label_count, label => Check.empty(label))
}

fn in_order(link: Link) -> Link {
  Link { ..link, a: min(link.a, link.b), b: max(link.a, link.b) }
}

// What's looked for. `over` is the largest error of a distance that's no problem, and `tolerance`
// that of a jump, in micrometers.
pub data Search { kind: Kind?, over: Int, tolerance: Int }

// A longest run of frames that fail the check, from `start` up to but not including `end`. `worst`
// is its largest error, in micrometers, which is 0 for an empty label. `index` is the check's.
pub data Problem { check: Check, index: Size, start: Size, end: Size, worst: Int }

// A place in the list of problems: the frame in which one starts, and the index of its check.
pub data Cursor { at: Size, index: Size }

pub data Page { problems: List<Problem>, next: Cursor? }

// Returns up to `limit` problems from that place on, by their first frames and then their checks.
pub fn Search.page(self, frames: [CleanFrame], checks: [Check], from: Cursor, limit: Size) -> Page {
  claim @is_page(result, frames, checks, from, limit)

  var problems = List<Problem>()
  for at in from.at..frames.size {
    for index, check in checks {
      invariant problems.size <= limit and @are_between(problems, frames, checks, from, at, index)

      if (at == from.at and index < from.index) or not @starts_at(frames, check, at) { continue }
      if problems.size == limit { return Page { problems, next: Cursor { at, index } } }
      problems.push(@follow(frames, check, index, at))
    }
  }

  Page { problems, next: none }
}

fn Search.starts_at(self, frames: [CleanFrame], check: Check, at: Size) -> Bool {
  claim result == @is_start(frames, check, at)

  (@kind is none or @kind == some(check.kind()))
    and @fault(frames, check, at) is not none
    and (at == 0 or @fault(frames, check, at - 1) is none)
}

fn Search.follow(self, frames: [CleanFrame], check: Check, index: Size, start: Size) -> Problem {
  proved require @is_start(frames, check, start)
  claim result.check == check and result.index == index and result.start == start
  claim @is_problem(result, frames)

  var end = start, worst = @fault(frames, check, start) else panic("a problem starts here")
  while end < frames.size {
    invariant any at in start..max(end, start + 1) { @error(frames, check, at) == some(worst) }

    worst = max(worst, @fault(frames, check, end) else break)
    end += 1
  }

  Problem { check, index, start, end, worst }
}

// The check's error in this frame, or none if the frame passes it.
fn Search.fault(self, frames: [CleanFrame], check: Check, at: Size) -> Int? {
  require at < frames.size
  claim result == @error(frames, check, at)

  match check {
    :distance(link) => {
      (p, q) = (try position(frames[at], link.a), try position(frames[at], link.b))
      error = (geometry.distance(p, q) - link.length.units).abs()
      if error > @over { error } else { none }
    }
    :jump(label) => {
      if at < 2 { return none }
      (p, q) = (try position(frames[at - 2], label), try position(frames[at - 1], label))
      error = geometry.acceleration(p, q, try position(frames[at], label))
      if error > @tolerance { error } else { none }
    }
    :empty(label) => if frames[at][label] is none { 0 } else { none }
  }
}

// A filled position counts just as a measured one does.
fn position(frame: CleanFrame, label: Size) -> Point? {
  match try frame[label] {
    :measured(point) | :filled(point) => point
  }
}

// ## The terms that claims use

// There's a check for each calibrated pair, two for each label, and no others.
pub spec fn are_checks_for(checks: [Check], links: [Link], label_count: Size) -> Bool {
  checks.size == links.size + 2 * label_count
    and (every link in links { checks.has(:distance(in_order(link))) })
    and (every label: Size {
      if label < label_count { checks.has(:jump(label)) and checks.has(:empty(label)) }
    })
    and every check in checks {
      match check {
        :distance(pair) => any link in links { pair == in_order(link) }
        :jump(label) | :empty(label) => label < label_count
      }
    }
}

// The page has every problem from that place up to its `next`, where another starts. It's only cut
// short by the limit.
pub spec fn Search.is_page(
  self,
  page: Page,
  frames: [CleanFrame],
  checks: [Check],
  from: Cursor,
  limit: Size,
) -> Bool {
  if page.next is some(next) {
    page.problems.size == limit
      and @are_between(page.problems, frames, checks, from, next.at, next.index)
      and checks.get(next.index) is some(check)
      and @is_start(frames, check, next.at)
  } else {
    page.problems.size <= limit
      and @are_between(page.problems, frames, checks, from, frames.size, 0)
  }
}

// These are just the problems between the two places, in order and each once.
spec fn Search.are_between(
  self,
  problems: [Problem],
  frames: [CleanFrame],
  checks: [Check],
  from: Cursor,
  end_at: Int,
  end_index: Int,
) -> Bool {
  (every rank, found in problems {
    @is_problem(found, frames)
      and checks.get(found.index) == some(found.check)
      and not comes_before(found.start, found.index, from.at, from.index)
      and comes_before(found.start, found.index, end_at, end_index)
      and every earlier in problems[..rank] {
        comes_before(earlier.start, earlier.index, found.start, found.index)
      }
  })
    and every at: Int, index: Int {
      if checks.get(index) is some(check)
          and @is_start(frames, check, at)
          and not comes_before(at, index, from.at, from.index)
          and comes_before(at, index, end_at, end_index) {
        any found in problems { found.start == at and found.index == index }
      }
    }
}

spec fn comes_before(at: Int, index: Int, other_at: Int, other_index: Int) -> Bool {
  at < other_at or (at == other_at and index < other_index)
}

// The check fails in each of its frames, and in neither of those next to them.
spec fn Search.is_problem(self, found: Problem, frames: [CleanFrame]) -> Bool {
  @is_start(frames, found.check, found.start)
    and @error(frames, found.check, found.end) is none
    and (every at in found.start..found.end {
      @error(frames, found.check, at) is some(error) and error <= found.worst
    })
    and any at in found.start..found.end { @error(frames, found.check, at) == some(found.worst) }
}

spec fn Search.is_start(self, frames: [CleanFrame], check: Check, at: Int) -> Bool {
  (if @kind is some(wanted) { check.kind() == wanted })
    and @error(frames, check, at) is not none
    and @error(frames, check, at - 1) is none
}

// What's wrong in this frame, if anything. Nothing is, outside the take.
spec fn Search.error(self, frames: [CleanFrame], check: Check, at: Int) -> Int? {
  if at < 0 or at >= frames.size { return none }
  match check {
    :distance(link) => {
      length = geometry.distance(try point_at(frames, at, link.a), try point_at(frames, at, link.b))
      error = max(length - link.length.units, link.length.units - length)
      if error > @over { some(error) } else { none }
    }
    :jump(label) => {
      (p, q) = (try point_at(frames, at - 2, label), try point_at(frames, at - 1, label))
      error = geometry.miss(p, q, try point_at(frames, at, label))
      if error > @tolerance { some(error) } else { none }
    }
    :empty(label) => if point_at(frames, at, label) is none { some(0) } else { none }
  }
}

spec fn point_at(frames: [CleanFrame], at: Int, label: Int) -> Point? {
  frame = try frames.get(at)
  if frame.get(label) is some(some(:measured(point) | :filled(point))) { some(point) } else { none }
}
