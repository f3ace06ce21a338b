// Swapping labels, and measuring whether that agrees better with the calibrated distances.
part proofs/swap

import ./capture { Frame, Link, agree_at, have_same_shape, is_near }
import ./geometry { Point }

// Two labels trade their entries. Either entry may be empty.
pub data Exchange { a: Size, b: Size }

// The same exchanges, made in order in each frame from `start` up to but not including `end`. It
// takes several to give back a whole hand, or to untangle three labels.
pub data Swap { start: Size, end: Size, exchanges: List<Exchange> } where start < end

// The labels that the exchanges touch.
pub fn labels_of(exchanges: [Exchange]) -> List<Size> {
  claim every label: Size { result.has(label) == mentioned(exchanges).has(label) }

  var labels = List<Size>()
  for exchange in exchanges {
    labels.push_unique(exchange.a)
    labels.push_unique(exchange.b)
  }

  labels
}

// The label whose entry the exchanges bring to `label`.
pub fn source_of(exchanges: [Exchange], label: Size) -> Size {
  var source = label
  for exchange in reverse exchanges {
    if source == exchange.a {
      source = exchange.b
    } else if source == exchange.b {
      source = exchange.a
    }
  }

  source
}

// The label to which the exchanges take the entry of `label`, which is the one its marker is given.
pub fn destination_of(exchanges: [Exchange], label: Size) -> Size {
  source_of(exchanges.reversed(), label)
}

// The fewest exchanges that do the same. They don't mention a label that gets its own entry back.
pub fn simplified(exchanges: [Exchange]) -> List<Exchange> {
  arranging(labels_of(exchanges), label => source_of(exchanges, label))
}

// The fewest exchanges that give each of the labels the entry of its source, which is one of them.
pub fn arranging(labels: [Size], source: fn(Size) -> Size) -> List<Exchange> {
  var sources = copy labels, fewest = List<Exchange>()
  for index, label in labels {
    holder = sources.find(source(label)) else panic("exchanges only reorder entries")
    if holder != index {
      sources.swap(index, holder)
      fewest.push(Exchange { a: label, b: labels[holder] })
    }
  }

  fewest
}

// Whether the two give each label the same entry.
pub fn are_alike(ours: [Exchange], theirs: [Exchange]) -> Bool {
  simplified(ours + theirs.reversed()).is_empty()
}

pub fn relabel(take frame: Frame, exchanges: [Exchange]) -> Frame {
  exchange_all(edit frame, exchanges)
  frame
}

fn exchange_all(edit frame: Frame, exchanges: [Exchange]) {
  claim frame == exchanged(old frame, exchanges)

  for exchange in exchanges { frame.swap(exchange.a, exchange.b) }
}

pub fn Swap.apply(self, edit frames: List<Frame>) {
  claim frames == @applied_to(old frames)

  for at in @start..@end { exchange_all(edit frames[at], @exchanges) }
}

// Leaves out the frames at each end in which it would only exchange empty entries.
pub fn Swap.trimmed(self, frames: [Frame]) -> Swap? {
  (inside, labels) = (frames[@start..@end], labels_of(@exchanges))
  first = try inside.find_where(frame => labels.any(label => frame[label] is not none))
  last = try inside.find_last_where(frame => labels.any(label => frame[label] is not none))
  Swap { ..self, start: @start + first, end: @start + last + 1 }
}

// How much the swap would take off the disagreement, in micrometers.
pub fn Swap.reduction(self, links: [Link], frames: [Frame]) -> Int {
  claim result == disagreement(links, frames) - disagreement(links, @applied_to(frames))

  require @end <= frames.size

  spec after = @applied_to(frames)
  prove after[..@start] == frames[..@start] and after[@end..] == frames[@end..]
  var total = 0
  for at in @start..@end {
    invariant total == disagreement(links, frames[..at]) - disagreement(links, after[..at])

    total += frame_error(links, frames[at]) - frame_error(links, relabel(frames[at], @exchanges))
  }

  total
}

fn frame_error(links: [Link], frame: [Point?]) -> Int {
  claim result == frame_disagreement(links, frame)

  var total = 0
  for link in links {
    if link.error(frame) is some(error) { total += error }
  }

  total
}

// ## The terms that claims use

// The sum, over every frame and every calibrated distance whose two markers are seen in it, of how
// far the measured distance is from the calibrated one.
pub spec fn disagreement(links: [Link], frames: [Frame]) -> Int {
  frames.sum(frame => frame_disagreement(links, frame))
}

spec fn frame_disagreement(links: [Link], frame: [Point?]) -> Int {
  links.sum(link => match (frame.get(link.a), frame.get(link.b)) {
    (some(some(p)), some(some(q))) => {
      measured = geometry.distance(p, q)
      max(measured - link.length.units, link.length.units - measured)
    }
    else => 0
  })
}

spec fn mentioned(exchanges: [Exchange]) -> [Size] {
  exchanges.map(exchange => exchange.a) + exchanges.map(exchange => exchange.b)
}

pub spec fn Swap.labels(self) -> [Size] { mentioned(@exchanges) }

// Whether the swap may change this entry.
pub spec fn Swap.touches(self, at: Int, label: Size) -> Bool {
  @start <= at < @end and @labels().has(label)
}

spec fn exchanged(frame: [Point?], exchanges: [Exchange]) -> [Point?] {
  claim result.size == frame.size and is_permutation(result, frame)

  last = exchanges.last() else return frame
  before = exchanged(frame, exchanges[..exchanges.size - 1])
  if last.a < frame.size and last.b < frame.size { before.swapped(last.a, last.b) } else { before }
}

pub spec fn Swap.applied_to(self, frames: [Frame]) -> [Frame] {
  range_list(0, frames.size).map(at => {
    if @start <= at < @end { exchanged(frames[at], @exchanges) } else { frames[at] }
  })
}
