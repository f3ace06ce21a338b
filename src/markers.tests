// Helpers that place a test's markers, hide them and swap their labels. As in a Swap, a stretch of
// frames goes from `start` up to but not including `end`.
import ./capture { Frame }
import ./geometry { Millimeters, Point }
import ./swap { Exchange, Swap }

pub fn mm(whole: Int) -> Millimeters { Millimeters.units(whole * 1_000) }

pub fn point(x: Int, y: Int, z: Int = 0) -> Point? { [mm(x), mm(y), mm(z)] }

// Hides the label in as much of the stretch as the take has.
pub fn hide(edit frames: List<Frame>, label: Size, start: Int, end: Int) {
  for edit frame in frames[max(start, 0)..min(end, frames.size)] { frame[label] = none }
}

pub fn hidden(take frames: List<Frame>, label: Size, start: Int, end: Int) -> List<Frame> {
  hide(edit frames, label, start, end)
  frames
}

pub fn exchanges_of(pairs: [(Int, Int)]) -> List<Exchange> {
  pairs.map(((a, b)) => Exchange { a, b })
}

pub fn swap_of(start: Size, end: Size, pairs: [(Int, Int)]) -> Swap {
  Swap { start, end, exchanges: exchanges_of(pairs) }
}

pub fn swapped(
  take frames: List<Frame>,
  start: Size,
  end: Size,
  pairs: [(Int, Int)],
) -> List<Frame> {
  for edit frame in frames[start..end] {
    for (a, b) in pairs { frame.swap(a, b) }
  }

  frames
}

// Pairs each label of a performer who has the first `size` with the same one of the next performer.
pub fn whole_bodies(size: Size) -> List<(Int, Int)> {
  List.filled_by(size, label => (label, size + label))
}
