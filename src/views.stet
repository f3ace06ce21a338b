// How replies show a take and its repairs.
import json { Json }
import time
import ./geometry { Length, Millimeters }
import ./listing { ListedFill, ListedSwap }
import ./state { State, Take }
import ./swap { Exchange }
import ./upload { FrameRate }
import ./verdict { Verdict }

// ## A take

data Accepted { by: Text, at: Moment }

pub data Summary is Json {
  id: Text,
  day: time.Date,
  name: Text,
  frames_per_second: FrameRate,
  frame_count: Size,
  swap_count: Size,
  fill_count: Size,
  max_gap: Size,
  tolerance_mm: Length,
  labels: List<Text>,
  accepted: Accepted?,
}

pub fn summarize(state: State, id: Str, found: Take) -> Summary {
  by_hand = state.hand_swaps_of(id, found)
  Summary {
    id,
    day: found.day,
    name: found.name,
    frames_per_second: found.frames_per_second,
    frame_count: found.frame_count,
    swap_count: found.swap_count + by_hand.listed.size,
    fill_count: found.fill_count + by_hand.fill_count(),
    max_gap: found.limits.max_gap,
    tolerance_mm: found.limits.tolerance,
    labels: found.labels,
    accepted: state.acceptances.get(id).map(it => Accepted { by: it.supervisor, at: it.at }),
  }
}

// ## A repair

// The marker that has the label `from` is given the label `to`.
pub data Move { from: Text, to: Text }

pub data SwapView {
  first_frame: Int,
  last_frame: Int,
  moves: List<Move>,
  reduction_mm: Millimeters,
}

pub data FillView { first_frame: Int, last_frame: Int, label: Text }

pub data FlagView { performer: Text, reason: Text }

// It has either a swap or a fill. Only a hand swap has `by`.
pub data RepairView is Json {
  number: Size,
  status: Verdict = :remains,
  by: Text? = none,
  swap: SwapView? = none,
  fill: FillView? = none,
  needs: List<Size>,
  flags: List<FlagView> = [],
}

// `swaps` has the swaps before it, and may have more.
pub fn describe_swap(listed: ListedSwap, swaps: [ListedSwap], labels: [Text]) -> RepairView {
  RepairView {
    number: listed.number,
    by: listed.by,
    swap: SwapView {
      first_frame: listed.found.swap.start,
      last_frame: listed.found.swap.end - 1,
      moves: moves(labels, listed.found.swap.exchanges),
      reduction_mm: Millimeters.units(listed.found.reduction),
    },
    needs: listed.needs.map(index => swaps[index].number),
  }
}

pub fn describe_fill(listed: ListedFill, swaps: [ListedSwap], labels: [Text]) -> RepairView {
  RepairView {
    number: listed.number,
    fill: FillView {
      first_frame: listed.filled.start,
      last_frame: listed.filled.end() - 1,
      label: labels[listed.filled.label],
    },
    needs: listed.needs.map(index => swaps[index].number),
  }
}

fn moves(labels: [Text], exchanges: [Exchange]) -> List<Move> {
  var sources = List.filled_by(labels.size, label => label)
  for exchange in exchanges { sources.swap(exchange.a, exchange.b) }
  swap.labels_of(exchanges)
    .sorted()
    .map(label => Move { from: labels[sources[label]], to: labels[label] })
}
