// All of a take's repairs, each with its number.
import ./capture { Capture, Link, is_near }
import ./dependency { fill_needs, swap_needs }
import ./fill { Fill, Reach, is_within }
import ./plan { Plan }
import ./swap
import ./swap_search { FoundSwap, each_reduces, replayed }

// In both of these, `needs` has indexes into the take's swaps, and not their numbers.
pub data ListedSwap {
  number: Size,
  found: FoundSwap,
  needs: List<Size>,

  // Only a hand swap has these. `by` is a name.
  by: Text? = none,
  reach: Reach? = none,
}

// It was worked out from the frames that the first `swaps_before` swaps leave.
pub data ListedFill { number: Size, filled: Fill, needs: List<Size>, swaps_before: Size }

// Each list is in the order of its numbers, which is the order that the swaps are made in.
pub data Listing { swaps: List<ListedSwap>, fills: List<ListedFill> }

pub fn Listing.new(take proposed: Plan) -> Listing {
  claim are_swaps_of(result.swaps, proposed) and are_fills_of(result.fills, proposed)

  swaps = swaps_of(proposed)
  Plan { fills, needs, .. } = take proposed
  Listing { fills: numbered(fills, needs[swaps.size..], swaps.size, swaps.size), swaps }
}

pub fn swaps_of(proposed: Plan) -> List<ListedSwap> {
  claim are_swaps_of(result, proposed)

  List.filled_by(proposed.swaps.size, number => {
    ListedSwap { number, found: proposed.swaps[number], needs: proposed.needs[number] }
  })
}

// Numbers the fills from `first` on. `needs` has one list for each.
pub fn numbered(
  take fills: List<Fill>,
  needs: [List<Size>],
  first: Size,
  swaps_before: Size,
) -> List<ListedFill> {
  require needs.size == fills.size
  claim result.size == fills.size
  claim every index, it in result {
    it.number == first + index
      and it.filled == fills[index]
      and it.needs == needs[index]
      and it.swaps_before == swaps_before
  }

  var listed = List<ListedFill>()
  for index, filled in take fills {
    listed.push(ListedFill { number: first + index, filled, needs: needs[index], swaps_before })
  }

  listed
}

// Lists a hand swap, and the fills that came with it.
pub fn Listing.add(edit self, take made: ListedSwap, take fills: List<ListedFill>) {
  @swaps.push(made)
  @fills.append(fills)
}

// An index into the swaps or the fills.
pub type Place = swap(Size) | fill(Size)

// Each repair's number and place, in the order of the numbers.
pub fn Listing.places(self) -> List<(Size, Place)> {
  var places = List.filled_by(@swaps.size, index => (@swaps[index].number, Place.swap(index)))
  for index, listed in @fills { places.push((listed.number, :fill(index))) }
  places.sort_by_int(((number, _)) => number)
  places
}

// The labels whose entries the repair changes.
pub fn Listing.labels_at(self, place: Place) -> List<Size> {
  match place {
    :swap(index) => swap.labels_of(@swaps[index].found.swap.exchanges)
    :fill(index) => [@fills[index].filled.label]
  }
}

// The same, for the repair with this number, if there is one.
pub fn Listing.labels_of(self, number: Size) -> List<Size>? {
  if @swaps.find_where(listed => listed.number == number) is some(index) {
    return @labels_at(:swap(index))
  }

  @labels_at(:fill(try @fills.find_where(listed => listed.number == number)))
}

// ## The terms that claims use

pub spec fn as_found(swaps: [ListedSwap]) -> [FoundSwap] { swaps.map(listed => listed.found) }

// It has a reach, which is its own.
pub spec fn ListedSwap.knows_its_reach(self, links: [Link]) -> Bool {
  made = @found.swap
  @reach is some(reach)
    and reach.start == made.start
    and reach.end == made.end
    and every label: Size {
      reach.labels.has(label) == is_near(links, made.labels(), label)
    }
}

pub spec fn ListedSwap.disturbs(self, filled: Fill) -> Bool {
  @reach is not none
    and is_within(@reach, filled.label, filled.start, filled.start + filled.points.size)
}

// These are just the plan's swaps, under the plan's numbers.
pub spec fn are_swaps_of(swaps: [ListedSwap], proposed: Plan) -> Bool {
  swaps.size == proposed.swaps.size and every index, listed in swaps {
    listed.number == index
      and listed.found == proposed.swaps[index]
      and listed.needs == proposed.needs[index]
      and listed.by is none
      and listed.reach is none
  }
}

pub spec fn are_fills_of(fills: [ListedFill], proposed: Plan) -> Bool {
  fills.size == proposed.fills.size and every index, listed in fills {
    listed.number == proposed.swaps.size + index
      and listed.filled == proposed.fills[index]
      and listed.needs == proposed.needs[proposed.swaps.size + index]
      and listed.swaps_before == proposed.swaps.size
  }
}

pub spec fn have_own_numbers(swaps: [ListedSwap], fills: [ListedFill]) -> Bool {
  (every j in 0..swaps.size {
    every i in 0..j { swaps[i].number < swaps[j].number }
  })
    and (every j in 0..fills.size {
      every i in 0..j { fills[i].number < fills[j].number }
    })
    and every made in swaps {
      every listed in fills { made.number != listed.number }
    }
}

// Each swap reduces the disagreement, each fill has a short gap to itself after the swaps before
// it, and each repair needs just the swaps that it builds on.
pub spec fn Listing.is_right_for(self, recorded: Capture, max_gap: Size) -> Bool {
  are_right_for(@swaps, @fills, recorded, max_gap)
}

pub spec fn are_right_for(
  swaps: [ListedSwap],
  fills: [ListedFill],
  recorded: Capture,
  max_gap: Size,
) -> Bool {
  each_reduces(recorded.links, recorded.frames, as_found(swaps))
    and (every index, listed in swaps {
      swap_needs(listed.needs, recorded.links, as_found(swaps)[..index], listed.found)
    })
    and (every listed in fills { listed.is_right_among(swaps, recorded, max_gap) })
    and every ours in fills {
      every theirs in fills { ours == theirs or ours.comes_apart_from(theirs, swaps) }
    }
}

// Each swap that came after the fill knows whether it disturbs it.
pub spec fn ListedFill.is_right_among(
  self,
  swaps: [ListedSwap],
  recorded: Capture,
  max_gap: Size,
) -> Bool {
  if @swaps_before > swaps.size { return false }
  earlier = as_found(swaps)[..@swaps_before]
  @filled.is_in_short_gap(replayed(recorded.frames, earlier), max_gap)
    and fill_needs(@needs, recorded.links, earlier, @filled)
    and every later in @swaps_before..swaps.size { swaps[later].knows_its_reach(recorded.links) }
}

// Fills that came together are for different gaps, and a later one came with a swap that disturbs
// it.
pub spec fn ListedFill.comes_apart_from(self, other: ListedFill, swaps: [ListedSwap]) -> Bool {
  if @swaps_before == other.swaps_before {
    @filled.label != other.filled.label or @filled.start != other.filled.start
  } else {
    @swaps_before < other.swaps_before
      or (swaps.get(@swaps_before - 1) is some(made) and made.disturbs(@filled))
  }
}
