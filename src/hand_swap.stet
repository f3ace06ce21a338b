// Works out a swap that one of the crew asks for, and the fills that come with it.
import ./capture { Capture, Frame, Limits, Link, is_near }
import ./dependency { fill_needs, swap_needs }
import ./fill { Reach, are_fills_for }
import ./listing { ListedFill, ListedSwap, are_right_for, as_found }
import ./skeleton { Skeleton }
import ./swap { Swap, disagreement }
import ./swap_search { FoundSwap, replayed }

// All that a hand swap is worked out from. `swaps` has the take's listed swaps, whether or not they
// remain, and `number` is its next unused one.
pub data Basis {
  recorded: Capture,
  label_count: Size,
  limits: Limits,
  swaps: List<ListedSwap>,
  number: Size,
}

// A hand swap that may yet be refused. Only `Draft.new` can make one.
pub type Draft {
  pub readonly basis: Basis,
  pub readonly swap: ListedSwap,
  pub readonly fills: List<ListedFill>,
}
  claim @swap.number == @basis.number
  claim are_right_after(
    as_found(@basis.swaps),
    @swap,
    @fills,
    @basis.recorded,
    @basis.limits.max_gap,
  )

pub fn Draft.new(take basis: Basis, asked: Swap, by: Text) -> Draft {
  claim result.basis == basis and result.swap.found.swap == asked and result.swap.by == some(by)

  (links, earlier) = (basis.recorded.links, basis.swaps.map(listed => listed.found))
  var frames = replay(basis.recorded.frames, earlier)
  found = FoundSwap { swap: asked, reduction: asked.reduction(links, frames) }
  asked.apply(edit frames)

  body = Skeleton(basis.label_count, links, basis.limits.tolerance)
  reach = reach_of(body, links, asked)
  fills = fill.find_fills(body, frames, basis.limits.max_gap, reach)
  swaps = earlier + [found]
  needs = dependency.find_needs(body, links, swaps, fills, frames.size, basis.label_count)

  made = ListedSwap { number: basis.number, found, needs: needs[earlier.size], by, reach }
  listed = listing.numbered(fills, needs[swaps.size..], basis.number + 1, swaps.size)
  Draft { basis, swap: made, fills: listed }
}

// A listed hand swap. Its fills have the numbers that follow its own.
pub data HandSwap { swap: ListedSwap, fill_count: Size }

// The first number after its fills'.
pub fn HandSwap.end(self) -> Int { @swap.number + 1 + @fill_count }

// Whether the number is its own, or one of its fills'.
pub fn HandSwap.has_number(self, number: Int) -> Bool { @swap.number <= number < @end() }

// A take's listed hand swaps, from the earliest, and its next unused number.
pub data HandSwaps { listed: List<HandSwap>, next_number: Size }

pub fn HandSwaps.fill_count(self) -> Int { @listed.sum(made => made.fill_count) }

// Whether this is `earlier` with one more hand swap, under unused numbers.
pub fn HandSwaps.adds_one_to(self, earlier: HandSwaps) -> Bool {
  @listed.last() is some(added)
    and @listed[..@listed.size - 1] == earlier.listed
    and added.swap.number == earlier.next_number
    and @next_number == added.end()
}

// Whether this is `earlier` without its latest hand swap, whose numbers stay used.
pub fn HandSwaps.takes_one_from(self, earlier: HandSwaps) -> Bool {
  not earlier.listed.is_empty()
    and @listed == earlier.listed[..earlier.listed.size - 1]
    and @next_number == earlier.next_number
}

fn replay(uploaded: [Frame], swaps: [FoundSwap]) -> List<Frame> {
  claim result == replayed(uploaded, swaps)

  var frames = copy uploaded
  for found in swaps { found.swap.apply(edit frames) }
  frames
}

fn reach_of(body: Skeleton, links: [Link], made: Swap) -> Reach {
  proved require body.is_made_of(links)
  claim result.start == made.start and result.end == made.end
  claim every label: Size {
    result.labels.has(label) == is_near(links, made.labels(), label)
  }

  nearby = body.labels_near(swap.labels_of(made.exchanges))
  prove every label: Size { nearby.has(label) == is_near(links, made.labels(), label) }
  Reach { start: made.start, end: made.end, labels: Set.of(nearby).keys() }
}

// A take's repairs are still right once a hand swap's are added to them.
pub proof fn keeps_them_right(
  swaps: [ListedSwap],
  fills: [ListedFill],
  made: ListedSwap,
  brought: [ListedFill],
  recorded: Capture,
  max_gap: Size,
) {
  require are_right_for(swaps, fills, recorded, max_gap) and made.found.reduction > 0
  require are_right_after(as_found(swaps), made, brought, recorded, max_gap)
  claim are_right_for(swaps + [made], fills + brought, recorded, max_gap)

  all = swaps + [made]
  prove as_found(all) == as_found(swaps) + [made.found]
  prove every index, listed in brought { brought.map(it => it.filled)[index] == listed.filled }
}

// ## The terms that claims use

pub spec fn as_listed(by_hand: [HandSwap]) -> [ListedSwap] { by_hand.map(made => made.swap) }

// No two of its repairs have the same number, and each is from `first` on and has been used.
pub spec fn HandSwaps.are_numbered_from(self, first: Int) -> Bool {
  first <= @next_number and every index, made in @listed {
    first <= made.swap.number
      and made.end() <= @next_number
      and every earlier in 0..index { @listed[earlier].end() <= made.swap.number }
  }
}

// The swap states what it takes off the disagreement after the earlier ones. Each short gap that's
// then left has one of the fills, if the swap disturbs it. Each repair needs just the swaps that it
// builds on.
pub spec fn are_right_after(
  earlier: [FoundSwap],
  made: ListedSwap,
  fills: [ListedFill],
  recorded: Capture,
  max_gap: Size,
) -> Bool {
  opaque
  swaps = earlier + [made.found]
  (before, after) = (replayed(recorded.frames, earlier), replayed(recorded.frames, swaps))
  made.found.reduction == disagreement(recorded.links, before) - disagreement(recorded.links, after)
    and swap_needs(made.needs, recorded.links, earlier, made.found)
    and made.knows_its_reach(recorded.links)
    and are_fills_for(fills.map(listed => listed.filled), after, max_gap, made.reach)
    and every index, listed in fills {
      listed.number == made.number + 1 + index
        and listed.swaps_before == swaps.size
        and fill_needs(listed.needs, recorded.links, swaps, listed.filled)
    }
}
