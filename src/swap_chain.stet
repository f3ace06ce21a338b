// Follows a mix-up whose labels change partway through. Each stretch between two handovers gets a
// swap of its own, which carries on the movement of the stretch next to it. They're weighed
// together, since a mirrored wrist fits its distances, and may only show at the mix-up's far end.
import ./bend
import ./capture { Frame }
import ./cut { Cut }
import ./detour
import ./handover
import ./lead
import ./skeleton { Skeleton }
import ./swap { Exchange, Swap }
import ./swap_span { Candidate, jump_weight }
import ./untangle { max_exchanges }

// One end of a chain, and the exchanges that are made up to it.
pub data ChainEnd { cut: Cut, exchanges: List<Exchange> }

// `swaps` has the seed's, and one for each stretch that it leads to. No two share a frame.
//
// `clear_score` is for choosing between labelings of the same markers. In a Candidate's score, a
// fit that's better by a hair adds up over a long swap until it outweighs any jump.
pub data Chain { seed: Candidate, swaps: List<Swap>, ends: List<ChainEnd>, clear_score: Int }

pub fn grow(body: Skeleton, frames: [Frame], seed: Candidate) -> Chain {
  clear_score = total_clear_gain(body, frames, seed.swap)
  var chain = Chain { seed, swaps: [seed.swap], ends: [], clear_score }
  for cut in Cut.ends_of(seed.swap) { chain.carry_on(body, frames, cut) }
  chain.swaps.sort_by(it => it.start)
  chain
}

// The seed's exchanges, changed in the way that would give this end the `wanted` ones.
pub fn Chain.seed_for(self, end: ChainEnd, wanted: [Exchange]) -> List<Exchange> {
  swap.simplified(@seed.swap.exchanges + end.exchanges.reversed() + wanted)
}

fn Chain.carry_on(edit self, body: Skeleton, frames: [Frame], from: Cut) {
  var end = ChainEnd { cut: from, exchanges: @seed.swap.exchanges }
  var healed = from.healed(body, frames, end.exchanges)
  loop {
    entry = end.cut.reversed()
    undone = handover.undo(body, frames, swap.labels_of(end.exchanges), entry) else break
    exchanges = swap.simplified(undone + copy end.exchanges)
    next = next_stretch(body, frames, entry, exchanges, @swaps) else break
    exit = entry.far_end(next)

    // A stretch that fits as it is may be mirrored, or it may be right and the chain mirrored. So
    // it only counts if its far end shows that it's wrong too, and a shorter one is likelier.
    if not lead.shows_in_distances(body, frames, next) {
      if handover.is_undone_by(body, frames, exit, next.exchanges) {
        healed = entry.healed(body, frames, undone) - (next.end - next.start)
        @swaps.push(next)
      }

      break
    }

    @clear_score += jump_weight * entry.healed(body, frames, undone)
      + total_clear_gain(body, frames, next)
    healed = exit.healed(body, frames, next.exchanges)
    end = ChainEnd { cut: exit, exchanges: next.exchanges }
    @swaps.push(next)
  }

  // If the two ends disagree, the earlier one wins, since the frames before it have been mended.
  @clear_score += healed * (if from.direction is :earlier { jump_weight + 1 } else { jump_weight })
  @ends.push(end)
}

// The stretch that carries a chain on from `entry`, unless it would spread a short mistake. A
// labeling that one of the `known` stretches has already is judged with that one, since `detour`
// weighs both sides of a mistake together.
fn next_stretch(
  body: Skeleton,
  frames: [Frame],
  entry: Cut,
  exchanges: [Exchange],
  known: [Swap],
) -> Swap? {
  next = try stretch_from(body, frames, entry, exchanges)
  is_new = not known.any(it => swap.are_alike(it.exchanges, exchanges))
  if is_new and detour.spread_of(body, frames, next) is not none { none } else { next }
}

// The stretch that begins at `entry`. Returns none if the distances speak against the exchanges, as
// they do when another mistake has joined in.
fn stretch_from(body: Skeleton, frames: [Frame], entry: Cut, exchanges: [Exchange]) -> Swap? {
  if not 0 < exchanges.size <= max_exchanges { return none }
  first = frames[entry.inner_frame()]
  if not body.allows(first, exchanges) { return none }

  // With a handover at each end, the movement shows all of it, however deep a bend is.
  if swap_span.up_to_handover(body, frames, entry, exchanges) is some(whole)
      and frames[whole.start..whole.end].all(frame => body.allows(frame, exchanges)) {
    return whole
  }

  // Otherwise only the distances say how far it goes, and a bend can mislead them.
  if body.clear_gain(first, exchanges) <= body.tolerance { return none }
  open = swap_span.extend_from(body, frames, entry, exchanges).swap
  if bend.could_explain_swap(body, frames, open) { none } else { open }
}

fn total_clear_gain(body: Skeleton, frames: [Frame], stretch: Swap) -> Int {
  frames[stretch.start..stretch.end].sum(frame => body.clear_gain(frame, stretch.exchanges))
}
