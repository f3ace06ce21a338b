// Says why a swap that the search has come up with isn't proposed.
//
// Every swap has to pass `against_making`. What it's asked before that depends on where it came
// from, since each source can be misled in its own ways:
//
// - A guess at a broken distance may have nothing but the distances behind it, so `against_guess`
//   asks about bends, strays and short mistakes.
// - A further stretch of that guess's mix-up begins at a handover, which a stray doesn't make.
//   `swap_chain.next_stretch` asks about bends and short mistakes.
// - A pair that flips labels is wrong on one side of the flip, whatever bends or strays there.
//   `mirror.should_turn` only has to choose the side, so it asks about leads and short mistakes.
// - A pair that's mirrored between long gaps has no movement at its ends for a bend to break, or
//   for a short mistake to end. `mirror.left_between_gaps` only asks about strays.
import ./bend
import ./capture { Frame, Link }
import ./detour
import ./lead
import ./skeleton { Skeleton }
import ./stray
import ./swap { Swap }
import ./swap_chain { Chain }
import ./swap_trace

pub type Veto =
  | costs_more_than_it_gains
  | may_be_a_bend
  | moves_a_right_label
  | may_be_a_stray
  | spreads_a_mistake(Swap)  // with all the frames that it would be spread to
  | no_reduction
  | slim_lead

// Judges a guess at the `broken` distance by its seed. A veto stops the rest of its chain too.
pub fn against_guess(body: Skeleton, frames: [Frame], broken: Link, guess: Chain) -> Veto? {
  seed = guess.seed.swap
  if guess.seed.score <= 0 { return :costs_more_than_it_gains }
  if bend.could_explain_swap(body, frames, seed) { return :may_be_a_bend }
  if moves_a_right_label(body, frames, broken, guess) { return :moves_a_right_label }
  if stray.could_explain_swap(body, frames, seed) { return :may_be_a_stray }
  if detour.spread_of(body, frames, seed) is some(spread) { return :spreads_a_mistake(spread) }
  none
}

// Judges any swap by itself, just before it's made. `reduction` is what it would take off the
// disagreement.
pub fn against_making(body: Skeleton, frames: [Frame], stretch: Swap, reduction: Int) -> Veto? {
  claim if result is none { reduction > 0 }

  if reduction <= 0 { return :no_reduction }
  if not lead.is_enough(body, frames, stretch, reduction) { return :slim_lead }
  none
}

// A bend that runs into a mix-up breaks no movement there, since the next stretch carries on its
// labeling. It's only at the chain's end that the movement shows whether the seed's labels were
// right.
fn moves_a_right_label(body: Skeleton, frames: [Frame], broken: Link, chain: Chain) -> Bool {
  not bend.is_ruled_out(body, frames, chain.seed.swap) and chain.ends.any(end => {
    way = swap_trace.follow(body, frames, end.cut, broken, end.exchanges) else return false
    wrong_labels = swap.labels_of(chain.seed_for(end, way))
    swap.labels_of(chain.seed.swap.exchanges).any(label => not wrong_labels.has(label))
  })
}
