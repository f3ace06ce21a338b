// Finds the swaps to propose for a take. It guesses at each broken distance, and then turns back
// the pairs that its swaps left mirrored. veto.stet says which guesses are refused, and why.
import ./capture { Capture, Frame, Link }
import ./cut { Cut }
import ./handover
import ./lead
import ./mirror
import ./round_trip
import ./skeleton { Skeleton }
import ./swap { Exchange, Swap, disagreement }
import ./swap_chain { Chain }
import ./swap_span { Candidate }
import ./swap_trace { max_traced }
import ./untangle
import ./veto

// A frame with more broken distances than about this counts as scrambled. Below that, waiting a
// frame for each one comes to about one failed search a frame. Above it, each search is so much
// dearer that the wait has to grow with their square. A smaller number would stage scrambled takes
// sooner, and miss more of their short swaps.
const scrambled_count = 64

// `reduction` is what the swap takes off the disagreement, in micrometers.
pub data FoundSwap { swap: Swap, reduction: Int }

// The swaps in the order that they have to be made, and the frames that they leave.
pub data Relabeling { swaps: List<FoundSwap>, frames: List<Frame> }

pub fn find_swaps(body: Skeleton, uploaded: Capture) -> Relabeling {
  claim result.is_right_for(uploaded)

  var found = Relabeling { swaps: [], frames: uploaded.frames }
  found.mend_distances(body, uploaded)
  found.turn_back_mirrors(body, uploaded)
  found
}

fn Relabeling.mend_distances(edit self, body: Skeleton, uploaded: Capture) {
  proved require @is_right_for(uploaded)
  claim @is_right_for(uploaded)

  links = uploaded.links
  var failed_at = List<Int?>.filled(links.size, none), rejected = List<Swap>()
  for at in 0..@frames.size {
    rejected.retain(seed => at < seed.end)
    delay = retry_delay(body, links, @frames[at])
    for index, link in links {
      if failed_at[index] is some(last_try) and at - last_try < delay { continue }
      if not body.is_broken(link, @frames[at]) { continue }
      attempt = Attempt { at, broken: link, last_try: failed_at[index] else 0, delay, rejected }
      match @mend(body, uploaded, attempt) {
        :mended => continue
        :rejected(guess) => rejected.push(guess)
        :no_guess => {}
      }

      failed_at[index] = at
    }
  }
}

// A guess that's `rejected` isn't tried again in its frames.
type Outcome = mended | rejected(Swap) | no_guess

fn Relabeling.mend(edit self, body: Skeleton, uploaded: Capture, attempt: Attempt) -> Outcome {
  proved require @is_right_for(uploaded)
  claim @is_right_for(uploaded)

  guess = guess_swaps(body, @frames, attempt) else return :no_guess
  if veto.against_guess(body, @frames, attempt.broken, guess) is some(reason) {
    return :rejected(if reason is :spreads_a_mistake(spread) { spread } else { guess.seed.swap })
  }

  known_count = @swaps.size
  stretches = mirror.straightened(body, @frames, guess.swaps)
  for stretch in stretches { @consider(body, uploaded, stretch) }
  if @swaps.size > known_count { :mended } else { :rejected(guess.seed.swap) }
}

// This comes last, since a neighbor that's still mislabeled can make a mirror image fit better.
fn Relabeling.turn_back_mirrors(edit self, body: Skeleton, uploaded: Capture) {
  proved require @is_right_for(uploaded)
  claim @is_right_for(uploaded)

  for made in @swaps.map(it => it.swap) {
    for label in swap.labels_of(made.exchanges) {
      for end in Cut.ends_of(made) {
        back = mirror.left_at(body, uploaded.frames, @frames, end, label) else continue
        @consider(body, uploaded, back)
      }

      back = mirror.left_between_gaps(body, @frames, made.start, label) else continue
      @consider(body, uploaded, back)
    }
  }
}

// Makes the swap, unless it's vetoed.
fn Relabeling.consider(edit self, body: Skeleton, uploaded: Capture, guess: Swap) {
  proved require @is_right_for(uploaded)
  claim @is_right_for(uploaded)

  stretch = guess.trimmed(@frames) else return
  reduction = stretch.reduction(uploaded.links, @frames)
  if veto.against_making(body, @frames, stretch, reduction) is none {
    stretch.apply(edit @frames)
    @swaps.push(FoundSwap { swap: stretch, reduction })
  }
}

// How many frames to wait before another try at a distance that couldn't be mended. A search costs
// more, and is less likely to work, the more that's broken in this frame. A swap that's noticed
// late is still extended back to where it began.
fn retry_delay(body: Skeleton, links: [Link], frame: Frame) -> Int {
  broken_count = links.count(link => body.is_broken(link, frame))
  if broken_count == 0 { return 0 }

  // If most distances are hidden, as large a share of those is likely to be broken.
  seen_count = links.count(link => frame[link.a] is not none and frame[link.b] is not none)
  likely_count = broken_count * (links.size / seen_count)
  broken_count + likely_count * likely_count / scrambled_count
}

// One try at a distance that's broken in the frame `at`. The search for it has covered the frames
// up to `last_try`, and if this try fails, the next is `delay` frames on. `rejected` has the
// earlier guesses that weren't proposed, and end after `at`.
data Attempt { at: Size, broken: Link, last_try: Size, delay: Size, rejected: [Swap] }

// Trying these exchanges would only walk the length of the same guess again, which may be the
// whole take.
fn Attempt.rules_out(self, way: [Exchange]) -> Bool {
  @rejected.any(seed => seed.start <= @at and swap.are_alike(seed.exchanges, way))
}

// The distances make a first guess, and the movement may offer rivals. If it offers none, the guess
// stands.
fn guess_swaps(body: Skeleton, frames: [Frame], attempt: Attempt) -> Chain? {
  guesses = untangle.guesses_for(body, frames[attempt.at], attempt.broken)
    .filter(way => not attempt.rules_out(way))
    .map(way => swap_span.extend(body, frames, attempt.at, way))
  var chains = List<Chain>(), traced = List<Candidate>()
  if guesses.max_by(candidate => candidate.score) is some(fitted) {
    chains.push(swap_chain.grow(body, frames, fitted))
    traced = rivals(body, frames, attempt, chains[0])
  } else {
    traced = likely_cuts(body, frames, attempt).filter_map(cut => {
      way = try swap_trace.follow(body, frames, cut, attempt.broken, [])
      extend_if_clear(body, frames, attempt, way)
    })
  }

  for seed in traced + from_handovers(body, frames, attempt) {
    chains.push(swap_chain.grow(body, frames, seed))
  }

  // Part of a mistake can score better than all of it, if a bend spoils the rest. And one that's
  // yet to begin mustn't crowd out the one in this frame.
  chains.max_by(
    chain => (
      not swap_span.ends_in_steady_movement(body, frames, chain.seed.swap),
      chain.seed.swap.start <= attempt.at,
      chain.clear_score,
    )
  )
}

// The labelings that carry on the movement better at one of the chain's ends.
fn rivals(body: Skeleton, frames: [Frame], attempt: Attempt, chain: Chain) -> List<Candidate> {
  chain.ends.filter_map(end => {
    way = try swap_trace.follow(body, frames, end.cut, attempt.broken, end.exchanges)
    extend_if_plausible(body, frames, attempt, chain.seed_for(end, way))
  })
}

// In a bend, the right labels don't fit either, so the distances have no guess, and don't show when
// a mistake begins. This undoes the nearest handovers instead: one since the last try, and one
// before the next, which may end a mistake or begin it.
fn from_handovers(body: Skeleton, frames: [Frame], attempt: Attempt) -> List<Candidate> {
  (labels, since) =
    ([attempt.broken.a, attempt.broken.b], min(attempt.at - attempt.last_try, handover.reach))
  behind = Cut.past(attempt.at, :later)
    .first_exit(frames, since, cut => { handover.breaks_off(body, frames, labels, cut) })

  ahead = Cut.past(attempt.at, :earlier).first_exit(frames, attempt.delay, cut => {
    [cut, cut.reversed()].any(side => handover.breaks_off(body, frames, labels, side))
  })

  var found = List<Candidate>()
  for cut in [behind, ahead, ahead?.reversed()].filter_map(it => it) {
    way = handover.undo(body, frames, labels, cut) else continue
    if round_trip.guess(body, frames, cut, way) is some(whole) { found.push(whole) }
    if extend_if_clear(body, frames, attempt, way) is some(open) { found.push(open) }
  }

  found
}

fn extend_if_plausible(
  body: Skeleton,
  frames: [Frame],
  attempt: Attempt,
  way: [Exchange],
) -> Candidate? {
  if way.size > max_traced or attempt.rules_out(way) { return none }
  if not body.is_plausible(frames[attempt.at], way) { return none }
  swap_span.extend(body, frames, attempt.at, way)
}

// For exchanges that only the movement suggests, which may be following a mistake's labels.
fn extend_if_clear(
  body: Skeleton,
  frames: [Frame],
  attempt: Attempt,
  way: [Exchange],
) -> Candidate? {
  found = try extend_if_plausible(body, frames, attempt, way)
  if lead.shows_in_distances(body, frames, found.swap) { found } else { none }
}

// Where to follow the movement if the distances have no guess, as for two heads that are far apart:
// into this frame, and out of the last one that's broken before the next try.
fn likely_cuts(body: Skeleton, frames: [Frame], attempt: Attempt) -> List<Cut> {
  var last = attempt.at
  for ahead in attempt.at..min(attempt.at + attempt.delay, frames.size) {
    if body.is_broken(attempt.broken, frames[ahead]) { last = ahead }
  }

  [Cut.past(attempt.at, :earlier), Cut.past(last, :later)]
}

// ## The terms that claims use

// The frames are what the swaps make of the upload, and each swap reduces the disagreement.
pub spec fn Relabeling.is_right_for(self, uploaded: Capture) -> Bool {
  @frames == replayed(uploaded.frames, @swaps)
    and each_reduces(uploaded.links, uploaded.frames, @swaps)
}

pub spec fn replayed(frames: [Frame], swaps: [FoundSwap]) -> [Frame] {
  last = swaps.last() else return frames
  last.swap.applied_to(replayed(frames, swaps[..swaps.size - 1]))
}

// Each swap, made after those before it, reduces the disagreement by just as much as it says.
pub spec fn each_reduces(links: [Link], frames: [Frame], swaps: [FoundSwap]) -> Bool {
  last = swaps.last() else return true
  earlier = swaps[..swaps.size - 1]
  before = disagreement(links, replayed(frames, earlier))
  after = disagreement(links, replayed(frames, swaps))
  after < before and last.reduction == before - after and each_reduces(links, frames, earlier)
}
