// Finds the swaps to propose for a take.
import ./capture { Frame, Link }
import ./movement
import ./skeleton { Skeleton }
import ./swap { Swap, disagreement }
import ./swap_span { Candidate, Cut }
import ./swap_trace

// `reduction` is what the swap takes off the disagreement, in micrometers.
pub data FoundSwap { swap: Swap, reduction: Int }

// Returns the swaps in the order that they have to be made, and makes them in `frames`.
pub fn find_swaps(body: Skeleton, links: [Link], edit frames: List<Frame>) -> List<FoundSwap> {
  claim frames == replayed(old frames, result)
  claim each_reduces(links, old frames, result)

  var found = List<FoundSwap>(), failed_at = List<Int?>.filled(links.size, none)
  for at in 0..frames.size {
    invariant frames == replayed(old frames, found) and each_reduces(links, old frames, found)

    delay = retry_delay(links.count(link => body.is_broken(link, frames[at])))
    for index, link in links {
      if failed_at[index] is some(last_try) and at - last_try < delay { continue }
      if not body.is_broken(link, frames[at]) { continue }
      var tried_to = at
      if guess_swap(body, frames, at, link, delay) is some(guess) {
        if guess.may_be_a_bend(body, frames) {
          tried_to = last_before_jump(body, frames[..guess.swap.end], at, link)
        } else if guess.score > 0 and guess.swap.trimmed(frames) is some(stretch) {
          reduction = stretch.reduction(links, frames)
          if reduction > 0 {
            stretch.apply(edit frames)
            found.push(FoundSwap { swap: stretch, reduction })
            continue
          }
        }
      }

      failed_at[index] = tried_to
    }
  }

  found
}

// How many frames to wait before another try at a distance that couldn't be mended. A search costs
// more, and is less likely to work, the more that's broken in this frame. A swap that's noticed
// late is still extended back to where it began.
fn retry_delay(broken_count: Int) -> Int { broken_count + broken_count * broken_count / 64 }

// Until one of the link's markers jumps, each try would only walk the length of the same bend
// again.
fn last_before_jump(body: Skeleton, frames: [Frame], from: Size, link: Link) -> Size {
  for at in from..frames.size - 1 {
    has_jump =
      [link.a, link.b].any(label => movement.jumps_at(frames, at + 1, label, body.tolerance))
    if has_jump { return at }
  }

  frames.size - 1
}

// The distances make a first guess, and the movement at each of its ends may offer a rival. If the
// movement offers none, the guess stands, however little better it fits than another labeling.
fn guess_swap(body: Skeleton, frames: [Frame], at: Size, broken: Link, delay: Size) -> Candidate? {
  guesses = body.untangle(frames[at], broken).map(way => swap_span.extend(body, frames, at, way))
  fitted = copy guesses.max_by(candidate => candidate.score)
  known = fitted?.swap.exchanges else []
  cuts = fitted?.cuts() else likely_cuts(body, frames, at, broken, delay)

  var rivals = cuts
    .filter_map(cut => swap_trace.follow(body, frames, cut, broken, known))
    .filter(way => body.is_plausible(frames[at], way))
    .map(way => swap_span.extend(body, frames, at, way))
  if rivals.is_empty() { return fitted }
  if fitted is some(candidate) { rivals.insert(0, candidate) }
  rivals.max_by(candidate => candidate.clear_score(body, frames))
}

// Where to follow the movement if the distances have no guess, as for two heads that are far apart:
// into this frame, and out of the last one that's broken before the next try.
fn likely_cuts(body: Skeleton, frames: [Frame], at: Size, broken: Link, delay: Size) -> List<Cut> {
  var last = at
  for ahead in at..min(at + delay, frames.size) {
    if body.is_broken(broken, frames[ahead]) { last = ahead }
  }

  [Cut { at, direction: :earlier }, Cut { at: last + 1, direction: :later }]
}

// ## The terms that claims use

pub spec fn replayed(frames: [Frame], swaps: [FoundSwap]) -> [Frame] {
  last = swaps.last() else return frames
  last.swap.applied_to(replayed(frames, swaps[..swaps.size - 1]))
}

// Each swap, made after those before it, reduces the disagreement by just as much as it says.
pub spec fn each_reduces(links: [Link], frames: [Frame], swaps: [FoundSwap]) -> Bool {
  last = swaps.last() else return true
  earlier = swaps[..swaps.size - 1]
  before = disagreement(links, replayed(frames, earlier))
  after = disagreement(links, replayed(frames, swaps))
  after < before and last.reduction == before - after and each_reduces(links, frames, earlier)
}
