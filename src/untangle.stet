// Looks in one frame for exchanges that would mend a broken distance. This is guesswork, which
// swap_search.stet checks before it proposes anything.
import ./capture { Frame, Link }
import ./skeleton { Skeleton }
import ./swap { Exchange }

// Enough to give back a hand and its forearm.
pub const max_exchanges = 8

// How many first exchanges are followed up for one broken distance.
const max_guesses = 3

// Returns the ways to mend `broken` that leave each moved marker where it fits. One frame can't
// always tell which is right.
pub fn guesses_for(body: Skeleton, frame: Frame, broken: Link) -> List<List<Exchange>> {
  var guesses =
    ways_to_mend(body, frame, broken, []).map(guess => (mended_by(body, frame, guess), guess))
  guesses.sort_by(((mended, _)) => -mended)
  guesses.first_items(max_guesses).filter_map(((_, guess)) => follow_up(body, frame, guess))
}

// When a whole hand has changed performers, giving back one marker breaks its distances to the
// others. So this goes on to mend what each exchange breaks, until the result is convincing.
fn follow_up(body: Skeleton, frame: Frame, first: Exchange) -> List<Exchange>? {
  var exchanges: List<Exchange> = [first]
  loop {
    after = swap.relabel(copy frame, exchanges)
    moved = swap.labels_of(exchanges)
    is_convincing = moved.all(label => is_at_home(body, after, label))
    if is_convincing and body.gain(frame, exchanges) > 0 { return exchanges }
    if exchanges.size == max_exchanges { return none }

    next = body.links_touching(moved)
      .filter(link => body.is_broken(link, after))
      .flat_map(link => ways_to_mend(body, after, link, moved))
    exchanges.push(try next.max_by(exchange => mended_by(body, after, exchange)))
  }
}

// Exchanges these labels with each other, for as long as that fits the distances clearly better.
pub fn rearrange(body: Skeleton, take frame: Frame, labels: [Size]) -> List<Exchange> {
  var exchanges = List<Exchange>()
  for _ in 0..max_exchanges {
    misplaced =
      labels.filter(label => body.links_from(label).any(link => body.is_broken(link, frame)))
    ways = misplaced.flat_map(a => labels.map(b => Exchange { a, b }))
    best = ways.max_by(way => body.gain(frame, [way])) else break
    if body.gain(frame, [best]) <= body.tolerance { break }
    frame.swap(best.a, best.b)
    exchanges.push(best)
  }

  exchanges
}

// Whether most of the distances that can be measured from the label's marker fit. An empty label
// has nothing to fit.
fn is_at_home(body: Skeleton, frame: Frame, label: Size) -> Bool {
  frame[label] is none or body.support(frame, label) > 0
}

// The exchanges that give either end of `broken` a marker at the right distance, or pass its marker
// to an empty label where it could belong. The other label is never one that has already `moved`.
fn ways_to_mend(body: Skeleton, frame: Frame, broken: Link, moved: [Size]) -> List<Exchange> {
  var ways = List<Exchange>()
  for (suspect, anchor) in [(broken.a, broken.b), (broken.b, broken.a)] {
    for other, entry in frame {
      could_mend = if entry is none {
        body.links_from(other).any(link => body.fits(Link { ..link, a: suspect }, frame))
      } else {
        body.fits(Link { a: other, b: anchor, length: broken.length }, frame)
      }

      if could_mend and other != anchor and not moved.has(other) {
        ways.push(Exchange { a: suspect, b: other })
      }
    }
  }

  ways
}

// How well the distances that the exchange mends would fit. It isn't charged for those that it
// breaks, since `follow_up` sees to them.
fn mended_by(body: Skeleton, frame: Frame, exchange: Exchange) -> Int {
  after = swap.relabel(frame, [exchange])
  body.links_touching([exchange.a, exchange.b])
    .filter(link => body.fits(link, after) and not body.fits(link, frame))
    .sum(link => -body.misfit(link, after))
}
