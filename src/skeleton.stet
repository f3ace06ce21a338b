// Looks in one frame for exchanges that would mend a broken distance. This is guesswork, which
// swap_search.stet checks before it proposes anything.
import ./capture { Frame, Link, are_linked }
import ./geometry { Length, Point }
import ./swap { Exchange }

// Enough to give back a hand and its forearm.
pub const max_exchanges = 8

// How many first exchanges are followed up for one broken distance.
const max_guesses = 3

// No bend of the body takes a distance further from its calibration than this many tolerances.
const largest_bend = 5

pub type Skeleton {
  links_by_label: List<List<Link>>,
  pub readonly tolerance: Int,  // in micrometers
}

pub fn Skeleton.new(label_count: Size, links: [Link], tolerance: Length) -> Skeleton {
  claim result.is_made_of(links)

  var links_by_label = List.filled(label_count, List<Link>())
  for link in links {
    links_by_label[link.a].push(link)
    links_by_label[link.b].push(Link { a: link.b, b: link.a, length: link.length })
  }

  Skeleton { links_by_label, tolerance: tolerance.units }
}

// The most that a bend explains, in micrometers.
pub fn Skeleton.bend(self) -> Int { largest_bend * @tolerance }

// The label's links, each turned so that the label is its `a`.
pub fn Skeleton.links_from(self, label: Size) -> [Link] { @links_by_label[label] }

// These labels, and those that they're calibrated against.
pub fn Skeleton.labels_near(self, labels: [Size]) -> List<Size> {
  claim every label: Size { result.has(label) == @is_near(labels, label) }

  labels.flat_map(label => @links_from(label).map(link => link.b) + [label])
}

// Each link that has one of the labels at either end, once.
pub fn Skeleton.links_touching(self, labels: [Size]) -> List<Link> {
  labels.flat_map(
    label => @links_from(label).filter(link => link.a < link.b or not labels.has(link.b))
  )
}

// How far a distance is outside the tolerance, which is negative if it fits. One that can't be
// measured scores 0, so hiding a marker isn't as good as putting it where it fits.
fn Skeleton.misfit(self, link: Link, frame: [Point?]) -> Int {
  if link.error(frame) is some(error) { error - @tolerance } else { 0 }
}

pub fn Skeleton.is_broken(self, link: Link, frame: [Point?]) -> Bool { @misfit(link, frame) > 0 }

pub fn Skeleton.fits(self, link: Link, frame: [Point?]) -> Bool {
  link.error(frame) is some(error) and error <= @tolerance
}

// How much better the exchanged labels would fit their distances.
pub fn Skeleton.gain(self, frame: Frame, exchanges: [Exchange]) -> Int {
  after = swap.relabel(frame, exchanges)
  @links_touching(swap.labels_of(exchanges))
    .sum(link => @misfit(link, frame) - @misfit(link, after))
}

// Like `gain`, but all distances that are within the tolerance fit equally well.
pub fn Skeleton.clear_gain(self, frame: Frame, exchanges: [Exchange]) -> Int {
  after = swap.relabel(frame, exchanges)
  @links_touching(swap.labels_of(exchanges))
    .sum(link => max(@misfit(link, frame), 0) - max(@misfit(link, after), 0))
}

pub fn Skeleton.leaves_broken(self, frame: Frame, exchanges: [Exchange]) -> Bool {
  after = swap.relabel(frame, exchanges)
  @links_touching(swap.labels_of(exchanges)).any(link => @is_broken(link, after))
}

// Whether the exchanges mend a distance that's too far off for a bend to explain. Emptying either
// of its labels would hide it, so that only counts for the one that's to blame.
pub fn Skeleton.mends_more_than_a_bend(self, frame: Frame, exchanges: [Exchange]) -> Bool {
  (labels, after) = (swap.labels_of(exchanges), swap.relabel(frame, exchanges))
  mends_one = labels.any(label => @links_from(label).any(link => {
    @is_more_than_a_bend(link, frame)
      and (link.error(after) is not none or @blame(frame, label) >= max(@blame(frame, link.b), 1))
  }))

  mends_one and not @has_more_than_a_bend(@links_touching(labels), after)
}

// How many more of the label's distances are too far off for a bend than aren't. If that's
// positive, its marker is astray.
pub fn Skeleton.blame(self, frame: Frame, label: Size) -> Int {
  @links_from(label)
    .filter(link => link.error(frame) is not none)
    .sum(link => if @is_more_than_a_bend(link, frame) { 1 } else { -1 })
}

fn Skeleton.has_more_than_a_bend(self, links: [Link], frame: [Point?]) -> Bool {
  links.any(link => @is_more_than_a_bend(link, frame))
}

fn Skeleton.is_more_than_a_bend(self, link: Link, frame: [Point?]) -> Bool {
  link.error(frame) is some(error) and error > @bend()
}

// Returns the ways to mend `broken` that leave each moved marker where it fits. One frame can't
// always tell which is right.
pub fn Skeleton.untangle(self, frame: Frame, broken: Link) -> List<List<Exchange>> {
  var guesses = @ways_to_mend(frame, broken, []).map(guess => (@mended_by(frame, guess), guess))
  guesses.sort_by(((mended, _)) => -mended)
  guesses.first_items(max_guesses).filter_map(((_, guess)) => @follow_up(frame, guess))
}

// When a whole hand has changed performers, giving back one marker breaks its distances to the
// others. So this goes on to mend what each exchange breaks, until the result is convincing.
fn Skeleton.follow_up(self, frame: Frame, first: Exchange) -> List<Exchange>? {
  var exchanges: List<Exchange> = [first]
  loop {
    after = swap.relabel(copy frame, exchanges)
    moved = swap.labels_of(exchanges)
    is_convincing = moved.all(label => @is_at_home(after, label))
    if is_convincing and @gain(frame, exchanges) > 0 { return exchanges }
    if exchanges.size == max_exchanges { return none }

    next = @links_touching(moved)
      .filter(link => @is_broken(link, after))
      .flat_map(link => @ways_to_mend(after, link, moved))
    exchanges.push(try next.max_by(exchange => @mended_by(after, exchange)))
  }
}

// Exchanges these labels with each other, for as long as that fits the distances clearly better.
pub fn Skeleton.rearrange(self, take frame: Frame, labels: [Size]) -> List<Exchange> {
  var exchanges = List<Exchange>()
  for _ in 0..max_exchanges {
    misplaced = labels.filter(label => @links_from(label).any(link => @is_broken(link, frame)))
    ways = misplaced.flat_map(a => labels.map(b => Exchange { a, b }))
    best = ways.max_by(way => @gain(frame, [way])) else break
    if @gain(frame, [best]) <= @tolerance { break }
    frame.swap(best.a, best.b)
    exchanges.push(best)
  }

  exchanges
}

// For exchanges that the movement suggests. The distances needn't vouch for every marker, since its
// neighbors may be hidden in this frame, but they mustn't speak against one. Those that a bend
// could explain don't.
pub fn Skeleton.allows(self, frame: Frame, exchanges: [Exchange]) -> Bool {
  after = swap.relabel(frame, exchanges)
  swap.labels_of(exchanges).all(
    label => @support(after, label) >= 0 or not @has_more_than_a_bend(@links_from(label), after)
  )
}

pub fn Skeleton.is_plausible(self, frame: Frame, exchanges: [Exchange]) -> Bool {
  @allows(frame, exchanges) and @gain(frame, exchanges) > 0
}

// Whether most of the distances that can be measured from the label's marker fit. An empty label
// has nothing to fit.
fn Skeleton.is_at_home(self, frame: Frame, label: Size) -> Bool {
  frame[label] is none or @support(frame, label) > 0
}

// How many more of the label's distances fit than are broken.
pub fn Skeleton.support(self, frame: Frame, label: Size) -> Int {
  links = @links_from(label)
  links.count(link => @fits(link, frame)) - links.count(link => @is_broken(link, frame))
}

// The exchanges that give either end of `broken` a marker at the right distance, or pass its marker
// to an empty label where it could belong. The other label is never one that has already `moved`.
fn Skeleton.ways_to_mend(self, frame: Frame, broken: Link, moved: [Size]) -> List<Exchange> {
  var ways = List<Exchange>()
  for (suspect, anchor) in [(broken.a, broken.b), (broken.b, broken.a)] {
    for other, entry in frame {
      could_mend = if entry is none {
        @links_from(other).any(link => @fits(Link { ..link, a: suspect }, frame))
      } else {
        @fits(Link { a: other, b: anchor, length: broken.length }, frame)
      }

      if could_mend and other != anchor and not moved.has(other) {
        ways.push(Exchange { a: suspect, b: other })
      }
    }
  }

  ways
}

// How well the distances that the exchange mends would fit. It isn't charged for those that it
// breaks, since `follow_up` sees to them.
fn Skeleton.mended_by(self, frame: Frame, exchange: Exchange) -> Int {
  after = swap.relabel(frame, [exchange])
  @links_touching([exchange.a, exchange.b])
    .filter(link => @fits(link, after) and not @fits(link, frame))
    .sum(link => -@misfit(link, after))
}

// ## The terms that claims use

// Each of the links can be found from both of its ends, and there are no others.
pub spec fn Skeleton.is_made_of(self, links: [Link]) -> Bool {
  every label: Size, other: Size {
    joins(@links_by_label, label, other) == are_linked(links, label, other)
  }
}

pub spec fn Skeleton.is_near(self, labels: [Size], label: Size) -> Bool {
  labels.has(label) or any own in labels { joins(@links_by_label, own, label) }
}

spec fn joins(links_by_label: [List<Link>], label: Int, other: Int) -> Bool {
  links_by_label.get(label) is some(own) and any link in own { link.b == other }
}
