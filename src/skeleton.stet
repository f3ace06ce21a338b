// A take's calibrated distances, by label, and how well a frame fits them. The search scores its
// guesses by those fits. Fills find their neighbors here, and so does the proved code that works
// out each repair's `needs` and what a hand swap disturbs.
import ./capture { Frame, Link, are_linked }
import ./geometry { Length, Point }
import ./swap { Exchange }

// No bend of the body takes a distance further from its calibration than this many tolerances.
const largest_bend = 5

pub type Skeleton {
  links_by_label: List<List<Link>>,
  pub readonly tolerance: Int,  // in micrometers
}

pub fn Skeleton.new(label_count: Size, links: [Link], tolerance: Length) -> Skeleton {
  claim result.is_made_of(links)

  var links_by_label = List.filled(label_count, List<Link>())
  for link in links {
    links_by_label[link.a].push(link)
    links_by_label[link.b].push(Link { a: link.b, b: link.a, length: link.length })
  }

  Skeleton { links_by_label, tolerance: tolerance.units }
}

// The most that a bend explains, in micrometers.
pub fn Skeleton.bend(self) -> Int { largest_bend * @tolerance }

// The label's links, each turned so that the label is its `a`.
pub fn Skeleton.links_from(self, label: Size) -> [Link] { @links_by_label[label] }

// These labels, and those that they're calibrated against.
pub fn Skeleton.labels_near(self, labels: [Size]) -> List<Size> {
  claim every label: Size { result.has(label) == @is_near(labels, label) }

  labels.flat_map(label => @links_from(label).map(link => link.b) + [label])
}

// Each link that has one of the labels at either end, once.
pub fn Skeleton.links_touching(self, labels: [Size]) -> List<Link> {
  labels.flat_map(
    label => @links_from(label).filter(link => link.a < link.b or not labels.has(link.b))
  )
}

// ## How well one frame fits

// How far a distance is outside the tolerance, which is negative if it fits. One that can't be
// measured scores 0, so hiding a marker isn't as good as putting it where it fits.
pub fn Skeleton.misfit(self, link: Link, frame: [Point?]) -> Int {
  if link.error(frame) is some(error) { error - @tolerance } else { 0 }
}

pub fn Skeleton.is_broken(self, link: Link, frame: [Point?]) -> Bool { @misfit(link, frame) > 0 }

pub fn Skeleton.fits(self, link: Link, frame: [Point?]) -> Bool {
  link.error(frame) is some(error) and error <= @tolerance
}

// How much better the exchanged labels would fit their distances.
pub fn Skeleton.gain(self, frame: Frame, exchanges: [Exchange]) -> Int {
  after = swap.relabel(frame, exchanges)
  @links_touching(swap.labels_of(exchanges))
    .sum(link => @misfit(link, frame) - @misfit(link, after))
}

// Like `gain`, but all distances that are within the tolerance fit equally well.
pub fn Skeleton.clear_gain(self, frame: Frame, exchanges: [Exchange]) -> Int {
  after = swap.relabel(frame, exchanges)
  @links_touching(swap.labels_of(exchanges))
    .sum(link => max(@misfit(link, frame), 0) - max(@misfit(link, after), 0))
}

pub fn Skeleton.leaves_broken(self, frame: Frame, exchanges: [Exchange]) -> Bool {
  after = swap.relabel(frame, exchanges)
  @links_touching(swap.labels_of(exchanges)).any(link => @is_broken(link, after))
}

// Whether the exchanges mend a distance that's too far off for a bend to explain. Emptying either
// of its labels would hide it, so that only counts for the one that's to blame.
pub fn Skeleton.mends_more_than_a_bend(self, frame: Frame, exchanges: [Exchange]) -> Bool {
  (labels, after) = (swap.labels_of(exchanges), swap.relabel(frame, exchanges))
  mends_one = labels.any(label => @links_from(label).any(link => {
    @is_more_than_a_bend(link, frame)
      and (link.error(after) is not none or @blame(frame, label) >= max(@blame(frame, link.b), 1))
  }))

  mends_one and not @has_more_than_a_bend(@links_touching(labels), after)
}

// How many more of the label's distances are too far off for a bend than aren't. If that's
// positive, its marker is astray.
pub fn Skeleton.blame(self, frame: Frame, label: Size) -> Int {
  @links_from(label)
    .filter(link => link.error(frame) is not none)
    .sum(link => if @is_more_than_a_bend(link, frame) { 1 } else { -1 })
}

fn Skeleton.has_more_than_a_bend(self, links: [Link], frame: [Point?]) -> Bool {
  links.any(link => @is_more_than_a_bend(link, frame))
}

fn Skeleton.is_more_than_a_bend(self, link: Link, frame: [Point?]) -> Bool {
  link.error(frame) is some(error) and error > @bend()
}

// For exchanges that the movement suggests. The distances needn't vouch for every marker, since its
// neighbors may be hidden in this frame, but they mustn't speak against one. Those that a bend
// could explain don't.
pub fn Skeleton.allows(self, frame: Frame, exchanges: [Exchange]) -> Bool {
  after = swap.relabel(frame, exchanges)
  swap.labels_of(exchanges).all(
    label => @support(after, label) >= 0 or not @has_more_than_a_bend(@links_from(label), after)
  )
}

pub fn Skeleton.is_plausible(self, frame: Frame, exchanges: [Exchange]) -> Bool {
  @allows(frame, exchanges) and @gain(frame, exchanges) > 0
}

// How many more of the label's distances fit than are broken.
pub fn Skeleton.support(self, frame: Frame, label: Size) -> Int {
  links = @links_from(label)
  links.count(link => @fits(link, frame)) - links.count(link => @is_broken(link, frame))
}

// ## The terms that claims use

// Each of the links can be found from both of its ends, and there are no others.
pub spec fn Skeleton.is_made_of(self, links: [Link]) -> Bool {
  every label: Size, other: Size {
    joins(@links_by_label, label, other) == are_linked(links, label, other)
  }
}

pub spec fn Skeleton.is_near(self, labels: [Size], label: Size) -> Bool {
  labels.has(label) or any own in labels { joins(@links_by_label, own, label) }
}

spec fn joins(links_by_label: [List<Link>], label: Int, other: Int) -> Bool {
  links_by_label.get(label) is some(own) and any link in own { link.b == other }
}
