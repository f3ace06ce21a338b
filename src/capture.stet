// What the cameras recorded in one take, and the calibrated distances that it should agree with.
import ./geometry { Length, Point }

// A label is written "performer:marker". Elsewhere the code refers to one by its index here.
pub type Labels = List<Text>
  where 1 <= it.size <= 1_000 and are_distinct(it), "must list 1 to 1,000 labels, each only once"

// One entry for each label, which is none if the cameras didn't see that marker.
pub type Frame = List<Point?>

// A calibrated distance between the labels `a` and `b`.
pub data Link { a: Size, b: Size, length: Length }

// The distance between the two markers, in micrometers. Returns none if either wasn't seen.
pub fn Link.measure(self, frame: [Point?]) -> Int? {
  geometry.distance(try frame[@a], try frame[@b])
}

// How far that is from the calibrated distance.
pub fn Link.error(self, frame: [Point?]) -> Int? { (try @measure(frame) - @length.units).abs() }

pub data Capture { links: List<Link>, frames: List<Frame> }

pub data Limits {
  max_gap: Size,      // the most frames in a row that may be filled
  tolerance: Length,  // how far a distance may be from its calibration before a swap is suspected
}

fn are_distinct(labels: [Text]) -> Bool {
  every i in 0..labels.size {
    every j in 0..i { labels[i] != labels[j] }
  }
}

// ## The terms that claims use

// An entry that the take doesn't have isn't seen.
pub spec fn is_seen(frames: [Frame], at: Int, label: Int) -> Bool {
  frames.get(at) is some(frame) and frame.get(label) is some(some(_))
}

pub spec fn are_linked(links: [Link], label: Int, other: Int) -> Bool {
  any link in links {
    (link.a == label and link.b == other) or (link.a == other and link.b == label)
  }
}

// Whether the label is one of these, or is calibrated against one.
pub spec fn is_near(links: [Link], labels: [Size], label: Size) -> Bool {
  labels.has(label) or any own in labels { are_linked(links, own, label) }
}

// Each frame has one entry for each label.
pub spec fn have_width(frames: [Frame], label_count: Int) -> Bool {
  every frame in frames { frame.size == label_count }
}

pub spec fn have_same_shape(ours: [Frame], theirs: [Frame]) -> Bool {
  ours.size == theirs.size and every at in 0..ours.size { ours[at].size == theirs[at].size }
}

// The two have the same entry here, if they both have this frame.
pub spec fn agree_at(ours: [Frame], theirs: [Frame], at: Int, label: Int) -> Bool {
  if 0 <= at < min(ours.size, theirs.size) {
    ours[at].get(label) == theirs[at].get(label)
  } else {
    true
  }
}
