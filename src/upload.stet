// Checks an uploaded take, and matches its labels with the performers' calibrations.
import error
import json { Json }
import ./calibration { Calibration }
import ./capture { Frame, Labels, Link, have_width }
import ./geometry { Length }
import ./inputs { refusal }

// The most frames times labels in a take. That's over two and a half minutes of two performers with
// 53 markers each, at 120 frames a second.
pub const max_entries = 2_000_000

pub type TakeName = Text where 1 <= it.size <= 200
pub type Rate = Decimal(3)
pub type FrameRate = Rate where it > 0

pub data Upload {
  name: TakeName,
  frames_per_second: FrameRate,
  max_gap: Size = 10,
  tolerance_mm: Length = 20,
  labels: Labels,
  frames: List<Frame>,
}

pub Upload is Json

pub data Performer { id: Text, calibration: Calibration }

// `performer_ids` says who wears each label's marker.
pub data Cast { performer_ids: List<Text>, links: List<Link> }

pub fn Upload.check_frames(self) {
  claim succeeds == @has_right_frames()

  if @frames.is_empty() { fail refusal("frames", "must have at least one frame") }
  if @frames.size > max_entries / @labels.size {
    fail error.new(413, "a take has at most 2,000,000 frames times labels", code: "too_large")
  }

  if @frames.find_where(frame => frame.size != @labels.size) is some(index) {
    fail refusal("frames[{index}]", "must have one entry for each label")
  }
}

// A calibrated distance is left out if the take doesn't have both of its markers.
pub fn find_cast(labels: [Text], find_performer: fn(Str) -> Performer?) -> Cast {
  var calibrations = Map<Text, Calibration>(), indexes = Map<(Text, Text), Size>()
  var performer_ids = List<Text>()
  for index, label in labels {
    field = "labels[{index}]"
    (name, some(marker)) = label.cut_last(':') else fail refusal(field, "must be performer:marker")
    performer = find_performer(name) else fail refusal(field, "must name a calibrated performer")
    if not performer.calibration.has_marker(marker) {
      fail refusal(field, "must name a marker in its performer's calibration")
    }

    // Names ignore case, so two different spellings can be one label.
    if indexes.has((performer.id, marker)) { fail refusal(field, "repeats an earlier label") }
    indexes[(performer.id, marker)] = index
    performer_ids.push(performer.id)
    calibrations[performer.id] = performer.calibration
  }

  var links = List<Link>()
  for id, calibrated in calibrations {
    for distance in calibrated.distances {
      a = indexes.get((id, distance.from)) else continue
      b = indexes.get((id, distance.to)) else continue
      links.push(Link { a, b, length: distance.mm })
    }
  }

  Cast { performer_ids, links }
}

// ## The terms that claims use

// It has frames, but not too many, and each has one entry for each label.
pub spec fn Upload.has_right_frames(self) -> Bool {
  0 < @frames.size * @labels.size <= 2_000_000 and have_width(@frames, @labels.size)
}
