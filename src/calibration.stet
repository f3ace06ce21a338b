// A performer's measurements: the distances between their markers that hold however they move.
import json { Json }
import ./geometry { Length }

// A label is a performer's name, a colon and a marker's name, so the marker's can't have a colon.
pub type MarkerName = Text
  where 1 <= it.size <= 64 and not it.contains(":"), "must be 1 to 64 bytes, with no colon"

pub data Distance { from: MarkerName, to: MarkerName, mm: Length }
  where from != to, "must be between two different markers"

pub type Distances = List<Distance>
  where 1 <= it.size <= 1_000 and has_no_repeats(it), "must list 1 to 1,000 different pairs"

pub data Calibration { distances: Distances }
pub Calibration is Json

pub fn Calibration.has_marker(self, marker: Str) -> Bool {
  @distances.any(distance => distance.from == marker or distance.to == marker)
}

fn has_no_repeats(distances: [Distance]) -> Bool {
  pairs = distances.map(distance => {
    if distance.from < distance.to {
      (distance.from, distance.to)
    } else {
      (distance.to, distance.from)
    }
  })

  Set.of(pairs).size == distances.size
}
