import ./calibration { Distance }

// Ann and Bo have the same markers, but arms of different lengths.
fn find_performer(name: Str) -> Performer? {
  (upper, lower): (Length, Length) = match name {
    "ann" => (300, 250)
    "bo" => (330, 270)
    else => return none
  }

  distances = [
    Distance { from: "shoulder", to: "elbow", mm: upper },
    Distance { from: "elbow", to: "wrist", mm: lower },
  ]

  Performer { id: "{name}-id", calibration: Calibration { distances } }
}

test "each label is matched with its own performer's distances, in any order" {
  labels: List<Text> = ["bo:wrist", "ann:elbow", "ann:shoulder", "bo:elbow", "ann:wrist"]
  cast = find_cast(labels, find_performer)
  expect cast.performer_ids == ["bo-id", "ann-id", "ann-id", "bo-id", "ann-id"]

  // Bo's shoulder isn't in the take, so that distance is left out.
  expect cast.links.sorted_by(link => link.a) == [
    Link { a: 1, b: 4, length: 250 },
    Link { a: 2, b: 1, length: 300 },
    Link { a: 3, b: 0, length: 270 },
  ]
}
