// Writes a cleaned take as CSV.
import csv
import ./clean { CleanFrame, Position }
import ./upload { FrameRate }

type Seconds = Decimal(6)

pub fn write(labels: [Text], rate: FrameRate, frames: [CleanFrame]) -> Text {
  marked = labels_with_fills(labels.size, frames)

  // A writer for people would alter some labels, and quote more cells than it has to.
  var out = csv.Writer.for_programs(',')
  out.write_row(headings_for(labels, marked))
  for at, frame in frames { out.write_row(line_for(at, rate, frame, marked)) }
  out.take_text()
}

// A filled position is always marked, so each of these labels gets one more column.
fn labels_with_fills(label_count: Size, frames: [CleanFrame]) -> List<Size> {
  var found = List<Size>()
  for label in 0..label_count {
    if frames.any(frame => frame[label] is some(:filled(_))) { found.push(label) }
  }

  found
}

fn headings_for(labels: [Text], marked: [Size]) -> List<Text> {
  var headings: List<Text> = ["frame", "seconds"]
  for label in labels { headings.append(["{label}.x", "{label}.y", "{label}.z"]) }
  headings + marked.map(label => "{labels[label]}.filled")
}

fn line_for(at: Size, rate: FrameRate, frame: [Position?], marked: [Size]) -> List<Text> {
  var cells: List<Text> = ["{at}", seconds_at(at, rate).text()]
  for entry in frame {
    for axis in 0..3 { cells.push(coordinate_cell(entry, axis)) }
  }

  cells + marked.map(label => mark_cell(frame[label]))
}

fn seconds_at(at: Size, rate: FrameRate) -> Seconds {
  Seconds.from_ratio(at * 1_000, rate.units, :half_up)
    else panic("even the slowest take's times fit")
}

fn coordinate_cell(entry: Position?, axis: Size) -> Text {
  match entry {
    some(:measured(point)) | some(:filled(point)) => point[axis].text()
    none => ""
  }
}

fn mark_cell(entry: Position?) -> Text {
  match entry {
    some(:filled(_)) => "1"
    some(:measured(_)) => "0"
    none => ""
  }
}
