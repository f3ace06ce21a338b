// Writes a cleaned take as CSV.
import csv
import ./clean { CleanFrame, Position }
import ./upload { FrameRate }

type Seconds = Decimal(6)

pub fn write(labels: [Text], rate: FrameRate, frames: [CleanFrame]) -> Text {
  // A writer for people would alter some labels, and quote more cells than it has to.
  var out = csv.Writer.for_programs(',')
  out.write_row(headings_for(labels))
  for at, frame in frames { out.write_row(line_for(at, rate, frame)) }
  out.take_text()
}

fn headings_for(labels: [Text]) -> List<Text> {
  var headings: List<Text> = ["frame", "seconds"]
  for label in labels { headings.append(["{label}.x", "{label}.y", "{label}.z"]) }
  headings
}

fn line_for(at: Size, rate: FrameRate, frame: [Position?]) -> List<Text> {
  var cells: List<Text> = ["{at}", seconds_at(at, rate).text()]
  for entry in frame {
    for axis in 0..3 { cells.push(coordinate_cell(entry, axis)) }
  }

  cells
}

fn seconds_at(at: Size, rate: FrameRate) -> Seconds {
  Seconds.from_ratio(at * 1_000, rate.units, :half_up)
    else panic("even the slowest take's times fit")
}

fn coordinate_cell(entry: Position?, axis: Size) -> Text {
  match entry {
    some(:measured(point)) | some(:filled(point)) => point[axis].text()
    none => ""
  }
}
