// Writes a cleaned take as CSV.
import csv
import ./clean { CleanFrame, Position }
import ./upload { FrameRate }

type Seconds = Decimal(6)

pub fn write(labels: [Text], rate: FrameRate, frames: [CleanFrame]) -> Text {
  require every frame in frames { frame.size == labels.size }

  // The text reads back as CSV, with just these cells.
  claim any table: Table {
    table.is_written_as(result) and table.is_of(labels, rate, frames)
  }

  marked = labels_with_fills(labels.size, frames)
  headings = headings_for(labels, marked)

  // A writer for people would alter some labels, and quote more cells than it has to.
  var out = csv.Writer.for_programs(',')
  out.write_row(headings)
  spec var rows: List<List<Text>> = [headings]
  proof csv.written_table_grows(out.pending_text(), "", rows, 0, out)
  for at, frame in frames {
    // What has been written so far reads back as `rows`.
    invariant csv.is_written_table(out.pending_text(), rows, ',', for_people: false)
    invariant rows.size == at + 1 and rows[0] == headings
    invariant every done in 0..at {
      is_line_for(rows[1 + done], done, rate, frames[done], marked)
    }

    line = line_for(at, rate, frame, marked)
    spec before = out.pending_text()
    out.write_row(line)
    spec rows += [line]
    proof csv.written_table_grows(out.pending_text(), before, rows, at + 1, out)
  }

  spec whole = Table { rows, marked }
  prove whole.is_written_as(out.pending_text()) and whole.is_of(labels, rate, frames)
  out.take_text()
}

// A filled position is always marked, so each of these labels gets one more column.
fn labels_with_fills(label_count: Size, frames: [CleanFrame]) -> List<Size> {
  claim are_labels_with_fills(result, label_count, frames)

  var found = List<Size>()
  for label in 0..label_count {
    if frames.any(frame => frame[label] is some(:filled(_))) { found.push(label) }
  }

  found
}

fn headings_for(labels: [Text], marked: [Size]) -> List<Text> {
  proved require every label in marked { label < labels.size }
  claim are_headings_for(result, labels, marked)

  var headings: List<Text> = ["frame", "seconds"]
  for label in labels { headings.append(["{label}.x", "{label}.y", "{label}.z"]) }
  headings + marked.map(label => "{labels[label]}.filled")
}

fn line_for(at: Size, rate: FrameRate, frame: [Position?], marked: [Size]) -> List<Text> {
  proved require every label in marked { label < frame.size }
  claim is_line_for(result, at, rate, frame, marked)

  var cells: List<Text> = ["{at}", seconds_at(at, rate).text()]
  for entry in frame { cells.append(position_cells(entry)) }
  cells + marked.map(label => mark_cell(frame[label]))
}

fn seconds_at(at: Size, rate: FrameRate) -> Seconds {
  claim result.units == microseconds_at(at, rate)

  Seconds.from_ratio(at * 1_000, rate.units, :half_up)
    else panic("even the slowest take's times fit")
}

fn position_cells(entry: Position?) -> List<Text> {
  match entry {
    some(:measured([x, y, z])) | some(:filled([x, y, z])) => [x.text(), y.text(), z.text()]
    none => ["", "", ""]
  }
}

fn mark_cell(entry: Position?) -> Text {
  match entry {
    some(:filled(_)) => "1"
    some(:measured(_)) => "0"
    none => ""
  }
}

// What a tool can rely on when it finds its columns by heading.
pub proof fn Table.can_be_read_by_heading(
  self,
  labels: [Text],
  rate: FrameRate,
  frames: [CleanFrame],
) {
  require @is_of(labels, rate, frames) and labels.all_distinct(label => label)

  spec headings = @rows[0]
  claim every row in @rows { row.size == headings.size }
  claim headings.all_distinct(heading => heading)

  // A filled position is never passed off as measured.
  claim every at, frame in frames {
    every label, entry in frame {
      if entry is some(:filled(_)) {
        any column, heading in headings {
          heading == labels[label] + ".filled" and @rows[1 + at][column] == "1"
        }
      }
    }
  }
}

// ## The terms that claims use

// A CSV's cells. `marked` has the labels that get a column for their fills.
spec data Table { rows: List<List<Text>>, marked: List<Size> }

spec fn Table.is_written_as(self, text: [u8]) -> Bool {
  csv.is_written_table(text, @rows, ',', for_people: false)
}

// The rows are the headings, and then a line for each frame.
spec fn Table.is_of(self, labels: [Text], rate: FrameRate, frames: [CleanFrame]) -> Bool {
  @rows.size == 1 + frames.size
    and are_labels_with_fills(@marked, labels.size, frames)
    and are_headings_for(@rows[0], labels, @marked)
    and every at, frame in frames {
      frame.size == labels.size and is_line_for(@rows[1 + at], at, rate, frame, @marked)
    }
}

spec fn has_fill(frames: [CleanFrame], label: Int) -> Bool {
  any frame in frames { frame.get(label) is some(some(:filled(_))) }
}

// These are just the labels that have a filled position, in the upload's order.
spec fn are_labels_with_fills(marked: [Size], label_count: Int, frames: [CleanFrame]) -> Bool {
  (every index, label in marked {
    label < label_count
      and has_fill(frames, label)
      and every earlier in 0..index { marked[earlier] < label }
  })
    and every label in 0..label_count {
      if has_fill(frames, label) {
        any it in marked { it == label }
      }
    }
}

spec fn are_headings_for(headings: [Text], labels: [Text], marked: [Size]) -> Bool {
  first_mark = 2 + 3 * labels.size
  headings.size == first_mark + marked.size
    and headings[0] == "frame"
    and headings[1] == "seconds"
    and (every index, label in labels {
      headings[2 + 3 * index] == label + ".x"
        and headings[3 + 3 * index] == label + ".y"
        and headings[4 + 3 * index] == label + ".z"
    })
    and every index, label in marked {
      label < labels.size and headings[first_mark + index] == labels[label] + ".filled"
    }
}

spec fn is_line_for(
  line: [Text],
  at: Int,
  rate: FrameRate,
  frame: [Position?],
  marked: [Size],
) -> Bool {
  first_mark = 2 + 3 * frame.size
  line.size == first_mark + marked.size
    and line[0] == signed_decimal(at)
    and line[1] == fixed_point_text(microseconds_at(at, rate), 6)
    and (every label, entry in frame {
      show_position(line[2 + 3 * label], line[3 + 3 * label], line[4 + 3 * label], entry)
    })
    and every index, label in marked {
      label < frame.size and is_mark_for(line[first_mark + index], frame[label])
    }
}

// Half a microsecond is added before rounding down. A rate's units are thousandths.
spec fn microseconds_at(at: Int, rate: FrameRate) -> Int {
  (2 * at * 1_000_000_000 + rate.units) / (2 * rate.units)
}

spec fn show_position(x: Str, y: Str, z: Str, entry: Position?) -> Bool {
  match entry {
    some(:measured(point)) | some(:filled(point)) => x == fixed_point_text(point[0].units, 3)
      and y == fixed_point_text(point[1].units, 3)
      and z == fixed_point_text(point[2].units, 3)
    none => x == "" and y == "" and z == ""
  }
}

spec fn is_mark_for(cell: Str, entry: Position?) -> Bool {
  if entry is none {
    cell == ""
  } else if entry is some(:filled(_)) {
    cell == "1"
  } else {
    cell == "0"
  }
}
