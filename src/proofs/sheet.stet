// Why no two of a CSV's headings are alike, whatever the labels end in.
part of sheet

proof fn headings_differ(headings: [Text], labels: [Text], marked: [Size]) {
  require are_headings_for(headings, labels, marked)
  require labels.all_distinct(label => label) and marked.all_distinct(label => label)
  claim headings.all_distinct(heading => heading)

  prove every ours in 0..headings.size {
    every theirs in 0..ours { headings[ours] != headings[theirs] }
  } by {
    two_headings_differ(headings, labels, marked, ours, theirs)
  }
}

// A heading's last letter tells which kind it is, and two of one kind have different labels.
proof fn two_headings_differ(
  headings: [Text],
  labels: [Text],
  marked: [Size],
  ours: Int,
  theirs: Int,
) {
  require are_headings_for(headings, labels, marked) and 0 <= theirs < ours < headings.size
  require labels.all_distinct(label => label) and marked.all_distinct(label => label)
  claim headings[ours] != headings[theirs]

  heading_splits(headings, labels, marked, ours)
  heading_splits(headings, labels, marked, theirs)
}

proof fn heading_splits(headings: [Text], labels: [Text], marked: [Size], column: Int) {
  require are_headings_for(headings, labels, marked) and 0 <= column < headings.size

  spec heading = headings[column].bytes
  spec first_mark = 2 + 3 * labels.size
  claim if 2 <= column < first_mark {
    heading.size >= 2
      and Int(heading[heading.size - 1]) == Int('x') + (column - 2) % 3
      and heading[..heading.size - 2] == labels[(column - 2) / 3]
  }

  claim if column >= first_mark {
    heading.size >= 7
      and heading[heading.size - 1] == 'd'
      and heading[..heading.size - 7] == labels[marked[column - first_mark]]
  }
}
