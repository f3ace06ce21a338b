import ./upload { Rate }

test "a time is rounded to the nearest microsecond, and a half up" {
  expect seconds_at(1, 120).text() == "0.008333" and seconds_at(2, 120).text() == "0.016667"
  expect seconds_at(1, 128).text() == "0.007813" and seconds_at(3, 128).text() == "0.023438"
  expect seconds_at(1, 2_000_000).text() == "0.000001"
  expect seconds_at(1, 2_000_000.001).text() == "0.000000"
}

test "the longest take's last frame has a time at the lowest and the highest rate" {
  expect seconds_at(1_999_999, 0.001).text() == "1999999000.000000"
  expect seconds_at(1_999_999, Rate.units(Int.max_value())).text() == "0.000000"
}

test "a position has three cells, which are empty if it's missing" {
  expect write(["b", "a"], 120, [[none, :measured([-0.5, 0, 12.34])]])
    == "frame,seconds,b.x,b.y,b.z,a.x,a.y,a.z\r\n0,0.000000,,,,-0.500,0.000,12.340\r\n"
}

test "a heading is quoted just when it has a comma, a quote or a line break" {
  for (label, quoted) in [("a,b", "a,b"), (`a"b`, `a""b`), ("a\rb", "a\rb"), ("a\nb", "a\nb")] {
    expect write([label], 120, [])
      == "frame,seconds,\"{quoted}.x\",\"{quoted}.y\",\"{quoted}.z\"\r\n"
  }

  for label in [" ann:a ", "\tann:a", "ann:a;b", "ann:a'b", `ann:a\b`, "=ann:a", "-ann:a"] {
    expect write([label], 120, []) == "frame,seconds,{label}.x,{label}.y,{label}.z\r\n"
  }
}

test "a label with a filled position gets a column that marks it, after all the positions" {
  (seen, guessed) = (Position.measured([1, 2, 3]), Position.filled([4, 5, 6]))
  frames: List<CleanFrame> = [[seen, seen, guessed], [guessed, none, none]]
  expect write(["c", "b", "a"], 1, frames).lines() == [
    "frame,seconds,c.x,c.y,c.z,b.x,b.y,b.z,a.x,a.y,a.z,c.filled,a.filled",
    "0,0.000000,1.000,2.000,3.000,1.000,2.000,3.000,4.000,5.000,6.000,0,1",
    "1,1.000000,4.000,5.000,6.000,,,,,,,1,",
  ]
}

test "a label that ends like a heading doesn't make two headings alike" {
  labels: List<Text> = ["a", "a.x", "a.filled", "frame"]
  frame: CleanFrame = labels.map(_ => some(Position.filled([0, 0, 0])))
  expect Set.of(csv.rows(write(labels, 120, [frame]), ',')[0]).size == 18
}
