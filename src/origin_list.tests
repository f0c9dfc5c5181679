fn list_of(rows: [List<Run>]) -> Text {
  var list = List<u8>()
  _ = write(rows, piece => list.extend(piece))
  list.utf8_lossy()
}

test "the list of origins, worked by hand" {
  origin = Origin { dx: 20, dy: 10, across: 3, down: 7 }
  expect list_of([[], [Run { start: 2, end: 3, origin }]])
    == "x,y,from_x,from_y,patch_x,patch_y\n2,1,22,11,19,4\n"
}

test "numbers of every length, in a run that's longer than a piece" {
  set_time_limit(120s)
  (start, length) = each((0, 12), (9_990, 20), (i32.max_value() - 5_000, 5_000))
  origin = Origin { dx: 0, dy: i32(start), across: 0, down: 0 }
  var expected = "{heading}"
  for x in start..start + length { expected.add("{x},0,{x},{start},{x},{start}\n") }
  expect list_of([[Run { start: i32(start), end: i32(start + length), origin }]]) == expected
}
