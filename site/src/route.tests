test "the dipper walks over every cell once, to and fro" {
  var visited = List<(Int, Int)>()
  for tick in 0..400 {
    here = whereabouts(3, 2, F64(tick) / 10.0)
    cell = (here.row, here.column())
    if 0 <= cell.1 < 2 and visited.last() != cell { visited.push(cell) }
  }

  expect visited == [(0, 0), (0, 1), (1, 1), (1, 0), (2, 0), (2, 1)]
}

test "when the time is up, it's on the bank of the last row" {
  end = whereabouts(4, 5, total_seconds(4, 5))
  expect end.row == 3 and (end.across + 0.5).abs() < 0.001
}
