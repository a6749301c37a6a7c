fn warm_count(breath: Breath, step: Step) -> Int {
  var count = 0
  for y in 0..grid.height {
    for x in 0..grid.width {
      if breath.warms(Point { x, y }, step) { count += 1 }
    }
  }

  count
}

test "two patches swell and shrink every four steps" {
  breath = Breath { center: Point { x: 8, y: 4 } }
  expect [0, 1, 2, 3, 4].map(step => warm_count(breath, step)) == [10, 18, 42, 18, 10]
}

test "both halves are as warm as each other" (breath: Breath, point: Point, step: Step) {
  expect breath.warms(point, step) == breath.warms(point.opposite(), step)
}
