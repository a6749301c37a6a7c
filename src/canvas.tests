const middle = Point { x: 5, y: 5 }

fn touch(x: grid.Column, y: grid.Row) -> Touch { Touch { at: Point { x, y }, heading: :east } }

test "a square that one fern touches becomes its ice" {
  var canvas = Canvas()
  canvas.freeze([touch(5, 5), touch(6, 5)], [touch(9, 9)])
  expect canvas.at(middle) == :ice(:player, :line(:east))
  expect (canvas.coverage(:player), canvas.coverage(:computer)) == (2, 1)
}

test "two tips of one fern make a knot, which counts once" {
  var canvas = Canvas()
  canvas.freeze([], [touch(5, 5), touch(5, 5)])
  expect canvas.at(middle) == :ice(:computer, :knot)
  expect canvas.coverage(:computer) == 1
}

test "a contested square goes to neither, even at two tips to one, and even later" {
  var canvas = Canvas()
  canvas.freeze([touch(5, 5), touch(5, 5)], [touch(5, 5)])
  canvas.freeze([touch(5, 5)], [])
  expect canvas.at(middle) == :seam
  expect (canvas.coverage(:player), canvas.coverage(:computer)) == (0, 0)
}

test "ice keeps its owner" {
  var canvas = Canvas()
  canvas.freeze([touch(5, 5)], [])
  canvas.freeze([], [touch(5, 5)])
  expect canvas.at(middle) is :ice(:player, _)
}

test "ice, a diagonal line of ice and the edge each close the way" {
  var canvas = Canvas()
  canvas.freeze([touch(5, 5)], [touch(5, 4), touch(6, 5)])
  expect canvas.opening(middle, :east) is none
  expect canvas.opening(middle, :north_east) is none
  expect canvas.opening(middle, :south_east) == Point { x: 6, y: 6 }
  expect canvas.opening(Point { x: 0, y: 0 }, :north) is none
}
