const middle = Point { x: 5, y: 5 }

fn touch(x: grid.Column, y: grid.Row) -> Touch { Touch { at: Point { x, y }, heading: :east } }

test "a square that one fern touches becomes its ice" {
  var canvas = Canvas()
  canvas.freeze([touch(5, 5), touch(6, 5)], [touch(9, 9)])
  expect canvas.at(middle) == :ice(:player, :line(:east))
  expect (canvas.coverage(:player), canvas.coverage(:computer)) == (2, 1)
}

test "two tips of one fern make a knot, which counts once" {
  var canvas = Canvas()
  canvas.freeze([], [touch(5, 5), touch(5, 5)])
  expect canvas.at(middle) == :ice(:computer, :knot)
  expect canvas.coverage(:computer) == 1
}

test "a contested square goes to neither, even at two tips to one, and even later" {
  var canvas = Canvas()
  canvas.freeze([touch(5, 5), touch(5, 5)], [touch(5, 5)])
  canvas.freeze([touch(5, 5)], [])
  expect canvas.at(middle) == :seam
  expect (canvas.coverage(:player), canvas.coverage(:computer)) == (0, 0)
}

test "ice keeps its owner" {
  var canvas = Canvas()
  canvas.freeze([touch(5, 5)], [])
  canvas.freeze([], [touch(5, 5)])
  expect canvas.at(middle) is :ice(:player, _)
}

test "ice, a diagonal line of ice and the edge each close the way" {
  var canvas = Canvas()
  canvas.freeze([touch(5, 5)], [touch(5, 4), touch(6, 5)])
  expect canvas.opening(middle, :east) is none
  expect canvas.opening(middle, :north_east) is none
  expect canvas.opening(middle, :south_east) == Point { x: 6, y: 6 }
  expect canvas.opening(Point { x: 0, y: 0 }, :north) is none
}

const far_breath = Breath { center: Point { x: 20, y: 3 } }

// Sketches the wall's top left corner, or its bottom right if it's flipped. Each word is a row, in
// which O is this side's ice, X is its rival's and # is a seam.
fn sketch(rows: Str, side: Side, is_flipped: Bool = false) -> Canvas {
  var own = List<Touch>(), others = List<Touch>(), canvas = Canvas()
  for (at, mark) in marks(rows, is_flipped) {
    if mark is 'O' | '#' { own.push(touch(at.x, at.y)) }
    if mark is 'X' | '#' { others.push(touch(at.x, at.y)) }
  }

  if side is :player { canvas.freeze(own, others) } else { canvas.freeze(others, own) }
  canvas
}

fn marks(rows: Str, is_flipped: Bool) -> List<(Point, u8)> {
  var found = List<(Point, u8)>()
  for y, row in rows.words().list() {
    for x, mark in row.bytes {
      at = Point { x, y }
      found.push((if is_flipped { at.opposite() } else { at }, mark))
    }
  }

  found
}

// Each * is a bare square that should frost over.
const enclosures: [Str] = [
  ".... ..O. .O*O ..O.",
  ".... .XO# .O*O .#OX",      // Diagonals don't matter.
  "..O*O ...O.",              // an edge
  ".. .. O. *O O.",           // another edge
  "*O O.",                    // a corner
  "*O*O O*O. .O..",           // several at once
  ".... ..O. .O.O ....",      // One side is open.
  "..... ..OO. .O..O ..OO.",  // a gap of two
  ".... ..O. .O.X ..O.",      // between the ferns
  ".... ..O. .#.O ..O.",      // beside a seam
  ".... ..O. .O#O ..O.",      // A seam goes to neither.
  ".... ..O. .OXO ..O.",      // Ice never changes owner.
]

test "just the bare squares that one fern has closed in frost over, whichever fern it is" {
  (rows, side, is_flipped) = (each(enclosures), each(Side.all), each(false, true))
  var canvas = sketch(rows, side, is_flipped), expected = sketch(rows, side, is_flipped)
  for (at, mark) in marks(rows, is_flipped) {
    if mark == '*' { expected.squares[index(at)] = :ice(side, :pinhole) }
  }

  canvas.frost_pinholes(far_breath, 15)
  expect canvas == expected
}

test "a square doesn't frost over in warm breath" {
  var canvas = sketch(".O O.", each(Side.all))
  corner = Point { x: 0, y: 0 }
  canvas.frost_pinholes(Breath { center: corner }, 15)
  expect canvas.at(corner) == :bare
}
