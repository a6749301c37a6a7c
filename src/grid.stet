// Places and directions on the tent wall.

pub const width = 29
pub const height = 17

pub type Column = Int where 0 <= it < width
pub type Row = Int where 0 <= it < height  // Row 0 is at the top.
pub data Point { x: Column, y: Row }

// Every square, by row and then by column.
pub fn points() -> List<Point> {
  claim every point: Point { result.has(point) }

  var found = List<Point>()
  for y in 0..height {
    for x in 0..width { found.push(Point { x, y }) }
  }

  found
}

// What the player calls each row.
pub const row_letters = "abcdefghijklmnopq"

// The cases run clockwise, which `turned` relies on.
pub table Heading | dx: Int | dy: Int | initials: Str {
  north           | 0       | -1      | "n"
  north_east      | 1       | -1      | "ne"
  east            | 1       | 0       | "e"
  south_east      | 1       | 1       | "se"
  south           | 0       | 1       | "s"
  south_west      | -1      | 1       | "sw"
  west            | -1      | 0       | "w"
  north_west      | -1      | -1      | "nw"
}

// An angle in eighths of a circle. A negative one is to the left.
pub type Angle = Int where -4 <= it <= 4

pub fn Heading.turned(self, angle: Angle) -> Heading {
  Heading.all[(Int(self) + angle).floor_mod(8)]
}

// Returns none at the edge of the wall.
pub fn Point.next(self, heading: Heading) -> Point? {
  Point { x: try Column.of(@x + heading.dx), y: try Row.of(@y + heading.dy) }
}

// Where this point would be if the wall were turned upside down.
pub fn Point.opposite(self) -> Point { Point { x: width - 1 - @x, y: height - 1 - @y } }
