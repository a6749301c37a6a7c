// Reads printed screens back as a player would, for the other tests. Its strokes are typed out and
// not taken from picture.stet, which they judge.
import ./grid { Point }

// A side's lines run clockwise from north, and repeat after half a circle. Its knot comes last.
pub const our_strokes: [Str] = ["│ ", "/ ", "──", `\ `, "┼ "]
pub const our_warm_strokes: [Str] = ["│~", "/~", "─~", `\~`, "┼~"]
pub const their_strokes: [Str] = ["║ ", "//", "══", `\\`, "╬ "]

pub const our_pinhole = "* "
pub const their_pinhole = "**"

// The two characters that a picture shows for each square, by row and then by column. The picture
// may have labels, and other lines around it.
pub fn read_marks(shown: Str) -> Map<Point, Text> {
  framed = shown.lines().filter_map(line => line.split(':').get(1)).map(row => row.char_list())
  rows = framed.filter(row => row.size == 58)
  expect rows.size == 17

  var marks = Map<Point, Text>()
  for y, row in rows {
    for x in 0..29 { marks[Point { x, y }] = "{row[2 * x]}{row[2 * x + 1]}" }
  }

  marks
}

fn square_name(at: Point) -> Text { "{Char(u8('a' + at.y))}{at.x + 1}" }

// The mark on a square such as "k9".
pub fn mark_at(shown: Str, square: Str) -> Text {
  for at, mark in read_marks(shown) {
    if square_name(at) == square { return mark }
  }

  panic("no such square")
}

// The squares that show any of these marks, by row and then by column.
pub fn squares_marked(shown: Str, wanted: [Str]) -> List<Text> {
  read_marks(shown).filter_map((at, mark) => if wanted.has(mark) { square_name(at) } else { none })
}

pub fn check_width(shown: Str) {
  for line in shown.lines() { expect line.char_count() <= 80 }
}

// The terminal's last line is the one that the player types on.
pub fn check_fit(shown: Str) {
  expect shown.lines().size < 37
  check_width(shown)
}
