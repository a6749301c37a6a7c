// Draws the wall as lines of text. A square is two columns wide, so that it looks about square.
import ./canvas { Shape, Side }
import ./fern { Tip }
import ./grid { Heading, Point, height, width }
import ./wall { Wall }

// The two ferns differ in their strokes, so that they can be told apart without color.
table stroke(side: Side, shape: Shape) -> Str {
  :player   | :line(:north) or :line(:south)           => "│ "
  :player   | :line(:east) or :line(:west)             => "──"
  :player   | :line(:north_east) or :line(:south_west) => "/ "
  :player   | :line(:north_west) or :line(:south_east) => `\ `
  :player   | :knot                                    => "┼ "
  :computer | :line(:north) or :line(:south)           => "║ "
  :computer | :line(:east) or :line(:west)             => "══"
  :computer | :line(:north_east) or :line(:south_west) => "//"
  :computer | :line(:north_west) or :line(:south_east) => `\\`
  :computer | :knot                                    => "╬ "
}

table arrow(heading: Heading) -> Str {
  :north      => "↑"
  :north_east => "↗"
  :east       => "→"
  :south_east => "↘"
  :south      => "↓"
  :south_west => "↙"
  :west       => "←"
  :north_west => "↖"
}

fn tip_mark(side: Side, tip: Tip) -> Text {
  initial = tip.kind.name.first_bytes(1)
  "{if side is :player { initial.upper_ascii() } else { initial }}{arrow(tip.heading)}"
}

// At sunrise only the ice is left to show.
fn mark(tent: Wall, point: Point) -> Text {
  is_night = not tent.is_sunrise()
  match tent.canvas.at(point) {
    :bare => if is_night and tent.breath.warms(point, tent.step) { "~~" } else { "  " }
    :seam => "><"
    :ice(side, shape) => {
      living = tent.fern(side).tips.first_where(tip => tip.at == point)
      if is_night and living is some(tip) { tip_mark(side, tip) } else { stroke(side, shape) }
    }
  }
}

pub fn draw(tent: Wall) -> List<Text> {
  hem = "+{"-".repeat(2 * width)}+"
  var lines: List<Text> = [hem]
  for y in 0..height {
    marks = List.filled_by(width, x => mark(tent, Point { x, y }))
    lines.push(":{marks.join("")}:")
  }

  lines.push(hem)
  lines
}
