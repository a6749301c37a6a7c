// Draws the wall as lines of text. A square is two columns wide, so that it looks about square.
import ./canvas { Shape, Side }
import ./fern { Tip }
import ./grid { Heading, Point, Row, height, row_letters, width }
import ./wall { Wall }

pub type Ink = plain | color

table Style | ansi_code: Int {
  reversed  | 7
  yellow    | 33
  magenta   | 35
  cyan      | 36
}

fn Ink.paint(self, text: Str, style: Style) -> Text {
  if self is :color { "\u{1b}[{style.ansi_code}m{text}\u{1b}[0m" } else { text }
}

// The two ferns differ in their strokes, so that they can be told apart without color.
table stroke(side: Side, shape: Shape) -> Str {
  :player   | :line(:north) or :line(:south)           => "│ "
  :player   | :line(:east) or :line(:west)             => "──"
  :player   | :line(:north_east) or :line(:south_west) => "/ "
  :player   | :line(:north_west) or :line(:south_east) => `\ `
  :player   | :knot                                    => "┼ "
  :player   | :pinhole                                 => "* "
  :computer | :line(:north) or :line(:south)           => "║ "
  :computer | :line(:east) or :line(:west)             => "══"
  :computer | :line(:north_east) or :line(:south_west) => "//"
  :computer | :line(:north_west) or :line(:south_east) => `\\`
  :computer | :knot                                    => "╬ "
  :computer | :pinhole                                 => "**"
}

table arrow(heading: Heading) -> Str {
  :north      => "↑"
  :north_east => "↗"
  :east       => "→"
  :south_east => "↘"
  :south      => "↓"
  :south_west => "↙"
  :west       => "←"
  :north_west => "↖"
}

fn tip_mark(side: Side, tip: Tip) -> Text {
  initial = tip.kind.name.first_bytes(1)
  "{if side is :player { initial.upper_ascii() } else { initial }}{arrow(tip.heading)}"
}

// At sunrise only the ice is left to show.
fn mark(tent: Wall, point: Point, ink: Ink) -> Text {
  // Before sunrise, the coming step's warmth shows on each square that's bare or the player's. No
  // other square has a `~`.
  claim result.has('~')
    == (not tent.is_sunrise()
      and tent.breath.warms(point, tent.step)
      and tent.canvas.at(point) is :bare | :ice(:player, _))

  is_night = not tent.is_sunrise()
  is_warm = is_night and tent.breath.warms(point, tent.step)
  match tent.canvas.at(point) {
    :bare if is_warm => ink.paint("~~", :yellow)
    :bare => "  "
    :seam => "><"
    // No tip lives in the warmth, so this hides none.
    :ice(:player, shape) if is_warm => {
      first = stroke(:player, shape).char_list()[0]
      ink.paint("{first}", :cyan) + ink.paint("~", :yellow)
    }
    :ice(side, shape) => {
      living = tent.fern(side).tips.first_where(tip => tip.at == point)
      drawn = if is_night and living is some(tip) {
        ink.paint(tip_mark(side, tip), :reversed)
      } else {
        stroke(side, shape)
      }

      ink.paint(drawn, if side is :player { :cyan } else { :magenta })
    }
  }
}

fn row(tent: Wall, y: Row, ink: Ink) -> Text {
  marks = List.filled_by(width, x => mark(tent, Point { x, y }, ink))
  ":{marks.join("")}:"
}

pub fn draw(tent: Wall, ink: Ink) -> List<Text> {
  hem = "+{"-".repeat(2 * width)}+"
  [hem] + List.filled_by(height, y => row(tent, y, ink)) + [hem]
}

// The columns' numbers are set into the hems, since a turn has no line to spare for them.
pub fn draw_labeled(tent: Wall, ink: Ink) -> List<Text> {
  numbers = List.filled_by(width, x => if x % 2 == 0 { "{x + 1}".pad_end(2, '-') } else { "--" })
  hem = "  +{numbers.join("")}+"
  rows = List.filled_by(height, y => {
    letter = Char(row_letters[y])
    "{letter} {row(tent, y, ink)} {letter}"
  })

  [hem] + rows + [hem]
}
