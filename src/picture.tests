import ./breath { Breath }
import ./budding
import ./nights { Night, dusk }
import ./reading {
  our_pinhole, our_strokes, our_warm_strokes, read_marks, squares_marked, their_pinhole,
  their_strokes,
}
import ./rules { CardPlay, steps_per_night }

const midnight: [u8] = embed "../test/midnight.txt"

test "the night's picture has ice, tips and breath" {
  var tent = dusk(7)
  tent.grow_for(6)
  expect "{draw(tent, :plain).join("\n")}\n".bytes == midnight
}

test "sunrise draws each side's ice square for square" (night: Night) {
  var tent = dusk(7)
  for (ours, theirs) in night {
    tent.play_round(:card(ours), :card(theirs))
    expect draw(tent, :plain).all(line => line.char_count() == 60)
  }

  drawn = draw(tent, :plain).join("\n")
  expect squares_marked(drawn, our_strokes + [our_pinhole]).size == tent.canvas.coverage(:player)
  expect squares_marked(drawn, their_strokes + [their_pinhole]).size
    == tent.canvas.coverage(:computer)
  expect not drawn.contains("~")
}

// These run clockwise from north.
const arrows: [Str] = ["↑", "↗", "→", "↘", "↓", "↙", "←", "↖"]

// What the legend tells a player to expect at this square.
fn expected_mark(tent: Wall, point: Point) -> Text {
  square = tent.canvas.at(point)
  if square is :seam { return "><" }
  is_warm = tent.step < 16 and tent.breath.warms(point, tent.step)
  :ice(side, shape) = square else return if is_warm { "~~" } else { "  " }

  for tip in tent.fern(side).tips {
    if tip.at != point or tent.step == 16 { continue }
    initials = if side is :player { "SFN" } else { "sfn" }
    return "{Char(initials[Int(tip.kind)])}{arrows[Int(tip.heading)]}"
  }

  if shape is :pinhole {
    return if side is :computer { their_pinhole } else if is_warm { "*~" } else { our_pinhole }
  }

  place = if shape is :line(heading) { Int(heading) % 4 } else { 4 }
  if side is :computer { return their_strokes[place] }
  if is_warm { our_warm_strokes[place] } else { our_strokes[place] }
}

fn check_every_square(tent: Wall) {
  lines = draw(tent, :plain)
  expect lines.size == 19
  for y in 0..height {
    marks = List.filled_by(width, x => expected_mark(tent, Point { x, y }))
    expect lines[y + 1] == ":{marks.join("")}:"
  }
}

test "any canvas is drawn as the legend says" (tent: Wall) { check_every_square(tent) }

test "each step of a night is drawn as the legend says" (night: Night) {
  var tent = dusk(7)
  for (ours, theirs) in night {
    tent.play_round(:card(ours), :card(theirs))
    check_every_square(tent)
  }
}

test "the picture alone tells a player who may bud what each square will answer" (
  row: Row,
  warmth: Breath,
  night: Night,
) {
  var tent = Wall(row, warmth)
  for (ours, theirs) in night[..steps_per_night - 1] {
    tent.play_round(:card(ours), :card(theirs))
    if budding.refusal(tent, :player) is not none { continue }
    for at, drawn in read_marks(draw(tent, :plain).join("\n")) {
      expected: budding.Refusal? = if our_strokes.has(drawn) {
        none
      } else if our_warm_strokes.has(drawn) {
        :warm
      } else {
        :no_footing
      }

      expect budding.refusal_at(tent, :player, at) == expected
    }
  }
}

test "stems that meet head on leave a mark, at night and at sunrise" {
  var tent = dusk(8)
  tent.grow_for(each(14, 16))
  expect draw(tent, :plain)[9] == ":{"──".repeat(14)}><{"══".repeat(14)}:"
  expect draw(tent, :color)[9].contains("\u{1b}[0m><\u{1b}[35m")
}

test "color changes nothing else in the picture" {
  var tent = dusk(7)
  tent.grow_for(6)
  var drawn = draw(tent, :color).join("\n")
  expect drawn.contains("\u{1b}[36m──\u{1b}[0m") and drawn.contains("\u{1b}[35m══\u{1b}[0m")
  for code in [0, 7, 33, 35, 36] { drawn = drawn.replace("\u{1b}[{code}m", "") }
  expect drawn == draw(tent, :plain).join("\n")
}

test "labels letter each row, and number every second column over its squares" (
  tent: Wall,
  ink: Ink,
) {
  (plain, labeled) = (draw(tent, ink), draw_labeled(tent, ink))
  expect labeled.size == 19
  expect labeled[0] == "  +1---3---5---7---9---11--13--15--17--19--21--23--25--27--29+"
  expect labeled[18] == labeled[0]
  for y in 0..17 {
    letter = Char(u8('a' + y))
    expect labeled[y + 1] == "{letter} {plain[y + 1]} {letter}"
  }
}

test "each side's pinholes are in its color" {
  var tent = dusk(7)
  for side in Side.all {
    tent.apply(side, CardPlay { card: :fork(:plume), kind: :stem })
  }

  tent.grow_for(16)
  drawn = draw(tent, :color).join("\n")
  expect drawn.contains("\u{1b}[36m* \u{1b}[0m") and drawn.contains("\u{1b}[35m**\u{1b}[0m")
}

test "warm ice has its stroke in the player's color, and its ~ in the breath's" {
  tent = Wall(0, Breath { center: Point { x: 0, y: 0 } })
  expect draw(tent, :color)[1].starts_with(":\u{1b}[36m─\u{1b}[0m\u{1b}[33m~\u{1b}[0m")
  expect draw(tent, :color)[17].ends_with("\u{1b}[35m══\u{1b}[0m:")
}
