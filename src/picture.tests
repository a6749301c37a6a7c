import ./breath { Breath }
import ./rules { Edit, steps_per_night }

const midnight: [u8] = embed "../test/midnight.txt"

fn dusk() -> Wall { Wall(7, Breath { center: Point { x: 10, y: 3 } }) }

test "the night's picture has ice, tips and breath" {
  var tent = dusk()
  tent.grow_for(6)
  expect "{draw(tent, :plain).join("\n")}\n".bytes == midnight
}

test "sunrise draws each side's ice square for square" (night: [(Edit, Edit); steps_per_night]) {
  var tent = dusk()
  for (ours, theirs) in night {
    tent.apply(:player, ours)
    tent.apply(:computer, theirs)
    tent.grow()
    expect draw(tent, :plain).all(line => line.char_count() == 60)
  }

  drawn = draw(tent, :plain).join("\n")
  expect ["│ ", "──", "/ ", `\ `, "┼ "].sum(one => count_marks(drawn, one))
    == tent.canvas.coverage(:player)
  expect ["║ ", "══", "//", `\\`, "╬ "].sum(one => count_marks(drawn, one))
    == tent.canvas.coverage(:computer)
  expect not drawn.contains("~")
}

fn count_marks(drawn: Str, wanted: Str) -> Int {
  drawn.lines().sum(line => {
    chars = line.char_list()
    List.filled_by(width, x => "{chars[2 * x + 1]}{chars[2 * x + 2]}").count(one => one == wanted)
  })
}

test "color changes nothing else in the picture" {
  var tent = dusk()
  tent.grow_for(6)
  var drawn = draw(tent, :color).join("\n")
  expect drawn.contains("\u{1b}[36m──\u{1b}[0m") and drawn.contains("\u{1b}[35m══\u{1b}[0m")
  for code in [0, 7, 33, 35, 36] { drawn = drawn.replace("\u{1b}[{code}m", "") }
  expect drawn == draw(tent, :plain).join("\n")
}
