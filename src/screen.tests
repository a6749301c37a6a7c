import ./breath { Breath }
import ./grid { Point }

test coverage {
  1   => "1 square, 0.2% of the wall"
  240 => "240 squares, 48.7% of the wall"
  493 => "493 squares, 100.0% of the wall"
}

test "every coverage is its share of 493 squares, to the nearest tenth of a percent" {
  for squares in 0..=493 {
    tenths = (1000 * squares + 246) / 493
    expect coverage(squares).starts_with("{squares} square")
    expect coverage(squares).ends_with(", {tenths / 10}.{tenths % 10}% of the wall")
  }
}

fn dusk() -> Wall { Wall(8, Breath { center: Point { x: 10, y: 3 } }) }

// The side whose stem never forks, and how that night ends.
const endings: List<(Side?, Text)> = [
  (some(:computer), "You win!"),
  (some(:player), "The computer wins."),
  (none, "It's a draw."),
]

test "sunrise names the winner, or a draw" {
  (stunted, ending) = each(endings)
  var tent = dusk()
  if stunted is some(side) { tent.apply(side, Edit { card: :fork(:single), kind: :stem }) }
  tent.grow_for(16)

  lines = sunrise(tent, :plain).lines().map(line => "{line}")
  expect lines[21] == "Your fern:       {coverage(tent.canvas.coverage(:player))}"
  expect lines[22] == "The computer's:  {coverage(tent.canvas.coverage(:computer))}"
  expect lines[23].ends_with(ending)
}
