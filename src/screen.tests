import ./breath { Breath }
import ./fern { Tip }
import ./grid { Point, Row }
import ./nights { Night, dusk }
import ./reading {
  check_width, our_pinhole, our_strokes, squares_marked, their_pinhole, their_strokes,
}
import ./rules { CardPlay, Fork, Growth, Rule, Turn }

test coverage {
  1   => "1 square, 0.2% of the wall"
  240 => "240 squares, 48.7% of the wall"
  493 => "493 squares, 100.0% of the wall"
}

test "every coverage is its share of 493 squares, to the nearest tenth of a percent" {
  for squares in 0..=493 {
    tenths = (1000 * squares + 246) / 493
    expect coverage(squares).starts_with("{squares} square")
    expect coverage(squares).ends_with(", {tenths / 10}.{tenths % 10}% of the wall")
  }
}

// The side whose stem never forks, and how that night ends.
const endings: List<(Side?, Text)> = [
  (some(:computer), "You win!"),
  (some(:player), "The computer wins."),
  (none, "It's a draw."),
]

test "sunrise names the winner, or a draw" {
  (stunted, ending) = each(endings)
  var tent = dusk(8)
  if stunted is some(side) {
    tent.apply(side, CardPlay { card: :fork(:single), kind: :stem })
  }

  tent.grow_for(16)

  lines = sunrise(tent, :plain).lines().map(line => "{line}")
  expect lines[22] == "Your fern:       {coverage(tent.canvas.coverage(:player))}"
  expect lines[23] == "The computer's:  {coverage(tent.canvas.coverage(:computer))}"
  expect lines[24].ends_with(ending)
}

test "the counts and the verdict at sunrise agree with the picture" (night: Night) {
  var tent = dusk(8)
  for (ours, theirs) in night { tent.play_round(:card(ours), :card(theirs)) }

  lines = sunrise(tent, :plain).lines().map(line => "{line}")
  drawn = lines[3..20].join("\n")
  our_gain = squares_marked(drawn, [our_pinhole]).size
  their_gain = squares_marked(drawn, [their_pinhole]).size
  ours = our_gain + squares_marked(drawn, our_strokes).size
  theirs = their_gain + squares_marked(drawn, their_strokes).size
  expect lines[21] == "Pinholes: you {our_gain}, the computer {their_gain}."
  expect lines[22] == "Your fern:       {coverage(ours)}"
  expect lines[23] == "The computer's:  {coverage(theirs)}"
  expect lines[24].ends_with("You win!") == (ours > theirs)
  expect lines[24].ends_with("The computer wins.") == (ours < theirs)
}

test "every screen fits in 80 columns" (seed: Int, tent: Wall, hand: Hand, play: CardPlay) {
  check_width(welcome(seed))
  check_width(help())
  check_width(turn(tent, hand, :plain))
  check_width(preview(:card(play), outlook.preview(tent, :card(play)), :plain))
  check_width(sunrise(tent, :plain))
}

// A cell of each length that any rule can give, with up to a tip on every square.
fn rule_cells() -> List<Text> {
  var by_size = Map<Int, Text>()
  for growth in Growth.all {
    for bend in Turn.all {
      for fork in Fork.all {
        for step in 0..steps_per_night {
          for living in [0, 10, width * height] {
            cell = "{living} {wording.summary(Rule { growth, turn: bend, fork }, step)}"
            by_size[cell.size] = cell
          }
        }
      }
    }
  }

  by_size.values()
}

test "any two rules fit in 80 columns, each under its heading" {
  heading = rule_row("", "Y", "C")
  cells = rule_cells()
  for ours in cells {
    for theirs in cells {
      row = rule_row("needles", ours, theirs)
      check_width(row)
      expect row.find_bytes(ours) == heading.find('Y')
      expect row.lines().last()?.strip_suffix(theirs)?.size == heading.find('C')
    }
  }
}

// All that can stop a tip. One sentence of help has to hold both of a row's phrases.
table Hazard | subject: Str    | cause: Str {
  edge       | "A tip dies"    | "the edge"
  ice        | "A tip dies"    | "any ice"
  seam       | "A tip dies"    | "a seam"
  warmth     | "A tip dies"    | "warm breath"
  meeting    | "A tip dies"    | "another tip or fork"
  corner     | "No tip"        | "between two frozen squares that touch at a corner"
  swelling   | "kills any tip" | "that it swells over"
  old_frond  | "Fronds"        | "last for 7 steps"
  old_needle | "Needles"       | "last for 3 steps"
}

test "help names everything that can stop a tip" {
  prose = help().replace("\n", " ")
  unnamed = Hazard.all.filter(hazard => {
    not prose.split('.').any(one => one.contains(hazard.subject) and one.contains(hazard.cause))
  })

  expect unnamed == []
}

type Fate = lives(Tip) | dies(Hazard)

// What a player who knows just those hazards would expect of a tip, in the step between two walls.
fn fate(tip: Tip, rule: Rule, before: Wall, after: Wall) -> Fate {
  heading = tip.heading.turned(rule.bend(before.step))
  var at = tip.at
  for _ in 0..rule.pace(before.step) {
    to = at.next(heading) else return :dies(:edge)
    if before.canvas.at(to) is :ice(_, _) { return :dies(:ice) }
    if before.canvas.at(to) is :seam { return :dies(:seam) }
    if before.breath.warms(to, before.step) { return :dies(:warmth) }
    corners = [Point { x: at.x, y: to.y }, Point { x: to.x, y: at.y }]
    if corners.all(one => before.canvas.at(one) is not :bare) { return :dies(:corner) }
    if after.canvas.at(to) is :seam | :ice(_, :knot) { return :dies(:meeting) }
    at = to
  }

  if after.breath.warms(at, after.step) { return :dies(:swelling) }
  if at == tip.at { return :lives(Tip { ..tip, heading }) }
  age = tip.age + 1
  stretch = if rule.growth is :stretch { 2 } else { 1 }
  if tip.kind is :frond and age >= 7 * stretch { return :dies(:old_frond) }
  if tip.kind is :needle and age >= 3 * stretch { return :dies(:old_needle) }
  :lives(Tip { ..tip, at, heading, age })
}

test "a tip that meets none of help's hazards lives" (row: Row, warmth: Breath, night: Night) {
  var tent = Wall(row, warmth)
  for (ours, theirs) in night {
    before = copy tent
    tent.play_round(:card(ours), :card(theirs))
    for side in Side.all {
      for tip in before.fern(side).tips {
        rule = tent.fern(side).rules.rule(tip.kind)
        if fate(tip, rule, before, tent) is :lives(grown) { expect tent.fern(side).tips.has(grown) }
      }
    }
  }
}
