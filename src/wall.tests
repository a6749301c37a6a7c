import random
import ./model { Model }
import ./nights { Night, Whim }
import ./rules { Card, Kind }

fn point(x: grid.Column, y: Row) -> Point { Point { x, y } }

fn tip(kind: Kind, x: grid.Column, y: Row, heading: Heading) -> Tip {
  Tip { at: point(x, y), heading, kind }
}

fn footing(tips: [Tip]) -> List<Touch> {
  tips.map(one => Touch { at: one.at, heading: one.heading })
}

// A wall before its first step, with just these tips. The breath is around (20, 3) and (8, 13).
fn wall_with(ours: [Tip], theirs: [Tip] = []) -> Wall {
  var ice = Canvas()
  ice.freeze(footing(ours), footing(theirs))
  Wall {
    canvas: ice,
    breath: Breath { center: point(20, 3) },
    player: Fern { rules: Rulebook(), tips: ours },
    computer: Fern { rules: Rulebook(), tips: theirs },
  }
}

fn Wall.play(edit self, card: Card, kind: Kind) {
  @apply(:player, CardPlay { card, kind })
  @grow()
}

fn Wall.places(self, side: Side) -> List<Point> { @fern(side).tips.map(one => one.at) }

test "every tip of the edited kind obeys at once, and no other tip does" {
  var wall = wall_with(
    [tip(:frond, 1, 2, :east), tip(:frond, 1, 5, :east), tip(:stem, 1, 8, :east)],
    [tip(:frond, 15, 8, :west)],
  )
  wall.play(:turn(:curl_left), :frond)
  expect wall.places(:player) == [point(2, 1), point(2, 4), point(2, 8)]
  expect wall.places(:computer) == [point(14, 8)]
}

test "ferns that meet head on leave a seam, and both tips die" {
  var wall = wall_with([tip(:stem, 4, 8, :east)], [tip(:stem, 6, 8, :west)])
  wall.grow()
  expect wall.canvas.at(point(5, 8)) == :seam
  expect wall.places(:player) == [] and wall.places(:computer) == []
  expect wall.leader() is none
}

test "a dash contests its second square at the same moment as its first" {
  var wall = wall_with([tip(:stem, 3, 8, :east)], [tip(:stem, 6, 8, :west)])
  wall.play(:grow(:dash), :stem)
  expect wall.canvas.at(point(4, 8)) is :ice(:player, _)
  expect wall.canvas.at(point(5, 8)) == :seam
  expect wall.leader() == :player
}

test "a dash doesn't jump over ice" {
  var wall = wall_with([tip(:stem, 3, 8, :east)], [tip(:stem, 4, 8, :north)])
  wall.play(:grow(:dash), :stem)
  expect wall.canvas.at(point(5, 8)) == :bare
  expect wall.places(:player) == []
  expect wall.leader() == :computer
}

test "tips of one fern that meet leave a knot, and both die" {
  var wall = wall_with([tip(:stem, 4, 8, :east), tip(:frond, 5, 7, :south)])
  wall.grow()
  expect wall.canvas.at(point(5, 8)) == :ice(:player, :knot)
  expect wall.places(:player) == []
}

test "a tip that grows into breath dies, and leaves no ice there" {
  var wall = wall_with([tip(:stem, 18, 3, :east)])
  wall.grow()
  expect wall.canvas.at(point(19, 3)) == :bare
  expect wall.places(:player) == []
}

test "breath that swells over a waiting tip kills it, but melts nothing" {
  var wall = wall_with([tip(:needle, 18, 2, :west)])
  wall.play(:grow(:pause), :needle)
  expect wall.places(:player) == [point(18, 2)]
  wall.grow()
  expect wall.places(:player) == []
  expect wall.canvas.coverage(:player) == 1
}

test "a tip dies as soon as the breath swells over it, even if its way is clear" {
  var wall = wall_with([tip(:stem, 20, 1, :south_west)])
  wall.grow()
  expect wall.canvas.at(point(19, 2)) is :ice(:player, _)
  expect wall.breath.warms(point(19, 2), wall.step)
  expect wall.places(:player) == []
}

test "a needle is spent after three steps, or six if it's stretched" {
  (growth, length) = each((rules.Growth.creep, 3), (rules.Growth.stretch, 6))
  var wall = wall_with([tip(:needle, 0, 8, :east)])
  wall.play(:grow(growth), :needle)
  wall.grow_for(99)
  expect wall.canvas.coverage(:player) == 1 + length
  expect wall.is_sunrise()
}

test "a needle's forks are ice with no tip" {
  var wall = wall_with([tip(:needle, 4, 8, :east)])
  wall.play(:fork(:star), :needle)
  expect wall.canvas.coverage(:player) == 6
  expect wall.places(:player) == [point(5, 8)]
}

test "a fern that's left alone doesn't cut off its own young fronds" {
  var wall = wall_with([tip(:stem, 4, 6, :east)])
  wall.grow_for(7)
  expect wall.player.tips.count(one => one.kind is :frond) == 4
}

test "a bud grows in the step that wakes it, in the rhythm of its side's stems" {
  var wall = wall_with([tip(:stem, 4, 0, :north)])
  wall.grow()
  wall.wake(:player, Bud { at: point(4, 0), heading: :south })
  expect wall.canvas.coverage(:player) == 1
  expect (wall.player.buds, wall.computer.buds) == (1, 2)

  wall.grow()
  expect wall.places(:player) == [point(4, 1), point(5, 1), point(3, 1)]
  expect wall.canvas.at(point(4, 0)) == :ice(:player, :line(:north))
}

test "a bud can wake on a knot, and wait there, but not on a seam" {
  var wall = wall_with(
    [tip(:frond, 4, 8, :east), tip(:frond, 5, 7, :south), tip(:frond, 12, 8, :east)],
    [tip(:stem, 14, 8, :west)],
  )
  wall.play(:grow(:pause), :stem)
  expect budding.refusal_at(wall, each(Side.all), point(13, 8)) == :no_footing
  expect budding.refusal_at(wall, :player, point(5, 8)) is none

  wall.wake(:player, Bud { at: point(5, 8), heading: :south })
  wall.grow()
  expect wall.player.tips.has(tip(:stem, 5, 8, :south))
  expect wall.canvas.at(point(5, 8)) == :ice(:player, :knot)
}

test "a bud that faces the edge dies, and a third is refused before anything else" {
  var wall = wall_with([tip(:stem, 4, 0, :north)])
  for reason in [budding.Refusal.has_stem, :no_buds] {
    wall.grow()
    expect wall.places(:player) == []
    wall.wake(:player, Bud { at: point(4, 0), heading: :north })
    expect budding.refusal_at(wall, :player, point(20, 3)) == reason
  }
}

fn Wall.owners(self) -> Map<(Int, Int), Text> {
  var owners = Map<(Int, Int), Text>()
  for y in 0..grid.height {
    for x in 0..grid.width {
      match @canvas.at(point(x, y)) {
        :bare => {}
        :seam => owners[(x, y)] = "seam"
        :ice(side, _) => owners[(x, y)] = side.name
      }
    }
  }

  owners
}

fn Wall.model_tips(self, side: Side) -> List<model.Tip> {
  @fern(side).tips.map(one => model.Tip {
    side,
    at: (one.at.x, one.at.y),
    way: (one.heading.dx, one.heading.dy),
    kind: one.kind,
    age: one.age,
  })
}

// A side buds if it has a whim and a square for it, and otherwise plays the card.
data Intent { play: CardPlay, whim: Whim? = none }

// Each step has the player's intent, and then the computer's.
fn check_against_model(row: Row, center: Point, night: [[Intent; 2]]) {
  var wall = Wall(row, Breath { center }), plain = Model(row, (center.x, center.y))
  squares = List.filled_by(29 * 17, n => point(n % 29, n / 29))
  for intents in night {
    for side in Side.all {
      allowed = squares.filter(at => plain.may_bud(side, (at.x, at.y)))
      expect budding.sites(wall, side) == allowed

      intent = intents[Int(side)]
      if intent.whim?.bud_among(allowed) is some(bud) {
        wall.wake(side, bud)
        plain.bud(side, (bud.at.x, bud.at.y), (bud.heading.dx, bud.heading.dy))
      } else {
        wall.apply(side, intent.play)
        plain.play(side, intent.play.card, intent.play.kind)
      }
    }

    wall.grow()
    plain.grow()
    expect wall.owners() == plain.ice
    expect wall.model_tips(:player) + wall.model_tips(:computer) == plain.tips
  }

  for side in Side.all {
    expect wall.canvas.coverage(side) == plain.ice.count((_, owner) => owner == side.name)
  }
}

test "a night matches the plain model at every step" (row: Row, center: Point, night: Night) {
  intents = night.map(((ours, theirs)) => [Intent { play: ours }, Intent { play: theirs }])
  check_against_model(row, center, intents)
}

test "a night with buds matches the plain model at every step" (
  row: Row,
  center: Point,
  night: [[Intent; 2]; steps_per_night],
) {
  check_against_model(row, center, night)
}

test "every living tip that's told to grow does, if its way is clear" (
  warmth: Breath,
  night: Night,
) {
  var wall = Wall(8, warmth)
  for (ours, theirs) in night {
    for side in Side.all {
      for one in wall.fern(side).tips {
        ahead = wall.canvas.opening(one.at, one.heading) else continue
        var told = copy wall
        told.apply(side, CardPlay { card: :turn(:straight), kind: one.kind })
        told.apply(side, CardPlay { card: :grow(:dash), kind: one.kind })
        told.grow()
        expect (told.canvas.at(ahead) is :bare) == warmth.warms(ahead, wall.step)
      }
    }

    wall.play_round(:card(ours), :card(theirs))
  }
}

test "the order of the tips makes no difference" (warmth: Breath, night: Night, seed: u32) {
  var wall = Wall(8, warmth), shuffled = Wall(8, warmth), rng = random.new(seed)
  for (ours, theirs) in night {
    rng.shuffle(edit shuffled.player.tips)
    rng.shuffle(edit shuffled.computer.tips)
    wall.play_round(:card(ours), :card(theirs))
    shuffled.play_round(:card(ours), :card(theirs))
    expect wall.canvas == shuffled.canvas
  }
}

test "swapping the players' edits swaps their coverage" (row: Row, warmth: Breath, night: Night) {
  var wall = Wall(row, warmth), swapped = Wall(row, warmth)
  for (ours, theirs) in night {
    wall.play_round(:card(ours), :card(theirs))
    swapped.play_round(:card(theirs), :card(ours))
    expect wall.canvas.coverage(:player) == swapped.canvas.coverage(:computer)
    expect wall.canvas.coverage(:computer) == swapped.canvas.coverage(:player)
  }
}
