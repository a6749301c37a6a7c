import random
import ./breath { Breath }
import ./deck { Deck }
import ./grid { Point }
import ./rules { Edit }

test "it finds an edit that only pays in the third step" {
  // There are no fronds until the second step, and they first obey their rule in the third.
  var tent = Wall(8, Breath { center: Point { x: 12, y: 3 } })
  hand: Hand = [:turn(:straight), :turn(:straight), :grow(:dash), :turn(:straight)]
  tent.apply(:computer, Edit { card: :grow(:dash), kind: :stem })
  expect choose(tent, :computer, hand, :drowsy) == Move { slot: 2, kind: :frond }
}

test "it saves a stem that's growing toward breath" {
  level = each(Level.all)
  var tent = Wall(8, Breath { center: Point { x: 5, y: 8 } })
  var left_alone = copy tent
  left_alone.grow_for(3)
  expect not left_alone.fern(:computer).tips.any(tip => tip.kind is :stem)

  hand: Hand = [:turn(:straight), :grow(:stretch), :turn(:curl_left), :turn(:straight)]
  for _ in 0..3 {
    move = choose(tent, :computer, hand, level)
    tent.apply(:computer, Edit { card: hand[move.slot], kind: move.kind })
    tent.grow()
  }

  expect tent.fern(:computer).tips.any(tip => tip.kind is :stem)
}

// A slow, plain search to compare with. It takes its numbers from README.md and not from `Level`,
// lists whole plans first, and plays each one from the start.
table foresight(level: Level) -> (Int, Int) {
  :drowsy => (1, 3)
  :awake  => (2, 4)
  :sharp  => (3, 7)
}

fn plans(cards: Int) -> List<List<Move>> {
  if cards == 0 { return [[]] }
  var all = List<List<Move>>()
  for plan in plans(cards - 1) {
    for slot in 0..4 {
      if plan.any(move => move.slot == slot) { continue }
      for kind in Kind.all { all.push(plan + [Move { slot, kind }]) }
    }
  }

  all
}

fn worth(tent: Wall, side: Side) -> Int {
  tips = tent.fern(side).tips
  per_step = 3 * tips.count(tip => tip.kind is :stem) + tips.count(tip => tip.kind is :frond)
  4 * tent.canvas.coverage(side) + per_step * (16 - tent.step)
}

fn lead_after(start: Wall, hand: Hand, plan: [Move], steps: Int) -> Int {
  var tent = copy start
  for step in 0..min(steps, 16 - start.step) {
    if plan.get(step) is some(move) {
      tent.apply(:computer, Edit { card: hand[move.slot], kind: move.kind })
    }

    tent.grow()
  }

  worth(tent, :computer) - worth(tent, :player)
}

fn plain_choice(tent: Wall, hand: Hand, level: Level) -> Move? {
  (cards, steps) = foresight(level)
  plans(cards).max_by(plan => lead_after(tent, hand, plan, steps)).map(plan => plan[0])
}

// The seeds are fixed, so that a quick run tries them all. The player is good enough to stay alive
// until the ferns meet, since only then can the computer's card affect the other fern.
test "each level starts the plan that puts it furthest ahead of the other fern" {
  set_time_limit(120s)
  (level, seed) = (each(Level.all), each(0..8))
  var rng = random.new(seed), tent = Wall(7, Breath { center: Point { x: 9, y: 11 } })
  var ours = Deck(edit rng), theirs = Deck(edit rng)
  while not tent.is_sunrise() {
    our_move = choose(tent, :player, ours.hand, :awake)
    their_move = choose(tent, :computer, theirs.hand, level)
    expect their_move == plain_choice(tent, theirs.hand, level)

    tent.apply(:player, Edit { card: ours.play(our_move.slot), kind: our_move.kind })
    tent.apply(:computer, Edit { card: theirs.play(their_move.slot), kind: their_move.kind })
    tent.grow()
  }
}

// Plays a night against a player of the given level, or one that plays at random.
fn winner(seed: Int, player: Level?, computer: Level) -> Side? {
  var rng = random.new(seed), tent = Wall(7, Breath { center: Point { x: 9, y: 11 } })
  var ours = Deck(edit rng), theirs = Deck(edit rng)
  while not tent.is_sunrise() {
    our_move = match player {
      some(level) => choose(tent, :player, ours.hand, level)
      none => Move { slot: rng.below(hand_size), kind: Kind.all[rng.below(3)] }
    }

    their_move = choose(tent, :computer, theirs.hand, computer)
    tent.apply(:player, Edit { card: ours.play(our_move.slot), kind: our_move.kind })
    tent.apply(:computer, Edit { card: theirs.play(their_move.slot), kind: their_move.kind })
    tent.grow()
  }

  tent.leader()
}

fn computer_wins(nights: Size, player: Level?, computer: Level) -> Int {
  List.filled_by(nights, seed => winner(seed, player, computer)).count(side => side == :computer)
}

test "each level usually beats the one below it" {
  set_time_limit(120s)
  expect computer_wins(20, none, :drowsy) >= 18
  expect computer_wins(60, :drowsy, :awake) > 30
  expect computer_wins(60, :awake, :sharp) > 30
}
