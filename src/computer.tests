import random
import ./breath { Breath }
import ./budding { Bud }
import ./deck { Deck }
import ./grid { Heading, Point }
import ./rules { CardPlay }

test "it finds an edit that only pays in the third step" {
  // There are no fronds until the second step, and they first obey their rule in the third.
  var tent = Wall(8, Breath { center: Point { x: 12, y: 3 } })
  hand: Hand = [:turn(:straight), :turn(:straight), :grow(:dash), :turn(:straight)]
  tent.apply(:computer, CardPlay { card: :grow(:dash), kind: :stem })
  expect choose(tent, :computer, hand, :drowsy) == :card(PrivateCardPlay { slot: 2, kind: :frond })
}

test "it saves a stem that's growing toward breath" {
  level = each(Level.all)
  var tent = Wall(8, Breath { center: Point { x: 5, y: 8 } })
  var left_alone = copy tent
  left_alone.grow_for(3)
  expect not left_alone.fern(:computer).tips.any(tip => tip.kind is :stem)

  hand: Hand = [:turn(:straight), :grow(:stretch), :turn(:curl_left), :turn(:straight)]
  for _ in 0..3 {
    some(:card(private_play)) = choose(tent, :computer, hand, level) else panic("the stem has died")
    tent.apply(:computer, CardPlay { card: hand[private_play.slot], kind: private_play.kind })
    tent.grow()
  }

  expect tent.fern(:computer).tips.any(tip => tip.kind is :stem)
}

test "with no tips it buds, and with no buds either it passes" {
  level = each(Level.all)
  hand: Hand = [:grow(:dash); 4]

  // Its root is in a corner, and each of its stems runs off the wall at once.
  var tent = Wall(0, Breath { center: Point { x: 14, y: 8 } })
  tent.apply(:computer, CardPlay { card: :turn(:curl_left), kind: :stem })
  tent.grow()
  for _ in 0..2 {
    expect choose(tent, :computer, hand, level) is some(:bud(_))
    tent.wake(:computer, Bud { at: Point { x: 28, y: 16 }, heading: :south_east })
    tent.grow()
  }

  expect choose(tent, :computer, hand, level) is none
}

// A slow, plain search to compare with. It takes its numbers from README.md and not from `Level`,
// lists whole plans first, and plays each one from the start.
table foresight(level: Level) -> (Int, Int) {
  :drowsy => (1, 3)
  :awake  => (2, 4)
  :sharp  => (3, 7)
}

fn plans(cards: Int) -> List<List<PrivateCardPlay>> {
  if cards == 0 { return [[]] }
  var all = List<List<PrivateCardPlay>>()
  for plan in plans(cards - 1) {
    for slot in 0..4 {
      if plan.any(private_play => private_play.slot == slot) { continue }
      for kind in Kind.all { all.push(plan + [PrivateCardPlay { slot, kind }]) }
    }
  }

  all
}

fn worth(tent: Wall, side: Side) -> Int {
  tips = tent.fern(side).tips
  per_step = 3 * tips.count(tip => tip.kind is :stem) + tips.count(tip => tip.kind is :frond)
  4 * tent.canvas.coverage(side) + per_step * (16 - tent.step)
}

fn lead_after(start: Wall, hand: Hand, plan: [PrivateCardPlay], steps: Int) -> Int {
  var tent = copy start
  for step in 0..min(steps, 16 - start.step) {
    if plan.get(step) is some(private_play) {
      tent.apply(:computer, CardPlay { card: hand[private_play.slot], kind: private_play.kind })
    }

    tent.grow()
  }

  worth(tent, :computer) - worth(tent, :player)
}

// The first of the best buds, and its score.
fn plain_bud(start: Wall, steps: Int) -> (Bud, Int)? {
  var best: (Bud, Int)? = none
  for n in 0..17 * 29 * 8 {
    bud = Bud { at: Point { x: n / 8 % 29, y: n / 8 / 29 }, heading: Heading.all[n % 8] }
    if budding.refusal_at(start, :computer, bud.at) is not none { continue }

    var tent = copy start
    tent.wake(:computer, bud)
    for _ in 0..min(steps, 16 - start.step) { tent.grow() }
    lead = worth(tent, :computer) - worth(tent, :player)
    if not (best is some((_, most)) and most >= lead) { best = (bud, lead) }
  }

  best
}

fn plain_choice(tent: Wall, hand: Hand, level: Level) -> PrivateMove? {
  (cards, steps) = foresight(level)
  best_bud = plain_bud(tent, steps)
  if tent.fern(:computer).tips.is_empty() { return :bud((try best_bud).0) }

  all = plans(cards)
  plan = try all.max_by(one => lead_after(tent, hand, one, steps))
  if best_bud is some((bud, lead)) and lead > lead_after(tent, hand, plan, steps) {
    :bud(bud)
  } else {
    :card(plan[0])
  }
}

fn make_move(edit tent: Wall, side: Side, edit cards: Deck, private_move: PrivateMove?) {
  match private_move {
    some(:card(private_play)) =>
      tent.apply(side, CardPlay { card: cards.play(private_play.slot), kind: private_play.kind })
    some(:bud(bud)) => tent.wake(side, bud)
    none => {}
  }
}

// The seeds are fixed, so that a quick run tries them all. The player is good enough to stay alive
// until the ferns meet, since only then can the computer's card affect the other fern.
test "each level takes the plan or the bud that puts it furthest ahead of the other fern" {
  set_time_limit(120s)
  (level, seed) = (each(Level.all), each(0..8))
  var rng = random.new(seed), tent = Wall(7, Breath { center: Point { x: 9, y: 11 } })
  var our_deck = Deck(edit rng), their_deck = Deck(edit rng)
  while not tent.is_sunrise() {
    ours = choose(tent, :player, our_deck.hand, :awake)
    theirs = choose(tent, :computer, their_deck.hand, level)
    expect theirs == plain_choice(tent, their_deck.hand, level)

    make_move(edit tent, :player, edit our_deck, ours)
    make_move(edit tent, :computer, edit their_deck, theirs)
    tent.grow()
  }
}

// Plays a night against a player of the given level, or one that plays at random.
fn winner(seed: Int, player: Level?, computer: Level) -> Side? {
  var rng = random.new(seed), tent = Wall(7, Breath { center: Point { x: 9, y: 11 } })
  var our_deck = Deck(edit rng), their_deck = Deck(edit rng)
  while not tent.is_sunrise() {
    ours: PrivateMove? = match player {
      some(level) => choose(tent, :player, our_deck.hand, level)
      none => :card(PrivateCardPlay { slot: rng.below(hand_size), kind: Kind.all[rng.below(3)] })
    }

    theirs = choose(tent, :computer, their_deck.hand, computer)
    make_move(edit tent, :player, edit our_deck, ours)
    make_move(edit tent, :computer, edit their_deck, theirs)
    tent.grow()
  }

  tent.leader()
}

fn computer_wins(nights: Size, player: Level?, computer: Level) -> Int {
  List.filled_by(nights, seed => winner(seed, player, computer)).count(side => side == :computer)
}

test "each level usually beats the one below it" {
  set_time_limit(120s)
  expect computer_wins(20, none, :drowsy) >= 18
  expect computer_wins(60, :drowsy, :awake) > 30
  expect computer_wins(60, :awake, :sharp) > 30
}
