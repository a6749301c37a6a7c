import ./deck { Move }
import ./rules { steps_per_night }

test "a seed deals the same night again, and starts it level" (seed: Int) {
  night = Game(seed, :awake)
  expect night == Game(seed, :awake)
  expect night.wall.leader() is none
}

test "a stem that's left alone lives until it's near the other fern" (seed: Int) {
  var tent = Game(seed, :awake).wall
  tent.grow_for(11)
  expect tent.fern(:player).tips.any(tip => tip.kind is :stem)
}

test "the computer plays the same card of its own, whatever the player holds and plays" (
  seed: Int,
  moves: [(Move, Move); steps_per_night],
) {
  var night = Game(seed, :drowsy), rng = random.new(seed)
  for (move, other_move) in moves {
    var other = Game { ..night, player_deck: Deck(edit rng) }
    (ours, theirs) = (night.player_hand(), night.computer_deck.hand)
    was_alive = night.wall.is_alive(:computer)
    round = night.play(:card(move))

    expect round.player == :card(Edit { card: ours[move.slot], kind: move.kind })
    expect round.computer == other.play(:card(other_move)).computer
    expect (round.computer is some(:card(change)) and theirs.has(change.card)) == was_alive
  }
}

test "the cards that are announced are enough to replay a night" (
  seed: Int,
  moves: [Move?; steps_per_night],
) {
  var night = Game(seed, :drowsy), replay = Game(seed, :drowsy).wall
  for move in moves {
    round = night.play(move.map(one => Choice.card(one)))
    if round.computer is some(action) { replay.perform(:computer, action) }
    if round.player is some(action) { replay.perform(:player, action) }
    replay.grow()
    expect night.wall == replay
  }
}

test "the computer plays what a search at the night's level finds" {
  level = each(Level.all)
  var night = Game(7, level)
  while not night.wall.is_sunrise() and night.wall.is_alive(:computer) {
    hand = night.computer_deck.hand
    best = computer.choose(night.wall, :computer, hand, level)
    expect night.play(none).computer == :card(Edit { card: hand[best.slot], kind: best.kind })
  }
}

test "the computer plays on without a stem, and without a rival, until its last tip dies" {
  var stemless_rounds = 0, lone_rounds = 0
  for seed in 0..20 {
    var night = Game(seed, :drowsy)
    while not night.wall.is_sunrise() {
      tips = night.wall.fern(:computer).tips
      is_alone = night.wall.fern(:player).tips.is_empty()
      has_played = night.play(:card(Move { slot: 0, kind: :stem })).computer is not none
      expect has_played == (tips.size > 0)

      if has_played and tips.all(tip => tip.kind is not :stem) { stemless_rounds += 1 }
      if has_played and is_alone { lone_rounds += 1 }
    }
  }

  expect stemless_rounds > 0 and lone_rounds > 0
}
