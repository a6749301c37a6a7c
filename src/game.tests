import ./rules { steps_per_night }

test "a seed deals the same night again, and starts it level" (seed: Int) {
  night = Game(seed, :awake)
  expect night == Game(seed, :awake)
  expect night.wall.leader() is none
}

test "a stem that's left alone lives until it's near the other fern" (seed: Int) {
  var tent = Game(seed, :awake).wall
  tent.grow_for(11)
  expect tent.fern(:player).tips.any(tip => tip.kind is :stem)
}

test "the computer plays the same card of its own, whatever the player holds and plays" (
  seed: Int,
  moves: [(Move, Move); steps_per_night],
) {
  var night = Game(seed, :drowsy), rng = random.new(seed)
  for (move, other_move) in moves {
    var other = Game { ..night, player_deck: Deck(edit rng) }
    (ours, theirs) = (night.player_hand(), night.computer_deck.hand)
    was_alive = night.wall.is_alive(:computer)
    round = night.play(move)

    expect round.player == Edit { card: ours[move.slot], kind: move.kind }
    expect round.computer == other.play(other_move).computer
    expect (round.computer is some(change) and theirs.has(change.card)) == was_alive
  }
}

test "the cards that are announced are enough to replay a night" (
  seed: Int,
  moves: [Move?; steps_per_night],
) {
  var night = Game(seed, :drowsy), replay = Game(seed, :drowsy).wall
  for move in moves {
    round = night.play(move)
    if round.computer is some(change) { replay.apply(:computer, change) }
    if round.player is some(change) { replay.apply(:player, change) }
    replay.grow()
    expect night.wall == replay
  }
}

test "the computer plays what a search at the night's level finds" {
  level = each(Level.all)
  var night = Game(7, level)
  while not night.wall.is_sunrise() and night.wall.is_alive(:computer) {
    hand = night.computer_deck.hand
    best = computer.choose(night.wall, :computer, hand, level)
    expect night.play(none).computer == Edit { card: hand[best.slot], kind: best.kind }
  }
}
