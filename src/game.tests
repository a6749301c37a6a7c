import ./deck { PrivateCardPlay }
import ./nights { Whim }
import ./rules { steps_per_night }

test "a seed deals the same night again, and starts it level" (seed: Int) {
  night = Game(seed, :awake)
  expect night == Game(seed, :awake)
  expect night.wall.leader() is none
}

test "a stem that's left alone lives until it's near the other fern" (seed: Int) {
  var tent = Game(seed, :awake).wall
  tent.grow_for(11)
  expect tent.fern(:player).tips.any(tip => tip.kind is :stem)
}

// The player buds if they have a whim and a square for it, and otherwise plays the card.
data PrivateIntent { private_play: PrivateCardPlay, whim: Whim? }

fn PrivateIntent.on(self, tent: Wall) -> PrivateMove {
  bud = @whim?.bud_among(budding.sites(tent, :player)) else return :card(@private_play)
  :bud(bud)
}

test "the computer makes the same move of its own, whatever the player holds and does" (
  seed: Int,
  intents: [(PrivateIntent, PrivateIntent); steps_per_night],
) {
  var night = Game(seed, :drowsy), rng = random.new(seed)
  for (intent, other_intent) in intents {
    var other = Game { ..night, player_deck: Deck(edit rng) }
    (ours, theirs) = (night.player_hand(), night.computer_deck.hand)
    before = copy night.wall.fern(:computer)
    private_move = intent.on(night.wall)
    round = night.play(private_move)

    expect round.player == match private_move {
      :card(private_play) =>
        Move.card(CardPlay { card: ours[private_play.slot], kind: private_play.kind })
      :bud(bud) => Move.bud(bud)
    }

    expect round.computer == other.play(other_intent.on(other.wall)).computer
    expect (round.computer is none) == (before.tips.size == 0 and before.buds == 0)
    match round.computer {
      some(:card(play)) => expect theirs.has(play.card) and before.tips.size > 0
      some(:bud(_)) => expect night.wall.fern(:computer).buds == before.buds - 1
      none => {}
    }
  }
}

test "the moves that are announced are enough to replay a night" (
  seed: Int,
  intents: [PrivateIntent?; steps_per_night],
) {
  var night = Game(seed, :drowsy), replay = Game(seed, :drowsy).wall
  for intent in intents {
    round = night.play(intent.map(one => one.on(replay)))
    if round.computer is some(move) { replay.perform(:computer, move) }
    if round.player is some(move) { replay.perform(:player, move) }
    replay.grow()
    expect night.wall == replay
  }
}

test "the computer plays what a search at the night's level finds" {
  level = each(Level.all)
  var night = Game(7, level)
  while not night.wall.is_sunrise() and night.wall.is_alive(:computer) {
    hand = night.computer_deck.hand
    best = computer.choose(night.wall, :computer, hand, level)
    expect night.play(none).computer == best.map(one => one.revealed(hand))
  }
}

test "the computer plays on without a stem, and without a rival, while it has tips or buds" {
  var stemless_rounds = 0, lone_rounds = 0
  for seed in 0..20 {
    var night = Game(seed, :drowsy)
    while not night.wall.is_sunrise() {
      tips = night.wall.fern(:computer).tips
      buds = night.wall.fern(:computer).buds
      is_alone = night.wall.fern(:player).tips.is_empty()
      has_played = night.play(:card(PrivateCardPlay { slot: 0, kind: :stem })).computer is not none
      expect has_played == (tips.size > 0 or buds > 0)

      if has_played and tips.all(tip => tip.kind is not :stem) { stemless_rounds += 1 }
      if has_played and is_alone { lone_rounds += 1 }
    }
  }

  expect stemless_rounds > 0 and lone_rounds > 0
}
