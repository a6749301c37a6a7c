test "the player is asked for a card only while their fern lives" {
  var early_endings = 0
  for seed in 0..20 {
    var duel = Session(Game(seed, :drowsy))
    while not duel.is_over() {
      expect duel.night.wall.is_alive(:player)
      reply = duel.answer("1 stems")
      expect reply.contains("SUNRISE") == duel.is_over()
      if reply.contains("Your last tip has died") { early_endings += 1 }
    }
  }

  expect early_endings > 0
}

test "a turn shows both plays, both ferns' rules and the player's hand" {
  var duel = Session(Game(7, :awake))
  expect duel.look().contains("\n  1  plume       fork at 45°")
  reply = duel.answer("1 s")
  expect reply.starts_with("You play plume on stems.\nThe computer plays split on stems.\n")
  expect reply.contains("\nstems   1 creep, plume in 1                 3 creep, split in 4\n")
  expect reply.contains("\n  1  split ")
}

test "trying a card looks ahead and plays nothing" {
  var duel = Session(Game(7, :awake))
  reply = duel.answer("try 1 s")
  expect reply.contains("If you played plume on stems, and no other rule changed, then at 00:00:")

  // A root, 4 squares of stem, two fronds of 4 and two of 2, and 2 needles on each frond.
  expect reply.contains("Ice: you 25, the computer 15.")
  expect duel.night == Game(7, :awake)
}
