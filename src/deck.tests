test "a deck lasts all night, and deals no card more often than it has it" (
  seed: u32,
  slots: [Slot; rules.steps_per_night],
) {
  var rng = random.new(seed)
  var deck = Deck(edit rng), played = List<Card>()
  for slot in slots {
    before = deck.hand
    played.push(deck.play(slot))
    expect played.last() == before[slot]
    for other in 0..hand_size { expect other == slot or deck.hand[other] == before[other] }
  }

  cards = played + deck.hand + deck.pile
  for (card, copies) in contents { expect cards.count(one => one == card) == copies }
}

test "a deck has 22 cards, and each is shuffled anew" {
  var rng = random.new(7)
  (first, second) = (Deck(edit rng), Deck(edit rng))
  expect first.hand.size + first.pile.size == 22
  expect first.hand != second.hand and first.pile != second.pile
}
