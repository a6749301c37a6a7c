// Trying a card or a bud without playing it.
import ../deck { PrivateCardPlay }
import ../game { Game }
import ../reading { mark_at, our_pinhole, squares_marked, their_pinhole }
import ../rules { CardPlay }
import ../session { Session, after, drawing, ice, stemless, typed }
import ../wording

test "trying a card looks ahead and plays nothing" {
  var duel = after(7, "")
  reply = duel.answer("try 1 s")
  expect reply.contains("If you played plume on stems, and no other rule changed, then at 00:00:")

  // A root, 4 squares of stem, two fronds of 4 and two of 2, and 2 needles on each frond.
  expect reply.contains("Ice: you 25, the computer 15.")
  expect duel.night == Game(7, :awake)
}

test "trying a bud looks four steps ahead and spends nothing" {
  var duel = stemless()
  reply = duel.answer("try bud f9 se")
  expect reply.contains("If you budded at f9 se, and no rule changed, then at 02:30:")
  expect reply.ends_with("Ice: you 62, the computer 61. You haven't played yet.")
  expect mark_at(reply, "g10") == `\ `
  expect duel.look().contains("step 6 of 16. Ice: you 29, the computer 27.")
  expect duel.night == stemless().night
}

test "a try shows the wall four steps after that card, or at sunrise" (
  seed: Int,
  turns: [(PrivateCardPlay, PrivateCardPlay); 16],
) {
  var night = Game(seed, :drowsy)
  for (tried, played) in turns {
    var future = copy night.wall
    future.apply(:player, CardPlay { card: night.player_hand()[tried.slot], kind: tried.kind })
    for _ in 0..min(4, 16 - night.wall.step) { future.grow() }

    var duel = Session(night)
    reply = duel.answer("try {typed(tried)}")
    if night.wall.is_alive(:player) {
      expect reply.cut_text(" then at ").1
        == "{wording.clock(future.step)}:\n{drawing(future)}\n{ice(future)} You haven't played yet."
    } else {
      expect reply == `You have no tips. Type "bud".`
    }

    _ = night.play(:card(played))
  }
}

test "a try draws and counts the pinholes just when it reaches sunrise" {
  var duel = after(199, "1s 1n 1s 1s 1s 1n 1n 1s 1n 1f 4f")
  early = duel.answer("try bud n7 e")
  expect early.contains("then at 05:30:") and early.contains("Ice: you 146, the computer 168.")
  expect not early.contains("*")
  expect duel.answer("bud n7 e").contains("step 13 of 16. Ice: you 120, the computer 158.")

  late = duel.answer("try 1n")
  expect late.contains("then at 06:00:\n  +1---3---") and late.contains("\nq :")
  expect late.contains("Ice: you 174, the computer 183.") and not late.contains("Pinholes")
  expect (squares_marked(late, [our_pinhole]).size, squares_marked(late, [their_pinhole]).size)
    == (17, 10)
}
