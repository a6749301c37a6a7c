// How a night ends: with one side out, or level.
import ../reading { our_pinhole, squares_marked, their_pinhole }
import ../session { after }

test "a player with no tips must bud, and the night runs on once the buds are gone" {
  var duel = after(19, "1s 2f 2s 1s 4f 1f")
  expect duel.answer("1s") == `You have no tips. Type "bud".`
  expect duel.answer("try 1s") == `You have no tips. Type "bud".`
  expect duel.look().contains("step 7 of 16.")

  first = duel.answer("bud h4 n")
  expect first.contains("step 8 of 16. Ice: you 20, the computer 63.")
  expect first.contains("Buds: you 1,")

  second = duel.answer("bud h4 n")
  expect second.contains("Your last tip has died, and the night goes on without you.")
  expect second.contains("\nPinholes: you 0, the computer 8.\n")
  expect second.contains("Your fern:       20 squares")
  expect second.contains("The computer's:  221 squares")
  expect squares_marked(second, [our_pinhole]) == []
  expect squares_marked(second, [their_pinhole]).join(" ") == "b9 d9 f17 g11 i11 i21 q12 q14"
}

test "the player plays on once the computer is out" {
  var duel = after(257, "2s 2s 2f 2f 3n 1n 1n 4n 4n, bud j1 n, 3f 1n 3n", :drowsy)
  expect duel.look().contains("step 14 of 16.") and duel.night.wall.is_out(:computer)

  for line in ["bud n5 w", "1n", "1n"] {
    reply = duel.answer(line)
    announced = reply.cut_text("\n\n").0.lines()
    expect announced.size == 1 and announced[0].starts_with("You ")
  }

  shown = duel.look()
  expect shown.contains("\nPinholes: you 21, the computer 14.\n")
  expect shown.contains("Your fern:       263 squares")
  expect shown.contains("The computer's:  148 squares") and shown.ends_with("You win!")
}

test "a night that ends level is a draw" {
  script = "1s 2f 2n 2n 2s 2f 2s 4f 3s 1f, bud m5 e, 2f 1f, bud a3 sw, 1s 1s"
  expect after(51, script, :drowsy).look().ends_with("""
    Pinholes: you 18, the computer 20.
    Your fern:       175 squares, 35.5% of the wall
    The computer's:  175 squares, 35.5% of the wall
    The first light falls on both alike. It's a draw.
    """)
}
