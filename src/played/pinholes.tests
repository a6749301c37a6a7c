// Pinholes, and the other squares that a fern closes in.
import ../reading {
  mark_at, our_pinhole, our_strokes, squares_marked, their_pinhole, their_strokes,
}
import ../session { after, dense }

test "the pinholes frost over after the last step has grown, and can turn the verdict" {
  var duel = dense()
  reply = duel.answer("bud b11 s")
  expect reply.ends_with("""
    ---+
    Pinholes: you 19, the computer 11.
    Your fern:       192 squares, 38.9% of the wall
    The computer's:  185 squares, 37.5% of the wall
    The first light falls on your fern. You win!
    """)
  expect squares_marked(reply, [our_pinhole]).join(" ")
    == "b3 b5 c6 c12 d5 d7 d10 e6 e8 g8 g10 g13 i13 l5 m6 m14 n3 n5 o8"
  expect squares_marked(reply, [their_pinhole]).join(" ")
    == "a18 c17 d29 g27 h26 k19 l26 m27 n17 o19 p29"
  expect mark_at(reply, "q10") == "│ "
  for square in ["g5", "g6", "g18"] { expect mark_at(reply, square) == "  " }
}

test "the computer's search counts the pinholes once it reaches sunrise" {
  var duel = after(2, "2s 2s 4n 3f 4n 2f 4s 4s 4n 1f 2n 2n", :sharp)
  expect duel.answer("3n").contains("\nThe computer plays curl right on fronds.\n")
  expect duel.answer("2s").contains("step 15 of 16.")
  expect duel.answer("1f").contains("\nThe computer buds at j23 n.\n")

  reply = duel.answer("1s")
  expect mark_at(reply, "q29") == their_pinhole
  expect reply.contains("\nPinholes: you 20, the computer 16.\n")
  expect reply.contains("Your fern:       198 squares")
  expect reply.contains("The computer's:  241 squares")
}

test "a seam and a square of the player's ice stay as they are when the computer closes them in" {
  shown = after(6, "1f 3s 1s 4n 3f 1f 4s 4n 1s 3n 1f 3s 3f, bud p5 sw, 3f 2n", :sharp).look()
  expect shown.contains("SUNRISE")

  theirs = squares_marked(shown, their_strokes)
  for square in "k14 m14 l13 l15 n15 m16".words() { expect theirs.has(square) }
  expect mark_at(shown, "l14") == "><" and mark_at(shown, "m15") == `\ `
}

test "a seam that the player closes in stays a seam" {
  shown = after(0, "3s 3n 1s 1s 3f 3f 1f 2s 1f 1n 1n 2n 3n, bud b7 nw, 1f 1f").look()
  expect mark_at(shown, "c14") == "><"
  expect squares_marked(shown, our_strokes).has("n15")
  expect shown.contains("\nPinholes: you 16, the computer 26.\n")
  expect shown.contains("Your fern:       195 squares")
  expect shown.contains("The computer's:  201 squares") and shown.ends_with("The computer wins.")
}

test "the computer's ice stays its own when the player closes it in" {
  shown =
    after(72, "4s 3s 3f 3s 1f 4s 2s 2f 2n 2s 2s, bud j10 sw, 1f 1f 1s, bud a4 s", :drowsy).look()
  theirs = squares_marked(shown, their_strokes)
  for square in "d13 n16 o17 p18".words() { expect theirs.has(square) }
  expect shown.contains("Your fern:       168 squares")
  expect shown.contains("The computer's:  175 squares") and shown.ends_with("The computer wins.")
}
