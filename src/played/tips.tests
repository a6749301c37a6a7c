// How tips grow, meet and die.
import ../reading { mark_at }
import ../session { after }

test "a stem dies between two frozen corners, and help says why" {
  var duel = after(2518, "1s 2s")
  expect mark_at(duel.look(), "g1") == "S↘"

  played = duel.answer("1n")
  expect played.contains("\nstems   0 ") and mark_at(played, "h2") == "  "
  expect played.contains("Ice: you 5, the computer 14.")

  budded = duel.answer("bud g1 se")
  expect budded.contains("\nstems   0 ") and mark_at(budded, "h2") == "  "
  expect budded.contains("step 5 of 16. Ice: you 10, the computer 28.")
  expect budded.contains("Buds: you 1,")

  rules = duel.answer("help").replace("\n", " ")
  expect rules.contains("No tip or fork can grow diagonally between two frozen squares")
  expect rules.contains("two frozen squares that touch at a corner, whoever's they are")
}
