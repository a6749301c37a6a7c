// How tips grow, meet and die.
import ../reading { mark_at }
import ../session { after }

test "a stem dies between two frozen corners, and help says why" {
  var duel = after(2518, "1s 2s")
  expect mark_at(duel.look(), "g1") == "S↘"

  played = duel.answer("1n")
  expect played.contains("\nstems   0 ") and mark_at(played, "h2") == "  "
  expect played.contains("Ice: you 5, the computer 14.")

  budded = duel.answer("bud g1 se")
  expect budded.contains("\nstems   0 ") and mark_at(budded, "h2") == "  "
  expect budded.contains("step 5 of 16. Ice: you 10, the computer 28.")
  expect budded.contains("Buds: you 1,")

  rules = duel.answer("help").replace("\n", " ")
  expect rules.contains("No tip or fork can grow diagonally between two frozen squares")
  expect rules.contains("two frozen squares that touch at a corner, whoever's they are")
}

test "a paused tip turns and forks" {
  var duel = after(3, "")
  expect duel.answer("1s").starts_with("You play pause on stems.")

  reply = duel.answer("2s")
  expect reply.starts_with("You play curl right on stems.")
  expect mark_at(reply, "j1") == "S↘"
  expect mark_at(reply, "j2") == "F→" and mark_at(reply, "k1") == "F↓"
  expect reply.contains("Ice: you 3, the computer 9.")
}

test "a dash reaches beyond a seam that forms in that step" {
  var duel = after(42, "2s 1s 3f 4f 4f 3f 2n")
  expect mark_at(duel.look(), "g14") == "S→" and mark_at(duel.look(), "h16") == "f↖"

  // Both tips have died, so their last squares show strokes.
  reply = duel.answer("4n")
  expect mark_at(reply, "g15") == "><"
  expect mark_at(reply, "g16") == "──" and mark_at(reply, "f14") == `\\`
  expect reply.contains("Ice: you 150, the computer 102.")
}

test "tips that cross diagonally both live" {
  var duel = after(316, "2s 3n 3n 3f 4f 4f 4f", :drowsy)
  expect mark_at(duel.look(), "g14") == "F↗" and mark_at(duel.look(), "g17") == "f↖"

  reply = duel.answer("3n")
  expect mark_at(reply, "e16") == "F↗" and mark_at(reply, "e15") == "f↖"
  expect reply.contains("Ice: you 84, the computer 116.")
}

test "a tip that's overdue when its stretch is replaced grows once more" {
  var duel = after(125, "2s 2s 3n 1n 3n 2n", :drowsy)
  expect mark_at(duel.look(), "g8") == "N→"

  reply = duel.answer("1n")
  expect reply.starts_with("You play dash on needles.")
  expect mark_at(reply, "g9") == "──" and mark_at(reply, "g10") == "──"
  expect mark_at(reply, "g11") == "  " and reply.contains("\nneedles 0 ")
  expect reply.contains("Ice: you 74, the computer 73.")
}
