// Budding: the player's buds and refusals, and then the computer's buds.
import ../reading { mark_at }
import ../rules { Kind }
import ../session { after, stemless }
import ../wording

test "a bud takes the place of a card, and obeys the stems' rule at once" {
  var duel = stemless()
  before = duel.look()
  expect before.contains("stems   0 dash, left in 2, feather now")

  reply = duel.answer("BUD F9 SE")
  expect reply.starts_with("You bud at f9 se.\nThe computer plays straight on stems.\n")
  expect reply.contains("step 7 of 16. Ice: you 37, the computer 27.")
  expect reply.contains("Buds: you 1, the computer 2.")
  expect mark_at(reply, "h11") == "S↘"
  expect mark_at(reply, "f10") == "F→" and mark_at(reply, "g9") == "F↓"
  expect mark_at(reply, "f9") == mark_at(before, "f9")
  expect duel.night.player_hand().map(wording.card_name).join(" ") == "pause star feather split"
  expect duel.answer("bud") == "You still have a stem."
}

test "a bud that's refused, played or tried, gets the first reason and costs nothing" {
  var duel = stemless()
  for (rest, advice) in [
    ("r1 e", `Name a square and a direction, as in "bud k9 ne".`),
    ("a1 e", "A bud needs your own ice, with no tip on it."),   // bare
    ("h29 w", "A bud needs your own ice, with no tip on it."),  // the computer's
    ("p9 e", "A bud needs your own ice, with no tip on it."),   // a frond
    ("n9 e", "A bud needs your own ice, with no tip on it."),   // bare and warm
    ("o8 s", "The breath is warm there."),
  ] {
    expect duel.answer("bud {rest}") == advice
    expect duel.answer("try bud {rest}") == advice
  }

  expect duel.night == stemless().night
}

test "a side that has a stem can't bud" {
  var duel = after(31, "")
  expect duel.answer(each("bud", "bud j1 e", "try bud j1 e")) == "You still have a stem."
  expect duel.answer("bud j0 e").starts_with("Name a square")
}

test "a third bud is refused, even while the second one's stem lives" {
  var duel = after(19, "1s 2f 2s 1s 4f 1f, bud h4 n")
  best = duel.answer("bud")
  expect duel.answer(best.cut(':').0).contains("\nstems   1 ")
  expect duel.answer(each("bud", "bud h4 n", "try bud h4 n")) == "You have no buds left."
}

test "no card is taken once the breath has swelled over the last tip" {
  var duel = after(825, "3f 4n 1f 3f 1n")
  expect duel.answer("2s").starts_with("You play ")
  expect duel.answer("2s") == `You have no tips. Type "bud".`
}

test "the computer buds when that beats its best plan" {
  var duel = after(259, "2f 1s 3f 1s 3f 4f")
  reply = duel.answer("1s")
  expect reply.starts_with("You play dash on stems.\nThe computer buds at e25 ne.\n")
  expect reply.contains("step 8 of 16. Ice: you 35, the computer 65.")
  expect reply.contains("Buds: you 2, the computer 1.")
  expect mark_at(reply, "d26") == "s↗"
}

test "the computer keeps its buds when a card does as well" {
  var duel = after(33, "1f ".repeat(9))
  tips = duel.night.wall.fern(:computer).tips
  expect Kind.all.filter(kind => tips.any(tip => tip.kind == kind)) == [:frond, :needle]

  reply = duel.answer("1f")
  expect reply.contains("\nThe computer plays pause on fronds.\n")
  expect reply.contains("Buds: you 2, the computer 2.")
}

test "both sides can bud in one step" {
  var duel = after(38, "3f 4s 1f 2f 4f 1s 1f 4s 1f")
  reply = duel.answer("bud a2 s")
  expect reply.starts_with("You bud at a2 s.\nThe computer buds at k20 w.\n")
  expect reply.contains("step 11 of 16. Ice: you 50, the computer 102.")
  expect reply.contains("Buds: you 1, the computer 1.")
}

test "a computer with no tips buds, even in the last step" {
  var duel = after(788, "4s 3s 2n 2n 2f 2f 2f 1s 1f 1n, bud m8 ne, 4n 2n 4n")
  expect duel.answer("3f").contains("step 16 of 16.")
  expect not duel.night.wall.is_alive(:computer)

  reply = duel.answer("bud c4 e")
  expect reply.contains("\nThe computer buds at f22 w.\n")
  expect reply.contains("Your fern:       99 squares")
  expect reply.contains("The computer's:  211 squares")
}
