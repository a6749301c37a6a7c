// The `~` on the player's warm ice.
import ../reading { mark_at, our_warm_strokes, squares_marked }
import ../session { after, stemless }

// Each square that's drawn as a stroke and a `~`, with its mark.
fn warm_ice(shown: Str) -> Text {
  marks = our_warm_strokes + ["║~", "═~", "╬~"]
  marks
    .flat_map(mark => squares_marked(shown, [mark]).map(square => "{square} {mark}"))
    .sorted()
    .join(", ")
}

test "ice that's too warm for a bud is drawn with a ~" {
  var duel = stemless()
  expect duel.answer("bud o8 s") == "The breath is warm there."

  shown = duel.look()
  expect warm_ice(shown) == `o8 \~`
  expect shown.contains(`n :        N↓  \ ~~~~~~                                      : n`)
  expect shown.contains(`o :              \~~~~~                                      : o`)
}

test "an upright stroke is marked when it's warm" {
  shown = after(72, "4s 3s 3f 3s 1f 4s 2s 2f 2n 2s 2s, bud j10 sw, 1f 1f", :drowsy).look()
  expect shown.contains("step 15 of 16.")
  expect mark_at(shown, "m8") == "│~" and mark_at(shown, "n8") == "│~"
}

test "the marks on warm ice come and go with the breath, in a turn and in a try" {
  var duel = stemless()
  swollen = `l8 ─~, n7 \~, o8 \~, p9 \~`
  expect warm_ice(duel.answer("1f")) == swollen
  expect duel.answer("bud l8 n") == "The breath is warm there."

  tried = duel.answer("try bud l7 n")
  expect tried.contains("then at 03:00:") and tried.contains("Ice: you 34, the computer 70.")
  expect warm_ice(tried) == swollen
  expect warm_ice(duel.answer("bud j5 e")) == `o8 \~`

  shrunk = duel.answer("2n")
  expect shrunk.contains("step 9 of 16. Ice: you 36, the computer 50.")
  expect warm_ice(shrunk) == "" and mark_at(shrunk, "l8") == "──"
}

test "the computer's warm ice has no mark" {
  // It's step 11, and the breath has swelled over both ferns.
  shown = after(0, "3s 3n 1s 1s 3f 3f 1f 2s 1f 1n").look()
  expect warm_ice(shown) == `l8 ─~, l9 \~, m10 \~, m7 ┼~, n7 ─~, o7 ┼~, p9 /~`
  expect mark_at(shown, "d23") == "══" and mark_at(shown, "f21") == `\\`
}

test "no picture of sunrise has a ~" {
  var duel = after(0, "3s 3n 1s 1s 3f 3f 1f 2s 1f 1n 1n 2n 3n")
  expect duel.look().contains("step 14 of 16.") and mark_at(duel.look(), "m10") == `\~`

  tried = duel.answer("try 1f")
  expect tried.contains("then at 06:00:") and not tried.contains("~")

  shown = after(0, "3s 3n 1s 1s 3f 3f 1f 2s 1f 1n 1n 2n 3n, bud b7 nw, 1f 1f").look()
  expect shown.contains("SUNRISE") and not shown.contains("~")
}
