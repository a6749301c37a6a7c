// The list that `bud` alone prints.
import ../breath { Breath }
import ../canvas { Side }
import ../grid { Point }
import ../outlook
import ../reading { mark_at }
import ../rules { CardPlay }
import ../screen
import ../session { Session, after, dense, stemless }
import ../wall { Wall }

// The list that a patient player would make, by trying every bud and reading the counts.
fn listed_by_hand(edit duel: Session) -> List<Text> {
  var tried = List<(Text, Int, Text)>()
  for row in "abcdefghijklmnopq".chars {
    for column in 1..=29 {
      for direction in "n ne e se s sw w nw".words() {
        bud = "bud {row}{column} {direction}"
        reply = duel.answer("try {bud}")
        counts = (reply.cut_text("Ice: ").1 else continue).cut('.').0
        numbers = counts.words().filter_map(word => word.trim_suffix(",").to_int())
        tried.push(("{row}{column}", numbers[0] - numbers[1], "{bud}: {counts}"))
      }
    }
  }

  var lines = List<Text>()
  while lines.size < 5 {
    (square, _, line) = tried.max_by(one => one.1) else break
    lines.push(line)
    tried = tried.filter(one => one.0 != square)
  }

  lines
}

test "bud alone lists the best five squares, and changes nothing" {
  var duel = stemless()
  expect duel.answer("bud") == """
    bud f9 se: you 62, the computer 61
    bud e9 e: you 59, the computer 61
    bud g8 se: you 59, the computer 61
    bud d9 e: you 56, the computer 61
    bud h7 se: you 55, the computer 61
    """
  expect duel.night == stemless().night
}

test "the list agrees with trying every bud" {
  // The last night is so near sunrise that most of its best buds are ties.
  (seed, script) = each(
    (19, "1s 2f 2s 1s 4f"),
    (31, "4s 3s 3s 2f 2s 1n 1n"),
    (788, "4s 3s 2n 2n 2f 2f 2f 1s 1f 1n, bud m8 ne, 4n 2n 4n 3f"),
  )
  var duel = after(seed, script)
  expected = listed_by_hand(edit duel)
  expect duel.answer("bud") == expected.join("\n")
}

test "far from sunrise the list of buds counts no pinholes, and has the greatest lead first" {
  var duel = after(7, "1s 2n 1n 1f 3f")
  expect duel.answer("bud") == """
    bud j6 e: you 98, the computer 133
    bud n7 e: you 94, the computer 133
    bud f7 e: you 91, the computer 132
    bud g4 nw: you 92, the computer 133
    bud f4 nw: you 91, the computer 133
    """
}

test "in the last turn the pinholes are still bare, but the list of buds counts them" {
  var duel = dense()
  shown = duel.look()
  expect shown.contains("step 16 of 16. Ice: you 161, the computer 174.")
  expect mark_at(shown, "b3") == "  " and mark_at(shown, "q10") == "  "
  expect duel.answer("bud") == """
    bud b11 s: you 192, the computer 185
    bud b12 sw: you 192, the computer 185
    bud e10 ne: you 192, the computer 185
    bud e11 n: you 192, the computer 185
    bud o5 se: you 192, the computer 185
    """
}

test "the list of buds is short if few squares are allowed" {
  // Both stems run off the wall at once, and leave only their roots.
  var tent = Wall(0, Breath { center: Point { x: 14, y: 8 } })
  for side in Side.all {
    tent.apply(side, CardPlay { card: :turn(:curl_left), kind: :stem })
  }

  tent.grow_for(15)

  // With one step left and a turn due, the first direction that leads onto the wall is se.
  expect screen.bud_list(outlook.best_buds(tent)) == "bud a1 se: you 2, the computer 1"
}
