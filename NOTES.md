# Notes

## Open questions
None.

## Rules that must always hold
1. Ice once formed never changes owner.
2. A square that both ferns reach in the same step goes to neither.
3. All tips grow at the same moment, so no tip and neither side gains by going first.
4. Every living tip of the kind that I edit obeys my card at once, and no other rule changes.
5. Tips die where they meet ice or warm breath, and no ice forms in the warmth.
6. The computer's cards come from its own hand. It never sees my hand, or my move for that step.
7. Sunrise shows each side's true coverage, and the side with more ice wins.
8. The computer looks as far ahead as its level says, and plans only with the cards that it holds.
9. Neither side buds more than twice a night, while it has a stem, or anywhere but on its own cold
   ice with no tip on it.
10. Waking a bud places no ice, and changes no square, rule or card.
11. No pinhole frosts over before the last step has grown.
12. The rule for pinholes is the same for both ferns.
13. The counts and the verdict at sunrise agree with the picture.
14. `help` names everything that can stop a tip.
15. Before sunrise, a square of my ice is drawn with `~` if it's warm in the coming step, and only then.

## Other rules
- The wall is 29 squares by 17, and its roots and breath look the same upside down.
- Both sides choose before either move takes effect. There's no passing.
- A card edits only its player's fern, and the player names the kind of tip.
- Each side has its own shuffled copy of one 22-card deck, and draws into the place that it played.
- Both ferns' rules and buds, and each move once it's made, are public.
- A kind has one growth, one turn and one fork. A card replaces one, and restarts its rhythm.
- A tip turns first, and then grows and forks from the square that it stood on.
- Stems fork into fronds, fronds into needles, and needles into one square of ice with no tip. A split
  forks a tip's own kind.
- A fork begins as one square, and follows its own kind's rule from the next step.
- A frond grows for 7 steps and a needle for 3, or twice that while stretched.
- A tip that's overdue when its stretch is replaced obeys the new card, and grows once more.
- A paused tip doesn't age, but it still turns and forks.
- Tips of one fern that reach the same square all die, and the square is that fern's.
- A contested square freezes into a seam, which nobody ever owns.
- A dash touches both of its squares at once. If another tip touches either, it dies, but the other
  square still freezes, even beyond a seam.
- Tips that cross diagonally in the same step share no square, so both live.
- The two patches of breath stay in place, and swell and shrink every 4 steps. They do so as a step
  ends, kill at once any tip that they swell over, and melt no ice.
- The computer judges a plan by its lead over the other fern, whose rules it takes to stay the same.
- A side with no tips plays no cards, and must bud while it has a bud left. The night runs on to
  sunrise once the player has neither tips nor buds.
- Before sunrise, each picture letters its rows and numbers every second column. Each turn shows both
  sides' buds, and its prompt offers only the kinds of move that the player may make.
- A `try` that reaches sunrise keeps its letters and numbers. Only the night's last picture has none.
- In color, the player's warm ice has its stroke in the player's color, and its `~` in the breath's.
- The opening, each turn and `help` fit 80 by 37, with the line that the player types on. The last
  reply may be longer, if the night runs on without the player.
- If the player's rule is too long for its column in the table, the computer's goes on the next line.
- Equal coverage is a draw.
- A mistyped line costs no step. Quitting, or the end of the input, exits with 0 and no result.

### Buds
- A bud takes the place of that step's card. From that same step it's a stem like any other, and keeps
  the rhythm of its side's stems. It may face ice or the edge, and die there.
- A square where a fern's own tips met is its ice, and can take a bud. A seam can't.
- A square is a row from a to q and a column from 1 to 29. `bud`, the square and the direction are
  three separate words, in either case.
- A refusal costs nothing, and is the first of these that applies: no such square or direction, no
  buds left, a living stem, not the player's ice or a tip on it, warm in the coming step. `try bud`
  gets the same ones, and `bud` alone the second and third.
- `bud` alone lists the five allowed squares with the greatest lead in the counts that `try` would
  show, each with its best direction. Ties go by row, then column, then clockwise from north.
- The computer tests each allowed bud, with no move after it, for as many steps as its level looks, and
  judges it as it does a plan. It buds if the best scores strictly more than its best plan, or if it
  has no tips. Ties among buds go as above. Its plans hold no buds, and it expects none from the player.
- Every reply comes within a second, even at sharp.

### Pinholes
- A pinhole is a bare, cold square with one fern's ice above, below, left and right of it. Diagonals
  don't matter. On an edge it needs only its three neighbors, and in a corner its two. A gap of two
  squares or more isn't one, and nor is a square beside a seam.
- Once the sixteenth step has grown, every pinhole becomes ice of the fern around it, and counts in the
  coverage, the percentages and the verdict. The player's are drawn `* ` and the computer's `**`, each
  in its side's color.
- Between its picture and the coverage, sunrise prints how many each side gained, even if it's none.
- A `try`, the list of buds and the computer's search count both sides' pinholes if they reach sunrise,
  and otherwise none. Such a `try` draws them, but has no `Pinholes` line.
