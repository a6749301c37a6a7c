# Notes

## Open questions
- Does a card edit both ferns, or only its player's? Here it edits only its player's fern.
- Does a card name the kind of tip? Here the player names it, so that any card can be of use.
- Can a contested square be won later? Here it freezes into a seam, which nobody ever owns.
- Should a dash stop at its first square if it meets another tip there? Here it touches both squares
  at the same moment. If another tip touches either, it dies, but the other square still freezes, even
  beyond a seam. To see it, play `2s 1s 1f 1f 1n 4f 2f 1f`, one to a line, on seed 42.
- Should tips that cross diagonally in the same step die? Here they share no square, so both live, and
  the ferns pass through each other (seed 676, `2s 2s 1s 1s 2s 1s 1s 3s`).
- Should a tip that's past its time die as soon as its stretch is replaced? Here it obeys the new card
  and grows once more (seed 908, `3s 4f 1n 3n 1n 3n`).

## Rules that must always hold
1. Ice once formed never changes owner.
2. A square that both ferns reach in the same step goes to neither.
3. All tips grow at the same moment, so no tip and neither side gains by going first.
4. Every living tip of the kind that I edit obeys my card at once, and no other rule changes.
5. Tips die where they meet ice or warm breath, and no ice forms in the warmth.
6. The computer plays a card from its own hand, and never sees mine.
7. Sunrise shows each side's true coverage, and the side with more ice wins.
8. The computer looks as far ahead as its level says, and plans only with the cards that it holds.

## Other rules
- The wall is 29 squares by 17, and its roots and breath look the same upside down.
- Both sides choose before either card takes effect. There's no passing.
- Each side has its own shuffled copy of one 22-card deck, and draws into the place that it played.
- Both ferns' rules, and each card once it's played, are public.
- A kind has one growth, one turn and one fork. A card replaces one, and restarts its rhythm.
- A tip turns first, and then grows and forks from the square that it stood on.
- Stems fork into fronds, fronds into needles, and needles into one square of ice with no tip. A split
  forks a tip's own kind.
- A fork begins as one square, and follows its own kind's rule from the next step.
- A frond grows for 7 steps and a needle for 3, or twice that while stretched.
- A paused tip doesn't age, but it still turns and forks.
- A tip dies at the edge and at its own fern's ice too, and can't slip between two frozen squares that
  touch at a corner.
- Tips of one fern that reach the same square all die, and the square is that fern's.
- The two patches of breath stay in place, and swell and shrink every 4 steps. They do so as a step
  ends, kill at once any tip that they swell over, and melt no ice.
- The computer judges a plan by its lead over the other fern, whose rules it takes to stay the same.
- A side with no living tips plays no more cards. If it's the player, the night runs on to sunrise.
- If the player's rule is too long for its column in the table, the computer's goes on the next line.
- Equal coverage is a draw.
- A mistyped line costs no step. Quitting, or the end of the input, exits with 0 and no result.
