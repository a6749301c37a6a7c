# Notes

## Rules that must always hold
1. Ice once formed never changes owner.
2. A square that both ferns reach in the same step goes to neither.
3. All tips grow at the same moment, so no tip and neither side gains by going first.
4. Every living tip of the kind that a side edits obeys its card at once, and no other rule changes.
5. Tips die where they meet ice or warm breath, and no ice forms in the warmth.
6. The computer plans and plays only with the cards in its own hand, and looks as far ahead as its
   level says. It never sees the player's hand, or their move for that step.
7. Sunrise shows each side's true coverage, which agrees with the picture, and the side with more ice
   wins.
8. Neither side buds more than twice a night, while it has a stem, or anywhere but on its own cold
   ice with no tip on it.
9. Waking a bud places no ice, and changes no square, rule or card.
10. Pinholes frost over by the same rule for both ferns, and never before the last step has grown.
11. `help` names everything that can stop a tip.
12. Before sunrise, a square of the player's ice is drawn with `~` if it's warm in the coming step, and
    only then.

## Other rules

### The wall and the cards
- The wall's roots and breath look the same upside down.
- The two patches of breath stay in place, and swell and shrink every 4 steps. They do so as a step
  ends, and melt no ice.
- A move is a card or a bud. Both sides choose before either move takes effect. There's no passing.
- Each side has its own shuffled copy of one 22-card deck.
- Both ferns' rules and buds, and each move once it's made, are public.

### Growth
- A tip turns first, and then grows and forks from the square that it stood on.
- A fork begins as one square, and follows its own kind's rule from the next step.
- A frond grows for 7 steps and a needle for 3, or twice that while stretched.
- A tip that's overdue when its stretch is replaced obeys the new card, and grows once more.
- A paused tip doesn't age, but it still turns and forks.
- A dash touches both of its squares at once. If another tip touches either, it dies, but the other
  square still freezes, even beyond a seam that forms in that step.
- Tips that cross diagonally in the same step share no square, so both live.
- A bud's stem keeps the rhythm of its side's stems.

### Looking ahead
- The `bud` list ranks squares by the player's lead in the counts that `try` would show. Ties go by
  row, then column, then clockwise from north.
- The computer judges a plan by its lead over the other fern, whose rules it takes to stay the same.
  Its plans hold no buds, and it expects none from the player.
- The computer tests each allowed bud, with no move after it, for as many steps as its level looks, and
  judges it as it does a plan. A bud has to score strictly more than its best plan. Ties among buds go
  as in the list.
- A `try` that reaches sunrise draws and counts both sides' pinholes, but has no `Pinholes` line.

### Typing
- `bud`, the square and the direction are three separate words, in either case.
- A line that's mistyped or refused costs nothing.
- A bud's refusal is the first of these that applies: no such square or direction, no buds left, a
  living stem, not the player's ice or a tip on it, warm in the coming step. `try bud` gets the same
  ones, and `bud` alone the second and third.
- Quitting, or the end of the input, exits with 0 and no result.

### The screen
- Each picture letters its rows and numbers every second column, except for the night's last.
- A turn's prompt offers only the kinds of move that the player may make.
- In color, each side's pinholes are in its color. The player's warm ice has its stroke in the player's
  color, and its `~` in the breath's.
- The opening, each turn and `help` fit 80 by 37, with the line that the player types on. The last
  reply may be longer, if the night runs on without the player.
- If the player's rule is too long for its column in the table, the computer's goes on the next line.
- Sunrise prints its `Pinholes` line between the picture and the coverage, even if there are none.
