# Notes

## Open questions
- Does a card edit both ferns, or only its player's? Here it edits only its player's fern.
- Does a card name the kind of tip? Here the player names it, so that any card can be of use.
- Can a contested square be won later? Here it freezes into a seam, which nobody ever owns.

## Rules that must always hold
1. Ice once formed never changes owner.
2. A square that both ferns reach in the same step goes to neither.
3. All tips grow at the same moment, so no tip and neither side gains by going first.
4. Every living tip of the kind that I edit obeys my card at once, and no other rule changes.
5. Tips die where they meet ice or warm breath, and no ice forms in the warmth.
6. The computer plays a card from its own hand, and never sees mine.
7. Sunrise shows each side's true coverage, and the side with more ice wins.
