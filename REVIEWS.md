# Reviews

## 2027-01-08, at 7ec35a5
**No bug found.**

What I tried, all on the built program:
- 1,000 whole nights (400 drowsy, 500 awake and 100 sharp), with random and careful players, against a
  throwaway model of the growth, the pinholes and the computer's search. Every picture, count, hand,
  computer's move and verdict agreed, including 7 draws. So did some 15,700 `try`s, 2,600 `bud` lists
  and 99,000 refused buds. Each turn fit 80 by 37.
- The counts in the pinhole ticket's six cases, and the slowest known night, which took 0.09 s.
- Odd lines: blank ones, capitals, tabs, CR LF, a byte-order mark, NUL, bad UTF-8, numbers past 64
  bits, squares off the wall, extra words, no last newline and one of 50 MB.
- The least and greatest seeds, bad options, unreadable input, output to a full disk, the game piped
  into itself, and a terminal with and without color.

For the owner to decide:
1. **Should a closed-in seam, or a lone square of the other fern's ice, frost over?** This is NOTES.md's
   open question. Today neither does, as SPEC.md requires, though the ticket says "any square that a
   fern doesn't hold". Of the 1,000 nights, 269 ended with such a square, and in 6 it decided the
   verdict. With `--seed 72 --level drowsy`, play `4s 3s 3f 3s 1f 4s 2s 2f 2n 2s 2s`, `bud j10 sw`,
   `1f 1f 1s` and `bud a4 s`, a move to a line. You lose by 168 to 175. If the computer's d13, n16, o17
   and p18, which you've closed in, became yours, you'd win by 172 to 171.
2. **Should the picture show which ice is warm?** `~~` is only drawn on bare squares, so warm ice looks
   like ice that can take a bud. With `--seed 31`, after `4s 3s 3s 2f 2s`, o8 is drawn as plain ice, and
   `bud o8 s` gets `The breath is warm there.` The refusal costs nothing.

## 2027-01-08, at f6ab7b6
**No bug found.** This review looked where the one above didn't.

What I tried, all on the built program:
- 1,500 nights (500 at each level), a line at a time over live pipes. The players steered for the most
  tips, the longest rules, an early death, the greatest lead or the least ice for the computer. They
  reached 76 living tips, the largest turn was 79 by 37, and the slowest reply took 0.09 s.
- The table of rules in each of those 22,579 turns. Its counts matched the picture, and its rules and
  countdowns followed from the announced cards. No ice changed owner or formed on a `~~`, neither side
  played a card more often than the deck holds it, and `look` was unchanged by `try` and `bud`.
- 2,303 of those steps again, with my move drawn at random. The computer's move never changed.
- The deal, for seeds -1,500 to 1,499. Every wall was the same upside down, and the opening hands
  matched the deck's mix. 50 nights with no `--seed` each replayed from the seed that was printed.
- Input a byte at a time, non-blocking pipes, a reader that stalled for 35 s, stopping and resuming, a
  resize signal, Ctrl-C, Ctrl-D in mid-line and a hang-up. A whole night in color had the same text as
  a plain one, and each side's color was right. Memory stayed level over 20,000 `try`s and `bud` lists.
- 31 lines that nearly make a command, such as a pasted line of the `bud` list, `1s 2f`, `try try 1s`
  and `try bud j+6 e`. None cost a step.

For the owner to decide, besides the two above:
1. **Should `help` and README.md say that a tip can't pass between two frozen squares that touch at a
   corner?** Only NOTES.md does, so a player sees a tip die while it faces a bare, cold square. That
   happened in 1,127 of the 1,500 nights, and in 33 it took the player's only stem. With `--seed 2518`,
   play `1s 2s 1n`, a move to a line. The paused stem on g1 turns south-east and forks onto g2 and h1.
   When the pause ends it dies, with h2 still bare.
2. **Minor: need the last reply fit 37 lines when the night runs on without you?** NOTES.md promises
   that only of the opening and each turn. With `--seed 3447`, play `1f 4n 3f 1f`, `bud k1 w` and
   `bud i1 w`. The reply is 38 lines, so its first moves scroll off. All of sunrise stays in view.
