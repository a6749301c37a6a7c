# Reviews

## 2027-01-08, at 7ec35a5
**No bug found.**

What I tried, all on the built program:
- 1,000 whole nights (400 drowsy, 500 awake and 100 sharp), with random and careful players, against a
  throwaway model of the growth, the pinholes and the computer's search. Every picture, count, hand,
  computer's move and verdict agreed, including 7 draws. So did some 15,700 `try`s, 2,600 `bud` lists
  and 99,000 refused buds. Each turn fit 80 by 37.
- The counts in the pinhole ticket's six cases, and the slowest known night, which took 0.09 s.
- Odd lines: blank ones, capitals, tabs, CR LF, a byte-order mark, NUL, bad UTF-8, numbers past 64
  bits, squares off the wall, extra words, no last newline and one of 50 MB.
- The least and greatest seeds, bad options, unreadable input, output to a full disk, the game piped
  into itself, and a terminal with and without color.

For the owner to decide:
1. **Should a closed-in seam, or a lone square of the other fern's ice, frost over?** This is NOTES.md's
   open question. Today neither does, as SPEC.md requires, though the ticket says "any square that a
   fern doesn't hold". Of the 1,000 nights, 269 ended with such a square, and in 6 it decided the
   verdict. With `--seed 72 --level drowsy`, play `4s 3s 3f 3s 1f 4s 2s 2f 2n 2s 2s`, `bud j10 sw`,
   `1f 1f 1s` and `bud a4 s`, a move to a line. You lose by 168 to 175. If the computer's d13, n16, o17
   and p18, which you've closed in, became yours, you'd win by 172 to 171.
2. **Should the picture show which ice is warm?** `~~` is only drawn on bare squares, so warm ice looks
   like ice that can take a bud. With `--seed 31`, after `4s 3s 3s 2f 2s`, o8 is drawn as plain ice, and
   `bud o8 s` gets `The breath is warm there.` The refusal costs nothing.
