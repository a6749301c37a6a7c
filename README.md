# Frost on the Tent Wall

This is a game for the terminal, in which you duel the computer at growing frost. Two ferns of frost
spread across the wall of a tent overnight, yours from the left and the computer's from the right. The
one that has more ice at sunrise wins, and equal amounts are a draw.

You never place ice yourself. A fern grows at its living tips, which are of three kinds: **stems**,
**fronds** and **needles**. In each of the night's 16 steps, you play a card that changes how all your
tips of one kind grow, turn or fork. The computer does the same, and then both ferns grow at once. A
square that both reach in the same step becomes a **seam**, and goes to neither.

## Playing a night
Build the game with `stet build`, and start it with `tmp/main`. It shows you the wall and your hand of
four cards, and waits for a move. Type a card's number and a kind of tip, such as `2 stems` or just
`2s`, and press Enter. Go on in that way until sunrise, when the game counts the ice and names the
winner.

### An example
Start the game with this seed:

    stet build
    tmp/main --seed 31

Then type these six lines:

    4s
    3s
    3s
    2f
    2s
    bud f9 se

The first three play dash, straight and curl left on your stems. The fourth plays dash on your fronds,
and the fifth plays another curl left on your stems, after which your only stem dies. So the last line
spends a **bud** in place of a card, to wake a new stem on row f, column 9, heading south-east. The
game answers it with this turn:

```text
You bud at f9 se.
The computer plays straight on stems.

01:00, step 7 of 16. Ice: you 37, the computer 27.
  +1---3---5---7---9---11--13--15--17--19--21--23--25--27--29+
a :                                                          : a
b :                                      ~~~~~~              : b
c :                                    ~~~~~~~~~~s↖    s↑    : c
d :                ┼                   ~~~~~~~~~~  \\  ║     : d
e :        │     / │                   ~~~~~~~~~~    \\║     : e
f :        │   /   / F→                  ~~~~~~  s←════\\  //: f
g :        │ /   / F↓\                                   \\  : g
h :        / ──/       S↘                              ╬ ════: h
i :      /   /                                           //  : i
j :──────────                                    s←════//  \\: j
k :      \                                           //║     : k
l :        \ ─────~~~~~                            //  ║     : l
m :        │ \ ~~~~~~~~~~                        s↙    s↓    : m
n :        │   \~~~~~~~~~                                    : n
o :        │   ~~\~~~~~~~                                    : o
p :              ~~\~~~                                      : p
q :                  \                                       : q
  +1---3---5---7---9---11--13--15--17--19--21--23--25--27--29+
        Your tips                          The computer's
stems   1 dash, left in 1, feather in 3    6 creep, split in 1
fronds  2 dash, feather in 1               0 creep, feather in 1
needles 0 creep                            0 creep
Your hand                                  Buds: you 1, the computer 2.
  1  pause       stay in place for 2 steps, then grow one square a step
  2  star        fork at 45° and 90° to both sides, now and every 5 steps
  3  feather     fork at 45° to both sides, now and every 4 steps
  4  split       fork two of their own kind at 45°, now and every 5 steps
Play a card on a kind ("2 stems"), test it ("try 2 stems"), or type "help".
```

### How to read that turn
The first two lines give the moves that were just made. The title then gives the time, the step that
you're about to play, and how many squares of ice each side has.

**The picture** shows the wall. Its rows are a to q from the top, its columns are 1 to 29 from the
left, and each square is two characters wide.

| Yours | The computer's | What it is |
|-|-|-|
| `──` `│` `/` `\` | `══` `║` `//` `\\` | This is ice, drawn along the way that it grew. |
| `┼` | `╬` | This is ice where tips of one fern met each other. |
| `S` `F` `N` | `s` `f` `n` | This is a living stem, frond or needle, on its own ice. Its arrow shows its heading. |

So `S↘` on h11 is your new stem, `F→` on f10 and `F↓` on g9 are the fronds that it forked, and the six
tips marked `s` are the computer's stems. The two patches of `~~` are the warm breath of the sleepers,
where no ice can form. A seam is drawn `><`, though this night has none yet.

**The table of rules** is below the picture. For each side and each kind of tip, it says how many are
living, and how they grow, turn and fork. Here `1 dash, left in 1, feather in 3` means that you have
one stem, and that it grows two squares a step, where `creep` would be one. It will turn left one step
after the coming one, and fork as a feather three steps after the coming one. A turn or a fork that's
due in the coming step says `now`.

**Your hand** comes last, with each card's number, its name and what it does. Typing `4s` now would
play split on your stems, and you'd draw a new card into its place. Beside the hand's heading are the
buds that each side has left.

### What you can type
| Type | To |
|-|-|
| `2 stems` or `2s` | play the second of your four cards on your stems |
| `try 2 stems` | see where that would lead in four steps, without playing it |
| `bud k9 ne` | wake a stem on square k9, heading north-east, in place of a card |
| `try bud k9 ne` | see where that bud would lead |
| `bud` | list the five best squares for a bud, each with its best direction |
| `look` | show the wall and your hand again |
| `help` | read the rules |
| `quit` | leave |

`--seed` deals the same wall and cards again. `--level` sets how far ahead the computer tests its
edits: `drowsy` tries one card for 3 steps, `awake` (the default) two cards for 4, and `sharp` three
for 7. The game suits a UTF-8 terminal of 80 by 37, and uses color there unless `NO_COLOR` is set.

## The rules
**How tips grow.** Each kind of tip has one way to grow, one to turn and one to fork. A card replaces
one of the three, and restarts its rhythm. Stems fork into fronds, fronds into needles, and needles
into one square of ice with no tip. A split forks a tip's own kind.

**What stops a tip.** A tip dies where it meets any ice, a seam, another tip or fork, the edge or warm
breath (`~~`), or when the breath swells over it. No tip or fork can grow diagonally between two frozen
squares that touch at a corner, whoever's they are, even if they're seams. A tip that tries dies,
though the square ahead is bare. Fronds and needles also die of age. So guard your stems: they're the
only tips that last, and only a split or a bud makes more.

**Buds.** Each side has two a night. When you have no stem, you may spend one to wake a stem on any
square of your own ice that's cold and has no tip on it. The directions are n, ne, e, se, s, sw, w and
nw. The new stem obeys your stems' rule in that same step, so it may turn at once, or meet ice and die.
With no tips you must bud, and once you have neither tips nor buds the night runs on without you. The
computer buds under the same rules, when it must or when a bud looks better than any of its plans.

**Warm ice.** Breath is drawn as the coming step will find it. Where it covers your ice, the stroke is
followed by a `~`, as in `│~`, `/~`, `─~`, `\~` and `┼~`, and you can't bud there until it shrinks away.
A `try` marks what's warm at the time that it looks to. The computer's ice and seams are never marked,
and no picture of sunrise has a `~`.

**Pinholes.** A pinhole is a bare square with one fern's ice above, below, left and right of it.
Diagonals don't matter. On an edge it needs only its three neighbors, and in a corner its two. At
sunrise, once the last step has grown, every pinhole frosts over and counts as that fern's ice. Yours
are drawn `*` and the computer's `**`, and a line below the picture says how many each side gained. A
gap of two squares or more stays bare, and closing in a `><` or the other fern's ice doesn't win it.
`try`, the `bud` list and the computer count pinholes only when their look ahead reaches sunrise.

## What's proved
`stet prove` proves each of these rules for every seed and every way of playing.

**Growth.** src/growth.stet says what one step has to do, and every step is proved to do it.
- Ice never changes once it has formed, and nor does a contested square.
- A bare square freezes if an unblocked tip or fork reaches it, and otherwise only as a pinhole at
  sunrise. One that's reached goes to that tip's fern, or to neither if both ferns reach it.
- No tip or fork grows diagonally between two frozen squares that touch at a corner, whoever's they are.
- A tip is gone if it tries to, if it meets ice, a seam, the edge, warm breath or another tip or fork,
  or if the breath swells over it. Every other lives out its lifetime, and stands on its own fern's ice.
- Where the breath is warm in a step, no ice forms. No tip is ever alive in it, even just
  after it swells.
- All tips grow against the wall as it was when the step began. Their order changes no square's owner
  and no tip's fate.

**Cards.**
- Both sides' cards are in force when the ferns grow in that same step, for every tip of the kind
  that each was played on. No other rule changes, and a card places no ice.
- Each side's card comes from its own hand, and is spent. Neither deck runs out before sunrise.
- A line that's read as a legal move plays that move, and takes the night forward. No other line
  changes the wall, a deck or the buds. A side with no tips plays no card. You only miss a step once
  you have neither tips nor buds.

**Buds.**
- Each side starts with two, spends one each time that it buds, and never gets one back.
- A side can bud if it has a bud and no stem, on its own cold ice with no tip on it, and only then.
- Waking a bud adds one stem, on the square and with the heading that were chosen, before the ferns
  grow in that step. It places no ice, and changes no square, rule, hand or pile.
- A side that has a bud and no tips always has a square for it.

**The computer.**
- Its choice doesn't depend on your hand, on your move in that step, or on the order of either pile.
- It moves in each step that it begins with a tip or a bud. It searches from the wall as it stands,
  with its own hand and at the night's level, and plays the move that it finds.

**Sunrise.**
- No pinhole frosts over before the last step has grown. Then each bare square that a fern has closed
  in becomes its ice, and no other square changes. No square that's warm in that step is ever closed in.
- The rule is the same for both ferns: if they traded all their ice, they'd trade their pinholes.
- A side's count is the number of squares with its ice, pinholes included, and the higher count wins.
  Its count of pinholes is how many of those squares frosted over.
- Nothing grows after sunrise.

**The picture.**
- Before sunrise, a square of your ice or a bare one is drawn with a `~` if it's warm in the coming
  step, and only then. No other square has one, and at sunrise none does. The rest of each square's
  mark, its color and its place in the picture are only tested.

**Crashes.**
- The game's own code is proved never to stop on a bad index or an overflow. It could still stop at one
  of three checks for things that should never happen (its calls of `panic`), or by running out of
  memory or stack. The proofs don't cover the libraries, or say that the search ends.

## What's only tested
`stet test --scripts` runs the tests, which try chosen and random nights, but not every one.

- The proofs take some things as the game gives them: which squares are warm, where each direction
  leads, and each rule's details (how far a tip turns, when and into what it forks, how long it pauses
  and how long it lives). Those are only tested, for growth, buds, pinholes and the picture. So are
  the tips and rules that a night starts with, and that no tip is counted twice. The tests compare
  whole nights with a separate, plain model, and replay them with the sides swapped.
- That the computer looks as far ahead as its level says, uses no card twice in a plan, and finds the
  best plan or bud is only tested, against a separate, plain search. Other tests check that each level
  usually beats the one below.
- Reading options and commands, shuffling, and all else that's printed are only tested. The tests
  check that `help` names everything that can stop a tip. They also check each square and label of the
  picture, the moves that are announced, which refusal is given, the wall that `try` shows, the list
  of best buds, the size of each screen, every possible percentage and each verdict. So it's only
  tested that the counts and the verdict at sunrise agree with the picture.
- That a reply comes within a second is only tested, on the slowest night that we found at `sharp`.
