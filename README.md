# Frost on the Tent Wall

A growth duel for the terminal. Two ferns of frost spread across a tent overnight, yours from the
left and the computer's from the right. You never place ice. In each of the night's 16 steps you
play a card that changes how all your **stems**, **fronds** or **needles** grow, turn or fork. The
computer does the same, and both ferns grow. Tips die where they meet ice or warm breath (`~~`), and
a square that both ferns reach at once (`><`) goes to neither. More ice at sunrise wins.

```text
:                                    ~~~~~~        \\  n↑f↑:
:                                  ~~~~~~~~~~        \\║ ║ :
:                                  ~~~~~~~~~~s←\\    ╬ \\║ :
:        N↑N↑  F↗                  ~~~~~~~~~~    \\══════║ :
:      ──│ │ /                       ~~~~~~        \\//  ║ :
:        │ / ──N→                                    \\  ║ :
:        / ────N→                              ════════════:
:      /     │         F↗                    s↙      //  ║ :
:────────────────────────S→                        //\\  ║ :
:      \     │         F↘                        //══════║ :
:        \ ────N→~~~~~~                        //    ╬ //║ :
```

## Playing

    stet build
    tmp/main
    tmp/main --seed 7 --level sharp

| Type | To |
|-|-|
| `2 stems` or `2s` | play the second of your four cards on your stems |
| `try 2 stems` | see where that would lead in four steps, without playing it |
| `look` | show the wall and your hand again |
| `help` | read the rules |
| `quit` | leave |

`--seed` deals the same wall and cards again. `--level` sets how far ahead the computer tests its
edits: `drowsy` tries one card for 3 steps, `awake` (the default) two cards for 4, and `sharp` three
for 7. It suits a UTF-8 terminal of 80 by 35, and uses color there unless `NO_COLOR` is set.

Guard your stems: they're the only tips that last, and only a split makes more.

## What's proved
- Ice never changes once it has formed, and nor does a contested square.
- A bare square that both ferns touch in a step goes to neither, and one that only one fern touches
  goes to that fern, in whatever order the touches come.
- A tip only grows into bare squares. Where the breath is warm in a step, no ice forms and no tip is
  left alive.
- A card's rule is due in the very step that it's played. It leaves the other kinds' rules, the
  other fern and the ice alone.
- Each side's card comes from its own hand. The computer's choice doesn't depend on your hand, on
  the card that you play in that step, or on the order of either pile.
- The winner is the side with the higher count of ice.

## What's only tested
- Which squares the rules send each tip to, that tips which meet or are blocked die, and the count
  of ice. Whole nights are compared with a separate, plain model, and replayed with the tips shuffled
  and with the sides swapped.
- That a round makes just its two edits before the ferns grow.
- How well the computer plays, reading commands, and all that's printed.

That a deck lasts the night, and that nothing grows after sunrise, are checked at run time.
