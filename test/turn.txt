You bud at f9 se.
The computer plays straight on stems.

01:00, step 7 of 16. Ice: you 37, the computer 27.
  +1---3---5---7---9---11--13--15--17--19--21--23--25--27--29+
a :                                                          : a
b :                                      ~~~~~~              : b
c :                                    ~~~~~~~~~~s↖    s↑    : c
d :                ┼                   ~~~~~~~~~~  \\  ║     : d
e :        │     / │                   ~~~~~~~~~~    \\║     : e
f :        │   /   / F→                  ~~~~~~  s←════\\  //: f
g :        │ /   / F↓\                                   \\  : g
h :        / ──/       S↘                              ╬ ════: h
i :      /   /                                           //  : i
j :──────────                                    s←════//  \\: j
k :      \                                           //║     : k
l :        \ ─────~~~~~                            //  ║     : l
m :        │ \ ~~~~~~~~~~                        s↙    s↓    : m
n :        │   \~~~~~~~~~                                    : n
o :        │   ~~\~~~~~~~                                    : o
p :              ~~\~~~                                      : p
q :                  \                                       : q
  +1---3---5---7---9---11--13--15--17--19--21--23--25--27--29+
        Your tips                          The computer's
stems   1 dash, left in 1, feather in 3    6 creep, split in 1
fronds  2 dash, feather in 1               0 creep, feather in 1
needles 0 creep                            0 creep
Your hand                                  Buds: you 1, the computer 2.
  1  pause       stay in place for 2 steps, then grow one square a step
  2  star        fork at 45° and 90° to both sides, now and every 5 steps
  3  feather     fork at 45° to both sides, now and every 4 steps
  4  split       fork two of their own kind at 45°, now and every 5 steps
Play a card on a kind ("2 stems"), test it ("try 2 stems"), or type "help".
