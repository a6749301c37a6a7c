#!/bin/sh
# Plays the built program, $PROGRAM. It runs in an empty folder.
set -eu

# The player's root is at j1. A line that's refused costs nothing, so there are some to spare.
for _ in 1 2 3 4 5 6; do printf '1 stems\ntry 2 f\n2 fronds\n3 needles\n4n\nbud j1 n\n'; done > moves

# The deepest search reaches sunrise, and a seed repeats its night.
"$PROGRAM" --seed 7 --level sharp < moves > first
"$PROGRAM" --seed 7 --level sharp < moves > second
cmp first second
grep -q '^06:00. SUNRISE$' first
tail -n 1 first | grep -q '^The first light falls'

# Each reply comes within a second, even at sharp. This night's last reply was the slowest in 900
# nights, since the computer then plays on alone.
printf '%s\n' 2s 2f 1n 4f 4n 3n bud 'bud h1 w' bud 'bud j8 w' > slowest
timeout 1 "$PROGRAM" --seed 855 --level sharp < slowest > timed
grep -q SUNRISE timed

# Color is only for a terminal.
if grep -q "$(printf '\033')" first; then
  echo "escape codes were written to a file"
  exit 1
fi

# A line of 10 MB is just one more mistake.
{ head -c 10000000 /dev/zero | tr '\0' 7; echo; cat moves; } | "$PROGRAM" --seed 7 > long
grep -q '^Your cards are numbered' long
grep -q SUNRISE long
