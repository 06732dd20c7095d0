#!/bin/sh
# Runs the built program, $PROGRAM, on a wall of 10,000 panels.
set -eu

# Prints a wall whose panels, apart from the anchor, are turned in any of the ways that $1 lists.
wall() {
  awk -v arrows="$1" 'BEGIN {
    for (y = 0; y < 100; y++) {
      line = "row"
      for (x = 0; x < 100; x++) {
        arrow = x + y == 0 ? "^" : substr(arrows, 1 + int(rand() * 997) % length(arrows), 1)
        line = line " P" x "_" y arrow
      }
      print line
    }
  }'
}

wall '^' > upright.wall
"$PROGRAM" upright.wall > upright.out
grep -qF 'found 10,000 panels, 100 wide and 100 high' upright.out

# Turned panels, changes in mid-survey and a poor network leave the picture as it was.
{ wall '^>v<'; printf 'wait 150\nswap P3_4 P90_90\nwait 20\nreboot P0_0\n'; } > rough.wall
"$PROGRAM" rough.wall --loss 20 --delay 2 > rough.out
grep '^[|+]' upright.out > upright.picture
grep '^[|+]' rough.out | cmp - upright.picture

# With an anchor that hangs sideways, a true arrow for any panel gives the upright layout and picture.
{ cat upright.wall; printf 'turn P40_70>\nanchor P40_70\narrow P99_99^\n'; } > sideways.wall
"$PROGRAM" sideways.wall > sideways.out
tail -n +3 upright.out | sed 's/P40_70^/P40_70>/' > sideways.expected
tail -n +3 sideways.out | cmp - sideways.expected

{ cat upright.wall; echo 'cable P0_50.left P99_50.right'; } > wrapped.wall
code=0
"$PROGRAM" wrapped.wall > wrapped.out || code=$?
[ "$code" = 1 ]
grep -q '^Contradiction: ' wrapped.out
grep -qxF 'Cables to check first: P0_50.left-P99_50.right' wrapped.out
