#!/bin/sh
# Runs the built program, $PROGRAM, at the limits that README.md gives for --repair.
set -eu

# Prints a filled wall of $1 columns and $2 rows.
wall() {
  awk -v columns="$1" -v rows="$2" 'BEGIN {
    for (y = 0; y < rows; y++) {
      printf "row"
      for (x = 0; x < columns; x++) printf " P%d_%d^", x, y
      print ""
    }
  }'
}

# Prints a line for each argument, which is a column, a row and two connectors, with commas between.
replugs() {
  printf '%s\n' "$@" | awk -F, '{
    panel = "P" $1 "_" $2
    printf "  replug %s.%s %s.%s  # %s^ at (%d,%d)\n", panel, $3, panel, $4, panel, $1, $2
  }'
}

# Writes the advice on a faulty wall of $1 by $2, which has the other arguments as its replugs.
advise() {
  wall "$1" "$2" > faulty.wall
  shift 2
  replugs "$@" >> faulty.wall
  code=0
  timeout 10 "$PROGRAM" faulty.wall --repair > report || code=$?
  [ "$code" = 1 ]
  awk -v RS= '{ last = $0 } END { print last }' report > advice
}

# Checks that a listed repair undoes those replugs, and ends with the correct wall's layout.
expect_undone() {
  advise "$@"
  wall "$1" "$2" | "$PROGRAM" --pixels 1 | awk -v RS= 'NR == 2' | sed 's/^/  # /' > layout
  shift 2
  { printf :; replugs "$@"; cat layout; } | tr -d '\n' > repair
  tr -d '\n' < advice | grep -qFf repair
}

expect_undone 100 100 1,1,top,right
expect_undone 100 100 99,99,top,right
expect_undone 32 18 3,2,top,right 28,4,right,left 15,9,bottom,left 6,16,top,bottom
expect_undone 32 18 15,8,top,right 16,8,right,bottom 15,9,top,left 16,9,bottom,left
expect_undone 32 18 0,0,right,bottom 31,0,top,left 0,17,top,bottom 31,17,top,left

# Of thousands of random walls, these took the most effort, which was under a twentieth of the limit.
expect_undone 32 18 1,14,right,bottom 1,15,right,bottom 1,16,right,left 0,17,top,bottom
expect_undone 32 18 30,15,top,bottom 31,15,right,bottom 30,16,top,right 31,17,top,right

advise 32 18 30,15,top,bottom 31,15,bottom,left 30,16,top,left 30,17,top,bottom 31,17,top,bottom
[ "$(cat advice)" = 'No repair of 4 steps or fewer.' ]

# A row that curls up in four places has too many best repairs to lay them all out.
curls=$(for x in 100 200 300 400; do
  for bend in $x $((x + 2)) $((x + 4)); do echo "$bend,0,right,bottom"; done
done)
advise 500 1 $curls
[ "$(cat advice)" = 'Gave up looking for a repair.' ]

# The search also gives up on a small, filled wall that's cabled as if around a pillar.
awk 'BEGIN {
  split("A B C D", letter)
  for (y = 1; y <= 4; y++) {
    printf "row"
    for (x = 0; x < 28; x++) printf " %s%d^", letter[y], x
    print ""
  }
  for (y = 1; y <= 4; y++) printf "cable %s0.left %s27.right\n", letter[y], letter[y]
}' > pillar.wall
code=0
timeout 10 "$PROGRAM" pillar.wall --repair --pixels 1 > report || code=$?
[ "$code" = 1 ]
cmp report "$(dirname "$0")/expected/pillar.txt"

# A 16 by 9 wall is chained back and forth, and each replug that it allows is made, shown and undone.
wall 16 9 > chain.wall
awk 'BEGIN {
  split("top right bottom left", side)
  for (y = 0; y < 9; y++) for (x = 0; x < 16; x++) {
    if (y < 8 && x != 15 * (1 - y % 2)) printf "unplug P%d_%d.bottom\n", x, y
  }
  for (y = 0; y < 9; y++) for (x = 0; x < 16; x++) {
    has_plug[1] = y > 0 && x == 15 * (y % 2)
    has_plug[2] = x < 15
    has_plug[3] = y < 8 && x == 15 * (1 - y % 2)
    has_plug[4] = x > 0
    for (a = 1; a < 4; a++) for (b = a + 1; b <= 4; b++) if (has_plug[a] || has_plug[b]) {
      line = sprintf("replug P%d_%d.%s P%d_%d.%s", x, y, side[a], x, y, side[b])
      printf "%s\nshow\n%s\n", line, line
      print line > "replugs"
    }
  }
}' >> chain.wall

# Undoing it is listed for all that make a fault, which on a chain is an overlap.
listed=$("$PROGRAM" chain.wall --repair --pixels 1 | awk '
  /^Settled / { getline undo < "replugs"; is_faulty = 0 }
  /^Overlap / && !is_faulty { is_faulty = 1; faults++ }
  is_faulty && index($0, "  " undo "  # ") == 1 { listed++ }
  END { print listed " of " faults }')
echo "the right repair is listed for $listed"
[ "$listed" = '490 of 490' ]
