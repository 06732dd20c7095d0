#!/bin/sh
# Checks that 10,000 panels take about the same memory, however far the cables lead from the anchor.
# Run it by hand, as `slow/memory.sh tmp/main`. It needs GNU time.
set -eu

program=$1
work=$(mktemp -d)
trap 'rm -r "$work"' EXIT

# Prints a wall of $1 columns and $2 rows.
wall() {
  awk -v columns="$1" -v rows="$2" 'BEGIN {
    for (y = 0; y < rows; y++) {
      printf "row"
      for (x = 0; x < columns; x++) printf " P%d_%d^", x, y
      print ""
    }
  }'
}

# Unplugs all but one of the cables between each row of the square and the next. The one that stays is
# at alternate ends if $1 is "chain", and otherwise anywhere.
thin_out() {
  awk -v kind="$1" 'BEGIN {
    for (y = 1; y < 100; y++) {
      kept = kind == "chain" ? 99 * (y % 2) : int(rand() * 997) % 100
      for (x = 0; x < 100; x++) if (x != kept) printf "unplug P%d_%d.top\n", x, y
    }
  }'
}

# Prints the most kilobytes that it takes to map the wall on standard input.
peak() {
  env time -f %M -o "$work/peak" "$program" > /dev/null && cat "$work/peak"
}

square=$(wall 100 100 | peak)
echo "a square: $square KB"

expect_like_square() {
  used=$(peak) && echo "$1: $used KB" && [ "$used" -le $((2 * square)) ]
}

code=0
wall 10000 1 | expect_like_square "a row" || code=1
{ wall 4 2500; echo 'anchor P1_1250'; } | expect_like_square "a tower, from its middle" || code=1
{ wall 100 100; thin_out chain; } | expect_like_square "a chain" || code=1
{ wall 100 100; thin_out tree; } | expect_like_square "a random tree" || code=1
exit "$code"
