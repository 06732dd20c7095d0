#!/bin/sh
# Measures the built program's memory. Run it by hand, as `slow/memory.sh tmp/main`, with GNU time.
set -eu

program=$1
work=$(mktemp -d)
trap 'rm -r "$work"' EXIT

# Prints a wall of $1 columns and $2 rows.
wall() {
  awk -v columns="$1" -v rows="$2" 'BEGIN {
    for (y = 0; y < rows; y++) {
      printf "row"
      for (x = 0; x < columns; x++) printf " P%d_%d^", x, y
      print ""
    }
  }'
}

# Prints the most kilobytes that it takes to map the wall on standard input.
peak() {
  env time -f %M -o "$work/peak" "$program" > /dev/null
  cat "$work/peak"
}

square=$(wall 100 100 | peak)
row=$(wall 10000 1 | peak)
echo "a square: $square KB, a row: $row KB"
[ "$row" -le $((2 * square)) ]
