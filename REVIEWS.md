# Reviews

## 2027-01-08, after the `arrow` line

**No bug found.** Five documented gaps could hurt a user, and are listed below for the owner.

What was tried, on the built program:
- 8,000 random files with every action, changes in mid-survey, loss and delay. The last report's layout,
  faults and exit code matched a model written for this review, and its picture matched an upright
  wall's. The advice matched trying every choice of steps, except on 106 walls that were too large to
  try so. Taking out the `arrow` lines changed no tick, fault, plug to move or exit code.
- 15,000 walls at the search's promised sizes, mostly with faults near corners and edges, and some with
  a panel replugged several times. None gave up, and the slowest took a second.
- Snakes, combs, frames, cylinders, wholly scrambled cables, 300 by 300, `--loss 99` and `--delay 1000`.
- A byte order mark, control characters, an empty file, a repeated row, names that are keywords or end in
  `v`, the largest coordinates, a link, a full disk, and the program piped into itself.

### For the owner to decide, worst first

The first two add lines to this wall:

    row A^ B^ C^
    row D^ E^ F^
    row G^ H^ I^

1. **A true `arrow` line for the miswired panel makes a wrong repair look right.** Add
   `replug E.left E.right` and `arrow E^`, and run with `--repair`:

       Repair 1 of 2:
         replug E.top E.bottom  # E^ at (1,1)
       Repair 2 of 2:
         replug E.right E.left  # E^ at (1,1)

   Both comments match the real wall, so checking them, as README.md says to, can't tell the two apart.
   Repair 1 is the wrong one. After it the wall is drawn upside down, with `Iv Hv Gv` as its top row,
   "No contradictions or overlaps" and exit code 0. With `arrow A^`, or no arrow, its comment is
   `Ev at (1,1)`, which gives it away. This is the cost of the choice in NOTES.md's open question 1. It
   isn't counted as a bug, since here the ticket's "everything turns together" conflicts with the earlier
   rule that a comment is as the repaired wall's report would draw it.
2. **With three plugs out of place, the only repair is a wrong one.** Add `replug E.top E.right` and
   `replug E.top E.bottom`. The advice is `replug E.top E.left  # E< at (1,1)`, and the wrong arrow is
   the only warning. Add the true `arrow E^` too, and the comment becomes `E^ at (1,1)`. Following it
   draws the whole wall sideways, with exit code 0.
3. **Two wrong cables can put all the blame on a correct one.** Take the first two rows above, with
   `cable E.right A.bottom` and `cable A.left C.bottom`. The only cable to check first is
   `A.right-B.left`, which is correct, and the only repair pulls it and leaves both wrong ones.
4. **Wrong cabling that describes another wall passes.** `row A^ B^ C^` with `replug B.right B.bottom` is
   drawn 2 by 2, with C under B, and exits with 0. No panel could tell.
5. **The search can give up on a small wall that isn't a chain.** A filled 32 by 4 wall, with each row's
   ends cabled together as around a pillar, gets "Gave up looking for a repair." after 0.4 seconds,
   though pulling those four cables repairs it. 32 by 3 and 16 by 4 get their repairs.
