# Reviews

## 2027-01-08, after the `arrow` line

**No bug found.** Five documented gaps could hurt a user, and are listed below for the owner.

What was tried, on the built program:
- 8,000 random files with every action, changes in mid-survey, loss and delay. The last report's layout,
  faults and exit code matched a model written for this review, and its picture matched an upright
  wall's. The advice matched trying every choice of steps, except on 106 walls that were too large to
  try so. Taking out the `arrow` lines changed no tick, fault, plug to move or exit code.
- 15,000 walls at the search's promised sizes, mostly with faults near corners and edges, and some with
  a panel replugged several times. None gave up, and the slowest took a second.
- Snakes, combs, frames, cylinders, wholly scrambled cables, 300 by 300, `--loss 99` and `--delay 1000`.
- A byte order mark, control characters, an empty file, a repeated row, names that are keywords or end in
  `v`, the largest coordinates, a link, a full disk, and the program piped into itself.

### For the owner to decide, worst first

The first two add lines to this wall:

    row A^ B^ C^
    row D^ E^ F^
    row G^ H^ I^

1. **A true `arrow` line for the miswired panel makes a wrong repair look right.** Add
   `replug E.left E.right` and `arrow E^`, and run with `--repair`:

       Repair 1 of 2:
         replug E.top E.bottom  # E^ at (1,1)
       Repair 2 of 2:
         replug E.right E.left  # E^ at (1,1)

   Both comments match the real wall, so checking them, as README.md says to, can't tell the two apart.
   Repair 1 is the wrong one. After it the wall is drawn upside down, with `Iv Hv Gv` as its top row,
   "No contradictions or overlaps" and exit code 0. With `arrow A^`, or no arrow, its comment is
   `Ev at (1,1)`, which gives it away. This is the cost of the choice in NOTES.md's open question 1. It
   isn't counted as a bug, since here the ticket's "everything turns together" conflicts with the earlier
   rule that a comment is as the repaired wall's report would draw it.
2. **With three plugs out of place, the only repair is a wrong one.** Add `replug E.top E.right` and
   `replug E.top E.bottom`. The advice is `replug E.top E.left  # E< at (1,1)`, and the wrong arrow is
   the only warning. Add the true `arrow E^` too, and the comment becomes `E^ at (1,1)`. Following it
   draws the whole wall sideways, with exit code 0.
3. **Two wrong cables can put all the blame on a correct one.** Take the first two rows above, with
   `cable E.right A.bottom` and `cable A.left C.bottom`. The only cable to check first is
   `A.right-B.left`, which is correct, and the only repair pulls it and leaves both wrong ones.
4. **Wrong cabling that describes another wall passes.** `row A^ B^ C^` with `replug B.right B.bottom` is
   drawn 2 by 2, with C under B, and exits with 0. No panel could tell.
5. **The search can give up on a small wall that isn't a chain.** A filled 32 by 4 wall, with each row's
   ends cabled together as around a pillar, gets "Gave up looking for a repair." after 0.4 seconds,
   though pulling those four cables repairs it. 32 by 3 and 16 by 4 get their repairs.

## 2027-01-08, a second look

**No bug found.** Five more gaps are listed below for the owner.

What was tried, on the built program, where the review above didn't look:
- Every report, and not just the last, of 31,000 random files (112,000 reports). Walls were split and
  rejoined, panels were hung again, the anchor moved between the pieces, and all messages were lost for
  longer than a survey is given. All settled, and listed just the faults of the layout that they drew.
- In those reports, each of 108,000 loops followed real cables. Where one wrong cable made a
  contradiction, it was among the cables to check first. 85,000 repairs were added to their files at that
  point, and each left no fault, cut nothing more off and had true comments.
- A hunt for the search's hardest wall at the promised sizes, steered by a copy that printed its effort.
  The worst of 15,000 tries took 786,487 of the 20 million visits, under the twentieth that README.md gives.
- A `turn` line for each of 10,000 lit panels, a row of 17,000, a torus, an arch, a seam cabled one row
  out, a line cut short, and options that are repeated, malformed or out of range.

### For the owner to decide, worst first

The first three add lines to the 3 by 3 wall above, and are run with `--repair`. In each, a wrong repair's
comments all match the real wall, with no `arrow` line, so the check that README.md asks for passes. Only
comparing the whole of the next layout with the wall shows the mistake. The advice is as the ticket asks.

6. **The anchor's comment always says `^`.** Add `anchor E` and `replug E.left E.right`. Both repairs
   read `E^ at (1,1)`, and the first leaves the wall drawn upside down, with exit code 0. This is gap 1
   without an `arrow` line, so answering NOTES.md's open question won't close it, and README.md warns only
   of the `arrow` line's panel. Adding `arrow A^` tells the two apart.
7. **On a wall that's cabled as one chain, wrong repairs have true comments.** Take the first two rows,
   with `unplug A.bottom`, `unplug B.bottom` and `replug E.left E.top`. Of 15 repairs, five have only true
   comments, and one of those is right. After `replug F.right F.left  # F^ at (2,1)`, the wall is drawn
   4 by 3, with exit code 0. On a 16 by 9 wall that's chained back and forth, the right repair isn't among
   the 20 listed for 149 of the 490 single replugs that make a fault.
8. **A `cable` line's comment can miss the panel that's wrong.** Add `unplug F.bottom` and
   `replug I.left I.top`. The only repair is `cable F.bottom I.right  # F^ at (2,1)`. That's a second wrong
   cable, and I's picture stays sideways, with exit code 0.
9. **A wall that's cabled as seen from behind is drawn mirrored.** Exchange `left` and `right` on all nine
   panels. The top row is `C^ B^ A^`, every arrow is right, no repair is needed, and the exit code is 0.
   It's a likely case of gap 4, and no `arrow` line can undo it.
10. **The 10 seconds hold for the search, but not for the whole run on a slow network.** 100 by 100 with
    one replug takes a second by default, and 33 seconds with `--delay 50`. A correct wall of that size
    takes 28 with that delay and no `--repair`.
