# Notes

## Open questions
None.

## Rules that must always hold
1. On a correctly cabled wall that has settled, every connected panel knows where it really hangs and
   which way it's turned, as seen from the anchor.
2. On such a wall every pixel has exactly one position in the picture, and no two share one, however
   the panels are turned.
3. A panel never combines coordinates from one survey with an outline from another.
4. If a loop of cables disagrees, or two panels land on one place, I'm told, or else that those panels
   are cut off from the anchor. A correctly cabled wall is never accused.
5. After any swaps, reboots and lost messages, the wall settles again once messages get through, and
   stays settled until something else changes.
6. If I add a listed repair's lines to my file at that point, they're accepted. Once the wall settles it
   has no contradiction or overlap, no more panels are cut off, each comment is true, and it's drawn with
   exactly that repair's layout. If that layout, turned some way, is how the connected panels really
   hang, they're then correctly cabled.
7. If one replug gave a correctly cabled wall a contradiction or an overlap, undoing it is listed, unless
   the list stops at 20 or the search gives up.
8. The advice comes only from the cables that the survey found, and is the same whatever the loss, delay
   and seed. Asking for it changes nothing else, not even the exit code.
9. On a correctly cabled wall, a true `arrow` line for any connected panel draws the connected panels
   just as they hang, whichever is the anchor.
10. An `arrow` line that's accepted only turns what's printed, which in the advice is the comments and
    layouts. It never changes which faults are found, which plugs I'm told to move, or the exit code.

## Other rules
- The anchor gives a survey 256 ticks, and doubles that each time it runs out, until it loses power. It
  does so even if the survey is only slow, so a row of 17,000 needs more than the default `--ticks`.
- A reboot takes no time, and the panel's neighbors don't sense it. The panel keeps its serial number,
  whether it's the anchor, and the name of the latest survey that it heard of.
- Unplugging or replugging a cable loses the messages that are on it.
- Replugging the two ends of one cable leaves the cabling as it was, but still starts a new survey.
- With two wrong cables, the cables to check first can be missing, or be only correct ones.
- Each report's search for a repair has the whole limit to itself.
- When a panel is hung, swapped or turned, its new cables replace any that its neighbors' connectors had.
- Panels that touch without a cable are no fault, as long as each is connected to the anchor somehow.
- Removing the anchor leaves the wall without one, even if it's hung again, until an `anchor` line.
- A panel's name has only ASCII letters, digits and underscores.
- A line ends at LF, CR, CR LF, U+0085, U+2028 or U+2029.
- `--ticks` limits each `show`, but not a `wait`, whose every tick is simulated.
- If only `arrow` lines follow the last `show`, the end of the file reports again without waiting, so a
  wall that hadn't settled still hasn't.
- A wall file with any mistake in it is refused before anything is drawn.
