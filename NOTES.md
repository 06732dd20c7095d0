# Notes

## Open questions
- **Which way is up?** A panel knows only its connectors, so the picture's top is the anchor's own
  top. An anchor that's hung sideways turns the whole picture. Should the crew be able to correct that?
- **Who is the anchor?** The spec doesn't say. Here the crew chooses it, since an elected one could
  turn the picture whenever a panel was replaced.
- **May a panel remember anything through a reboot?** Here it keeps its serial number, whether it's the
  anchor, and the name of the latest survey that it heard of. Without that, a rebooted anchor could use
  a name twice.
- **Should wrong but possible cabling be reported?** After `row A^ B^` and `cable A.right B.top`, B's
  picture is sideways, yet the wall is called sound, since no panel can tell. For the same reason, with
  two wrong cables the hint can be missing, or name only correct ones. The command could compare the
  layout with the wall file, which a real wall wouldn't have.
- **Should panels that are cut off have their loops checked?** Here no survey reaches them, so their
  faults show only once they're connected. Each piece would need an anchor of its own.
- **Should the anchor give up on a survey that's only slow?** It can't tell that from one that has
  stalled, so a long wall is surveyed again with nothing lost. A row of 17,000 then needs more than the
  default `--ticks`. Panels repeat their messages anyway, so the anchor could just wait.

## Rules that must always hold
1. On a correctly cabled wall that has settled, every connected panel knows where it really hangs and
   which way it's turned, as seen from the anchor.
2. On such a wall every pixel has exactly one position in the picture, and no two share one, however
   the panels are turned.
3. A panel never combines coordinates from one survey with an outline from another.
4. If a loop of cables disagrees, or two panels land on one place, I'm told, or else that those panels
   are cut off from the anchor. A correctly cabled wall is never accused.
5. After any swaps, reboots and lost messages, the wall settles again once messages get through, and
   stays settled until something else changes.

## Other rules
- A panel keeps showing its last picture until a new survey finishes, unless it loses power.
- The anchor gives a survey 256 ticks, and doubles that each time it runs out, until it loses power.
- A reboot takes no time, and the panel's neighbors don't sense it.
- Unplugging a cable loses the messages that are on it.
- A panel that's hung, swapped or turned is cabled to each neighbor, in place of any cable that the
  neighbor's connector had.
- Panels that touch without a cable are no fault, as long as each is connected to the anchor somehow.
- Removing the anchor leaves the wall without one, even if it's hung again, until an `anchor` line.
- A panel's name has only ASCII letters, digits and underscores.
- A line ends at LF, CR, CR LF, U+0085, U+2028 or U+2029.
- `--ticks` limits each `show`, but not a `wait`, whose every tick is simulated.
- A wall file with any mistake in it is refused before anything is drawn.
- The same file and options always give the same output.
