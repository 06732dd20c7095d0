# Light tiles

Square light panels, hung in any order and any way up, work out where they are from the edges that
they touch. Each knows only which of its four connectors meets which of a neighbor's. This command
simulates them on a network that loses, delays and reorders messages, draws what they discover, lists
impossible cabling, and says which plugs to move.

    stet build
    tmp/main examples/stage.wall

```text
Settled by tick 10, with 0 of 50 messages lost.
Survey 1 from anchor A found 6 panels, 3 wide and 2 high.

   0   1   2
0  A^  B>  Cv
1  D<  Ev  F>

+----------+----------+----------+
|a b c d e |f g h i j |k l m n o |
|01. . //. |. //. \\. |. \\. . 01|
|02. //. . |//. . . \\|. . \\. 02|
|03//. . //|. . /\. . |\\. . \\03|
|04. . //. |. //. \\. |. \\. . 04|
+----------+----------+----------+
|05. . \\. |. \\. //. |. //. . 05|
|06\\. . \\|. . \/. . |//. . //06|
|07. \\. . |\\. . . //|. . //. 07|
|08. . \\. |. \\. //. |. //. . 08|
|a b c d e |f g h i j |k l m n o |
+----------+----------+----------+

No contradictions or overlaps.
```

Try also an arch that's rearranged on a slow network, and one with two plugs crossed:

    tmp/main examples/arch.wall --delay 8 --seed 7
    tmp/main examples/crossed.wall --repair

With no file, it reads standard input, and `--help` lists the options. The exit code describes the wall
as the file leaves it: 0 if it's sound, 1 if it has a fault, a panel that's cut off or no anchor, and 3
if it didn't settle. Bad input gives 2, a failure to write the output 101, and a closed pipe 141.

**Compare the layout with the wall, even when nothing is reported.** No panel can detect wrong cabling
that describes some other possible wall, so that wall is drawn. In particular, a wall that's cabled as
seen from behind, with `left` and `right` exchanged on every panel, is drawn mirrored, with no repair
needed and exit code 0.

## Wall files

A panel is written as its name and an arrow, `^`, `>`, `v` or `<`, for where its own top edge points.
Its connectors are `top`, `right`, `bottom` and `left`, and turn with it. The first panel is the anchor,
and the anchor's top is the picture's top, unless an `arrow` line says otherwise. `#` starts a comment.

| Line | What happens |
|-|-|
| `row A^ B> . Cv` | Hangs the next row. A dot is a gap. Panels that touch are cabled correctly. |
| `hang D< 2 0` | Hangs one panel in the same way, at a column and a row, counted from 0. |
| `remove A`, `swap A B`, `turn A>` | Takes panels down, moves them or turns them. They lose power and their old cables. |
| `reboot A` | Restarts a panel. |
| `anchor B` | Makes another panel the anchor. |
| `arrow B>` | Says that B's arrow really points right, and turns each later report to match. |
| `cable A.right B.top` | Joins any two connectors, in place of the cables that they had. |
| `unplug A.right` | Removes a cable. |
| `replug A.right A.top` | Exchanges the plugs in two connectors of one panel, which keeps its power. One may be empty. |
| `loss 30` | Loses that percentage of messages from now on. |
| `wait 5` | Lets ticks pass, so that the next change can come in the middle of a survey. More than 1,000,000 on one line is bad input. |
| `show` | Waits for the wall to settle, and draws it. The end of the file does so too. |

## Which way is up

If the anchor hangs sideways, so does the whole picture. Read any panel's arrow on the wall, and type it
in as `arrow B>`. Each later report is then turned, by quarter turns, so that it draws B with that arrow.
The line is taken on trust, and never compared with how the file hung B.

The width and height, the layout and every printed place and arrow turn together. Places still count
from the top left, and the test pattern is upright. Connectors keep their names, and problems and repairs
keep their order. The line moves no panel, takes no time and starts no survey.

Only the latest `arrow` line counts. It lasts through swaps, reboots, changes of cable and a new anchor.
It's forgotten once a `remove` or a `turn` line names its panel, and an earlier one doesn't come back.
With none in force, or while its panel is cut off, the anchor's top is the picture's top.

## Repairs

`--repair` ends each drawn report with advice, in lines that can be added to the wall file at that point.
It changes nothing else. The advice comes only from the cables that the survey found, so it ignores
panels that are cut off, and is the same whatever the loss, delay and seed.

```text
Repair 1 of 2:
  replug E.top E.bottom  # E^ at (1,1)
  #    0   1   2
  # 0  Iv  Hv  Gv
  # 1  Fv  E^  Dv
  # 2  Cv  Bv  Av
Repair 2 of 2:
  replug E.right E.left  # E^ at (1,1)
  #    0   1   2
  # 0  A^  B^  C^
  # 1  D^  E^  F^
  # 2  G^  H^  I^
```

**Compare a repair's whole layout with the wall, every name and every arrow. Don't follow a repair that
doesn't match, even if it's the only one.** The cables can't tell which repair is right. For example, a
panel with three or four plugs out of place is repaired as if it were turned. A layout has only the
connected panels, and still matches if the whole of it is sideways or upside down, arrows and all. A true
`arrow` line for one of them spares you turning it.

Each repair ends with its layout, exactly as the repaired wall's report would print it, but behind `#`,
so that all the indented lines can be pasted. Each other line's comment gives its panel in that layout,
and a `cable` line's gives both, in the line's order. True comments aren't enough: above, both are true,
and only one repair is right. An `arrow` line turns each repair's comments and layout as it would that
repaired wall's report, which can be another way than the faulty report above them.

A repair pulls some cables, and then replugs some panels, once each at most. Each pull and each replug
is a *step*. It leaves no contradiction or overlap, and cuts no panel off. The best repairs have the
fewest steps, and among those the fewest pulls. After its steps, each has a `cable` line for each two
panels that would touch without a cable.

The best repairs are all counted, and ordered by the width times the height of their layouts, smallest
first. Ties go by the order that their panels were first hung, and then top, right, bottom, left. The
first 20 are listed. **That order is a guess that favors compact walls, and the right repair can still be
left out.** In place of the repairs may be:

| Advice | When |
|-|-|
| `The connected panels need no repair.` | There's no line to list. |
| `No repair of 4 steps or fewer.` | There's none that short. Longer ones aren't looked for. |
| `Gave up looking for a repair.` | The search passed its limit. It then lists none of what it had found. |

The limit is 20 million visits to panels and plugs, which takes about three seconds. A filled 32 by 18
wall with up to four panels replugged, and 100 by 100 with one, finish well within 10 seconds: the
hardest that was tried took under a twentieth of the limit. Long chains of panels can reach it, since
there are so many ways to bend them.

## How the panels do it

src/panel.stet has all of a panel's rules. In a *survey*, coordinates spread from the anchor, each
panel's findings flow back to it, and it sends out the wall's outline. Panels repeat their messages,
in case any are lost. A reboot or a change at a connector voids the survey, and the anchor starts
another, as it also does if one takes too long.

A *contradiction* is a cable whose ends don't touch in the discovered layout. It's listed with its loop,
and at least one cable on that loop is wrong. Which loops are listed can depend on the messages'
timing, and the cables to check first are only a hint. An *overlap* is a place that several panels
claim. Panels that are cut off from the anchor are listed, but their cables aren't checked.

## What's proved, and what's tested

Cabling is *correct* if every cable joins two connectors that really touch. A wall is called *sound* if
its report finds nothing wrong, which can also happen when wrong cabling describes another possible wall.

Proved of every wall that has settled, whatever was lost, delayed or changed on the way. These are about
the panels that cables connect to the anchor.
- If the cabling is correct, each knows where it really hangs and how it's turned, as seen from the
  anchor (src/settled.stet), and no two of their pixels share a position (src/picture.stet).
- If the cabling is correct, a true `arrow` line for any of them turns the layout to just how they hang,
  whichever is the anchor. However it's turned, no two of their pixels share a position
  (src/picture.stet). Printing the turned report is only tested.
- The anchor has gathered each of them once, and no other panel. They all show the same outline, which
  holds them all and is no larger than it need be (src/gathering.stet and src/messages.stet).
- A wall is called sound only if every cable's ends touch in the discovered layout, no two panels share a
  place and none is cut off. A correctly cabled wall has no contradiction or overlap found, and is
  called sound if it's all connected to its anchor (src/soundness.stet and src/report.stet).
- As time passes, the wall stays settled and no panel's picture changes (src/network.stet).

Proved at all times:
- A panel never combines coordinates and an outline from different surveys, whatever messages reach it.
  It gets coordinates at most once in a survey, even if it reboots or is moved.
- Unless it loses power, a panel keeps its picture until a later survey gives it another.
- Each pixel of a panel inside its outline maps into the picture, within that panel's own square. Pixels
  that are neighbors on a panel, or meet at a seam, are neighbors in the picture.
- An action that isn't refused does what was asked to the panels or connectors that it names. A panel
  that's removed, turned, swapped or rebooted loses its picture, and no other panel moves or goes dark.
  A `replug` exchanges its two plugs, and moves no other.
- An `arrow` line changes nothing on the wall or the network but the arrow in force. That lasts until the
  next one, or until its panel is removed or turned, and there's then none.
- No action but `cable` and `replug` can miscable a wall, and time alone changes no cable. No message
  outlives its cable. The anchor, if there is one, hangs on the wall.
- After carrying out a file, the command exits with 0 exactly when its last report found the wall sound,
  provided that its output could be written.
- A wall gets advice only if it has settled, and advice was asked for.

Checked on every call, by a check that's proved (src/repair.stet and src/tracing.stet):
- Before a repair is listed, its steps are tried on a copy of the surveyed cables, which is then laid out
  from the anchor. Every panel has a place of its own there, and every cable's ends touch. The ends of
  each new cable are proved to touch too. Making the copy, trying steps on it and the search itself are
  only tested, as is the rule that a repair cuts no panel off.
- That doesn't show that a repair matches the real wall, which only the crew can see. But if that layout,
  turned some way, is how the panels hang, it's proved that every cable of the copy, and every new one,
  joins two connectors that really touch. Printing the layout is only tested.

Where the proofs stop:
- They don't say that a wall ever settles.
- They take the way that a connector points (`Pose.heading_of`) and what counts as settled
  (`Network.is_settled`) as given. Both are tested.
- They begin with each action that a wall is given, and end with the verdict and each pixel's position.
  They say nothing of the file or of the printed text.
- They cover the runs that don't panic. Overflow and indexes are checked at run time wherever the compiler
  hasn't ruled them out. So is the rule that a panel is only put up once, and in an empty place.

Only tested, on examples, on random walls with changes in mid-survey, and on 10,000 panels. The random
walls are compared with a model that keeps its own poses, cables and anchor (src/crew.tests).
- The wall settles once messages get through.
- Every line of a file is carried out, in order.
- An action is refused exactly when it can't be done. It changes no cable that it shouldn't, and leaves
  the right panel as the anchor. A panel that's hung, swapped or turned is cabled to all its neighbors.
- The report lists each contradiction, overlap and panel that's cut off, once.
- The network loses and delays messages as was asked, and the same input gives the same output.
- The best repairs are just those that trying every choice of steps finds, in order, on walls of up to 12
  panels. Undoing a single replug that made a fault is among them, and on a 16 by 9 wall that's chained
  back and forth, it's always among the 20 that are listed (test/repair.sh).
- A listed repair's lines are accepted, leave no fault or missing cable, cut nothing off and have true
  comments. The wall is then drawn with exactly that repair's layout. The connected panels are correctly
  cabled exactly when that layout, turned some way, is how they hang.
- The advice depends only on the cables, and changes nothing else that's printed.
- Every printed place and arrow turns to suit the `arrow` line, and the pattern stays upright. Adding such
  lines to a file changes no tick, message, survey, fault, plug to move or exit code.
- The search finishes at the sizes above, and gives up at its limit (test/repair.sh).
- The loops, the hints, the drawing, the reading of wall files, and the choice among exit codes 1, 2 and 3.

`slow/memory.sh tmp/main` measures memory, which is about 20 MB for 10,000 panels in any of its shapes.
Time grows with the panels times the longest path, so a row of 10,000 takes half a minute, where a square
takes a second.
