# Light tiles

A stage crew hangs square light panels in any order and any way up, and the panels work out where they
are, so that together they show one picture. Each knows only which of its four connectors meets which of
a neighbor's. This command simulates them on a network that loses, delays and reorders messages. It draws
the layout that they discover, lists impossible cabling, and says which plugs to move.

## Finding a wrong plug

A wall file says how the panels hang and what's done to them. Each panel is written as its name and an
arrow for where its top edge points. Positions are measured from one panel, the *anchor*. This file is
examples/miswired.wall:

```text
# Nine panels hang upright, and the middle one is the anchor.
row A^ B^ C^
row D^ E^ F^
row G^ H^ I^
anchor E

# The mistake: E's left and right plugs are in each other's connectors.
replug E.left E.right
```

Build the program, and ask it for a repair:

    stet build
    tmp/main examples/miswired.wall --repair --pixels 2

```text
Settled by tick 7, with 0 of 76 messages lost.
Survey 1 from anchor E found 9 panels, 3 wide and 3 high.

   0      1      2
0  A^+Iv  B^     C^+Gv
1  Fv     E^     Dv
2  .      H^     .

+----+----+----+
|!!!!|c d |!!!!|
|!!!!|. . |!!!!|
+----+----+----+
|02. |//\\|. 02|
|03. |\\//|. 03|
+----+----+----+
|    |. . |    |
|    |c d |    |
+----+----+----+

Contradiction: A.bottom-D.top puts D^ at (0,1), but the survey has Dv at (2,1).
  Loop: A D E B
Contradiction: C.bottom-F.top puts F^ at (2,1), but the survey has Fv at (0,1).
  Loop: C F E B
Contradiction: G.right-H.left puts Hv at (1,0), but the survey has H^ at (1,2).
  Loop: G H E D
Contradiction: H.right-I.left puts I^ at (2,2), but the survey has Iv at (0,0).
  Loop: H I F E
Cables to check first: A.right-B.left, A.bottom-D.top, B.right-C.left, B.bottom-E.top, C.bottom-F.top, D.right-E.right, D.bottom-G.top, E.bottom-H.top, E.left-F.left, F.bottom-I.top, G.right-H.left, H.right-I.left
Overlap at (0,0): A I
Overlap at (2,0): C G

Repair 1 of 2:
  replug E.top E.bottom  # E^ at (1,1)
  #    0   1   2
  # 0  Iv  Hv  Gv
  # 1  Fv  E^  Dv
  # 2  Cv  Bv  Av
Repair 2 of 2:
  replug E.right E.left  # E^ at (1,1)
  #    0   1   2
  # 0  A^  B^  C^
  # 1  D^  E^  F^
  # 2  G^  H^  I^
```

The report draws the layout that the panels found, and then the test pattern that they show, with `!!`
where two of them land on one place. It lists the faults, and the command exits with 1. The advice has
two repairs, since the cables can't tell whether E hangs the same way up as the others.

The crew now compares each repair's layout with the real wall. Repair 1 has E pointing against all the
others, which isn't how they hang. Repair 2 matches, so they exchange the plugs in E's right and left
connectors. They add that repair's indented lines to the file, and run it again. This does the same
without editing the file:

    echo 'replug E.right E.left' | cat examples/miswired.wall - | tmp/main --repair --pixels 2

```text
Settled by tick 7, with 0 of 76 messages lost.
Survey 1 from anchor E found 9 panels, 3 wide and 3 high.

   0   1   2
0  A^  B^  C^
1  D^  E^  F^
2  G^  H^  I^

+----+----+----+
|a b |c d |e f |
|01. |. . |. 01|
+----+----+----+
|02. |//\\|. 02|
|03. |\\//|. 03|
+----+----+----+
|04. |. . |. 04|
|a b |c d |e f |
+----+----+----+

No contradictions or overlaps.

The connected panels need no repair.
```

**Compare a repair's whole layout with the wall, every name and every arrow. Don't follow a repair that
doesn't match, even if it's the only one.** The comment `E^ at (1,1)` is true in both repairs above, and
only one is right. Likewise, a panel with three or four plugs out of place is repaired as if it were
turned. A layout has only the connected panels, and still matches if the whole of it is sideways or
upside down, arrows and all. A true `arrow` line for one of them spares you turning it.

**Compare the layout with the wall, even when nothing is reported.** No panel can detect wrong cabling
that describes some other possible wall, so that wall is drawn. In particular, a wall that's cabled as
seen from behind, with `left` and `right` exchanged on every panel, is drawn mirrored, with no repair
needed and exit code 0.

## Running it

The other examples are a correct wall, an arch that's rearranged on a slow network, and a wall with two
plugs crossed:

    tmp/main examples/stage.wall
    tmp/main examples/arch.wall --delay 8 --seed 7
    tmp/main examples/crossed.wall --repair

With no file, the command reads standard input, and `--help` lists its options. The same file and options
always give the same output. The exit code describes the wall as the file leaves it: 0 if it's sound, 1
if it has a fault, a panel that's cut off or no anchor, and 3 if it didn't settle. Bad input gives 2, a
failure to write the output 101, and a closed pipe 141.

A wall is called *sound* if its report finds nothing wrong. A *contradiction* is a cable whose ends don't
touch in the discovered layout. It's listed with its loop, and at least one cable on that loop is wrong.
Which loops are listed can depend on the messages' timing, and the cables to check first are only a hint.
An *overlap* is a place that several panels claim. Panels that are cut off from the anchor are listed,
but their cables aren't checked.

## Wall files

A panel's arrow is `^`, `>`, `v` or `<`. Its connectors are `top`, `right`, `bottom` and `left`, and turn
with it. The first panel is the anchor, until an `anchor` line chooses another. The anchor's top is the
picture's top, unless an `arrow` line says otherwise. `#` starts a comment.

| Line | What happens |
|-|-|
| `row A^ B> . Cv` | Hangs the next row. A dot is a gap. Panels that touch are cabled correctly. |
| `hang D< 2 0` | Hangs one panel in the same way, at a column and a row, counted from 0. |
| `remove A`, `swap A B`, `turn A>` | Takes panels down, moves them or turns them. They lose power and their old cables. |
| `reboot A` | Restarts a panel. |
| `anchor B` | Makes another panel the anchor. |
| `arrow B>` | Says that B's arrow really points right, and turns each later report to match. |
| `cable A.right B.top` | Joins any two connectors, in place of the cables that they had. |
| `unplug A.right` | Removes a cable. |
| `replug A.right A.top` | Exchanges the plugs in two connectors of one panel, which keeps its power. One may be empty. |
| `loss 30` | Loses that percentage of messages from now on. |
| `wait 5` | Lets ticks pass, so that the next change can come in the middle of a survey. More than 1,000,000 on one line is bad input. |
| `show` | Waits for the wall to settle, and draws it. The end of the file does so too. |

## Which way is up

If the anchor hangs sideways, so does the whole picture. Read any panel's arrow on the wall, and type it
in as `arrow B>`. Each later report is then turned, by quarter turns, so that it draws B with that arrow.
The line is taken on trust, and never compared with how the file hung B.

The width and height, the layout and every printed place and arrow turn together. Places still count
from the top left, and the test pattern is upright. Connectors keep their names, and problems and repairs
keep their order. The line moves no panel, takes no time and starts no survey.

Only the latest `arrow` line counts. It lasts through swaps, reboots, changes of cable and a new anchor.
It's forgotten once a `remove` or a `turn` line names its panel, and an earlier one doesn't come back.
With none in force, or while its panel is cut off, the anchor's top is the picture's top.

## Repairs

`--repair` ends each drawn report with advice, in lines that can be added to the wall file at that point.
It changes nothing else. The advice comes only from the cables that the survey found, so it ignores
panels that are cut off, and is the same whatever the loss, delay and seed.

Each repair ends with its layout, exactly as the repaired wall's report would print it, but behind `#`,
so that all the indented lines can be pasted. Each other line's comment gives its panel in that layout,
and a `cable` line's gives both, in the line's order. An `arrow` line turns each repair's comments and
layout as it would that repaired wall's report, which can be another way than the faulty report above
them.

A repair pulls some cables, and then replugs some panels, once each at most. Each pull and each replug
is a *step*. It leaves no contradiction or overlap, and cuts no panel off. The best repairs have the
fewest steps, and among those the fewest pulls. After its steps, each has a `cable` line for each two
panels that would touch without a cable.

The best repairs are all counted, and ordered by the width times the height of their layouts, smallest
first. Ties go by the order that their panels were first hung, and then top, right, bottom, left. The
first 20 are listed. **That order is a guess that favors compact walls, and the right repair can still be
left out.** One of these lines may take the place of the repairs:

| Advice | When |
|-|-|
| `The connected panels need no repair.` | There's no line to list. |
| `No repair of 4 steps or fewer.` | There's none that short. Longer ones aren't looked for. |
| `Gave up looking for a repair.` | The search passed its limit. It then lists none of what it had found. |

## Time and memory

The search for a repair is limited to 20 million visits to panels and plugs, which take about one to
three seconds. Long chains of panels can reach that limit, since there are so many ways to bend them, but
so can other walls. The search gives up on a 28 by 4 wall with each row's two ends cabled together.

On a filled 32 by 18 wall with up to four panels replugged, and on 100 by 100 with one, the search
finishes well within 10 seconds. The hardest such wall that was tried took under a twentieth of the
limit. With the default options the whole run is within 10 seconds too, but a slow network takes longer
to simulate. A correct 100 by 100 wall takes about 35 seconds with `--delay 50`.

The simulation's time grows with the number of panels times the longest path, so a row of 10,000 takes
half a minute, where a square takes a second. 10,000 panels need about 20 MB in each of the shapes that
`slow/memory.sh tmp/main` measures.

## How the panels do it

src/panel.stet has all of a panel's rules. In a *survey*, coordinates spread from the anchor, each
panel's findings flow back to it, and it sends out the wall's outline. Panels repeat their messages,
in case any are lost. A reboot or a change at a connector voids the survey, and the anchor starts
another, as it also does if one takes too long. The wall has *settled* once no survey is due or under way.

## What's proved, and what's tested

`stet prove` checks the proofs, and `stet test --scripts` runs the tests. The tests use examples, walls of
10,000 panels, and random walls with changes in mid-survey, which they compare with a plain model
(src/crew.tests). Each feature's tests of the whole command are in a file in test/, and a module's own
tests are beside it in src/.

Below, cabling is *correct* if every cable joins two connectors that really touch. What's proved of a
settled wall holds whatever was lost, delayed or changed on the way, and is about the panels that cables
connect to the anchor.

### Each panel finds its place
It's proved that on a settled wall with correct cabling, each panel knows where it really hangs and how
it's turned, as seen from the anchor (src/settled.stet). With any cabling, the anchor has gathered each
panel once, and no other. They all show the same outline, which holds them all and is no larger than it
need be (src/gathering.stet and src/messages.stet).

### Every pixel has its own position
It's proved that on a settled wall with correct cabling, no two pixels share a position, however the
picture is turned (src/picture.stet). Each pixel of a panel inside its outline maps into the picture,
within that panel's own square. Pixels that are neighbors on a panel, or meet at a seam, are neighbors in
the picture (src/pixels.stet). The drawing is only tested.

### Surveys are never mixed
It's proved that a panel never combines coordinates and an outline from different surveys, whatever
messages reach it. It gets coordinates at most once in a survey, even if it reboots or is moved. Unless
it loses power, it keeps its picture until a later survey gives it another (src/panel.stet).

### The wall settles, and stays settled
It's only tested that a wall settles once messages get through, and that the network loses and delays
them as was asked. It's proved that a settled wall stays settled as time passes, with no change to any
panel's picture, and that no message outlives its cable (src/network.stet).

### Faults are reported, and a correct wall is never accused
It's proved that a settled wall is called sound only if every cable's ends touch in the discovered
layout, no two panels share a place and none is cut off. A wall with correct cabling has no contradiction
or overlap found, and is called sound if it's all connected to its anchor (src/soundness.stet and
src/report.stet). After carrying out a file, the command exits with 0 exactly when its last report found
the wall sound, provided that its output could be written.

It's only tested that the report lists each contradiction, overlap and panel that's cut off, once. So are
the loops, the hints, and the choice among exit codes 1, 2 and 3.

### A repair mends the wall
On every call, a proved check looks at each repair before it's listed (src/repair.stet and
src/tracing.stet). Its steps are tried on a copy of the surveyed cables, which is then laid out from the
anchor. Every panel has a place of its own there, and every cable's ends touch. The ends of each new
cable are proved to touch too. If that layout, turned some way, is how the panels hang, it's proved that
the copy and the new cables are correct. Only the crew can see whether it is.

Making the copy, trying steps on it and printing the repair are only tested. The tests add a repair's
lines to the wall, and check that they're accepted, leave no fault or missing cable, cut nothing off and
have true comments. The wall is then drawn with exactly that repair's layout, and the connected panels
are correctly cabled exactly when that layout, turned some way, is how they hang.

### The best repairs are listed
The search is only tested. On walls of up to 12 panels, it finds just the repairs that trying every
choice of steps does, in order. Undoing a single replug that made a fault is among them, and on a 16 by 9
wall that's chained back and forth, it's always among the 20 that are listed. The search finishes at the
sizes above, and gives up at its limit (test/repair.sh).

It's proved that a wall gets advice only if it has settled, and advice was asked for. It's only tested
that the advice depends on the cables alone, and changes nothing else that's printed.

### An `arrow` line only turns the picture
It's proved that on a settled wall with correct cabling, a true `arrow` line for any panel chooses the
turn that shows them all just as they hang, whichever is the anchor (src/picture.stet). The line changes
nothing on the wall or the network but the arrow in force. That lasts until the next one, or until its
panel is removed or turned, and there's then none (src/wall.stet).

It's only tested that every printed place and arrow makes that turn while the pattern stays upright, and
that adding such lines to a file changes no tick, message, survey, fault, plug to move or exit code.

### Each line of a file does what it says
It's proved that an action that isn't refused does what was asked to the panels or connectors that it
names (src/wall.stet). A panel that's removed, turned, swapped or rebooted loses its picture, and no other
panel moves or goes dark. A `replug` exchanges its two plugs, and moves no other. No action but `cable`
and `replug` can miscable a wall, and time alone changes no cable. The anchor, if there is one, hangs on
the wall.

It's only tested that a file is read correctly, that every line is carried out in order, and that the
same input gives the same output. The tests also check that an action is refused exactly when it can't be
done, changes no cable that it shouldn't, and leaves the right panel as the anchor, and that a panel
that's hung, swapped or turned is cabled to all its neighbors.

### Where the proofs stop
The proofs begin with each action that a wall is given, and end with the verdict and each pixel's
position, so they say nothing of the file or of the printed text. They take as given the way that a
connector points (`Pose.heading_of`) and what counts as settled (`Network.is_settled`), which are both
tested. They cover the runs that don't panic. Overflow and indexes are checked at run time wherever the
compiler hasn't ruled them out, and so is the rule that a panel is only put up once, and in an empty place.
