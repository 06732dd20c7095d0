# Light tiles

Square light panels, hung in any order and any way up, work out where they are from the edges that
they touch. Each knows only which of its four connectors meets which of a neighbor's. This command
simulates them on a network that loses, delays and reorders messages, draws what they discover, and
lists impossible cabling.

    stet build
    tmp/main examples/stage.wall

```text
Settled by tick 10, with 0 of 50 messages lost.
Survey 1 from anchor A found 6 panels, 3 wide and 2 high.

   0   1   2
0  A^  B>  Cv
1  D<  Ev  F>

+----------+----------+----------+
|a b c d e |f g h i j |k l m n o |
|01. . //. |. //. \\. |. \\. . 01|
|02. //. . |//. . . \\|. . \\. 02|
|03//. . //|. . /\. . |\\. . \\03|
|04. . //. |. //. \\. |. \\. . 04|
+----------+----------+----------+
|05. . \\. |. \\. //. |. //. . 05|
|06\\. . \\|. . \/. . |//. . //06|
|07. \\. . |\\. . . //|. . //. 07|
|08. . \\. |. \\. //. |. //. . 08|
|a b c d e |f g h i j |k l m n o |
+----------+----------+----------+

No contradictions or overlaps.
```

Try also a wall that's repaired on a slow network, and one with two plugs crossed:

    tmp/main examples/repairs.wall --delay 8 --seed 7
    tmp/main examples/crossed.wall

With no file, it reads standard input, and `--help` lists the options. The exit code describes the wall
as the file leaves it: 0 if it's sound, 1 if it has a fault, a panel that's cut off or no anchor, and 3
if it didn't settle. Bad input gives 2.

## Wall files

A panel is written as its name and an arrow, `^`, `>`, `v` or `<`, for where its own top edge points.
Its connectors are `top`, `right`, `bottom` and `left`, and turn with it. The first panel is the anchor,
and the anchor's top is the picture's top. `#` starts a comment.

| Line | What happens |
|-|-|
| `row A^ B> . Cv` | Hangs the next row. A dot is a gap. Panels that touch are cabled correctly. |
| `hang D< 2 0` | Hangs one panel in the same way, at a column and a row, counted from 0. |
| `remove A`, `swap A B`, `turn A>` | Takes panels down, moves them or turns them. They lose power and their old cables. |
| `reboot A` | Restarts a panel. |
| `anchor B` | Makes another panel the anchor. |
| `cable A.right B.top` | Joins any two connectors, in place of the cables that they had. |
| `unplug A.right` | Removes a cable. |
| `loss 30` | Loses that percentage of messages from now on. |
| `wait 5` | Lets ticks pass, so that the next change can come in the middle of a survey. |
| `show` | Waits for the wall to settle, and draws it. The end of the file does so too. |

## How the panels do it

src/panel.stet has all of a panel's rules. In a *survey*, coordinates spread from the anchor, each
panel's findings flow back to it, and it sends out the wall's outline. Panels repeat their messages,
in case any are lost. A reboot or a change at a connector voids the survey, and the anchor starts
another, as it also does if one stalls.

A *contradiction* is a cable whose ends don't touch in the discovered layout. It's listed with its loop,
and at least one cable on that loop is wrong. Which loops are listed can depend on the messages'
timing, and the cables to check first are only a hint. An *overlap* is a place that several panels
claim. No panel can detect wrong cabling that describes some other possible wall, so that wall is drawn.

## What's proved, and what's tested

Proved:
- A panel never combines coordinates and an outline from different surveys, whatever messages reach it.
  It gets coordinates at most once in a survey, even if it reboots or is moved.
- A panel that takes its coordinates from a correctly placed neighbor that it touches is correctly placed.
- Each pixel of a panel inside the outline maps into the picture. No two pixels of one panel, or of panels
  in different places, share a position, and pixels that meet at a seam are neighbors in the picture.
- Of the cables and panels that the fault finder is given, it returns exactly the cables whose ends don't
  touch, and the places that hold more than one panel.

Only tested, on random walls against plain models, with changes in mid-survey, and on 10,000 panels:
- The whole wall settles and stays settled, with every panel correctly placed and an exact outline.
- The anchor gathers every connected panel and cable, and no survey's name is used twice.
- A fault is reported exactly when the cabling is impossible.
- The loops, the hints, the drawing and the reading of wall files.

Overflow and indexes are checked at run time wherever the compiler hasn't ruled them out.
