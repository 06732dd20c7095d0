// The `arrow` line, which says which way is up.
import server/scenarios { CommandResult }
import /src/main { expect_advice, expect_output, expect_refusal, run_tool }

// What it turns

test "an arrow rights a wall whose anchor hangs sideways" with scenarios {
  input = """
    row A> B^ Cv
    row D^ E^ F<
    arrow A>
    """
  output = """
    Settled by tick 10, with 0 of 50 messages lost.
    Survey 1 from anchor A found 6 panels, 3 wide and 2 high.

       0   1   2
    0  A>  B^  Cv
    1  D^  E^  F<

    +------+------+------+
    |a b c |d e f |g h i |
    |01//. |. /\\. |. \\\\01|
    |02. . |//. \\\\|. . 02|
    +------+------+------+
    |03. . |\\\\. //|. . 03|
    |04\\\\. |. \\/. |. //04|
    |a b c |d e f |g h i |
    +------+------+------+

    No contradictions or overlaps.
    """
  expect_output(input, 0, output, "--pixels 3")
}

test "faults and repairs turn with the picture" with scenarios {
  input = """
    row A> B> Cv D^
    row E< F^ G^ H>
    row I^ J^ K< Lv
    arrow B>
    replug G.right G.bottom
    """
  output = """
    Settled by tick 16, with 0 of 166 messages lost.
    Survey 1 from anchor A found 12 panels, 4 wide and 3 high.

       0      1      2      3
    0  A>     B>     Cv     D^
    1  E<     F^     G^     H>+Kv
    2  I^     J^     .      Lv

    +--+--+--+--+
    |a |b |c |d |
    +--+--+--+--+
    |01|. |. |!!|
    +--+--+--+--+
    |a |b |  |d |
    +--+--+--+--+

    Contradiction: G.bottom-H.bottom puts Hv at (2,2), but the survey has H> at (3,1).
      Loop: G H D C
    Contradiction: J.right-K.top puts K< at (2,2), but the survey has Kv at (3,1).
      Loop: J K G C B F
    Contradiction: K.bottom-L.right puts L> at (3,0), but the survey has Lv at (3,2).
      Loop: K L H D C G
    Cables to check first: C.left-D.left, D.bottom-H.left, G.right-K.right, G.bottom-H.bottom, H.right-L.bottom, J.right-K.top, K.bottom-L.right
    Overlap at (3,1): H K

    Repair 1 of 1:
      replug G.right G.bottom  # G^ at (2,1)
      #    0   1   2   3
      # 0  A>  B>  Cv  D^
      # 1  E<  F^  G^  H>
      # 2  I^  J^  K<  Lv
    """
  expect_output(input, 1, output, "--repair --pixels 1")
}

test "each repair's comments are turned as that repaired wall would be" with scenarios {
  input = """
    row A^ B> Cv
    row D< E^ F>
    row G^ Hv I<
    replug E.left E.right
    unplug A.right
    arrow E^
    """
  advice = """
    Repair 1 of 2:
      replug E.top E.bottom  # E^ at (1,1)
      cable A.right B.bottom  # Av at (2,2), B< at (1,2)
      #    0   1   2
      # 0  I>  H^  Gv
      # 1  F<  E^  D>
      # 2  C^  B<  Av
    Repair 2 of 2:
      replug E.right E.left  # E^ at (1,1)
      cable A.right B.bottom  # A^ at (0,0), B> at (1,0)
      #    0   1   2
      # 0  A^  B>  Cv
      # 1  D<  E^  F>
      # 2  G^  Hv  I<
    """
  expect_advice(input, 1, advice)
}

test "faults and repairs turn for a connected panel's arrow, but not for one that's cut off"
    with scenarios {
  input = """
    row A> B^ Cv . Z<
    row D^ E< .
    replug E.top E.right
    arrow Z<
    show
    arrow Cv
    """
  output = """
    Settled by tick 7, with 0 of 31 messages lost.
    Survey 1 from anchor A found 5 panels, 2 wide and 3 high.

       0   1
    0  C>  .
    1  B<  E<
    2  A^  D<

    +--+--+
    |a |  |
    +--+--+
    |01|01|
    +--+--+
    |a |b |
    +--+--+

    Contradiction: D.right-E.right puts E> at (1,1), but the survey has E< at (1,1).
      Loop: D E B A
    Cables to check first: A.top-B.left, A.right-D.top, B.bottom-E.top, D.right-E.right
    Not connected to the anchor: Z

    Repair 1 of 3:
      replug E.top E.right  # Ev at (1,1)
      #    0   1
      # 0  C>  .
      # 1  B<  Ev
      # 2  A^  D<
    Repair 2 of 3:
      replug E.top E.bottom  # E> at (1,1)
      #    0   1
      # 0  C>  .
      # 1  B<  E>
      # 2  A^  D<
    Repair 3 of 3:
      replug E.right E.left  # E< at (1,1)
      #    0   1
      # 0  C>  .
      # 1  B<  E<
      # 2  A^  D<

    Settled by tick 7, with 0 of 31 messages lost.
    Survey 1 from anchor A found 5 panels, 3 wide and 2 high.

       0   1   2
    0  A>  B^  Cv
    1  D^  E^  .

    +--+--+--+
    |a |b |c |
    +--+--+--+
    |a |b |  |
    +--+--+--+

    Contradiction: D.right-E.right puts Ev at (1,1), but the survey has E^ at (1,1).
      Loop: D E B A
    Cables to check first: A.top-B.left, A.right-D.top, B.bottom-E.top, D.right-E.right
    Not connected to the anchor: Z

    Repair 1 of 3:
      replug E.top E.right  # E< at (1,1)
      #    0   1   2
      # 0  A>  B^  Cv
      # 1  D^  E<  .
    Repair 2 of 3:
      replug E.top E.bottom  # Ev at (1,1)
      #    0   1   2
      # 0  A>  B^  Cv
      # 1  D^  Ev  .
    Repair 3 of 3:
      replug E.right E.left  # E^ at (1,1)
      #    0   1   2
      # 0  A>  B^  Cv
      # 1  D^  E^  .
    """
  expect_output(input, 1, output, "--repair --pixels 1")
}

test "a repair can be pasted with its layout, which is turned to suit the arrow" with scenarios {
  input = """
    row Lead> B^ Cv
    row D< Mid^ F>
    row G^ Hv I<
    replug Mid.left Mid.right
    arrow Mid^
    show
      replug Mid.right Mid.left  # Mid^ at (1,1)
      #    0      1      2
      # 0  Lead>  B^     Cv
      # 1  D<     Mid^   F>
      # 2  G^     Hv     I<
    """
  advice = """
    Repair 1 of 2:
      replug Mid.top Mid.bottom  # Mid^ at (1,1)
      #    0      1      2
      # 0  I>     H^     Gv
      # 1  F<     Mid^   D>
      # 2  C^     Bv     Lead<
    Repair 2 of 2:
      replug Mid.right Mid.left  # Mid^ at (1,1)
      #    0      1      2
      # 0  Lead>  B^     Cv
      # 1  D<     Mid^   F>
      # 2  G^     Hv     I<

    The connected panels need no repair.
    """
  expect_advice(input, 0, advice, "--loss 30 --delay 4 --seed 7")
}

// How long it lasts

test "only the latest arrow counts, and it's taken on trust" with scenarios {
  input = """
    row Av B> C^
    row D< . .
    show
    arrow D<
    show
    arrow C>
    """
  output = """
    Settled by tick 7, with 0 of 17 messages lost.
    Survey 1 from anchor A found 4 panels, 3 wide and 2 high.

       0   1   2
    0  .   .   D>
    1  Cv  B<  A^

    +----+----+----+
    |    |    |e f |
    |    |    |. 01|
    +----+----+----+
    |02. |\\\\//|. 02|
    |a b |c d |e f |
    +----+----+----+

    No contradictions or overlaps.

    Settled by tick 7, with 0 of 17 messages lost.
    Survey 1 from anchor A found 4 panels, 3 wide and 2 high.

       0   1   2
    0  Av  B>  C^
    1  D<  .   .

    +----+----+----+
    |a b |c d |e f |
    |01. |//\\\\|. 01|
    +----+----+----+
    |02. |    |    |
    |a b |    |    |
    +----+----+----+

    No contradictions or overlaps.

    Settled by tick 7, with 0 of 17 messages lost.
    Survey 1 from anchor A found 4 panels, 2 wide and 3 high.

       0   1
    0  D^  A<
    1  .   Bv
    2  .   C>

    +----+----+
    |a b |c d |
    |01. |. 01|
    +----+----+
    |    |\\\\02|
    |    |//03|
    +----+----+
    |    |. 04|
    |    |c d |
    +----+----+

    No contradictions or overlaps.
    """
  expect_output(input, 0, output, "--pixels 2")
}

test "an arrow lasts through a swap, a reboot and a new anchor" with scenarios {
  input = """
    row A< B> Cv
    row D^ E> F<
    arrow Cv
    wait 3
    swap C D
    reboot C
    anchor E
    """
  output = """
    Settled by tick 32, with 39 of 128 messages lost.
    Survey 2 from anchor E found 6 panels, 3 wide and 2 high.

       0   1   2
    0  A<  B>  D^
    1  Cv  E>  F<

    +--+--+--+
    |a |b |c |
    +--+--+--+
    |a |b |c |
    +--+--+--+

    No contradictions or overlaps.
    """
  expect_output(input, 0, output, "--pixels 1 --loss 30 --delay 4 --seed 7")
}

test "an arrow is forgotten once its panel is turned or removed" with scenarios {
  input = """
    row A> B^ Cv
    arrow B^
    turn C<
    show
    turn B^
    show
    arrow C<
    remove C
    hang C< 2 0
    """
  output = """
    Settled by tick 7, with 0 of 12 messages lost.
    Survey 1 from anchor A found 3 panels, 3 wide and 1 high.

       0   1   2
    0  A>  B^  C<

    +--+--+--+
    |a |b |c |
    +--+--+--+

    No contradictions or overlaps.

    Settled by tick 14, with 0 of 24 messages lost.
    Survey 2 from anchor A found 3 panels, 1 wide and 3 high.

       0
    0  Cv
    1  B<
    2  A^

    +--+
    |a |
    +--+
    |01|
    +--+
    |a |
    +--+

    No contradictions or overlaps.

    Settled by tick 22, with 0 of 36 messages lost.
    Survey 3 from anchor A found 3 panels, 1 wide and 3 high.

       0
    0  Cv
    1  B<
    2  A^

    +--+
    |a |
    +--+
    |01|
    +--+
    |a |
    +--+

    No contradictions or overlaps.
    """
  expect_output(input, 0, output, "--pixels 1")
}

test "an arrow waits while its panel is cut off" with scenarios {
  input = """
    row A< B^ C>
    arrow C>
    unplug B.right
    show
    cable B.right C.bottom
    """
  output = """
    Settled by tick 4, with 0 of 5 messages lost.
    Survey 1 from anchor A found 2 panels, 1 wide and 2 high.

       0
    0  A^
    1  B>

    +--+
    |a |
    +--+
    |a |
    +--+

    Not connected to the anchor: C

    Settled by tick 12, with 0 of 18 messages lost.
    Survey 2 from anchor A found 3 panels, 3 wide and 1 high.

       0   1   2
    0  A<  B^  C>

    +--+--+--+
    |a |b |c |
    +--+--+--+

    No contradictions or overlaps.
    """
  expect_output(input, 0, output, "--pixels 1")
}

// What it can't do

test "an arrow after the last show gives an unsettled wall no more time" with scenarios {
  unsettled = "The wall hasn't settled by tick 4. Lower the loss or raise --ticks.\n"
  input = "row A> B^ C^\nshow\n"
  expect run_tool(input, "--ticks 4") == CommandResult { exit_code: 3, stdout: unsettled }
  expect run_tool("{input}arrow A>\narrow B^", "--ticks 4")
    == CommandResult { exit_code: 3, stdout: "{unsettled}\n{unsettled}" }

  // A second show does wait again.
  expect run_tool("{input}arrow A>\nshow", "--ticks 4").exit_code == 0
  expect run_tool("{input}show\narrow A>", "--ticks 4").exit_code == 0
}

test "an unsettled wall that's reported again for an arrow still gets no advice" with scenarios {
  input = """
    row A> B^ Cv
    show
    arrow A>
    """
  output = """
    The wall hasn't settled by tick 4. Lower the loss or raise --ticks.

    The wall hasn't settled by tick 4. Lower the loss or raise --ticks.
    """
  expect_output(input, 3, output, "--repair --pixels 1 --ticks 4")
}

test "an arrow line needs an arrow, and a panel that's still on the wall" with scenarios {
  expect_refusal("row A> B^\nshow\nremove B\narrow B^\n", "line 4: B isn't on the wall")

  wanted = "a name of letters, digits and underscores, and then ^, >, v or <"
  expect_refusal("row A> B^\narrow A\n", "line 2: expected {wanted}, but found \"A\"")
}
