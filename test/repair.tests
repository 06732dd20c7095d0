// The advice that --repair gives. arrow.tests has how an `arrow` line turns it.
import server/scenarios
import /src/main { expect_advice, expect_output, expect_refusal, run_on_file }

const stage: Str = embed "../examples/stage.wall"
const curled_advice: Str = embed "expected/curled.txt"
const chain_output: Str = embed "expected/chain.txt"

// What a repair does

test "two crossed plugs have one repair" with scenarios {
  input = """
    row A^ B> Cv D^
    row E< F^ G^ H>
    row I^ J^ K< Lv
    replug F.right F.bottom
    """
  advice = """
    Repair 1 of 1:
      replug F.right F.bottom  # F^ at (1,1)
      #    0   1   2   3
      # 0  A^  B>  Cv  D^
      # 1  E<  F^  G^  H>
      # 2  I^  J^  K<  Lv
    """
  expect_advice(input, 1, advice)
}

test "two crossed cables are pulled and run again, on a poor network" with scenarios {
  input = """
    row A^ B^ C^ D^
    row E^ F^ G^ H^
    row I^ J^ K^ L^
    row M^ N^ O^ P^
    cable F.right K.left
    cable J.right G.left
    """
  advice = """
    Repair 1 of 1:
      unplug F.right  # F^ at (1,1)
      unplug G.left  # G^ at (2,1)
      cable F.right G.left  # F^ at (1,1), G^ at (2,1)
      cable J.right K.left  # J^ at (1,2), K^ at (2,2)
      #    0   1   2   3
      # 0  A^  B^  C^  D^
      # 1  E^  F^  G^  H^
      # 2  I^  J^  K^  L^
      # 3  M^  N^  O^  P^
    """
  expect_advice(input, 1, advice, "--loss 30 --delay 4 --seed 7")
}

test "a cable between two connectors of a lone panel is pulled" with scenarios {
  input = """
    row A>
    cable A.top A.left
    """
  output = """
    Settled by tick 2, with 0 of 4 messages lost.
    Survey 1 from anchor A found 1 panel, 1 wide and 1 high.

       0
    0  A^

    +----+
    |a b |
    |a b |
    +----+

    Contradiction: A.top-A.left puts A< at (0,-1), but the survey has A^ at (0,0).
      Loop: A
    Cables to check first: A.top-A.left

    Repair 1 of 1:
      unplug A.top  # A^ at (0,0)
      #    0
      # 0  A^
    """
  expect_output(input, 1, output, "--repair --pixels 2")
}

test "a sound wall is told of a forgotten cable" with scenarios {
  input = """
    row A^ B> Cv
    row D< Ev F>
    unplug E.bottom
    """
  advice = """
    Repair 1 of 1:
      cable B.right E.bottom  # B> at (1,0), Ev at (1,1)
      #    0   1   2
      # 0  A^  B>  Cv
      # 1  D<  Ev  F>
    """
  expect_advice(input, 0, advice)
}

test "advice can replug the anchor and ignores what's cut off, but needs an anchor" with scenarios {
  input = """
    row A^ B^ C^ D^ . Z^
    row E^ F^ G> H^
    row I^ J^ K^ L^
    replug A.right A.top
    replug G.top G.right
    cable E.left L.right
    show
    remove A
    """
  advice = """
    Repair 1 of 2:
      unplug E.left  # E^ at (0,1)
      replug A.top A.right  # A^ at (0,0)
      replug G.top G.right  # G> at (2,1)
      #    0   1   2   3
      # 0  A^  B^  C^  D^
      # 1  E^  F^  G>  H^
      # 2  I^  J^  K^  L^
    Repair 2 of 2:
      unplug E.left  # E< at (1,3)
      replug A.right A.bottom  # A^ at (0,3)
      replug G.top G.right  # G^ at (1,1)
      #    0   1   2
      # 0  D<  H<  L<
      # 1  C<  G^  K<
      # 2  B<  F<  J<
      # 3  A^  E<  I<
    """
  expect_advice(input, 1, advice)
}

// Where the cables can't tell what's right

test "both repairs are listed if cables can't show which way a panel points" with scenarios {
  input = """
    row A^ B> Cv
    row D< E^ F>
    row G^ Hv I<
    replug E.left E.right
    show
    replug E.right E.left  # E^ at (1,1)
    """
  advice = """
    Repair 1 of 2:
      replug E.top E.bottom  # Ev at (1,1)
      #    0   1   2
      # 0  A^  B>  Cv
      # 1  D<  Ev  F>
      # 2  G^  Hv  I<
    Repair 2 of 2:
      replug E.right E.left  # E^ at (1,1)
      #    0   1   2
      # 0  A^  B>  Cv
      # 1  D<  E^  F>
      # 2  G^  Hv  I<

    The connected panels need no repair.
    """
  expect_advice(input, 0, advice)
}

test "layouts tell two repairs apart when the anchor is the miswired panel" with scenarios {
  input = """
    row A^ B^ C^
    row D^ E^ F^
    row G^ H^ I^
    anchor E
    replug E.left E.right
    """
  advice = """
    Repair 1 of 2:
      replug E.top E.bottom  # E^ at (1,1)
      #    0   1   2
      # 0  Iv  Hv  Gv
      # 1  Fv  E^  Dv
      # 2  Cv  Bv  Av
    Repair 2 of 2:
      replug E.right E.left  # E^ at (1,1)
      #    0   1   2
      # 0  A^  B^  C^
      # 1  D^  E^  F^
      # 2  G^  H^  I^
    """
  expect_advice(input, 1, advice)
}

test "the only repair's layout shows that it's wrong, though its comment is true" with scenarios {
  input = """
    row A^ B^ C^
    row D^ E^ F^
    row G^ H^ I^
    replug E.top E.right
    replug E.top E.bottom
    arrow E^
    """
  advice = """
    Repair 1 of 1:
      replug E.top E.left  # E^ at (1,1)
      #    0   1   2
      # 0  G>  D>  A>
      # 1  H>  E^  B>
      # 2  I>  F>  C>
    """
  expect_advice(input, 1, advice)
}

test "a new cable's comment shows the panel that's wrong, though it's the second" with scenarios {
  input = """
    row A^ B^ C^
    row D^ E^ F^
    row G^ H^ I^
    unplug F.bottom
    replug I.left I.top
    """
  advice = """
    Repair 1 of 1:
      cable F.bottom I.right  # F^ at (2,1), I< at (2,2)
      #    0   1   2
      # 0  A^  B^  C^
      # 1  D^  E^  F^
      # 2  G^  H^  I<
    """
  expect_advice(input, 0, advice)
}

test "a wall that's cabled as seen from behind is drawn mirrored, and needs no repair"
    with scenarios {
  input = """
    row A^ B^ C^
    row D^ E^ F^
    row G^ H^ I^
    replug A.left A.right
    replug B.left B.right
    replug C.left C.right
    replug D.left D.right
    replug E.left E.right
    replug F.left F.right
    replug G.left G.right
    replug H.left H.right
    replug I.left I.right
    """
  output = """
    Settled by tick 13, with 0 of 99 messages lost.
    Survey 1 from anchor A found 9 panels, 3 wide and 3 high.

       0   1   2
    0  C^  B^  A^
    1  F^  E^  D^
    2  I^  H^  G^

    +--+--+--+
    |a |b |c |
    +--+--+--+
    |01|. |01|
    +--+--+--+
    |a |b |c |
    +--+--+--+

    No contradictions or overlaps.

    The connected panels need no repair.
    """
  expect_output(input, 0, output, "--repair --pixels 1")
}

// The order and the limits

test "the 20 most compact repairs are listed, and all are counted" with scenarios {
  input = """
    row A^ B^ C^ D^ E^ F^ G^ H^ I^
    replug C.right C.bottom
    replug E.right E.bottom
    replug G.right G.bottom
    """
  expect_advice(input, 1, curled_advice.trim_suffix("\n"))
}

test "the right repair of a chained wall comes first of 43, as the most compact" with scenarios {
  input = """
    row A^ B^ C^ D^ E^ F^ G^ H^ I^ J^
    row K^ L^ M^ N^ O^ P^ Q^ R^ S^ T^
    unplug A.bottom
    unplug B.bottom
    unplug C.bottom
    unplug D.bottom
    unplug E.bottom
    unplug F.bottom
    unplug G.bottom
    unplug H.bottom
    unplug I.bottom
    replug L.top L.left
    """
  expect_output(input, 1, chain_output.trim_suffix("\n"), "--repair --pixels 1")
}

test "five steps are too many, and four aren't" with scenarios {
  input = """
    row A0^ A1^ A2^ A3^ A4^ A5^ A6^ A7^ A8^ A9^ A10^
    row B0^ B1^ B2^ B3^ B4^ B5^ B6^ B7^ B8^ B9^ B10^
    row C0^ C1^ C2^ C3^ C4^ C5^ C6^ C7^ C8^ C9^ C10^
    replug B1.top B1.right
    replug B3.top B3.right
    replug B5.top B5.right
    replug B7.top B7.right
    replug B9.top B9.right
    show
    replug B9.top B9.right
    """
  advice = """
    No repair of 4 steps or fewer.

    Repair 1 of 1:
      replug B1.top B1.right  # B1^ at (1,1)
      replug B3.top B3.right  # B3^ at (3,1)
      replug B5.top B5.right  # B5^ at (5,1)
      replug B7.top B7.right  # B7^ at (7,1)
      #    0     1     2     3     4     5     6     7     8     9     10
      # 0  A0^   A1^   A2^   A3^   A4^   A5^   A6^   A7^   A8^   A9^   A10^
      # 1  B0^   B1^   B2^   B3^   B4^   B5^   B6^   B7^   B8^   B9^   B10^
      # 2  C0^   C1^   C2^   C3^   C4^   C5^   C6^   C7^   C8^   C9^   C10^
    """
  expect_advice(input, 1, advice)
}

// When there's no advice

test "a wall that doesn't settle gets no advice, and nor does bad input" with scenarios {
  options = "--loss 100 --ticks 50"
  expect run_on_file(stage, "{options} --repair") == run_on_file(stage, options)

  input = "row A^ B^\nrow C^ D^\nshow\nreplug A.right B.bottom\n"
  expect_refusal(input, "line 4: a replug needs two different connectors of one panel", "--repair")
}

test "advice comes once a later line lets the wall settle" with scenarios {
  input = """
    loss 100
    row A^ B>
    show
    loss 0
    """
  output = """
    The wall hasn't settled by tick 40. Lower the loss or raise --ticks.

    Settled by tick 44, with 20 of 25 messages lost.
    Survey 1 from anchor A found 2 panels, 2 wide and 1 high.

       0   1
    0  A^  B>

    +--+--+
    |a |b |
    +--+--+

    No contradictions or overlaps.

    The connected panels need no repair.
    """
  expect_output(input, 0, output, "--repair --pixels 1 --ticks 40")
}

test "an anchor that was removed and hung again gets no advice until one is chosen" with scenarios {
  input = """
    row A^ B> Cv
    remove A
    hang A< 0 0
    show
    anchor C
    """
  output = """
    The wall has no anchor.

    Settled by tick 7, with 0 of 12 messages lost.
    Survey 1 from anchor C found 3 panels, 3 wide and 1 high.

       0   1   2
    0  C^  B<  A>

    +--+--+--+
    |a |b |c |
    +--+--+--+

    No contradictions or overlaps.

    The connected panels need no repair.
    """
  expect_output(input, 0, output, "--repair --pixels 1")
}
