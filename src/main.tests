// These tests run the real main on a simulated machine.
import server/scenarios { CommandResult, run_command }

const stage: Str = embed "../examples/stage.wall"
const repairs: Str = embed "../examples/repairs.wall"
const crossed: Str = embed "../examples/crossed.wall"
const stage_output: Str = embed "../test/expected/stage.txt"
const repairs_output: Str = embed "../test/expected/repairs.txt"
const crossed_output: Str = embed "../test/expected/crossed.txt"
const chain_output: Str = embed "../test/expected/chain.txt"

// Runs `scene` on a new machine, which has `file` saved as walls/test.wall.
fn with_tool(file: [u8], scene: fn()) {
  scenarios.run(main, autostart: false, files: [("walls/test.wall", file)], scene)
}

// Gives the tool a wall file on its standard input.
pub fn run_tool(input: Str, options: Str = "") -> CommandResult {
  var outcome = CommandResult {}
  with_tool([], () => { outcome = run_command(options, input: input) })
  outcome
}

// Gives the tool a wall file by name.
pub fn run_on_file(file: [u8], options: Str = "") -> CommandResult {
  var outcome = CommandResult {}
  with_tool(file, () => { outcome = run_command("walls/test.wall {options}") })
  outcome
}

// Checks that two runs give the same output. They share a machine, since each new one's clock
// starts at the same time, which would hide any use of it.
pub fn expect_to_repeat(file: Str, options: Str) {
  arguments = "walls/test.wall {options}"
  with_tool(file, () => {
    first = run_command(arguments)
    expect run_command(arguments) == first
  })
}

// Checks all that's printed. `output` lacks the last line feed, as a multi-line string does.
pub fn expect_output(input: Str, exit_code: u8, output: Str, options: Str = "") {
  expect run_tool(input, options) == CommandResult { exit_code, stdout: "{output}\n" }
}

// Checks one part of what's printed, for a wall that's small enough to settle soon.
pub fn expect_report(input: Str, exit_code: u8, part: Str, options: Str = "") {
  outcome = run_tool(input, "--ticks 500 {options}")
  expect outcome.exit_code == exit_code and outcome.stderr == ""
  expect outcome.stdout.contains(part)
}

// Checks the advice in all of a file's reports, and that nothing else depends on asking for it.
pub fn expect_advice(input: Str, exit_code: u8, advice: Str, options: Str = "") {
  outcome = run_tool(input, "--repair {options}")
  expect outcome.exit_code == exit_code and outcome.stderr == ""

  paragraphs = outcome.stdout.trim_suffix("\n").split_text("\n\n")
  expect paragraphs.filter(each => is_advice(each)).join("\n\n") == advice
  stdout = paragraphs.filter(each => not is_advice(each)).join("\n\n") + "\n"
  expect run_tool(input, options) == CommandResult { ..outcome, stdout }
}

fn is_advice(paragraph: Str) -> Bool {
  ["Repair 1 of ", "No repair of ", "The connected "].any(start => paragraph.starts_with(start))
}

// Checks that the input is refused with just this message, and that nothing is drawn.
pub fn expect_refusal(input: Str, message: Str, options: Str = "") {
  expect run_tool(input, options) == CommandResult { exit_code: 2, stderr: "tiles: {message}\n" }
}

test "the examples" with scenarios {
  expect run_on_file(stage) == CommandResult { stdout: stage_output }
  expect run_tool(repairs) == CommandResult { stdout: repairs_output }
  expect run_tool(crossed) == CommandResult { exit_code: 1, stdout: crossed_output }
}

test "the anchor's top is the picture's top" with scenarios {
  expect_report("row A^ B>\nanchor B", 0, "   0\n0  B^\n1  A<\n")
}

test "panels that are cut off are listed, but not those that were removed" with scenarios {
  expect_report("row A^ B^ C^ D^\nremove B", 1, "\nNot connected to the anchor: C D\n")
  expect_report("row A^ B^\nremove A", 1, "The wall has no anchor.\n")
  expect_report("row A^ B^\nremove A\nhang A^ 0 0", 1, "The wall has no anchor.\n")
  expect_report("", 1, "The wall has no anchor.\n")
}

test "an overlap alone is a fault, and so is a contradiction alone" with scenarios {
  curled = "row A^ B^ . E^\nrow C^ D^\ncable C.top E.bottom"
  expect_report(curled, 1, "+\n\nOverlap at (0,0): A E\n")
  expect_report(curled, 1, "\n0  A^+E^  B^\n")
  expect_report("row A^\ncable A.left A.right", 1, "+\n\nContradiction: A.right-A.left ")
}

test "a missing cable is no fault if there's a way around it" with scenarios {
  expect_report("row A^ B^\nrow C^ D^\nunplug A.right", 0, "0  A^  B^\n1  C^  D^\n")
}

test "a fault that's mended is forgotten" with scenarios {
  input = "row A^ B^\nrow C^ D^\ncable B.bottom D.right\nshow\ncable B.bottom D.top"
  expect_report(input, 0, "Contradiction: ")
}

test "a replug in mid-survey acts as the cable lines that give the same cabling" with scenarios {
  start = "row A^ B^\nrow C^ D^\ncable D.right D.bottom\nwait 6\n"
  alike: List<(Text, Text)> = [
    ("replug A.right A.bottom", "cable A.right C.top\ncable A.bottom B.left"),
    ("replug B.top B.left", "cable B.top A.right"),
    ("replug B.left B.top", "cable B.top A.right"),
    ("replug D.top D.right", "cable D.top D.bottom\ncable D.right B.bottom"),
    ("replug D.right D.bottom", "cable D.bottom D.right"),
  ]
  options = "--loss 30 --delay 3"
  for (replug, cables) in alike {
    outcome = run_tool(start + replug, options)
    expect outcome.exit_code == 1 and outcome == run_tool(start + cables, options)
  }
}

test "a last show isn't printed twice" with scenarios {
  expect run_tool("{stage}show\n").stdout == stage_output
}

test "a wall that doesn't settle isn't drawn" with scenarios {
  stdout = "The wall hasn't settled by tick 50. Lower the loss or raise --ticks.\n"
  expect run_on_file(stage, "--loss 100 --ticks 50") == CommandResult { exit_code: 3, stdout }
}

test "a wall that didn't settle does so once a later line lowers the loss" with scenarios {
  expect_report("loss 100\nrow A^ B^\nshow\nloss 0", 0, "hasn't settled by tick 500.")
}

test "the slowest cables give the same picture" with scenarios {
  outcome = run_on_file(stage, "--delay 1000")
  expect outcome.stdout.cut_text("\n\n").1 == stage_output.cut_text("\n\n").1
  expect run_on_file(stage, "--delay 1001").exit_code == 2
}

test "the same file and options give the same output, and each option counts" with scenarios {
  options = "--loss 50 --delay 9 --seed 7 --pixels 2"
  expect_to_repeat(stage, options)

  outcome = run_on_file(stage, options)
  expect outcome.exit_code == 0
  for number in ["50", "9", "7", "2"] {
    other = run_on_file(stage, options.replace(number, "3"))
    expect other.exit_code == 0 and other.stdout != outcome.stdout
  }
}

test "a mistake after a show is explained, and nothing is drawn" with scenarios {
  keywords =
    "row, hang, remove, swap, turn, reboot, anchor, arrow, cable, unplug, replug, loss, wait, show"
  mistakes: List<(Text, Text)> = [
    ("hang A^ 5 5", "A is already on the wall"),
    ("hang C^ 1 0", "B already hangs in that place"),
    ("swap A A", "a swap needs two different panels"),
    ("cable A.top A.top", "a cable needs two different connectors"),
    ("unplug A.top", "A.top has no cable"),
    ("replug A.right B.left", "a replug needs two different connectors of one panel"),
    ("replug A.right A.right", "a replug needs two different connectors of one panel"),
    ("replug A.top A.left", "neither A.top nor A.left has a cable"),
    ("replug C.top C.left", "C isn't on the wall"),
    ("arrow C^", "C isn't on the wall"),
    ("dim A", "expected one of {keywords}, but found \"dim\""),
  ]
  for (line, reason) in mistakes {
    expect_refusal("row A^ B^\nshow\n{line}", "line 3: {reason}")
  }
}

test "bad input is refused before anything is drawn" with scenarios {
  expect_refusal("row A^\nshow\nreboot B", "line 3: B isn't on the wall")
  expect_refusal("", "\"x\": no such file or folder", "x")
  expect run_on_file([0xe9])
    == CommandResult { exit_code: 2, stderr: "tiles: the wall file isn't UTF-8\n" }
  expect run_on_file(stage, "--delay 0").exit_code == 2
}

test "a comment doesn't hide the lines after it, if they end with a carriage return"
    with scenarios {
  input = "row A^ B^  # the top\rrow C^ D^\rcable A.left B.right\r"
  expect_report(input, 1, "\nContradiction: ")
}

test "two crossed plugs have one repair" with scenarios {
  input = """
    row A^ B> Cv D^
    row E< F^ G^ H>
    row I^ J^ K< Lv
    replug F.right F.bottom
    """
  advice = """
    Repair 1 of 1:
      replug F.right F.bottom  # F^ at (1,1)
      #    0   1   2   3
      # 0  A^  B>  Cv  D^
      # 1  E<  F^  G^  H>
      # 2  I^  J^  K<  Lv
    """
  expect_advice(input, 1, advice)
}

test "both repairs are listed if cables can't show which way a panel points" with scenarios {
  input = """
    row A^ B> Cv
    row D< E^ F>
    row G^ Hv I<
    replug E.left E.right
    show
    replug E.right E.left  # E^ at (1,1)
    """
  advice = """
    Repair 1 of 2:
      replug E.top E.bottom  # Ev at (1,1)
      #    0   1   2
      # 0  A^  B>  Cv
      # 1  D<  Ev  F>
      # 2  G^  Hv  I<
    Repair 2 of 2:
      replug E.right E.left  # E^ at (1,1)
      #    0   1   2
      # 0  A^  B>  Cv
      # 1  D<  E^  F>
      # 2  G^  Hv  I<

    The connected panels need no repair.
    """
  expect_advice(input, 0, advice)
}

test "two crossed cables are pulled and run again, on a poor network" with scenarios {
  input = """
    row A^ B^ C^ D^
    row E^ F^ G^ H^
    row I^ J^ K^ L^
    row M^ N^ O^ P^
    cable F.right K.left
    cable J.right G.left
    """
  advice = """
    Repair 1 of 1:
      unplug F.right  # F^ at (1,1)
      unplug G.left  # G^ at (2,1)
      cable F.right G.left  # F^ at (1,1), G^ at (2,1)
      cable J.right K.left  # J^ at (1,2), K^ at (2,2)
      #    0   1   2   3
      # 0  A^  B^  C^  D^
      # 1  E^  F^  G^  H^
      # 2  I^  J^  K^  L^
      # 3  M^  N^  O^  P^
    """
  expect_advice(input, 1, advice, "--loss 30 --delay 4 --seed 7")
}

test "a sound wall is told of a forgotten cable" with scenarios {
  input = """
    row A^ B> Cv
    row D< Ev F>
    unplug E.bottom
    """
  advice = """
    Repair 1 of 1:
      cable B.right E.bottom  # B> at (1,0), Ev at (1,1)
      #    0   1   2
      # 0  A^  B>  Cv
      # 1  D<  Ev  F>
    """
  expect_advice(input, 0, advice)
}

test "advice can replug the anchor and ignores what's cut off, but needs an anchor" with scenarios {
  input = """
    row A^ B^ C^ D^ . Z^
    row E^ F^ G> H^
    row I^ J^ K^ L^
    replug A.right A.top
    replug G.top G.right
    cable E.left L.right
    show
    remove A
    """
  advice = """
    Repair 1 of 2:
      unplug E.left  # E^ at (0,1)
      replug A.top A.right  # A^ at (0,0)
      replug G.top G.right  # G> at (2,1)
      #    0   1   2   3
      # 0  A^  B^  C^  D^
      # 1  E^  F^  G>  H^
      # 2  I^  J^  K^  L^
    Repair 2 of 2:
      unplug E.left  # E< at (1,3)
      replug A.right A.bottom  # A^ at (0,3)
      replug G.top G.right  # G^ at (1,1)
      #    0   1   2
      # 0  D<  H<  L<
      # 1  C<  G^  K<
      # 2  B<  F<  J<
      # 3  A^  E<  I<
    """
  expect_advice(input, 1, advice)
}

test "the 20 most compact repairs are listed, and all are counted" with scenarios {
  input = """
    row A^ B^ C^ D^ E^ F^ G^ H^ I^
    replug C.right C.bottom
    replug E.right E.bottom
    replug G.right G.bottom
    """
  advice = """
    Repair 1 of 27:
      replug B.right B.bottom  # B^ at (2,1)
      cable A.top H.bottom  # A^ at (1,1), H^ at (1,0)
      cable A.bottom D.bottom  # A^ at (1,1), Dv at (1,2)
      cable A.left F.bottom  # A^ at (1,1), F< at (0,1)
      cable B.top I.bottom  # B^ at (2,1), I^ at (2,0)
      #    0   1   2
      # 0  G<  H^  I^
      # 1  F<  A^  B^
      # 2  Ev  Dv  C>
    Repair 2 of 27:
      replug B.bottom B.left  # B> at (2,1)
      cable A.top H.bottom  # A^ at (1,1), H^ at (1,0)
      cable A.bottom D.bottom  # A^ at (1,1), Dv at (1,2)
      cable A.left F.bottom  # A^ at (1,1), F< at (0,1)
      cable B.left I.bottom  # B> at (2,1), I^ at (2,0)
      #    0   1   2
      # 0  G<  H^  I^
      # 1  F<  A^  B>
      # 2  Ev  Dv  C>
    Repair 3 of 27:
      replug H.right H.bottom  # H< at (0,1)
      cable A.bottom H.right  # A^ at (0,0), H< at (0,1)
      cable B.bottom I.top  # B^ at (1,0), I^ at (1,1)
      cable D.bottom I.right  # D> at (2,1), I^ at (1,1)
      cable F.bottom I.bottom  # Fv at (1,2), I^ at (1,1)
      #    0   1   2
      # 0  A^  B^  C^
      # 1  H<  I^  D>
      # 2  Gv  Fv  E>
    Repair 4 of 27:
      replug H.bottom H.left  # H^ at (0,1)
      cable A.bottom H.top  # A^ at (0,0), H^ at (0,1)
      cable B.bottom I.top  # B^ at (1,0), I^ at (1,1)
      cable D.bottom I.right  # D> at (2,1), I^ at (1,1)
      cable F.bottom I.bottom  # Fv at (1,2), I^ at (1,1)
      #    0   1   2
      # 0  A^  B^  C^
      # 1  H^  I^  D>
      # 2  Gv  Fv  E>
    Repair 5 of 27:
      replug B.top B.right  # B^ at (1,1)
      cable B.bottom I.bottom  # B^ at (1,1), Iv at (1,2)
      #    0   1   2   3
      # 0  .   C<  D^  E^
      # 1  A^  B^  .   F>
      # 2  .   Iv  Hv  G>
    Repair 6 of 27:
      replug B.top B.left  # B< at (1,1)
      cable B.left I.bottom  # B< at (1,1), Iv at (1,2)
      #    0   1   2   3
      # 0  .   C<  D^  E^
      # 1  A^  B<  .   F>
      # 2  .   Iv  Hv  G>
    Repair 7 of 27:
      replug H.top H.right  # H< at (1,1)
      cable A.bottom H.right  # A^ at (1,0), H< at (1,1)
      #    0   1   2   3
      # 0  .   A^  B^  C^
      # 1  Iv  H<  .   D>
      # 2  .   Gv  Fv  E>
    Repair 8 of 27:
      replug H.top H.left  # Hv at (1,1)
      cable A.bottom H.bottom  # A^ at (1,0), Hv at (1,1)
      #    0   1   2   3
      # 0  .   A^  B^  C^
      # 1  Iv  Hv  .   D>
      # 2  .   Gv  Fv  E>
    Repair 9 of 27:
      replug C.top C.bottom  # C^ at (2,2)
      #    0   1   2   3   4
      # 0  .   .   E<  F^  G^
      # 1  .   .   D<  .   H>
      # 2  A^  B^  C^  .   I>
    Repair 10 of 27:
      replug C.top C.left  # C< at (2,0)
      #    0   1   2   3   4
      # 0  A^  B^  C<  D^  E^
      # 1  .   .   .   .   F>
      # 2  .   .   Iv  Hv  G>
    Repair 11 of 27:
      replug C.right C.bottom  # C^ at (2,0)
      #    0   1   2   3   4
      # 0  A^  B^  C^  D^  E^
      # 1  .   .   .   .   F>
      # 2  .   .   Iv  Hv  G>
    Repair 12 of 27:
      replug C.right C.left  # Cv at (2,2)
      #    0   1   2   3   4
      # 0  .   .   E<  F^  G^
      # 1  .   .   D<  .   H>
      # 2  A^  B^  Cv  .   I>
    Repair 13 of 27:
      replug C.bottom C.left  # C> at (2,2)
      #    0   1   2   3   4
      # 0  .   .   E<  F^  G^
      # 1  .   .   D<  .   H>
      # 2  A^  B^  C>  .   I>
    Repair 14 of 27:
      replug E.top E.left  # E^ at (2,2)
      #    0   1   2
      # 0  A^  B^  C^
      # 1  .   .   D>
      # 2  .   .   E^
      # 3  .   .   F>
      # 4  Iv  Hv  G>
    Repair 15 of 27:
      replug E.right E.bottom  # E> at (2,2)
      #    0   1   2
      # 0  A^  B^  C^
      # 1  .   .   D>
      # 2  .   .   E>
      # 3  .   .   F>
      # 4  Iv  Hv  G>
    Repair 16 of 27:
      replug G.top G.bottom  # Gv at (0,2)
      #    0   1   2
      # 0  A^  B^  C^
      # 1  .   .   D>
      # 2  Gv  Fv  E>
      # 3  H>  .   .
      # 4  I>  .   .
    Repair 17 of 27:
      replug G.top G.left  # G> at (2,2)
      #    0   1   2   3   4
      # 0  .   .   A^  B^  C^
      # 1  .   .   .   .   D>
      # 2  Iv  Hv  G>  Fv  E>
    Repair 18 of 27:
      replug G.right G.bottom  # Gv at (2,2)
      #    0   1   2   3   4
      # 0  .   .   A^  B^  C^
      # 1  .   .   .   .   D>
      # 2  Iv  Hv  Gv  Fv  E>
    Repair 19 of 27:
      replug G.right G.left  # G^ at (0,2)
      #    0   1   2
      # 0  A^  B^  C^
      # 1  .   .   D>
      # 2  G^  Fv  E>
      # 3  H>  .   .
      # 4  I>  .   .
    Repair 20 of 27:
      replug G.bottom G.left  # G< at (0,2)
      #    0   1   2
      # 0  A^  B^  C^
      # 1  .   .   D>
      # 2  G<  Fv  E>
      # 3  H>  .   .
      # 4  I>  .   .
    """
  expect_advice(input, 1, advice)
}

test "five steps are too many, and four aren't" with scenarios {
  input = """
    row A0^ A1^ A2^ A3^ A4^ A5^ A6^ A7^ A8^ A9^ A10^
    row B0^ B1^ B2^ B3^ B4^ B5^ B6^ B7^ B8^ B9^ B10^
    row C0^ C1^ C2^ C3^ C4^ C5^ C6^ C7^ C8^ C9^ C10^
    replug B1.top B1.right
    replug B3.top B3.right
    replug B5.top B5.right
    replug B7.top B7.right
    replug B9.top B9.right
    show
    replug B9.top B9.right
    """
  advice = """
    No repair of 4 steps or fewer.

    Repair 1 of 1:
      replug B1.top B1.right  # B1^ at (1,1)
      replug B3.top B3.right  # B3^ at (3,1)
      replug B5.top B5.right  # B5^ at (5,1)
      replug B7.top B7.right  # B7^ at (7,1)
      #    0     1     2     3     4     5     6     7     8     9     10
      # 0  A0^   A1^   A2^   A3^   A4^   A5^   A6^   A7^   A8^   A9^   A10^
      # 1  B0^   B1^   B2^   B3^   B4^   B5^   B6^   B7^   B8^   B9^   B10^
      # 2  C0^   C1^   C2^   C3^   C4^   C5^   C6^   C7^   C8^   C9^   C10^
    """
  expect_advice(input, 1, advice)
}

test "a wall that doesn't settle gets no advice, and nor does bad input" with scenarios {
  options = "--loss 100 --ticks 50"
  expect run_on_file(stage, "{options} --repair") == run_on_file(stage, options)

  input = "row A^ B^\nrow C^ D^\nshow\nreplug A.right B.bottom\n"
  expect_refusal(input, "line 4: a replug needs two different connectors of one panel", "--repair")
}

test "an arrow line needs an arrow, and a panel that's still on the wall" with scenarios {
  expect_refusal("row A> B^\nshow\nremove B\narrow B^\n", "line 4: B isn't on the wall")

  wanted = "a name of letters, digits and underscores, and then ^, >, v or <"
  expect_refusal("row A> B^\narrow A\n", "line 2: expected {wanted}, but found \"A\"")
}

test "an arrow rights a wall whose anchor hangs sideways" with scenarios {
  input = """
    row A> B^ Cv
    row D^ E^ F<
    arrow A>
    """
  output = """
    Settled by tick 10, with 0 of 50 messages lost.
    Survey 1 from anchor A found 6 panels, 3 wide and 2 high.

       0   1   2
    0  A>  B^  Cv
    1  D^  E^  F<

    +------+------+------+
    |a b c |d e f |g h i |
    |01//. |. /\\. |. \\\\01|
    |02. . |//. \\\\|. . 02|
    +------+------+------+
    |03. . |\\\\. //|. . 03|
    |04\\\\. |. \\/. |. //04|
    |a b c |d e f |g h i |
    +------+------+------+

    No contradictions or overlaps.
    """
  expect_output(input, 0, output, "--pixels 3")
}

test "only the latest arrow counts, and it's taken on trust" with scenarios {
  input = """
    row Av B> C^
    row D< . .
    show
    arrow D<
    show
    arrow C>
    """
  output = """
    Settled by tick 7, with 0 of 17 messages lost.
    Survey 1 from anchor A found 4 panels, 3 wide and 2 high.

       0   1   2
    0  .   .   D>
    1  Cv  B<  A^

    +----+----+----+
    |    |    |e f |
    |    |    |. 01|
    +----+----+----+
    |02. |\\\\//|. 02|
    |a b |c d |e f |
    +----+----+----+

    No contradictions or overlaps.

    Settled by tick 7, with 0 of 17 messages lost.
    Survey 1 from anchor A found 4 panels, 3 wide and 2 high.

       0   1   2
    0  Av  B>  C^
    1  D<  .   .

    +----+----+----+
    |a b |c d |e f |
    |01. |//\\\\|. 01|
    +----+----+----+
    |02. |    |    |
    |a b |    |    |
    +----+----+----+

    No contradictions or overlaps.

    Settled by tick 7, with 0 of 17 messages lost.
    Survey 1 from anchor A found 4 panels, 2 wide and 3 high.

       0   1
    0  D^  A<
    1  .   Bv
    2  .   C>

    +----+----+
    |a b |c d |
    |01. |. 01|
    +----+----+
    |    |\\\\02|
    |    |//03|
    +----+----+
    |    |. 04|
    |    |c d |
    +----+----+

    No contradictions or overlaps.
    """
  expect_output(input, 0, output, "--pixels 2")
}

test "an arrow lasts through a swap, a reboot and a new anchor" with scenarios {
  input = """
    row A< B> Cv
    row D^ E> F<
    arrow Cv
    wait 3
    swap C D
    reboot C
    anchor E
    """
  output = """
    Settled by tick 32, with 39 of 128 messages lost.
    Survey 2 from anchor E found 6 panels, 3 wide and 2 high.

       0   1   2
    0  A<  B>  D^
    1  Cv  E>  F<

    +--+--+--+
    |a |b |c |
    +--+--+--+
    |a |b |c |
    +--+--+--+

    No contradictions or overlaps.
    """
  expect_output(input, 0, output, "--pixels 1 --loss 30 --delay 4 --seed 7")
}

test "an arrow is forgotten once its panel is turned or removed" with scenarios {
  input = """
    row A> B^ Cv
    arrow B^
    turn C<
    show
    turn B^
    show
    arrow C<
    remove C
    hang C< 2 0
    """
  output = """
    Settled by tick 7, with 0 of 12 messages lost.
    Survey 1 from anchor A found 3 panels, 3 wide and 1 high.

       0   1   2
    0  A>  B^  C<

    +--+--+--+
    |a |b |c |
    +--+--+--+

    No contradictions or overlaps.

    Settled by tick 14, with 0 of 24 messages lost.
    Survey 2 from anchor A found 3 panels, 1 wide and 3 high.

       0
    0  Cv
    1  B<
    2  A^

    +--+
    |a |
    +--+
    |01|
    +--+
    |a |
    +--+

    No contradictions or overlaps.

    Settled by tick 22, with 0 of 36 messages lost.
    Survey 3 from anchor A found 3 panels, 1 wide and 3 high.

       0
    0  Cv
    1  B<
    2  A^

    +--+
    |a |
    +--+
    |01|
    +--+
    |a |
    +--+

    No contradictions or overlaps.
    """
  expect_output(input, 0, output, "--pixels 1")
}

test "an arrow waits while its panel is cut off" with scenarios {
  input = """
    row A< B^ C>
    arrow C>
    unplug B.right
    show
    cable B.right C.bottom
    """
  output = """
    Settled by tick 4, with 0 of 5 messages lost.
    Survey 1 from anchor A found 2 panels, 1 wide and 2 high.

       0
    0  A^
    1  B>

    +--+
    |a |
    +--+
    |a |
    +--+

    Not connected to the anchor: C

    Settled by tick 12, with 0 of 18 messages lost.
    Survey 2 from anchor A found 3 panels, 3 wide and 1 high.

       0   1   2
    0  A<  B^  C>

    +--+--+--+
    |a |b |c |
    +--+--+--+

    No contradictions or overlaps.
    """
  expect_output(input, 0, output, "--pixels 1")
}

test "faults and repairs turn with the picture" with scenarios {
  input = """
    row A> B> Cv D^
    row E< F^ G^ H>
    row I^ J^ K< Lv
    arrow B>
    replug G.right G.bottom
    """
  output = """
    Settled by tick 16, with 0 of 166 messages lost.
    Survey 1 from anchor A found 12 panels, 4 wide and 3 high.

       0      1      2      3
    0  A>     B>     Cv     D^
    1  E<     F^     G^     H>+Kv
    2  I^     J^     .      Lv

    +--+--+--+--+
    |a |b |c |d |
    +--+--+--+--+
    |01|. |. |!!|
    +--+--+--+--+
    |a |b |  |d |
    +--+--+--+--+

    Contradiction: G.bottom-H.bottom puts Hv at (2,2), but the survey has H> at (3,1).
      Loop: G H D C
    Contradiction: J.right-K.top puts K< at (2,2), but the survey has Kv at (3,1).
      Loop: J K G C B F
    Contradiction: K.bottom-L.right puts L> at (3,0), but the survey has Lv at (3,2).
      Loop: K L H D C G
    Cables to check first: C.left-D.left, D.bottom-H.left, G.right-K.right, G.bottom-H.bottom, H.right-L.bottom, J.right-K.top, K.bottom-L.right
    Overlap at (3,1): H K

    Repair 1 of 1:
      replug G.right G.bottom  # G^ at (2,1)
      #    0   1   2   3
      # 0  A>  B>  Cv  D^
      # 1  E<  F^  G^  H>
      # 2  I^  J^  K<  Lv
    """
  expect_output(input, 1, output, "--repair --pixels 1")
}

test "each repair's comments are turned as that repaired wall would be" with scenarios {
  input = """
    row A^ B> Cv
    row D< E^ F>
    row G^ Hv I<
    replug E.left E.right
    unplug A.right
    arrow E^
    """
  advice = """
    Repair 1 of 2:
      replug E.top E.bottom  # E^ at (1,1)
      cable A.right B.bottom  # Av at (2,2), B< at (1,2)
      #    0   1   2
      # 0  I>  H^  Gv
      # 1  F<  E^  D>
      # 2  C^  B<  Av
    Repair 2 of 2:
      replug E.right E.left  # E^ at (1,1)
      cable A.right B.bottom  # A^ at (0,0), B> at (1,0)
      #    0   1   2
      # 0  A^  B>  Cv
      # 1  D<  E^  F>
      # 2  G^  Hv  I<
    """
  expect_advice(input, 1, advice)
}

test "an arrow after the last show gives an unsettled wall no more time" with scenarios {
  unsettled = "The wall hasn't settled by tick 4. Lower the loss or raise --ticks.\n"
  input = "row A> B^ C^\nshow\n"
  expect run_tool(input, "--ticks 4") == CommandResult { exit_code: 3, stdout: unsettled }
  expect run_tool("{input}arrow A>\narrow B^", "--ticks 4")
    == CommandResult { exit_code: 3, stdout: "{unsettled}\n{unsettled}" }

  // A second show does wait again.
  expect run_tool("{input}arrow A>\nshow", "--ticks 4").exit_code == 0
  expect run_tool("{input}show\narrow A>", "--ticks 4").exit_code == 0
}

test "layouts tell two repairs apart when the anchor is the miswired panel" with scenarios {
  input = """
    row A^ B^ C^
    row D^ E^ F^
    row G^ H^ I^
    anchor E
    replug E.left E.right
    """
  advice = """
    Repair 1 of 2:
      replug E.top E.bottom  # E^ at (1,1)
      #    0   1   2
      # 0  Iv  Hv  Gv
      # 1  Fv  E^  Dv
      # 2  Cv  Bv  Av
    Repair 2 of 2:
      replug E.right E.left  # E^ at (1,1)
      #    0   1   2
      # 0  A^  B^  C^
      # 1  D^  E^  F^
      # 2  G^  H^  I^
    """
  expect_advice(input, 1, advice)
}

test "the only repair's layout shows that it's wrong, though its comment is true" with scenarios {
  input = """
    row A^ B^ C^
    row D^ E^ F^
    row G^ H^ I^
    replug E.top E.right
    replug E.top E.bottom
    arrow E^
    """
  advice = """
    Repair 1 of 1:
      replug E.top E.left  # E^ at (1,1)
      #    0   1   2
      # 0  G>  D>  A>
      # 1  H>  E^  B>
      # 2  I>  F>  C>
    """
  expect_advice(input, 1, advice)
}

test "a repair can be pasted with its layout, which is turned to suit the arrow" with scenarios {
  input = """
    row Lead> B^ Cv
    row D< Mid^ F>
    row G^ Hv I<
    replug Mid.left Mid.right
    arrow Mid^
    show
      replug Mid.right Mid.left  # Mid^ at (1,1)
      #    0      1      2
      # 0  Lead>  B^     Cv
      # 1  D<     Mid^   F>
      # 2  G^     Hv     I<
    """
  advice = """
    Repair 1 of 2:
      replug Mid.top Mid.bottom  # Mid^ at (1,1)
      #    0      1      2
      # 0  I>     H^     Gv
      # 1  F<     Mid^   D>
      # 2  C^     Bv     Lead<
    Repair 2 of 2:
      replug Mid.right Mid.left  # Mid^ at (1,1)
      #    0      1      2
      # 0  Lead>  B^     Cv
      # 1  D<     Mid^   F>
      # 2  G^     Hv     I<

    The connected panels need no repair.
    """
  expect_advice(input, 0, advice, "--loss 30 --delay 4 --seed 7")
}

test "a new cable's comment shows the panel that's wrong, though it's the second" with scenarios {
  input = """
    row A^ B^ C^
    row D^ E^ F^
    row G^ H^ I^
    unplug F.bottom
    replug I.left I.top
    """
  advice = """
    Repair 1 of 1:
      cable F.bottom I.right  # F^ at (2,1), I< at (2,2)
      #    0   1   2
      # 0  A^  B^  C^
      # 1  D^  E^  F^
      # 2  G^  H^  I<
    """
  expect_advice(input, 0, advice)
}

test "the right repair of a chained wall comes first of 43, as the most compact" with scenarios {
  input = """
    row A^ B^ C^ D^ E^ F^ G^ H^ I^ J^
    row K^ L^ M^ N^ O^ P^ Q^ R^ S^ T^
    unplug A.bottom
    unplug B.bottom
    unplug C.bottom
    unplug D.bottom
    unplug E.bottom
    unplug F.bottom
    unplug G.bottom
    unplug H.bottom
    unplug I.bottom
    replug L.top L.left
    """
  expect_output(input, 1, chain_output.trim_suffix("\n"), "--repair --pixels 1")
}

test "a wall that's cabled as seen from behind is drawn mirrored, and needs no repair"
    with scenarios {
  input = """
    row A^ B^ C^
    row D^ E^ F^
    row G^ H^ I^
    replug A.left A.right
    replug B.left B.right
    replug C.left C.right
    replug D.left D.right
    replug E.left E.right
    replug F.left F.right
    replug G.left G.right
    replug H.left H.right
    replug I.left I.right
    """
  output = """
    Settled by tick 13, with 0 of 99 messages lost.
    Survey 1 from anchor A found 9 panels, 3 wide and 3 high.

       0   1   2
    0  C^  B^  A^
    1  F^  E^  D^
    2  I^  H^  G^

    +--+--+--+
    |a |b |c |
    +--+--+--+
    |01|. |01|
    +--+--+--+
    |a |b |c |
    +--+--+--+

    No contradictions or overlaps.

    The connected panels need no repair.
    """
  expect_output(input, 0, output, "--repair --pixels 1")
}

test "a wait of more than a million ticks is refused before anything is drawn" with scenarios {
  wanted = "a number of ticks from 0 to 1,000,000"
  expect_refusal(
    "row A^ B^\nshow\nwait 1000001\n",
    "line 3: expected {wanted}, but found \"1000001\"",
  )
}

test "a wait of a million ticks is carried out" with scenarios {
  input = """
    row A^ B^
    wait 1000000
    """
  output = """
    Settled by tick 1000000, with 0 of 500003 messages lost.
    Survey 1 from anchor A found 2 panels, 2 wide and 1 high.

       0   1
    0  A^  B^

    +--+--+
    |a |b |
    +--+--+

    No contradictions or overlaps.
    """
  expect_output(input, 0, output, "--pixels 1")
}

test "the limit is for each wait, and not for their sum or for --ticks" with scenarios {
  outcome = run_tool("row A^\nwait 1000000\nwait 1\n", "--ticks 9999999999999")
  expect outcome.exit_code == 0 and outcome.stdout.starts_with("Settled by tick 1000001, ")
}
