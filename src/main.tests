// These tests run the real main on a simulated machine.
import server/scenarios { CommandResult, run_command }

const stage: Str = embed "../examples/stage.wall"
const repairs: Str = embed "../examples/repairs.wall"
const crossed: Str = embed "../examples/crossed.wall"
const stage_output: Str = embed "../test/expected/stage.txt"
const repairs_output: Str = embed "../test/expected/repairs.txt"
const crossed_output: Str = embed "../test/expected/crossed.txt"

// Runs `scene` on a new machine, which has `file` saved as walls/test.wall.
fn with_tool(file: [u8], scene: fn()) {
  scenarios.run(main, autostart: false, files: [("walls/test.wall", file)], scene)
}

// Gives the tool a wall file on its standard input.
pub fn run_tool(input: Str, options: Str = "") -> CommandResult {
  var outcome = CommandResult {}
  with_tool([], () => { outcome = run_command(options, input: input) })
  outcome
}

// Gives the tool a wall file by name.
pub fn run_on_file(file: [u8], options: Str = "") -> CommandResult {
  var outcome = CommandResult {}
  with_tool(file, () => { outcome = run_command("walls/test.wall {options}") })
  outcome
}

// Checks that two runs give the same output. They share a machine, since each new one's clock
// starts at the same time, which would hide any use of it.
pub fn expect_to_repeat(file: Str, options: Str) {
  arguments = "walls/test.wall {options}"
  with_tool(file, () => {
    first = run_command(arguments)
    expect run_command(arguments) == first
  })
}

// Checks all that's printed. `output` lacks the last line feed, as a multi-line string does.
pub fn expect_output(input: Str, exit_code: u8, output: Str, options: Str = "") {
  expect run_tool(input, options) == CommandResult { exit_code, stdout: "{output}\n" }
}

// Checks one part of what's printed, for a wall that's small enough to settle soon.
pub fn expect_report(input: Str, exit_code: u8, part: Str, options: Str = "") {
  outcome = run_tool(input, "--ticks 500 {options}")
  expect outcome.exit_code == exit_code and outcome.stderr == ""
  expect outcome.stdout.contains(part)
}

// Checks the advice in all of a file's reports, and that nothing else depends on asking for it.
pub fn expect_advice(input: Str, exit_code: u8, advice: Str, options: Str = "") {
  outcome = run_tool(input, "--repair {options}")
  expect outcome.exit_code == exit_code and outcome.stderr == ""

  paragraphs = outcome.stdout.trim_suffix("\n").split_text("\n\n")
  expect paragraphs.filter(each => is_advice(each)).join("\n\n") == advice
  stdout = paragraphs.filter(each => not is_advice(each)).join("\n\n") + "\n"
  expect run_tool(input, options) == CommandResult { ..outcome, stdout }
}

fn is_advice(paragraph: Str) -> Bool {
  ["Repair 1 of ", "No repair of ", "The connected "].any(start => paragraph.starts_with(start))
}

// Checks that the input is refused with just this message, and that nothing is drawn.
pub fn expect_refusal(input: Str, message: Str, options: Str = "") {
  expect run_tool(input, options) == CommandResult { exit_code: 2, stderr: "tiles: {message}\n" }
}

test "the examples" with scenarios {
  expect run_on_file(stage) == CommandResult { stdout: stage_output }
  expect run_tool(repairs) == CommandResult { stdout: repairs_output }
  expect run_tool(crossed) == CommandResult { exit_code: 1, stdout: crossed_output }
}

test "the anchor's top is the picture's top" with scenarios {
  expect_report("row A^ B>\nanchor B", 0, "   0\n0  B^\n1  A<\n")
}

test "panels that are cut off are listed, but not those that were removed" with scenarios {
  expect_report("row A^ B^ C^ D^\nremove B", 1, "\nNot connected to the anchor: C D\n")
  expect_report("row A^ B^\nremove A", 1, "The wall has no anchor.\n")
  expect_report("row A^ B^\nremove A\nhang A^ 0 0", 1, "The wall has no anchor.\n")
  expect_report("", 1, "The wall has no anchor.\n")
}

test "an overlap alone is a fault, and so is a contradiction alone" with scenarios {
  curled = "row A^ B^ . E^\nrow C^ D^\ncable C.top E.bottom"
  expect_report(curled, 1, "+\n\nOverlap at (0,0): A E\n")
  expect_report(curled, 1, "\n0  A^+E^  B^\n")
  expect_report("row A^\ncable A.left A.right", 1, "+\n\nContradiction: A.right-A.left ")
}

test "a missing cable is no fault if there's a way around it" with scenarios {
  expect_report("row A^ B^\nrow C^ D^\nunplug A.right", 0, "0  A^  B^\n1  C^  D^\n")
}

test "a fault that's mended is forgotten" with scenarios {
  input = "row A^ B^\nrow C^ D^\ncable B.bottom D.right\nshow\ncable B.bottom D.top"
  expect_report(input, 0, "Contradiction: ")
}

test "a replug in mid-survey acts as the cable lines that give the same cabling" with scenarios {
  start = "row A^ B^\nrow C^ D^\ncable D.right D.bottom\nwait 6\n"
  alike: List<(Text, Text)> = [
    ("replug A.right A.bottom", "cable A.right C.top\ncable A.bottom B.left"),
    ("replug B.top B.left", "cable B.top A.right"),
    ("replug B.left B.top", "cable B.top A.right"),
    ("replug D.top D.right", "cable D.top D.bottom\ncable D.right B.bottom"),
    ("replug D.right D.bottom", "cable D.bottom D.right"),
  ]
  options = "--loss 30 --delay 3"
  for (replug, cables) in alike {
    outcome = run_tool(start + replug, options)
    expect outcome.exit_code == 1 and outcome == run_tool(start + cables, options)
  }
}

test "a last show isn't printed twice" with scenarios {
  expect run_tool("{stage}show\n").stdout == stage_output
}

test "a wall that doesn't settle isn't drawn" with scenarios {
  stdout = "The wall hasn't settled by tick 50. Lower the loss or raise --ticks.\n"
  expect run_on_file(stage, "--loss 100 --ticks 50") == CommandResult { exit_code: 3, stdout }
}

test "a wall that didn't settle does so once a later line lowers the loss" with scenarios {
  expect_report("loss 100\nrow A^ B^\nshow\nloss 0", 0, "hasn't settled by tick 500.")
}

test "the slowest cables give the same picture" with scenarios {
  outcome = run_on_file(stage, "--delay 1000")
  expect outcome.stdout.cut_text("\n\n").1 == stage_output.cut_text("\n\n").1
  expect run_on_file(stage, "--delay 1001").exit_code == 2
}

test "the same file and options give the same output, and each option counts" with scenarios {
  options = "--loss 50 --delay 9 --seed 7 --pixels 2"
  expect_to_repeat(stage, options)

  outcome = run_on_file(stage, options)
  expect outcome.exit_code == 0
  for number in ["50", "9", "7", "2"] {
    other = run_on_file(stage, options.replace(number, "3"))
    expect other.exit_code == 0 and other.stdout != outcome.stdout
  }
}

test "a mistake after a show is explained, and nothing is drawn" with scenarios {
  keywords =
    "row, hang, remove, swap, turn, reboot, anchor, arrow, cable, unplug, replug, loss, wait, show"
  mistakes: List<(Text, Text)> = [
    ("hang A^ 5 5", "A is already on the wall"),
    ("hang C^ 1 0", "B already hangs in that place"),
    ("swap A A", "a swap needs two different panels"),
    ("cable A.top A.top", "a cable needs two different connectors"),
    ("unplug A.top", "A.top has no cable"),
    ("replug A.right B.left", "a replug needs two different connectors of one panel"),
    ("replug A.right A.right", "a replug needs two different connectors of one panel"),
    ("replug A.top A.left", "neither A.top nor A.left has a cable"),
    ("replug C.top C.left", "C isn't on the wall"),
    ("arrow C^", "C isn't on the wall"),
    ("dim A", "expected one of {keywords}, but found \"dim\""),
  ]
  for (line, reason) in mistakes {
    expect_refusal("row A^ B^\nshow\n{line}", "line 3: {reason}")
  }
}

test "bad input is refused before anything is drawn" with scenarios {
  expect_refusal("row A^\nshow\nreboot B", "line 3: B isn't on the wall")
  expect_refusal("", "\"x\": no such file or folder", "x")
  expect run_on_file([0xe9])
    == CommandResult { exit_code: 2, stderr: "tiles: the wall file isn't UTF-8\n" }
  expect run_on_file(stage, "--delay 0").exit_code == 2
}

test "a comment doesn't hide the lines after it, if they end with a carriage return"
    with scenarios {
  input = "row A^ B^  # the top\rrow C^ D^\rcable A.left B.right\r"
  expect_report(input, 1, "\nContradiction: ")
}

test "an arrow line needs an arrow, and a panel that's still on the wall" with scenarios {
  expect_refusal("row A> B^\nshow\nremove B\narrow B^\n", "line 4: B isn't on the wall")

  wanted = "a name of letters, digits and underscores, and then ^, >, v or <"
  expect_refusal("row A> B^\narrow A\n", "line 2: expected {wanted}, but found \"A\"")
}

test "an arrow rights a wall whose anchor hangs sideways" with scenarios {
  input = """
    row A> B^ Cv
    row D^ E^ F<
    arrow A>
    """
  output = """
    Settled by tick 10, with 0 of 50 messages lost.
    Survey 1 from anchor A found 6 panels, 3 wide and 2 high.

       0   1   2
    0  A>  B^  Cv
    1  D^  E^  F<

    +------+------+------+
    |a b c |d e f |g h i |
    |01//. |. /\\. |. \\\\01|
    |02. . |//. \\\\|. . 02|
    +------+------+------+
    |03. . |\\\\. //|. . 03|
    |04\\\\. |. \\/. |. //04|
    |a b c |d e f |g h i |
    +------+------+------+

    No contradictions or overlaps.
    """
  expect_output(input, 0, output, "--pixels 3")
}

test "only the latest arrow counts, and it's taken on trust" with scenarios {
  input = """
    row Av B> C^
    row D< . .
    show
    arrow D<
    show
    arrow C>
    """
  output = """
    Settled by tick 7, with 0 of 17 messages lost.
    Survey 1 from anchor A found 4 panels, 3 wide and 2 high.

       0   1   2
    0  .   .   D>
    1  Cv  B<  A^

    +----+----+----+
    |    |    |e f |
    |    |    |. 01|
    +----+----+----+
    |02. |\\\\//|. 02|
    |a b |c d |e f |
    +----+----+----+

    No contradictions or overlaps.

    Settled by tick 7, with 0 of 17 messages lost.
    Survey 1 from anchor A found 4 panels, 3 wide and 2 high.

       0   1   2
    0  Av  B>  C^
    1  D<  .   .

    +----+----+----+
    |a b |c d |e f |
    |01. |//\\\\|. 01|
    +----+----+----+
    |02. |    |    |
    |a b |    |    |
    +----+----+----+

    No contradictions or overlaps.

    Settled by tick 7, with 0 of 17 messages lost.
    Survey 1 from anchor A found 4 panels, 2 wide and 3 high.

       0   1
    0  D^  A<
    1  .   Bv
    2  .   C>

    +----+----+
    |a b |c d |
    |01. |. 01|
    +----+----+
    |    |\\\\02|
    |    |//03|
    +----+----+
    |    |. 04|
    |    |c d |
    +----+----+

    No contradictions or overlaps.
    """
  expect_output(input, 0, output, "--pixels 2")
}

test "an arrow lasts through a swap, a reboot and a new anchor" with scenarios {
  input = """
    row A< B> Cv
    row D^ E> F<
    arrow Cv
    wait 3
    swap C D
    reboot C
    anchor E
    """
  output = """
    Settled by tick 32, with 39 of 128 messages lost.
    Survey 2 from anchor E found 6 panels, 3 wide and 2 high.

       0   1   2
    0  A<  B>  D^
    1  Cv  E>  F<

    +--+--+--+
    |a |b |c |
    +--+--+--+
    |a |b |c |
    +--+--+--+

    No contradictions or overlaps.
    """
  expect_output(input, 0, output, "--pixels 1 --loss 30 --delay 4 --seed 7")
}

test "an arrow is forgotten once its panel is turned or removed" with scenarios {
  input = """
    row A> B^ Cv
    arrow B^
    turn C<
    show
    turn B^
    show
    arrow C<
    remove C
    hang C< 2 0
    """
  output = """
    Settled by tick 7, with 0 of 12 messages lost.
    Survey 1 from anchor A found 3 panels, 3 wide and 1 high.

       0   1   2
    0  A>  B^  C<

    +--+--+--+
    |a |b |c |
    +--+--+--+

    No contradictions or overlaps.

    Settled by tick 14, with 0 of 24 messages lost.
    Survey 2 from anchor A found 3 panels, 1 wide and 3 high.

       0
    0  Cv
    1  B<
    2  A^

    +--+
    |a |
    +--+
    |01|
    +--+
    |a |
    +--+

    No contradictions or overlaps.

    Settled by tick 22, with 0 of 36 messages lost.
    Survey 3 from anchor A found 3 panels, 1 wide and 3 high.

       0
    0  Cv
    1  B<
    2  A^

    +--+
    |a |
    +--+
    |01|
    +--+
    |a |
    +--+

    No contradictions or overlaps.
    """
  expect_output(input, 0, output, "--pixels 1")
}

test "an arrow waits while its panel is cut off" with scenarios {
  input = """
    row A< B^ C>
    arrow C>
    unplug B.right
    show
    cable B.right C.bottom
    """
  output = """
    Settled by tick 4, with 0 of 5 messages lost.
    Survey 1 from anchor A found 2 panels, 1 wide and 2 high.

       0
    0  A^
    1  B>

    +--+
    |a |
    +--+
    |a |
    +--+

    Not connected to the anchor: C

    Settled by tick 12, with 0 of 18 messages lost.
    Survey 2 from anchor A found 3 panels, 3 wide and 1 high.

       0   1   2
    0  A<  B^  C>

    +--+--+--+
    |a |b |c |
    +--+--+--+

    No contradictions or overlaps.
    """
  expect_output(input, 0, output, "--pixels 1")
}

test "faults and repairs turn with the picture" with scenarios {
  input = """
    row A> B> Cv D^
    row E< F^ G^ H>
    row I^ J^ K< Lv
    arrow B>
    replug G.right G.bottom
    """
  output = """
    Settled by tick 16, with 0 of 166 messages lost.
    Survey 1 from anchor A found 12 panels, 4 wide and 3 high.

       0      1      2      3
    0  A>     B>     Cv     D^
    1  E<     F^     G^     H>+Kv
    2  I^     J^     .      Lv

    +--+--+--+--+
    |a |b |c |d |
    +--+--+--+--+
    |01|. |. |!!|
    +--+--+--+--+
    |a |b |  |d |
    +--+--+--+--+

    Contradiction: G.bottom-H.bottom puts Hv at (2,2), but the survey has H> at (3,1).
      Loop: G H D C
    Contradiction: J.right-K.top puts K< at (2,2), but the survey has Kv at (3,1).
      Loop: J K G C B F
    Contradiction: K.bottom-L.right puts L> at (3,0), but the survey has Lv at (3,2).
      Loop: K L H D C G
    Cables to check first: C.left-D.left, D.bottom-H.left, G.right-K.right, G.bottom-H.bottom, H.right-L.bottom, J.right-K.top, K.bottom-L.right
    Overlap at (3,1): H K

    Repair 1 of 1:
      replug G.right G.bottom  # G^ at (2,1)
      #    0   1   2   3
      # 0  A>  B>  Cv  D^
      # 1  E<  F^  G^  H>
      # 2  I^  J^  K<  Lv
    """
  expect_output(input, 1, output, "--repair --pixels 1")
}

test "each repair's comments are turned as that repaired wall would be" with scenarios {
  input = """
    row A^ B> Cv
    row D< E^ F>
    row G^ Hv I<
    replug E.left E.right
    unplug A.right
    arrow E^
    """
  advice = """
    Repair 1 of 2:
      replug E.top E.bottom  # E^ at (1,1)
      cable A.right B.bottom  # Av at (2,2), B< at (1,2)
      #    0   1   2
      # 0  I>  H^  Gv
      # 1  F<  E^  D>
      # 2  C^  B<  Av
    Repair 2 of 2:
      replug E.right E.left  # E^ at (1,1)
      cable A.right B.bottom  # A^ at (0,0), B> at (1,0)
      #    0   1   2
      # 0  A^  B>  Cv
      # 1  D<  E^  F>
      # 2  G^  Hv  I<
    """
  expect_advice(input, 1, advice)
}

test "an arrow after the last show gives an unsettled wall no more time" with scenarios {
  unsettled = "The wall hasn't settled by tick 4. Lower the loss or raise --ticks.\n"
  input = "row A> B^ C^\nshow\n"
  expect run_tool(input, "--ticks 4") == CommandResult { exit_code: 3, stdout: unsettled }
  expect run_tool("{input}arrow A>\narrow B^", "--ticks 4")
    == CommandResult { exit_code: 3, stdout: "{unsettled}\n{unsettled}" }

  // A second show does wait again.
  expect run_tool("{input}arrow A>\nshow", "--ticks 4").exit_code == 0
  expect run_tool("{input}show\narrow A>", "--ticks 4").exit_code == 0
}

test "a repair can be pasted with its layout, which is turned to suit the arrow" with scenarios {
  input = """
    row Lead> B^ Cv
    row D< Mid^ F>
    row G^ Hv I<
    replug Mid.left Mid.right
    arrow Mid^
    show
      replug Mid.right Mid.left  # Mid^ at (1,1)
      #    0      1      2
      # 0  Lead>  B^     Cv
      # 1  D<     Mid^   F>
      # 2  G^     Hv     I<
    """
  advice = """
    Repair 1 of 2:
      replug Mid.top Mid.bottom  # Mid^ at (1,1)
      #    0      1      2
      # 0  I>     H^     Gv
      # 1  F<     Mid^   D>
      # 2  C^     Bv     Lead<
    Repair 2 of 2:
      replug Mid.right Mid.left  # Mid^ at (1,1)
      #    0      1      2
      # 0  Lead>  B^     Cv
      # 1  D<     Mid^   F>
      # 2  G^     Hv     I<

    The connected panels need no repair.
    """
  expect_advice(input, 0, advice, "--loss 30 --delay 4 --seed 7")
}

test "a wait of more than a million ticks is refused before anything is drawn" with scenarios {
  wanted = "a number of ticks from 0 to 1,000,000"
  expect_refusal(
    "row A^ B^\nshow\nwait 1000001\n",
    "line 3: expected {wanted}, but found \"1000001\"",
  )
}

test "a wait of a million ticks is carried out" with scenarios {
  input = """
    row A^ B^
    wait 1000000
    """
  output = """
    Settled by tick 1000000, with 0 of 500003 messages lost.
    Survey 1 from anchor A found 2 panels, 2 wide and 1 high.

       0   1
    0  A^  B^

    +--+--+
    |a |b |
    +--+--+

    No contradictions or overlaps.
    """
  expect_output(input, 0, output, "--pixels 1")
}

test "the limit is for each wait, and not for their sum or for --ticks" with scenarios {
  outcome = run_tool("row A^\nwait 1000000\nwait 1\n", "--ticks 9999999999999")
  expect outcome.exit_code == 0 and outcome.stdout.starts_with("Settled by tick 1000001, ")
}
