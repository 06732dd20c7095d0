// These tests run the real main on a simulated machine.
import server/scenarios { CommandResult, run_command }

const stage: Str = embed "../examples/stage.wall"
const repairs: Str = embed "../examples/repairs.wall"
const crossed: Str = embed "../examples/crossed.wall"
const stage_output: Str = embed "../test/expected/stage.txt"
const repairs_output: Str = embed "../test/expected/repairs.txt"
const crossed_output: Str = embed "../test/expected/crossed.txt"

// Runs `scene` on a new machine, which has `file` saved as walls/test.wall.
fn with_tool(file: [u8], scene: fn()) {
  scenarios.run(main, autostart: false, files: [("walls/test.wall", file)], scene)
}

// Gives the tool a wall file on its standard input.
pub fn run_tool(input: Str, options: Str = "") -> CommandResult {
  var outcome = CommandResult {}
  with_tool([], () => { outcome = run_command(options, input: input) })
  outcome
}

// Gives the tool a wall file by name.
pub fn run_on_file(file: [u8], options: Str = "") -> CommandResult {
  var outcome = CommandResult {}
  with_tool(file, () => { outcome = run_command("walls/test.wall {options}") })
  outcome
}

// Checks that two runs give the same output. They share a machine, since each new one's clock
// starts at the same time, which would hide any use of it.
pub fn expect_to_repeat(file: Str, options: Str) {
  arguments = "walls/test.wall {options}"
  with_tool(file, () => {
    first = run_command(arguments)
    expect run_command(arguments) == first
  })
}

// Checks all that's printed. `output` lacks the last line feed, as a multi-line string does.
pub fn expect_output(input: Str, exit_code: u8, output: Str, options: Str = "") {
  expect run_tool(input, options) == CommandResult { exit_code, stdout: "{output}\n" }
}

// Checks one part of what's printed, for a wall that's small enough to settle soon.
pub fn expect_report(input: Str, exit_code: u8, part: Str, options: Str = "") {
  outcome = run_tool(input, "--ticks 500 {options}")
  expect outcome.exit_code == exit_code and outcome.stderr == ""
  expect outcome.stdout.contains(part)
}

// Checks the advice in all of a file's reports, and that nothing else depends on asking for it.
pub fn expect_advice(input: Str, exit_code: u8, advice: Str, options: Str = "") {
  outcome = run_tool(input, "--repair {options}")
  expect outcome.exit_code == exit_code and outcome.stderr == ""

  paragraphs = outcome.stdout.trim_suffix("\n").split_text("\n\n")
  expect paragraphs.filter(each => is_advice(each)).join("\n\n") == advice
  stdout = paragraphs.filter(each => not is_advice(each)).join("\n\n") + "\n"
  expect run_tool(input, options) == CommandResult { ..outcome, stdout }
}

fn is_advice(paragraph: Str) -> Bool {
  ["Repair 1 of ", "No repair of ", "The connected "].any(start => paragraph.starts_with(start))
}

// Checks that the input is refused with just this message, and that nothing is drawn.
pub fn expect_refusal(input: Str, message: Str, options: Str = "") {
  expect run_tool(input, options) == CommandResult { exit_code: 2, stderr: "tiles: {message}\n" }
}

test "the examples" with scenarios {
  expect run_on_file(stage) == CommandResult { stdout: stage_output }
  expect run_tool(repairs) == CommandResult { stdout: repairs_output }
  expect run_tool(crossed) == CommandResult { exit_code: 1, stdout: crossed_output }
}

test "the anchor's top is the picture's top" with scenarios {
  expect_report("row A^ B>\nanchor B", 0, "   0\n0  B^\n1  A<\n")
}

test "panels that are cut off are listed, but not those that were removed" with scenarios {
  expect_report("row A^ B^ C^ D^\nremove B", 1, "\nNot connected to the anchor: C D\n")
  expect_report("row A^ B^\nremove A", 1, "The wall has no anchor.\n")
  expect_report("row A^ B^\nremove A\nhang A^ 0 0", 1, "The wall has no anchor.\n")
  expect_report("", 1, "The wall has no anchor.\n")
}

test "an overlap alone is a fault, and so is a contradiction alone" with scenarios {
  curled = "row A^ B^ . E^\nrow C^ D^\ncable C.top E.bottom"
  expect_report(curled, 1, "+\n\nOverlap at (0,0): A E\n")
  expect_report(curled, 1, "\n0  A^+E^  B^\n")
  expect_report("row A^\ncable A.left A.right", 1, "+\n\nContradiction: A.right-A.left ")
}

test "a missing cable is no fault if there's a way around it" with scenarios {
  expect_report("row A^ B^\nrow C^ D^\nunplug A.right", 0, "0  A^  B^\n1  C^  D^\n")
}

test "a fault that's mended is forgotten" with scenarios {
  input = "row A^ B^\nrow C^ D^\ncable B.bottom D.right\nshow\ncable B.bottom D.top"
  expect_report(input, 0, "Contradiction: ")
}

test "a replug in mid-survey acts as the cable lines that give the same cabling" with scenarios {
  start = "row A^ B^\nrow C^ D^\ncable D.right D.bottom\nwait 6\n"
  alike: List<(Text, Text)> = [
    ("replug A.right A.bottom", "cable A.right C.top\ncable A.bottom B.left"),
    ("replug B.top B.left", "cable B.top A.right"),
    ("replug B.left B.top", "cable B.top A.right"),
    ("replug D.top D.right", "cable D.top D.bottom\ncable D.right B.bottom"),
    ("replug D.right D.bottom", "cable D.bottom D.right"),
  ]
  options = "--loss 30 --delay 3"
  for (replug, cables) in alike {
    outcome = run_tool(start + replug, options)
    expect outcome.exit_code == 1 and outcome == run_tool(start + cables, options)
  }
}

test "a last show isn't printed twice" with scenarios {
  expect run_tool("{stage}show\n").stdout == stage_output
}

test "a wall that doesn't settle isn't drawn" with scenarios {
  stdout = "The wall hasn't settled by tick 50. Lower the loss or raise --ticks.\n"
  expect run_on_file(stage, "--loss 100 --ticks 50") == CommandResult { exit_code: 3, stdout }
}

test "a wall that didn't settle does so once a later line lowers the loss" with scenarios {
  expect_report("loss 100\nrow A^ B^\nshow\nloss 0", 0, "hasn't settled by tick 500.")
}

test "the slowest cables give the same picture" with scenarios {
  outcome = run_on_file(stage, "--delay 1000")
  expect outcome.stdout.cut_text("\n\n").1 == stage_output.cut_text("\n\n").1
  expect run_on_file(stage, "--delay 1001").exit_code == 2
}

test "the same file and options give the same output, and each option counts" with scenarios {
  options = "--loss 50 --delay 9 --seed 7 --pixels 2"
  expect_to_repeat(stage, options)

  outcome = run_on_file(stage, options)
  expect outcome.exit_code == 0
  for number in ["50", "9", "7", "2"] {
    other = run_on_file(stage, options.replace(number, "3"))
    expect other.exit_code == 0 and other.stdout != outcome.stdout
  }
}

test "a mistake after a show is explained, and nothing is drawn" with scenarios {
  keywords =
    "row, hang, remove, swap, turn, reboot, anchor, arrow, cable, unplug, replug, loss, wait, show"
  mistakes: List<(Text, Text)> = [
    ("hang A^ 5 5", "A is already on the wall"),
    ("hang C^ 1 0", "B already hangs in that place"),
    ("swap A A", "a swap needs two different panels"),
    ("cable A.top A.top", "a cable needs two different connectors"),
    ("unplug A.top", "A.top has no cable"),
    ("replug A.right B.left", "a replug needs two different connectors of one panel"),
    ("replug A.right A.right", "a replug needs two different connectors of one panel"),
    ("replug A.top A.left", "neither A.top nor A.left has a cable"),
    ("replug C.top C.left", "C isn't on the wall"),
    ("arrow C^", "C isn't on the wall"),
    ("dim A", "expected one of {keywords}, but found \"dim\""),
  ]
  for (line, reason) in mistakes {
    expect_refusal("row A^ B^\nshow\n{line}", "line 3: {reason}")
  }
}

test "bad input is refused before anything is drawn" with scenarios {
  expect_refusal("row A^\nshow\nreboot B", "line 3: B isn't on the wall")
  expect_refusal("", "\"x\": no such file or folder", "x")
  expect run_on_file([0xe9])
    == CommandResult { exit_code: 2, stderr: "tiles: the wall file isn't UTF-8\n" }
  expect run_on_file(stage, "--delay 0").exit_code == 2
}

test "a comment doesn't hide the lines after it, if they end with a carriage return"
    with scenarios {
  input = "row A^ B^  # the top\rrow C^ D^\rcable A.left B.right\r"
  expect_report(input, 1, "\nContradiction: ")
}

test "a wait of more than a million ticks is refused before anything is drawn" with scenarios {
  wanted = "a number of ticks from 0 to 1,000,000"
  expect_refusal(
    "row A^ B^\nshow\nwait 1000001\n",
    "line 3: expected {wanted}, but found \"1000001\"",
  )
}

test "a wait of a million ticks is carried out" with scenarios {
  input = """
    row A^ B^
    wait 1000000
    """
  output = """
    Settled by tick 1000000, with 0 of 500003 messages lost.
    Survey 1 from anchor A found 2 panels, 2 wide and 1 high.

       0   1
    0  A^  B^

    +--+--+
    |a |b |
    +--+--+

    No contradictions or overlaps.
    """
  expect_output(input, 0, output, "--pixels 1")
}

test "the limit is for each wait, and not for their sum or for --ticks" with scenarios {
  outcome = run_tool("row A^\nwait 1000000\nwait 1\n", "--ticks 9999999999999")
  expect outcome.exit_code == 0 and outcome.stdout.starts_with("Settled by tick 1000001, ")
}
