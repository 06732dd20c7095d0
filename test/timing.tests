// When a wall settles and is shown: `show`, `wait`, and the network's loss and delay.
import server/scenarios { CommandResult }
import /src/main {
  expect_output, expect_refusal, expect_report, expect_to_repeat, run_on_file, run_tool,
}

const stage: Str = embed "../examples/stage.wall"
const stage_output: Str = embed "expected/stage.txt"

// Showing

test "a last show isn't printed twice" with scenarios {
  expect run_tool("{stage}show\n").stdout == stage_output
}

test "a wall that doesn't settle isn't drawn" with scenarios {
  stdout = "The wall hasn't settled by tick 50. Lower the loss or raise --ticks.\n"
  expect run_on_file(stage, "--loss 100 --ticks 50") == CommandResult { exit_code: 3, stdout }
}

test "a wall that didn't settle does so once a later line lowers the loss" with scenarios {
  expect_report("loss 100\nrow A^ B^\nshow\nloss 0", 0, "hasn't settled by tick 500.")
}

// The network

test "the slowest cables give the same picture" with scenarios {
  outcome = run_on_file(stage, "--delay 1000")
  expect outcome.stdout.cut_text("\n\n").1 == stage_output.cut_text("\n\n").1
  expect run_on_file(stage, "--delay 1001").exit_code == 2
}

test "the same file and options give the same output, and each option counts" with scenarios {
  options = "--loss 50 --delay 9 --seed 7 --pixels 2"
  expect_to_repeat(stage, options)

  outcome = run_on_file(stage, options)
  expect outcome.exit_code == 0
  for number in ["50", "9", "7", "2"] {
    other = run_on_file(stage, options.replace(number, "3"))
    expect other.exit_code == 0 and other.stdout != outcome.stdout
  }
}

test "a replug in mid-survey acts as the cable lines that give the same cabling" with scenarios {
  start = "row A^ B^\nrow C^ D^\ncable D.right D.bottom\nwait 6\n"
  alike: List<(Text, Text)> = [
    ("replug A.right A.bottom", "cable A.right C.top\ncable A.bottom B.left"),
    ("replug B.top B.left", "cable B.top A.right"),
    ("replug B.left B.top", "cable B.top A.right"),
    ("replug D.top D.right", "cable D.top D.bottom\ncable D.right B.bottom"),
    ("replug D.right D.bottom", "cable D.bottom D.right"),
  ]
  options = "--loss 30 --delay 3"
  for (replug, cables) in alike {
    outcome = run_tool(start + replug, options)
    expect outcome.exit_code == 1 and outcome == run_tool(start + cables, options)
  }
}

// Waiting

test "a wait of a million ticks is carried out" with scenarios {
  input = """
    row A^ B^
    wait 1000000
    """
  output = """
    Settled by tick 1000000, with 0 of 500003 messages lost.
    Survey 1 from anchor A found 2 panels, 2 wide and 1 high.

       0   1
    0  A^  B^

    +--+--+
    |a |b |
    +--+--+

    No contradictions or overlaps.
    """
  expect_output(input, 0, output, "--pixels 1")
}

test "a wait of more than a million ticks is refused before anything is drawn" with scenarios {
  wanted = "a number of ticks from 0 to 1,000,000"
  expect_refusal(
    "row A^ B^\nshow\nwait 1000001\n",
    "line 3: expected {wanted}, but found \"1000001\"",
  )
}

test "the limit is for each wait, and not for their sum or for --ticks" with scenarios {
  outcome = run_tool("row A^\nwait 1000000\nwait 1\n", "--ticks 9999999999999")
  expect outcome.exit_code == 0 and outcome.stdout.starts_with("Settled by tick 1000001, ")
}
