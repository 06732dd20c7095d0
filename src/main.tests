// These tests run the real main on a simulated machine.
import server/scenarios { CommandResult, run_command, write_file }

const stage: Str = embed "../examples/stage.wall"
const repairs: Str = embed "../examples/repairs.wall"
const crossed: Str = embed "../examples/crossed.wall"
const stage_output: Str = embed "../test/expected/stage.txt"
const repairs_output: Str = embed "../test/expected/repairs.txt"
const crossed_output: Str = embed "../test/expected/crossed.txt"

fn with_tool(scene: fn()) {
  scenarios.run(main, autostart: false, files: [("stage", stage)], scene)
}

fn expect_report(input: Str, exit_code: Int, part: Str) {
  outcome = run_command("--ticks 500", input: input)
  expect outcome.exit_code == exit_code and outcome.stderr == ""
  expect outcome.stdout.contains(part)
}

test "the examples" with scenarios {
  with_tool(() => {
    expect run_command("stage") == CommandResult { stdout: stage_output }
    expect run_command("", input: repairs) == CommandResult { stdout: repairs_output }
    expect run_command("", input: crossed) == CommandResult { exit_code: 1, stdout: crossed_output }
  })
}

test "the anchor's top is the picture's top" with scenarios {
  with_tool(() => expect_report("row A^ B>\nanchor B", 0, "   0\n0  B^\n1  A<\n"))
}

test "panels that are cut off are listed, but not those that were removed" with scenarios {
  with_tool(() => {
    expect_report("row A^ B^ C^ D^\nremove B", 1, "\nNot connected to the anchor: C D\n")
    expect_report("row A^ B^\nremove A", 1, "The wall has no anchor.\n")
    expect_report("row A^ B^\nremove A\nhang A^ 0 0", 1, "The wall has no anchor.\n")
    expect_report("", 1, "The wall has no anchor.\n")
  })
}

test "an overlap alone is a fault, and so is a contradiction alone" with scenarios {
  with_tool(() => {
    curled = "row A^ B^ . E^\nrow C^ D^\ncable C.top E.bottom"
    expect_report(curled, 1, "+\n\nOverlap at (0,0): A E\n")
    expect_report(curled, 1, "\n0  A^+E^  B^\n")
    expect_report("row A^\ncable A.left A.right", 1, "+\n\nContradiction: A.right-A.left ")
  })
}

test "a missing cable is no fault if there's a way around it" with scenarios {
  with_tool(
    () => expect_report("row A^ B^\nrow C^ D^\nunplug A.right", 0, "0  A^  B^\n1  C^  D^\n")
  )
}

test "a fault that's mended is forgotten" with scenarios {
  input = "row A^ B^\nrow C^ D^\ncable B.bottom D.right\nshow\ncable B.bottom D.top"
  with_tool(() => expect_report(input, 0, "Contradiction: "))
}

test "a replug in mid-survey acts as the cable lines that give the same cabling" with scenarios {
  start = "row A^ B^\nrow C^ D^\ncable D.right D.bottom\nwait 6\n"
  alike: List<(Text, Text)> = [
    ("replug A.right A.bottom", "cable A.right C.top\ncable A.bottom B.left"),
    ("replug B.top B.left", "cable B.top A.right"),
    ("replug B.left B.top", "cable B.top A.right"),
    ("replug D.top D.right", "cable D.top D.bottom\ncable D.right B.bottom"),
    ("replug D.right D.bottom", "cable D.bottom D.right"),
  ]
  options = "--loss 30 --delay 3"
  with_tool(
    () => for (replug, cables) in alike {
      outcome = run_command(options, input: start + replug)
      expect outcome.exit_code == 1 and outcome == run_command(options, input: start + cables)
    }
  )
}

test "a last show isn't printed twice" with scenarios {
  with_tool(() => {
    expect run_command("", input: "{stage}show\n").stdout == stage_output
  })
}

test "a wall that doesn't settle isn't drawn" with scenarios {
  stdout = "The wall hasn't settled by tick 50. Lower the loss or raise --ticks.\n"
  with_tool(() => {
    expect run_command("stage --loss 100 --ticks 50") == CommandResult { exit_code: 3, stdout }
  })
}

test "a wall that didn't settle does so once a later line lowers the loss" with scenarios {
  with_tool(
    () => expect_report("loss 100\nrow A^ B^\nshow\nloss 0", 0, "hasn't settled by tick 500.")
  )
}

test "the slowest cables give the same picture" with scenarios {
  with_tool(() => {
    outcome = run_command("stage --delay 1000")
    expect outcome.stdout.cut_text("\n\n").1 == stage_output.cut_text("\n\n").1
    expect run_command("stage --delay 1001").exit_code == 2
  })
}

test "the same file and options give the same output, and each option counts" with scenarios {
  with_tool(() => {
    options = "stage --loss 50 --delay 9 --seed 7 --pixels 2"
    outcome = run_command(options)
    expect outcome.exit_code == 0 and run_command(options) == outcome
    for number in ["50", "9", "7", "2"] {
      other = run_command(options.replace(number, "3"))
      expect other.exit_code == 0 and other.stdout != outcome.stdout
    }
  })
}

test "a mistake after a show is explained, and nothing is drawn" with scenarios {
  keywords =
    "row, hang, remove, swap, turn, reboot, anchor, cable, unplug, replug, loss, wait, show"
  mistakes: List<(Text, Text)> = [
    ("hang A^ 5 5", "A is already on the wall"),
    ("hang C^ 1 0", "B already hangs in that place"),
    ("swap A A", "a swap needs two different panels"),
    ("cable A.top A.top", "a cable needs two different connectors"),
    ("unplug A.top", "A.top has no cable"),
    ("replug A.right B.left", "a replug needs two different connectors of one panel"),
    ("replug A.right A.right", "a replug needs two different connectors of one panel"),
    ("replug A.top A.left", "neither A.top nor A.left has a cable"),
    ("replug C.top C.left", "C isn't on the wall"),
    ("dim A", "expected one of {keywords}, but found \"dim\""),
  ]
  with_tool(
    () => for (line, reason) in mistakes {
      expect run_command("", input: "row A^ B^\nshow\n{line}")
        == CommandResult { exit_code: 2, stderr: "tiles: line 3: {reason}\n" }
    }
  )
}

test "bad input is refused before anything is drawn" with scenarios {
  with_tool(() => {
    expect run_command("", input: "row A^\nshow\nreboot B")
      == CommandResult { exit_code: 2, stderr: "tiles: line 3: B isn't on the wall\n" }
    expect run_command("x")
      == CommandResult { exit_code: 2, stderr: "tiles: \"x\": no such file or folder\n" }
    write_file("latin", [0xe9])
    expect run_command("latin")
      == CommandResult { exit_code: 2, stderr: "tiles: the wall file isn't UTF-8\n" }
    expect run_command("stage --delay 0").exit_code == 2
  })
}

test "a comment doesn't hide the lines after it, if they end with a carriage return"
    with scenarios {
  input = "row A^ B^  # the top\rrow C^ D^\rcable A.left B.right\r"
  with_tool(() => expect_report(input, 1, "\nContradiction: "))
}
