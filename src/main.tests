// These tests run the real main on a simulated machine.
import server/scenarios { CommandResult, run_command }

const stage: Str = embed "../examples/stage.wall"
const repairs: Str = embed "../examples/repairs.wall"
const crossed: Str = embed "../examples/crossed.wall"
const stage_output: Str = embed "../test/expected/stage.txt"
const repairs_output: Str = embed "../test/expected/repairs.txt"
const crossed_output: Str = embed "../test/expected/crossed.txt"

fn with_tool(scene: fn()) {
  scenarios.run(main, autostart: false, files: [("stage", stage)], scene)
}

fn expect_report(input: Str, exit_code: Int, part: Str) {
  outcome = run_command("--ticks 500", input: input)
  expect outcome.exit_code == exit_code and outcome.stderr == ""
  expect outcome.stdout.contains(part)
}

test "the examples" with scenarios {
  with_tool(() => {
    expect run_command("stage") == CommandResult { stdout: stage_output }
    expect run_command("", input: repairs) == CommandResult { stdout: repairs_output }
    expect run_command("", input: crossed) == CommandResult { exit_code: 1, stdout: crossed_output }
  })
}

test "the anchor's top is the picture's top" with scenarios {
  with_tool(() => expect_report("row A^ B>\nanchor B", 0, "   0\n0  B^\n1  A<\n"))
}

test "panels that are cut off are listed, but not those that were removed" with scenarios {
  with_tool(() => {
    expect_report("row A^ B^ C^ D^\nremove B", 1, "\nNot connected to the anchor: C D\n")
    expect_report("row A^ B^\nremove A", 1, "The wall has no anchor.\n")
    expect_report("row A^ B^\nremove A\nhang A^ 0 0", 1, "The wall has no anchor.\n")
    expect_report("", 1, "The wall has no anchor.\n")
  })
}

test "a missing cable is no fault if there's a way around it" with scenarios {
  with_tool(
    () => expect_report("row A^ B^\nrow C^ D^\nunplug A.right", 0, "0  A^  B^\n1  C^  D^\n")
  )
}

test "a fault that's mended is forgotten" with scenarios {
  input = "row A^ B^\nrow C^ D^\ncable B.bottom D.right\nshow\ncable B.bottom D.top"
  with_tool(() => expect_report(input, 0, "Contradiction: "))
}

test "a last show isn't printed twice" with scenarios {
  with_tool(() => {
    expect run_command("", input: "{stage}show\n").stdout == stage_output
  })
}

test "a wall that doesn't settle isn't drawn" with scenarios {
  stdout = "The wall hasn't settled by tick 50. Lower the loss or raise --ticks.\n"
  with_tool(() => {
    expect run_command("stage --loss 100 --ticks 50") == CommandResult { exit_code: 3, stdout }
  })
}

test "the slowest cables give the same picture" with scenarios {
  with_tool(() => {
    outcome = run_command("stage --delay 1000")
    expect outcome.stdout.cut_text("\n\n").1 == stage_output.cut_text("\n\n").1
    expect run_command("stage --delay 1001").exit_code == 2
  })
}

test "bad input is refused before anything is drawn" with scenarios {
  with_tool(() => {
    expect run_command("", input: "row A^\nshow\nreboot B")
      == CommandResult { exit_code: 2, stderr: "tiles: line 3: B isn't on the wall\n" }
    expect run_command("x")
      == CommandResult { exit_code: 2, stderr: "tiles: \"x\": no such file or folder\n" }
    expect run_command("stage --delay 0").exit_code == 2
  })
}
