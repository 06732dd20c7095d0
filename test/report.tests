// What a report draws, and which faults it lists.
import server/scenarios { CommandResult }
import /src/main { expect_report, run_on_file, run_tool }

const stage: Str = embed "../examples/stage.wall"
const arch: Str = embed "../examples/arch.wall"
const crossed: Str = embed "../examples/crossed.wall"
const stage_output: Str = embed "expected/stage.txt"
const arch_output: Str = embed "expected/arch.txt"
const crossed_output: Str = embed "expected/crossed.txt"

test "the examples" with scenarios {
  expect run_on_file(stage) == CommandResult { stdout: stage_output }
  expect run_tool(arch) == CommandResult { stdout: arch_output }
  expect run_tool(crossed) == CommandResult { exit_code: 1, stdout: crossed_output }
}

test "the anchor's top is the picture's top" with scenarios {
  expect_report("row A^ B>\nanchor B", 0, "   0\n0  B^\n1  A<\n")
}

test "panels that are cut off are listed, but not those that were removed" with scenarios {
  expect_report("row A^ B^ C^ D^\nremove B", 1, "\nNot connected to the anchor: C D\n")
  expect_report("row A^ B^\nremove A", 1, "The wall has no anchor.\n")
  expect_report("row A^ B^\nremove A\nhang A^ 0 0", 1, "The wall has no anchor.\n")
  expect_report("", 1, "The wall has no anchor.\n")
}

test "an overlap alone is a fault, and so is a contradiction alone" with scenarios {
  curled = "row A^ B^ . E^\nrow C^ D^\ncable C.top E.bottom"
  expect_report(curled, 1, "+\n\nOverlap at (0,0): A E\n")
  expect_report(curled, 1, "\n0  A^+E^  B^\n")
  expect_report("row A^\ncable A.left A.right", 1, "+\n\nContradiction: A.right-A.left ")
}

test "a missing cable is no fault if there's a way around it" with scenarios {
  expect_report("row A^ B^\nrow C^ D^\nunplug A.right", 0, "0  A^  B^\n1  C^  D^\n")
}

test "a fault that's mended is forgotten" with scenarios {
  input = "row A^ B^\nrow C^ D^\ncable B.bottom D.right\nshow\ncable B.bottom D.top"
  expect_report(input, 0, "Contradiction: ")
}
