// README.md's first example has to run as it's shown.
import server/scenarios
import /src/main { run_on_file, run_tool }

const readme: Str = embed "../README.md"
const miswired: Str = embed "../examples/miswired.wall"

// The example's fenced blocks are the wall file, its report, and the report after the repair.
fn shown_block(index: Int) -> Str { readme.split_text("```text\n")[index + 1].cut_text("```").0 }

test "README.md shows a wrong plug's wall file, its advice and the repaired wall" with scenarios {
  options = "--repair --pixels 2"
  expect shown_block(0) == miswired

  expect readme.contains("tmp/main examples/miswired.wall {options}\n")
  faulty = run_on_file(miswired, options)
  expect faulty.exit_code == 1 and faulty.stdout == shown_block(1)

  repair = "replug E.right E.left"
  expect readme.contains("echo '{repair}' | cat examples/miswired.wall - | tmp/main {options}\n")
  repaired = run_tool("{miswired}{repair}\n", options)
  expect repaired.exit_code == 0 and repaired.stdout == shown_block(2)
}
