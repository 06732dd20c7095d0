// Helpers that run the real main on a simulated machine. The tests that use them are in test/, in a
// file for each feature.
import server/scenarios { CommandResult, run_command }

// Runs `scene` on a new machine, which has `file` saved as walls/test.wall.
fn with_tool(file: [u8], scene: fn()) {
  scenarios.run(main, autostart: false, files: [("walls/test.wall", file)], scene)
}

// Gives the tool a wall file on its standard input.
pub fn run_tool(input: Str, options: Str = "") -> CommandResult {
  var outcome = CommandResult {}
  with_tool([], () => { outcome = run_command(options, input: input) })
  outcome
}

// Gives the tool a wall file by name.
pub fn run_on_file(file: [u8], options: Str = "") -> CommandResult {
  var outcome = CommandResult {}
  with_tool(file, () => { outcome = run_command("walls/test.wall {options}") })
  outcome
}

// Checks that two runs give the same output. They share a machine, since each new one's clock
// starts at the same time, which would hide any use of it.
pub fn expect_to_repeat(file: Str, options: Str) {
  arguments = "walls/test.wall {options}"
  with_tool(file, () => {
    first = run_command(arguments)
    expect run_command(arguments) == first
  })
}

// Checks all that's printed. `output` lacks the last line feed, as a multi-line string does.
pub fn expect_output(input: Str, exit_code: u8, output: Str, options: Str = "") {
  expect run_tool(input, options) == CommandResult { exit_code, stdout: "{output}\n" }
}

// Checks one part of what's printed, for a wall that's small enough to settle soon.
pub fn expect_report(input: Str, exit_code: u8, part: Str, options: Str = "") {
  outcome = run_tool(input, "--ticks 500 {options}")
  expect outcome.exit_code == exit_code and outcome.stderr == ""
  expect outcome.stdout.contains(part)
}

// Checks the advice in all of a file's reports, and that nothing else depends on asking for it.
pub fn expect_advice(input: Str, exit_code: u8, advice: Str, options: Str = "") {
  outcome = run_tool(input, "--repair {options}")
  expect outcome.exit_code == exit_code and outcome.stderr == ""

  paragraphs = outcome.stdout.trim_suffix("\n").split_text("\n\n")
  expect paragraphs.filter(each => is_advice(each)).join("\n\n") == advice
  stdout = paragraphs.filter(each => not is_advice(each)).join("\n\n") + "\n"
  expect run_tool(input, options) == CommandResult { ..outcome, stdout }
}

fn is_advice(paragraph: Str) -> Bool {
  ["Repair 1 of ", "No repair of ", "The connected "].any(start => paragraph.starts_with(start))
}

// Checks that the input is refused with just this message, and that nothing is drawn.
pub fn expect_refusal(input: Str, message: Str, options: Str = "") {
  expect run_tool(input, options) == CommandResult { exit_code: 2, stderr: "tiles: {message}\n" }
}
