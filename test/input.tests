// How a wall file is read, and how bad input is refused.
import server/scenarios { CommandResult }
import /src/main { expect_refusal, expect_report, run_on_file }

const stage: Str = embed "../examples/stage.wall"

test "a file's lines may end with CR LF, and its columns may be negative" with scenarios {
  file = "# An arch\r\nrow A^ B>\r\nrow . Cv\r\nhang D< -1 0\r\nhang E> -1 1\r\nshow\r\n"
  output = """
    Settled by tick 7, with 0 of 24 messages lost.
    Survey 1 from anchor A found 5 panels, 3 wide and 2 high.

       0   1   2
    0  D<  A^  B>
    1  E>  .   Cv

    +----+----+----+
    |a b |c d |e f |
    |01. |//\\\\|. 01|
    +----+----+----+
    |02. |    |. 02|
    |a b |    |e f |
    +----+----+----+

    No contradictions or overlaps.
    """
  expect run_on_file(file, "--pixels 2") == CommandResult { stdout: "{output}\n" }
}

test "a comment doesn't hide the lines after it, if they end with a carriage return"
    with scenarios {
  input = "row A^ B^  # the top\rrow C^ D^\rcable A.left B.right\r"
  expect_report(input, 1, "\nContradiction: ")
}

test "a mistake after a show is explained, and nothing is drawn" with scenarios {
  keywords =
    "row, hang, remove, swap, turn, reboot, anchor, arrow, cable, unplug, replug, loss, wait, show"
  mistakes: List<(Text, Text)> = [
    ("hang A^ 5 5", "A is already on the wall"),
    ("hang C^ 1 0", "B already hangs in that place"),
    ("swap A A", "a swap needs two different panels"),
    ("cable A.top A.top", "a cable needs two different connectors"),
    ("unplug A.top", "A.top has no cable"),
    ("replug A.right B.left", "a replug needs two different connectors of one panel"),
    ("replug A.right A.right", "a replug needs two different connectors of one panel"),
    ("replug A.top A.left", "neither A.top nor A.left has a cable"),
    ("replug C.top C.left", "C isn't on the wall"),
    ("arrow C^", "C isn't on the wall"),
    ("dim A", "expected one of {keywords}, but found \"dim\""),
  ]
  for (line, reason) in mistakes {
    expect_refusal("row A^ B^\nshow\n{line}", "line 3: {reason}")
  }
}

test "blank lines and comments count toward a mistake's line number" with scenarios {
  expect_refusal(
    "row A^ B^\n\n# a spare\nshow\nhang C^ 1 0\n",
    "line 5: B already hangs in that place",
  )
}

test "bad input is refused before anything is drawn" with scenarios {
  expect_refusal("row A^\nshow\nreboot B", "line 3: B isn't on the wall")
  expect_refusal("", "\"x\": no such file or folder", "x")
  expect run_on_file([0xe9])
    == CommandResult { exit_code: 2, stderr: "tiles: the wall file isn't UTF-8\n" }
  expect run_on_file(stage, "--delay 0").exit_code == 2
}
