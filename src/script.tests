import ./rigs { pose }

fn events(text: Str) -> List<Event> { parse(text).map(line => line.event) }

fn mistake(text: Str) -> Text {
  _ = parse(text) catch e { return "{e.number}: {e.reason}" }
  "none"
}

test "rows hang from the top down, and a dot leaves a gap" {
  expect events("# a wall\r\n\r\nrow A^ . vv # the top\r\n  row . B_2<\r\n") == [
    :act(:hang("A", pose(0, 0, :up))),
    :act(:hang("v", pose(2, 0, :down))),
    :act(:hang("B_2", pose(1, 1, :left))),
  ]
}

expect events("\u{feff}show") == [:show]

table Ending          | mark: Str {
  line_feed           | "\n"
  carriage_return     | "\r"
  both                | "\r\n"
  next_line           | "\u{85}"
  line_separator      | "\u{2028}"
  paragraph_separator | "\u{2029}"
}

data Written { has_event: Bool, has_comment: Bool, ending: Ending }

test "every line is read, under its own number, however the lines end" (file: List<Written>) {
  var text = "", expected = List<Line>()
  for index, line in file {
    event = if line.has_event { "wait {index}" } else { "" }
    comment = if line.has_comment { "# show" } else { "" }
    text.add("{event} {comment}{line.ending.mark}")
    if line.has_event {
      expected.push(Line { number: index + 1, event: :wait(index) })
    }
  }

  expect parse(text) == expected
}

test "each other kind of line" {
  a = Socket { panel: "A", connector: :top }
  b = Socket { panel: "B", connector: :left }
  expect events("hang A> -1 2") == [:act(:hang("A", pose(-1, 2, :right)))]
  expect events("remove A\nswap A B") == [:act(:remove("A")), :act(:swap("A", "B"))]
  expect events("turn A<") == [:act(:turn("A", :left))]
  expect events("arrow Av") == [:act(:arrow("A", :down))]
  expect events("reboot A\nanchor B") == [:act(:reboot("A")), :act(:anchor("B"))]
  expect events("cable A.top B.left\nunplug A.top") == [:act(:cable(a, b)), :act(:unplug(a))]
  expect events("replug A.top A.left") == [:act(:replug(a, Socket { ..a, connector: :left }))]
  expect events("loss 100\nwait 0\nshow") == [:loss(100), :wait(0), :show]
}

test "a wait is read exactly when it's at most a million ticks, however many digits it has" (
  leading: u8,
  last: u8,
) {
  zeros = each(0..30)
  word = "{leading}{"0".repeat(zeros)}{last % 10}"
  if word.to_float() is some(size) and size <= 1e6 {
    expect events("wait {word}") is [:wait(count)] and F64(count) == size
  } else {
    expect mistake("wait {word}")
      == "1: expected a number of ticks from 0 to 1,000,000, but found \"{word}\""
  }
}

test mistake {
  "\nswap A"             => `2: expected a line like "swap A B", but found "swap A"`
  "row A"                => `1: expected a name of letters, digits and underscores, and then ^, >, v or <, but found "A"`
  "row ^"                => `1: expected a name of letters, digits and underscores, and then ^, >, v or <, but found "^"`
  "arrow A"              => `1: expected a name of letters, digits and underscores, and then ^, >, v or <, but found "A"`
  "arrow A >"            => `1: expected a line like "arrow A>", but found "arrow A >"`
  "reboot A^"            => `1: expected a name of letters, digits and underscores, but found "A^"`
  "unplug A.up"          => `1: expected a name and then .top, .right, .bottom or .left, but found "A.up"`
  "loss 101"             => `1: expected a percentage from 0 to 100, but found "101"`
  "wait -1"              => `1: expected a number of ticks from 0 to 1,000,000, but found "-1"`
  "hang A^ 0 2147483648" => `1: expected a column or a row that fits in 32 bits, but found "2147483648"`
}
