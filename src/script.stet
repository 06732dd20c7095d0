// Reads a wall file, which says how the panels are hung and what then happens to them.
import ./geometry { Cell, Connector, Heading, Pose }
import ./network { Percent }
import ./wall { Action, Socket }

// Every tick of a wait is simulated, so a mistyped one could otherwise run for days.
const max_wait = 1_000_000
pub type Ticks = Int where 0 <= it <= max_wait

// What a line makes happen. A `row` line has one for each of its panels.
pub type Event = act(Action) | loss(Percent) | wait(Ticks) | show

pub data Line { number: Int, event: Event }

// A line that can't be read or carried out.
pub data BadLine { number: Int, reason: Text }

type Expected { wanted: Text, found: Text }

table Keyword | usage: Str {
  row         | "row A^ B> . Cv D<"
  hang        | "hang A^ COLUMN ROW"
  remove      | "remove A"
  swap        | "swap A B"
  turn        | "turn A>"
  reboot      | "reboot A"
  anchor      | "anchor A"
  arrow       | "arrow A>"
  cable       | "cable A.right B.left"
  unplug      | "unplug A.right"
  replug      | "replug A.right A.bottom"
  loss        | "loss PERCENT"
  wait        | "wait TICKS"
  show        | "show"
}

pub fn parse(text: Str) -> List<Line> {
  var lines = List<Line>(), next_row = 0
  for index, line in with_line_feeds(text).lines() {
    number = index + 1
    words = line.cut('#').0.words().list()
    if words.is_empty() { continue }
    events = parse_line(words, edit next_row) catch e {
      fail BadLine { number, reason: "expected {e.wanted}, but found \"{e.found}\"" }
    }

    for event in events { lines.push(Line { number, event }) }
  }

  lines
}

// Makes each kind of line ending a line feed, so that no comment runs on into the next line.
fn with_line_feeds(text: Str) -> Text {
  var plain: Text = text
  for ending in ["\r\n", "\r", "\u{85}", "\u{2028}", "\u{2029}"] {
    plain = plain.replace(ending, "\n")
  }

  plain
}

fn parse_line(words: [Str], edit next_row: Int) -> List<Event> {
  keyword = Keyword.from_name(words[0]) else fail Expected {
    wanted: "one of {Keyword.all.map(each => each.name).join(", ")}",
    found: words[0],
  }

  event: Event = match (keyword, words[1..]) {
    (:row, [_, ..]) => {
      next_row += 1
      return parse_row(words[1..], next_row - 1)
    }
    (:hang, [panel, x, y]) => parse_hang(panel, Cell { x: coordinate(x), y: coordinate(y) })
    (:remove, [panel]) => :act(:remove(name(panel)))
    (:swap, [first, second]) => :act(:swap(name(first), name(second)))
    (:turn, [word]) => {
      (panel, top) = turned_panel(word)
      :act(:turn(panel, top))
    }
    (:reboot, [panel]) => :act(:reboot(name(panel)))
    (:anchor, [panel]) => :act(:anchor(name(panel)))
    (:arrow, [word]) => {
      (panel, top) = turned_panel(word)
      :act(:arrow(panel, top))
    }
    (:cable, [first, second]) => :act(:cable(socket(first), socket(second)))
    (:unplug, [word]) => :act(:unplug(socket(word)))
    (:replug, [first, second]) => :act(:replug(socket(first), socket(second)))
    (:loss, [word]) => :loss(percent(word))
    (:wait, [word]) => :wait(ticks(word))
    (:show, []) => :show
    else => fail Expected { wanted: "a line like \"{keyword.usage}\"", found: words.join(" ") }
  }

  [event]
}

fn parse_row(words: [Str], y: Int) -> List<Event> {
  var events = List<Event>()
  for x, word in words {
    if word != "." { events.push(parse_hang(word, Cell { x, y })) }
  }

  events
}

fn parse_hang(word: Str, cell: Cell) -> Event {
  (panel, top) = turned_panel(word)
  :act(:hang(panel, Pose { cell, top }))
}

fn is_name(word: Str) -> Bool {
  not word.is_empty() and word.bytes.all(byte => byte.is_letter() or byte.is_digit() or byte == '_')
}

fn name(word: Str) -> Text {
  if is_name(word) { return word }
  fail Expected { wanted: "a name of letters, digits and underscores", found: word }
}

fn turned_panel(word: Str) -> (Text, Heading) {
  for top in Heading.all {
    if word.strip_suffix(top.arrow) is some(panel) and is_name(panel) { return (panel, top) }
  }

  fail Expected {
    wanted: "a name of letters, digits and underscores, and then ^, >, v or <",
    found: word,
  }
}

fn socket(word: Str) -> Socket {
  if word.cut('.') is (panel, some(edge)) and Connector.from_name(edge) is some(connector) {
    return Socket { panel: name(panel), connector }
  }

  fail Expected { wanted: "a name and then .top, .right, .bottom or .left", found: word }
}

fn coordinate(word: Str) -> Int {
  if word.to_int() is some(number) and i32.of(number) is not none { return number }
  fail Expected { wanted: "a column or a row that fits in 32 bits", found: word }
}

fn percent(word: Str) -> Percent {
  if word.to_int() is some(number) and Percent.of(number) is some(valid) { return valid }
  fail Expected { wanted: "a percentage from 0 to 100", found: word }
}

fn ticks(word: Str) -> Ticks {
  if word.to_int() is some(number) and Ticks.of(number) is some(valid) { return valid }
  fail Expected { wanted: "a number of ticks from 0 to {max_wait.with_commas()}", found: word }
}
