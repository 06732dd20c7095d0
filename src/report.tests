import random
import ./crew { Crew, bounds_of, turned }
import ./geometry { Connector, Pose }
import ./messages { End, Serial }
import ./rigs {
  Rig, enough_ticks, random_arrow, random_cable, random_change, random_rig, spaced_rig,
}
import ./wall { Socket }

fn Crew.list(self, panels: [Serial]) -> Text {
  panels.sorted().map(panel => @names[panel]).join(" ")
}

fn Crew.expected_overlaps(self, cells: Map<Serial, Cell>) -> List<Text> {
  left = cells.map((_, cell) => cell.x).sorted()[0]
  top = cells.map((_, cell) => cell.y).sorted()[0]
  cells.keys()
    .group_by(panel => cells[panel])
    .filter((_, panels) => panels.size > 1)
    .map((cell, panels) => "Overlap at ({cell.x - left},{cell.y - top}): {@list(panels)}")
}

fn Crew.expected_cut_off(self) -> List<Text> {
  reached = @connected()
  cut_off = @poses.keys().filter(panel => not reached.has(panel))
  if cut_off.is_empty() { [] } else { ["Not connected to the anchor: {@list(cut_off)}"] }
}

// Checks the report's second line, and the rows of its layout.
fn Crew.expect_layout(self, anchor: Serial, lines: [Text]) {
  bounds = bounds_of(@poses.map((_, each) => each.cell))
  count = @poses.size.with_noun("panel", "panels")
  outline = "{bounds.right + 1} wide and {bounds.bottom + 1} high"
  expect lines[1].ends_with(" from anchor {@names[anchor]} found {count}, {outline}.")
  for y in 0..=bounds.bottom {
    var row = "{y}"
    for x in 0..=bounds.right {
      here = @poses.keys().filter(panel => @poses[panel].cell == Cell { x, y }).sorted()
      row.add(if here.is_empty() { " ." } else { " {here.map(panel => @label(panel)).join("+")}" })
    }

    expect lines[4 + y].words().list().join(" ") == row
  }
}

fn Crew.contradiction(self, near: End, far: End) -> Text {
  var moved = copy self
  moved.poses[far.panel] = @poses[near.panel].across(near.connector, far.connector)
  cable = "{@names[near.panel]}.{near.connector.name}-{@names[far.panel]}.{far.connector.name}"
  (implied, found) = (moved.whereabouts(far.panel), @whereabouts(far.panel))
  "Contradiction: {cable} puts {implied}, but the survey has {found}."
}

// Describes each cable whose ends don't meet.
fn Crew.expected_contradictions(self) -> List<Text> {
  var expected = List<Text>()
  for panel in @poses.keys().sorted() {
    for connector in Connector.all {
      near = End { panel, connector }
      far = @cables.get(near) else continue
      if near.rank() < far.rank() and not @meet(near, far) {
        expected.push(@contradiction(near, far))
      }
    }
  }

  expected
}

// Lets the wall settle, and compares what the crew is told with what the model knows.
fn expect_true_report(edit rig: Rig) {
  expect rig.wall.settle(enough_ticks)
  var lines = List<Text>()
  is_passed = print_report(rig.wall, 1, line => lines.push(line))
  crew = rig.crew
  anchor = crew.anchor else {
    expect not is_passed and lines == ["The wall has no anchor."]
    return
  }

  cut_off = crew.expected_cut_off()
  expect lines.filter(line => line.starts_with("Not connected")) == cut_off
  expect lines.has("No contradictions or overlaps.") == is_passed

  believed = rig.as_believed()
  believed.expect_layout(anchor, lines)
  listed = lines.filter(line => line.starts_with("Contradiction: "))
  expect listed == believed.expected_contradictions()

  has_contradiction = not listed.is_empty()
  cells = crew.cabled_cells() else {
    // Where the panels land then depends on the messages' timing.
    expect has_contradiction and not is_passed
    return
  }

  quarters = rig.arrow_quarters()
  overlaps = crew.expected_overlaps(
    Map.of(
      cells.keys(),
      panel => (panel, turned(Pose { cell: cells[panel], top: :up }, quarters).cell),
    )
  )
  expect not has_contradiction
  expect lines.filter(line => line.starts_with("Overlap")).sorted() == overlaps.sorted()
  expect lines.sum(line => line.count("!!")) == overlaps.size
  expect is_passed == (overlaps.is_empty() and cut_off.is_empty())
}

test "the report is true of any wall, after changes at any moment" (seed: Int) {
  var rng = random.new(seed)
  var rig = random_rig(edit rng, 9)
  for _ in 0..8 {
    if rng.chance(0.3) { rig.apply(random_arrow(edit rng)) }
    for _ in 0..2 {
      rig.apply(if rng.chance(0.2) { random_cable(edit rng) } else { random_change(edit rng) })
      for _ in 0..rng.below(60) { rig.wall.tick() }
    }

    expect_true_report(edit rig)
  }
}

test "a tangled wall has all its faults listed" (seed: Int) {
  var rng = random.new(seed)
  var rig = random_rig(edit rng, 12)
  for _ in 0..rng.below(30) { rig.apply(random_cable(edit rng)) }
  expect_true_report(edit rig)

  rig.apply(random_arrow(edit rng))
  expect_true_report(edit rig)
}

// A chain has no loop, so its only faults are overlaps, which random walls seldom have alone.
test "the report is true of every chain of six panels" {
  var rig = spaced_rig(6)
  for index in 0..5 {
    from = Socket { panel: "P{index}", connector: each(Connector.left, :top, :right) }
    rig.apply(:cable(from, Socket { panel: "P{index + 1}", connector: :bottom }))
  }

  expect_true_report(edit rig)

  rig.apply(:arrow("P3", :left))
  expect_true_report(edit rig)
}

test "any true arrow draws a correct wall as it hangs, whichever is the anchor" (seed: Int) {
  var rng = random.new(seed)
  var rig = random_rig(edit rng, 9)
  anchor = rng.below(9)
  rig.apply(:anchor(rig.crew.names[anchor]))
  expect rig.wall.settle(enough_ticks)

  as_hung = rig.crew.from_corner(panel => rig.crew.poses[panel])
  for panel in rig.crew.connected() {
    var lines = List<Text>()
    rig.apply(:arrow(as_hung.names[panel], as_hung.poses[panel].top))
    _ = print_report(rig.wall, 1, line => lines.push(line))
    as_hung.expect_layout(anchor, lines)
  }
}
