import random
import ./crew
import ./geometry { Bounds, Cell, Heading }
import ./rigs { grid_rig, perfect, pose, random_rig, settled_survey }
import ./wall { Arrow }

// Turns the layout by saying that the anchor, whose top is otherwise up, points to `top`.
fn settled_layout(edit wall: Wall, bounds: Bounds, top: Heading = :up) -> Layout {
  survey = settled_survey(edit wall)
  Layout(survey.poses(), bounds, Arrow { panel: survey.anchor, top })
}

test "the picture is the same however the other panels are turned" {
  tops = List.filled_by(3, _ => each(Heading.all)) + [Heading.up]
  var wall = grid_rig(2, tops).wall, lines = List<Text>()
  wall.apply(:anchor("P3"))
  layout = settled_layout(edit wall, Bounds { left: -1, top: -1, right: 0, bottom: 0 })
  print_picture(wall, layout, 3, line => lines.push(line))
  expect lines == [
    `+------+------+`,
    `|a b c |d e f |`,
    `|01. . |. . 01|`,
    `|02. //|\\. 02|`,
    `+------+------+`,
    `|03. \\|//. 03|`,
    `|04. . |. . 04|`,
    `|a b c |d e f |`,
    `+------+------+`,
  ]
}

test "any wall shows the one upright pattern wherever it has a panel, however it's turned" (
  seed: Int,
) {
  var rng = random.new(seed), lines = List<Text>()
  size = 1 + rng.below(6)
  var rig = random_rig(edit rng, 9)
  quarters = each(0..4)
  poses = rig.crew.connected().map(panel => rig.crew.seen_from(0, panel))
  layout =
    settled_layout(edit rig.wall, crew.bounds_of(poses.map(at => at.cell)), Heading.all[quarters])
  print_picture(rig.wall, layout, size, line => lines.push(line))

  cells = poses.map(at => crew.turned(at, quarters).cell)
  bounds = crew.bounds_of(cells)
  (width, height) = (bounds.columns() * size, bounds.rows() * size)
  var expected = List<Text>()
  for y in 0..height {
    row: List<Text> = List.filled_by(width, x => {
      cell = Cell { x: bounds.left + x / size, y: bounds.top + y / size }
      if cells.has(cell) { pattern(Pixel { x, y }, width, height) } else { "  " }
    })

    expected.push(row.join(""))
  }

  expect lines.filter(line => line.starts_with("|")).map(line => line.replace("|", "")) == expected
}

test "a gap is left empty, and long names stay in their columns" {
  var wall = Wall(perfect), lines = List<Text>()
  wall.apply(:hang("A", pose(0, 0, :up)))
  wall.apply(:hang("spare", pose(0, 1, :left)))
  wall.apply(:hang("C", pose(1, 1, :down)))
  layout = settled_layout(edit wall, Bounds { left: 0, top: 0, right: 1, bottom: 1 })
  print_layout(wall, layout, line => lines.push(line))
  print_picture(wall, layout, 1, line => lines.push(line))
  expect lines == [
    "   0       1",
    "0  A^      .",
    "1  spare<  Cv",
    "+--+--+",
    "|a |  |",
    "+--+--+",
    "|a |b |",
    "+--+--+",
  ]
}

test "the layout counts from its own corner, wherever the anchor is" {
  var wall = Wall(perfect), lines = List<Text>()
  for y in 0..11 { wall.apply(:hang("P{y}", pose(0, -y, :up))) }
  wall.apply(:hang("L", pose(-1, 0, :left)))
  layout = settled_layout(edit wall, Bounds { left: -1, top: -10, right: 0, bottom: 0 })
  print_layout(wall, layout, line => lines.push(line))
  expect lines[..2] == ["    0     1", " 0  .     P10^"]
  expect lines[10..] == [" 9  .     P1^", "10  L<    P0^"]
}

test "the pattern's letters and numbers start again on a large wall" {
  expect [25, 26].map(x => pattern(Pixel { x, y: 0 }, 200, 200)) == ["z ", "a "]
  expect [99, 100].map(y => pattern(Pixel { x: 0, y }, 200, 200)) == ["99", "00"]
}
