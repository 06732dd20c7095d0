import ./faults
import ./geometry { Heading }
import ./model { perfect, pose, settled_entries }

test "the picture is the same however the other panels are turned" {
  var wall = Wall(perfect), lines = List<Text>()
  wall.apply(:hang("A", pose(1, 1, :up)))
  for place in 0..3 {
    wall.apply(:hang("P{place}", pose(place % 2, place / 2, each(Heading.all))))
  }

  layout = faults.layout(faults.placements(settled_entries(edit wall)))
  print_picture(
    wall,
    layout,
    Bounds { left: -1, top: -1, right: 0, bottom: 0 },
    3,
    line => lines.push(line),
  )
  expect lines == [
    `+------+------+`,
    `|a b c |d e f |`,
    `|01. . |. . 01|`,
    `|02. //|\\. 02|`,
    `+------+------+`,
    `|03. \\|//. 03|`,
    `|04. . |. . 04|`,
    `|a b c |d e f |`,
    `+------+------+`,
  ]
}

test "a gap is left empty, and long names stay in their columns" {
  var wall = Wall(perfect), lines = List<Text>()
  wall.apply(:hang("A", pose(0, 0, :up)))
  wall.apply(:hang("spare", pose(0, 1, :left)))
  wall.apply(:hang("C", pose(1, 1, :down)))
  layout = faults.layout(faults.placements(settled_entries(edit wall)))
  bounds = Bounds { left: 0, top: 0, right: 1, bottom: 1 }
  print_layout(wall, layout, bounds, line => lines.push(line))
  print_picture(wall, layout, bounds, 1, line => lines.push(line))
  expect lines == [
    "   0       1",
    "0  A^      .",
    "1  spare<  Cv",
    "+--+--+",
    "|a |  |",
    "+--+--+",
    "|a |b |",
    "+--+--+",
  ]
}
