fn pose(x: Int, y: Int, top: Heading) -> Pose { Pose { cell: Cell { x, y }, top } }

test "the connector that a neighbor offers says how it's turned" {
  expect origin.across(:right, :left) == pose(1, 0, :up)
  expect origin.across(:right, :bottom) == pose(1, 0, :right)
  expect origin.across(:right, :right) == pose(1, 0, :down)
  expect origin.across(:right, :top) == pose(1, 0, :left)
}

test "a turned panel's connectors turn with it" {
  expect pose(5, 5, :right).across(:top, :left) == pose(6, 5, :up)
  expect pose(5, 5, :right).across(:left, :bottom) == pose(5, 4, :up)
  expect pose(5, 5, :down).across(:top, :top) == pose(5, 6, :up)
}

test "bounds grow just enough to hold both parts" {
  bounds = Bounds.around(Cell { x: -2, y: 1 }).union(Bounds.around(origin.cell))
  expect bounds == Bounds { left: -2, top: 0, right: 0, bottom: 1 }
  expect (bounds.columns(), bounds.rows()) == (3, 2)
  expect bounds.offset_of(origin.cell) == Cell { x: 2, y: 0 }
}

test "a pose and its bounds turn clockwise about the anchor" {
  expect [0, 1, 2, 3, -1].map(quarters => pose(2, -1, :left).turned(quarters)) == [
    pose(2, -1, :left),
    pose(1, 2, :up),
    pose(-2, 1, :right),
    pose(-1, -2, :down),
    pose(-1, -2, :down),
  ]

  bounds = Bounds { left: -1, top: -2, right: 3, bottom: 4 }
  expect bounds.turned(0) == bounds
  expect bounds.turned(1) == Bounds { left: -4, top: -1, right: 2, bottom: 3 }
}
