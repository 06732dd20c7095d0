import ./geometry { Cell }

test "a panel's first pixel goes clockwise around its cell as the panel turns" {
  bounds = Bounds { left: -1, top: -2, right: 0, bottom: 0 }
  corners = Heading.all.map(top => {
    corner = position(Pixel { x: 0, y: 0 }, Pose { cell: Cell { x: 0, y: 0 }, top }, bounds, 4)
    (corner.x, corner.y)
  })

  expect corners == [(4, 8), (7, 8), (7, 11), (4, 11)]
}
