import random
import ./model { enough_ticks, expect_true_map, perfect, pose, random_wall }

test "panels map a wall of any shape, however they're turned" (seed: Int) {
  var rng = random.new(seed)
  count = 1 + rng.below(12)
  var wall = random_wall(edit rng, count)
  expect wall.network.settle(enough_ticks)
  expect_true_map(wall)
}

test "a wall doesn't settle until messages get through" {
  var rng = random.new(1)
  var wall = random_wall(edit rng, 12)
  wall.network.loss = 100
  expect not wall.network.settle(1000)

  wall.network.loss = 95
  expect wall.network.settle(enough_ticks)
  expect_true_map(wall)
}

test "a panel hangs in one place, and a place holds one panel" {
  var wall = Wall(perfect)
  wall.hang("A", pose(0, 0, :up))
  expect wall.hang("A", pose(1, 0, :up)) fails :already_hanging("A")
  expect wall.hang("B", pose(0, 0, :up)) fails :place_taken("A")
}
