import random
import ./crew { Crew }
import ./geometry { Connector }
import ./rigs { perfect, pose, random_cable, random_rig, settled_entries, spaced_rig }
import ./wall { Socket, Wall }

fn can_lie_flat(crew: Crew) -> Bool { crew.flat_cells() is not none }

fn has_faults(entries: [Frozen<Entry>]) -> Bool {
  contradictions(cables(entries)).size + overlaps(entries).size > 0
}

test "a correctly cabled wall has no faults" (seed: Int) {
  var rng = random.new(seed)
  var rig = random_rig(edit rng, 10)
  expect not has_faults(settled_entries(edit rig.wall))
}

test "faults are found exactly when the cabling is impossible" (seed: Int) {
  var rng = random.new(seed)
  count = 4 + rng.below(9)
  var rig = random_rig(edit rng, count)
  for _ in 0..rng.below(8) { rig.apply(random_cable(edit rng)) }
  entries = settled_entries(edit rig.wall)
  expect has_faults(entries) == not can_lie_flat(rig.crew)

  // The anchor has heard of every panel and cable, once each.
  reached = rig.crew.connected()
  expect entries.map(entry => entry.panel) == reached.sorted()
  expect 2 * cables(entries).size == rig.crew.cables.count((end, _) => reached.has(end.panel))
}

test "a panel that's cabled to itself is a contradiction" {
  var wall = Wall(perfect)
  wall.apply(:hang("A", pose(0, 0, :up)))
  connector = each(Connector.right, :bottom, :left)
  wall.apply(:cable(Socket { panel: "A", connector: :top }, Socket { panel: "A", connector }))
  expect contradictions(cables(settled_entries(edit wall))).size == 1
}

test "a chain that curls back on itself overlaps, though it has no loop" {
  var wall = spaced_rig(5).wall
  for index in 0..4 {
    from = Socket { panel: "P{index}", connector: :right }
    wall.apply(:cable(from, Socket { panel: "P{index + 1}", connector: :bottom }))
  }

  entries = settled_entries(edit wall)
  expect contradictions(cables(entries)).is_empty()
  expect overlaps(entries).map((_, group) => group.map(entry => entry.panel)) == [[0, 4]]
}
