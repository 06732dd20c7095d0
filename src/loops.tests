import random
import ./geometry { origin }
import ./rigs { grid_rig, random_cable, random_rig, settled_entries, upright }
import ./wall { Socket }

test "a reported loop is a real loop of cables, which doesn't come back to its starting pose" (
  seed: Int,
) {
  var rng = random.new(seed)
  var rig = random_rig(edit rng, 11)
  for _ in 0..3 { rig.apply(random_cable(edit rng)) }
  wiring = Wiring(settled_entries(edit rig.wall))
  for cable in faults.contradictions(wiring.cables) {
    var panel = cable.near.panel, walked = origin
    for end in wiring.loop_closed_by(cable) {
      expect end.panel == panel
      far = rig.crew.cables[end]
      walked = walked.across(end.connector, far.connector)
      panel = far.panel
    }

    expect panel == cable.near.panel and walked != origin

    // It takes no detour toward the anchor.
    visited = wiring.loop_closed_by(cable).map(end => end.panel)
    expect Set.of(visited).size == visited.size
  }
}

test "if one wrong cable causes a contradiction, it's among the suspects" (seed: Int) {
  var rng = random.new(seed)
  count = 8 + rng.below(5)
  var rig = random_rig(edit rng, count)
  correct = copy rig.crew.cables
  rig.apply(random_cable(edit rng))
  wiring = Wiring(settled_entries(edit rig.wall))
  expect wiring.suspects().any(cable => correct.get(cable.near) != cable.far)
    == not faults.contradictions(wiring.cables).is_empty()
}

test "a cable from one side of a full wall to the other is the only suspect" {
  var wall = grid_rig(4, upright(12)).wall
  wall.apply(
    :cable(Socket { panel: "P4", connector: :left }, Socket { panel: "P7", connector: :right })
  )
  suspects = Wiring(settled_entries(edit wall)).suspects()
  expect suspects.map(cable => (cable.near.panel, cable.far.panel)) == [(4, 7)]
}
