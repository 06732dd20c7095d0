import random
import ./cabling { Step }
import ./crew { Crew }
import ./rigs { pick, surveyed_cabling, tangled_rig }

fn cells(cabling: Cabling) -> Map<Serial, Cell>? {
  Map.of_pairs((try lay_out(cabling)).map((panel, pose) => (panel, pose.cell)))
}

test "cables are laid out as the model does it, exactly when they can be" (seed: Int) {
  var rng = random.new(seed)
  var rig = tangled_rig(edit rng, 10, 3)
  cabling = surveyed_cabling(edit rig.wall)
  expect cells(cabling) == rig.crew.flat_cells()
}

test "a conflict's own cables are enough to make a fault" (seed: Int) {
  var rng = random.new(seed)
  var rig = tangled_rig(edit rng, 12, 6)
  cabling = surveyed_cabling(edit rig.wall)
  for start in cabling.panels {
    avoided = (start + 1) % 12
    conflict = follow(cabling, start, Set.of([avoided])).conflict else continue
    cables = rig.crew.cables.filter((end, _) => conflict.plugs.has(end))
    expect Crew { ..rig.crew, cables, anchor: conflict.noticed_at }.flat_cells() is none
    expect conflict.plugs.all(plug => plug.panel != avoided)
  }
}

test "a step changes the layout as its line would, and can be taken back" (seed: Int) {
  var rng = random.new(seed)
  var rig = tangled_rig(edit rng, 9, 1)
  before = surveyed_cabling(edit rig.wall)
  for plug, _ in rig.crew.cables {
    if not before.panels.has(plug.panel) { continue }
    var cabling = copy before, crew = copy rig.crew
    step: Step = pick(edit rng, cabling.steps_at(plug))
    cabling.toggle(step)
    expect crew.apply(crew.action_for(step)) is not none
    is_whole = crew.connected().size == before.panels.size
    expect cells(cabling) == if is_whole { crew.flat_cells() } else { none }

    cabling.toggle(step)
    expect cabling == before
  }
}
