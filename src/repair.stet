// Works out the wall that a repair's steps would leave, and the cables that it would then lack.
import ./cabling { Cabling, Step }
import ./geometry { Bounds, Connector, Pose, origin }
import ./messages { End, Serial }
import ./tracing

pub type Repair {
  pub readonly steps: List<Step>,
  pub readonly poses: Map<Serial, Pose>,
  pub readonly new_cables: List<(End, End)>,
}

pub fn Repair.new(take cabling: Cabling, take steps: List<Step>) -> Repair {
  for step in steps { cabling.toggle(step) }
  poses = tracing.lay_out(cabling) else panic("a repair leaves no fault")
  Repair { steps, new_cables: missing_cables(cabling, poses), poses }
}

pub fn Repair.bounds(self) -> Bounds {
  var bounds = Bounds.around(origin.cell)
  for _, pose in @poses { bounds = bounds.union(Bounds.around(pose.cell)) }
  bounds
}

// Returns each two connectors that touch without a cable, in order.
fn missing_cables(cabling: Cabling, poses: Map<Serial, Pose>) -> List<(End, End)> {
  occupants = Map.of(cabling.panels, panel => (poses[panel].cell, panel))
  var missing = List<(End, End)>()
  for panel in cabling.panels {
    for connector in Connector.all {
      heading = poses[panel].heading_of(connector)
      neighbor = occupants.get(poses[panel].cell.step(heading)) else continue
      near = End { panel, connector }
      far = End { panel: neighbor, connector: poses[neighbor].connector_toward(heading.turned(2)) }
      if near.rank() < far.rank() and cabling.is_free(near) { missing.push((near, far)) }
    }
  }

  missing
}
