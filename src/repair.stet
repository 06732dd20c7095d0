// Works out the wall that a repair's steps would leave, and the cables that it would then lack.
import ./cabling { Cabling, Step }
import ./geometry { Bounds, Cell, Connector, Pose, origin, touch }
import ./messages { End, Serial }
import ./tracing

pub type Repair {
  pub readonly steps: List<Step>,
  cabling: Cabling,  // after the steps
  pub readonly poses: Map<Serial, Pose>,
  pub readonly new_cables: List<(End, End)>,
}
  claim tracing.is_sound_layout(@cabling, @poses)

  // So adding the new cables can't make a contradiction either.
  claim every cable in @new_cables { would_touch(@poses, cable.0, cable.1) }

spec fn would_touch(poses: Map<Serial, Pose>, near: End, far: End) -> Bool {
  poses.get(near.panel) is some(here)
    and poses.get(far.panel) is some(there)
    and touch(here, near.connector, there, far.connector)
}

pub fn Repair.new(take cabling: Cabling, take steps: List<Step>) -> Repair {
  for step in steps { cabling.toggle(step) }
  poses = tracing.lay_out(cabling) else panic("a repair leaves no fault")
  Repair { steps, new_cables: missing_cables(cabling, poses), cabling, poses }
}

pub fn Repair.bounds(self) -> Bounds {
  var bounds = Bounds.around(origin.cell)
  for _, pose in @poses { bounds = bounds.union(Bounds.around(pose.cell)) }
  bounds
}

// Returns each two connectors that touch without a cable, in order.
fn missing_cables(cabling: Cabling, poses: Map<Serial, Pose>) -> List<(End, End)> {
  claim every cable in result { would_touch(poses, cable.0, cable.1) }

  occupants = Map.of(poses.keys(), panel => (poses[panel].cell, panel))
  cabling.panels
    .flat_map(panel => Connector.all.map(connector => End { panel, connector }))
    .filter_map(near => (near, try facing_end(poses, occupants, near)))
    .filter(((near, far)) => near.rank() < far.rank() and cabling.is_free(near))
}

fn facing_end(poses: Map<Serial, Pose>, occupants: Map<Cell, Serial>, near: End) -> End? {
  proved require every cell, panel in occupants { poses.get(panel)?.cell == cell }
  claim if result is some(far) { would_touch(poses, near, far) }

  pose = poses[near.panel]
  heading = pose.heading_of(near.connector)
  neighbor = try occupants.get(pose.cell.step(heading))
  End { panel: neighbor, connector: poses[neighbor].connector_toward(heading.turned(2)) }
}
