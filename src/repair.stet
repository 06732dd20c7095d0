// Works out the wall that a repair's steps would leave, and the cables that it would then lack.
import ./cabling { Cabling, Link, Plug, Step }
import ./geometry { Cell, Connector, Pose, touch }
import ./messages { End, Serial }
import ./tracing

pub type Repair {
  pub readonly steps: List<Step>,
  cabling: Cabling,  // after the steps
  pub readonly poses: Map<Serial, Pose>,
  pub readonly new_cables: List<(End, End)>,
}
  claim tracing.is_sound_layout(@cabling, @poses)

  // So adding the new cables can't make a contradiction either.
  claim every cable in @new_cables { would_touch(@poses, cable.0, cable.1) }

spec fn would_touch(poses: Map<Serial, Pose>, near: End, far: End) -> Bool {
  poses.get(near.panel) is some(here)
    and poses.get(far.panel) is some(there)
    and touch(here, near.connector, there, far.connector)
}

// Whether the panels really hang as `poses` has them, once that's turned and moved.
spec fn hang_as(
  real: Map<Serial, Pose>,
  poses: Map<Serial, Pose>,
  quarters: Int,
  offset: Cell,
) -> Bool {
  every panel, pose in poses {
    drawn = pose.turned(quarters)
    real.get(panel) is some(hung)
      and hung.top == drawn.top
      and hung.cell.x == drawn.cell.x + offset.x
      and hung.cell.y == drawn.cell.y + offset.y
  }
}

// Every cable then joins two connectors that really touch, whether it was kept, moved or added.
pub proof fn a_matching_layout_means_correct_cabling(
  repair: Repair,
  real: Map<Serial, Pose>,
  quarters: Int,
  offset: Cell,
) {
  require hang_as(real, repair.poses, quarters, offset)
  claim every plug: Plug {
    every link: Link {
      if repair.cabling.panels.has(plug.panel) and repair.cabling.has_link(plug, link) {
        tracing.ends_touch(real, plug, link)
      }
    }
  }

  claim every cable in repair.new_cables { would_touch(real, cable.0, cable.1) }
}

pub fn Repair.new(take cabling: Cabling, take steps: List<Step>) -> Repair {
  for step in steps { cabling.toggle(step) }
  poses = tracing.lay_out(cabling) else panic("a repair leaves no fault")
  Repair { steps, new_cables: missing_cables(cabling, poses), cabling, poses }
}

// Returns each two connectors that touch without a cable, in order.
fn missing_cables(cabling: Cabling, poses: Map<Serial, Pose>) -> List<(End, End)> {
  claim every cable in result { would_touch(poses, cable.0, cable.1) }

  occupants = Map.of(poses.keys(), panel => (poses[panel].cell, panel))
  cabling.panels
    .flat_map(panel => Connector.all.map(connector => End { panel, connector }))
    .filter_map(near => (near, try facing_end(poses, occupants, near)))
    .filter(((near, far)) => near.rank() < far.rank() and cabling.is_free(near))
}

fn facing_end(poses: Map<Serial, Pose>, occupants: Map<Cell, Serial>, near: End) -> End? {
  proved require every cell, panel in occupants { poses.get(panel)?.cell == cell }
  claim if result is some(far) { would_touch(poses, near, far) }

  pose = poses[near.panel]
  heading = pose.heading_of(near.connector)
  neighbor = try occupants.get(pose.cell.step(heading))
  End { panel: neighbor, connector: poses[neighbor].connector_toward(heading.turned(2)) }
}
