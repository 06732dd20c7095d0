// Follows cables from one panel, to find where they put the others, or why they can't be right.
import ./cabling { Cabling, Link, Plug }
import ./geometry { Bounds, Cell, Connector, Pose, origin, touch }
import ./messages { End, Serial }

// The plugs along a loop that disagrees, or along a path between two panels that land on one place.
// It stays a fault until one of those plugs is pulled or moved.
pub data Conflict { noticed_at: Serial, plugs: List<Plug> }

// A panel can be listed more than once.
pub fn Conflict.panels(self) -> List<Serial> { @plugs.map(plug => plug.panel) }

pub type Trace {
  pub readonly poses: Map<Serial, Pose>,  // in the order that the panels were reached
  pub readonly conflict: Conflict?,
}

pub spec fn ends_touch(poses: Map<Serial, Pose>, plug: Plug, link: Link) -> Bool {
  poses.get(plug.panel) is some(here)
    and poses.get(link.mate.panel) is some(there)
    and touch(here, link.near, there, link.far)
}

spec fn is_checked(
  cabling: Cabling,
  poses: Map<Serial, Pose>,
  avoided: Set<Serial>,
  plug: Plug,
) -> Bool {
  every link: Link {
    if cabling.has_link(plug, link) {
      avoided.has(link.mate.panel) or ends_touch(poses, plug, link)
    }
  }
}

spec fn lie_apart(poses: Map<Serial, Pose>) -> Bool {
  every a, here in poses {
    every b, there in poses { a == b or here.cell != there.cell }
  }
}

// Whether the poses are seen from the anchor, and hold every panel, with no contradiction or
// overlap.
pub spec fn is_sound_layout(cabling: Cabling, poses: Map<Serial, Pose>) -> Bool {
  poses.get(cabling.anchor) == origin
    and lie_apart(poses)
    and every panel in cabling.panels { poses.has(panel) }
    and every plug: Plug {
      every link: Link {
        if poses.has(plug.panel) and cabling.has_link(plug, link) { ends_touch(poses, plug, link) }
      }
    }
}

// Spreads from `start`, around the `avoided` panels, and stops at the nearest conflict.
pub fn follow(cabling: Cabling, start: Serial, avoided: Set<Serial>) -> Trace {
  claim result.poses.get(start) == origin and lie_apart(result.poses)
  claim every plug: Plug {
    if result.conflict is none and result.poses.has(plug.panel) {
      is_checked(cabling, result.poses, avoided, plug)
    }
  }

  var poses = Map<Serial, Pose>(), occupants = Map<Cell, Serial>(), arrivals = Map<Serial, Plug>()
  poses[start] = origin
  occupants[origin.cell] = start
  var done = 0
  while done < poses.size {
    invariant poses.get(start) == origin
    invariant every each, at in poses { occupants.get(at.cell) == each }
    invariant every each: Plug {
      if poses.position(each.panel) is some(order) and order < done {
        is_checked(cabling, poses, avoided, each)
      }
    }

    (panel, pose) = (copy poses.key_at(done), copy poses.value_at(done))
    for index, connector in Connector.all {
      invariant poses.get(start) == origin
        and poses.get(panel) == pose
        and poses.position(panel) == done
      invariant every each, at in poses { occupants.get(at.cell) == each }
      invariant every each: Plug {
        if poses.position(each.panel) is some(order)
            and (order, Int(each.connector)) < (done, index) {
          is_checked(cabling, poses, avoided, each)
        }
      }

      plug = End { panel, connector }
      link = cabling.link(plug) else continue
      neighbor = link.mate.panel
      implied = pose.across(link.near, link.far)
      known = poses.get(neighbor)
      if known == implied or avoided.has(neighbor) { continue }

      rival: Serial? = if known is none { occupants.get(implied.cell) } else { neighbor }
      if rival is some(other) {
        plugs = [plug, link.mate] + plugs_between(cabling, arrivals, panel, other)
        return Trace { poses, conflict: Conflict { noticed_at: panel, plugs } }
      }

      poses[neighbor] = implied
      occupants[implied.cell] = neighbor
      arrivals[neighbor] = link.mate
    }

    done += 1
  }

  Trace { poses, conflict: none }
}

// `arrivals` has the plug through which each panel was reached.
fn plugs_between(
  cabling: Cabling,
  arrivals: Map<Serial, Plug>,
  a: Serial,
  b: Serial,
) -> List<Plug> {
  var from_a = way_back(cabling, arrivals, a), from_b = way_back(cabling, arrivals, b)
  while not from_a.is_empty() and from_a.last() == from_b.last() {
    from_a.pop()
    from_b.pop()
  }

  from_a + from_b
}

fn way_back(cabling: Cabling, arrivals: Map<Serial, Plug>, from: Serial) -> List<Plug> {
  var plugs = List<Plug>(), panel = from
  while arrivals.get(panel) is some(plug) {
    mate = cabling.mate(plug)
    plugs.extend([plug, mate])
    panel = mate.panel
  }

  plugs
}

// Returns each panel's pose as seen from the anchor, or none if there's a contradiction, an overlap
// or a panel that's cut off.
pub fn lay_out(cabling: Cabling) -> Map<Serial, Pose>? {
  claim if result is some(found) { is_sound_layout(cabling, found) }

  Trace { poses, conflict } = follow(cabling, cabling.anchor, Set())
  if conflict is none and cabling.panels.all(panel => poses.has(panel)) { poses } else { none }
}

// The poses are seen from the anchor, so one of them is the origin.
pub fn bounds_of(poses: Map<Serial, Pose>) -> Bounds {
  var bounds = Bounds.around(origin.cell)
  for _, pose in poses { bounds = bounds.union(Bounds.around(pose.cell)) }
  bounds
}
