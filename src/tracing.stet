// Follows cables from one panel, to find where they put the others, or why they can't be right.
import ./cabling { Cabling, Plug }
import ./geometry { Cell, Connector, Pose, origin }
import ./messages { End, Serial }

// The plugs along a loop that disagrees, or along a path between two panels that land on one place.
// It stays a fault until one of those plugs is pulled or moved.
pub data Conflict { noticed_at: Serial, plugs: List<Plug> }

// A panel can be listed more than once.
pub fn Conflict.panels(self) -> List<Serial> { @plugs.map(plug => plug.panel) }

pub type Trace {
  pub readonly poses: Map<Serial, Pose>,  // in the order that the panels were reached
  pub readonly conflict: Conflict?,
}

// Spreads from `start`, around the `avoided` panels, and stops at the nearest conflict.
pub fn follow(cabling: Cabling, start: Serial, avoided: Set<Serial>) -> Trace {
  var poses = Map<Serial, Pose>(), occupants = Map<Cell, Serial>(), arrivals = Map<Serial, Plug>()
  poses[start] = origin
  occupants[origin.cell] = start
  var done = 0
  while done < poses.size {
    (panel, pose) = (copy poses.key_at(done), copy poses.value_at(done))
    for connector in Connector.all {
      plug = End { panel, connector }
      link = cabling.link(plug) else continue
      neighbor = link.mate.panel
      implied = pose.across(link.near, link.far)
      known = poses.get(neighbor)
      if known == implied or avoided.has(neighbor) { continue }

      rival: Serial? = if known is none { occupants.get(implied.cell) } else { neighbor }
      if rival is some(other) {
        plugs = [plug, link.mate] + plugs_between(cabling, arrivals, panel, other)
        return Trace { poses, conflict: Conflict { noticed_at: panel, plugs } }
      }

      poses[neighbor] = implied
      occupants[implied.cell] = neighbor
      arrivals[neighbor] = link.mate
    }

    done += 1
  }

  Trace { poses, conflict: none }
}

// `arrivals` has the plug through which each panel was reached.
fn plugs_between(
  cabling: Cabling,
  arrivals: Map<Serial, Plug>,
  a: Serial,
  b: Serial,
) -> List<Plug> {
  var from_a = way_back(cabling, arrivals, a), from_b = way_back(cabling, arrivals, b)
  while not from_a.is_empty() and from_a.last() == from_b.last() {
    from_a.pop()
    from_b.pop()
  }

  from_a + from_b
}

fn way_back(cabling: Cabling, arrivals: Map<Serial, Plug>, from: Serial) -> List<Plug> {
  var plugs = List<Plug>(), panel = from
  while arrivals.get(panel) is some(plug) {
    mate = cabling.mate(plug)
    plugs.extend([plug, mate])
    panel = mate.panel
  }

  plugs
}

// Returns each panel's pose as seen from the anchor, or none if there's a contradiction, an overlap
// or a panel that's cut off.
pub fn lay_out(cabling: Cabling) -> Map<Serial, Pose>? {
  Trace { poses, conflict } = follow(cabling, cabling.anchor, Set())
  if conflict is none and cabling.panels.all(panel => poses.has(panel)) { poses } else { none }
}
