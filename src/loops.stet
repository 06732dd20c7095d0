// Traces the loop behind a contradiction. The cable where a loop fails to close is just the one at
// which the survey's two paths met, and the wrong one may be anywhere on the loop.
import ./faults { Cable }
import ./geometry { Connector }
import ./messages { End, Entry, Serial }

// The surveyed cables, and which of them brought each panel its coordinates.
pub type Wiring {
  pub readonly cables: List<Cable>,
  far_ends: Map<End, End>,
  upstream: Map<Serial, End>,
}

pub fn Wiring.new(entries: [Frozen<Entry>]) -> Wiring {
  claim every cable: Cable {
    result.cables.has(cable) == faults.is_reported(cable, entries)
  }

  cables = faults.cables(entries)
  var far_ends = Map<End, End>(), upstream = Map<Serial, End>()
  for cable in cables {
    far_ends[cable.near] = cable.far
    far_ends[cable.far] = cable.near
  }

  for entry in entries {
    contact = entry.upstream else continue
    upstream[entry.panel] = End { panel: entry.panel, connector: contact.near }
  }

  Wiring { cables, far_ends, upstream }
}

// Returns the connector by which the loop leaves each of its panels, starting with the cable's own.
pub fn Wiring.loop_closed_by(self, cable: Cable) -> List<End> {
  var outward = @path_to_anchor(cable.far.panel), homeward = @path_to_anchor(cable.near.panel)
  while not outward.is_empty() and outward.last() == homeward.last() {
    outward.pop()
    homeward.pop()
  }

  [cable.near] + outward + homeward.map(end => @far_ends[end]).reversed()
}

fn Wiring.path_to_anchor(self, start: Serial) -> List<End> {
  var path = List<End>(), panel = start
  while @upstream.get(panel) is some(end) {
    path.push(end)
    panel = @far_ends[end].panel
  }

  path
}

// Returns the cables to check first: those on a loop that disagrees, unless they're also on a ring
// of four panels that agrees. It's only a hint, since two mistakes on one ring can cancel out.
pub fn Wiring.suspects(self) -> List<Cable> {
  claim if every cable in @cables { cable.agrees() } { result.is_empty() }

  var on_bad_loop = Set<End>()
  for cable in faults.contradictions(@cables) { on_bad_loop.extend(@loop_closed_by(cable)) }

  @cables.filter(cable => {
    ends = [cable.near, cable.far]
    ends.any(end => on_bad_loop.has(end)) and not ends.any(end => @rings_a_corner(end))
  })
}

// Whether leaving by `start` and turning left at each panel comes back through four different ones.
fn Wiring.rings_a_corner(self, start: End) -> Bool {
  var end = start, visited = Set<Serial>()
  for _ in 0..4 {
    far = @far_ends.get(end) else return false
    visited.add(far.panel)
    end = End { panel: far.panel, connector: Connector.all[(Int(far.connector) + 1) % 4] }
  }

  end == start and visited.size == 4
}
