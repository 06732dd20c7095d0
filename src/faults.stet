// Finds what's impossible in the entries that the anchor has gathered.
import ./geometry { Cell, Pose, touch }
import ./messages { Contact, End, Entry, Serial }

// A cable as the survey found it, with the poses of the panels at its ends.
pub data Cable { near: End, near_pose: Pose, far: End, far_pose: Pose }

// Where this cable says that its far panel is.
pub fn Cable.implied_pose(self) -> Pose { @near_pose.across(@near.connector, @far.connector) }

pub spec fn Cable.agrees(self) -> Bool {
  touch(@near_pose, @near.connector, @far_pose, @far.connector)
}

// Whether the cable's near end ranks first, and the panel there reported it with just these poses.
pub spec fn is_reported(cable: Cable, entries: [Frozen<Entry>]) -> Bool {
  cable.near.rank() < cable.far.rank() and any entry in entries {
    entry.panel == cable.near.panel
      and entry.pose == cable.near_pose
      and entry.contacts.has(Contact {
        near: cable.near.connector,
        far: cable.far,
        pose: cable.far_pose,
      })
  }
}

// Returns each cable once, though the panels at both ends report it.
pub fn cables(entries: [Frozen<Entry>]) -> List<Cable> {
  claim every cable: Cable { result.has(cable) == is_reported(cable, entries) }

  entries
    .flat_map(entry => entry.contacts.map(contact => cable_of(entry.value, contact)))
    .filter(cable => cable.near.rank() < cable.far.rank())
    .sorted_by(cable => cable.near.rank())
}

fn cable_of(entry: Entry, contact: Contact) -> Cable {
  near = End { panel: entry.panel, connector: contact.near }
  Cable { near, near_pose: entry.pose, far: contact.far, far_pose: contact.pose }
}

// Returns the cables whose ends don't touch. Each of them closes a loop that disagrees.
pub fn contradictions(surveyed: [Cable]) -> List<Cable> {
  claim every cable: Cable {
    result.has(cable) == (surveyed.has(cable) and not cable.agrees())
  }

  surveyed.filter(cable => cable.implied_pose() != cable.far_pose)
}

pub data Placement { panel: Serial, pose: Pose }

// The panels in each cell that has any.
pub type Layout = Map<Cell, List<Placement>>

pub fn placements(entries: [Frozen<Entry>]) -> List<Placement> {
  // No panel is dropped, repeated or moved.
  claim is_permutation(result, entries.map(entry => Placement {
    panel: entry.panel,
    pose: entry.pose,
  }))

  entries
    .map(entry => Placement { panel: entry.panel, pose: entry.pose })
    .sorted_by(placed => placed.panel)
}

pub fn layout(placed: [Placement]) -> Layout { placed.group_by(placement => placement.pose.cell) }

// Returns the cells that hold more than one panel.
pub fn overlaps(placed: [Placement]) -> Layout {
  claim every a in placed {
    every b in placed {
      if a != b and a.pose.cell == b.pose.cell {
        result.get(a.pose.cell) is some(group) and group.has(a) and group.has(b)
      }
    }
  }

  claim every cell, group in result {
    group.size >= 2 and group == placed.filter(placement => placement.pose.cell == cell)
  }

  claim result.is_empty() == every cell: Cell { placed.count(each => each.pose.cell == cell) <= 1 }

  crowded = layout(placed).filter((_, group) => group.size >= 2)
  prove crowded.is_empty() or placed.count(each => each.pose.cell == crowded.keys()[0]) >= 2
  crowded
}
