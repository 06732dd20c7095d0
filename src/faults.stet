// Finds what's impossible in the entries that the anchor has gathered.
import ./geometry { Cell, Pose, touch }
import ./messages { Contact, End, Entry }

// A cable as the survey found it, with the poses of the panels at its ends.
pub data Cable { near: End, near_pose: Pose, far: End, far_pose: Pose }

// Where this cable says that its far panel is.
pub fn Cable.implied_pose(self) -> Pose { @near_pose.across(@near.connector, @far.connector) }

pub spec fn Cable.agrees(self) -> Bool {
  touch(@near_pose, @near.connector, @far_pose, @far.connector)
}

// Whether the cable's near end ranks first, and the panel there reported it with just these poses.
pub spec fn is_reported(cable: Cable, entries: [Frozen<Entry>]) -> Bool {
  cable.near.rank() < cable.far.rank() and any entry in entries {
    entry.panel == cable.near.panel
      and entry.pose == cable.near_pose
      and entry.contacts.has(Contact {
        near: cable.near.connector,
        far: cable.far,
        pose: cable.far_pose,
      })
  }
}

// Returns each cable once, though the panels at both ends report it.
pub fn cables(entries: [Frozen<Entry>]) -> List<Cable> {
  claim every cable: Cable { result.has(cable) == is_reported(cable, entries) }

  entries
    .flat_map(entry => entry.contacts.map(contact => cable_of(entry.value, contact)))
    .filter(cable => cable.near.rank() < cable.far.rank())
    .sorted_by(cable => cable.near.rank())
}

fn cable_of(entry: Entry, contact: Contact) -> Cable {
  near = End { panel: entry.panel, connector: contact.near }
  Cable { near, near_pose: entry.pose, far: contact.far, far_pose: contact.pose }
}

// Returns the cables whose ends don't touch. Each of them closes a loop that disagrees.
pub fn contradictions(surveyed: [Cable]) -> List<Cable> {
  claim every cable: Cable {
    result.has(cable) == (surveyed.has(cable) and not cable.agrees())
  }

  surveyed.filter(cable => cable.implied_pose() != cable.far_pose)
}

// Returns the cells that hold more than one panel.
pub fn overlaps(entries: [Frozen<Entry>]) -> Map<Cell, List<Frozen<Entry>>> {
  claim every a in entries {
    every b in entries {
      if a != b and a.pose.cell == b.pose.cell {
        result.get(a.pose.cell) is some(group) and group.has(a) and group.has(b)
      }
    }
  }

  claim every cell, group in result {
    group.size >= 2 and group == entries.filter(entry => entry.pose.cell == cell)
  }

  claim result.is_empty() == every cell: Cell { entries.count(each => each.pose.cell == cell) <= 1 }

  crowded = entries.group_by(entry => entry.pose.cell).filter((_, group) => group.size >= 2)
  prove crowded.is_empty() or entries.count(each => each.pose.cell == crowded.keys()[0]) >= 2
  crowded
}
