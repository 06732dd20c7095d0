// Proves what it means for the real cables and panels when a settled wall is called sound, and that
// correct cabling is never accused. report.stet decides that from the anchor's findings alone.
import ./faults { Cable, is_reported }
import ./gathering { entries_of, every_entry_is_current, every_panel_is_gathered, shown_pose }
import ./geometry { Cell, touch }
import ./messages { Contact, End, Entry, Serial }
import ./network { Network }
import ./report { is_sound }
import ./settled { every_panel_knows_its_place, is_mapped, neighbor_is_mapped }
import ./wall { Wall }

// A panel's entry has a contact for each of its cables, and for nothing else.
proof fn contacts_are_cables(network: Network, anchor: Serial, panel: Serial, contact: Contact) {
  require is_mapped(network, anchor, panel)
  claim entries_of(network, panel).first() is some(own)
    and own.contacts.has(contact)
      == (network.cables.get(End { panel, connector: contact.near }) == contact.far
        and shown_pose(network, contact.far.panel) == contact.pose)

  near = End { panel, connector: contact.near }
  every_panel_is_gathered(network, anchor, panel)
  if network.cables.has(near) { neighbor_is_mapped(network, anchor, near) }
}

pub proof fn a_sound_wall_has_no_panel_cut_off(wall: Wall, anchor: Serial, panel: Serial) {
  require is_mapped(wall.network, anchor, anchor), is_sound(wall), wall.poses.has(panel)
  claim is_mapped(wall.network, anchor, panel)

  if entries_of(wall.network, anchor).first_where(each => each.panel == panel) is some(entry) {
    every_entry_is_current(wall.network, anchor, anchor, entry)
  }
}

// If every cable's ends touch in one layout, then every loop agrees.
pub proof fn a_sound_wall_has_no_contradiction(wall: Wall, anchor: Serial, near: End, far: End) {
  require is_mapped(wall.network, anchor, near.panel), is_sound(wall)
  require wall.network.cables.get(near) == far
  claim shown_pose(wall.network, near.panel) is some(here)
    and shown_pose(wall.network, far.panel) is some(there)
    and touch(here, near.connector, there, far.connector)

  network = wall.network
  if shown_pose(network, near.panel) is some(near_pose)
      and shown_pose(network, far.panel) is some(far_pose) {
    messages.one_end_ranks_first(near, far)
    reported_cables_are_real(network, anchor, Cable { near, near_pose, far, far_pose })
    reported_cables_are_real(network, anchor, Cable {
      near: far,
      near_pose: far_pose,
      far: near,
      far_pose: near_pose,
    })
  }
}

// The fault finder is given just the connected cables, with the poses that their panels show.
proof fn reported_cables_are_real(network: Network, anchor: Serial, cable: Cable) {
  require is_mapped(network, anchor, anchor)
  claim is_reported(cable, entries_of(network, anchor))
    == (cable.near.rank() < cable.far.rank()
      and is_mapped(network, anchor, cable.near.panel)
      and network.cables.get(cable.near) == cable.far
      and shown_pose(network, cable.near.panel) == cable.near_pose
      and shown_pose(network, cable.far.panel) == cable.far_pose)

  panel = cable.near.panel
  prove every entry in entries_of(network, anchor) {
    is_mapped(network, anchor, entry.panel) and entries_of(network, entry.panel).first() == entry
  } by {
    every_entry_is_current(network, anchor, anchor, entry)
  }

  if is_mapped(network, anchor, panel) {
    contact = Contact { near: cable.near.connector, far: cable.far, pose: cable.far_pose }
    every_panel_is_gathered(network, anchor, panel)
    contacts_are_cables(network, anchor, panel, contact)
  }
}

pub proof fn a_sound_wall_has_no_overlap(wall: Wall, anchor: Serial, a: Serial, b: Serial) {
  require is_mapped(wall.network, anchor, a), is_mapped(wall.network, anchor, b)
  require is_sound(wall), a != b
  claim shown_pose(wall.network, a)?.cell != shown_pose(wall.network, b)?.cell

  every_panel_is_gathered(wall.network, anchor, a)
  every_panel_is_gathered(wall.network, anchor, b)
  two_entries_crowd_a_cell(
    entries_of(wall.network, anchor),
    entries_of(wall.network, a)[0],
    entries_of(wall.network, b)[0],
  )
}

proof fn two_entries_crowd_a_cell(entries: [Frozen<Entry>], a: Frozen<Entry>, b: Frozen<Entry>) {
  require entries.has(a), entries.has(b), a.panel != b.panel
  claim if a.pose.cell == b.pose.cell {
    entries.count(entry => entry.pose.cell == a.pose.cell) >= 2
  }
}

pub proof fn correct_panels_lie_apart(wall: Wall, anchor: Serial, a: Serial, b: Serial) {
  require is_mapped(wall.network, anchor, a), is_mapped(wall.network, anchor, b)
  require wall.is_cabled_correctly(), wall.poses.has(anchor)
  claim a == b or shown_pose(wall.network, a)?.cell != shown_pose(wall.network, b)?.cell

  every_panel_knows_its_place(wall.network, wall.poses, anchor, a)
  every_panel_knows_its_place(wall.network, wall.poses, anchor, b)
}

pub proof fn a_correct_wall_is_accused_of_no_contradiction(
  wall: Wall,
  anchor: Serial,
  cable: Cable,
) {
  require is_mapped(wall.network, anchor, anchor),
    wall.is_cabled_correctly(),
    wall.poses.has(anchor)
  require is_reported(cable, entries_of(wall.network, anchor))
  claim cable.agrees()

  Cable { near, near_pose, far, far_pose } = cable
  reported_cables_are_real(wall.network, anchor, cable)

  // Both panels show their real poses, and those touch.
  every_panel_knows_its_place(wall.network, wall.poses, anchor, far.panel)
  every_panel_knows_its_place(wall.network, wall.poses, anchor, near.panel)
  geometry.touching_looks_the_same(
    wall.poses[anchor],
    wall.poses[near.panel],
    near_pose,
    near.connector,
    wall.poses[far.panel],
    far_pose,
    far.connector,
  )
}

pub proof fn a_correct_wall_is_accused_of_no_overlap(wall: Wall, anchor: Serial, cell: Cell) {
  require is_mapped(wall.network, anchor, anchor),
    wall.is_cabled_correctly(),
    wall.poses.has(anchor)
  claim entries_of(wall.network, anchor).count(entry => entry.pose.cell == cell) <= 1

  entries = entries_of(wall.network, anchor)
  if entries.first_where(entry => entry.pose.cell == cell) is some(first) {
    every_entry_is_current(wall.network, anchor, anchor, first)
    gathering.no_panel_is_gathered_twice(wall.network, anchor, anchor, first.panel)
    prove every entry in entries {
      if entry.pose.cell == cell { entry.panel == first.panel }
    } by {
      every_entry_is_current(wall.network, anchor, anchor, entry)
      correct_panels_lie_apart(wall, anchor, entry.panel, first.panel)
    }
  }
}

pub proof fn a_correct_wall_in_one_piece_is_sound(wall: Wall, anchor: Serial) {
  require wall.is_cabled_correctly(), wall.poses.has(anchor)
  require every panel, _ in wall.poses { is_mapped(wall.network, anchor, panel) }
  claim is_sound(wall)

  entries = entries_of(wall.network, anchor)
  prove every cable: Cable {
    if is_reported(cable, entries) { cable.agrees() }
  } by {
    a_correct_wall_is_accused_of_no_contradiction(wall, anchor, cable)
  }

  prove every cell: Cell { entries.count(entry => entry.pose.cell == cell) <= 1 } by {
    a_correct_wall_is_accused_of_no_overlap(wall, anchor, cell)
  }

  prove every panel, _ in wall.poses {
    any entry in entries { entry.panel == panel }
  } by {
    every_panel_is_gathered(wall.network, anchor, panel)
  }
}
