// What the report's verdict on a settled wall means for the real cables and panels. report.stet
// draws it from the anchor's findings alone.
import ./faults { Cable, is_reported }
import ./gathering { entries_of, every_entry_is_current, every_panel_is_gathered, shown_pose }
import ./geometry { Cell, touch }
import ./layout { quarters_to_turn }
import ./messages { Contact, End, Entry, Serial }
import ./network { FinishedSurvey, Network }
import ./panel { View }
import ./pixels { Pixel, Resolution, is_on_panel }
import ./report { is_sound }
import ./settled { every_panel_knows_its_place, is_mapped, neighbor_is_mapped }
import ./wall { Arrow, Wall }

// A panel's entry has a contact for each of its cables, and for nothing else.
proof fn contacts_are_cables(network: Network, anchor: Serial, panel: Serial, contact: Contact) {
  require is_mapped(network, anchor, panel)
  claim entries_of(network, panel).first() is some(own)
    and own.contacts.has(contact)
      == (network.cables.get(End { panel, connector: contact.near }) == contact.far
        and shown_pose(network, contact.far.panel) == contact.pose)

  near = End { panel, connector: contact.near }
  every_panel_is_gathered(network, anchor, panel)
  if network.cables.has(near) { neighbor_is_mapped(network, anchor, near) }
}

pub proof fn a_sound_wall_has_no_panel_cut_off(wall: Wall, anchor: Serial, panel: Serial) {
  require is_mapped(wall.network, anchor, anchor), is_sound(wall), wall.poses.has(panel)
  claim is_mapped(wall.network, anchor, panel)

  if entries_of(wall.network, anchor).first_where(each => each.panel == panel) is some(entry) {
    every_entry_is_current(wall.network, anchor, anchor, entry)
  }
}

// If every cable's ends touch in one layout, then every loop agrees.
pub proof fn a_sound_wall_has_no_contradiction(wall: Wall, anchor: Serial, near: End, far: End) {
  require is_mapped(wall.network, anchor, near.panel), is_sound(wall)
  require wall.network.cables.get(near) == far
  claim shown_pose(wall.network, near.panel) is some(here)
    and shown_pose(wall.network, far.panel) is some(there)
    and touch(here, near.connector, there, far.connector)

  network = wall.network
  if shown_pose(network, near.panel) is some(near_pose)
      and shown_pose(network, far.panel) is some(far_pose) {
    messages.one_end_ranks_first(near, far)
    reported_cables_are_real(network, anchor, Cable { near, near_pose, far, far_pose })
    reported_cables_are_real(network, anchor, Cable {
      near: far,
      near_pose: far_pose,
      far: near,
      far_pose: near_pose,
    })
  }
}

// The fault finder is given just the connected cables, with the poses that their panels show.
proof fn reported_cables_are_real(network: Network, anchor: Serial, cable: Cable) {
  require is_mapped(network, anchor, anchor)
  claim is_reported(cable, entries_of(network, anchor))
    == (cable.near.rank() < cable.far.rank()
      and is_mapped(network, anchor, cable.near.panel)
      and network.cables.get(cable.near) == cable.far
      and shown_pose(network, cable.near.panel) == cable.near_pose
      and shown_pose(network, cable.far.panel) == cable.far_pose)

  panel = cable.near.panel
  prove every entry in entries_of(network, anchor) {
    is_mapped(network, anchor, entry.panel) and entries_of(network, entry.panel).first() == entry
  } by {
    every_entry_is_current(network, anchor, anchor, entry)
  }

  if is_mapped(network, anchor, panel) {
    contact = Contact { near: cable.near.connector, far: cable.far, pose: cable.far_pose }
    every_panel_is_gathered(network, anchor, panel)
    contacts_are_cables(network, anchor, panel, contact)
  }
}

pub proof fn a_sound_wall_has_no_overlap(wall: Wall, anchor: Serial, a: Serial, b: Serial) {
  require is_mapped(wall.network, anchor, a), is_mapped(wall.network, anchor, b)
  require is_sound(wall), a != b
  claim shown_pose(wall.network, a)?.cell != shown_pose(wall.network, b)?.cell

  every_panel_is_gathered(wall.network, anchor, a)
  every_panel_is_gathered(wall.network, anchor, b)
  two_entries_crowd_a_cell(
    entries_of(wall.network, anchor),
    entries_of(wall.network, a)[0],
    entries_of(wall.network, b)[0],
  )
}

proof fn two_entries_crowd_a_cell(entries: [Frozen<Entry>], a: Frozen<Entry>, b: Frozen<Entry>) {
  require entries.has(a), entries.has(b), a.panel != b.panel
  claim if a.pose.cell == b.pose.cell {
    entries.count(entry => entry.pose.cell == a.pose.cell) >= 2
  }
}

proof fn correct_panels_lie_apart(wall: Wall, anchor: Serial, a: Serial, b: Serial) {
  require is_mapped(wall.network, anchor, a), is_mapped(wall.network, anchor, b)
  require wall.is_cabled_correctly(), wall.poses.has(anchor)
  claim a == b or shown_pose(wall.network, a)?.cell != shown_pose(wall.network, b)?.cell

  every_panel_knows_its_place(wall.network, wall.poses, anchor, a)
  every_panel_knows_its_place(wall.network, wall.poses, anchor, b)
}

pub proof fn a_correct_wall_is_accused_of_no_contradiction(
  wall: Wall,
  anchor: Serial,
  cable: Cable,
) {
  require is_mapped(wall.network, anchor, anchor),
    wall.is_cabled_correctly(),
    wall.poses.has(anchor)
  require is_reported(cable, entries_of(wall.network, anchor))
  claim cable.agrees()

  Cable { near, near_pose, far, far_pose } = cable
  reported_cables_are_real(wall.network, anchor, cable)

  // Both panels show their real poses, and those touch.
  every_panel_knows_its_place(wall.network, wall.poses, anchor, far.panel)
  every_panel_knows_its_place(wall.network, wall.poses, anchor, near.panel)
  geometry.touching_looks_the_same(
    wall.poses[anchor],
    wall.poses[near.panel],
    near_pose,
    near.connector,
    wall.poses[far.panel],
    far_pose,
    far.connector,
  )
}

pub proof fn a_correct_wall_is_accused_of_no_overlap(wall: Wall, anchor: Serial, cell: Cell) {
  require is_mapped(wall.network, anchor, anchor),
    wall.is_cabled_correctly(),
    wall.poses.has(anchor)
  claim entries_of(wall.network, anchor).count(entry => entry.pose.cell == cell) <= 1

  entries = entries_of(wall.network, anchor)
  if entries.first_where(entry => entry.pose.cell == cell) is some(first) {
    every_entry_is_current(wall.network, anchor, anchor, first)
    gathering.no_panel_is_gathered_twice(wall.network, anchor, anchor, first.panel)
    prove every entry in entries {
      if entry.pose.cell == cell { entry.panel == first.panel }
    } by {
      every_entry_is_current(wall.network, anchor, anchor, entry)
      correct_panels_lie_apart(wall, anchor, entry.panel, first.panel)
    }
  }
}

pub proof fn a_correct_wall_in_one_piece_is_sound(wall: Wall, anchor: Serial) {
  require wall.is_cabled_correctly(), wall.poses.has(anchor)
  require every panel, _ in wall.poses { is_mapped(wall.network, anchor, panel) }
  claim is_sound(wall)

  entries = entries_of(wall.network, anchor)
  prove every cable: Cable {
    if is_reported(cable, entries) { cable.agrees() }
  } by {
    a_correct_wall_is_accused_of_no_contradiction(wall, anchor, cable)
  }

  prove every cell: Cell { entries.count(entry => entry.pose.cell == cell) <= 1 } by {
    a_correct_wall_is_accused_of_no_overlap(wall, anchor, cell)
  }

  prove every panel, _ in wall.poses {
    any entry in entries { entry.panel == panel }
  } by {
    every_panel_is_gathered(wall.network, anchor, panel)
  }
}

// The turned picture differs from the real wall only in where it counts from.
pub proof fn a_true_arrow_draws_each_panel_as_it_hangs(
  wall: Wall,
  anchor: Serial,
  arrow: Arrow,
  survey: FinishedSurvey,
  panel: Serial,
) {
  require is_mapped(wall.network, anchor, arrow.panel), is_mapped(wall.network, anchor, panel)
  require wall.is_cabled_correctly(), wall.poses.has(anchor)
  require wall.poses.get(arrow.panel)?.top == arrow.top
  require is_permutation(survey.entries, entries_of(wall.network, anchor))
  claim shown_pose(wall.network, panel)?.turned(quarters_to_turn(arrow, survey.poses()))
      is some(drawn)
    and wall.poses.get(panel) is some(real)
    and drawn.top == real.top
    and drawn.cell.x == real.cell.x - wall.poses[anchor].cell.x
    and drawn.cell.y == real.cell.y - wall.poses[anchor].cell.y

  every_panel_is_gathered(wall.network, anchor, arrow.panel)
  prove every entry in entries_of(wall.network, anchor) {
    shown_pose(wall.network, entry.panel) == entry.pose
  } by {
    every_entry_is_current(wall.network, anchor, anchor, entry)
    every_panel_is_gathered(wall.network, anchor, entry.panel)
  }

  every_panel_knows_its_place(wall.network, wall.poses, anchor, arrow.panel)
  every_panel_knows_its_place(wall.network, wall.poses, anchor, panel)
}

pub proof fn a_correct_wall_shows_no_position_twice(
  wall: Wall,
  anchor: Serial,
  a: (Serial, Pixel),
  b: (Serial, Pixel),
  resolution: Resolution,
) {
  require is_mapped(wall.network, anchor, a.0), is_mapped(wall.network, anchor, b.0)
  require wall.is_cabled_correctly(), wall.poses.has(anchor)
  require is_on_panel(a.1, resolution), is_on_panel(b.1, resolution), a != b
  claim wall.network.panels[a.0].view is some(first)
    and wall.network.panels[b.0].view is some(second)
    and first.position(a.1, resolution) != second.position(b.1, resolution)

  // Different panels have different cells, and all have the same outline.
  correct_panels_lie_apart(wall, anchor, a.0, b.0)
  gathering.one_outline_holds_every_panel(wall.network, anchor, a.0)
  gathering.one_outline_holds_every_panel(wall.network, anchor, b.0)
  if wall.network.panels[a.0].view is some(first)
      and wall.network.panels[b.0].view is some(second) {
    pixels.no_two_pixels_share_a_position(
      a.1, first.fix.pose, b.1, second.fix.pose, first.outline.bounds, resolution,
    )
  }
}

// That's still so once an `arrow` line has turned the two panels' views into `first` and `second`.
pub proof fn a_turned_wall_shows_no_position_twice(
  wall: Wall,
  anchor: Serial,
  a: (Serial, Pixel),
  first: View,
  b: (Serial, Pixel),
  second: View,
  quarters: Int,
  resolution: Resolution,
) {
  require is_mapped(wall.network, anchor, a.0), is_mapped(wall.network, anchor, b.0)
  require wall.is_cabled_correctly(), wall.poses.has(anchor)
  require is_on_panel(a.1, resolution), is_on_panel(b.1, resolution), a != b
  require wall.network.panels[a.0].view?.turned(quarters) == first
  require wall.network.panels[b.0].view?.turned(quarters) == second
  claim first.position(a.1, resolution) != second.position(b.1, resolution)

  correct_panels_lie_apart(wall, anchor, a.0, b.0)
  pixels.no_two_pixels_share_a_position(
    a.1, first.fix.pose, b.1, second.fix.pose, first.outline.bounds, resolution,
  )
}
