// The anchor of a settled wall has gathered each connected panel's entry once, and nothing else. So
// the outline that they all share fits them exactly.
import ./geometry { Bounds, Connector, Pose }
import ./messages { End, Entry, Serial }
import ./network { Network }
import ./panel { reported_entries }
import ./settled { is_mapped, neighbor_is_mapped }

pub spec fn entries_of(network: Network, panel: Serial) -> [Frozen<Entry>] {
  if network.panels.get(panel)?.work?.findings is some(findings) { findings.entries() } else { [] }
}

// Returns the pose by which a panel shows its part of the picture.
pub spec fn shown_pose(network: Network, panel: Serial) -> Pose? {
  network.panels.get(panel)?.view?.fix.pose
}

pub proof fn every_panel_is_gathered(network: Network, anchor: Serial, panel: Serial) {
  require is_mapped(network, anchor, panel)
  claim entries_of(network, panel).first() is some(own)
    and own.panel == panel
    and shown_pose(network, panel) == own.pose
  claim every entry in entries_of(network, panel) { entries_of(network, anchor).has(entry) }
  decreases network.depths[panel].hops

  if network.panels[panel].work?.upstream is some(contact) {
    near = End { panel, connector: contact.near }
    far = network.cables[near]
    neighbor_is_mapped(network, anchor, near)
    every_panel_is_gathered(network, anchor, far.panel)
    prove network.panels[panel].work?.findings is not none
      and heard_entries(network, far) == entries_of(network, panel)
    parts_of_findings(network, far.panel)
  }
}

pub proof fn one_outline_holds_every_panel(network: Network, anchor: Serial, panel: Serial) {
  require is_mapped(network, anchor, panel)
  claim network.panels[panel].view is some(view)
    and network.panels[anchor].findings()?.bounds == view.outline.bounds
    and view.outline.bounds.has(view.fix.pose.cell)

  every_panel_is_gathered(network, anchor, panel)
}

// Returns the entries that a panel was sent on one connector.
spec fn heard_entries(network: Network, near: End) -> [Frozen<Entry>] {
  work = network.panels.get(near.panel)?.work else return []
  reported_entries(work.heard[Int(near.connector)])
}

proof fn parts_of_findings(network: Network, panel: Serial) {
  require entries_of(network, panel).size > 0
  claim entries_of(network, panel)[0].panel == panel
  claim entries_of(network, panel)
    == [entries_of(network, panel)[0]]
      + heard_entries(network, End { panel, connector: :top })
      + heard_entries(network, End { panel, connector: :right })
      + heard_entries(network, End { panel, connector: :bottom })
      + heard_entries(network, End { panel, connector: :left })
}

// Returns the connector from which a panel got its coordinates, if its survey is current there.
spec fn upstream_end(network: Network, panel: Serial) -> End? {
  state = try network.panels.get(panel)
  far = try network.cables.get(End { panel, connector: try state.work?.upstream?.near })
  if network.panels[far.panel].survey == state.survey { far } else { none }
}

// Returns the connector of `top` by which `panel`'s findings reach it, if they do.
spec fn branch(network: Network, top: Serial, panel: Serial) -> Connector? {
  claim if result is not none {
    top < network.depths.size
      and panel < network.depths.size
      and network.depths[top].hops < network.depths[panel].hops
  }

  decreases network.depths.get(panel)?.hops else 0

  far = try upstream_end(network, panel)
  if far.panel == top { far.connector } else { branch(network, top, far.panel) }
}

proof fn branch_goes_on_upstream(network: Network, near: End, child: Serial, panel: Serial) {
  require upstream_end(network, child) == near
  require panel == child or branch(network, child, panel) is not none
  claim branch(network, near.panel, panel) == near.connector
  decreases network.depths[panel].hops

  if panel != child and upstream_end(network, panel) is some(far) {
    branch_goes_on_upstream(network, near, child, far.panel)
  }
}

proof fn entries_come_from_downstream(network: Network, anchor: Serial, near: End) {
  require is_mapped(network, anchor, near.panel), heard_entries(network, near).size > 0
  claim network.cables.get(near) is some(far)
    and is_mapped(network, anchor, far.panel)
    and upstream_end(network, far.panel) == near
    and heard_entries(network, near) == entries_of(network, far.panel)

  neighbor_is_mapped(network, anchor, near)
}

// No entry is left over from a panel that has since been moved or cut off.
pub proof fn every_entry_is_current(
  network: Network,
  anchor: Serial,
  top: Serial,
  entry: Frozen<Entry>,
) {
  require is_mapped(network, anchor, top), entries_of(network, top).has(entry)
  claim is_mapped(network, anchor, entry.panel)
    and entries_of(network, entry.panel).first() == entry
  claim entry.panel == top or branch(network, top, entry.panel) is not none
  decreases entries_of(network, top).size

  parts_of_findings(network, top)
  if Connector.all.first_where(
    connector => heard_entries(network, End { panel: top, connector }).has(entry)
  ) is some(connector) {
    near = End { panel: top, connector }
    entries_come_from_downstream(network, anchor, near)
    child = network.cables[near].panel
    every_entry_is_current(network, anchor, child, entry)
    branch_goes_on_upstream(network, near, child, entry.panel)
  }
}

pub proof fn no_panel_is_gathered_twice(
  network: Network,
  anchor: Serial,
  top: Serial,
  panel: Serial,
) {
  require is_mapped(network, anchor, top)
  claim entries_of(network, top).count(entry => entry.panel == panel) <= 1
  decreases entries_of(network, top).size

  if entries_of(network, top).size > 0 {
    parts_of_findings(network, top)
    prove every connector: Connector {
      heard_entries(network, End { panel: top, connector }).count(entry => entry.panel == panel)
        <= if branch(network, top, panel) == connector { 1 } else { 0 }
    } by {
      near = End { panel: top, connector }
      if heard_entries(network, near).first_where(entry => entry.panel == panel) is some(found) {
        entries_come_from_downstream(network, anchor, near)
        child = network.cables[near].panel
        no_panel_is_gathered_twice(network, anchor, child, panel)
        every_entry_is_current(network, anchor, child, found)
        branch_goes_on_upstream(network, near, child, panel)
      }
    }
  }
}
