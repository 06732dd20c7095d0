// What's true of every wall that has settled, whatever was lost, delayed or changed on the way.
// Each proof follows the panels upstream, to the anchor.
import ./geometry { Connector, Pose, is_seen_from, touch }
import ./messages { End, Serial }
import ./network { Network }

// Whether `path` leads along cables from `panel` to the anchor.
pub spec fn reaches_anchor(network: Network, panel: Serial, path: [Connector]) -> Bool {
  connector = path.first() else return network.anchor == panel
  network.cables.get(End { panel, connector }) is some(far)
    and reaches_anchor(network, far.panel, path[1..])
}

// Whether every cable joins connectors that touch, given where the panels really hang.
pub spec fn is_cabled_correctly(network: Network, real: Map<Serial, Pose>) -> Bool {
  every near: End {
    if network.cables.get(near) is some(far) {
      real.get(near.panel) is some(here)
        and real.get(far.panel) is some(there)
        and touch(here, near.connector, there, far.connector)
    }
  }
}

// Whether the wall has settled, with `panel` lit by the anchor's survey.
pub spec fn is_mapped(network: Network, anchor: Serial, panel: Serial) -> Bool {
  network.is_settled()
    and network.anchor == anchor
    and network.panels.get(panel) is some(state)
    and state.phase() == :lit
    and state.survey == network.panels[anchor].survey
}

pub proof fn every_connected_panel_is_mapped(
  network: Network,
  anchor: Serial,
  panel: Serial,
  path: [Connector],
) {
  require network.is_settled(), network.anchor == anchor, reaches_anchor(network, panel, path)
  claim is_mapped(network, anchor, panel)

  if path.first() is some(connector) {
    far = network.cables[End { panel, connector }]
    every_connected_panel_is_mapped(network, anchor, far.panel, path[1..])
  }
}

pub proof fn neighbor_is_mapped(network: Network, anchor: Serial, near: End) {
  require is_mapped(network, anchor, near.panel), network.cables.has(near)
  claim is_mapped(network, anchor, network.cables[near].panel)
}

pub proof fn every_panel_knows_its_place(
  network: Network,
  real: Map<Serial, Pose>,
  anchor: Serial,
  panel: Serial,
) {
  require is_mapped(network, anchor, panel), is_cabled_correctly(network, real), real.has(anchor)
  claim network.panels[panel].view is some(view)
    and real.get(panel) is some(pose)
    and is_seen_from(real[anchor], pose, view.fix.pose)
  decreases network.depths[panel].hops

  if network.panels[panel].work?.upstream is some(contact) {
    near = End { panel, connector: contact.near }
    far = network.cables[near]
    every_panel_knows_its_place(network, real, anchor, far.panel)
    if network.panels[panel].work is some(work) {
      geometry.touching_looks_the_same(
        real[anchor],
        real[far.panel],
        contact.pose,
        far.connector,
        real[panel],
        work.fix.pose,
        contact.near,
      )
    }
  }
}
