// A copy of the surveyed cables, on which the steps of a repair can be tried. It leaves out the
// survey's poses and paths, since those depend on the messages' timing.
import ./geometry { Connector, Pose, touch }
import ./messages { End, Entry, Serial }

// A plug is known by the connector where the survey found it, even after a step has moved it. So
// steps can be tried in any order, though the crew does its pulling first.
pub type Plug = End

// A step names its earlier connector first, and `unplug` names its cable's earlier end.
pub type Step = unplug(End) | replug(End, End)

pub fn Step.first_end(self) -> End {
  match self {
    :unplug(end) | :replug(end, _) => end
  }
}

// Pulls come before replugs, and each kind is in the order of its connectors.
pub fn Step.rank(self) -> (Int, (Int, Int), Int) {
  match self {
    :unplug(end) => (0, end.rank(), 0)
    :replug(first, second) => (1, first.rank(), Int(second.connector))
  }
}

// Where a plug is now, and which one is at the other end of its cable.
type PlugState { connector: Connector, mate: Plug, is_pulled: Bool = false }

pub type Cabling {
  pub readonly anchor: Serial,
  pub readonly panels: List<Serial>,  // in order
  plugs: List<[PlugState?; 4]>,       // by serial number
}

pub fn Cabling.new(anchor: Serial, entries: [Frozen<Entry>]) -> Cabling {
  var plugs = List<[PlugState?; 4]>()
  for entry in entries {
    plugs.grow_to(entry.panel + 1, [none; 4])
    for contact in entry.contacts {
      plugs[entry.panel][Int(contact.near)] = PlugState {
        connector: contact.near,
        mate: contact.far,
      }
    }
  }

  Cabling { anchor, panels: entries.map(entry => entry.panel).sorted(), plugs }
}

// A cable as it runs now, from the connector `near` to the plug `mate`, which is in `far`.
pub data Link { near: Connector, mate: Plug, far: Connector }

pub spec fn Cabling.has_link(self, plug: Plug, link: Link) -> Bool {
  @plugs.get(plug.panel) is some(here)
    and @plugs.get(link.mate.panel) is some(there)
    and here[Int(plug.connector)] == PlugState { connector: link.near, mate: link.mate }
    and there[Int(link.mate.connector)]?.connector == link.far
}

// Returns none if the survey found no such plug, or its cable has been pulled.
pub fn Cabling.link(self, plug: Plug) -> Link? {
  claim every link: Link { (result == link) == @has_link(plug, link) }

  state = try @state(plug)
  if state.is_pulled { return none }
  far = @state(state.mate) else panic("a survey finds both ends of a cable")
  Link { near: state.connector, mate: state.mate, far: far.connector }
}

pub fn Cabling.mate(self, plug: Plug) -> Plug {
  @state(plug)?.mate else panic("a plug has a cable")
}

// Whether a connector has no plug in it now.
pub fn Cabling.is_free(self, end: End) -> Bool {
  Connector.all.all(connector => @link(End { ..end, connector })?.near != end.connector)
}

fn Cabling.state(self, plug: Plug) -> PlugState? { @plugs[plug.panel][Int(plug.connector)] }

// Returns the steps that would pull a plug's cable, or move the plug from where it was found.
pub fn Cabling.steps_at(self, plug: Plug) -> List<Step> {
  var steps: List<Step> = [:unplug(in_order(plug, @mate(plug)).0)]
  for connector in Connector.all {
    (first, second) = in_order(plug, End { ..plug, connector })
    if first != second { steps.push(:replug(first, second)) }
  }

  steps
}

fn in_order(a: End, b: End) -> (End, End) {
  if a.rank() < b.rank() { (a, b) } else { (b, a) }
}

// Takes a step, or takes it back.
pub fn Cabling.toggle(edit self, step: Step) {
  match step {
    :unplug(end) => for plug in [end, @mate(end)] {
      edit state = @plugs[plug.panel][Int(plug.connector)] else panic("only a cable is pulled")
      state.is_pulled = not state.is_pulled
    }
    :replug(a, b) => for edit found in @plugs[a.panel] {
      edit state = found else continue
      if state.connector == a.connector {
        state.connector = b.connector
      } else if state.connector == b.connector {
        state.connector = a.connector
      }
    }
  }
}
