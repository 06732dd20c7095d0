// The wall as the crew sees it: named panels that hang in real places. The panels are told nothing
// of this, apart from which connectors meet.
import ./geometry { Cell, Connector, Pose }
import ./messages { End, Serial }
import ./network { Conditions, Network }

pub type Wall {
  pub network: Network,
  names: Map<Text, Serial> = Map(),  // in order of serial number
  pub readonly poses: Map<Serial, Pose> = Map(),
  occupants: Map<Cell, Serial> = Map(),
}

// Something that the crew can't do.
pub type Refusal = already_hanging(Text) | place_taken(by: Text)

pub Refusal is Shown {
  fn text(self) -> Text {
    match self {
      :already_hanging(name) => "{name} is already on the wall"
      :place_taken(name) => "{name} already hangs in that place"
    }
  }
}

pub fn Wall.new(conditions: Conditions) -> Wall { Wall { network: Network(conditions) } }

pub fn Wall.name_of(self, panel: Serial) -> Str { @names.key_at(panel) }

// Hangs a panel, and cables it correctly to each one that it touches.
pub fn Wall.hang(edit self, name: Str, pose: Pose) {
  if @names.has(name) { fail Refusal.already_hanging(name) }
  if @occupants.get(pose.cell) is some(other) { fail Refusal.place_taken(@name_of(other)) }

  @names[name] = @network.add_panel()
  @put_up(@names[name], pose)
}

fn Wall.put_up(edit self, panel: Serial, pose: Pose) {
  @poses[panel] = pose
  @occupants[pose.cell] = panel
  for connector in Connector.all {
    heading = pose.heading_of(connector)
    neighbor = @occupants.get(pose.cell.step(heading)) else continue
    far = @poses[neighbor].connector_toward(heading.turned(2))
    @network.plug(End { panel, connector }, End { panel: neighbor, connector: far })
  }
}
