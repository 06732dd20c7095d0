// The wall as the crew sees it: named panels that hang in real places. The panels are told nothing
// of this, apart from which connectors meet.
import ./geometry { Cell, Connector, Heading, Pose }
import ./messages { End, Serial }
import ./network { Conditions, Network, Percent, is_replugged }
import ./panel { View }
import ./settled

// The crew's word for where a panel's top edge points. It's taken on trust.
pub data Arrow { panel: Serial, top: Heading }

pub type Wall {
  pub readonly network: Network,
  names: Map<Text, Serial> = Map(),  // in order of serial number
  pub readonly poses: Map<Serial, Pose> = Map(),
  occupants: Map<Cell, Serial> = Map(),
  pub readonly arrow: Arrow? = none,
}
  // No two panels hang in one place.
  claim every panel: Serial {
    if @poses.get(panel) is some(pose) { @occupants.get(pose.cell) == panel }
  }
  claim every cell: Cell {
    if @occupants.get(cell) is some(panel) { @poses.get(panel)?.cell == cell }
  }

  // The anchor is off the wall only in the middle of a move.
  claim every pub method {
    if (old self).anchor_hangs() { @anchor_hangs() }
  }

  // Only the crew's actions change the panels' poses, the cables, the anchor or the arrow.
  claim every pub method except [apply] { is_rigged_alike(old self, self) }

spec fn Wall.anchor_hangs(self) -> Bool {
  anchor = @network.anchor else return true
  @poses.has(anchor)
}

spec fn is_rigged_alike(a: Wall, b: Wall) -> Bool {
  a.poses == b.poses
    and a.arrow == b.arrow
    and a.network.anchor == b.network.anchor
    and a.network.cables == b.network.cables
}

pub spec fn Wall.is_cabled_correctly(self) -> Bool { settled.is_cabled_correctly(@network, @poses) }

// A connector on a named panel.
pub data Socket { panel: Text, connector: Connector }

fn Socket.label(self) -> Text { "{@panel}.{@connector.name}" }

// What the crew can do. A panel loses power and all its cables when it's moved or turned, and is
// cabled correctly to each panel that it touches when it's hung.
pub type Action =
  | hang(Text, Pose)
  | remove(Text)
  | swap(Text, Text)
  | turn(Text, top: Heading)
  | reboot(Text)
  | anchor(Text)
  | arrow(Text, top: Heading)
  | cable(Socket, Socket)
  | unplug(Socket)
  | replug(Socket, Socket)

// Why an action can't be done.
pub type Refusal =
  | already_hanging(Text)
  | not_hanging(Text)
  | place_taken(by: Text)
  | same_panel
  | same_connector
  | no_cable(Socket)
  | not_a_pair
  | no_plugs(Socket, Socket)

pub Refusal is Shown {
  fn text(self) -> Text {
    match self {
      :already_hanging(name) => "{name} is already on the wall"
      :place_taken(name) => "{name} already hangs in that place"
      :not_hanging(name) => "{name} isn't on the wall"
      :same_panel => "a swap needs two different panels"
      :same_connector => "a cable needs two different connectors"
      :no_cable(socket) => "{socket.label()} has no cable"
      :not_a_pair => "a replug needs two different connectors of one panel"
      :no_plugs(a, b) => "neither {a.label()} nor {b.label()} has a cable"
    }
  }
}

pub fn Wall.new(conditions: Conditions) -> Wall {
  claim result.is_cabled_correctly() and result.anchor_hangs()

  Wall { network: Network(conditions) }
}

pub fn Wall.set_loss(edit self, loss: Percent) { @network.loss = loss }

pub fn Wall.tick(edit self) { @network.tick() }

// Runs until the wall has settled. Returns false if it hasn't after `max_ticks`.
pub fn Wall.settle(edit self, max_ticks: Int) -> Bool {
  claim result == @network.is_settled()

  @network.settle(max_ticks)
}

pub fn Wall.name_of(self, panel: Serial) -> Str { @names.key_at(panel) }

spec fn Wall.pose_of(self, name: Str) -> Pose? { @poses.get(try @names.get(name)) }

spec fn Wall.view_of(self, panel: Serial) -> View? { @network.panels.get(panel)?.view }

spec fn Wall.is_dark(self, name: Str) -> Bool {
  @names.get(name) is some(panel) and @view_of(panel) is none
}

spec fn Wall.far_end(self, name: Str, connector: Connector) -> End? {
  @network.cables.get(End { panel: try @names.get(name), connector })
}

// Whether a panel is now where `other` was before, and is still the same way up.
spec fn Wall.took_place(self, name: Str, other: Str, before: Wall) -> Bool {
  @pose_of(name) is some(pose)
    and before.pose_of(other)?.cell == pose.cell
    and before.pose_of(name)?.top == pose.top
}

spec fn Wall.has_done(self, action: Action, before: Wall) -> Bool {
  match action {
    :hang(name, pose) => @pose_of(name) == pose
    :remove(name) => @pose_of(name) is none
      and @is_dark(name)
      and every connector: Connector { @far_end(name, connector) is none }
    :swap(a, b) =>
      @took_place(a, b, before) and @took_place(b, a, before) and @is_dark(a) and @is_dark(b)
    :turn(name, top) => @pose_of(name)?.top == top
      and @pose_of(name)?.cell == before.pose_of(name)?.cell
      and @is_dark(name)
    :reboot(name) => @is_dark(name)
    :anchor(name) => @names.get(name) is some(panel) and @network.anchor == panel
    :arrow(name, top) => @names.get(name) is some(panel) and @arrow == Arrow { panel, top }
    :cable(a, b) => @far_end(a.panel, a.connector) is some(far)
      and @names.get(b.panel) == far.panel
      and b.connector == far.connector
    :unplug(socket) => @far_end(socket.panel, socket.connector) is none
    :replug(a, b) => a.panel == b.panel
      and @names.get(a.panel) is some(panel)
      and is_replugged(
        before.network.cables,
        @network.cables,
        End { panel, connector: a.connector },
        End { panel, connector: b.connector },
      )
  }
}

spec fn Wall.cuts_power_to(self, action: Action, panel: Serial) -> Bool {
  match action {
    :hang(name, _) | :remove(name) | :turn(name, _) | :reboot(name) => @names.get(name) == panel
    :swap(a, b) => @names.get(a) == panel or @names.get(b) == panel
    :anchor(_) | :arrow(_, _) | :cable(_, _) | :unplug(_) | :replug(_, _) => false
  }
}

// Whether the action removes or turns the panel that the arrow is for.
spec fn Wall.outdates_arrow(self, action: Action) -> Bool {
  action is :remove(name) | :turn(name, _)
    and @arrow is some(arrow)
    and @names.get(name) == arrow.panel
}

pub fn Wall.apply(edit self, action: Action) {
  // An action that isn't refused does what was asked, to the panels that it names.
  claim if succeeds { @has_done(action, old self) }

  // No other panel moves, or loses its picture.
  claim every panel: Serial {
    @cuts_power_to(action, panel)
      or (@poses.get(panel) == (old @poses).get(panel)
        and @view_of(panel) == (old self).view_of(panel))
  }

  // An `arrow` line changes nothing but the arrow, which lasts until it's replaced or outdated.
  claim if action is :arrow(_, _) {
    identical(self, Wall { ..old self, arrow: @arrow })
  } else if succeeds {
    @arrow == if (old self).outdates_arrow(action) { none } else { old @arrow }
  }

  // Only a `cable` or a `replug` line can miscable a wall.
  claim if (old self).is_cabled_correctly() and action is not (:cable(_, _) | :replug(_, _)) {
    @is_cabled_correctly()
  }

  match action {
    :hang(name, pose) => @hang(name, pose)
    :remove(name) => @remove(@find(name))
    :swap(first, second) => @swap(@find(first), @find(second))
    :turn(name, top) => @turn(@find(name), top)
    :reboot(name) => @network.reboot(@find(name))
    :anchor(name) => @network.set_anchor(@find(name))
    :arrow(name, top) => @arrow = Arrow { panel: @find(name), top }
    :cable(first, second) => {
      if first == second { fail Refusal.same_connector }
      @network.plug(@end_of(first), @end_of(second))
    }
    :unplug(socket) => {
      end = @end_of(socket)
      if not @network.cables.has(end) { fail Refusal.no_cable(socket) }
      @network.unplug(end)
    }
    :replug(first, second) => @replug(first, second)
  }
}

fn Wall.find(self, name: Str) -> Serial {
  if @names.get(name) is some(panel) and @poses.has(panel) { return panel }
  fail Refusal.not_hanging(name)
}

fn Wall.end_of(self, socket: Socket) -> End {
  End { panel: @find(socket.panel), connector: socket.connector }
}

fn Wall.hang(edit self, name: Str, pose: Pose) {
  if @names.get(name) is some(panel) and @poses.has(panel) { fail Refusal.already_hanging(name) }
  if @occupants.get(pose.cell) is some(other) { fail Refusal.place_taken(@name_of(other)) }

  if not @names.has(name) { @names[name] = @network.add_panel() }
  @put_up(@names[name], pose)
}

fn Wall.remove(edit self, panel: Serial) {
  _ = @take_down(panel)
  if @network.anchor == panel { @network.set_anchor(none) }
  if @arrow?.panel == panel { @arrow = none }
}

// Each panel stays the same way up.
fn Wall.swap(edit self, first: Serial, second: Serial) {
  claim if succeeds {
    @poses.get(first) == Pose { cell: (old @poses)[second].cell, top: (old @poses)[first].top }
      and @poses.get(second)
        == Pose { cell: (old @poses)[first].cell, top: (old @poses)[second].top }
  }

  claim if succeeds { @view_of(first) is none and @view_of(second) is none }

  if first == second { fail Refusal.same_panel }

  first_pose = @take_down(first)
  second_pose = @take_down(second)
  @put_up(first, Pose { ..first_pose, cell: second_pose.cell })
  @put_up(second, Pose { ..second_pose, cell: first_pose.cell })
}

fn Wall.turn(edit self, panel: Serial, top: Heading) {
  claim @poses.get(panel) == Pose { cell: (old @poses)[panel].cell, top }

  pose = @take_down(panel)
  @put_up(panel, Pose { ..pose, top })
  if @arrow?.panel == panel { @arrow = none }
}

fn Wall.replug(edit self, first: Socket, second: Socket) {
  if first.panel != second.panel or first == second { fail Refusal.not_a_pair }

  (a, b) = (@end_of(first), @end_of(second))
  if not @network.cables.has(a) and not @network.cables.has(b) {
    fail Refusal.no_plugs(first, second)
  }

  @network.replug(a, b)
}

// Returns where the panel hung.
fn Wall.take_down(edit self, panel: Serial) -> Pose {
  // It alone loses power, and it loses all its cables.
  claim every other: Serial {
    @view_of(other) == if other == panel { none } else { (old self).view_of(other) }
  }

  claim every end: End {
    if end.panel == panel { not @network.cables.has(end) }
  }

  claim result == (old @poses).get(panel)
  claim every other: Serial {
    @poses.get(other) == if other == panel { none } else { (old @poses).get(other) }
  }

  claim if (old self).is_cabled_correctly() { @is_cabled_correctly() }

  pose = @poses.swap_remove(panel) else panic("only a hanging panel is taken down")
  @occupants.swap_remove(pose.cell)
  for done, connector in Connector.all {
    invariant every end: End {
      if @network.cables.get(end) is some(far) {
        (old @network).cables.get(end) == far and (end.panel != panel or Int(end.connector) >= done)
      }
    }

    @network.unplug(End { panel, connector })
  }

  @network.reboot(panel)
  pose
}

fn Wall.put_up(edit self, panel: Serial, pose: Pose) {
  require not @poses.has(panel), not @occupants.has(pose.cell)
  claim every other: Serial { @view_of(other) == (old self).view_of(other) }
  claim every other: Serial {
    @poses.get(other) == if other == panel { pose } else { (old @poses).get(other) }
  }

  claim if (old self).is_cabled_correctly() { @is_cabled_correctly() }

  @poses[panel] = pose
  @occupants[pose.cell] = panel
  for connector in Connector.all {
    invariant if (old self).is_cabled_correctly() { @is_cabled_correctly() }

    heading = pose.heading_of(connector)
    neighbor = @occupants.get(pose.cell.step(heading)) else continue
    far = @poses[neighbor].connector_toward(heading.turned(2))
    @network.plug(End { panel, connector }, End { panel: neighbor, connector: far })
  }
}
