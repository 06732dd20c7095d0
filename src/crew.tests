// A plain model of what the crew's actions do, written from README.md. It reads nothing from a Wall
// and has arithmetic of its own, so that a slip in the real code can't be in both.
import ./cabling { Step }
import ./geometry { Bounds, Cell, Connector, Heading, Pose }
import ./messages { End, Serial }
import ./wall { Action, Socket }

pub data Crew {
  names: List<Text> = [],  // by serial number
  poses: Map<Serial, Pose> = Map(),
  cables: Map<End, End> = Map(),
  anchor: Serial? = none,
  arrow: (Serial, Heading)? = none,
}

// Returns the panels that lose power, or none if the action can't be done.
pub fn Crew.apply(edit self, action: Action) -> List<Serial>? {
  match action {
    :hang(name, pose) => {
      if @find(name) is not none or @poses.any((_, other) => other.cell == pose.cell) {
        return none
      }

      if @names.is_empty() { @anchor = 0 }
      @names.push_unique(name)
      return @move([(try @names.find(name), pose)])
    }
    :remove(name) => {
      panel = try @find(name)
      if @anchor == panel { @anchor = none }
      @forget_arrow_of(panel)
      return @move([(panel, none)])
    }
    :swap(first, second) => {
      (a, b) = (try @find(first), try @find(second))
      if a == b { return none }
      return @move([
        (a, Pose { cell: @poses[b].cell, top: @poses[a].top }),
        (b, Pose { cell: @poses[a].cell, top: @poses[b].top }),
      ])
    }
    :turn(name, top) => {
      panel = try @find(name)
      @forget_arrow_of(panel)
      return @move([(panel, Pose { cell: @poses[panel].cell, top })])
    }
    :reboot(name) => return [try @find(name)]
    :anchor(name) => @anchor = try @find(name)
    :arrow(name, top) => @arrow = (try @find(name), top)
    :cable(first, second) => {
      (a, b) = (try @end_of(first), try @end_of(second))
      if a == b { return none }
      @join(a, b)
    }
    :unplug(socket) => {
      pulled = try @end_of(socket)
      if not @cables.has(pulled) { return none }
      @pull_cables(end => end == pulled)
    }
    :replug(first, second) => {
      (a, b) = (try @end_of(first), try @end_of(second))
      if a.panel != b.panel or a == b or not (@cables.has(a) or @cables.has(b)) { return none }
      moves = Map.of_pairs([(a, b), (b, a)])
      @cables = Map.of_pairs(
        @cables.map((near, far) => (moves.get(near) else near, moves.get(far) else far))
      )
    }
  }

  []
}

fn Crew.find(self, name: Text) -> Serial? {
  panel = try @names.find(name)
  if @poses.has(panel) { panel } else { none }
}

fn Crew.forget_arrow_of(edit self, panel: Serial) {
  if @arrow is some((named, _)) and named == panel { @arrow = none }
}

fn Crew.end_of(self, socket: Socket) -> End? {
  End { panel: try @find(socket.panel), connector: socket.connector }
}

pub fn Crew.socket_of(self, end: End) -> Socket {
  Socket { panel: @names[end.panel], connector: end.connector }
}

pub fn Crew.action_for(self, step: Step) -> Action {
  match step {
    :unplug(end) => :unplug(@socket_of(end))
    :replug(a, b) => :replug(@socket_of(a), @socket_of(b))
  }
}

fn Crew.pull_cables(edit self, is_pulled: fn(End) -> Bool) {
  @cables.retain((near, far) => not is_pulled(near) and not is_pulled(far))
}

fn Crew.join(edit self, a: End, b: End) {
  @pull_cables(end => end == a or end == b)
  @cables[a] = b
  @cables[b] = a
}

// Hangs each panel in a new pose, or takes it away, and cables it afresh. Returns those panels.
fn Crew.move(edit self, moves: [(Serial, Pose?)]) -> List<Serial> {
  for (panel, target) in moves {
    if target is some(pose) { @poses[panel] = pose } else { @poses.swap_remove(panel) }
  }

  moved = moves.map(each => each.0)
  @pull_cables(end => moved.has(end.panel))
  ends = @poses.keys().flat_map(panel => Connector.all.map(connector => End { panel, connector }))
  for near in ends.filter(end => moved.has(end.panel)) {
    for far in ends {
      if @meet(near, far) { @join(near, far) }
    }
  }

  moved
}

pub fn Crew.meet(self, a: End, b: End) -> Bool {
  @poses[a.panel].cell != @poses[b.panel].cell and @middle_of(a) == @middle_of(b)
}

// Returns the middle of a connector's edge, in half panels.
fn Crew.middle_of(self, end: End) -> (Int, Int) {
  Pose { cell, top } = @poses[end.panel]
  out = (Int(top) + Int(end.connector)) % 4
  (2 * cell.x + [0, 1, 0, -1][out], 2 * cell.y + [-1, 0, 1, 0][out])
}

// Returns the panels that cables join to the anchor.
pub fn Crew.connected(self) -> List<Serial> {
  var found: List<Serial> = [@anchor else return []]
  for _ in @names {
    for near, far in @cables {
      if found.has(near.panel) { found.push_unique(far.panel) }
    }
  }

  found
}

// Follows every cable from the anchor, with no survey. Returns where that puts each panel, or none
// if a loop disagrees.
pub fn Crew.cabled_cells(self) -> Map<Serial, Cell>? {
  var places = Map<Serial, (Int, Int, Int)>()  // x, y and quarter turns
  if @anchor is some(anchor) { places[anchor] = (0, 0, 0) }
  for _ in @names {
    for near, far in @cables {
      (x, y, turns) = places.get(near.panel) else continue
      out = (turns + Int(near.connector)) % 4
      place = (x + [0, 1, 0, -1][out], y + [-1, 0, 1, 0][out], (out + 6 - Int(far.connector)) % 4)
      if places.get_or_insert(far.panel, place) != place { return none }
    }
  }

  Map.of_pairs(places.map((panel, place) => (panel, Cell { x: place.0, y: place.1 })))
}

// Returns none if two panels overlap, too.
pub fn Crew.flat_cells(self) -> Map<Serial, Cell>? {
  cells = try @cabled_cells()
  if Set.of(cells.values()).size == cells.size { cells } else { none }
}

// Returns where a panel really hangs, as seen from another.
pub fn Crew.seen_from(self, anchor: Serial, panel: Serial) -> Pose {
  (from, pose) = (@poses[anchor], @poses[panel])
  (x, y) = (pose.cell.x - from.cell.x, pose.cell.y - from.cell.y)
  cell = match from.top {
    :up => Cell { x, y }
    :right => Cell { x: y, y: -x }
    :down => Cell { x: -x, y: -y }
    :left => Cell { x: -y, y: x }
  }

  Pose { cell, top: Heading.all[(4 + Int(pose.top) - Int(from.top)) % 4] }
}

// Turns the whole wall clockwise, one quarter at a time.
pub fn turned(pose: Pose, quarters: Size) -> Pose {
  if quarters == 0 { return pose }
  Pose { cell, top } = turned(pose, quarters - 1)
  Pose { cell: Cell { x: -cell.y, y: cell.x }, top: Heading.all[(Int(top) + 1) % 4] }
}

pub fn bounds_of(cells: [Cell]) -> Bounds {
  xs = cells.map(cell => cell.x).sorted()
  ys = cells.map(cell => cell.y).sorted()
  Bounds { left: xs[0], top: ys[0], right: xs[xs.size - 1], bottom: ys[ys.size - 1] }
}

// Returns just the connected panels, in the poses that `pose_of` gives, counted from their top left
// corner.
pub fn Crew.from_corner(self, pose_of: fn(Serial) -> Pose) -> Crew {
  var poses = Map.of(@connected(), panel => (panel, pose_of(panel)))
  bounds = bounds_of(poses.map((_, pose) => pose.cell))
  for _, edit pose in poses {
    pose.cell = Cell { x: pose.cell.x - bounds.left, y: pose.cell.y - bounds.top }
  }

  Crew { ..self, poses }
}

pub fn Crew.label(self, panel: Serial) -> Text { "{@names[panel]}{@poses[panel].top.arrow}" }

// Describes a panel as a contradiction or a repair's comment does.
pub fn Crew.whereabouts(self, panel: Serial) -> Text {
  "{@label(panel)} at ({@poses[panel].cell.x},{@poses[panel].cell.y})"
}
