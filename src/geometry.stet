// Places on the wall, counted in whole panels. x grows to the right, and y grows downward.

// A panel's edges, as they're labeled on the panel itself, in clockwise order.
pub type Connector = top | right | bottom | left

// Directions on the wall, in clockwise order.
pub table Heading | dx: Int | dy: Int | arrow: Str {
  up              | 0       | -1      | "^"
  right           | 1       | 0       | ">"
  down            | 0       | 1       | "v"
  left            | -1      | 0       | "<"
}

// Turns clockwise, or counterclockwise if `quarters` is negative.
pub fn Heading.turned(self, quarters: Int) -> Heading {
  Heading.all[(Int(self) + quarters).floor_mod(4)]
}

pub data Cell { x: Int, y: Int }

pub fn Cell.step(self, heading: Heading) -> Cell { Cell { x: @x + heading.dx, y: @y + heading.dy } }

// Turns clockwise about the anchor's cell.
pub fn Cell.turned(self, quarters: Int) -> Cell {
  match Heading.up.turned(quarters) {
    :up => self
    :right => Cell { x: -@y, y: @x }
    :down => Cell { x: -@x, y: -@y }
    :left => Cell { x: @y, y: -@x }
  }
}

// Where a panel is, and which way its top edge points.
pub data Pose { cell: Cell, top: Heading }

// The anchor's pose, from which all others are measured.
pub const origin = Pose { cell: Cell { x: 0, y: 0 }, top: :up }

// Returns the pose once the whole picture has been turned.
pub fn Pose.turned(self, quarters: Int) -> Pose {
  Pose { cell: @cell.turned(quarters), top: @top.turned(quarters) }
}

pub fn Pose.heading_of(self, connector: Connector) -> Heading { @top.turned(Int(connector)) }

pub fn Pose.connector_toward(self, heading: Heading) -> Connector {
  claim @heading_of(result) == heading

  Connector.all[(Int(heading) - Int(@top)).floor_mod(4)]
}

// Two connectors touch if each one faces the other's panel, from the next cell.
pub spec fn touch(here: Pose, near: Connector, there: Pose, far: Connector) -> Bool {
  faces(here, near, there.cell) and faces(there, far, here.cell)
}

spec fn faces(pose: Pose, connector: Connector, cell: Cell) -> Bool {
  heading = pose.heading_of(connector)
  cell.x - pose.cell.x == heading.dx and cell.y - pose.cell.y == heading.dy
}

// Returns the pose of the neighbor whose connector `far` meets this panel's connector `near`.
pub fn Pose.across(self, near: Connector, far: Connector) -> Pose {
  claim touch(self, near, result, far)

  heading = @heading_of(near)
  Pose { cell: @cell.step(heading), top: heading.turned(2 - Int(far)) }
}

// A panel that's placed by a neighbor that it really touches gets its real pose.
pub proof fn across_finds_the_real_pose(here: Pose, near: Connector, there: Pose, far: Connector) {
  require touch(here, near, there, far)
  claim here.across(near, far) == there
}

// Whether `seen` is the pose `real`, measured from `anchor` with the anchor's top as up.
pub spec fn is_seen_from(anchor: Pose, real: Pose, seen: Pose) -> Bool {
  (x, y) = (real.cell.x - anchor.cell.x, real.cell.y - anchor.cell.y)
  is_in_place = match anchor.top {
    :up => seen.cell.x == x and seen.cell.y == y
    :right => seen.cell.x == y and seen.cell.y == -x
    :down => seen.cell.x == -x and seen.cell.y == -y
    :left => seen.cell.x == -y and seen.cell.y == x
  }

  is_in_place and (Int(anchor.top) + Int(seen.top)) % 4 == Int(real.top)
}

// However the anchor hangs, the one pose that touches a correctly seen panel is the correct one.
pub proof fn touching_looks_the_same(
  anchor: Pose,
  here: Pose,
  seen_here: Pose,
  near: Connector,
  there: Pose,
  seen_there: Pose,
  far: Connector,
) {
  require touch(here, near, there, far), is_seen_from(anchor, here, seen_here)
  claim is_seen_from(anchor, there, seen_there) == touch(seen_here, near, seen_there, far)
}

// Turning the picture can't make or hide a contradiction or an overlap.
pub proof fn turning_keeps_the_shape(
  here: Pose,
  turned_here: Pose,
  near: Connector,
  there: Pose,
  turned_there: Pose,
  far: Connector,
  quarters: Int,
) {
  require turned_here == here.turned(quarters), turned_there == there.turned(quarters)
  claim touch(turned_here, near, turned_there, far) == touch(here, near, there, far)
  claim (turned_here.cell == turned_there.cell) == (here.cell == there.cell)
}

// A rectangle of cells, which includes all four of its limits.
pub data Bounds { left: Int, top: Int, right: Int, bottom: Int }

pub fn Bounds.around(cell: Cell) -> Bounds {
  claim every other: Cell { result.has(other) == (other == cell) }

  Bounds { left: cell.x, top: cell.y, right: cell.x, bottom: cell.y }
}

pub fn Bounds.has(self, cell: Cell) -> Bool {
  @left <= cell.x <= @right and @top <= cell.y <= @bottom
}

pub fn Bounds.union(self, other: Bounds) -> Bounds {
  claim every cell: Cell {
    if @has(cell) or other.has(cell) { result.has(cell) }
  }

  Bounds {
    left: min(@left, other.left),
    top: min(@top, other.top),
    right: max(@right, other.right),
    bottom: max(@bottom, other.bottom),
  }
}

pub fn Bounds.turned(self, quarters: Int) -> Bounds {
  corner = Cell { x: @left, y: @top }.turned(quarters)
  opposite = Cell { x: @right, y: @bottom }.turned(quarters)
  Bounds.around(corner).union(Bounds.around(opposite))
}

pub proof fn turned_bounds_hold_the_same_cells(bounds: Bounds, cell: Cell, quarters: Int) {
  require bounds.left <= bounds.right, bounds.top <= bounds.bottom
  claim bounds.turned(quarters).has(cell.turned(quarters)) == bounds.has(cell)
}

pub fn Bounds.columns(self) -> Int { @right - @left + 1 }
pub fn Bounds.rows(self) -> Int { @bottom - @top + 1 }

// The columns and rows count all the cells inside the bounds, and no others.
pub proof fn columns_and_rows_fit(bounds: Bounds, cell: Cell) {
  claim bounds.has(cell)
    == (0 <= cell.x - bounds.left < bounds.columns() and 0 <= cell.y - bounds.top < bounds.rows())
}

// Returns the cell's column and row, counted from the top left corner.
pub fn Bounds.offset_of(self, cell: Cell) -> Cell { Cell { x: cell.x - @left, y: cell.y - @top } }
