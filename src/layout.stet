// Says where each panel is printed, and which way up. Faults and repairs are found as seen from the
// anchor, and so are the cells, poses and views that a Layout is given. It alone turns them, to
// agree with the crew's `arrow` line.
import ./geometry { Bounds, Cell, Heading, Pose }
import ./messages { Serial }
import ./panel { View }
import ./wall { Arrow }

// A place as it's printed, after turning. It counts from the top left corner.
pub data Place { column: Int, row: Int }

pub type Layout {
  pub readonly poses: Map<Serial, Pose>,             // as seen from the anchor
  pub readonly occupants: Map<Place, List<Serial>>,  // in the order of `poses`
  quarters: Int,                                     // clockwise
  turned_bounds: Bounds,
}

pub fn Layout.new(take poses: Map<Serial, Pose>, bounds: Bounds, arrow: Arrow?) -> Layout {
  quarters = quarters_to_turn(arrow, poses)
  var layout = Layout { poses, occupants: Map(), quarters, turned_bounds: bounds.turned(quarters) }
  layout.occupants =
    layout.poses.keys().group_by(panel => layout.place_of(layout.poses[panel].cell))
  layout
}

// The anchor's top stays up if there's no arrow, or its panel is cut off.
pub fn quarters_to_turn(arrow: Arrow?, poses: Map<Serial, Pose>) -> Int {
  claim if arrow is some(given) and poses.get(given.panel) is some(pose) {
    pose.top.turned(result) == given.top
  } else {
    result == 0
  }

  Arrow { panel, top } = arrow else return 0
  named = poses.get(panel) else return 0
  Int(top) - Int(named.top)
}

pub fn Layout.columns(self) -> Int { @turned_bounds.columns() }
pub fn Layout.rows(self) -> Int { @turned_bounds.rows() }

pub fn Layout.place_of(self, cell: Cell) -> Place {
  offset = @turned_bounds.offset_of(cell.turned(@quarters))
  Place { column: offset.x, row: offset.y }
}

pub fn Layout.turned_top(self, pose: Pose) -> Heading { pose.top.turned(@quarters) }

pub fn Layout.turned_view(self, view: View) -> View { view.turned(@quarters) }
