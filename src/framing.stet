// Turns what's printed, so that it agrees with the crew's `arrow` line. Faults and repairs are
// found before anything is turned.
import ./faults { Layout, Placement }
import ./geometry { Bounds, Cell }
import ./wall { Arrow }

// How a layout lies in the picture. It's turned clockwise by `quarters`, and then fills `bounds`.
pub data Framing { quarters: Int, bounds: Bounds }

pub fn Framing.new(arrow: Arrow?, placed: [Placement], bounds: Bounds) -> Framing {
  quarters = quarters_to_turn(arrow, placed)
  Framing { quarters, bounds: bounds.turned(quarters) }
}

// The anchor's top stays up if there's no arrow, or its panel is cut off.
pub fn quarters_to_turn(arrow: Arrow?, placed: [Placement]) -> Int {
  claim if every each in placed { arrow?.panel != each.panel } { result == 0 }
  claim if arrow is some(given) and any each in placed { each.panel == given.panel } {
    any each in placed {
      each.panel == given.panel and each.pose.top.turned(result) == given.top
    }
  }

  Arrow { panel, top } = arrow else return 0
  named = placed.first_where(each => each.panel == panel) else return 0
  Int(top) - Int(named.pose.top)
}

// Returns the panels in each cell of the turned picture.
pub fn Framing.layout_of(self, placed: [Placement]) -> Layout {
  faults.layout(placed.map(each => Placement { ..each, pose: each.pose.turned(@quarters) }))
}

// Returns a cell's column and row in the turned picture, counted from the top left corner.
pub fn Framing.place_of(self, cell: Cell) -> Cell { @bounds.offset_of(cell.turned(@quarters)) }
