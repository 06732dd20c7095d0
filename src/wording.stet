// How reports and advice write a panel, a connector or a place.
import ./framing { Framing }
import ./geometry { Cell, Heading, Pose }
import ./messages { End, Serial }
import ./wall { Wall }

// As in "A B C".
pub fn names(wall: Wall, panels: [Serial]) -> Text {
  panels.map(panel => wall.name_of(panel)).join(" ")
}

// As in "A.right".
pub fn end_text(wall: Wall, end: End) -> Text { "{wall.name_of(end.panel)}.{end.connector.name}" }

// As in "A>".
pub fn label(wall: Wall, panel: Serial, top: Heading) -> Text { "{wall.name_of(panel)}{top.arrow}" }

// As in "A> at (1,2)".
pub fn pose_text(wall: Wall, panel: Serial, pose: Pose, framing: Framing) -> Text {
  "{label(wall, panel, pose.turned(framing.quarters).top)} at {cell_text(pose.cell, framing)}"
}

// As in "(1,2)".
pub fn cell_text(cell: Cell, framing: Framing) -> Text {
  offset = framing.place_of(cell)
  "({offset.x},{offset.y})"
}
