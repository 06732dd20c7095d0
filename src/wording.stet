// How reports and advice write a panel, a connector or a place. Poses are given as seen from the
// anchor, and are written as the layout turns them.
import ./geometry { Pose }
import ./layout { Layout, Place }
import ./messages { End, Serial }
import ./wall { Wall }

// As in "A B C".
pub fn names(wall: Wall, panels: [Serial]) -> Text {
  panels.map(panel => wall.name_of(panel)).join(" ")
}

// As in "A.right".
pub fn end_text(wall: Wall, end: End) -> Text { "{wall.name_of(end.panel)}.{end.connector.name}" }

// As in "A>".
pub fn label(wall: Wall, panel: Serial, pose: Pose, layout: Layout) -> Text {
  "{wall.name_of(panel)}{layout.turned_top(pose).arrow}"
}

// As in "A> at (1,2)".
pub fn pose_text(wall: Wall, panel: Serial, pose: Pose, layout: Layout) -> Text {
  "{label(wall, panel, pose, layout)} at {place_text(layout.place_of(pose.cell))}"
}

// As in "(1,2)".
pub fn place_text(place: Place) -> Text { "({place.column},{place.row})" }
