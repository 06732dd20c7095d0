// Proves that a correctly cabled wall that has settled shows a true picture: an `arrow` line turns
// it to how the panels hang, and no two pixels share a position.
import ./gathering { entries_of, every_entry_is_current, every_panel_is_gathered, shown_pose }
import ./layout { quarters_to_turn }
import ./messages { Serial }
import ./network { FinishedSurvey }
import ./panel { View }
import ./pixels { Pixel, Resolution, is_on_panel }
import ./settled { every_panel_knows_its_place, is_mapped }
import ./soundness { correct_panels_lie_apart }
import ./wall { Arrow, Wall }

// The turned picture differs from the real wall only in where it counts from.
pub proof fn a_true_arrow_draws_each_panel_as_it_hangs(
  wall: Wall,
  anchor: Serial,
  arrow: Arrow,
  survey: FinishedSurvey,
  panel: Serial,
) {
  require is_mapped(wall.network, anchor, arrow.panel), is_mapped(wall.network, anchor, panel)
  require wall.is_cabled_correctly(), wall.poses.has(anchor)
  require wall.poses.get(arrow.panel)?.top == arrow.top
  require is_permutation(survey.entries, entries_of(wall.network, anchor))
  claim shown_pose(wall.network, panel)?.turned(quarters_to_turn(arrow, survey.poses()))
      is some(drawn)
    and wall.poses.get(panel) is some(real)
    and drawn.top == real.top
    and drawn.cell.x == real.cell.x - wall.poses[anchor].cell.x
    and drawn.cell.y == real.cell.y - wall.poses[anchor].cell.y

  every_panel_is_gathered(wall.network, anchor, arrow.panel)
  prove every entry in entries_of(wall.network, anchor) {
    shown_pose(wall.network, entry.panel) == entry.pose
  } by {
    every_entry_is_current(wall.network, anchor, anchor, entry)
  }

  every_panel_knows_its_place(wall.network, wall.poses, anchor, arrow.panel)
  every_panel_knows_its_place(wall.network, wall.poses, anchor, panel)
}

// This holds of the panels' own views, and of the views that an `arrow` line has turned.
pub proof fn a_correct_wall_shows_no_position_twice(
  wall: Wall,
  anchor: Serial,
  a: (Serial, Pixel),
  b: (Serial, Pixel),
  quarters: Int,
  resolution: Resolution,
) {
  require is_mapped(wall.network, anchor, a.0), is_mapped(wall.network, anchor, b.0)
  require wall.is_cabled_correctly(), wall.poses.has(anchor)
  require is_on_panel(a.1, resolution), is_on_panel(b.1, resolution), a != b
  claim wall.network.panels[a.0].view is some(first)
    and wall.network.panels[b.0].view is some(second)
    and first.position(a.1, resolution) != second.position(b.1, resolution)
    and first.turned(quarters).position(a.1, resolution)
      != second.turned(quarters).position(b.1, resolution)

  // Different panels have different cells, and all have the same outline.
  correct_panels_lie_apart(wall, anchor, a.0, b.0)
  gathering.one_outline_holds_every_panel(wall.network, anchor, a.0)
  gathering.one_outline_holds_every_panel(wall.network, anchor, b.0)
  if wall.network.panels[a.0].view is some(first)
      and wall.network.panels[b.0].view is some(second) {
    views_share_no_position(a.1, first, b.1, second, resolution)
    views_share_no_position(a.1, first.turned(quarters), b.1, second.turned(quarters), resolution)
  }
}

proof fn views_share_no_position(
  a: Pixel,
  first: View,
  b: Pixel,
  second: View,
  resolution: Resolution,
) {
  require is_on_panel(a, resolution), is_on_panel(b, resolution)
  require first.outline.bounds == second.outline.bounds
  require first.fix.pose.cell != second.fix.pose.cell or (first == second and a != b)
  claim first.position(a, resolution) != second.position(b, resolution)

  // A view maps its pixels by its own pose and outline.
  pixels.no_two_pixels_share_a_position(
    a, first.fix.pose, b, second.fix.pose, first.outline.bounds, resolution,
  )
}
