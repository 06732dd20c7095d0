// Tells the crew what the panels of a settled wall have found.
import ./drawing
import ./faults { Cable, Placement }
import ./framing { Framing }
import ./geometry { Cell }
import ./loops { Wiring }
import ./messages { Entry }
import ./pixels { Resolution }
import ./wall { Wall }
import ./wording { cell_text, end_text, names, pose_text }

// Whether the anchor's findings have no loop that disagrees, no overlap and no panel missing.
pub spec fn is_sound(wall: Wall) -> Bool {
  anchor = wall.network.anchor else return false
  findings = wall.network.panels[anchor].findings() else return false
  cables_agree(findings.entries())
    and lie_apart(findings.entries())
    and cover(findings.entries(), wall)
}

spec fn cables_agree(entries: [Frozen<Entry>]) -> Bool {
  every cable: Cable {
    if faults.is_reported(cable, entries) { cable.agrees() }
  }
}

spec fn lie_apart(entries: [Frozen<Entry>]) -> Bool {
  every cell: Cell { entries.count(entry => entry.pose.cell == cell) <= 1 }
}

spec fn cover(entries: [Frozen<Entry>], wall: Wall) -> Bool {
  every panel, _ in wall.poses {
    any entry in entries { entry.panel == panel }
  }
}

// Returns true if all the panels form one picture, with no faults.
pub fn print_report(wall: Wall, resolution: Resolution, print: fn(Str)) -> Bool {
  claim result == is_sound(wall)

  network = wall.network
  survey = network.finished_survey() else {
    print("The wall has no anchor.")
    return false
  }

  placed = faults.placements(survey.entries)
  framing = Framing(wall.arrow, placed, survey.bounds)
  print("Settled by tick {network.now}, with {network.lost} of {network.sent} messages lost.")
  title = "Survey {survey.number} from anchor {wall.name_of(survey.anchor)}"
  outline = "{framing.bounds.columns()} wide and {framing.bounds.rows()} high"
  print("{title} found {placed.size.with_noun("panel", "panels")}, {outline}.")

  print_drawings(wall, placed, framing, resolution, print)

  problems = contradiction_lines(wall, Wiring(survey.entries), framing)
    + overlap_lines(wall, placed, framing)
    + unreached_lines(wall, placed)
  for line in problems { print(line) }
  if problems.is_empty() { print("No contradictions or overlaps.") }
  problems.is_empty()
}

fn print_drawings(
  wall: Wall,
  placed: [Placement],
  framing: Framing,
  resolution: Resolution,
  print: fn(Str),
) {
  Framing { quarters, bounds } = framing
  layout = framing.layout_of(placed)
  print("")
  drawing.print_layout(wall, layout, bounds, print)
  print("")
  drawing.print_picture(wall, layout, bounds, quarters, resolution, print)
  print("")
}

fn contradiction_lines(wall: Wall, wiring: Wiring, framing: Framing) -> List<Text> {
  claim result.is_empty() == every cable in wiring.cables { cable.agrees() }

  var lines = List<Text>()
  for cable in faults.contradictions(wiring.cables) {
    implied = pose_text(wall, cable.far.panel, cable.implied_pose(), framing)
    found = pose_text(wall, cable.far.panel, cable.far_pose, framing)
    lines.push(
      "Contradiction: {cable_text(wall, cable)} puts {implied}, but the survey has {found}."
    )
    lines.push("  Loop: {names(wall, wiring.loop_closed_by(cable).map(end => end.panel))}")
  }

  suspects = wiring.suspects().map(cable => cable_text(wall, cable))
  if not suspects.is_empty() { lines.push("Cables to check first: {suspects.join(", ")}") }
  lines
}

fn overlap_lines(wall: Wall, placed: [Placement], framing: Framing) -> List<Text> {
  claim result.is_empty() == every cell: Cell { placed.count(each => each.pose.cell == cell) <= 1 }

  faults.overlaps(placed).map((cell, group) => {
    "Overlap at {cell_text(cell, framing)}: {names(wall, group.map(each => each.panel))}"
  })
}

// No panel can know about these, so they come from the wall file.
fn unreached_lines(wall: Wall, placed: [Placement]) -> List<Text> {
  claim result.is_empty() == every panel, _ in wall.poses {
    any each in placed { each.panel == panel }
  }

  reached = Set.of(placed.map(each => each.panel))
  unreached = wall.poses.keys().filter(panel => not reached.has(panel)).sorted()
  if unreached.is_empty() { [] } else { ["Not connected to the anchor: {names(wall, unreached)}"] }
}

fn cable_text(wall: Wall, cable: Cable) -> Text {
  "{end_text(wall, cable.near)}-{end_text(wall, cable.far)}"
}
