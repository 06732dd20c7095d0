// Tells the crew what the panels of a settled wall have found.
import ./drawing
import ./faults { Cable }
import ./gathering { entries_of }
import ./geometry { Cell }
import ./layout { Layout }
import ./loops { Wiring }
import ./messages { Entry }
import ./pixels { Resolution }
import ./wall { Wall }
import ./wording { end_text, names, place_text, pose_text }

// Whether the anchor's findings have no loop that disagrees, no overlap and no panel missing.
pub spec fn is_sound(wall: Wall) -> Bool {
  anchor = wall.network.anchor else return false
  findings = wall.network.panels[anchor].findings() else return false
  cables_agree(findings.entries())
    and no_cell_is_crowded(findings.entries())
    and cover(findings.entries(), wall)
}

spec fn cables_agree(entries: [Frozen<Entry>]) -> Bool {
  every cable: Cable {
    if faults.is_reported(cable, entries) { cable.agrees() }
  }
}

spec fn no_cell_is_crowded(entries: [Frozen<Entry>]) -> Bool {
  every cell: Cell { entries.count(entry => entry.pose.cell == cell) <= 1 }
}

spec fn cover(entries: [Frozen<Entry>], wall: Wall) -> Bool {
  every panel, _ in wall.poses {
    any entry in entries { entry.panel == panel }
  }
}

proof fn order_hides_no_fault(a: [Frozen<Entry>], b: [Frozen<Entry>], wall: Wall) {
  require is_permutation(a, b)
  claim cables_agree(a) == cables_agree(b)
  claim no_cell_is_crowded(a) == no_cell_is_crowded(b)
  claim cover(a, wall) == cover(b, wall)
}

// Returns true if all the panels form one picture, with no faults.
pub fn print_report(wall: Wall, resolution: Resolution, print: fn(Str)) -> Bool {
  claim result == is_sound(wall)

  network = wall.network
  survey = network.finished_survey() else {
    print("The wall has no anchor.")
    return false
  }

  proof order_hides_no_fault(survey.entries, entries_of(network, survey.anchor), wall)
  layout = Layout(survey.poses(), survey.bounds, wall.arrow)
  print("Settled by tick {network.now}, with {network.lost} of {network.sent} messages lost.")
  title = "Survey {survey.number} from anchor {wall.name_of(survey.anchor)}"
  outline = "{layout.columns()} wide and {layout.rows()} high"
  print("{title} found {survey.entries.size.with_noun("panel", "panels")}, {outline}.")

  print("")
  drawing.print_layout(wall, layout, print)
  print("")
  drawing.print_picture(wall, layout, resolution, print)
  print("")

  problems = problem_lines(wall, survey.entries, layout)
  for line in problems { print(line) }
  if problems.is_empty() { print("No contradictions or overlaps.") }
  problems.is_empty()
}

fn problem_lines(wall: Wall, entries: [Frozen<Entry>], layout: Layout) -> List<Text> {
  claim result.is_empty()
    == (cables_agree(entries) and no_cell_is_crowded(entries) and cover(entries, wall))

  contradiction_lines(wall, Wiring(entries), layout)
    + overlap_lines(wall, entries, layout)
    + unreached_lines(wall, entries)
}

fn contradiction_lines(wall: Wall, wiring: Wiring, layout: Layout) -> List<Text> {
  claim result.is_empty() == every cable in wiring.cables { cable.agrees() }

  var lines = List<Text>()
  for cable in faults.contradictions(wiring.cables) {
    implied = pose_text(wall, cable.far.panel, cable.implied_pose(), layout)
    found = pose_text(wall, cable.far.panel, cable.far_pose, layout)
    lines.push(
      "Contradiction: {cable_text(wall, cable)} puts {implied}, but the survey has {found}."
    )
    lines.push("  Loop: {names(wall, wiring.loop_closed_by(cable).map(end => end.panel))}")
  }

  suspects = wiring.suspects().map(cable => cable_text(wall, cable))
  if not suspects.is_empty() { lines.push("Cables to check first: {suspects.join(", ")}") }
  lines
}

fn overlap_lines(wall: Wall, entries: [Frozen<Entry>], layout: Layout) -> List<Text> {
  claim result.is_empty() == every cell: Cell { entries.count(each => each.pose.cell == cell) <= 1 }

  faults.overlaps(entries).map((cell, group) => {
    panels = group.map(entry => entry.panel)
    "Overlap at {place_text(layout.place_of(cell))}: {names(wall, panels)}"
  })
}

// No panel can know about these, so they come from the wall file.
fn unreached_lines(wall: Wall, entries: [Frozen<Entry>]) -> List<Text> {
  claim result.is_empty() == every panel, _ in wall.poses {
    any entry in entries { entry.panel == panel }
  }

  reached = Set.of(entries.map(entry => entry.panel))
  unreached = wall.poses.keys().filter(panel => not reached.has(panel)).sorted()
  if unreached.is_empty() { [] } else { ["Not connected to the anchor: {names(wall, unreached)}"] }
}

fn cable_text(wall: Wall, cable: Cable) -> Text {
  "{end_text(wall, cable.near)}-{end_text(wall, cable.far)}"
}
