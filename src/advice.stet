// Tells the crew which plugs to move, in lines that can be added to the wall file.
import ./cabling { Cabling }
import ./faults { Placement }
import ./framing { Framing }
import ./messages { End }
import ./repair { Repair }
import ./report { end_text, pose_text }
import ./search
import ./wall { Wall }

const max_listed = 20

// Follows the report on a settled wall. Apart from the anchor's findings, it uses only the names,
// and the crew's arrow to turn the comments.
pub fn print_advice(wall: Wall, print: fn(Str)) {
  anchor = wall.network.anchor else return
  findings =
    wall.network.panels[anchor].findings() else panic("the anchor of a settled wall has findings")
  print("")
  for line in advice_lines(wall, Cabling(anchor, findings.entry_list())) { print(line) }
}

fn advice_lines(wall: Wall, cabling: Cabling) -> List<Text> {
  best = search.best_repairs(cabling) catch search.GaveUp(_) {
    return ["Gave up looking for a repair."]
  }

  if best.is_empty() { return ["No repair of {search.max_steps} steps or fewer."] }

  var lines = List<Text>()
  for index, steps in best.first_items(max_listed) {
    listed = repair_lines(wall, Repair(copy cabling, steps))
    if listed.is_empty() { return ["The connected panels need no repair."] }
    lines.push("Repair {index + 1} of {best.size}:")
    lines.append(listed)
  }

  lines
}

data Instruction { keyword: Text, ends: List<End> }

fn repair_lines(wall: Wall, repair: Repair) -> List<Text> {
  steps = repair.steps.map(step => match step {
    :unplug(end) => Instruction { keyword: "unplug", ends: [end] }
    :replug(first, second) => Instruction { keyword: "replug", ends: [first, second] }
  })

  cables =
    repair.new_cables.map(((near, far)) => Instruction { keyword: "cable", ends: [near, far] })

  // A repair can turn the arrow's panel against the anchor, so each has a framing of its own.
  placed = repair.poses.map((panel, pose) => Placement { panel, pose })
  framing = Framing(wall.arrow, placed, repair.bounds())
  (steps + cables).map(instruction => {
    ends = instruction.ends.map(end => end_text(wall, end)).join(" ")
    panel = instruction.ends[0].panel
    "  {instruction.keyword} {ends}  # {pose_text(wall, panel, repair.poses[panel], framing)}"
  })
}
