// Tells the crew which plugs to move, in lines that can be added to the wall file.
import ./cabling { Cabling }
import ./drawing
import ./layout { Layout }
import ./messages { End }
import ./repair { Repair }
import ./search
import ./tracing
import ./wall { Wall }
import ./wording { end_text, pose_text }

const max_listed = 20

// Follows the report on a settled wall. Apart from the anchor's findings, it uses only the names,
// and the crew's arrow to turn the comments and layouts.
pub fn print_advice(wall: Wall, print: fn(Str)) {
  survey = wall.network.finished_survey() else return
  print("")
  cabling = Cabling(survey.anchor, survey.entries)
  best = search.best_repairs(cabling) catch search.GaveUp(_) {
    return print("Gave up looking for a repair.")
  }

  if best.is_empty() {
    return print("No repair of {search.max_steps} steps or fewer.")
  }

  for index, steps in best.first_items(max_listed) {
    repair = Repair(copy cabling, steps)
    if steps.is_empty() and repair.new_cables.is_empty() {
      return print("The connected panels need no repair.")
    }

    print("Repair {index + 1} of {best.size}:")
    print_repair(wall, repair, print)
  }
}

data Instruction { keyword: Text, ends: List<End> }

fn print_repair(wall: Wall, repair: Repair, print: fn(Str)) {
  steps = repair.steps.map(step => match step {
    :unplug(end) => Instruction { keyword: "unplug", ends: [end] }
    :replug(first, second) => Instruction { keyword: "replug", ends: [first, second] }
  })

  cables =
    repair.new_cables.map(((near, far)) => Instruction { keyword: "cable", ends: [near, far] })

  // A repair can turn the arrow's panel against the anchor, so each layout is turned on its own.
  layout = Layout(repair.poses, tracing.bounds_of(repair.poses), wall.arrow)
  for instruction in steps + cables {
    ends = instruction.ends.map(end => end_text(wall, end)).join(" ")
    var panels = instruction.ends.map(end => end.panel)
    panels.dedup()
    comment = panels.map(panel => pose_text(wall, panel, repair.poses[panel], layout)).join(", ")
    print("  {instruction.keyword} {ends}  # {comment}")
  }

  drawing.print_layout(wall, layout, line => print("  # {line}"))
}
