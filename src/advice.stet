// Tells the crew which plugs to move, in lines that can be added to the wall file.
import ./cabling { Cabling, Step }
import ./drawing
import ./layout { Layout }
import ./messages { Serial }
import ./repair { Repair }
import ./search
import ./tracing
import ./wall { Wall }
import ./wording { end_text, pose_text }

const max_listed = 20

// Follows the report on a settled wall. Apart from the anchor's findings, it uses only the names,
// and the crew's arrow to turn the comments and layouts.
pub fn print_advice(wall: Wall, print: fn(Str)) {
  survey = wall.network.finished_survey() else return
  print("")
  cabling = Cabling(survey.anchor, survey.entries)
  best = search.best_repairs(cabling) catch search.GaveUp(_) {
    return print("Gave up looking for a repair.")
  }

  match best {
    [] => print("No repair of {search.max_steps} steps or fewer.")
    [[]] => print_advice_on_sound_cabling(wall, cabling, print)
    else => for index, steps in best.first_items(max_listed) {
      print_repair(wall, Repair(copy cabling, steps), index + 1, best.size, print)
    }
  }
}

// It needs no step, but two panels may still touch without a cable.
fn print_advice_on_sound_cabling(wall: Wall, take cabling: Cabling, print: fn(Str)) {
  repair = Repair(cabling, [])
  if repair.new_cables.is_empty() {
    print("The connected panels need no repair.")
  } else {
    print_repair(wall, repair, number: 1, count: 1, print)
  }
}

fn print_repair(wall: Wall, repair: Repair, number: Int, count: Int, print: fn(Str)) {
  // A repair can turn the arrow's panel against the anchor, so each layout is turned on its own.
  layout = Layout(repair.poses, tracing.bounds_of(repair.poses), wall.arrow)
  print("Repair {number} of {count}:")
  for step in repair.steps {
    print("  {step_text(wall, step)}  # {panel_text(wall, step.first_end().panel, layout)}")
  }

  for (near, far) in repair.new_cables {
    comment = "{panel_text(wall, near.panel, layout)}, {panel_text(wall, far.panel, layout)}"
    print("  cable {end_text(wall, near)} {end_text(wall, far)}  # {comment}")
  }

  drawing.print_layout(wall, layout, line => print("  # {line}"))
}

fn step_text(wall: Wall, step: Step) -> Text {
  match step {
    :unplug(end) => "unplug {end_text(wall, end)}"
    :replug(first, second) => "replug {end_text(wall, first)} {end_text(wall, second)}"
  }
}

fn panel_text(wall: Wall, panel: Serial, layout: Layout) -> Text {
  pose_text(wall, panel, layout.poses[panel], layout)
}
