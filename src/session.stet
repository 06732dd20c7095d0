// Carries out a wall file.
import ./advice
import ./network { Conditions }
import ./pixels { Resolution }
import ./report
import ./script { BadLine, Line }
import ./wall { Action, Wall }

pub data Settings {
  conditions: Conditions,
  resolution: Resolution,
  max_ticks: Int,
  wants_advice: Bool = false,
}

pub type Verdict = sound | faulty | unsettled

// Returns the verdict on the wall as the file leaves it.
pub fn run(text: Str, settings: Settings, print: fn(Str)) -> Verdict {
  claim if succeeds { last show returned verdict and verdict == result }

  lines = script.parse(text)
  rehearse(lines, settings.conditions)

  var wall = Wall(settings.conditions)
  for index, line in lines {
    match line.step {
      :act(action) => act(edit wall, action, line.number)
      :loss(percent) => wall.set_loss(percent)
      :wait(ticks) => for _ in 0..ticks { wall.tick() }
      // The wall is always shown at the end, so a last `show` adds nothing.
      :show => if index < lines.size - 1 {
        _ = show(edit wall, settings, print)
        print("")
      }
    }
  }

  max_ticks = if only_arrows_follow_a_show(lines) { 0 } else { settings.max_ticks }
  show(edit wall, Settings { ..settings, max_ticks }, print)
}

// Such a wall has had its wait already, and an `arrow` line mustn't earn it a second one.
fn only_arrows_follow_a_show(lines: [Line]) -> Bool {
  index = lines.find_last_where(line => line.step is not :act(:arrow(_, _))) else return false
  lines[index].step == :show and index < lines.size - 1
}

// Tries the actions with no time passing, so that a mistake is refused before anything is printed.
fn rehearse(lines: [Line], conditions: Conditions) {
  var wall = Wall(conditions)
  for line in lines {
    if line.step is :act(action) { act(edit wall, action, line.number) }
  }
}

fn act(edit wall: Wall, action: Action, line_number: Int) {
  wall.apply(action) catch refusal { fail BadLine { number: line_number, reason: refusal.text() } }
}

fn show(edit wall: Wall, settings: Settings, print: fn(Str)) -> Verdict {
  claim (result == :unsettled) == not wall.network.is_settled()
  claim (result == :sound) == (wall.network.is_settled() and report.is_sound(wall))
  claim if result == :unsettled or not settings.wants_advice { advice.print_advice never called }

  if not wall.settle(settings.max_ticks) {
    print("The wall hasn't settled by tick {wall.network.now}. Lower the loss or raise --ticks.")
    return :unsettled
  }

  is_sound = report.print_report(wall, settings.resolution, print)
  if settings.wants_advice { advice.print_advice(wall, print) }
  if is_sound { :sound } else { :faulty }
}
