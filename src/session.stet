// Carries out a wall file.
import ./advice
import ./network { Conditions }
import ./pixels { Resolution }
import ./report
import ./script { BadLine, Line }
import ./wall { Action, Wall }

pub data Settings {
  conditions: Conditions,
  resolution: Resolution,
  max_ticks: Int,
  wants_advice: Bool = false,
}

pub type Verdict = sound | faulty | unsettled

// Returns the verdict on the wall as the file leaves it.
pub fn run(text: Str, settings: Settings, print: fn(Str)) -> Verdict {
  claim if succeeds { last show returned verdict and verdict == result }

  lines = script.parse(text)
  rehearse(lines, settings.conditions)

  (earlier_lines, max_ticks) = plan_last_report(lines, settings.max_ticks)
  var wall = Wall(settings.conditions)
  for line in earlier_lines {
    match line.event {
      :act(action) => act(edit wall, action, line.number)
      :loss(percent) => wall.set_loss(percent)
      :wait(ticks) => for _ in 0..ticks { wall.tick() }
      :show => {
        _ = show(edit wall, settings, print)
        print("")
      }
    }
  }

  show(edit wall, Settings { ..settings, max_ticks }, print)
}

// Every file ends with a report, and a `show` on its last line is that report. Returns the lines
// that come before it, and how long it waits for the wall to settle.
fn plan_last_report(lines: [Line], max_ticks: Int) -> ([Line], Int) {
  if lines.last()?.event == :show { return (lines[..lines.size - 1], max_ticks) }

  // After a `show` the wall has had its wait, and `arrow` lines mustn't earn it a second one.
  has_waited = lines.last_where(line => line.event is not :act(:arrow(_, _)))?.event == :show
  (lines, if has_waited { 0 } else { max_ticks })
}

// Tries the actions with no time passing, so that a mistake is refused before anything is printed.
fn rehearse(lines: [Line], conditions: Conditions) {
  var wall = Wall(conditions)
  for line in lines {
    if line.event is :act(action) { act(edit wall, action, line.number) }
  }
}

fn act(edit wall: Wall, action: Action, line_number: Int) {
  wall.apply(action) catch refusal { fail BadLine { number: line_number, reason: refusal.text() } }
}

fn show(edit wall: Wall, settings: Settings, print: fn(Str)) -> Verdict {
  claim (result == :unsettled) == not wall.network.is_settled()
  claim (result == :sound) == (wall.network.is_settled() and report.is_sound(wall))
  claim if result == :unsettled or not settings.wants_advice { advice.print_advice never called }

  if not wall.settle(settings.max_ticks) {
    print("The wall hasn't settled by tick {wall.network.now}. Lower the loss or raise --ticks.")
    return :unsettled
  }

  is_sound = report.print_report(wall, settings.resolution, print)
  if settings.wants_advice { advice.print_advice(wall, print) }
  if is_sound { :sound } else { :faulty }
}
