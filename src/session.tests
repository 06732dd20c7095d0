import random
import ./geometry { Heading }
import ./rigs { Rig, enough_ticks, grid_rig, random_cable, random_change, random_replug, upright }
import ./wall { Socket }

fn socket_text(socket: Socket) -> Text { "{socket.panel}.{socket.connector.name}" }

fn action_text(action: Action) -> Text {
  match action {
    :hang(name, pose) => "hang {name}{pose.top.arrow} {pose.cell.x} {pose.cell.y}"
    :remove(name) => "remove {name}"
    :swap(first, second) => "swap {first} {second}"
    :turn(name, top) => "turn {name}{top.arrow}"
    :reboot(name) => "reboot {name}"
    :anchor(name) => "anchor {name}"
    :arrow(name, top) => "arrow {name}{top.arrow}"
    :cable(first, second) => "cable {socket_text(first)} {socket_text(second)}"
    :unplug(socket) => "unplug {socket_text(socket)}"
    :replug(first, second) => "replug {socket_text(first)} {socket_text(second)}"
  }
}

// Returns an action that the model allows.
fn possible_action(edit rng: random.Rng, rig: Rig) -> Action {
  loop {
    action = match rng.below(10) {
      0 => random_cable(edit rng)
      1 => random_replug(edit rng)
      2 => rigs.random_arrow(edit rng)
      else => random_change(edit rng)
    }

    if rig.allows(action) { return action }
  }
}

fn add_report(edit wall: Wall, edit lines: List<Text>) -> Verdict {
  expect wall.settle(enough_ticks)
  if report.print_report(wall, 1, line => lines.push(line)) { :sound } else { :faulty }
}

test "a file has the same effect as carrying out its lines by hand" (seed: Int) {
  conditions = Conditions { seed, loss: 20, max_delay: 3 }
  var rng = random.new(seed), rig = grid_rig(3, upright(9), conditions)
  var file = "row P0^ P1^ P2^\nrow P3^ P4^ P5^\nrow P6^ P7^ P8^\n", expected = List<Text>()
  for _ in 0..12 {
    if rng.chance(0.3) {
      file.add("show\n")
      _ = add_report(edit rig.wall, edit expected)
      expected.push("")
    }

    action = possible_action(edit rng, rig)
    (loss, ticks) = (rng.below(60), rng.below(20))
    file.add("{action_text(action)}\nloss {loss}\nwait {ticks}\n")
    rig.apply(action)
    rig.wall.set_loss(loss)
    for _ in 0..ticks { rig.wall.tick() }
  }

  verdict = add_report(edit rig.wall, edit expected)
  var printed = List<Text>()
  settings = Settings { conditions, resolution: 1, max_ticks: enough_ticks }
  expect run(file, settings, line => printed.push(line)) == verdict
  expect printed == expected
}

// Leaves out the drawings, and the shape, places and arrows in the other lines.
fn without_places(line: Str) -> Text? {
  if line.starts_with("Survey ") { return line.cut(',').0 }
  if line.starts_with("Contradiction: ") { return line.cut_text(" puts ").0 }
  if line.starts_with("Overlap ") { return line.cut(':').1 }
  first = try line.words().first()
  if first.bytes[0].is_letter() { line.cut('#').0 } else { none }
}

// Returns the verdict, and what the reports say apart from which way is up.
fn findings_of(file: Str, settings: Settings) -> (Verdict, List<Text>) {
  var printed = List<Text>()
  verdict = run(file, settings, line => printed.push(line))
  (verdict, printed.filter_map(line => without_places(line)))
}

test "arrow lines change no tick, message, survey, fault, repair or verdict" (seed: Int) {
  conditions = Conditions { seed, loss: 20, max_delay: 3 }
  var rng = random.new(seed), rig = Rig { wall: Wall(conditions) }
  var plain = "", with_arrows = ""
  for index in 0..15 {
    action: Action = if index < 9 {
      rigs.hang_in_grid(index, 3, rigs.pick(edit rng, Heading.all))
    } else {
      possible_action(edit rng, rig)
    }

    if action is not :arrow(_, _) { plain.add("{action_text(action)}\n") }
    with_arrows.add("{action_text(action)}\n")
    rig.apply(action)

    pause = if index == 14 or rng.chance(0.2) { "show" } else { "wait {rng.below(5)}" }
    plain.add("{pause}\n")
    with_arrows.add("{random_arrow_line(edit rng, rig)}\n{pause}\n")
  }

  // This is often too few ticks for the wall to settle.
  settings = Settings { conditions, resolution: 1, max_ticks: rng.below(80), wants_advice: true }
  (verdict, told) = findings_of(plain, settings)
  expect findings_of(with_arrows, settings) == (verdict, told)

  // After the last show, an arrow only repeats that report.
  (last_verdict, retold) = findings_of(with_arrows + random_arrow_line(edit rng, rig), settings)
  expect last_verdict == verdict and retold.size > told.size
  expect retold == told + told.last_items(retold.size - told.size)
}

fn random_arrow_line(edit rng: random.Rng, rig: Rig) -> Text {
  panel = rigs.pick(edit rng, rig.crew.poses.keys())
  action_text(:arrow(rig.crew.names[panel], rigs.pick(edit rng, Heading.all)))
}
