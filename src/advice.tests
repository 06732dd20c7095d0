import random
import ./crew { Crew, turned }
import ./rigs {
  Rig, enough_ticks, perfect, pick, pose, random_arrow, random_change, random_replug, tangled_rig,
}
import ./geometry { Heading }
import ./report
import ./script

fn settled_advice(edit wall: Wall) -> List<Text> {
  expect wall.settle(enough_ticks)
  var lines = List<Text>()
  print_advice(wall, line => lines.push(line))
  lines
}

// Returns the lines under each repair's title.
fn listed_repairs(advice: [Text]) -> List<List<Text>> {
  var repairs = List<List<Text>>()
  for line in advice {
    if line.starts_with("Repair ") { repairs.push([]) }
    if line.starts_with("  ") { repairs[repairs.size - 1].push(line) }
  }

  repairs
}

// Returns the layout that ends a repair's lines, without what makes it a comment.
fn listed_layout(lines: [Text]) -> List<Text> {
  count = lines.count(line => line.starts_with("  # "))
  lines.last_items(count).map(line => line.trim_prefix("  # "))
}

// The layout is a report's second paragraph.
fn reported_layout(wall: Wall) -> List<Text> {
  var text = ""
  _ = report.print_report(wall, 1, line => text.add("{line}\n"))
  text.split_text("\n\n")[1].lines().map(line => "{line}")
}

// The check that README.md asks of the crew: whether the connected panels hang as a layout shows
// them, turned some way.
fn Crew.hangs_as(self, layout: [Text]) -> Bool {
  var drawn = Set<Text>()
  for y, row in layout[1..] {
    for x, label in row.words().list()[1..] {
      if label != "." { drawn.add("{label} at ({x},{y})") }
    }
  }

  [0, 1, 2, 3].any(quarters => {
    real = @from_corner(panel => turned(@poses[panel], quarters))
    Set.of(real.poses.keys().map(panel => real.whereabouts(panel))) == drawn
  })
}

fn Rig.paste(edit self, lines: [Text]) {
  for line in script.parse(lines.join("\n")) {
    :act(action) = line.event else panic("a repair has only actions")
    expect @allows(action)
    @apply(action)
  }
}

fn expect_to_mend(take rig: Rig, lines: [Text]) {
  connected = rig.crew.connected()
  rig.paste(lines)

  cells = rig.crew.flat_cells() else panic("a contradiction or an overlap is left")
  expect Set.of(cells.keys()) == Set.of(connected)

  // Each two panels that touch now have a cable.
  places = Set.of(cells.values())
  seams = cells.values().sum(cell => Heading.all.count(heading => places.has(cell.step(heading))))
  expect rig.crew.cables.count((end, _) => cells.has(end.panel)) == seams

  expect settled_advice(edit rig.wall) == ["", "The connected panels need no repair."]
  layout = listed_layout(lines)
  expect layout == reported_layout(rig.wall)

  believed = rig.as_believed()
  shown = Map.of(connected, panel => (believed.names[panel], believed.whereabouts(panel)))
  for line in lines[..lines.size - layout.size] {
    (instruction, some(comment)) = line.cut_text("  # ") else panic("each line has a comment")
    var names = instruction.words().list()[1..].map(socket => socket.cut('.').0)
    names.dedup()  // A replug names its one panel twice.
    expect comment == names.map(name => shown[name]).join(", ")
  }
}

test "each listed repair is accepted, mends the wall and is drawn as it says" (seed: Int) {
  var rng = random.new(seed)
  (count, mistakes) = (8 + rng.below(5), rng.below(8))
  var rig = tangled_rig(edit rng, count, mistakes)
  rig.apply(random_change(edit rng))
  if each(false, true) { rig.apply(random_arrow(edit rng)) }
  advice = settled_advice(edit rig.wall)
  rig.wall.set_loss(0)
  for lines in listed_repairs(advice) { expect_to_mend(copy rig, lines) }
}

test "a repair leaves the cabling correct exactly when its layout matches the wall" (seed: Int) {
  var rng = random.new(seed)
  (count, mistakes) = (8 + rng.below(5), 1 + rng.below(5))
  var rig = tangled_rig(edit rng, count, mistakes)
  if each(false, true) { rig.apply(random_arrow(edit rng)) }
  connected = rig.crew.connected()
  for lines in listed_repairs(settled_advice(edit rig.wall)) {
    var repaired = copy rig
    repaired.paste(lines)
    cables = repaired.crew.cables.filter((near, _) => connected.has(near.panel))
    is_correct = cables.all((near, far) => repaired.crew.meet(near, far))

    layout = listed_layout(lines)
    expect not layout.is_empty() and rig.crew.hangs_as(layout) == is_correct
  }
}

test "advice depends on the cables alone, and not on the network or where panels hang" (seed: Int) {
  var rng = random.new(seed)
  var rig = tangled_rig(edit rng, 12, 3)
  for _ in 0..3 {
    for _ in 0..rng.below(40) { rig.wall.tick() }
    rig.apply(random_replug(edit rng))
  }

  crew = rig.crew
  var scattered = Wall(perfect)
  for panel, name in crew.names {
    scattered.apply(:hang(name, pose(2 * panel, 0, pick(edit rng, Heading.all))))
    if crew.anchor == panel { scattered.apply(:anchor(name)) }
  }

  for near, far in crew.cables {
    scattered.apply(:cable(crew.socket_of(near), crew.socket_of(far)))
  }

  expected = settled_advice(edit scattered)
  expect settled_advice(edit rig.wall) == expected

  arrow = random_arrow(edit rng)
  rig.apply(arrow)
  scattered.apply(arrow)
  with_arrow = settled_advice(edit scattered)
  expect settled_advice(edit rig.wall) == with_arrow
  expect without_comments(with_arrow) == without_comments(expected)
}

fn without_comments(advice: [Text]) -> List<Text> {
  advice.filter(line => not line.starts_with("  # ")).map(line => "{line.cut('#').0}")
}
