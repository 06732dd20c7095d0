import random
import ./messages { Findings, Survey }
import ./rigs {
  Rig, enough_ticks, grid_rig, perfect, pose, random_cable, random_change, random_rig,
}

test "panels map a wall of any shape, however they're turned" (seed: Int) {
  var rng = random.new(seed)
  count = 1 + rng.below(12)
  var rig = random_rig(edit rng, count)
  expect rig.wall.settle(enough_ticks)
  rig.expect_true_map()
}

test "a wall doesn't settle until messages get through" {
  var rng = random.new(1)
  var rig = random_rig(edit rng, 12)
  rig.wall.set_loss(100)
  expect not rig.wall.settle(1000)

  rig.wall.set_loss(95)
  expect rig.wall.settle(enough_ticks)
  rig.expect_true_map()
}

test "an action that can't be done is refused" {
  var wall = Wall(perfect)
  wall.apply(:hang("A", pose(0, 0, :up)))
  socket = Socket { panel: "A", connector: :top }
  expect wall.apply(:hang("A", pose(1, 0, :up))) fails :already_hanging("A")
  expect wall.apply(:hang("B", pose(0, 0, :up))) fails :place_taken("A")
  expect wall.apply(:swap("A", "B")) fails :not_hanging("B")
  expect wall.apply(:swap("A", "A")) fails :same_panel
  expect wall.apply(:cable(socket, socket)) fails :same_connector
  expect wall.apply(:unplug(socket)) fails :no_cable(_)

  wall.apply(:remove("A"))
  expect wall.apply(:reboot("A")) fails :not_hanging("A")
  expect wall.apply(:arrow("A", :up)) fails :not_hanging("A")
}

test "each action leaves the poses, cables, anchor and pictures that the model says" (seed: Int) {
  var rng = random.new(seed)
  var rig = random_rig(edit rng, 10)
  rig.wall.set_loss(0)
  for _ in 0..20 {
    // Only a panel that shows a picture can be seen to lose it.
    expect rig.wall.settle(enough_ticks)
    rig.apply(if rng.chance(0.2) { random_cable(edit rng) } else { random_change(edit rng) })
  }
}

test "the latest arrow lasts until its panel is removed or turned" (seed: Int) {
  var rng = random.new(seed)
  var rig = random_rig(edit rng, 12)
  for _ in 0..60 {
    rig.apply(match rng.below(8) {
      0 => rigs.random_arrow(edit rng)
      1 => random_cable(edit rng)
      2 => rigs.random_replug(edit rng)
      else => random_change(edit rng)
    })
  }
}

test "a replug moves just its own plugs, however tangled the wall is" (seed: Int) {
  var rng = random.new(seed)
  var rig = random_rig(edit rng, 11)
  for _ in 0..rng.below(30) { rig.apply(random_cable(edit rng)) }
  expect rig.wall.settle(enough_ticks)
  for _ in 0..20 { rig.apply(rigs.random_replug(edit rng)) }
  expect rig.wall.settle(enough_ticks)
}

test "a panel that's turned points where it was asked to, and it alone goes dark" {
  var wall = Wall(perfect)
  wall.apply(:hang("A", pose(0, 0, :up)))
  wall.apply(:hang("B", pose(1, 0, each(Heading.all))))
  expect wall.settle(enough_ticks)

  top = each(Heading.all)
  wall.apply(:turn("B", top))
  expect wall.network.panels.map(panel => panel.view is none) == [false, true]
  expect wall.settle(enough_ticks)
  expect wall.network.panels[1].view?.fix.pose == pose(1, 0, top)
}

test "a panel that's hung takes its neighbor's connector from a cable that led elsewhere" {
  var rig = Rig { wall: Wall(perfect) }
  rig.apply(:hang("A", pose(0, 0, :up)))
  rig.apply(:hang("far", pose(3, 0, :up)))
  rig.apply(
    :cable(Socket { panel: "A", connector: :right }, Socket { panel: "far", connector: :left })
  )
  rig.apply(:hang("near", pose(1, 0, :up)))
  expect rig.wall.network.cables.map((end, _) => end.panel).sorted() == [0, 2]
}

// Lets time pass, and keeps the findings of each survey that finishes. After every tick, each panel
// that shows anything must have the very pose and outline that one of those found.
fn watch(edit wall: Wall, edit finished: Map<Survey, Frozen<Findings>>, ticks: Int) {
  for _ in 0..ticks {
    wall.tick()
    panels = wall.network.panels
    if wall.network.anchor is some(anchor) and panels[anchor].findings() is some(findings) {
      expect finished.get_or_insert(panels[anchor].survey, findings) == findings
    }

    for serial, panel in panels {
      view = panel.view else continue
      findings = finished[view.outline.survey]
      expect findings.bounds == view.outline.bounds and findings.bounds.has(view.fix.pose.cell)
      expect findings.entry_list().filter(entry => entry.panel == serial).map(entry => entry.pose)
        == [view.fix.pose]
    }
  }
}

fn expect_to_settle_for_good(edit wall: Wall, edit finished: Map<Survey, Frozen<Findings>>) {
  while not wall.network.is_settled() {
    expect wall.network.now < enough_ticks
    watch(edit wall, edit finished, 1)
  }

  views = wall.network.panels.map(panel => panel.view)
  watch(edit wall, edit finished, 20)  // longer than any message takes
  expect wall.network.is_settled() and wall.network.panels.map(panel => panel.view) == views
}

test "a wall maps itself again after changes at any moment" (seed: Int) {
  var rng = random.new(seed), finished = Map<Survey, Frozen<Findings>>()
  var rig = random_rig(edit rng, 11)
  for _ in 0..12 {
    watch(edit rig.wall, edit finished, rng.below(1 << rng.below(9)))
    rig.apply(random_change(edit rng))
  }

  expect_to_settle_for_good(edit rig.wall, edit finished)
  rig.expect_true_map()
}

test "a miscabled wall settles too, and never mixes surveys" (seed: Int) {
  var rng = random.new(seed), finished = Map<Survey, Frozen<Findings>>()
  var rig = random_rig(edit rng, 11)
  for _ in 0..12 {
    watch(edit rig.wall, edit finished, rng.below(1 << rng.below(9)))
    action = if rng.chance(0.5) { random_cable(edit rng) } else { random_change(edit rng) }
    rig.apply(action)
  }

  expect_to_settle_for_good(edit rig.wall, edit finished)
}

test "a small wall recovers from each change to each panel, at each tick of a survey" {
  var rig = grid_rig(2, Heading.all, Conditions { ..perfect, max_delay: 2 })
  var finished = Map<Survey, Frozen<Findings>>()
  rig.apply(:hang("tail", pose(2, 1, :down)))
  watch(edit rig.wall, edit finished, each(0..24))

  name = "P{each(0..4)}"
  actions: List<Action> = [
    :reboot(name),
    :swap(name, "tail"),
    :turn(name, :left),
    :anchor(name),
    :remove(name),
  ]
  rig.apply(actions[each(0..5)])
  expect_to_settle_for_good(edit rig.wall, edit finished)
  rig.expect_true_map()
}
