import random
import ./crew { Crew }
import ./geometry { Connector }
import ./messages { End }
import ./rigs { grid_rig, pick, random_rig, random_tops, surveyed_cabling, tangled_rig, upright }
import ./wall { Socket }

// Returns every step that the connected panels allow, in the order that a repair lists them.
fn Crew.all_steps(self) -> List<Step> {
  ends = @connected()
    .sorted()
    .flat_map(panel => { Connector.all.map(connector => End { panel, connector }) })

  var pulls = List<Step>(), replugs = List<Step>()
  for index, first in ends {
    for second in ends[index + 1..] {
      if @cables.get(first) == second { pulls.push(:unplug(first)) }
      if first.panel == second.panel { replugs.push(:replug(first, second)) }
    }
  }

  pulls + replugs
}

// Carries out every choice of `count` of the steps, and returns those that leave `panels` sound.
fn Crew.repairs_among(self, steps: [Step], count: Int, panels: Int) -> List<List<Step>> {
  if count == 0 {
    return if @flat_cells()?.size == panels { [[]] } else { [] }
  }

  var repairs = List<List<Step>>()
  for index, step in steps {
    var crew = copy self
    if crew.apply(crew.action_for(step)) is none { continue }
    later = steps[index + 1..].filter(next => {
      not (step is :replug(a, _) and next is :replug(b, _) and a.panel == b.panel)
    })

    for rest in crew.repairs_among(later, count - 1, panels) { repairs.push([step] + rest) }
  }

  repairs
}

fn pulls_in(repair: [Step]) -> Int { repair.count(step => step is :unplug(_)) }

// Returns the width times the height of the wall that a repair leaves.
fn Crew.area_after(self, repair: [Step]) -> Int {
  var crew = copy self
  for step in repair { _ = crew.apply(crew.action_for(step)) }
  cells = crew.flat_cells() else panic("a repair leaves no fault")
  Set.of(cells.map((_, cell) => cell.x)).size * Set.of(cells.map((_, cell) => cell.y)).size
}

fn Crew.best_by_trying_all(self) -> List<List<Step>> {
  for count in 0..=4 {
    repairs = @repairs_among(@all_steps(), count, @connected().size)
    fewest = repairs.map(repair => pulls_in(repair)).min() else continue
    return repairs
      .filter(repair => pulls_in(repair) == fewest)
      .sorted_by(repair => @area_after(repair))
  }

  []
}

test "the search finds what trying everything does, on walls with a few mistakes" (seed: Int) {
  var rng = random.new(seed)
  count = 6 + rng.below(7)
  var rig = tangled_rig(edit rng, count, 2)
  expect best_repairs(surveyed_cabling(edit rig.wall)) == rig.crew.best_by_trying_all()
}

// Trying every four steps is slow, so this has a fixed number of walls.
test "the search finds what trying everything does, on five panels in a tangle" {
  set_time_limit(120s)
  var rng = random.new(1), lengths = Set<Int?>()
  for _ in 0..60 {
    var rig = grid_rig(2, random_tops(edit rng, 5))
    var sockets = rig.crew.names.flat_map(panel => {
      Connector.all.map(connector => Socket { panel, connector })
    })

    rng.shuffle(edit sockets)
    for pair in 0..rng.below(11) { rig.apply(:cable(sockets[2 * pair], sockets[2 * pair + 1])) }

    repairs = best_repairs(surveyed_cabling(edit rig.wall))
    expect repairs == rig.crew.best_by_trying_all()
    lengths.add(repairs.first()?.size)
  }

  expect lengths == Set.of([0, 1, 2, 3, 4, none])
}

// A chain has many ways to bend, so this is where the order decides what's listed.
test "the most compact repairs of a chained wall come first, however it's bent" (seed: Int) {
  var rng = random.new(seed)
  var rig = grid_rig(6, random_tops(edit rng, 12))
  for place in 0..5 {
    connector = rig.crew.poses[place].connector_toward(:down)
    rig.apply(:unplug(Socket { panel: "P{place}", connector }))
  }

  rig.apply(:anchor(pick(edit rng, rig.crew.names)))
  for _ in 0..3 { rig.apply(rigs.random_replug(edit rng)) }
  expect best_repairs(surveyed_cabling(edit rig.wall)) == rig.crew.best_by_trying_all()
}

test "undoing one replug is among the best repairs, whenever it made a fault" (seed: Int) {
  var rng = random.new(seed)
  count = 7 + rng.below(6)
  var rig = random_rig(edit rng, count)
  rig.wall.set_loss(0)
  steps = rig.crew.all_steps().filter(step => step is :replug(_, _))
  for _ in 0..5 {
    step = pick(edit rng, steps)
    rig.apply(rig.crew.action_for(step))
    repairs = best_repairs(surveyed_cabling(edit rig.wall))
    expect if rig.crew.flat_cells() is none { repairs.has([step]) } else { repairs == [[]] }
    rig.apply(rig.crew.action_for(step))
  }
}

// Any shuffle of a panel's plugs looks like a turn and at most one replug.
test "a panel that was replugged twice is repaired with one replug" {
  var rig = grid_rig(3, upright(6))

  // These move three plugs around in a circle.
  bottom = Socket { panel: "P1", connector: :bottom }
  rig.apply(:replug(bottom, Socket { ..bottom, connector: :left }))
  rig.apply(:replug(bottom, Socket { ..bottom, connector: each(Connector.top, :right) }))
  repairs = best_repairs(surveyed_cabling(edit rig.wall))
  expect repairs == rig.crew.best_by_trying_all() and repairs[0] is [:replug(_, _)]
}

test "a search that runs out of effort gives nothing, even if it had found some" {
  var rig = grid_rig(3, upright(9))
  middle = Socket { panel: "P4", connector: :left }
  rig.apply(:replug(middle, Socket { ..middle, connector: :right }))
  cabling = surveyed_cabling(edit rig.wall)

  var counts = List<Int?>()
  for effort in 0..1000 {
    counts.push(best_repairs(cabling, effort).size catch _ { none })
  }

  counts.dedup()
  expect counts == [none, 2]
}
