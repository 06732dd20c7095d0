// Walls for tests to use. A rig keeps a wall beside the plain model in crew.tests, which says what
// its panels should discover.
import random
import ./cabling { Cabling }
import ./crew { Crew, bounds_of, turned }
import ./geometry { Cell, Connector, Heading, Pose }
import ./messages { Entry, Serial }
import ./network { Conditions, FinishedSurvey }
import ./pixels { Pixel }
import ./wall { Action, Socket, Wall }

pub const enough_ticks = 20_000
pub const perfect = Conditions { seed: 1, loss: 0, max_delay: 1 }

pub fn pick<T: Copy>(edit rng: random.Rng, items: [T]) -> T { items[rng.below(items.size)] }

pub fn pose(x: Int, y: Int, top: Heading) -> Pose { Pose { cell: Cell { x, y }, top } }

// A wall and its model, which are given the same actions.
pub data Rig { wall: Wall, crew: Crew = Crew {} }

// A grid's places count along each row in turn, and each panel is named for its place, as in P0.
pub fn hang_in_grid(place: Size, columns: Size, top: Heading) -> Action {
  :hang("P{place}", pose(place % columns, place / columns, top))
}

// Fills a grid in order, with a panel for each of the `tops`.
pub fn grid_rig(columns: Size, tops: [Heading], conditions: Conditions = perfect) -> Rig {
  var rig = Rig { wall: Wall(conditions) }
  for place, top in tops { rig.apply(hang_in_grid(place, columns, top)) }
  rig
}

pub fn upright(count: Size) -> List<Heading> { List.filled(count, Heading.up) }

pub fn random_tops(edit rng: random.Rng, count: Size) -> List<Heading> {
  List.filled_by(count, _ => pick(edit rng, Heading.all))
}

// Hangs a row of upright panels that don't touch, and so have no cables.
pub fn spaced_rig(count: Size) -> Rig {
  var rig = Rig { wall: Wall(perfect) }
  for index in 0..count { rig.apply(:hang("P{index}", pose(2 * index, 0, :up))) }
  rig
}

// Hangs `count` panels on a grid of 4 by 3, in any order and any way up, on a poor network.
pub fn random_rig(edit rng: random.Rng, count: Size) -> Rig {
  conditions = Conditions {
    seed: rng.below(1 << 32),
    loss: rng.below(70),
    max_delay: 1 + rng.below(12),
  }

  var rig = Rig { wall: Wall(conditions) }
  var places = List.filled_by(12, place => place)
  rng.shuffle(edit places)
  for place in places[..count] {
    rig.apply(hang_in_grid(place, 4, pick(edit rng, Heading.all)))
  }

  rig
}

fn random_socket(edit rng: random.Rng) -> Socket {
  Socket { panel: "P{rng.below(12)}", connector: pick(edit rng, Connector.all) }
}

pub fn random_cable(edit rng: random.Rng) -> Action {
  :cable(random_socket(edit rng), random_socket(edit rng))
}

pub fn random_replug(edit rng: random.Rng) -> Action {
  socket = random_socket(edit rng)
  :replug(socket, Socket { ..socket, connector: pick(edit rng, Connector.all) })
}

// The arrow is usually untrue.
pub fn random_arrow(edit rng: random.Rng) -> Action {
  :arrow("P{rng.below(12)}", pick(edit rng, Heading.all))
}

// Returns a random wall with any anchor, and up to `max_mistakes` in its cabling.
pub fn tangled_rig(edit rng: random.Rng, count: Size, max_mistakes: Size) -> Rig {
  var rig = random_rig(edit rng, count)
  rig.apply(:anchor(pick(edit rng, rig.crew.names)))
  for _ in 0..max_mistakes {
    rig.apply(match rng.below(4) {
      0 => random_cable(edit rng)
      1 => :unplug(random_socket(edit rng))
      else => random_replug(edit rng)
    })
  }

  rig
}

// Returns any change that can't miscable a wall. P12 and P13 are spares.
pub fn random_change(edit rng: random.Rng) -> Action {
  name = "P{rng.below(14)}"
  top = pick(edit rng, Heading.all)
  match rng.below(7) {
    0 => :hang(name, pose(rng.below(4), rng.below(3), top))
    1 => :remove(name)
    2 => :swap(name, "P{rng.below(14)}")
    3 => :turn(name, top)
    4 => :reboot(name)
    5 => :anchor(name)
    else => :unplug(random_socket(edit rng))
  }
}

pub fn Rig.allows(self, action: Action) -> Bool {
  var trial = copy @crew
  trial.apply(action) is not none
}

// A random action often names a panel or a cable that isn't there, and both must then refuse it.
pub fn Rig.apply(edit self, action: Action) {
  var views = @wall.network.panels.map(panel => panel.view)
  if @crew.apply(action) is some(unpowered) {
    @wall.apply(action)
    views.grow_to(@crew.names.size, none)
    for panel in unpowered { views[panel] = none }
  } else {
    expect @wall.apply(action) fails _
  }

  network = @wall.network
  expect @wall.poses == @crew.poses
  expect network.cables == @crew.cables
  expect network.anchor == @crew.anchor
  expect @wall.arrow.map(arrow => (arrow.panel, arrow.top)) == @crew.arrow
  expect network.panels.map(panel => panel.view) == views
}

pub fn settled_survey(edit wall: Wall) -> FinishedSurvey {
  expect wall.settle(enough_ticks)
  wall.network.finished_survey() else panic("the test's wall has an anchor")
}

pub fn settled_entries(edit wall: Wall) -> List<Frozen<Entry>> { settled_survey(edit wall).entries }

pub fn surveyed_cabling(edit wall: Wall) -> Cabling {
  survey = settled_survey(edit wall)
  Cabling(survey.anchor, survey.entries)
}

fn Rig.shown_pose(self, panel: Serial) -> Pose {
  @wall.network.panels[panel].view?.fix.pose else panic("a connected panel is lit")
}

// Returns the quarter turns that give the arrow's panel its arrow, if it's connected.
pub fn Rig.arrow_quarters(self) -> Size {
  (panel, top) = @crew.arrow else return 0
  if not @crew.connected().has(panel) { return 0 }
  (4 + Int(top) - Int(@shown_pose(panel).top)) % 4
}

// Returns just the connected panels, where they think that they are, turned to suit the arrow.
pub fn Rig.as_believed(self) -> Crew {
  quarters = @arrow_quarters()
  @crew.from_corner(panel => turned(@shown_pose(panel), quarters))
}

// Checks every panel and pixel of a correctly cabled wall that has settled.
pub fn Rig.expect_true_map(self) {
  Rig { wall, crew } = self
  reached = crew.connected()
  for serial, panel in wall.network.panels {
    expect panel.phase() == if reached.has(serial) { :lit } else { :lost }
  }

  anchor = crew.anchor else return
  poses = reached.map(serial => crew.seen_from(anchor, serial))
  bounds = bounds_of(poses.map(each => each.cell))
  var positions = Set<Pixel>()
  for index, serial in reached {
    view = wall.network.panels[serial].view else panic("a lit panel has a view")
    expect view.fix.pose == poses[index]
    expect view.outline.bounds == bounds
    for pixel in 0..9 {
      position = view.position(Pixel { x: pixel % 3, y: pixel / 3 }, 3)
      expect position.x.floor_div(3) == poses[index].cell.x - bounds.left
      expect position.y.floor_div(3) == poses[index].cell.y - bounds.top
      positions.add(position)
    }
  }

  expect positions.size == 9 * reached.size
}
