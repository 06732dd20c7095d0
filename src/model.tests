// Random walls, and a plain model of what their panels should discover. The model works from where
// the panels really hang, with arithmetic of its own.
import random
import ./geometry { Bounds, Cell, Connector, Heading, Pose }
import ./messages { Entry, Serial }
import ./network { Conditions }
import ./pixels { Pixel }
import ./wall { Action, Socket, Wall }

pub const enough_ticks = 20_000
pub const perfect = Conditions { seed: 1, loss: 0, max_delay: 1 }

pub fn pick<T: Copy>(edit rng: random.Rng, items: [T]) -> T { items[rng.below(items.size)] }

pub fn pose(x: Int, y: Int, top: Heading) -> Pose { Pose { cell: Cell { x, y }, top } }

// Hangs `count` panels on a grid of 4 by 3, in any order and any way up, on a poor network.
pub fn random_wall(edit rng: random.Rng, count: Size) -> Wall {
  var wall =
    Wall(Conditions { seed: rng.below(1 << 32), loss: rng.below(70), max_delay: 1 + rng.below(12) })
  var places = List.filled_by(12, place => place)
  rng.shuffle(edit places)
  for place in places[..count] {
    wall.apply(:hang("P{place}", pose(place % 4, place / 4, pick(edit rng, Heading.all))))
  }

  wall
}

fn random_socket(edit rng: random.Rng) -> Socket {
  Socket { panel: "P{rng.below(12)}", connector: pick(edit rng, Connector.all) }
}

pub fn random_cable(edit rng: random.Rng) -> Action {
  :cable(random_socket(edit rng), random_socket(edit rng))
}

// Returns any action that can't miscable a wall. P12 and P13 are spares.
pub fn random_change(edit rng: random.Rng) -> Action {
  name = "P{rng.below(14)}"
  top = pick(edit rng, Heading.all)
  match rng.below(7) {
    0 => :hang(name, pose(rng.below(4), rng.below(3), top))
    1 => :remove(name)
    2 => :swap(name, "P{rng.below(14)}")
    3 => :turn(name, top)
    4 => :reboot(name)
    5 => :anchor(name)
    else => :unplug(random_socket(edit rng))
  }
}

// A random action often names a panel or a cable that isn't there, and is then skipped.
pub fn try_action(edit wall: Wall, action: Action) {
  wall.apply(action) catch _ {}
}

pub fn settled_entries(edit wall: Wall) -> List<Frozen<Entry>> {
  expect wall.network.settle(enough_ticks)
  findings =
    wall.network.panels[0].findings() else panic("the anchor of a settled wall has findings")
  findings.entries
}

// Returns the panels that cables join to the anchor.
pub fn connected(wall: Wall) -> List<Serial> {
  var found: List<Serial> = [wall.network.anchor else return []]
  for _ in wall.network.panels {
    for near, far in wall.network.cables {
      if found.has(near.panel) { found.push_unique(far.panel) }
    }
  }

  found
}

fn seen_from(anchor: Pose, panel: Pose) -> Pose {
  (x, y) = (panel.cell.x - anchor.cell.x, panel.cell.y - anchor.cell.y)
  top = Heading.all[(4 + Int(panel.top) - Int(anchor.top)) % 4]
  match anchor.top {
    :up => pose(x, y, top)
    :right => pose(y, -x, top)
    :down => pose(-x, -y, top)
    :left => pose(-y, x, top)
  }
}

// Checks every panel and pixel of a correctly cabled wall that has settled.
pub fn expect_true_map(wall: Wall) {
  reached = connected(wall)
  for serial, panel in wall.network.panels {
    expect panel.phase() == if reached.has(serial) { :lit } else { :lost }
  }

  anchor = wall.network.anchor else return
  poses = reached.map(serial => seen_from(wall.poses[anchor], wall.poses[serial]))
  xs = poses.map(each => each.cell.x).sorted()
  ys = poses.map(each => each.cell.y).sorted()
  bounds = Bounds { left: xs[0], top: ys[0], right: xs[xs.size - 1], bottom: ys[ys.size - 1] }
  var positions = Set<Pixel>()
  for index, serial in reached {
    view = wall.network.panels[serial].view else panic("a lit panel has a view")
    expect view.fix.pose == poses[index]
    expect view.outline.bounds == bounds
    for pixel in 0..9 {
      position = view.position(Pixel { x: pixel % 3, y: pixel / 3 }, 3)
      expect position.x.floor_div(3) == poses[index].cell.x - bounds.left
      expect position.y.floor_div(3) == poses[index].cell.y - bounds.top
      positions.add(position)
    }
  }

  expect positions.size == 9 * reached.size
}
