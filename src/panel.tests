// These tests play the part of one panel's neighbors.
import ./geometry { Cell }

fn survey(number: Int) -> Survey { Survey { number, anchor: 0 } }

fn fix(number: Int, x: Int) -> Fix {
  Fix { survey: survey(number), pose: Pose { cell: Cell { x, y: 0 }, top: :up } }
}

fn outline(number: Int, right: Int) -> Outline {
  Outline { survey: survey(number), bounds: Bounds { left: 0, top: 0, right, bottom: 0 } }
}

fn findings_at(x: Serial) -> Findings {
  Findings(Entry { panel: x, pose: fix(1, x).pose, upstream: none, contacts: [] })
}

fn offer_from_left(number: Int, x: Int) -> Message {
  :placed(End { panel: 0, connector: :right }, fix(number, x))
}

// An upright panel, with an upright neighbor on each side.
fn middle_panel() -> Panel { Panel { ..Panel(1), links: [none, :left, none, :right] } }

test "an anchor with no neighbors is the whole wall" {
  var panel = Panel(0, is_anchor: true)
  expect panel.tick().is_empty()
  expect panel.view == View { fix: fix(1, 0), outline: outline(1, 0) }
}

test "a panel passes coordinates on, and reports only when it has heard from every neighbor" {
  var panel = middle_panel()
  panel.receive(:left, offer_from_left(1, 0))
  expect panel.tick() == [(:right, :placed(End { panel: 1, connector: :right }, fix(1, 1)))]

  var beyond = findings_at(2)
  beyond.add(findings_at(5))
  panel.receive(:right, :gathered(End { panel: 2, connector: :left }, fix(1, 2), Frozen.of(beyond)))
  expect panel.tick() is [_, (:left, :gathered(_, _, findings))]
    and findings.bounds == Bounds { left: 1, top: 0, right: 5, bottom: 0 }
}

test "a panel that gets no answer repeats itself" {
  var panel = middle_panel()
  panel.receive(:left, offer_from_left(1, 0))
  first = panel.tick()
  for _ in 1..repeat_interval { expect panel.tick().is_empty() }
  expect panel.tick() == first
}

test "the old view stays whole until the new survey's own outline arrives" {
  var panel = middle_panel()
  panel.receive(:left, offer_from_left(1, 0))
  panel.receive(:left, :finished(outline(1, 2)))
  panel.receive(:left, offer_from_left(2, 6))
  panel.receive(:right, :finished(outline(1, 2)))  // a late copy
  expect panel.view == View { fix: fix(1, 1), outline: outline(1, 2) }

  panel.receive(:left, :finished(outline(2, 8)))
  expect panel.view == View { fix: fix(2, 7), outline: outline(2, 8) }
}

test "a panel that leaves its survey keeps its picture, unless it loses power" {
  var panel = middle_panel()
  panel.receive(:left, offer_from_left(1, 0))
  panel.receive(:left, :finished(outline(1, 2)))
  match each(0..5) {
    0 => panel.sense(:left, none)
    1 => panel.sense(:top, :bottom)
    2 => panel.set_anchor(true)
    3 => panel.receive(:right, :void(survey(1)))
    else => panel.receive(:right, :finished(outline(2, 8)))
  }

  expect panel.phase() == :lost
  for _ in 0..2 * first_patience { _ = panel.tick() }
  expect panel.view == View { fix: fix(1, 1), outline: outline(1, 2) }

  panel.reboot()
  expect panel.view is none
}

test "an outline from a survey that the panel missed isn't used" {
  var panel = middle_panel()
  panel.receive(:left, offer_from_left(1, 0))
  panel.receive(:right, :finished(outline(2, 8)))
  expect panel.view is none and panel.phase() == :lost
}

test "a panel that rebooted or was recabled can't rejoin its survey, and declares it void" {
  var panel = middle_panel()
  panel.receive(:left, offer_from_left(1, 0))
  if each(true, false) { panel.reboot() } else { panel.sense(:left, :right) }
  panel.receive(:left, offer_from_left(1, 4))
  panel.receive(:left, :finished(outline(1, 2)))
  expect panel.view is none
  expect panel.tick() == [(:right, :void(survey(1))), (:left, :void(survey(1)))]
}

test "a late call for a new survey doesn't spoil the one that answered it" {
  var panel = middle_panel()
  panel.receive(:left, offer_from_left(2, 0))
  panel.receive(:right, :void(survey(1)))
  expect panel.phase() == :surveying
}

test "an anchor outbids its own survey from before a reboot, and another anchor's" {
  var panel = middle_panel()
  panel.set_anchor(true)
  _ = panel.tick()
  panel.reboot()
  _ = panel.tick()
  expect panel.survey == Survey { number: 2, anchor: 1 }

  panel.receive(:left, offer_from_left(7, 0))
  _ = panel.tick()
  expect panel.work?.fix == Fix { survey: Survey { number: 8, anchor: 1 }, pose: origin }
}

test "an anchor repeats a stalled survey, and waits twice as long each time" {
  var panel = middle_panel(), starts = List<Int>()
  panel.set_anchor(true)
  for tick in 0..2000 {
    _ = panel.tick()
    if panel.survey.number > starts.size { starts.push(tick) }
  }

  expect starts == [0, 256, 768, 1792]
}
