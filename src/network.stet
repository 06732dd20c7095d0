// Simulates the cables, which lose, delay and reorder messages. It doesn't know where panels hang.
import random
import ./agreement { is_gathered, is_truthful, remembers_truly }
import ./geometry { Bounds, Pose }
import ./messages { End, Entry, Message, Serial }
import ./panel { Panel }

pub type Percent = Int where 0 <= it <= 100

// Panels repeat themselves, so the messages on a cable take memory in proportion to its delay.
pub type Delay = Int where 1 <= it <= 1000

// A message is lost `loss` percent of the time, and otherwise takes from 1 to `max_delay` ticks.
pub data Conditions { seed: Int, loss: Percent, max_delay: Delay }

type Packet { to: End, message: Message }

// Only proofs keep this. It's greater for a panel than for the one that gave it its coordinates.
pub spec data Depth { hops: Int }

pub type Network {
  pub readonly panels: List<Panel> = [],  // by serial number
  pub readonly anchor: Serial? = none,
  pub readonly cables: Map<End, End> = Map(),  // holds each cable from both of its ends
  in_flight: Map<Int, List<Packet>> = Map(),   // by the tick at which they arrive
  pub loss: Percent,
  max_delay: Delay,
  rng: random.Rng,
  pub readonly now: Int = 0,
  pub readonly sent: Int = 0,
  pub readonly lost: Int = 0,
  pub readonly depths: ProofOnly<List<Depth>> = proof_only([]),  // by serial number
}
  // Only the panel that the crew chose takes itself for the anchor.
  claim if @anchor is some(anchor) { anchor < @panels.size }
  claim every serial, panel in @panels {
    panel.serial == serial and panel.is_anchor == (@anchor == serial)
  }

  // A cable has two ends, and panels sense just the cables that are there.
  claim every near: End {
    if @cables.get(near) is some(far) {
      near.panel < @panels.size and far != near and @cables.get(far) == near
    }
  }

  claim every end: End {
    if end.panel < @panels.size {
      @panels[end.panel].links[Int(end.connector)] == @cables.get(end)?.connector
    }
  }

  // No message outlives its cable, and each is true of the panel at the other end.
  claim every _, packets in @in_flight {
    every packet in packets { packet.is_true(@cables, @panels) }
  }

  // So what a panel remembers of its neighbors is true too, and so is its outline.
  claim every near: End {
    if @cables.get(near) is some(far) {
      remembers_truly(@panels[near.panel], near.connector, @panels[far.panel], far)
    }
  }

  claim every panel in @panels {
    if panel.view is some(view) { is_gathered(view.outline, @panels) }
  }

  // Going upstream never leads around in a circle.
  claim @depths.size == @panels.size and every depth in @depths { depth.hops >= 0 }
  claim every near: End {
    if @cables.get(near) is some(far)
        and @panels[near.panel].work?.upstream?.near == near.connector
        and @panels[near.panel].survey == @panels[far.panel].survey {
      @depths[far.panel].hops < @depths[near.panel].hops
    }
  }

spec fn Packet.is_true(self, cables: Map<End, End>, panels: [Panel]) -> Bool {
  cables.get(@to) is some(sender) and is_truthful(@message, sender, panels)
}

pub fn Network.new(conditions: Conditions) -> Network {
  Network {
    loss: conditions.loss,
    max_delay: conditions.max_delay,
    rng: random.new(conditions.seed),
  }
}

// The first panel is the anchor, until another is chosen.
pub fn Network.add_panel(edit self) -> Serial {
  serial = @panels.size
  @panels.push(Panel(serial, is_anchor: serial == 0))
  @depths = proof_only(@depths + [Depth { hops: 0 }])
  if serial == 0 { @anchor = serial }
  serial
}

pub fn Network.set_anchor(edit self, anchor: Serial?) {
  if @anchor is some(former) { @panels[former].set_anchor(false) }
  if anchor is some(chosen) { @panels[chosen].set_anchor(true) }
  @anchor = anchor
}

// The neighbors sense nothing, and messages to and from the panel are still delivered.
pub fn Network.reboot(edit self, panel: Serial) { @panels[panel].reboot() }

spec fn unless_joined_to(far: End?, unplugged: [End]) -> End? {
  if unplugged.has(try far) { none } else { far }
}

// Joins two connectors, in place of any cables that they had.
pub fn Network.plug(edit self, a: End, b: End) {
  require a != b
  claim @cables.get(a) == b
  claim every end: End {
    end == a or end == b or @cables.get(end) == unless_joined_to((old @cables).get(end), [a, b])
  }

  @unplug(a)
  @unplug(b)
  @cables[a] = b
  @cables[b] = a
  @panels[a.panel].sense(a.connector, b.connector)
  @panels[b.panel].sense(b.connector, a.connector)
}

// Removes a connector's cable, if it has one, along with the messages that are on it.
pub fn Network.unplug(edit self, near: End) {
  claim not @cables.has(near)
  claim every end: End {
    end == near or @cables.get(end) == unless_joined_to((old @cables).get(end), [near])
  }

  far = @cables.get(near) else return
  @cables.swap_remove(near)
  @cables.swap_remove(far)
  @panels[near.panel].sense(near.connector, none)
  @panels[far.panel].sense(far.connector, none)
  drop_packets(edit @in_flight, near, far)
}

// Whether the plugs in `a` and `b` have changed places, and every other plug is where it was.
pub spec fn is_replugged(before: Map<End, End>, after: Map<End, End>, a: End, b: End) -> Bool {
  every near: End {
    if before.get(exchanged(near, a, b)) is some(far) {
      after.get(near) == exchanged(far, a, b)
    } else {
      not after.has(near)
    }
  }
}

spec fn exchanged(end: End, a: End, b: End) -> End {
  if end == a { b } else if end == b { a } else { end }
}

// Exchanges the plugs in two connectors, either of which may be empty.
pub fn Network.replug(edit self, a: End, b: End) {
  require a != b
  claim is_replugged(old @cables, @cables, a, b)

  (beyond_a, beyond_b) = (@cables.get(a), @cables.get(b))
  if beyond_a == b {
    // They're the two ends of one cable.
    @plug(a, b)
    return
  }

  if beyond_a is some(far) { @plug(b, far) }
  if beyond_b is some(far) { @plug(a, far) }
}

fn drop_packets(edit in_flight: Map<Int, List<Packet>>, a: End, b: End) {
  claim in_flight.keys() == (old in_flight).keys()
  claim every arrival, packets in in_flight {
    packets == (old in_flight)[arrival].filter(packet => packet.to != a and packet.to != b)
  }

  for _, edit packets in in_flight { packets.retain(packet => packet.to != a and packet.to != b) }
}

// If the wall had settled, it still has, and each panel shows what it did.
spec fn stays_settled(before: Network, after: Network) -> Bool {
  if not before.is_settled() { return true }
  after.is_settled()
    and after.panels.size == before.panels.size
    and every serial, panel in after.panels { panel.view == before.panels[serial].view }
}

pub fn Network.tick(edit self) {
  claim stays_settled(old self, self)

  @now += 1
  if @in_flight.swap_remove(@now) is some(arrivals) {
    for packet in arrivals {
      invariant every each in arrivals { each.is_true(@cables, @panels) }

      @deliver(packet)
    }
  }

  for panel in 0..@panels.size { @tick_panel(panel) }
}

fn Network.deliver(edit self, packet: Packet) {
  proved require packet.is_true(@cables, @panels)
  claim stays_settled(old self, self)
  claim every other: Packet {
    if other.is_true(old @cables, old @panels) { other.is_true(@cables, @panels) }
  }

  panel = packet.to.panel
  spec is_news = packet.message.survey() > @panels[panel].survey
  spec below_sender = Depth { hops: @depths[@cables[packet.to].panel].hops + 1 }
  @depths = proof_only(if is_news { @depths.with_item_at(panel, below_sender) } else { @depths })
  @panels[panel].receive(packet.to.connector, packet.message)
}

fn Network.tick_panel(edit self, panel: Serial) {
  claim stays_settled(old self, self)

  outgoing = @panels[panel].tick()
  for (connector, message) in take outgoing { @send(End { panel, connector }, message) }
}

fn Network.send(edit self, from: End, take message: Message) {
  proved require is_truthful(message, from, @panels)

  @sent += 1
  if @rng.below(100) < @loss {
    @lost += 1
    return
  }

  arrival = @now + 1 + @rng.below(@max_delay)
  @in_flight.get_or_insert(arrival, []).push(Packet { to: @cables[from], message })
}

// Whether no survey is due or under way, and no panel has news for a neighbor. This takes a view of
// the whole wall, which no panel has.
pub fn Network.is_settled(self) -> Bool {
  if @anchor is some(anchor) and @panels[anchor].phase() != :lit { return false }

  @cables.all((near, far) => {
    here = @panels[near.panel]
    there = @panels[far.panel]
    here.phase() != :surveying and here.phase() == there.phase() and here.survey == there.survey
  })
}

// Runs until the wall has settled. Returns false if it hasn't after `max_ticks`.
pub fn Network.settle(edit self, max_ticks: Int) -> Bool {
  claim result == @is_settled()

  for _ in 0..max_ticks {
    if @is_settled() { return true }
    @tick()
  }

  @is_settled()
}

// What the anchor has gathered. Reports and advice are made from this.
pub data FinishedSurvey {
  number: Int,
  anchor: Serial,
  bounds: Bounds,
  entries: List<Frozen<Entry>>,  // in order of serial number
}

// Call this only once the wall has settled. Returns none if it has no anchor.
pub fn Network.finished_survey(self) -> FinishedSurvey? {
  // No panel is dropped, repeated or moved.
  claim if result is some(survey) {
    @panels[survey.anchor].findings() is some(found)
      and is_permutation(survey.entries, found.entries())
  }

  anchor = try @anchor
  findings = @panels[anchor].findings() else panic("the anchor of a settled wall has findings")
  FinishedSurvey {
    number: @panels[anchor].survey.number,
    anchor,
    bounds: findings.bounds,
    entries: findings.entry_list().sorted_by(entry => entry.panel),
  }
}

pub fn FinishedSurvey.poses(self) -> Map<Serial, Pose> {
  claim every entry in @entries { result.has(entry.panel) }
  claim every panel, pose in result {
    any entry in @entries { entry.panel == panel and entry.pose == pose }
  }

  Map.of(@entries, entry => (entry.panel, entry.pose))
}
