import ./geometry { Connector }
import ./rigs { enough_ticks }

const slow = Conditions { seed: 1, loss: 0, max_delay: 40 }

fn end(panel: Serial, connector: Connector) -> End { End { panel, connector } }

// Three upright panels in a row, which have settled and are repeating their outline.
fn settled_row(conditions: Conditions) -> Network {
  var network = Network(conditions)
  for _ in 0..3 { _ = network.add_panel() }
  for left in 0..2 { network.plug(end(left, :right), end(left + 1, :left)) }
  expect network.settle(enough_ticks)
  network
}

// Returns where each message that's on a cable is going, by panel.
fn Network.destinations(self) -> List<End> {
  @in_flight.values()
    .flat_map(packets => packets.map(packet => packet.to))
    .sorted_by(to => to.rank())
}

test "a cable that's pulled out loses its messages in both directions, and no other cable does" {
  var network = settled_row(slow)
  pulled = [end(0, :right), end(1, :left)]
  before = network.destinations()
  expect Set.of(before).size == 4

  near = pulled[each(0, 1)]
  match each(0..3) {
    0 => network.unplug(near)
    1 => network.plug(near, end(2, :top))
    else => network.plug(end(2, :top), near)
  }

  expect network.destinations() == before.filter(to => not pulled.has(to))
}

test "a reboot takes no time, loses no message and isn't sensed by the neighbors" {
  var network = settled_row(slow)
  before = copy network
  network.reboot(1)
  expect network.panels.map(panel => panel.phase()) == [:lit, :lost, :lit]
  expect network.now == before.now and network.destinations() == before.destinations()
  expect not network.is_settled()
}

test "messages are lost as often as was asked, and the rest take from 1 tick to the limit" {
  var network = settled_row(Conditions { ..slow, max_delay: 3 })
  network.in_flight.clear()
  (loss, fewest, most) = each((0, 0, 0), (30, 2800, 3200), (100, 10_000, 10_000))
  network.loss = loss
  for _ in 0..10_000 {
    network.send(end(0, :right), :void(network.panels[0].survey))
  }

  expect fewest <= network.lost <= most
  expect network.destinations() == List.filled(10_000 - network.lost, end(1, :left))
  delays = network.in_flight.keys().map(arrival => arrival - network.now).sorted()
  expect delays == [1, 2, 3][..if loss == 100 { 0 } else { 3 }]
}

test "a settled wall stays as it is, for far longer than the anchor's patience" {
  var network = settled_row(slow)
  network.loss = each(0, 50, 100)
  views = network.panels.map(panel => panel.view)
  for _ in 0..3000 {
    network.tick()
    expect network.is_settled()
  }

  expect network.panels.map(panel => panel.view) == views
}
