// Plays storms on a model of real hubs, delivers the agent's messages late and twice, and compares
// the rebuilt tree with the real one. The model shares no code with the service.
import random
import ./messages { Declaration, Notification, Reset }
import ./topology { Topology }
import ./tree

// Devices are numbered. The first few are hubs, and 0 is the root.
pub const hub_count = 5
pub const device_count = 9
pub const port_count = 3

pub type Message = reset(Reset) | notification(Notification)

// An agent can't always tell that a hub has reset, if it was the hub's parent that did.
pub type Agent = reports_every_reset | reports_only_the_top_reset

pub data Bench {
  agent: Agent,
  plugged: Map<Int, (Int, Int)> = Map(),  // Each device's hub and port.
  generations: List<Int> = List.filled(hub_count, 0),
  unnoticed: List<(Int, Int)> = [],  // Ports that were emptied while their hub was unplugged.
  sent: List<Message> = [],
}

pub fn Bench.is_below(self, device: Int, top: Int) -> Bool {
  (hub, _) = @plugged.get(device) else return false
  hub == top or @is_below(hub, top)
}

pub fn Bench.is_live(self, device: Int) -> Bool { device == 0 or @is_below(device, 0) }

fn Bench.notify(edit self, hub: Int, port: Int, device: Int?) {
  @sent.push(:notification(Notification {
    hub: "{hub}",
    port,
    device: device.map(number => "{number}"),
    sequence: @sent.size,
    parent_generation: @generations[hub],
  }))
}

// The agent finds what's on a hub after it has found the hub.
fn Bench.announce(edit self, device: Int) {
  (hub, port) = @plugged[device]
  @notify(hub, port, device)
  for place in @unnoticed.filter(it => it.0 == device) { @notify(place.0, place.1, none) }
  @unnoticed.retain(it => it.0 != device)
  for child, (parent, _) in copy @plugged {
    if parent == device { @announce(child) }
  }
}

pub fn Bench.plug(edit self, device: Int, hub: Int, port: Int) {
  if @plugged.has(device) or not @is_live(hub) or @plugged.values().has((hub, port)) { return }
  @plugged[device] = (hub, port)
  @announce(device)
}

pub fn Bench.plug_some(edit self, edit rng: random.Rng, tries: Int) {
  for _ in 0..tries {
    device = 1 + rng.below(device_count - 1)
    @plug(device, rng.below(hub_count), 1 + rng.below(port_count))
  }
}

pub fn Bench.unplug(edit self, device: Int) {
  (hub, port) = @plugged.swap_remove(device) else return
  if @is_live(hub) { @notify(hub, port, none) } else { @unnoticed.push((hub, port)) }
}

pub fn Bench.reset(edit self, top: Int) {
  if not @is_live(top) { return }
  below = @plugged.keys().filter(device => @is_below(device, top))
  @plugged.retain((device, _) => not below.has(device))
  for hub in 0..hub_count {
    if hub == top or (below.has(hub) and @agent is :reports_every_reset) {
      @generations[hub] += 1
      @sent.push(:reset(Reset { hub: "{hub}", generation: @generations[hub] }))
    }
  }
}

// A hub that has lost its power shows on its port again, with nothing below it.
pub fn Bench.power_up(edit self, hub: Int, place: (Int, Int)) {
  @plugged[hub] = place
  @reset(hub)
  @announce(hub)
}

// If hubs don't move, each is only ever plugged into port 1 of the one before.
pub fn Bench.act(edit self, edit rng: random.Rng, hubs_move: Bool = true) {
  device = 1 + rng.below(device_count - 1)
  match rng.below(12) {
    0 => @reset(rng.below(hub_count))
    1 => @unplug(device)
    _ if device < hub_count and not hubs_move => @plug(device, device - 1, 1)
    else => @plug(device, rng.below(hub_count), 1 + rng.below(port_count))
  }
}

fn play(edit rng: random.Rng, agent: Agent, hubs_move: Bool) -> Bench {
  var bench = Bench { agent }
  for _ in 0..rng.below(120) { bench.act(edit rng, hubs_move) }
  bench
}

pub fn declarations() -> List<Declaration> {
  List.filled_by(hub_count, hub => Declaration {
    hub: "{hub}",
    ports: port_count,
    is_root: hub == 0,
  })
}

fn expect_rebuilt(bench: Bench, arrivals: [Message]) {
  var rebuilt = Topology()
  for declaration in declarations() { rebuilt.declare(declaration) }
  for message in arrivals {
    _ = match message {
      :reset(reset) => rebuilt.reset(reset)
      :notification(notification) => rebuilt.notify(notification)
    }
  }

  found = tree.of(rebuilt).places.map((device, place) => "{place.hub}.{place.port}={device}")
  real = bench.plugged.filter_map((device, at) => {
    if bench.is_live(device) { some("{at.0}.{at.1}={device}") } else { none }
  })

  expect found.sorted() == real.sorted()
}

pub fn jumbled(edit rng: random.Rng, sent: [Message]) -> List<Message> {
  var arrivals = copy sent
  for message in sent {
    if rng.below(4) == 0 { arrivals.push(message) }
  }

  rng.shuffle(edit arrivals)
  arrivals
}

test "the real tree is rebuilt from any order, if every reset is reported" {
  for seed in 0..2_000 {
    var rng = random.new(u64(seed))
    bench = play(edit rng, :reports_every_reset, hubs_move: true)
    expect_rebuilt(bench, jumbled(edit rng, bench.sent))
  }
}

test "the real tree is rebuilt from any order, if only top resets are reported and hubs stay put" {
  for seed in 0..2_000 {
    var rng = random.new(u64(seed))
    bench = play(edit rng, :reports_only_the_top_reset, hubs_move: false)
    expect_rebuilt(bench, jumbled(edit rng, bench.sent))
  }
}

test "the real tree is rebuilt in order, if only top resets are reported and hubs move" {
  for seed in 0..2_000 {
    var rng = random.new(u64(seed))
    bench = play(edit rng, :reports_only_the_top_reset, hubs_move: true)
    expect_rebuilt(bench, bench.sent)
  }
}

// Any news may be late, apart from resets and the news that a hub is now on a different hub.
fn delayed(edit rng: random.Rng, sent: [Message]) -> List<Message> {
  var arrivals = List<(Int, Message)>(), parents = Map<Text, Text>()
  for at, message in sent {
    var may_be_late = message is :notification(_)
    if message is :notification(news) and news.device is some(device) {
      is_hub = declarations().any(declaration => declaration.hub == device)
      if is_hub and parents.get(device) != news.hub { may_be_late = false }
      parents[device] = news.hub
    }

    arrivals.push(
      (if may_be_late { at + rng.below(1 + rng.below(sent.size)) } else { at }, message)
    )
  }

  arrivals.sorted_by(arrival => arrival.0).map(arrival => arrival.1)
}

// A hub resets, and most of what was below it comes back to the same ports.
fn Bench.flicker(edit self, edit rng: random.Rng) {
  before = copy @plugged
  @reset(rng.below(hub_count))
  survivors = before.filter((_, _) => rng.below(5) > 0)
  for _ in 0..hub_count {
    for device, (hub, port) in survivors { @plug(device, hub, port) }
  }
}

test "the real tree is rebuilt from late news, if only top resets are reported and hubs move" {
  for seed in 0..2_000 {
    var rng = random.new(u64(seed)), bench = Bench { agent: :reports_only_the_top_reset }
    bench.plug_some(edit rng, 100)
    for _ in 0..rng.below(12) {
      hub = 1 + rng.below(hub_count - 1)
      match rng.below(4) {
        0 => bench.unplug(hub)
        1 => bench.plug_some(edit rng, 12)
        else => bench.flicker(edit rng)
      }
    }

    expect_rebuilt(bench, delayed(edit rng, bench.sent))
  }
}
