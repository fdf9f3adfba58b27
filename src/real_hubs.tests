// A model of a host's real hubs, and of the agent that reports on them. It shares no code with the
// service. The drawn_ tests play random events on it, and check the service against it.
import random
import ./messages { Declaration, Notification, Reset }

// Devices are numbered. The first few are hubs, and 0 is the root.
pub const hub_count = 5
pub const device_count = 9
pub const port_count = 3

pub type Message = reset(Reset) | notification(Notification)

// An agent can't always tell that a hub has reset, if it was the hub's parent that did.
pub type Agent = reports_every_reset | reports_only_the_top_reset

pub data RealHubs {
  agent: Agent = :reports_every_reset,
  plugged: Map<Int, (Int, Int)> = Map(),  // Each device's hub and port.
  generations: List<Int> = List.filled(hub_count, 0),
  unnoticed: List<(Int, Int)> = [],  // Ports that were emptied while their hub was unplugged.
  sent: List<Message> = [],
  taken: Size = 0,  // How much of `sent` a test has taken to deliver.
}

// Returns what the agent has sent since its news was last taken.
pub fn RealHubs.take_news(edit self) -> List<Message> {
  news = copy @sent[@taken..]
  @taken = @sent.size
  news
}

// The same, but the agent first repeats all that it had sent before.
pub fn RealHubs.take_news_with_repeats(edit self) -> List<Message> {
  @taken = 0
  @take_news()
}

pub fn RealHubs.is_below(self, device: Int, top: Int) -> Bool {
  (hub, _) = @plugged.get(device) else return false
  hub == top or @is_below(hub, top)
}

pub fn RealHubs.is_live(self, device: Int) -> Bool { device == 0 or @is_below(device, 0) }

fn RealHubs.notify(edit self, hub: Int, port: Int, device: Int?) {
  @sent.push(:notification(Notification {
    hub: "{hub}",
    port,
    device: device.map(number => "{number}"),
    sequence: @sent.size,
    parent_generation: @generations[hub],
  }))
}

// The agent finds what's on a hub after it has found the hub.
fn RealHubs.announce(edit self, device: Int) {
  (hub, port) = @plugged[device]
  @notify(hub, port, device)
  for place in @unnoticed.filter(it => it.0 == device) { @notify(place.0, place.1, none) }
  @unnoticed.retain(it => it.0 != device)
  for child, (parent, _) in copy @plugged {
    if parent == device { @announce(child) }
  }
}

pub fn RealHubs.plug(edit self, device: Int, hub: Int, port: Int) {
  if @plugged.has(device) or not @is_live(hub) or @plugged.values().has((hub, port)) { return }
  @plugged[device] = (hub, port)
  @announce(device)
}

pub fn RealHubs.plug_some(edit self, edit rng: random.Rng, tries: Int) {
  for _ in 0..tries {
    device = 1 + rng.below(device_count - 1)
    @plug(device, rng.below(hub_count), 1 + rng.below(port_count))
  }
}

pub fn RealHubs.unplug(edit self, device: Int) {
  (hub, port) = @plugged.swap_remove(device) else return
  if @is_live(hub) { @notify(hub, port, none) } else { @unnoticed.push((hub, port)) }
}

pub fn RealHubs.reset(edit self, top: Int) {
  if not @is_live(top) { return }
  below = @plugged.keys().filter(device => @is_below(device, top))
  @plugged.retain((device, _) => not below.has(device))
  for hub in 0..hub_count {
    if hub == top or (below.has(hub) and @agent is :reports_every_reset) {
      @generations[hub] += 1
      @sent.push(:reset(Reset { hub: "{hub}", generation: @generations[hub] }))
    }
  }
}

// A hub that has lost its power shows on its port again, with nothing below it.
pub fn RealHubs.power_up(edit self, hub: Int, place: (Int, Int)) {
  @plugged[hub] = place
  @reset(hub)
  @announce(hub)
}

// If hubs don't move, each is only ever plugged into port 1 of the one before.
pub fn RealHubs.act(edit self, edit rng: random.Rng, hubs_move: Bool = true) {
  device = 1 + rng.below(device_count - 1)
  match rng.below(12) {
    0 => @reset(rng.below(hub_count))
    1 => @unplug(device)
    _ if device < hub_count and not hubs_move => @plug(device, device - 1, 1)
    else => @plug(device, rng.below(hub_count), 1 + rng.below(port_count))
  }
}

pub fn declarations() -> List<Declaration> {
  List.filled_by(hub_count, hub => Declaration {
    hub: "{hub}",
    ports: port_count,
    is_root: hub == 0,
  })
}

// Shuffles the messages, and repeats some.
pub fn jumbled(edit rng: random.Rng, sent: [Message]) -> List<Message> {
  var arrivals = copy sent
  for message in sent {
    if rng.below(4) == 0 { arrivals.push(message) }
  }

  rng.shuffle(edit arrivals)
  arrivals
}
