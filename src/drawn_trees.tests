// Plays storms on the model of real hubs, delivers the agent's messages late and twice, and
// compares the rebuilt tree with the real one.
import random
import ./real_hubs { Agent, Message, RealHubs, declarations, hub_count, jumbled }
import ./topology { Topology }
import ./tree

fn play(edit rng: random.Rng, agent: Agent, hubs_move: Bool) -> RealHubs {
  var real = RealHubs { agent }
  for _ in 0..rng.below(120) { real.act(edit rng, hubs_move) }
  real
}

fn expect_rebuilt(real: RealHubs, arrivals: [Message]) {
  var rebuilt = Topology()
  for declaration in declarations() { rebuilt.declare(declaration) }
  for message in arrivals {
    _ = match message {
      :reset(reset) => rebuilt.reset(reset)
      :notification(notification) => rebuilt.notify(notification)
    }
  }

  found = tree.of(rebuilt).places.map((device, place) => "{place.hub}.{place.port}={device}")
  live = real.plugged.filter_map((device, at) => {
    if real.is_live(device) { some("{at.0}.{at.1}={device}") } else { none }
  })

  expect found.sorted() == live.sorted()
}

test "the real tree is rebuilt from any order, if every reset is reported" {
  for seed in 0..2_000 {
    var rng = random.new(u64(seed))
    real = play(edit rng, :reports_every_reset, hubs_move: true)
    expect_rebuilt(real, jumbled(edit rng, real.sent))
  }
}

test "the real tree is rebuilt from any order, if only top resets are reported and hubs stay put" {
  for seed in 0..2_000 {
    var rng = random.new(u64(seed))
    real = play(edit rng, :reports_only_the_top_reset, hubs_move: false)
    expect_rebuilt(real, jumbled(edit rng, real.sent))
  }
}

test "the real tree is rebuilt in order, if only top resets are reported and hubs move" {
  for seed in 0..2_000 {
    var rng = random.new(u64(seed))
    real = play(edit rng, :reports_only_the_top_reset, hubs_move: true)
    expect_rebuilt(real, real.sent)
  }
}

// Any news may be late, apart from resets and the news that a hub is now on a different hub.
fn delayed(edit rng: random.Rng, sent: [Message]) -> List<Message> {
  var arrivals = List<(Int, Message)>(), parents = Map<Text, Text>()
  for at, message in sent {
    var may_be_late = message is :notification(_)
    if message is :notification(news) and news.device is some(device) {
      is_hub = declarations().any(declaration => declaration.hub == device)
      if is_hub and parents.get(device) != news.hub { may_be_late = false }
      parents[device] = news.hub
    }

    arrivals.push(
      (if may_be_late { at + rng.below(1 + rng.below(sent.size)) } else { at }, message)
    )
  }

  arrivals.sorted_by(arrival => arrival.0).map(arrival => arrival.1)
}

// A hub resets, and most of what was below it comes back to the same ports.
fn RealHubs.flicker(edit self, edit rng: random.Rng) {
  before = copy @plugged
  @reset(rng.below(hub_count))
  survivors = before.filter((_, _) => rng.below(5) > 0)
  for _ in 0..hub_count {
    for device, (hub, port) in survivors { @plug(device, hub, port) }
  }
}

test "the real tree is rebuilt from late news, if only top resets are reported and hubs move" {
  for seed in 0..2_000 {
    var rng = random.new(u64(seed)), real = RealHubs { agent: :reports_only_the_top_reset }
    real.plug_some(edit rng, 100)
    for _ in 0..rng.below(12) {
      hub = 1 + rng.below(hub_count - 1)
      match rng.below(4) {
        0 => real.unplug(hub)
        1 => real.plug_some(edit rng, 12)
        else => real.flicker(edit rng)
      }
    }

    expect_rebuilt(real, delayed(edit rng, real.sent))
  }
}
