// Plays drawn storms, power cuts and replugs on the real server, and checks its alerts against what
// happened to the real hubs. This says what a technician needs, and knows none of the rules.
import keys { KeyChecks }
import random
import server/scenarios { TestClient, wait }
import ./drawn_lab {
  Seed, alerts_of, faulty_reset, longest_wait, send, tick, tree_of, with_real_hubs,
}
import ./lab
import ./real_hubs { RealHubs, jumbled }

with scenarios
with Keys, KeyChecks = lab.database_keys()

// The devices that were connected to the root `before`, and aren't now.
fn RealHubs.lost_since(self, before: RealHubs) -> List<Int> {
  before.plugged.keys().filter(device => before.is_live(device) and not @is_live(device))
}

// Each of these devices has one alert among those that `show` lists, and no other device has any.
fn expect_alerts_for(admin: TestClient, lost: [Int], show: Str = "all") {
  expect alerts_of(admin, 1, show).map(alert => alert.device).sorted()
    == lost.map(device => "{device}").sorted()
}

test "a storm leaves one open alert for each device that it took, and none for the rest" (
  seed: Seed,
) {
  set_time_limit(5m)
  with_real_hubs(seed, (admin, agent, real, rng) => {
    for _ in 0..30 { real.act(edit rng) }
    send(agent, real.take_news())
    for _ in 0..4 {
      wait(tick * 3)
      (before, earlier) = (copy real, alerts_of(admin, 1))
      real.reset(rng.below(2) * rng.below(real_hubs.hub_count))
      for _ in 0..rng.below(40) { real.act(edit rng) }
      news = real.take_news()
      is_storm = news.any(message => message is :reset(_))

      // The news arrives in any order, but all of it within the settle time.
      arrivals = jumbled(edit rng, news)
      for part in arrivals.chunks(1 + arrivals.size / 8) {
        send(agent, part)
        wait(1s)
      }

      wait(tick * 3)
      alerts = alerts_of(admin, 1)
      for device in 1..real_hubs.device_count {
        raised = alerts[earlier.size..].count(alert => alert.device == "{device}")
        open = alerts.count(alert => alert.device == "{device}" and alert.is_open())
        if real.is_live(device) {
          expect raised == 0 and open == 0
        } else if before.is_live(device) and is_storm {
          expect raised == 1 and open == 1
        } else {
          expect open <= 1 and (is_storm or raised == 0)
        }
      }

      shown = tree_of(admin, 1)
      for part in jumbled(edit rng, real.sent).chunks(40) { send(agent, part) }
      expect alerts_of(admin, 1) == alerts and tree_of(admin, 1) == shown
    }
  })
}

// Hub 1 loses its power, with most of the devices below it, and comes back with some of them.
fn check_power_cut(seed: Seed, report_cut: fn(TestClient, edit RealHubs, edit random.Rng)) {
  with_real_hubs(seed, (admin, agent, real, rng) => {
    real.plug(1, 0, 1)
    real.plug_some(edit rng, 100)
    before = copy real
    send(agent, real.take_news())
    report_cut(agent, edit real, edit rng)
    wait(tick * rng.below(10))

    real.power_up(1, before.plugged[1])
    real.plug_some(edit rng, rng.below(20))
    for part in jumbled(edit rng, real.take_news()).chunks(1 + rng.below(3)) { send(agent, part) }

    wait(tick * 3)
    expect_alerts_for(admin, real.lost_since(before))
  })
}

test "a power cut of any length leaves one alert for each device that it took, at any depth" (
  seed: Seed,
) {
  set_time_limit(5m)
  check_power_cut(seed, (agent, real, _) => {
    real.unplug(1)
    send(agent, real.take_news())
  })
}

test "a power cut leaves one alert for each device it took, whichever port is reported first" (
  seed: Seed,
) {
  set_time_limit(5m)
  check_power_cut(seed, (agent, real, rng) => {
    var below = real.plugged.keys().filter(device => real.is_below(device, 1))
    rng.shuffle(edit below)
    for device in below { real.unplug(device) }
    real.unplug(1)

    // The news arrives in any order, but all of it within the settle time.
    arrivals = jumbled(edit rng, real.take_news())
    for part in arrivals.chunks(1 + arrivals.size / 10) {
      send(agent, part)
      wait(1s)
    }

    wait(tick * 3)
  })
}

test "a storm that never ends leaves one alert for each device that it took, and no others" (
  seed: Seed,
) {
  set_time_limit(5m)
  with_real_hubs(seed, (admin, agent, real, rng) => {
    real.plug_some(edit rng, 100)
    before = copy real
    send(agent, real.take_news())
    real.reset(0)
    real.plug_some(edit rng, rng.below(40))

    // All of the news arrives in time, and the faulty hub never stops.
    arrivals = jumbled(edit rng, real.take_news())
    var generation = 0
    for part in arrivals.chunks(1 + arrivals.size / 5) {
      generation += 1
      send(agent, part + [faulty_reset(generation)])
      wait(1s * rng.below(10))
    }

    for _ in 0..2 {
      until = Clock.now() + longest_wait
      while Clock.now() < until {
        generation += 1
        send(agent, [faulty_reset(generation)])
        wait(min(1s + 1s * rng.below(9), until - Clock.now()))
      }

      expect_alerts_for(admin, real.lost_since(before))
    }
  })
}

test "a power cut leaves one alert for each hub that it killed, and for all that was on it" (
  seed: Seed,
) {
  set_time_limit(5m)
  with_real_hubs(seed, (admin, agent, real, rng) => {
    for hub in 1..=2 { real.plug(hub, 0, hub) }
    real.plug_some(edit rng, 100)
    send(agent, real.take_news())
    if rng.below(2) == 0 {
      real.unplug(3)  // This is on purpose.
      send(agent, real.take_news_with_repeats())
      wait(tick * 3)
    }

    // The news arrives in any order, but all of it within the settle time.
    before = copy real
    var hubs = real.plugged.keys().filter(it => it < real_hubs.hub_count and real.is_live(it))
    rng.shuffle(edit hubs)
    for hub in hubs {
      real.unplug(hub)
      send(agent, real.take_news_with_repeats())
      wait(1s * rng.below(3))
    }

    // Another hub's storm may come and go before the power is back.
    wait(tick * 3)
    if rng.below(2) == 0 { send(agent, [faulty_reset(1)]) }
    wait(tick * (3 + rng.below(10)))
    expect alerts_of(admin, 1).is_empty()

    survivor = 1 + rng.below(2)
    real.power_up(survivor, before.plugged[survivor])
    for part in jumbled(edit rng, real.take_news()).chunks(1 + rng.below(3)) { send(agent, part) }

    wait(tick * 3)
    expect_alerts_for(admin, real.lost_since(before))
  })
}

// Unplugs each device that's below an unplugged hub, one time in three.
fn RealHubs.take_some_away(edit self, edit rng: random.Rng) {
  for device in @plugged.keys() {
    if not @is_live(device) and rng.below(3) == 0 { @unplug(device) }
  }
}

test "a device that a storm took has an open alert until it's back, however its hub is replugged" (
  seed: Seed,
) {
  set_time_limit(5m)
  with_real_hubs(seed, (admin, agent, real, rng) => {
    real.plug(1, 0, 1)
    real.plug_some(edit rng, 100)
    send(agent, real.take_news())
    var missing = real.plugged.keys().filter(device => real.is_below(device, 1))
    real.unplug(1)
    send(agent, real.take_news_with_repeats() + [faulty_reset(1)])
    wait(tick * 3)
    if rng.below(2) == 0 {
      expect admin.post("/repairs/1/acknowledge", "").status() == 200
    }

    for _ in 0..4 {
      real.take_some_away(edit rng)
      for port in [1 + rng.below(real_hubs.port_count), 1] { real.plug(1, 0, port) }
      real.plug(1 + rng.below(real_hubs.hub_count - 1), 0, 1 + rng.below(real_hubs.port_count))

      // The hub's own news is first, and the rest may take any time.
      news = real.take_news()
      for message in news.first_items(1) + jumbled(edit rng, news) {
        send(agent, [message])
        wait(10ms + tick * 4 * (rng.below(4) / 3))
        if rng.below(8) == 0 { expect lab.clear(admin, 1, "{Clock.now()}").status() == 200 }
      }

      wait(tick * 5)
      missing.retain(device => not real.is_live(device))
      expect_alerts_for(admin, missing, "open")

      real.unplug(1 + rng.below(real_hubs.hub_count - 1))
      send(agent, real.take_news())
    }
  })
}

test "a storm raises no alert for what was unplugged on purpose before it" (seed: Seed) {
  set_time_limit(5m)
  with_real_hubs(seed, (admin, agent, real, rng) => {
    real.plug_some(edit rng, 100)
    send(agent, real.take_news())
    for _ in 0..4 {
      hub = rng.choice(
        real.plugged.keys().filter(it => it < real_hubs.hub_count and real.is_live(it))
      ) else break
      (parent, port) = real.plugged[hub]
      real.unplug(hub)
      unplugging = real.take_news()
      send(agent, unplugging)
      wait(tick * rng.below(5))

      real.take_some_away(edit rng)
      real.plug(hub, parent, port)
      news = unplugging + real.take_news()
      for part in jumbled(edit rng, news).chunks(1 + rng.below(12)) { send(agent, part) }

      wait(tick * 3)
    }

    before = copy real
    real.reset(rng.below(real_hubs.hub_count))
    send(agent, real.take_news() + [faulty_reset(1)])
    wait(tick * 3)
    expect_alerts_for(admin, real.lost_since(before))
  })
}
