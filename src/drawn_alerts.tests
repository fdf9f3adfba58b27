// Plays drawn events on the real server, with news that may be very late, and checks when its
// alerts open and close against the slow model in watch.tests.
import keys { KeyChecks }
import random
import server/scenarios { TestClient, kill, start, wait }
import server/test_db
import ./drawn_lab { Seed, alerts_of, faulty_reset, send, settle_time, tick, tree_of }
import ./lab
import ./real_hubs { Message, RealHubs, jumbled }
import ./watch { Watch }

with scenarios
with Keys, KeyChecks = lab.database_keys()

// One host's real hubs, its agent's messages that are still on their way, and its watcher.
data Host {
  id: Int,
  agent: TestClient,
  real: RealHubs = RealHubs {},
  on_the_way: List<Message> = [],
  delivered: List<Message> = [],
  watch: Watch = Watch {},
  faulty_ticks: List<Int> = [],
}

fn Host.deliver(edit self, admin: TestClient, now: Int, sent: [Message]) {
  send(@agent, sent)
  @watch.see(now, sent, tree_of(admin, @id))
  @watch.check_alerts(now, alerts_of(admin, @id))
  @delivered.extend(sent)
}

// What happens to a host's real hubs in one tick.
type Events = fn(edit RealHubs, edit random.Rng)

fn Host.play_tick(edit self, edit rng: random.Rng, admin: TestClient, now: Int, events: Events) {
  events(edit @real, edit rng)
  @on_the_way.extend(jumbled(edit rng, @real.take_news()))
  rng.shuffle(edit @on_the_way)
  for _ in 0..rng.below(3) {
    sent = @on_the_way.split_off(rng.below(1 + @on_the_way.size / 2))
    if sent.is_empty() { break }
    @deliver(admin, now, sent)
  }

  if @faulty_ticks.has(now) { @deliver(admin, now, [faulty_reset(now)]) }

  if rng.below(3) == 0 {
    send(@agent, @delivered.last_items(50).filter(_ => rng.below(2) == 0))
    expect tree_of(admin, @id) == @watch.shown
  }

  if rng.below(8) == 0 and not @watch.alerts.is_empty() {
    id = admin.get("/alerts?show=all&host_id={@id}&limit=1").int_at("items.0.id")
    expect admin.post("/alerts/{id}/acknowledge", "").status() == 200
    @watch.alerts[@watch.alerts.size - 1].is_acknowledged = true
  }
}

// Returns the ticks at which a faulty hub resets. It may stop before the test does.
fn draw_faulty_ticks(edit rng: random.Rng) -> List<Int> {
  var ticks: List<Int> = [1 + rng.below(12)]
  for i in 0..(10 + rng.below(20)) { ticks.push(ticks[i] + 1 + rng.below(2)) }
  ticks
}

fn check_rules(seed: Seed, has_faulty_hub: Bool, events: Events) {
  lab.with_settle_time(settle_time, () => {
    admin = lab.log_in("admin")
    var rng = random.new(u64(seed)), hosts = List<Host>()
    for id in 1..=2 {
      faulty_ticks: List<Int> = if has_faulty_hub { draw_faulty_ticks(edit rng) } else { [] }
      hosts.push(Host { id, agent: drawn_lab.add_modeled_host(admin, "bench-{id}"), faulty_ticks })
    }

    began = Clock.now()
    for now in 1..=40 {
      wait(began + tick * now - Clock.now())
      for edit host in hosts {
        host.watch.pass_time(now, alerts_of(admin, host.id))
        host.play_tick(edit rng, admin, now, events)
        host.watch.check_alerts(now, alerts_of(admin, host.id))
      }

      if rng.below(20) == 0 {
        kill()
        start([])
      }
    }

    for edit host in hosts {
      // A reset makes the server forget what was unplugged on purpose.
      host.deliver(admin, 40, [faulty_reset(1_000)])
      expect alerts_of(admin, host.id, "open") == host.watch.alerts.filter(alert => alert.is_open())
      kept = test_db.rows(
        "select device from absence where host_id = {host.id} and not is_closed order by device"
      )
      expect kept.filter_map(row => row[0]) == host.watch.may_be_alerted()
    }
  })
}

test "alerts open and close as the rules say, whenever the news arrives" (seed: Seed) {
  set_time_limit(5m)
  check_rules(seed, has_faulty_hub: false, (real, rng) => {
    if rng.below(2) == 0 {
      for _ in 0..rng.below(12) { real.act(edit rng) }
    }
  })
}

// Unplugs one of the deepest devices, or a hub with all that's on it.
fn RealHubs.cut(edit self, edit rng: random.Rng) {
  live = @plugged.keys().filter(device => @is_live(device))
  deepest = live.max_by(device => live.count(hub => @is_below(device, hub))) else return
  @unplug(if rng.below(3) > 0 { deepest } else { live[rng.below(live.size)] })
}

// Trees are taken apart from the bottom, and a hub is likelier to come back than its devices.
fn RealHubs.come_and_go(edit self, edit rng: random.Rng) {
  if @sent.is_empty() { return @plug_some(edit rng, 100) }
  match rng.below(16) {
    0 => @reset(rng.below(real_hubs.hub_count))
    1 => @plug_some(edit rng, 12)
    2..=5 => @plug(1 + rng.below(real_hubs.hub_count - 1), 0, 1 + rng.below(real_hubs.port_count))
    6..=12 => @cut(edit rng)
    else => {}
  }
}

test "alerts keep to the rules when hubs leave just after their devices" (seed: Seed) {
  set_time_limit(5m)
  check_rules(seed, has_faulty_hub: false, (real, rng) => real.come_and_go(edit rng))
}

test "alerts keep to the rules while a faulty hub keeps resetting" (seed: Seed) {
  set_time_limit(5m)
  check_rules(seed, has_faulty_hub: true, (real, rng) => real.come_and_go(edit rng))
}
