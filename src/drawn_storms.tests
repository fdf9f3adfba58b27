// Plays drawn storms on the real server, and checks when its alerts open and close.
import json
import keys { KeyChecks }
import random
import server/scenarios { TestClient, kill, start, wait }
import server/test_db
import ./real_hubs { RealHubs, Message }
import ./lab
import ./messages { Generation, Notification, Reset }

with scenarios
with Keys, KeyChecks = lab.database_keys()

// Things happen at ticks. A storm settles between two of them, so the job's delay doesn't show.
const tick = 4s
const settle_time = 10s
const ticks_within_settle_time = 2

// While a storm goes on, an alert comes after five to seven times the settle time.
const shortest_wait = 50s
const longest_wait = 70s

// A run takes a few seconds. Widen this for a longer search.
type Seed = Int where 0 <= it < 24

pub fn add_host(admin: TestClient, name: Str) -> TestClient {
  agent = lab.add_host(admin, name)
  hubs = json.object().put("hubs", real_hubs.declarations()).finish()
  expect agent.post("/uploads", hubs).status() == 200
  agent
}

pub fn upload(agent: TestClient, sent: [Message]) {
  var resets = List<Reset>(), notifications = List<Notification>()
  for message in sent {
    match message {
      :reset(reset) => resets.push(reset)
      :notification(notification) => notifications.push(notification)
    }
  }

  body = json.object().put("resets", resets).put("notifications", notifications).finish()
  expect agent.post("/uploads", body).status() == 200
}

data Alert { device: Text, place: Place, has_returned: Bool = false, is_acknowledged: Bool = false }
pub data Place { hub: Text, port: Int }

fn Alert.is_open(self) -> Bool { not @has_returned and not @is_acknowledged }

pub fn place_in(item: json.Node) -> Place {
  Place { hub: item.at("hub").text(), port: item.at("port").int() }
}

// Oldest first.
fn alerts_of(admin: TestClient, host_id: Int, show: Str = "all") -> List<Alert> {
  page = json.parse(admin.get("/alerts?show={show}&host_id={host_id}&limit=100").body)
  expect page.at("next").opt_text() is none
  var alerts = List<Alert>()
  for item in page.at("items").items() {
    alerts.insert(0, Alert {
      device: item.at("device").text(),
      place: place_in(item),
      has_returned: item.at("returned_at").opt_text() is not none,
      is_acknowledged: item.at("acknowledged_at").opt_text() is not none,
    })
  }

  alerts
}

pub fn tree_of(admin: TestClient, host_id: Int) -> Map<Text, Place> {
  reply = json.parse(admin.get("/hosts/{host_id}/tree").body)
  var places = Map<Text, Place>()
  for item in reply.at("devices").items() {
    if item.at("depth").int() > 0 { places[item.at("device").text()] = place_in(item) }
  }

  places
}

// ## What a technician needs, said of the real hubs

test "a storm leaves one open alert for each device that it took, and none for the rest" (
  seed: Seed,
) {
  set_time_limit(5m)
  lab.with_settle_time(settle_time, () => {
    admin = lab.log_in("admin")
    agent = add_host(admin, "bench-1")
    var rng = random.new(u64(seed)), real = RealHubs {}
    for _ in 0..30 { real.act(edit rng) }
    upload(agent, real.take_news())
    for _ in 0..4 {
      wait(tick * 3)
      (before, earlier) = (copy real, alerts_of(admin, 1))
      real.reset(rng.below(2) * rng.below(real_hubs.hub_count))
      for _ in 0..rng.below(40) { real.act(edit rng) }
      news = real.take_news()
      is_storm = news.any(message => message is :reset(_))

      // The news arrives in any order, but all of it within the settle time.
      arrivals = real_hubs.jumbled(edit rng, news)
      for part in arrivals.chunks(1 + arrivals.size / 8) {
        upload(agent, part)
        wait(1s)
      }

      wait(tick * 3)
      alerts = alerts_of(admin, 1)
      for device in 1..real_hubs.device_count {
        raised = alerts[earlier.size..].count(alert => alert.device == "{device}")
        open = alerts.count(alert => alert.device == "{device}" and alert.is_open())
        if real.is_live(device) {
          expect raised == 0 and open == 0
        } else if before.is_live(device) and is_storm {
          expect raised == 1 and open == 1
        } else {
          expect open <= 1 and (is_storm or raised == 0)
        }
      }

      shown = tree_of(admin, 1)
      for part in real_hubs.jumbled(edit rng, real.sent).chunks(40) { upload(agent, part) }
      expect alerts_of(admin, 1) == alerts and tree_of(admin, 1) == shown
    }
  })
}

// Hub 1 loses its power, with most of the devices below it, and comes back with some of them.
fn check_power_cut(seed: Seed, report_cut: fn(TestClient, edit RealHubs, edit random.Rng)) {
  lab.with_settle_time(settle_time, () => {
    admin = lab.log_in("admin")
    agent = add_host(admin, "bench-1")
    var rng = random.new(u64(seed)), real = RealHubs {}
    real.plug(1, 0, 1)
    real.plug_some(edit rng, 100)
    before = copy real
    upload(agent, real.take_news())
    report_cut(agent, edit real, edit rng)
    wait(tick * rng.below(10))

    real.power_up(1, before.plugged[1])
    real.plug_some(edit rng, rng.below(20))
    for part in real_hubs.jumbled(edit rng, real.take_news()).chunks(1 + rng.below(3)) {
      upload(agent, part)
    }

    wait(tick * 3)
    lost = before.plugged.keys().filter(device => not real.is_live(device))
    expect alerts_of(admin, 1).map(alert => alert.device).sorted()
      == lost.map(device => "{device}").sorted()
  })
}

test "a power cut of any length leaves one alert for each device that it took, at any depth" (
  seed: Seed,
) {
  set_time_limit(5m)
  check_power_cut(seed, (agent, real, _) => {
    real.unplug(1)
    upload(agent, real.take_news())
  })
}

test "a power cut leaves one alert for each device it took, whichever port is reported first" (
  seed: Seed,
) {
  set_time_limit(5m)
  check_power_cut(seed, (agent, real, rng) => {
    var below = real.plugged.keys().filter(device => real.is_below(device, 1))
    rng.shuffle(edit below)
    for device in below { real.unplug(device) }
    real.unplug(1)

    // The news arrives in any order, but all of it within the settle time.
    arrivals = real_hubs.jumbled(edit rng, real.take_news())
    for part in arrivals.chunks(1 + arrivals.size / 10) {
      upload(agent, part)
      wait(1s)
    }

    wait(tick * 3)
  })
}

// A hub that has nothing to do with the others.
fn faulty_reset(generation: Generation) -> Message { :reset(Reset { hub: "faulty", generation }) }

test "a storm that never ends leaves one alert for each device that it took, and no others" (
  seed: Seed,
) {
  set_time_limit(5m)
  lab.with_settle_time(settle_time, () => {
    admin = lab.log_in("admin")
    agent = add_host(admin, "bench-1")
    var rng = random.new(u64(seed)), real = RealHubs {}
    real.plug_some(edit rng, 100)
    before = copy real
    upload(agent, real.take_news())
    real.reset(0)
    real.plug_some(edit rng, rng.below(40))
    lost = before.plugged.keys().filter(device => not real.is_live(device))

    // All of the news arrives in time, and the faulty hub never stops.
    arrivals = real_hubs.jumbled(edit rng, real.take_news())
    var generation = 0
    for part in arrivals.chunks(1 + arrivals.size / 5) {
      generation += 1
      upload(agent, part + [faulty_reset(generation)])
      wait(1s * rng.below(10))
    }

    for _ in 0..2 {
      until = Clock.now() + longest_wait
      while Clock.now() < until {
        generation += 1
        upload(agent, [faulty_reset(generation)])
        wait(min(1s + 1s * rng.below(9), until - Clock.now()))
      }

      expect alerts_of(admin, 1).map(alert => alert.device).sorted()
        == lost.map(device => "{device}").sorted()
    }
  })
}

test "a power cut leaves one alert for each hub that it killed, and for all that was on it" (
  seed: Seed,
) {
  set_time_limit(5m)
  lab.with_settle_time(settle_time, () => {
    admin = lab.log_in("admin")
    agent = add_host(admin, "bench-1")
    var rng = random.new(u64(seed)), real = RealHubs {}
    for hub in 1..=2 { real.plug(hub, 0, hub) }
    real.plug_some(edit rng, 100)
    upload(agent, real.take_news())
    if rng.below(2) == 0 {
      real.unplug(3)  // This is on purpose.
      upload(agent, real.take_news_with_repeats())
      wait(tick * 3)
    }

    // The news arrives in any order, but all of it within the settle time.
    before = copy real
    var hubs = real.plugged.keys().filter(it => it < real_hubs.hub_count and real.is_live(it))
    rng.shuffle(edit hubs)
    for hub in hubs {
      real.unplug(hub)
      upload(agent, real.take_news_with_repeats())
      wait(1s * rng.below(3))
    }

    // Another hub's storm may come and go before the power is back.
    wait(tick * 3)
    if rng.below(2) == 0 { upload(agent, [faulty_reset(1)]) }
    wait(tick * (3 + rng.below(10)))
    expect alerts_of(admin, 1).is_empty()

    survivor = 1 + rng.below(2)
    real.power_up(survivor, before.plugged[survivor])
    for part in real_hubs.jumbled(edit rng, real.take_news()).chunks(1 + rng.below(3)) {
      upload(agent, part)
    }

    wait(tick * 3)
    lost = before.plugged.keys().filter(it => before.is_live(it) and not real.is_live(it))
    expect alerts_of(admin, 1).map(alert => alert.device).sorted()
      == lost.map(device => "{device}").sorted()
  })
}

// Unplugs each device that's below an unplugged hub, one time in three.
fn RealHubs.take_some_away(edit self, edit rng: random.Rng) {
  for device in @plugged.keys() {
    if not @is_live(device) and rng.below(3) == 0 { @unplug(device) }
  }
}

test "a device that a storm took has an open alert until it's back, however its hub is replugged" (
  seed: Seed,
) {
  set_time_limit(5m)
  lab.with_settle_time(settle_time, () => {
    admin = lab.log_in("admin")
    agent = add_host(admin, "bench-1")
    var rng = random.new(u64(seed)), real = RealHubs {}
    real.plug(1, 0, 1)
    real.plug_some(edit rng, 100)
    upload(agent, real.take_news())
    var missing = real.plugged.keys().filter(device => real.is_below(device, 1))
    real.unplug(1)
    upload(agent, real.take_news_with_repeats() + [faulty_reset(1)])
    wait(tick * 3)
    if rng.below(2) == 0 {
      expect admin.post("/repairs/1/acknowledge", "").status() == 200
    }

    for _ in 0..4 {
      real.take_some_away(edit rng)
      for port in [1 + rng.below(real_hubs.port_count), 1] { real.plug(1, 0, port) }
      real.plug(1 + rng.below(real_hubs.hub_count - 1), 0, 1 + rng.below(real_hubs.port_count))

      // The hub's own news is first, and the rest may take any time.
      news = real.take_news()
      for message in news.first_items(1) + real_hubs.jumbled(edit rng, news) {
        upload(agent, [message])
        wait(10ms + tick * 4 * (rng.below(4) / 3))
        if rng.below(8) == 0 { expect lab.clear(admin, 1, "{Clock.now()}").status() == 200 }
      }

      wait(tick * 5)
      missing.retain(device => not real.is_live(device))
      expect alerts_of(admin, 1, "open").map(alert => alert.device).sorted()
        == missing.map(device => "{device}").sorted()

      real.unplug(1 + rng.below(real_hubs.hub_count - 1))
      upload(agent, real.take_news())
    }
  })
}

test "a storm raises no alert for what was unplugged on purpose before it" (seed: Seed) {
  set_time_limit(5m)
  lab.with_settle_time(settle_time, () => {
    admin = lab.log_in("admin")
    agent = add_host(admin, "bench-1")
    var rng = random.new(u64(seed)), real = RealHubs {}
    real.plug_some(edit rng, 100)
    upload(agent, real.take_news())
    for _ in 0..4 {
      hub = rng.choice(
        real.plugged.keys().filter(it => it < real_hubs.hub_count and real.is_live(it))
      ) else break
      (parent, port) = real.plugged[hub]
      real.unplug(hub)
      unplugging = real.take_news()
      upload(agent, unplugging)
      wait(tick * rng.below(5))

      real.take_some_away(edit rng)
      real.plug(hub, parent, port)
      news = unplugging + real.take_news()
      for part in real_hubs.jumbled(edit rng, news).chunks(1 + rng.below(12)) {
        upload(agent, part)
      }

      wait(tick * 3)
    }

    before = copy real
    real.reset(rng.below(real_hubs.hub_count))
    upload(agent, real.take_news() + [faulty_reset(1)])
    wait(tick * 3)
    lost =
      before.plugged.keys().filter(device => before.is_live(device) and not real.is_live(device))
    expect alerts_of(admin, 1).map(alert => alert.device).sorted()
      == lost.map(device => "{device}").sorted()
  })
}

// ## NOTES.md's rules, for someone who watches the tree after each upload

data Watch {
  shown: Map<Text, Place> = Map(),
  generations: Map<Text, Int> = Map(),
  resets_at: List<Int> = [],  // The ticks of this storm's resets.
  settled_at: Int = 0,
  gone: Map<Text, Departure> = Map(),
  returns: List<Return> = [],
  numbers: Map<Text, Int> = Map(),  // The highest that has named each device.
  // Their alerts closed only because a hub above them showed, and this is that hub's number.
  in_doubt: Map<Text, Int> = Map(),
  alerts: List<Alert> = [],
}

data Departure {
  at: Int,
  place: Place,
  is_with_hub: Bool = false,
  hub_back_at: Int? = none,
  is_on_purpose: Bool = false,
  due_since: Int? = none,
  has_alert: Bool = false,
}

data Return { left_at: Int, back_at: Int }

fn is_hub(device: Str) -> Bool {
  real_hubs.declarations().any(declaration => declaration.hub == device)
}

fn Watch.see(edit self, now: Int, sent: [Message], shown: Map<Text, Place>) {
  for device in @gone.keys() { @gone[device].is_on_purpose = @is_on_purpose(device, now) }

  for message in sent.sorted_by(message => message is :notification(_)) {
    (hub, generation) = match message {
      :reset(reset) => (reset.hub, reset.generation)
      :notification(news) => (news.hub, news.parent_generation)
    }

    if generation > (@generations.get(hub) else 0) {
      @generations[hub] = generation
      @resets_at.push(now)
    }

    if generation < (@generations.get(hub) else 0) { continue }
    if message is :notification(news) and news.device is some(device) {
      @numbers[device] = max(news.sequence, @numbers.get(device) else 0)
    }
  }

  @in_doubt.retain((device, number) => not @shown.has(device) or @numbers[device] < number)
  for device, left in @gone {
    if is_hub(device) and shown.has(device) {
      @returns.push(Return { left_at: left.at, back_at: now })
    }
  }

  for device, place in @shown { @gone[device] = Departure { at: now, place } }
  @gone.retain((device, _) => not shown.has(device))
  for _, edit left in @gone {
    has_hub_left = @shown.has(left.place.hub) and not shown.has(left.place.hub)
    if has_hub_left and now - left.at <= ticks_within_settle_time { left.is_with_hub = true }
    if left.is_with_hub and shown.has(left.place.hub) {
      left.hub_back_at = left.hub_back_at else now
    }
  }

  returned = shown.keys().filter(device => not @shown.has(device))
  @shown = shown
  for device in returned {
    was_in_doubt = @in_doubt.swap_remove(device) is not none
    if was_in_doubt or @alerts.any(alert => alert.device == device and alert.is_open()) {
      number = @highest_number_down_to(device)
      if number > @numbers[device] { @in_doubt[device] = number }
    }
  }

  for edit alert in @alerts {
    if @shown.has(alert.device) { alert.has_returned = true }
  }
}

fn Watch.highest_number_down_to(self, device: Text) -> Int {
  place = @shown.get(device) else return 0
  max(@numbers[device], @highest_number_down_to(place.hub))
}

fn Watch.add_alert(edit self, device: Text) {
  @alerts.push(Alert { device, place: @gone[device].place })
  @gone[device].has_alert = true
  _ = @in_doubt.swap_remove(device)
}

fn Watch.pass_time(edit self, now: Int, listed: [Alert]) {
  has_settled = @resets_at.last() is some(latest) and now - latest > ticks_within_settle_time
  still_missing = @gone.filter((device, left) => {
    @in_doubt.has(device) and now - left.at > ticks_within_settle_time
  })

  var lost = @gone.keys().filter(name => still_missing.has(name) or (has_settled and @is_due(name)))
  lost.retain(device => not @gone[device].has_alert)
  lost.sort()

  // Those that need no storm have their own times within a tick.
  if not still_missing.is_empty() {
    lost.sort_by(device => listed.find_last_where(alert => alert.device == device) else 0)
  }

  for device in lost { @add_alert(device) }
  if has_settled {
    @resets_at.clear()
    @settled_at = now
  }
}

// An alert may come at any time within its limits, so this takes each one as the server lists it.
fn Watch.check_alerts(edit self, now: Int, listed: [Alert]) {
  for device in @gone.keys() {
    is_due = not @resets_at.is_empty() and not @gone[device].has_alert and @is_due(device)
    @gone[device].due_since = if is_due { some(@gone[device].due_since else now) } else { none }
  }

  for alert in listed[min(@alerts.size, listed.size)..] {
    left = @gone.get(alert.device) else break
    expect tick * (now - (left.due_since else now)) >= shortest_wait
    @add_alert(alert.device)
    @gone[alert.device].due_since = none
  }

  expect listed == @alerts
  for _, left in @gone {
    expect tick * (now - (left.due_since else now)) <= longest_wait
  }
}

// The hub that it left along with came back, and no storm began in time for that to be from a cut.
fn Watch.is_on_purpose(self, device: Text, now: Int) -> Bool {
  left = @gone.get(device) else return false
  if left.is_on_purpose or not left.is_with_hub { return left.is_on_purpose }
  back_at = left.hub_back_at else return @is_on_purpose(left.place.hub, now)
  (@resets_at.first() else now) - back_at > ticks_within_settle_time
}

// Only a hub's return can make a later storm count a device that an earlier one has passed over.
fn Watch.may_be_alerted(self) -> List<Text> {
  @gone
    .filter((device, left) => {
      if left.has_alert or left.is_on_purpose { return @in_doubt.has(device) }
      is_hub(device) or left.is_with_hub or left.at >= @settled_at or @in_doubt.has(device)
    })
    .keys()
    .sorted()
}

fn Watch.is_due(self, device: Text) -> Bool {
  left = @gone.get(device) else return false
  if left.is_on_purpose { return false }
  since = @resets_at[0] - ticks_within_settle_time
  was_in_cut = @returns.any(other => {
    other.back_at >= since and (left.at - other.left_at).abs() <= ticks_within_settle_time
  })

  left.at >= since
    or (is_hub(device) and was_in_cut)
    or (left.is_with_hub and (left.hub_back_at is not none or @is_due(left.place.hub)))
}

// One host's real hubs, its agent's messages that are still on their way, and its watcher.
data Host {
  id: Int,
  agent: TestClient,
  real: RealHubs = RealHubs {},
  on_the_way: List<Message> = [],
  delivered: List<Message> = [],
  watch: Watch = Watch {},
  faulty_ticks: List<Int> = [],
}

fn Host.deliver(edit self, admin: TestClient, now: Int, sent: [Message]) {
  upload(@agent, sent)
  @watch.see(now, sent, tree_of(admin, @id))
  @watch.check_alerts(now, alerts_of(admin, @id))
  @delivered.extend(sent)
}

// What happens to a host's real hubs in one tick.
type Events = fn(edit RealHubs, edit random.Rng)

fn Host.play_tick(edit self, edit rng: random.Rng, admin: TestClient, now: Int, events: Events) {
  events(edit @real, edit rng)
  @on_the_way.extend(real_hubs.jumbled(edit rng, @real.take_news()))
  rng.shuffle(edit @on_the_way)
  for _ in 0..rng.below(3) {
    sent = @on_the_way.split_off(rng.below(1 + @on_the_way.size / 2))
    if sent.is_empty() { break }
    @deliver(admin, now, sent)
  }

  if @faulty_ticks.has(now) { @deliver(admin, now, [faulty_reset(now)]) }

  if rng.below(3) == 0 {
    upload(@agent, @delivered.last_items(50).filter(_ => rng.below(2) == 0))
    expect tree_of(admin, @id) == @watch.shown
  }

  if rng.below(8) == 0 and not @watch.alerts.is_empty() {
    id = admin.get("/alerts?show=all&host_id={@id}&limit=1").int_at("items.0.id")
    expect admin.post("/alerts/{id}/acknowledge", "").status() == 200
    @watch.alerts[@watch.alerts.size - 1].is_acknowledged = true
  }
}

// Returns the ticks at which a faulty hub resets. It may stop before the test does.
fn draw_faulty_ticks(edit rng: random.Rng) -> List<Int> {
  var ticks: List<Int> = [1 + rng.below(12)]
  for i in 0..(10 + rng.below(20)) { ticks.push(ticks[i] + 1 + rng.below(2)) }
  ticks
}

fn check_rules(seed: Seed, has_faulty_hub: Bool, events: Events) {
  lab.with_settle_time(settle_time, () => {
    admin = lab.log_in("admin")
    var rng = random.new(u64(seed)), hosts = List<Host>()
    for id in 1..=2 {
      faulty_ticks: List<Int> = if has_faulty_hub { draw_faulty_ticks(edit rng) } else { [] }
      hosts.push(Host { id, agent: add_host(admin, "bench-{id}"), faulty_ticks })
    }

    began = Clock.now()
    for now in 1..=40 {
      wait(began + tick * now - Clock.now())
      for edit host in hosts {
        host.watch.pass_time(now, alerts_of(admin, host.id))
        host.play_tick(edit rng, admin, now, events)
        host.watch.check_alerts(now, alerts_of(admin, host.id))
      }

      if rng.below(20) == 0 {
        kill()
        start([])
      }
    }

    for edit host in hosts {
      // A reset makes the server forget what was unplugged on purpose.
      host.deliver(admin, 40, [faulty_reset(1_000)])
      expect alerts_of(admin, host.id, "open") == host.watch.alerts.filter(alert => alert.is_open())
      kept = test_db.rows(
        "select device from absence where host_id = {host.id} and not is_closed order by device"
      )
      expect kept.filter_map(row => row[0]) == host.watch.may_be_alerted()
    }
  })
}

test "alerts open and close as the rules say, whenever the news arrives" (seed: Seed) {
  set_time_limit(5m)
  check_rules(seed, has_faulty_hub: false, (real, rng) => {
    if rng.below(2) == 0 {
      for _ in 0..rng.below(12) { real.act(edit rng) }
    }
  })
}

// Unplugs one of the deepest devices, or a hub with all that's on it.
fn RealHubs.cut(edit self, edit rng: random.Rng) {
  live = @plugged.keys().filter(device => @is_live(device))
  deepest = live.max_by(device => live.count(hub => @is_below(device, hub))) else return
  @unplug(if rng.below(3) > 0 { deepest } else { live[rng.below(live.size)] })
}

// Trees are taken apart from the bottom, and a hub is likelier to come back than its devices.
fn RealHubs.come_and_go(edit self, edit rng: random.Rng) {
  if @sent.is_empty() { return @plug_some(edit rng, 100) }
  match rng.below(16) {
    0 => @reset(rng.below(real_hubs.hub_count))
    1 => @plug_some(edit rng, 12)
    2..=5 => @plug(1 + rng.below(real_hubs.hub_count - 1), 0, 1 + rng.below(real_hubs.port_count))
    6..=12 => @cut(edit rng)
    else => {}
  }
}

test "alerts keep to the rules when hubs leave just after their devices" (seed: Seed) {
  set_time_limit(5m)
  check_rules(seed, has_faulty_hub: false, (real, rng) => real.come_and_go(edit rng))
}

test "alerts keep to the rules while a faulty hub keeps resetting" (seed: Seed) {
  set_time_limit(5m)
  check_rules(seed, has_faulty_hub: true, (real, rng) => real.come_and_go(edit rng))
}
