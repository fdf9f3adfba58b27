// Plays drawn storms, repairs, acknowledgements and clearings on the real server, beside a slow
// model of the rules in README.md. The model takes the tree and each new alert from the server.
import json
import keys { KeyChecks }
import random
import server/scenarios { TestClient, wait }
import ./drawn_lab { Place, Seed, place_in, send, tree_of, with_real_hubs }
import ./lab
import ./real_hubs { RealHubs }

with scenarios
with Keys, KeyChecks = lab.database_keys()

type State = open | set_aside(Int) | closed | returned

// `closed_in` is the round that closed it, unless it's open.
data Alert { id: Int, device: Text, place: Place, state: State, closed_in: Int? = none }
data Repair { id: Int, open: Int, path: List<Place> }

// Its alerts are newest first.
data Model { tree: Map<Text, Place> = Map(), alerts: List<Alert> = [], last_id: Int = 0 }

fn Model.missing(self) -> List<Alert> { @alerts.filter(alert => alert.state is not :returned) }

fn Model.is_behind(self, one: Alert, other: Alert) -> Bool {
  other.state is not :returned
    and (one.place.hub == other.device
      or @missing().any(hub => one.place.hub == hub.device and @is_behind(hub, other)))
}

// It's empty unless `id` is a cause.
fn Model.repair(self, id: Int) -> List<Alert> {
  missing = @missing()
  cause = missing.first_where(alert => alert.id == id) else return []
  if missing.any(other => @is_behind(cause, other)) { return [] }
  missing.filter(alert => alert.id == id or @is_behind(alert, cause))
}

fn Model.path(self, last: Place) -> List<Place> {
  if last.hub == "0" { return [last] }
  @path(@tree.get(last.hub) else return []) + [last]
}

fn Model.repairs(self) -> List<Repair> {
  @alerts.filter_map(cause => {
    open = @repair(cause.id).count(alert => alert.state is :open)
    if open == 0 { return none }
    Repair { id: cause.id, open, path: @path(cause.place) }
  })
}

// Returns how many alerts that closes, or none if `id` isn't a cause.
fn Model.acknowledge_repair(edit self, id: Int) -> Int? {
  repair = @repair(id)
  if repair.is_empty() { return none }
  for edit alert in @alerts {
    if alert.state is :open and repair.has(alert) {
      alert.state = if alert.id == id { :closed } else { :set_aside(id) }
    }
  }

  repair.count(alert => alert.state is :open)
}

fn Model.see_tree(edit self, tree: Map<Text, Place>) {
  filled = tree.filter((device, place) => @tree.get(device) != place).values()
  @tree = tree
  for edit alert in @alerts {
    if tree.has(alert.device) { alert.state = :returned }
  }

  for at, alert in copy @alerts {
    :set_aside(id) = alert.state else continue
    cause = @alerts.first_where(other => other.id == id)
      else panic("a cause that's waited for isn't cleared")
    if not @is_behind(alert, cause) or filled.has(cause.place) { @alerts[at].state = :open }
  }
}

fn Model.see_new_alerts(edit self, admin: TestClient) {
  page = json.parse(admin.get("/alerts?show=all").body)
  expect page.at("next").opt_text() is none
  var new = List<Alert>()
  for item in page.at("items").items() {
    (id, device) = (item.at("id").int(), item.at("device").text())
    if @alerts.any(alert => alert.id == id) { continue }
    expect id > @last_id and not @missing().any(alert => alert.device == device)
    new.push(Alert { id, device, place: place_in(item), state: :open })
  }

  @alerts = new + @alerts
  @last_id = new.first()?.id else @last_id
}

fn Model.note_closings(edit self, round: Int) {
  for edit alert in @alerts {
    alert.closed_in = if alert.state is :open { none } else { alert.closed_in else round }
  }
}

// Whether an open alert is behind it, or it's set aside, or is the cause of one that is, or lies
// between the two.
fn Model.is_needed(self, alert: Alert) -> Bool {
  @alerts.any(waiting => {
    if waiting.state is :open { return @is_behind(waiting, alert) }
    :set_aside(id) = waiting.state else return false
    is_in_its_repair =
      alert.id == id or @alerts.any(cause => cause.id == id and @is_behind(alert, cause))
    waiting == alert or (@is_behind(waiting, alert) and is_in_its_repair)
  })
}

// Clears up to the start of a round, and returns how many alerts that takes.
fn Model.clear(edit self, round: Int) -> Int {
  cleared = @alerts.filter(alert => {
    alert.closed_in is some(closed_in) and closed_in < round and not @is_needed(alert)
  })

  @alerts.retain(alert => not cleared.has(alert))
  cleared.size
}

fn listed_ids(admin: TestClient, query: Str = "") -> List<Int> {
  var ids = List<Int>()
  for item in json.parse(admin.get("/alerts{query}").body).at("items").items() {
    ids.push(item.at("id").int())
  }

  ids
}

fn listed_repairs(admin: TestClient) -> List<Repair> {
  var repairs = List<Repair>()
  for item in json.parse(admin.get("/repairs").body).at("items").items() {
    var path = List<Place>()
    for step in item.at("path").items() { path.push(place_in(step)) }
    repairs.push(Repair { id: item.at("id").int(), open: item.at("open").int(), path })
  }

  repairs
}

fn Model.check(self, admin: TestClient) {
  (open, repairs) = (listed_ids(admin), listed_repairs(admin))
  expect open == @alerts.filter(alert => alert.state is :open).map(alert => alert.id)
  expect repairs == @repairs()

  // These hold whatever the model takes a repair to be.
  expect repairs.flat_map(repair => listed_ids(admin, "?repair={repair.id}")).sorted()
    == open.sorted()
  expect not @alerts.any(alert => alert.state is :set_aside(_) and @tree.has(alert.place.hub))
}

// Trees are deep, and a hub is likelier to come back than its devices.
fn RealHubs.break_or_mend(edit self, edit rng: random.Rng) {
  hub = 1 + rng.below(real_hubs.hub_count - 1)
  match rng.below(8) {
    0 | 1 => @reset(rng.below(2) * hub)
    2 => @unplug(hub)
    3 => @plug_some(edit rng, 4)
    4 => @plug_some(edit rng, 60)
    else => @plug(hub, rng.below(hub), 1 + rng.below(real_hubs.port_count))
  }
}

fn Model.acknowledge_one(edit self, edit rng: random.Rng, admin: TestClient) {
  id = rng.choice(@alerts.first_items(12))?.id else return
  expect listed_ids(admin, "?show=all&repair={id}") == @repair(id).map(alert => alert.id)
  if rng.below(3) > 0 { return @acknowledge_repair_on(admin, id) }

  expect admin.post("/alerts/{id}/acknowledge", "").status() == 200
  for edit alert in @alerts {
    if alert.id == id and alert.state is not :returned { alert.state = :closed }
  }
}

fn Model.acknowledge_repair_on(edit self, admin: TestClient, id: Int) {
  reply = admin.post("/repairs/{id}/acknowledge", "")
  match @acknowledge_repair(id) {
    some(count) => expect reply.int_at("acknowledged") == count
    none => expect reply.status() == 404
  }
}

// Returns how many it cleared. Whichever those are, technicians have the same work to do.
fn clear_alerts(admin: TestClient, before: Moment) -> Int {
  repairs = admin.get("/repairs").body
  count = lab.clear(admin, 1, "{before}").int_at("alerts")
  expect admin.get("/repairs").body == repairs
  count
}

fn Model.clear_on(edit self, admin: TestClient, round: Int, began_at: Moment) {
  expect clear_alerts(admin, began_at) == @clear(round)
  expect listed_ids(admin, "?show=all") == @alerts.map(alert => alert.id)
}

fn play(seed: Seed, has_clearings: Bool) {
  with_real_hubs(seed, settles_after: 1s, (admin, agent, real, rng) => {
    var model = Model {}, starts = List<Moment>()
    for hub in 1..real_hubs.hub_count { real.plug(hub, hub - 1, 1) }
    real.plug_some(edit rng, 60)
    for round in 0..40 {
      starts.push(Clock.now())
      wait(10ms)
      send(agent, real.take_news())
      model.see_tree(tree_of(admin, 1))
      wait(3s)
      model.see_new_alerts(admin)
      model.note_closings(round)
      model.check(admin)

      if rng.below(2) == 0 { model.acknowledge_one(edit rng, admin) }
      for repair in model.repairs() {
        if repair.open > 1 and rng.below(3) > 0 { model.acknowledge_repair_on(admin, repair.id) }
      }

      model.note_closings(round)
      wait(10ms)
      if has_clearings and rng.below(2) == 0 {
        up_to = max(round + 1 - rng.below(3), 0)
        model.clear_on(admin, up_to, if up_to > round { Clock.now() } else { starts[up_to] })
      }

      for _ in 0..=rng.below(2) { real.break_or_mend(edit rng) }
    }
  })
}

test "repairs split, merge, close and open again as the rules say" (seed: Seed) {
  set_time_limit(5m)
  play(seed, has_clearings: false)
}

test "clearing takes just the alerts that the rules say, and the rest still open again" (
  seed: Seed,
) {
  set_time_limit(5m)
  play(seed, has_clearings: true)
}

test "clearing never changes the listed repairs, in whatever order alerts are acknowledged" (
  seed: Seed,
) {
  set_time_limit(5m)
  with_real_hubs(seed, settles_after: 1s, (admin, agent, real, rng) => {
    real.plug_some(edit rng, 100)
    send(agent, real.take_news())
    real.reset(0)
    send(agent, real.take_news_with_repeats())
    wait(3s)
    if seed % 2 == 0 { expect admin.post("/hosts/1/retire", "").status() == 200 }

    var ids = listed_ids(admin), cleared = 0
    rng.shuffle(edit ids)
    for id in ids {
      expect admin.post("/alerts/{id}/acknowledge", "").status() == 200
      wait(10ms)
      cleared += clear_alerts(admin, Clock.now())
    }

    expect cleared == ids.size
  })
}
