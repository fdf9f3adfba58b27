// Helpers for the tests that play drawn events on the model of real hubs, and send its agent's
// messages to the real server.
import json
import random
import server/scenarios { TestClient }
import ./lab
import ./messages { Generation, Notification, Reset }
import ./real_hubs { Message, RealHubs }

// A run takes a few seconds. Widen this for a longer search.
pub type Seed = Int where 0 <= it < 24

// Things happen at ticks. A storm settles between two of them, so the job's delay doesn't show.
pub const tick = 4s
pub const settle_time = 10s

// While a storm goes on, an alert comes after five to seven times the settle time.
pub const shortest_wait = 50s
pub const longest_wait = 70s

// Adds a host that has declared the model's hubs, and returns its agent.
pub fn add_modeled_host(admin: TestClient, name: Str) -> TestClient {
  agent = lab.add_host(admin, name)
  lab.declare(agent, real_hubs.declarations())
  agent
}

// Starts a server with one such host. The scene is given the admin, the agent, the host's real
// hubs with nothing plugged in, and what to draw from.
pub fn with_real_hubs(
  seed: Seed,
  settles_after: Duration = settle_time,
  scene: fn(TestClient, TestClient, edit RealHubs, edit random.Rng),
) {
  lab.with_settle_time(settles_after, () => {
    admin = lab.log_in("admin")
    var real = RealHubs {}, rng = random.new(u64(seed))
    scene(admin, add_modeled_host(admin, "bench-1"), edit real, edit rng)
  })
}

// Sends the messages as one upload.
pub fn send(agent: TestClient, news: [Message]) {
  var resets = List<Reset>(), notifications = List<Notification>()
  for message in news {
    match message {
      :reset(reset) => resets.push(reset)
      :notification(notification) => notifications.push(notification)
    }
  }

  lab.upload(agent, resets, notifications)
}

// A hub that has nothing to do with the others.
pub fn faulty_reset(generation: Generation) -> Message {
  :reset(Reset { hub: "faulty", generation })
}

pub data Place { hub: Text, port: Int }

pub fn place_in(item: json.Node) -> Place {
  Place { hub: item.at("hub").text(), port: item.at("port").int() }
}

pub data Alert {
  device: Text,
  place: Place,
  has_returned: Bool = false,
  is_acknowledged: Bool = false,
}

pub fn Alert.is_open(self) -> Bool { not @has_returned and not @is_acknowledged }

// Oldest first.
pub fn alerts_of(admin: TestClient, host_id: Int, show: Str = "all") -> List<Alert> {
  page = json.parse(admin.get("/alerts?show={show}&host_id={host_id}&limit=100").body)
  expect page.at("next").opt_text() is none
  var alerts = List<Alert>()
  for item in page.at("items").items() {
    alerts.insert(0, Alert {
      device: item.at("device").text(),
      place: place_in(item),
      has_returned: item.at("returned_at").opt_text() is not none,
      is_acknowledged: item.at("acknowledged_at").opt_text() is not none,
    })
  }

  alerts
}

pub fn tree_of(admin: TestClient, host_id: Int) -> Map<Text, Place> {
  reply = json.parse(admin.get("/hosts/{host_id}/tree").body)
  var places = Map<Text, Place>()
  for item in reply.at("devices").items() {
    if item.at("depth").int() > 0 { places[item.at("device").text()] = place_in(item) }
  }

  places
}
