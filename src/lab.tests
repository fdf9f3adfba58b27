// Helpers for the tests that run the real server beside an empty database, on a simulated network
// and clock.
import json
import keys { FakeKeys }
import server/db { Schema }
import server/scenarios { Reply, TestClient, anonymous, as_user, move_clock, wait }
import server/test_db
import ./database
import ./main
import ./messages { Declaration, Generation, Name, Notification, Port, Reset, Sequence }

// ## The server and the clock

// The test database accepts any client, so its password is empty.
pub fn database_keys() -> FakeKeys { FakeKeys.with_keys([("DATABASE_URL", "".bytes)]) }

pub const first_admin: [Str] = ["ADMIN_NAME=admin", "ADMIN_PASSWORD=admin's password"]

// Its settle time is the default, a minute.
pub fn with_server(scene: fn()) {
  test_db.run(main.main, database.Migrations.steps, settings: first_admin, scene)
}

pub fn with_settle_time(time: Duration, scene: fn()) {
  setting = "SETTLE_TIME={time}"
  test_db.run(main.main, database.Migrations.steps, settings: first_admin + [setting[..]], scene)
}

// The same as waiting, but with only the last of the server's polls.
pub fn pass(time: Duration) {
  move_clock(time - 2s)
  wait(2s)
}

// Lets a storm settle, under the default settle time.
pub fn settle() { pass(63s) }

// ## Accounts and hosts

pub fn credentials(name: Str) -> Text {
  json.object().put("name", name).put("password", "{name}'s password").finish()
}

pub fn log_in(name: Str) -> TestClient {
  as_user(name).with_login(anonymous().post("/login", credentials(name)))
}

pub fn add_technician(admin: TestClient, name: Str) -> TestClient {
  expect admin.post("/technicians", credentials(name)).status() == 201
  log_in(name)
}

pub fn remove(client: TestClient, id: Str, password: Str = "admin's password") -> Reply {
  client.post("/technicians/{id}/remove", json.object().put("password", password).finish())
}

pub fn ask_for_key(client: TestClient, host_id: Int, password: Str = "admin's password") -> Reply {
  client.post("/hosts/{host_id}/key", json.object().put("password", password).finish())
}

pub fn clear(
  client: TestClient,
  host_id: Int,
  before: Str,
  password: Str = "admin's password",
) -> Reply {
  client.post(
    "/hosts/{host_id}/clear",
    json.object().put("password", password).put("before", before).finish(),
  )
}

pub fn new_agent(admin: TestClient, host_id: Int) -> TestClient {
  key = ask_for_key(admin, host_id).text_at("key")
  as_user("agent {host_id}").with_header("authorization", "Bearer {key}")
}

// Returns the host's agent. A scene's hosts are numbered from 1.
pub fn add_host(admin: TestClient, name: Str) -> TestClient {
  new_agent(admin, admin.post("/hosts", json.object().put("name", name).finish()).int_at("id"))
}

// ## What an agent sends

pub fn on(
  hub: Name,
  port: Port,
  device: Name?,
  sequence: Sequence,
  generation: Generation = 0,
) -> Notification {
  Notification { hub, port, device, sequence, parent_generation: generation }
}

pub fn reset_of(hub: Name, generation: Generation = 1) -> List<Reset> {
  [Reset { hub, generation }]
}

pub fn notify(agent: TestClient, notifications: List<Notification>) -> Reply {
  agent.post("/uploads", json.object().put("notifications", notifications).finish())
}

pub fn reset(agent: TestClient, hub: Name, generation: Generation) -> Reply {
  agent.post("/uploads", json.object().put("resets", reset_of(hub, generation)).finish())
}

// Unlike `notify` and `reset`, this and `declare` expect a 200, and don't return the reply.
pub fn upload(agent: TestClient, resets: List<Reset>, notifications: List<Notification>) {
  body = json.object().put("resets", resets).put("notifications", notifications).finish()
  expect agent.post("/uploads", body).status() == 200
}

pub fn declare(agent: TestClient, hubs: List<Declaration>, notifications: List<Notification> = []) {
  body = json.object().put("hubs", hubs).put("notifications", notifications).finish()
  expect agent.post("/uploads", body).status() == 200
}

// ## What a technician sees and does

// Returns one field of each item of the list at `path`, with spaces between.
pub fn column(reply: Reply, path: Str, field: Str) -> Text {
  List.filled_by(reply.int_at("{path}.size"), i => reply.text_at("{path}.{i}.{field}")).join(" ")
}

pub fn devices(technician: TestClient, host_id: Int = 1) -> Text {
  column(technician.get("/hosts/{host_id}/tree"), "devices", "device")
}

pub fn alerted(technician: TestClient, query: Str = "") -> Text {
  column(technician.get("/alerts{query}"), "items", "device")
}

// Gives each repair's device, its count of open alerts and its path.
pub fn repairs(technician: TestClient, query: Str = "") -> List<Text> {
  var lines = List<Text>()
  for item in json.parse(technician.get("/repairs{query}").body).at("items").items() {
    var line = "{item.at("device").text()} {item.at("open").int()}"
    for step in item.at("path").items() {
      line.add(" {step.at("hub").text()}/{step.at("port").int()}")
    }

    lines.push(line)
  }

  lines
}

// The id of the device's newest alert.
pub fn alert_id(technician: TestClient, device: Str, host_id: Int = 1) -> Int {
  page = json.parse(technician.get("/alerts?show=all&host_id={host_id}").body)
  for item in page.at("items").items() {
    if item.at("device").text() == device { return item.at("id").int() }
  }

  panic("the device has no alert")
}

pub fn acknowledge_alone(technician: TestClient, device: Str) {
  expect technician.post("/alerts/{alert_id(technician, device)}/acknowledge", "").status() == 200
}

pub fn acknowledge_repair(technician: TestClient, device: Str) -> Reply {
  technician.post("/repairs/{alert_id(technician, device)}/acknowledge", "")
}

// Acknowledges the device's repair, and returns how many alerts that closed.
pub fn close_repair(technician: TestClient, device: Str) -> Int {
  reply = acknowledge_repair(technician, device)
  expect reply.status() == 200
  reply.int_at("acknowledged")
}
