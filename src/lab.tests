// Helpers for the tests that run the real server beside an empty database, on a simulated network
// and clock.
import json
import keys { FakeKeys }
import server/db { Schema }
import server/scenarios { Reply, TestClient, anonymous, as_user }
import server/test_db
import ./database
import ./main
import ./messages { Generation, Name, Notification, Port, Reset, Sequence }

// The test database accepts any client, so its password is empty.
pub fn database_keys() -> FakeKeys { FakeKeys.with_keys([("DATABASE_URL", "".bytes)]) }

pub const first_admin: [Str] = ["ADMIN_NAME=admin", "ADMIN_PASSWORD=admin's password"]

pub fn with_server(scene: fn()) { with_setting("", scene) }

pub fn with_setting(setting: Str, scene: fn()) {
  var environment: List<Str> = copy first_admin
  if not setting.is_empty() { environment.push(setting) }
  test_db.run(main.main, database.Migrations.steps, settings: environment, scene)
}

pub fn credentials(name: Str) -> Text {
  json.object().put("name", name).put("password", "{name}'s password").finish()
}

pub fn log_in(name: Str) -> TestClient {
  as_user(name).with_login(anonymous().post("/login", credentials(name)))
}

pub fn add_technician(admin: TestClient, name: Str) -> TestClient {
  expect admin.post("/technicians", credentials(name)).status() == 201
  log_in(name)
}

pub fn remove(client: TestClient, id: Str, password: Str = "admin's password") -> Reply {
  client.post("/technicians/{id}/remove", json.object().put("password", password).finish())
}

pub fn ask_for_key(client: TestClient, host_id: Int, password: Str = "admin's password") -> Reply {
  client.post("/hosts/{host_id}/key", json.object().put("password", password).finish())
}

pub fn clear(
  client: TestClient,
  host_id: Int,
  before: Str,
  password: Str = "admin's password",
) -> Reply {
  client.post(
    "/hosts/{host_id}/clear",
    json.object().put("password", password).put("before", before).finish(),
  )
}

pub fn new_agent(admin: TestClient, host_id: Int) -> TestClient {
  key = ask_for_key(admin, host_id).text_at("key")
  as_user("agent {host_id}").with_header("authorization", "Bearer {key}")
}

// Returns the host's agent. A scene's hosts are numbered from 1.
pub fn add_host(admin: TestClient, name: Str) -> TestClient {
  new_agent(admin, admin.post("/hosts", json.object().put("name", name).finish()).int_at("id"))
}

pub fn on(
  hub: Name,
  port: Port,
  device: Name?,
  sequence: Sequence,
  generation: Generation = 0,
) -> Notification {
  Notification { hub, port, device, sequence, parent_generation: generation }
}

pub fn notify(agent: TestClient, notifications: List<Notification>) -> Reply {
  agent.post("/uploads", json.object().put("notifications", notifications).finish())
}

pub fn reset(agent: TestClient, hub: Name, generation: Generation) -> Reply {
  resets: List<Reset> = [Reset { hub, generation }]
  agent.post("/uploads", json.object().put("resets", resets).finish())
}

// Adds a host whose tree is "root a disk mouse", with the disk below the hub "a".
pub fn add_bench(admin: TestClient, name: Str = "bench-1") -> TestClient {
  agent = add_host(admin, name)
  hubs = `{"hubs":[{"hub":"root","ports":4,"is_root":true},{"hub":"a","ports":4}]}`
  expect agent.post("/uploads", hubs).status() == 200
  plugged: List<Notification> = [
    on("root", 1, "a", 1),
    on("a", 1, "disk", 2),
    on("root", 2, "mouse", 3),
  ]
  expect notify(agent, plugged).status() == 200
  agent
}

// Returns one field of each item of the list at `path`, with spaces between.
pub fn column(reply: Reply, path: Str, field: Str) -> Text {
  List.filled_by(reply.int_at("{path}.size"), i => reply.text_at("{path}.{i}.{field}")).join(" ")
}

pub fn devices(technician: TestClient, host_id: Int = 1) -> Text {
  column(technician.get("/hosts/{host_id}/tree"), "devices", "device")
}

pub fn alerted(technician: TestClient, query: Str = "") -> Text {
  column(technician.get("/alerts{query}"), "items", "device")
}
