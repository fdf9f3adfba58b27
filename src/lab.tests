// Helpers for the tests that run the real server beside an empty database, on a simulated network
// and clock.
import json
import keys { FakeKeys }
import server/db { Schema }
import server/scenarios { Reply, TestClient, anonymous, as_user }
import server/test_db
import ./database
import ./main

// The test database accepts any client, so its password is empty.
pub fn database_keys() -> FakeKeys { FakeKeys.with_keys([("DATABASE_URL", "".bytes)]) }

pub fn with_server(scene: fn()) {
  environment = ["ADMIN_NAME=admin", "ADMIN_PASSWORD=admin's password"]
  test_db.run(main.main, database.Migrations.steps, settings: environment, scene)
}

pub fn credentials(name: Str) -> Text {
  json.object().put("name", name).put("password", "{name}'s password").finish()
}

pub fn log_in(name: Str) -> TestClient {
  as_user(name).with_login(anonymous().post("/login", credentials(name)))
}

pub fn add_technician(admin: TestClient, name: Str) -> TestClient {
  expect admin.post("/technicians", credentials(name)).status() == 201
  log_in(name)
}

pub fn ask_for_key(client: TestClient, host_id: Int, password: Str = "admin's password") -> Reply {
  client.post("/hosts/{host_id}/key", json.object().put("password", password).finish())
}

pub fn new_agent(admin: TestClient, host_id: Int) -> TestClient {
  key = ask_for_key(admin, host_id).text_at("key")
  as_user("agent {host_id}").with_header("authorization", "Bearer {key}")
}

// Returns the host's agent. A scene's hosts are numbered from 1.
pub fn add_host(admin: TestClient, name: Str) -> TestClient {
  new_agent(admin, admin.post("/hosts", json.object().put("name", name).finish()).int_at("id"))
}
