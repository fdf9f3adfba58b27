// These tests run the real server beside an empty database, on a simulated network and clock.
import json
import keys { FakeKeys }
import server/db { Schema }
import server/scenarios { Reply, TestClient, anonymous, as_user }
import server/test_db

with scenarios

// The test database accepts any client, so its password is empty.
with Keys, KeyChecks = FakeKeys.with_keys([("DATABASE_URL", "".bytes)])

fn with_server(scene: fn()) {
  environment = ["ADMIN_NAME=admin", "ADMIN_PASSWORD=admin's password"]
  test_db.run(main, database.Migrations.steps, settings: environment, scene)
}

fn credentials(name: Str) -> Text {
  json.object().put("name", name).put("password", "{name}'s password").finish()
}

fn log_in(name: Str) -> TestClient {
  as_user(name).with_login(anonymous().post("/login", credentials(name)))
}

test "an admin adds a host once, and strangers can't list it" {
  with_server(() => {
    admin = log_in("admin")
    expect admin.post("/hosts", `{"name":"bench-1"}`).status() == 201
    expect admin.post("/hosts", `{"name":"bench-1"}`).status() == 409
    expect admin.post("/hosts", `{"name":" "}`).status() == 400
    expect admin.get("/hosts").json_at("items") == `[{"id":1,"name":"bench-1"}]`
    expect anonymous().get("/hosts").status() == 401
    expect anonymous().post("/login", `{"name":"admin","password":"a guess"}`).status() == 401
  })
}
