import keys { KeyChecks }
import time
import server/scenarios { TestClient, anonymous, checkpoint, kill, start, wait }
import ./broken_host { add_broken_host, settle, upload, with_server }
import ./lab { on }

with scenarios
with Keys, KeyChecks = lab.database_keys()

// Returns a time that's after all that has happened, and before all that's to come.
fn note_time() -> Text {
  wait(1s)
  noted = "{Clock.now()}"
  wait(1s)
  noted
}

// Returns the count of history entries that it cleared.
fn clear(admin: TestClient, before: Str, host_id: Int = 1) -> Int {
  reply = lab.clear(admin, host_id, before)
  expect reply.status() == 200
  reply.int_at("history")
}

fn entries(admin: TestClient, host_id: Int = 1) -> Int {
  admin.get("/hosts/{host_id}/history").int_at("items.size")
}

test "clearing takes the history that's earlier than the time, and none that's at it" {
  with_server(() => {
    admin = lab.log_in("admin")
    _ = add_broken_host(admin)
    later = admin.get("/hosts/1/history?limit=7")
    at = later.text_at("items.0.at")
    expect clear(admin, at) == 8
    expect admin.get("/hosts/1/history").json_at("items") == later.json_at("items")
    expect clear(admin, at) == 0

    just_after = (time.parse(at) else panic("`at` is a time")) + 1us
    expect clear(admin, "{just_after}") == 7
  })
}

test "the tree and the open alerts stay, even after a restart, and no entry's id is used again" {
  with_server(() => {
    admin = lab.log_in("admin")
    agent = add_broken_host(admin)
    last_id = admin.get("/hosts/1/history").int_at("items.0.id")
    alerts = admin.get("/alerts").body
    expect clear(admin, note_time()) == 15
    for _ in 0..2 {
      expect entries(admin) == 0 and lab.devices(admin) == "root b phone"
      expect lab.alerted(admin) == "probe disk cam c a" and admin.get("/alerts").body == alerts
      kill()
      start([])
    }

    upload(agent, [], [on("b", 3, "mouse", 10, generation: 1)])
    expect admin.get("/hosts/1/history").int_at("items.0.id") > last_id
  })
}

test "a call that's refused clears nothing" {
  with_server(() => {
    admin = lab.log_in("admin")
    (ann, agent) = (lab.add_technician(admin, "ann"), add_broken_host(admin))
    (now, since) = (note_time(), checkpoint())
    for client in [anonymous(), agent] { expect lab.clear(client, 1, now).status() == 401 }
    expect lab.clear(ann, 1, now, "ann's password").status() == 403
    for password in ["a guess", "ann's password"] {
      expect lab.clear(admin, 1, now, password).status() == 403
    }

    for body in [`{"password":"admin's password"}`, `{"before":"2027-03-01T09:00:00.000Z"}`] {
      expect admin.post("/hosts/1/clear", body).status() == 400
    }

    for before in [
      "yesterday",
      "",
      "2027-03-01",
      "{Clock.now() + 24h}",
      "{Clock.now() + 10s}",
      "9999-12-31T23:59:59-23:59",
    ] {
      expect lab.clear(admin, 1, before).status() == 400
    }

    expect lab.clear(admin, 999_999, now).status() == 404
    expect entries(admin) == 15 and not since.was_logged("cleared")
  })
}

test "a time long ago clears nothing" {
  with_server(() => {
    admin = lab.log_in("admin")
    _ = add_broken_host(admin)
    for before in ["1969-12-31T23:59:59.999Z", "0001-01-01T00:00:00Z", "0000-01-01T00:00:00Z"] {
      expect clear(admin, before) == 0
    }
  })
}
