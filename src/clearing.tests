import keys { KeyChecks }
import tasks
import time
import server/scenarios { TestClient, anonymous, checkpoint, kill, start, wait }
import ./lab { acknowledge_alone, alert_id, close_repair, on, reset_of, upload, with_server }
import ./messages { Notification }
import ./sample_hosts { add_with_two_repairs, bring_back_a }

with scenarios
with Keys, KeyChecks = lab.database_keys()

// Returns a time that's after all that has happened, and before all that's to come.
fn note_time() -> Text {
  wait(1s)
  noted = "{Clock.now()}"
  wait(1s)
  noted
}

// Returns the counts of history entries and of alerts that it cleared.
fn clear_and_count(admin: TestClient, before: Str, host_id: Int = 1) -> (Int, Int) {
  reply = lab.clear(admin, host_id, before)
  expect reply.status() == 200
  (reply.int_at("history"), reply.int_at("alerts"))
}

fn entries(admin: TestClient, host_id: Int = 1) -> Int {
  admin.get("/hosts/{host_id}/history").int_at("items.size")
}

fn all_alerts(admin: TestClient, host_id: Int = 1) -> Text {
  lab.alerted(admin, "?show=all&host_id={host_id}")
}

test "clearing takes the history that's earlier than the time, and none that's at it" {
  with_server(() => {
    admin = lab.log_in("admin")
    _ = add_with_two_repairs(admin)
    later = admin.get("/hosts/1/history?limit=7")
    at = later.text_at("items.0.at")
    expect clear_and_count(admin, at) == (8, 0)
    expect admin.get("/hosts/1/history").json_at("items") == later.json_at("items")
    expect clear_and_count(admin, at) == (0, 0)

    just_after = (time.parse(at) else panic("`at` is a time")) + 1us
    expect clear_and_count(admin, "{just_after}") == (7, 0)
  })
}

test "the tree and the open alerts stay, even after a restart, and no entry's id is used again" {
  with_server(() => {
    admin = lab.log_in("admin")
    agent = add_with_two_repairs(admin)
    last_id = admin.get("/hosts/1/history").int_at("items.0.id")
    alerts = admin.get("/alerts").body
    expect clear_and_count(admin, note_time()) == (15, 0)
    for _ in 0..2 {
      expect entries(admin) == 0 and lab.devices(admin) == "root b phone"
      expect lab.alerted(admin) == "probe disk cam c a" and admin.get("/alerts").body == alerts
      kill()
      start([])
    }

    upload(agent, [], [on("b", 3, "mouse", 10, generation: 1)])
    expect admin.get("/hosts/1/history").int_at("items.0.id") > last_id
  })
}

test "a call that's refused clears nothing" {
  with_server(() => {
    admin = lab.log_in("admin")
    (ann, agent) = (lab.add_technician(admin, "ann"), add_with_two_repairs(admin))
    acknowledge_alone(admin, "cam")
    (now, since) = (note_time(), checkpoint())
    for client in [anonymous(), agent] { expect lab.clear(client, 1, now).status() == 401 }
    expect lab.clear(ann, 1, now, "ann's password").status() == 403
    for password in ["a guess", "ann's password"] {
      expect lab.clear(admin, 1, now, password).status() == 403
    }

    for body in [`{"password":"admin's password"}`, `{"before":"2027-03-01T09:00:00.000Z"}`] {
      expect admin.post("/hosts/1/clear", body).status() == 400
    }

    for before in [
      "yesterday",
      "",
      "2027-03-01",
      "{Clock.now() + 24h}",
      "{Clock.now() + 10s}",
      "9999-12-31T23:59:59-23:59",
    ] {
      expect lab.clear(admin, 1, before).status() == 400
    }

    expect lab.clear(admin, 999_999, now).status() == 404
    expect entries(admin) == 15 and all_alerts(admin) == "probe disk cam c a"
    expect not since.was_logged("cleared")
  })
}

test "a time long ago clears nothing" {
  with_server(() => {
    admin = lab.log_in("admin")
    _ = add_with_two_repairs(admin)
    for before in ["1969-12-31T23:59:59.999Z", "0001-01-01T00:00:00Z", "0000-01-01T00:00:00Z"] {
      expect clear_and_count(admin, before) == (0, 0)
    }
  })
}

// ## Alerts

test "an alert is cleared by when its device returned, and not by when it was raised" {
  with_server(() => {
    admin = lab.log_in("admin")
    agent = add_with_two_repairs(admin)
    (disk, before_return) = (alert_id(admin, "disk"), note_time())
    upload(agent, reset_of("a") + reset_of("c"), [
      on("root", 1, "a", 10, generation: 1),
      on("a", 1, "disk", 11, generation: 1),
      on("a", 2, "c", 12, generation: 1),
      on("c", 1, "probe", 13, generation: 1),
    ])
    lab.settle()
    expect clear_and_count(admin, before_return) == (15, 0)
    expect clear_and_count(admin, admin.get("/alerts?show=all").text_at("items.0.returned_at"))
      == (0, 0)

    since = checkpoint()
    expect clear_and_count(admin, note_time()) == (6, 4)
    admin_id = admin.get("/technicians").text_at("items.0.id")
    expect since.was_logged("admin {admin_id} cleared host 1: history 6, alerts 4")
    expect all_alerts(admin) == "cam"
    for list in ["alerts", "repairs"] {
      expect admin.post("/{list}/{disk}/acknowledge", "").status() == 404
    }
  })
}

test "an alert is cleared by its acknowledgement or its device's return, whichever came first" {
  with_server(() => {
    admin = lab.log_in("admin")
    agent = add_with_two_repairs(admin)
    return_cam: List<Notification> = [on("b", 2, "cam", 10, generation: 1)]
    is_return_first = each(false, true)
    if is_return_first { upload(agent, [], return_cam) } else { acknowledge_alone(admin, "cam") }
    noted = note_time()
    if is_return_first { acknowledge_alone(admin, "cam") } else { upload(agent, [], return_cam) }
    lab.settle()

    expect clear_and_count(admin, noted) == (if is_return_first { 16 } else { 15 }, 1)
    expect lab.column(admin.get("/hosts/1/history"), "items", "device")
      == if is_return_first { "" } else { "cam" }
    expect all_alerts(admin) == "probe disk c a"
  })
}

test "a retired host is cleared, and another host keeps all that it has" {
  with_server(() => {
    admin = lab.log_in("admin")
    for name in ["bench-1", "bench-2"] { _ = add_with_two_repairs(admin, name) }
    for host_id in [1, 2] {
      expect admin.post("/alerts/{alert_id(admin, "cam", host_id)}/acknowledge", "").status() == 200
    }

    expect admin.post("/hosts/1/retire", "").status() == 200
    expect clear_and_count(admin, note_time()) == (15, 1)
    expect entries(admin, 2) == 15 and all_alerts(admin, 2) == "probe disk cam c a"
  })
}

test "a device whose alert was cleared gets another only if it's lost again, with a new id" {
  with_server(() => {
    admin = lab.log_in("admin")
    agent = add_with_two_repairs(admin)
    last_id = alert_id(admin, "probe")
    for device in ["probe", "cam"] { acknowledge_alone(admin, device) }
    expect clear_and_count(admin, note_time()) == (15, 2)

    upload(agent, reset_of("b", 2), [on("b", 1, "phone", 10, generation: 2)])
    lab.settle()
    expect all_alerts(admin) == "disk c a"

    upload(agent, [], [on("b", 2, "cam", 11, generation: 2)])
    upload(agent, reset_of("b", 3), [on("b", 1, "phone", 12, generation: 3)])
    lab.settle()
    expect all_alerts(admin) == "cam disk c a" and alert_id(admin, "cam") > last_id
  })
}

test "clearing during a storm loses none of its alerts" {
  with_server(() => {
    admin = lab.log_in("admin")
    _ = lab.reset(add_with_two_repairs(admin), "b", 2)
    wait(10ms)
    expect clear_and_count(admin, "{Clock.now()}") == (17, 0)
      and all_alerts(admin) == "probe disk cam c a"
    lab.settle()
    expect lab.alerted(admin) == "phone probe disk cam c a"
  })
}

// ## Repairs

test "a hub's acknowledged alert stays while open alerts are behind it" {
  with_server(() => {
    admin = lab.log_in("admin")
    _ = add_with_two_repairs(admin)
    acknowledge_alone(admin, "a")
    expect clear_and_count(admin, note_time()) == (15, 0)
    expect lab.repairs(admin) == ["cam 1 root/2 b/2", "a 3 root/1"]
  })
}

test "a repair stays whole when its hubs' alerts are acknowledged and the host is cleared" {
  with_server(() => {
    admin = lab.log_in("admin")
    agent = sample_hosts.add_with_one_repair(admin)
    for device in ["a", "c"] { acknowledge_alone(admin, device) }
    expect clear_and_count(admin, note_time()).1 == 0 and lab.repairs(admin) == ["a 2 root/1"]
    expect close_repair(admin, "a") == 2 and clear_and_count(admin, note_time()).1 == 0

    upload(agent, reset_of("a"), [on("root", 1, "a", 11, generation: 1)])
    expect lab.alerted(admin) == "probe disk"
  })
}

test "a hub's alert is cleared once no open alert is behind it, on a retired host too" {
  with_server(() => {
    admin = lab.log_in("admin")
    _ = sample_hosts.add_with_one_repair(admin)
    if each(false, true) { expect admin.post("/hosts/1/retire", "").status() == 200 }
    for device in ["a", "c", "probe"] { acknowledge_alone(admin, device) }
    expect clear_and_count(admin, note_time()).1 == 2 and lab.repairs(admin) == ["a 1 root/1"]

    acknowledge_alone(admin, "disk")
    expect clear_and_count(admin, note_time()).1 == 2 and all_alerts(admin) == ""
  })
}

test "what's set aside stays, and opens again just when its hub is back or replaced" {
  with_server(() => {
    admin = lab.log_in("admin")
    agent = add_with_two_repairs(admin)
    expect close_repair(admin, "a") == 4 and close_repair(admin, "cam") == 1
    expect clear_and_count(admin, note_time()) == (15, 1) and all_alerts(admin) == "probe disk c a"

    upload(agent, [], [on("b", 3, "mouse", 10, generation: 1)])
    expect lab.alerted(admin) == ""
    is_back = each(true, false)
    upload(agent, [], [on("root", 1, if is_back { "a" } else { "spare" }, 11, generation: 1)])
    expect lab.alerted(admin) == "probe disk c"
    expect clear_and_count(admin, note_time()) == (2, if is_back { 1 } else { 0 })
    expect all_alerts(admin) == if is_back { "probe disk c" } else { "probe disk c a" }
  })
}

test "a hub's alert that's closed for good stays only while one that's set aside waits for it" {
  with_server(() => {
    admin = lab.log_in("admin")
    agent = add_with_two_repairs(admin)
    expect close_repair(admin, "a") == 4
    for device in ["c", "disk"] { acknowledge_alone(admin, device) }
    expect clear_and_count(admin, note_time()) == (15, 1) and all_alerts(admin) == "probe cam c a"
    upload(agent, [], [on("b", 3, "mouse", 10, generation: 1)])
    expect lab.alerted(admin) == "cam"

    acknowledge_alone(admin, "probe")
    expect clear_and_count(admin, note_time()) == (1, 3) and all_alerts(admin) == "cam"
  })
}

test "a hub's alert is cleared if it's above the cause that the others wait for" {
  with_server(() => {
    admin = lab.log_in("admin")
    agent = add_with_two_repairs(admin)
    bring_back_a(agent)
    expect close_repair(admin, "c") == 2
    _ = lab.reset(agent, "root", 2)
    lab.settle()
    for device in ["a", "disk"] { acknowledge_alone(admin, device) }
    expect clear_and_count(admin, note_time()).1 == 3 and all_alerts(admin) == "phone b probe cam c"

    upload(agent, [], [on("root", 3, "mouse", 11, generation: 2)])
    expect lab.alerted(admin) == "phone b cam"
    upload(
      agent,
      [],
      [on("root", 1, "a", 12, generation: 2), on("a", 2, "spare", 13, generation: 1)],
    )
    expect lab.alerted(admin) == "phone b probe cam"
  })
}

test "what's set aside is cleared once it can't open again" {
  with_server(() => {
    admin = lab.log_in("admin")
    agent = add_with_two_repairs(admin)
    expect close_repair(admin, "a") == 4
    noted = note_time()
    upload(agent, [], [on("b", 3, "disk", 10, generation: 1)])
    expect clear_and_count(admin, noted) == (15, 1) and all_alerts(admin) == "probe cam c a"

    expect admin.post("/hosts/1/retire", "").status() == 200
    expect clear_and_count(admin, noted) == (0, 3) and all_alerts(admin) == "cam"
  })
}

// ## Faults and races

test "a fault clears both the history and the alerts, or neither" {
  set_time_limit(5m)
  with_server(() => {
    admin = lab.log_in("admin")
    _ = add_with_two_repairs(admin)
    acknowledge_alone(admin, "cam")
    now = note_time()
    reply = simulate(() => lab.clear(admin, 1, now))
    expect scenarios.becomes_true(2m, () => admin.get("/alerts").end is :status(200))
    if entries(admin) == 0 {
      expect all_alerts(admin) == "probe disk c a"
    } else {
      expect entries(admin) == 15 and all_alerts(admin) == "probe disk cam c a"
      expect reply.end is not :status(200)
    }
  })
}

test "two clearings that race with an upload count each record once, and leave what it did" {
  set_time_limit(5m)
  with_server(() => {
    admin = lab.log_in("admin")
    agent = add_with_two_repairs(admin)
    expect close_repair(admin, "a") == 4 and close_repair(admin, "cam") == 1
    now = note_time()
    replies = simulate(only: [], () => tasks.map_index(3, i => {
      if i < 2 {
        lab.clear(admin, 1, now)
      } else {
        lab.notify(agent, [on("root", 1, "a", 10, generation: 1)])
      }
    }))

    expect replies.all(reply => reply.status() == 200)
    expect replies[..2].sum(reply => reply.int_at("history")) == 15 and entries(admin) == 1
    expect lab.alerted(admin) == "probe disk c"

    // The hub's alert is left if both clearings came before its return.
    cleared = replies[..2].sum(reply => reply.int_at("alerts"))
    expect [(1, "probe disk c a"), (2, "probe disk c")].has((cleared, all_alerts(admin)))
  })
}
