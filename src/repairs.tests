import keys { KeyChecks }
import tasks
import server/scenarios { anonymous, checkpoint, kill, start, wait }
import ./lab {
  acknowledge_alone, acknowledge_repair, alert_id, close_repair, on, reset_of, upload, with_server,
}
import ./messages { Declaration }
import ./sample_hosts { add_with_two_repairs, bring_back_a }

with scenarios
with Keys, KeyChecks = lab.database_keys()

test "a repair's alerts are its cause and all that's behind it on that host" {
  with_server(() => {
    admin = lab.log_in("admin")
    for name in ["bench-1", "bench-2"] { _ = add_with_two_repairs(admin, name) }
    expect lab.alerted(admin, "?host_id=1") == "probe disk cam c a"
    expect lab.alerted(admin, "?repair={alert_id(admin, "a")}") == "probe disk c a"
    expect lab.alerted(admin, "?repair={alert_id(admin, "cam")}") == "cam"
    for id in [alert_id(admin, "disk"), alert_id(admin, "c"), 99] {
      expect lab.alerted(admin, "?show=all&repair={id}") == ""
    }
  })
}

test "the filter for a repair works with the others, and leaves out what has returned" {
  with_server(() => {
    admin = lab.log_in("admin")
    agent = add_with_two_repairs(admin)
    repair = "?repair={alert_id(admin, "a")}"
    for device in ["a", "c"] { acknowledge_alone(admin, device) }
    expect lab.alerted(admin, repair) == "probe disk"
    expect lab.alerted(admin, "{repair}&show=all&host_id=1") == "probe disk c a"
    expect lab.alerted(admin, "{repair}&host_id=2") == ""
    next = admin.get("/alerts{repair}&limit=1").text_at("next")
    expect lab.alerted(admin, "{repair}&after={next}") == "disk"

    upload(agent, [], [on("b", 3, "disk", 10, generation: 1)])
    expect lab.alerted(admin, "{repair}&show=all") == "probe c a"
    upload(agent, [], [on("root", 1, "a", 11, generation: 1)])
    expect lab.alerted(admin, "{repair}&show=all") == ""
  })
}

test "each cause is listed once, with its host's name, its open alerts and the path to its port" {
  with_server(() => {
    admin = lab.log_in("admin")
    (ann, agent) = (lab.add_technician(admin, "ann"), add_with_two_repairs(admin))
    expect lab.repairs(ann) == ["cam 1 root/2 b/2", "a 4 root/1"]

    (repairs, alerts) = (ann.get("/repairs"), ann.get("/alerts"))
    expect lab.column(repairs, "items", "host_name") == "bench-1 bench-1"
    expect repairs.json_at("items.1.path") == `[{"hub":"root","port":1}]`
    for field in ["id", "host_id", "device", "hub", "port", "missing_since"] {
      expect repairs.json_at("items.1.{field}") == alerts.json_at("items.4.{field}")
    }

    for client in [agent, anonymous()] { expect client.get("/repairs").status() == 401 }
  })
}

test "a repair is listed while any of its alerts is open" {
  with_server(() => {
    admin = lab.log_in("admin")
    _ = add_with_two_repairs(admin)
    for device in ["cam", "a", "c", "disk"] { acknowledge_alone(admin, device) }
    expect lab.repairs(admin) == ["a 1 root/1"]
    acknowledge_alone(admin, "probe")
    expect lab.repairs(admin).is_empty()
  })
}

test "repairs merge when a hub goes missing, and come in pages across hosts" {
  with_server(() => {
    admin = lab.log_in("admin")
    (agent, _) = (add_with_two_repairs(admin), add_with_two_repairs(admin, "bench-2"))
    _ = lab.reset(agent, "root", 2)
    lab.settle()
    expect lab.repairs(admin) == ["b 3 root/2", "cam 1 root/2 b/2", "a 4 root/1", "a 4 root/1"]
    expect lab.column(admin.get("/repairs"), "items", "host_name")
      == "bench-1 bench-2 bench-2 bench-1"
    expect lab.alerted(admin, "?repair={alert_id(admin, "b")}") == "phone b cam"
    expect lab.repairs(admin, "?host_id=3").is_empty()

    first_page = "?host_id=1&limit=1"
    last_page = "{first_page}&after={admin.get("/repairs{first_page}").text_at("next")}"
    expect lab.repairs(admin, first_page) == ["b 3 root/2"]
      and lab.repairs(admin, last_page) == ["a 4 root/1"]
    expect not admin.get("/repairs{last_page}").contains(`"next"`)
  })
}

test "a path follows today's tree, and is empty while the cause's hub isn't in it" {
  with_server(() => {
    admin = lab.log_in("admin")
    agent = add_with_two_repairs(admin)
    upload(agent, [], [on("root", 2, none, 10, generation: 1)])
    lab.settle()
    expect lab.repairs(admin) == ["cam 1", "a 4 root/1"]
    upload(agent, [], [on("root", 3, "b", 11, generation: 1)])
    expect lab.repairs(admin) == ["cam 1 root/3 b/2", "a 4 root/1"]
  })
}

test "a root that goes missing is a cause with no hub and no path" {
  with_server(() => {
    admin = lab.log_in("admin")
    agent = add_with_two_repairs(admin)
    expect agent.post("/uploads", `{"hubs":[{"hub":"root","ports":4}]}`).status() == 200
    _ = lab.reset(agent, "root", 2)
    lab.settle()
    expect lab.repairs(admin) == ["root 8"]
    expect lab.alerted(admin, "?repair={alert_id(admin, "root")}") == lab.alerted(admin)
  })
}

test "acknowledging a repair closes its open alerts and no others, and records who and when" {
  with_server(() => {
    admin = lab.log_in("admin")
    ann = lab.add_technician(admin, "ann")
    for name in ["bench-1", "bench-2"] { _ = add_with_two_repairs(admin, name) }
    acknowledge_alone(admin, "c")
    wait(1m)
    expect close_repair(ann, "a") == 3 and close_repair(admin, "a") == 0
    expect lab.repairs(ann, "?host_id=1") == ["cam 1 root/2 b/2"]
    expect lab.alerted(ann, "?host_id=1") == "cam"
    expect lab.alerted(ann, "?host_id=2") == "probe disk cam c a"

    accounts = admin.get("/technicians")
    (admin_id, ann_id) = (accounts.text_at("items.0.id"), accounts.text_at("items.1.id"))
    closed = ann.get("/alerts?show=all&repair={alert_id(ann, "a")}")
    expect lab.column(closed, "items", "acknowledged_by") == "{ann_id} {ann_id} {admin_id} {ann_id}"
    for i in 0..4 {
      expect closed.is_time_near("items.{i}.acknowledged_at", 0s) == (i != 2)
    }
  })
}

test "only a technician can acknowledge a repair, and only by its cause's id" {
  with_server(() => {
    admin = lab.log_in("admin")
    agent = add_with_two_repairs(admin)
    for client in [agent, anonymous()] {
      expect client.post("/repairs/{alert_id(admin, "a")}/acknowledge", "").status() == 401
    }

    for device in ["disk", "c"] { expect acknowledge_repair(admin, device).status() == 404 }
    expect admin.post("/repairs/99/acknowledge", "").status() == 404
    expect lab.alerted(admin) == "probe disk cam c a"
  })
}

test "a retired host's repairs are listed until they're acknowledged" {
  with_server(() => {
    admin = lab.log_in("admin")
    _ = lab.reset(add_with_two_repairs(admin), "root", 2)
    lab.settle()
    expect acknowledge_repair(admin, "cam").status() == 404
    expect admin.post("/hosts/1/retire", "").status() == 200
    expect lab.repairs(admin) == ["b 3 root/2", "a 4 root/1"]
    expect close_repair(admin, "b") == 3
    expect lab.repairs(admin) == ["a 4 root/1"]
  })
}

test "a fault closes all of a repair's alerts or none" {
  set_time_limit(5m)
  with_server(() => {
    admin = lab.log_in("admin")
    _ = add_with_two_repairs(admin)
    path = "/repairs/{alert_id(admin, "a")}/acknowledge"
    reply = simulate(() => admin.post(path, ""))
    expect scenarios.becomes_true(2m, () => admin.get("/alerts").end is :status(200))
    open = lab.alerted(admin)
    expect open == "cam" or (open == "probe disk cam c a" and reply.end is not :status(200))
  })
}

// ## Alerts that are set aside

test "what a hub comes back without is open again as it was, even after a restart" {
  with_server(() => {
    admin = lab.log_in("admin")
    agent = add_with_two_repairs(admin)
    before = admin.get("/alerts")
    expect close_repair(admin, "a") == 4 and close_repair(admin, "a") == 0
    expect lab.repairs(admin) == ["cam 1 root/2 b/2"] and lab.alerted(admin) == "cam"

    kill()
    start([])
    since = checkpoint()
    bring_back_a(agent, [on("a", 1, "disk", 11, generation: 1)])
    after = admin.get("/alerts")
    expect lab.column(after, "items", "device") == "probe cam c"
    expect after.json_at("items.0") == before.json_at("items.0")
    expect after.json_at("items.2") == before.json_at("items.3")
    expect since.was_logged("set aside on host 1 are open again: 2")
    expect lab.repairs(admin) == ["cam 1 root/2 b/2", "c 2 root/1 a/2"]
    expect acknowledge_repair(admin, "a").status() == 404

    lab.settle()
    all_alerts = admin.get("/alerts?show=all")
    expect lab.column(all_alerts, "items", "device") == "probe disk cam c a"
    expect all_alerts.is_time_near("items.1.returned_at", -63s)
    expect all_alerts.text_at("items.1.acknowledged_at")
      == all_alerts.text_at("items.4.acknowledged_at")
  })
}

test "an alert that's acknowledged by itself is closed for good, before its repair or after" {
  with_server(() => {
    admin = lab.log_in("admin")
    agent = add_with_two_repairs(admin)
    acknowledge_alone(admin, "probe")
    expect lab.repairs(admin) == ["cam 1 root/2 b/2", "a 3 root/1"]
    expect close_repair(admin, "a") == 3
    acknowledge_alone(admin, "disk")
    bring_back_a(agent)
    expect lab.alerted(admin) == "cam c"
    expect lab.repairs(admin) == ["cam 1 root/2 b/2", "c 1 root/1 a/2"]
  })
}

test "replacing a dead hub opens what was behind it, but not its own alert" {
  with_server(() => {
    admin = lab.log_in("admin")
    agent = add_with_two_repairs(admin)
    expect close_repair(admin, "a") == 4
    news = [on("root", 1, "d", 10, generation: 1), on("d", 1, "disk", 11)]
    lab.declare(agent, [Declaration { hub: "d", ports: 4 }], news)
    expect lab.alerted(admin) == "probe cam c"
    expect lab.repairs(admin) == ["cam 1 root/2 b/2", "a 2 root/1"]
  })
}

test "a hub in between that returns elsewhere opens only what was behind it" {
  with_server(() => {
    admin = lab.log_in("admin")
    agent = add_with_two_repairs(admin)
    expect close_repair(admin, "a") == 4
    upload(agent, reset_of("c"), [on("root", 3, "c", 10, generation: 1)])
    expect lab.alerted(admin) == "probe cam"
    expect lab.repairs(admin) == ["probe 1 root/3 c/1", "cam 1 root/2 b/2"]
  })
}

test "nothing opens again for another port or host, or with no net change" {
  with_server(() => {
    admin = lab.log_in("admin")
    (agent, other) = (add_with_two_repairs(admin), add_with_two_repairs(admin, "bench-2"))
    expect close_repair(admin, "a") == 4
    bring_back_a(other)
    upload(
      agent,
      [],
      [
        on("root", 1, "a", 10, generation: 1),
        on("root", 1, none, 11, generation: 1),
        on("root", 3, "mouse", 12, generation: 1),
        on("b", 1, "tablet", 13, generation: 1),
      ],
    )
    expect lab.alerted(admin, "?host_id=1") == "cam"
  })
}

test "an alert stays under its own cause while a hub further up is lost and comes back" {
  with_server(() => {
    admin = lab.log_in("admin")
    agent = add_with_two_repairs(admin)
    bring_back_a(agent, [on("a", 1, "disk", 11, generation: 1)])
    expect close_repair(admin, "c") == 2
    _ = lab.reset(agent, "root", 2)
    lab.settle()
    expect close_repair(admin, "a") == 2
    expect lab.alerted(admin) == "phone b cam"

    upload(agent, reset_of("a", 2), [on("root", 1, "a", 12, generation: 2)])
    expect lab.alerted(admin) == "phone disk b cam"
    upload(agent, [], [on("a", 2, "mouse", 13, generation: 2)])
    expect lab.alerted(admin) == "phone disk b probe cam"
  })
}

test "nothing stays set aside if its hub returns just as its repair is acknowledged" {
  set_time_limit(5m)
  with_server(() => {
    admin = lab.log_in("admin")
    agent = add_with_two_repairs(admin)
    path = "/repairs/{alert_id(admin, "a")}/acknowledge"
    replies = simulate(only: [], () => tasks.map_index(2, i => {
      if i == 0 {
        admin.post(path, "")
      } else {
        lab.notify(agent, [on("root", 1, "a", 10, generation: 1)])
      }
    }))

    expect replies[1].status() == 200
    expect replies[0].status() == 404 or replies[0].int_at("acknowledged") == 4
    expect lab.alerted(admin) == "probe disk cam c"
  })
}
