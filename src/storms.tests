import keys { KeyChecks }
import sim
import server/scenarios { anonymous, kill, start, wait }
import server/test_db
import ./lab { on, with_server }
import ./messages { Notification }

with scenarios
with Keys, KeyChecks = lab.database_keys()

test "a device that stays missing gets one alert, a minute after the storm's last reset" {
  with_server(() => {
    admin = lab.log_in("admin")
    (agent, _) = (lab.add_bench(admin), lab.add_bench(admin, "bench-2"))
    _ = lab.reset(agent, "root", 1)
    wait(50s)
    _ = lab.reset(agent, "root", 2)
    _ = lab.notify(agent, [on("root", 1, "a", 4, generation: 2), on("a", 4, "mouse", 5)])
    wait(58s)
    _ = lab.reset(agent, "root", each(1, 2))  // Old news doesn't prolong the storm.
    expect lab.alerted(admin) == ""

    wait(4s)
    listed = admin.get("/alerts")
    expect lab.column(listed, "items", "device") == "disk"
    expect listed.int_at("items.0.host_id") == 1
    expect listed.text_at("items.0.hub") == "a" and listed.int_at("items.0.port") == 1
    for client in [agent, anonymous()] { expect client.get("/alerts").status() == 401 }

    _ = lab.reset(agent, "a", 1)
    wait(62s)
    expect lab.alerted(admin) == "mouse disk"
  })
}

test "a device that's unplugged gets no alert, unless a storm follows within a minute" {
  with_server(() => {
    admin = lab.log_in("admin")
    agent = lab.add_bench(admin)
    _ = lab.notify(agent, [on("root", 2, none, 4)])
    wait(62s)
    expect lab.alerted(admin) == ""

    _ = lab.notify(agent, [on("a", 1, none, 5)])
    wait(58s)
    _ = lab.reset(agent, "a", 1)
    wait(62s)
    expect lab.alerted(admin) == "disk"
  })
}

test "a storm that settles forgets the devices that were unplugged on purpose" {
  with_server(() => {
    admin = lab.log_in("admin")
    agent = lab.add_bench(admin)
    _ = lab.notify(agent, [on("root", 2, none, 4)])
    wait(62s)
    _ = lab.reset(agent, "b", 1)
    wait(62s)
    expect lab.alerted(admin) == "" and test_db.rows("select device from absence").is_empty()
  })
}

test "a hub that was off for long comes back without its device" {
  with_server(() => {
    admin = lab.log_in("admin")
    agent = lab.add_bench(admin)
    _ = lab.notify(agent, [on("root", 1, none, 4)])
    wait(5m)
    _ = lab.notify(agent, [on("root", 2, "mouse", 5, generation: 1)])
    wait(62s)
    expect lab.alerted(admin) == ""

    _ = lab.notify(agent, [on("root", 1, "a", 6, generation: 1)])
    _ = lab.reset(agent, "a", 1)
    wait(62s)
    expect lab.alerted(admin) == "disk"
  })
}

test "a hub that was off for long comes back without the hub below it, or that hub's device" {
  with_server(() => {
    admin = lab.log_in("admin")
    agent = lab.add_bench(admin)
    _ = agent.post("/uploads", `{"hubs":[{"hub":"b","ports":4}]}`)
    _ = lab.notify(agent, [on("a", 2, "b", 4), on("b", 1, "camera", 5)])
    _ = lab.notify(agent, [on("root", 1, none, 6)])
    wait(5m)

    var news: List<Notification> = [on("root", 1, "a", 7), on("a", 1, "disk", 8, generation: 1)]
    if each(false, true) { news.reverse() }
    for notification in news { _ = lab.notify(agent, [notification]) }
    wait(62s)
    expect lab.alerted(admin) == "camera b"
  })
}

test "a storm that settles while the server is down still gets its alert" {
  with_server(() => {
    admin = lab.log_in("admin")
    _ = lab.reset(lab.add_bench(admin), "a", 1)
    kill()
    wait(1h)
    start([])
    wait(2s)
    expect lab.alerted(admin) == "disk"
  })
}

test "an upload that's sent again after a fault is recorded and alerted once" {
  set_time_limit(5m)
  with_server(() => {
    admin = lab.log_in("admin")
    agent = lab.add_bench(admin)
    _ = simulate(() => lab.reset(agent, "a", 1))
    expect scenarios.becomes_true(2m, () => lab.reset(agent, "a", 1).end is :status(200))
    wait(62s)
    expect lab.alerted(admin) == "disk"
    expect lab.column(admin.get("/hosts/1/history?device=disk"), "items", "kind")
      == "detached attached"
  })
}

test "a device that returns just as the storm settles is left with no open alert" {
  set_time_limit(5m)
  with_server(() => {
    admin = lab.log_in("admin")
    agent = lab.add_bench(admin)
    _ = lab.reset(agent, "a", 1)
    wait(59_900ms)
    simulate(only: [], () => {
      wait(50ms * Sim.below(14))
      expect lab.notify(agent, [on("a", 1, "disk", 4, generation: 1)]).status() == 200
      wait(2s)
    })

    expect lab.alerted(admin) == ""
  })
}
