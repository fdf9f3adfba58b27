import keys { KeyChecks }
import sim
import server/db { Schema }
import server/scenarios { TestClient, anonymous, kill, start, wait }
import server/test_db
import ./database
import ./lab { acknowledge_alone, close_repair, on, reset_of, upload, with_server }
import ./main
import ./sample_hosts

with scenarios
with Keys, KeyChecks = lab.database_keys()

test "an alert closes when its device returns to that host, and a second loss has its own" {
  with_server(() => {
    admin = lab.log_in("admin")
    agents = [sample_hosts.add_small(admin), sample_hosts.add_small(admin, "bench-2")]
    for agent in agents { _ = lab.reset(agent, "a", 1) }
    wait(62s)
    expect lab.alerted(admin) == "disk disk"

    _ = lab.notify(agents[0], [on("root", 3, "disk", 4)])
    expect lab.alerted(admin, "?host_id=1") == "" and lab.alerted(admin, "?host_id=2") == "disk"
    expect admin.get("/alerts?show=all&host_id=1").contains("returned_at")

    _ = lab.notify(agents[0], [on("root", 2, "mouse", 5, generation: 1)])
    wait(62s)
    expect lab.alerted(admin, "?host_id=1") == "disk a"
    expect lab.alerted(admin, "?host_id=1&show=all") == "disk a disk"
  })
}

test "an acknowledged alert stays closed through the next storm" {
  with_server(() => {
    admin = lab.log_in("admin")
    (ann, agent) = (lab.add_technician(admin, "ann"), sample_hosts.add_small(admin))
    _ = lab.reset(agent, "a", 1)
    wait(62s)
    path = "/alerts/{ann.get("/alerts").int_at("items.0.id")}/acknowledge"
    for client in [agent, anonymous()] { expect client.post(path, "").status() == 401 }
    expect ann.post("/alerts/99/acknowledge", "").status() == 404

    ann_id = admin.get("/technicians").text_at("items.1.id")
    for client in [ann, admin] {
      expect client.post(path, "").text_at("acknowledged_by") == ann_id
    }

    _ = lab.reset(agent, "a", 2)
    wait(62s)
    expect lab.alerted(ann) == "" and lab.alerted(ann, "?show=all") == "disk"
  })
}

test "a host that's retired during a storm raises no alert" {
  with_server(() => {
    admin = lab.log_in("admin")
    _ = lab.reset(sample_hosts.add_small(admin), "root", 1)
    expect admin.post("/hosts/1/retire", "").status() == 200
    wait(62s)
    expect lab.alerted(admin) == ""
  })
}

test "old news of a device's earlier port doesn't bring it back, or close its alert" {
  with_server(() => {
    admin = lab.log_in("admin")
    agent = sample_hosts.add_small(admin)
    (earlier, is_repeat) = (on("root", 3, "disk", 4), each(true, false))
    if is_repeat { _ = lab.notify(agent, [earlier]) }
    _ = lab.notify(agent, [on("a", 2, "disk", 5)])
    _ = lab.reset(agent, "a", 1)
    wait(62s)
    expect lab.alerted(admin) == "disk"

    expect lab.notify(agent, [earlier]).text_at("notifications.0")
      == if is_repeat { "superseded" } else { "applied" }
    expect lab.devices(admin) == "root a mouse" and lab.alerted(admin) == "disk"

    _ = lab.notify(agent, [on("root", 3, "disk", 6)])
    expect lab.devices(admin) == "root a mouse disk" and lab.alerted(admin) == ""
  })
}

test "moving a hub doesn't bring back a device that a reset took, or close its alert" {
  with_server(() => {
    admin = lab.log_in("admin")
    agent = sample_hosts.add_calm(admin)
    upload(agent, reset_of("a", 1), [on("a", 1, "disk", 8, 1), on("a", 2, "c", 9, 1)])
    upload(agent, reset_of("a", 2), [on("a", 1, "disk", 11, 2), on("a", 2, "c", 12, 2)])
    (late, is_after_move) = (on("c", 1, "probe", 10), each(false, true))
    if not is_after_move { upload(agent, [], [late]) }
    lab.settle()
    alerts = admin.get("/alerts?show=all").body
    expect lab.alerted(admin) == "probe"

    kill()
    start([])
    upload(agent, [], [on("a", 2, none, 13, 2), on("root", 4, "c", 14)])
    if is_after_move { upload(agent, [], [late]) }
    expect lab.devices(admin) == "root a disk b phone d c"
    expect admin.get("/alerts?show=all").body == alerts
      and lab.repairs(admin) == ["probe 1 root/4 c/1"]

    upload(agent, [], [on("c", 1, "probe", 15)])
    expect lab.devices(admin) == "root a disk b phone d c probe" and lab.alerted(admin) == ""
  })
}

test "nor does it if the reset came under a build that didn't remember it" {
  inserts: List<Sql> = [
    "insert into host (name) values ('bench-1')",
    """
      insert into hub values
        (1, 'root', 4, true, 0, 1), (1, 'a', 4, false, 2, 12), (1, 'c', 4, false, 0, 10)
      """,
    """
      insert into port_report values (1, 'root/1', 'root', 1, 1, 'a'), (1, 'a/2', 'a', 2, 12, 'c'),
        (1, 'c/1', 'c', 1, 10, 'probe'), (1, 'c/2', 'c', 2, 13, 'cam')
      """,
    "insert into sighting select 1, device, hub, port, sequence, false from port_report",
  ]

  old_steps = database.Migrations.steps[..17]
  test_db.run(main.main, old_steps, settings: lab.first_admin, inserts: inserts, () => {
    admin = lab.log_in("admin")
    upload(lab.new_agent(admin, 1), [], [on("a", 2, none, 14, 2), on("root", 4, "c", 15)])
    expect lab.devices(admin) == "root a c cam"
  })
}

// ## A hub that's replugged with no reset

// Adds the calm host, whose "a" is then unplugged during another hub's storm. Its next number is 9.
fn add_with_a_unplugged(admin: TestClient) -> TestClient {
  agent = sample_hosts.add_calm(admin)
  upload(agent, reset_of("d"), [on("root", 1, none, 8)])
  lab.settle()
  expect lab.alerted(admin) == "probe disk c a"
  agent
}

test "a device that only showed because its hub was replugged has an alert when it leaves" {
  with_server(() => {
    admin = lab.log_in("admin")
    agent = add_with_a_unplugged(admin)
    if each(false, true) { expect close_repair(admin, "a") == 4 }
    upload(agent, [], [on("root", 1, "a", 9)])
    expect lab.devices(admin) == "root a disk c probe b phone d" and lab.alerted(admin) == ""
    if each(false, true) {
      lab.pass(5m)
      expect lab.clear(admin, 1, "{Clock.now()}").int_at("alerts") == 4
      kill()
      start([])
      lab.pass(5m)
    }

    upload(agent, [], [on("a", 1, none, 10), on("a", 2, "c", 11), on("c", 1, "probe", 12)])
    lab.pass(2m)
    expect lab.alerted(admin) == "disk" and lab.repairs(admin) == ["disk 1 root/1 a/1"]
  })
}

test "one that was reported again, and is then unplugged, has none" {
  with_server(() => {
    admin = lab.log_in("admin")
    agent = add_with_a_unplugged(admin)
    upload(agent, [], [on("root", 1, "a", 9)])
    news = [on("a", 1, "disk", 10), on("a", 2, none, 11), on("a", 1, none, 12)]
    for part in news.chunks(each(2, 3)) { upload(agent, [], part) }
    lab.pass(2m)
    expect lab.alerted(admin) == "probe c" and lab.repairs(admin) == ["c 2 root/1 a/2"]
  })
}

test "it has one however often its hub is replugged, unless its alert was closed for good" {
  with_server(() => {
    admin = lab.log_in("admin")
    agent = add_with_a_unplugged(admin)
    acknowledge_alone(admin, "probe")
    for sequence, device in [some("a"), none, some("a"), none] {
      upload(agent, [], [on("root", 1, device, 9 + sequence)])
    }

    upload(agent, [], [on("root", 4, "a", 13), on("a", 2, "c", 14)])
    upload(agent, [], [on("a", 1, "disk", 4)])  // The agent sends this again.
    upload(agent, [], [on("a", 1, none, 15), on("c", 1, none, 16)])
    lab.pass(2m)
    expect lab.alerted(admin, "?show=all") == "disk probe disk c a" and lab.alerted(admin) == "disk"
  })
}

test "it has one in time while a storm goes on, and none if it's back just after its hub's reset" {
  with_server(() => {
    admin = lab.log_in("admin")
    agent = add_with_a_unplugged(admin)
    upload(agent, [], [on("root", 1, "a", 9)])
    upload(agent, reset_of("a"), [])
    wait(10s)
    upload(agent, [], [on("a", 2, "c", 10, generation: 1), on("c", 1, "probe", 11)])
    for generation in 2..5 {
      lab.pass(35s)
      upload(agent, reset_of("d", generation), [])
    }

    for _ in 0..2 {
      expect lab.alerted(admin, "?show=all") == "disk probe disk c a"
      expect lab.alerted(admin) == "disk"
      lab.settle()
    }
  })
}

test "it has one if the server is down meanwhile, and none if its host is retired" {
  with_server(() => {
    admin = lab.log_in("admin")
    agent = add_with_a_unplugged(admin)
    upload(agent, [], [on("root", 1, "a", 9)])
    upload(agent, [], [on("a", 1, none, 10)])
    is_retired = each(false, true)
    if is_retired { expect admin.post("/hosts/1/retire", "").status() == 200 }
    kill()
    wait(1h)
    start([])
    wait(2s)
    expect lab.alerted(admin) == if is_retired { "" } else { "disk" }
  })
}

test "each has its own wait, even if one leaves just as another's alert is raised" {
  set_time_limit(5m)
  with_server(() => {
    admin = lab.log_in("admin")
    agent = add_with_a_unplugged(admin)
    upload(agent, [], [on("root", 1, "a", 9)])
    upload(agent, [], [on("a", 1, none, 10)])
    lab.pass(59_900ms)
    simulate(only: [], () => {
      wait(50ms * Sim.below(14))
      upload(agent, [], [on("a", 2, none, 11)])
      wait(2s)
    })

    expect lab.alerted(admin) == "disk"
    lab.settle()
    expect lab.alerted(admin) == "probe c disk"
  })
}

test "it's left with no open alert if it returns just as that's raised" {
  set_time_limit(5m)
  with_server(() => {
    admin = lab.log_in("admin")
    agent = add_with_a_unplugged(admin)
    upload(agent, [], [on("root", 1, "a", 9)])
    upload(agent, [], [on("a", 1, none, 10)])
    lab.pass(59_900ms)
    simulate(only: [], () => {
      wait(50ms * Sim.below(14))
      upload(agent, [], [on("a", 1, "disk", 11)])
      wait(2s)
    })

    expect lab.alerted(admin) == ""
  })
}
