import keys { KeyChecks }
import sim
import server/db { Schema }
import server/scenarios { TestClient, anonymous, kill, start, wait }
import server/test_db
import ./database
import ./lab { on, reset_of, upload, with_server }
import ./main
import ./messages { Generation, Name, Notification, Port, Sequence }
import ./sample_hosts

with scenarios
with Keys, KeyChecks = lab.database_keys()

test "a device that stays missing gets one alert, a minute after the storm's last reset" {
  with_server(() => {
    admin = lab.log_in("admin")
    (agent, _) = (sample_hosts.add_small(admin), sample_hosts.add_small(admin, "bench-2"))
    _ = lab.reset(agent, "root", 1)
    wait(50s)
    _ = lab.reset(agent, "root", 2)
    _ = lab.notify(agent, [on("root", 1, "a", 4, generation: 2), on("a", 4, "mouse", 5)])
    wait(58s)
    _ = lab.reset(agent, "root", each(1, 2))  // Old news doesn't prolong the storm.
    expect lab.alerted(admin) == ""

    wait(4s)
    listed = admin.get("/alerts")
    expect lab.column(listed, "items", "device") == "disk"
    expect listed.int_at("items.0.host_id") == 1
    expect listed.text_at("items.0.hub") == "a" and listed.int_at("items.0.port") == 1
    for client in [agent, anonymous()] { expect client.get("/alerts").status() == 401 }

    _ = lab.reset(agent, "a", 1)
    wait(62s)
    expect lab.alerted(admin) == "mouse disk"
  })
}

test "a device that's unplugged gets no alert, unless a storm follows within a minute" {
  with_server(() => {
    admin = lab.log_in("admin")
    agent = sample_hosts.add_small(admin)
    _ = lab.notify(agent, [on("root", 2, none, 4)])
    wait(62s)
    expect lab.alerted(admin) == ""

    _ = lab.notify(agent, [on("a", 1, none, 5)])
    wait(58s)
    _ = lab.reset(agent, "a", 1)
    wait(62s)
    expect lab.alerted(admin) == "disk"
  })
}

test "a storm that settles forgets the devices that were unplugged on purpose" {
  with_server(() => {
    admin = lab.log_in("admin")
    agent = sample_hosts.add_small(admin)
    _ = lab.notify(agent, [on("root", 2, none, 4)])
    wait(62s)
    _ = lab.reset(agent, "b", 1)
    wait(62s)
    expect lab.alerted(admin) == "" and test_db.rows("select device from absence").is_empty()
  })
}

test "a hub that was off for long comes back without its device" {
  with_server(() => {
    admin = lab.log_in("admin")
    agent = sample_hosts.add_small(admin)
    _ = lab.notify(agent, [on("root", 1, none, 4)])
    wait(5m)
    _ = lab.notify(agent, [on("root", 2, "mouse", 5, generation: 1)])
    wait(62s)
    expect lab.alerted(admin) == ""

    _ = lab.notify(agent, [on("root", 1, "a", 6, generation: 1)])
    _ = lab.reset(agent, "a", 1)
    wait(62s)
    expect lab.alerted(admin) == "disk"
  })
}

test "a hub that was off for long comes back without the hub below it, or that hub's device" {
  with_server(() => {
    admin = lab.log_in("admin")
    agent = sample_hosts.add_small(admin)
    _ = agent.post("/uploads", `{"hubs":[{"hub":"b","ports":4}]}`)
    _ = lab.notify(agent, [on("a", 2, "b", 4), on("b", 1, "camera", 5)])
    _ = lab.notify(agent, [on("root", 1, none, 6)])
    wait(5m)

    var news: List<Notification> = [on("root", 1, "a", 7), on("a", 1, "disk", 8, generation: 1)]
    if each(false, true) { news.reverse() }
    for notification in news { _ = lab.notify(agent, [notification]) }
    wait(62s)
    expect lab.alerted(admin) == "camera b"
  })
}

test "a device whose port is reported empty up to a minute before its hub's left along with it" {
  with_server(() => {
    admin = lab.log_in("admin")
    agent = sample_hosts.add_calm(admin)
    gap = each(1s, 59s, 61s, 2m)
    _ = lab.notify(agent, [on("a", 1, none, 8)])
    wait(gap)
    _ = lab.notify(agent, [on("root", 1, none, 9)])
    wait(5m)
    expect lab.alerted(admin) == ""

    _ = lab.reset(agent, "a", 1)
    _ = lab.notify(agent, all_of_a(1).filter(news => news.device != "disk"))
    wait(62s)
    expect lab.alerted(admin, "?show=all") == if gap < 1m { "disk" } else { "" }
    if gap < 1m {
      listed = admin.get("/alerts")
      expect listed.text_at("items.0.hub") == "a" and listed.int_at("items.0.port") == 1
      expect listed.text_at("items.0.missing_since")
        == admin.get("/hosts/1/history?device=disk").text_at("items.0.at")
    }
  })
}

test "a power cut that's reported from the bottom up may take a minute at each level" {
  with_server(() => {
    admin = lab.log_in("admin")
    agent = sample_hosts.add_calm(admin)
    _ = lab.notify(agent, [on("c", 1, none, 8)])
    wait(40s)
    _ = lab.notify(agent, [on("a", 2, none, 9)])
    wait(40s)
    _ = lab.notify(agent, [on("root", 1, none, 10)])
    wait(5m)

    _ = lab.reset(agent, "a", 1)
    _ = lab.notify(agent, [on("root", 1, "a", 11), on("a", 1, "disk", 12, generation: 1)])
    wait(62s)
    expect lab.alerted(admin, "?show=all") == "probe c"
  })
}

// "a" and "b" are reported gone, and "b" is first if the gap is negative.
fn cut_a_and_b(agent: TestClient, gap: Duration) {
  var news: List<Notification> = [on("root", 1, none, 8), on("root", 2, none, 9)]
  if gap < 0s { news.reverse() }
  upload(agent, [], [news[0]])
  lab.pass(max(gap, 0s - gap))
  upload(agent, [], [news[1]])
}

fn all_of_a(generation: Generation) -> List<Notification> {
  [
    on("root", 1, "a", 10),
    on("a", 1, "disk", 11, generation),
    on("a", 2, "c", 12, generation),
    on("c", 1, "probe", 13),
  ]
}

test "a hub that left within a minute of one that returns from a cut gets an alert" {
  set_time_limit(120s)
  with_server(() => {
    admin = lab.log_in("admin")
    agent = sample_hosts.add_calm(admin)
    gap = each(30s, -30s, 59s, -59s, 61s, -61s, 2m)
    cut_a_and_b(agent, gap)
    lab.pass(150s)
    if each(false, true) { upload(agent, reset_of("d"), []) }
    for _ in 0..2 { lab.pass(75s) }
    expect lab.alerted(admin) == ""

    if each(false, true) {
      upload(agent, [], all_of_a(1)[..1])
      lab.pass(30s)
    }

    upload(agent, reset_of("a"), all_of_a(1))
    lab.settle()
    is_together = -1m < gap < 1m
    expect lab.alerted(admin, "?show=all") == if is_together { "phone b" } else { "" }
    if is_together {
      left_at = admin.get("/hosts/1/history?device=b").text_at("items.0.at")
      expect lab.column(admin.get("/alerts"), "items", "missing_since") == "{left_at} {left_at}"
      expect lab.repairs(admin) == ["b 2 root/2"]
    }
  })
}

test "it gets one even if that hub had an alert which was cleared, and that gets no second" {
  with_server(() => {
    admin = lab.log_in("admin")
    agent = sample_hosts.add_calm(admin)
    cut_a_and_b(agent, -50s)
    upload(agent, [], [on("root", 3, none, 10)])
    lab.pass(30s)
    upload(agent, reset_of("faulty"), [])
    lab.settle()
    expect lab.alerted(admin) == "probe disk d c a"
    for id in 1..=5 {
      expect admin.post("/alerts/{id}/acknowledge", "").status() == 200
    }

    lab.pass(5m)
    expect lab.clear(admin, 1, "{Clock.now()}").int_at("alerts") == 5

    upload(agent, reset_of("a"), [on("root", 1, "a", 11)])
    lab.settle()
    expect lab.alerted(admin, "?show=all") == "phone b"
  })
}

test "it gets one if the cut began under a build that forgot when hubs left" {
  inserts: List<Sql> = [
    "insert into host (name) values ('bench-1')",
    """
      insert into hub values (1, 'root', 4, true, 0, 1), (1, 'a', 4, false, 0, null),
        (1, 'b', 4, false, 0, null), (1, 'd', 4, false, 0, null)
      """,
    """
      insert into tree_change (host_id, kind, device, hub, port) values
        (1, 'detached', 'a', 'root', 1), (1, 'detached', 'b', 'root', 2), (1, 'detached', 'd', 'root', 3)
      """,
    "insert into absence values (1, 'phone', 'b', 1, true, now())",
    "insert into alert (host_id, device, hub, port, missing_since) values (1, 'd', 'root', 3, now())",
  ]

  old_steps = database.Migrations.steps[..17]
  test_db.run(main.main, old_steps, settings: lab.first_admin, inserts: inserts, () => {
    admin = lab.log_in("admin")
    upload(lab.new_agent(admin, 1), reset_of("a"), [on("root", 1, "a", 2)])
    lab.settle()
    expect lab.alerted(admin) == "phone b d"
  })
}

test "it gets none if that hub's return isn't from a cut" {
  with_server(() => {
    admin = lab.log_in("admin")
    agent = sample_hosts.add_calm(admin)
    cut_a_and_b(agent, 30s)
    lab.pass(5m)
    upload(agent, [], all_of_a(0))
    lab.pass(each(61s, 5m))
    upload(agent, reset_of("d"), [])
    lab.settle()
    expect lab.alerted(admin, "?show=all") == ""
  })
}

test "a device that was taken off an unplugged hub gets no alert from a later storm" {
  with_server(() => {
    admin = lab.log_in("admin")
    agent = sample_hosts.add_calm(admin)
    upload(agent, [], [on("root", 1, none, 8)])
    lab.pass(5m)
    upload(
      agent,
      [],
      [on("root", 1, "a", 9), on("a", 1, none, 10), on("a", 2, "c", 11), on("c", 1, "probe", 12)],
    )
    gap = each(5m, 61s, 59s, 30s)
    lab.pass(gap)
    if each(false, true) {
      upload(agent, reset_of("d"), [])
    } else {
      upload(agent, reset_of("root"), [])
      upload(
        agent,
        [],
        [
          on("root", 1, "a", 13, generation: 1),
          on("root", 2, "b", 14, generation: 1),
          on("root", 3, "d", 15, generation: 1),
          on("a", 2, "c", 16),
          on("c", 1, "probe", 17),
          on("b", 1, "phone", 18),
        ],
      )
    }

    lab.settle()
    expect lab.alerted(admin, "?show=all") == if gap < 1m { "disk" } else { "" }
  })
}

test "nor does one further down, even if the hub returns from a power cut later" {
  with_server(() => {
    admin = lab.log_in("admin")
    agent = sample_hosts.add_calm(admin)
    upload(agent, [], [on("root", 1, none, 8)])
    upload(agent, [], [on("root", 1, "a", 9), on("a", 1, "disk", 10), on("a", 2, none, 11)])
    if each(false, true) { lab.pass(5m) }
    upload(agent, [], [on("root", 1, none, 12)])
    lab.pass(5m)
    upload(agent, reset_of("a") + reset_of("c"), [on("root", 1, "a", 13), on("root", 4, "c", 14)])
    lab.settle()
    expect lab.alerted(admin, "?show=all") == "disk"
  })
}

test "a device that was taken off an unplugged hub keeps the alert that it had" {
  with_server(() => {
    admin = lab.log_in("admin")
    agent = sample_hosts.add_calm(admin)
    upload(agent, reset_of("d"), [on("root", 2, none, 8)])
    lab.settle()
    upload(agent, [], [on("root", 2, "b", 9), on("b", 1, none, 10)])
    lab.pass(5m)
    upload(agent, reset_of("d", 2), [])
    lab.settle()
    expect lab.alerted(admin, "?show=all") == "phone b" and lab.alerted(admin) == "phone"
  })
}

test "what an older build kept of such devices raises no alert, and a cut that's going on does" {
  // "a" and "b" are back without their devices, and only a's return is still in the history.
  inserts: List<Sql> = [
    "insert into host (name) values ('bench-1')",
    """
      insert into hub values (1, 'root', 4, true, 0, 1), (1, 'a', 4, false, 0, null),
        (1, 'b', 4, false, 0, null), (1, 'c', 4, false, 0, null), (1, 'd', 4, false, 0, null)
      """,
    "insert into port_report values (1, 'root/2', 'root', 2, 1, 'b')",
    "insert into sighting values (1, 'b', 'root', 2, 1, false)",
    """
      insert into tree_change (host_id, at, kind, device)
      values (1, now() + interval '5 minutes', 'attached', 'a')
      """,
    """
      insert into absence values (1, 'c', 'a', 2, true, now()), (1, 'probe', 'c', 1, true, now()),
        (1, 'phone', 'b', 1, true, now()), (1, 'a', 'root', 1, false, now() + interval '10 minutes'),
        (1, 'cam', 'a', 3, true, now() + interval '10 minutes')
      """,
  ]

  old_steps = database.Migrations.steps[..17]
  test_db.run(main.main, old_steps, settings: lab.first_admin, inserts: inserts, () => {
    admin = lab.log_in("admin")
    upload(lab.new_agent(admin, 1), reset_of("a"), [on("root", 1, "a", 2), on("root", 3, "c", 3)])
    lab.settle()
    expect lab.alerted(admin) == "cam"
  })
}

// For 20 minutes the hub "b" resets every 20 seconds, and its phone is back 10 seconds after each.
data LongStorm { agent: TestClient, began: Moment, steps: Size = 0, sequence: Sequence = 8 }

fn LongStorm.new(agent: TestClient) -> LongStorm { LongStorm { agent, began: Clock.now() } }

fn LongStorm.report(edit self, hub: Name, port: Port, device: Name, generation: Generation) {
  @sequence += 1
  expect lab.notify(@agent, [on(hub, port, device, @sequence, generation)]).status() == 200
}

fn LongStorm.report_c_and_probe(edit self, generation_of_a: Generation) {
  @report("a", 2, "c", generation_of_a)
  @report("c", 1, "probe", 0)
}

fn LongStorm.go_on_until(edit self, time: Duration) {
  while 10s * @steps <= min(time, 20m + 10s) {
    wait(max(@began + 10s * @steps - Clock.now(), 0s))
    generation = 1 + @steps / 2
    if @steps % 2 == 0 {
      expect lab.reset(@agent, "b", generation).status() == 200
    } else {
      @report("b", 1, "phone", generation)
    }

    @steps += 1
  }

  wait(max(@began + time - Clock.now(), 0s))
}

test "a hub that keeps resetting holds back another's alert for five minutes, even over a restart" {
  set_time_limit(120s)
  with_server(() => {
    admin = lab.log_in("admin")
    var storm = LongStorm(sample_hosts.add_calm(admin))
    since = scenarios.checkpoint()
    _ = lab.reset(storm.agent, "a", 1)
    storm.report_c_and_probe(1)
    storm.go_on_until(3m + 5s)
    if each(false, true) {
      kill()
      start([])
    }

    storm.go_on_until(4m + 59s)
    expect lab.alerted(admin, "?show=all") == ""
    storm.go_on_until(7m)
    expect lab.alerted(admin) == "disk" and since.was_logged("devices are missing: 1")
    storm.go_on_until(25m)
    expect lab.alerted(admin, "?show=all") == "disk"

    storm.report("a", 1, "disk", 1)
    expect lab.alerted(admin) == ""
  })
}

test "in a long storm, each device's wait begins when it leaves" {
  set_time_limit(120s)
  with_server(() => {
    admin = lab.log_in("admin")
    var storm = LongStorm(sample_hosts.add_calm(admin))
    _ = lab.reset(storm.agent, "a", 1)
    storm.report_c_and_probe(1)
    storm.go_on_until(4m)
    storm.report("a", 1, "disk", 1)
    storm.go_on_until(10m)
    _ = lab.reset(storm.agent, "a", 2)
    storm.report("a", 1, "disk", 2)
    storm.go_on_until(14m + 59s)
    expect lab.alerted(admin, "?show=all") == ""
    storm.go_on_until(17m)
    expect lab.alerted(admin, "?show=all") == "probe c"
  })
}

test "in a long storm, a device that returns for a moment starts its wait again" {
  set_time_limit(120s)
  with_server(() => {
    admin = lab.log_in("admin")
    var storm = LongStorm(sample_hosts.add_calm(admin))
    _ = lab.reset(storm.agent, "a", 1)
    storm.report_c_and_probe(1)
    storm.go_on_until(4m + 45s)
    storm.report("a", 1, "disk", 1)
    _ = lab.reset(storm.agent, "a", 2)
    storm.report_c_and_probe(2)
    storm.go_on_until(9m + 44s)
    expect lab.alerted(admin, "?show=all") == ""
    storm.go_on_until(11m + 45s)
    expect lab.alerted(admin, "?show=all") == "disk"
  })
}

test "in a long storm, the wait for what a power cut took begins when its hub is back" {
  set_time_limit(120s)
  with_server(() => {
    admin = lab.log_in("admin")
    agent = sample_hosts.add_calm(admin)
    _ = lab.notify(agent, [on("root", 1, none, 8)])
    wait(5m)
    var storm = LongStorm(agent)
    storm.go_on_until(10m)
    _ = lab.reset(agent, "a", 1)
    storm.report("root", 1, "a", 0)
    storm.go_on_until(13m)
    storm.report_c_and_probe(1)
    storm.go_on_until(14m + 59s)
    expect lab.alerted(admin, "?show=all") == ""
    storm.go_on_until(17m)
    expect lab.alerted(admin) == "disk"
    storm.go_on_until(25m)
    expect lab.alerted(admin, "?show=all") == "disk"
  })
}

test "a wait that began under a build without waits isn't started again" {
  // These times are an hour before the scene begins.
  inserts: List<Sql> = [
    "insert into host (name) values ('bench-1')",
    "insert into storm values (1, now(), now() + interval '61 minutes')",
    "insert into absence values (1, 'disk', 'a', 1, false, now())",
    "insert into absence values (1, 'cam', 'a', 2, false, now() + interval '59 minutes')",
  ]

  old_steps = database.Migrations.steps[..14]
  test_db.run(main.main, old_steps, settings: lab.first_admin, inserts: inserts, () => {
    admin = lab.log_in("admin")
    _ = lab.reset(lab.new_agent(admin, 1), "b", 1)
    expect lab.alerted(admin) == "disk"
    wait(62s)
    expect lab.alerted(admin) == "cam disk"
  })
}

test "a storm that settles while the server is down still gets its alert" {
  with_server(() => {
    admin = lab.log_in("admin")
    _ = lab.reset(sample_hosts.add_small(admin), "a", 1)
    kill()
    wait(1h)
    start([])
    wait(2s)
    expect lab.alerted(admin) == "disk"
  })
}

test "an upload that's sent again after a fault is recorded and alerted once" {
  set_time_limit(5m)
  with_server(() => {
    admin = lab.log_in("admin")
    agent = sample_hosts.add_small(admin)
    _ = simulate(() => lab.reset(agent, "a", 1))
    expect scenarios.becomes_true(2m, () => lab.reset(agent, "a", 1).end is :status(200))
    wait(62s)
    expect lab.alerted(admin) == "disk"
    expect lab.column(admin.get("/hosts/1/history?device=disk"), "items", "kind")
      == "detached attached"
  })
}

test "a device that returns just as the storm settles is left with no open alert" {
  set_time_limit(5m)
  with_server(() => {
    admin = lab.log_in("admin")
    agent = sample_hosts.add_small(admin)
    _ = lab.reset(agent, "a", 1)
    wait(59_900ms)
    simulate(only: [], () => {
      wait(50ms * Sim.below(14))
      expect lab.notify(agent, [on("a", 1, "disk", 4, generation: 1)]).status() == 200
      wait(2s)
    })

    expect lab.alerted(admin) == ""
  })
}
