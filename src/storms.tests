import keys { KeyChecks }
import sim
import server/scenarios { TestClient, anonymous, kill, start, wait }
import server/test_db
import ./lab { on, with_server }
import ./messages { Generation, Name, Port, Sequence }
import ./sample_hosts

with scenarios
with Keys, KeyChecks = lab.database_keys()

test "a device that stays missing gets one alert, a minute after the storm's last reset" {
  with_server(() => {
    admin = lab.log_in("admin")
    (agent, _) = (sample_hosts.add_small(admin), sample_hosts.add_small(admin, "bench-2"))
    _ = lab.reset(agent, "root", 1)
    wait(50s)
    _ = lab.reset(agent, "root", 2)
    _ = lab.notify(agent, [on("root", 1, "a", 4, generation: 2), on("a", 4, "mouse", 5)])
    wait(58s)
    _ = lab.reset(agent, "root", each(1, 2))  // Old news doesn't prolong the storm.
    expect lab.alerted(admin) == ""

    wait(4s)
    listed = admin.get("/alerts")
    expect lab.column(listed, "items", "device") == "disk"
    expect listed.int_at("items.0.host_id") == 1
    expect listed.text_at("items.0.hub") == "a" and listed.int_at("items.0.port") == 1
    for client in [agent, anonymous()] { expect client.get("/alerts").status() == 401 }

    _ = lab.reset(agent, "a", 1)
    wait(62s)
    expect lab.alerted(admin) == "mouse disk"
  })
}

test "a device that's unplugged gets no alert, unless a storm follows within a minute" {
  with_server(() => {
    admin = lab.log_in("admin")
    agent = sample_hosts.add_small(admin)
    _ = lab.notify(agent, [on("root", 2, none, 4)])
    wait(62s)
    expect lab.alerted(admin) == ""

    _ = lab.notify(agent, [on("a", 1, none, 5)])
    wait(58s)
    _ = lab.reset(agent, "a", 1)
    wait(62s)
    expect lab.alerted(admin) == "disk"
  })
}

test "a storm that settles forgets the devices that were unplugged on purpose" {
  with_server(() => {
    admin = lab.log_in("admin")
    agent = sample_hosts.add_small(admin)
    _ = lab.notify(agent, [on("root", 2, none, 4)])
    wait(62s)
    _ = lab.reset(agent, "b", 1)
    wait(62s)
    expect lab.alerted(admin) == "" and test_db.rows("select device from absence").is_empty()
  })
}

// For 20 minutes the hub "b" resets every 20 seconds, and its phone is back 10 seconds after each.
data LongStorm { agent: TestClient, began: Moment, steps: Size = 0, sequence: Sequence = 8 }

fn LongStorm.new(agent: TestClient) -> LongStorm { LongStorm { agent, began: Clock.now() } }

fn LongStorm.report(edit self, hub: Name, port: Port, device: Name, generation: Generation) {
  @sequence += 1
  expect lab.notify(@agent, [on(hub, port, device, @sequence, generation)]).status() == 200
}

fn LongStorm.report_c_and_probe(edit self, generation_of_a: Generation) {
  @report("a", 2, "c", generation_of_a)
  @report("c", 1, "probe", 0)
}

fn LongStorm.go_on_until(edit self, time: Duration) {
  while 10s * @steps <= min(time, 20m + 10s) {
    wait(max(@began + 10s * @steps - Clock.now(), 0s))
    generation = 1 + @steps / 2
    if @steps % 2 == 0 {
      expect lab.reset(@agent, "b", generation).status() == 200
    } else {
      @report("b", 1, "phone", generation)
    }

    @steps += 1
  }

  wait(max(@began + time - Clock.now(), 0s))
}

test "a hub that keeps resetting holds back another's alert for five minutes, even over a restart" {
  set_time_limit(120s)
  with_server(() => {
    admin = lab.log_in("admin")
    var storm = LongStorm(sample_hosts.add_calm(admin))
    since = scenarios.checkpoint()
    _ = lab.reset(storm.agent, "a", 1)
    storm.report_c_and_probe(1)
    storm.go_on_until(3m + 5s)
    if each(false, true) {
      kill()
      start([])
    }

    storm.go_on_until(4m + 59s)
    expect lab.alerted(admin, "?show=all") == ""
    storm.go_on_until(7m)
    expect lab.alerted(admin) == "disk" and since.was_logged("devices are missing: 1")
    storm.go_on_until(25m)
    expect lab.alerted(admin, "?show=all") == "disk"

    storm.report("a", 1, "disk", 1)
    expect lab.alerted(admin) == ""
  })
}

test "in a long storm, each device's wait begins when it leaves" {
  set_time_limit(120s)
  with_server(() => {
    admin = lab.log_in("admin")
    var storm = LongStorm(sample_hosts.add_calm(admin))
    _ = lab.reset(storm.agent, "a", 1)
    storm.report_c_and_probe(1)
    storm.go_on_until(4m)
    storm.report("a", 1, "disk", 1)
    storm.go_on_until(10m)
    _ = lab.reset(storm.agent, "a", 2)
    storm.report("a", 1, "disk", 2)
    storm.go_on_until(14m + 59s)
    expect lab.alerted(admin, "?show=all") == ""
    storm.go_on_until(17m)
    expect lab.alerted(admin, "?show=all") == "probe c"
  })
}

test "in a long storm, a device that returns for a moment starts its wait again" {
  set_time_limit(120s)
  with_server(() => {
    admin = lab.log_in("admin")
    var storm = LongStorm(sample_hosts.add_calm(admin))
    _ = lab.reset(storm.agent, "a", 1)
    storm.report_c_and_probe(1)
    storm.go_on_until(4m + 45s)
    storm.report("a", 1, "disk", 1)
    _ = lab.reset(storm.agent, "a", 2)
    storm.report_c_and_probe(2)
    storm.go_on_until(9m + 44s)
    expect lab.alerted(admin, "?show=all") == ""
    storm.go_on_until(11m + 45s)
    expect lab.alerted(admin, "?show=all") == "disk"
  })
}

test "in a long storm, the wait for what a power cut took begins when its hub is back" {
  set_time_limit(120s)
  with_server(() => {
    admin = lab.log_in("admin")
    agent = sample_hosts.add_calm(admin)
    _ = lab.notify(agent, [on("root", 1, none, 8)])
    wait(5m)
    var storm = LongStorm(agent)
    storm.go_on_until(10m)
    _ = lab.reset(agent, "a", 1)
    storm.report("root", 1, "a", 0)
    storm.go_on_until(13m)
    storm.report_c_and_probe(1)
    storm.go_on_until(14m + 59s)
    expect lab.alerted(admin, "?show=all") == ""
    storm.go_on_until(17m)
    expect lab.alerted(admin) == "disk"
    storm.go_on_until(25m)
    expect lab.alerted(admin, "?show=all") == "disk"
  })
}

test "a storm that settles while the server is down still gets its alert" {
  with_server(() => {
    admin = lab.log_in("admin")
    _ = lab.reset(sample_hosts.add_small(admin), "a", 1)
    kill()
    wait(1h)
    start([])
    wait(2s)
    expect lab.alerted(admin) == "disk"
  })
}

test "an upload that's sent again after a fault is recorded and alerted once" {
  set_time_limit(5m)
  with_server(() => {
    admin = lab.log_in("admin")
    agent = sample_hosts.add_small(admin)
    _ = simulate(() => lab.reset(agent, "a", 1))
    expect scenarios.becomes_true(2m, () => lab.reset(agent, "a", 1).end is :status(200))
    wait(62s)
    expect lab.alerted(admin) == "disk"
    expect lab.column(admin.get("/hosts/1/history?device=disk"), "items", "kind")
      == "detached attached"
  })
}

test "a device that returns just as the storm settles is left with no open alert" {
  set_time_limit(5m)
  with_server(() => {
    admin = lab.log_in("admin")
    agent = sample_hosts.add_small(admin)
    _ = lab.reset(agent, "a", 1)
    wait(59_900ms)
    simulate(only: [], () => {
      wait(50ms * Sim.below(14))
      expect lab.notify(agent, [on("a", 1, "disk", 4, generation: 1)]).status() == 200
      wait(2s)
    })

    expect lab.alerted(admin) == ""
  })
}
