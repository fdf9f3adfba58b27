import keys { KeyChecks }
import sim
import server/scenarios { TestClient, kill, start, wait }
import ./lab { acknowledge_alone, close_repair, on, reset_of, upload, with_server }
import ./sample_hosts

with scenarios
with Keys, KeyChecks = lab.database_keys()

// Adds the calm host, whose "a" is then unplugged during another hub's storm. Its next number is 9.
fn add_with_a_unplugged(admin: TestClient) -> TestClient {
  agent = sample_hosts.add_calm(admin)
  upload(agent, reset_of("d"), [on("root", 1, none, 8)])
  lab.settle()
  expect lab.alerted(admin) == "probe disk c a"
  agent
}

test "a device that only showed because its hub was replugged has an alert when it leaves" {
  with_server(() => {
    admin = lab.log_in("admin")
    agent = add_with_a_unplugged(admin)
    if each(false, true) { expect close_repair(admin, "a") == 4 }
    upload(agent, [], [on("root", 1, "a", 9)])
    expect lab.devices(admin) == "root a disk c probe b phone d" and lab.alerted(admin) == ""
    if each(false, true) {
      lab.pass(5m)
      expect lab.clear(admin, 1, "{Clock.now()}").int_at("alerts") == 4
      kill()
      start([])
      lab.pass(5m)
    }

    upload(agent, [], [on("a", 1, none, 10), on("a", 2, "c", 11), on("c", 1, "probe", 12)])
    lab.pass(2m)
    expect lab.alerted(admin) == "disk" and lab.repairs(admin) == ["disk 1 root/1 a/1"]
  })
}

test "a device that's reported again after its hub's replug, and then unplugged, gets no alert" {
  with_server(() => {
    admin = lab.log_in("admin")
    agent = add_with_a_unplugged(admin)
    upload(agent, [], [on("root", 1, "a", 9)])
    news = [on("a", 1, "disk", 10), on("a", 2, none, 11), on("a", 1, none, 12)]
    for part in news.chunks(each(2, 3)) { upload(agent, [], part) }
    lab.pass(2m)
    expect lab.alerted(admin) == "probe c" and lab.repairs(admin) == ["c 2 root/1 a/2"]
  })
}

test "a device in doubt gets an alert after any number of replugs, unless it was closed for good" {
  with_server(() => {
    admin = lab.log_in("admin")
    agent = add_with_a_unplugged(admin)
    acknowledge_alone(admin, "probe")
    for sequence, device in [some("a"), none, some("a"), none] {
      upload(agent, [], [on("root", 1, device, 9 + sequence)])
    }

    upload(agent, [], [on("root", 4, "a", 13), on("a", 2, "c", 14)])
    upload(agent, [], [on("a", 1, "disk", 4)])  // The agent sends this again.
    upload(agent, [], [on("a", 1, none, 15), on("c", 1, none, 16)])
    lab.pass(2m)
    expect lab.alerted(admin, "?show=all") == "disk probe disk c a" and lab.alerted(admin) == "disk"
  })
}

test "a device in doubt gets an alert during a storm, unless it's back just after its hub's reset" {
  with_server(() => {
    admin = lab.log_in("admin")
    agent = add_with_a_unplugged(admin)
    upload(agent, [], [on("root", 1, "a", 9)])
    upload(agent, reset_of("a"), [])
    wait(10s)
    upload(agent, [], [on("a", 2, "c", 10, generation: 1), on("c", 1, "probe", 11)])
    for generation in 2..5 {
      lab.pass(35s)
      upload(agent, reset_of("d", generation), [])
    }

    for _ in 0..2 {
      expect lab.alerted(admin, "?show=all") == "disk probe disk c a"
      expect lab.alerted(admin) == "disk"
      lab.settle()
    }
  })
}

test "a device in doubt gets its alert after a restart, and none if its host is retired" {
  with_server(() => {
    admin = lab.log_in("admin")
    agent = add_with_a_unplugged(admin)
    upload(agent, [], [on("root", 1, "a", 9)])
    upload(agent, [], [on("a", 1, none, 10)])
    is_retired = each(false, true)
    if is_retired { expect admin.post("/hosts/1/retire", "").status() == 200 }
    kill()
    wait(1h)
    start([])
    wait(2s)
    expect lab.alerted(admin) == if is_retired { "" } else { "disk" }
  })
}

test "each device in doubt has its own wait, even if one leaves as another's alert is raised" {
  set_time_limit(5m)
  with_server(() => {
    admin = lab.log_in("admin")
    agent = add_with_a_unplugged(admin)
    upload(agent, [], [on("root", 1, "a", 9)])
    upload(agent, [], [on("a", 1, none, 10)])
    lab.pass(59_900ms)
    simulate(only: [], () => {
      wait(50ms * Sim.below(14))
      upload(agent, [], [on("a", 2, none, 11)])
      wait(2s)
    })

    expect lab.alerted(admin) == "disk"
    lab.settle()
    expect lab.alerted(admin) == "probe c disk"
  })
}

test "a device in doubt that returns just as its alert is raised is left with no open alert" {
  set_time_limit(5m)
  with_server(() => {
    admin = lab.log_in("admin")
    agent = add_with_a_unplugged(admin)
    upload(agent, [], [on("root", 1, "a", 9)])
    upload(agent, [], [on("a", 1, none, 10)])
    lab.pass(59_900ms)
    simulate(only: [], () => {
      wait(50ms * Sim.below(14))
      upload(agent, [], [on("a", 1, "disk", 11)])
      wait(2s)
    })

    expect lab.alerted(admin) == ""
  })
}
