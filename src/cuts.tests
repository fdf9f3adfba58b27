import keys { KeyChecks }
import server/scenarios { TestClient, wait }
import ./lab { on, reset_of, upload, with_server }
import ./messages { Generation, Notification }
import ./sample_hosts

with scenarios
with Keys, KeyChecks = lab.database_keys()

// "a" and "b" are reported gone, and "b" is first if the gap is negative.
fn cut_a_and_b(agent: TestClient, gap: Duration) {
  var news: List<Notification> = [on("root", 1, none, 8), on("root", 2, none, 9)]
  if gap < 0s { news.reverse() }
  upload(agent, [], [news[0]])
  lab.pass(max(gap, 0s - gap))
  upload(agent, [], [news[1]])
}

// The calm host's "a" is back, with all that was below it.
fn all_of_a(generation: Generation) -> List<Notification> {
  [
    on("root", 1, "a", 10),
    on("a", 1, "disk", 11, generation),
    on("a", 2, "c", 12, generation),
    on("c", 1, "probe", 13),
  ]
}

test "a device gets an alert if its hub comes back without it after a long cut" {
  with_server(() => {
    admin = lab.log_in("admin")
    agent = sample_hosts.add_small(admin)
    _ = lab.notify(agent, [on("root", 1, none, 4)])
    wait(5m)
    _ = lab.notify(agent, [on("root", 2, "mouse", 5, generation: 1)])
    wait(62s)
    expect lab.alerted(admin) == ""

    _ = lab.notify(agent, [on("root", 1, "a", 6, generation: 1)])
    _ = lab.reset(agent, "a", 1)
    wait(62s)
    expect lab.alerted(admin) == "disk"
  })
}

test "a lower hub and its device get alerts if their hub returns from a long cut without them" {
  with_server(() => {
    admin = lab.log_in("admin")
    agent = sample_hosts.add_small(admin)
    _ = agent.post("/uploads", `{"hubs":[{"hub":"b","ports":4}]}`)
    _ = lab.notify(agent, [on("a", 2, "b", 4), on("b", 1, "camera", 5)])
    _ = lab.notify(agent, [on("root", 1, none, 6)])
    wait(5m)

    var news: List<Notification> = [on("root", 1, "a", 7), on("a", 1, "disk", 8, generation: 1)]
    if each(false, true) { news.reverse() }
    for notification in news { _ = lab.notify(agent, [notification]) }
    wait(62s)
    expect lab.alerted(admin) == "camera b"
  })
}

test "a device whose port is reported empty up to a minute before its hub's left along with it" {
  with_server(() => {
    admin = lab.log_in("admin")
    agent = sample_hosts.add_calm(admin)
    gap = each(1s, 59s, 61s, 2m)
    _ = lab.notify(agent, [on("a", 1, none, 8)])
    wait(gap)
    _ = lab.notify(agent, [on("root", 1, none, 9)])
    wait(5m)
    expect lab.alerted(admin) == ""

    _ = lab.reset(agent, "a", 1)
    _ = lab.notify(agent, all_of_a(1).filter(news => news.device != "disk"))
    wait(62s)
    expect lab.alerted(admin, "?show=all") == if gap < 1m { "disk" } else { "" }
    if gap < 1m {
      listed = admin.get("/alerts")
      expect listed.text_at("items.0.hub") == "a" and listed.int_at("items.0.port") == 1
      expect listed.text_at("items.0.missing_since")
        == admin.get("/hosts/1/history?device=disk").text_at("items.0.at")
    }
  })
}

test "a power cut that's reported from the bottom up may take a minute at each level" {
  with_server(() => {
    admin = lab.log_in("admin")
    agent = sample_hosts.add_calm(admin)
    _ = lab.notify(agent, [on("c", 1, none, 8)])
    wait(40s)
    _ = lab.notify(agent, [on("a", 2, none, 9)])
    wait(40s)
    _ = lab.notify(agent, [on("root", 1, none, 10)])
    wait(5m)

    _ = lab.reset(agent, "a", 1)
    _ = lab.notify(agent, [on("root", 1, "a", 11), on("a", 1, "disk", 12, generation: 1)])
    wait(62s)
    expect lab.alerted(admin, "?show=all") == "probe c"
  })
}

test "a hub that left within a minute of one that returns from a cut gets an alert" {
  set_time_limit(120s)
  with_server(() => {
    admin = lab.log_in("admin")
    agent = sample_hosts.add_calm(admin)
    gap = each(30s, -30s, 59s, -59s, 61s, -61s, 2m)
    cut_a_and_b(agent, gap)
    lab.pass(150s)
    if each(false, true) { upload(agent, reset_of("d"), []) }
    for _ in 0..2 { lab.pass(75s) }
    expect lab.alerted(admin) == ""

    if each(false, true) {
      upload(agent, [], all_of_a(1)[..1])
      lab.pass(30s)
    }

    upload(agent, reset_of("a"), all_of_a(1))
    lab.settle()
    is_together = -1m < gap < 1m
    expect lab.alerted(admin, "?show=all") == if is_together { "phone b" } else { "" }
    if is_together {
      left_at = admin.get("/hosts/1/history?device=b").text_at("items.0.at")
      expect lab.column(admin.get("/alerts"), "items", "missing_since") == "{left_at} {left_at}"
      expect lab.repairs(admin) == ["b 2 root/2"]
    }
  })
}

test "a hub that died in a cut gets an alert even if the survivor's own alert was cleared" {
  with_server(() => {
    admin = lab.log_in("admin")
    agent = sample_hosts.add_calm(admin)
    cut_a_and_b(agent, -50s)
    upload(agent, [], [on("root", 3, none, 10)])
    lab.pass(30s)
    upload(agent, reset_of("faulty"), [])
    lab.settle()
    expect lab.alerted(admin) == "probe disk d c a"
    for id in 1..=5 {
      expect admin.post("/alerts/{id}/acknowledge", "").status() == 200
    }

    lab.pass(5m)
    expect lab.clear(admin, 1, "{Clock.now()}").int_at("alerts") == 5

    upload(agent, reset_of("a"), [on("root", 1, "a", 11)])
    lab.settle()
    expect lab.alerted(admin, "?show=all") == "phone b"
  })
}

test "a hub that left with another gets no alert if the other's return isn't from a cut" {
  with_server(() => {
    admin = lab.log_in("admin")
    agent = sample_hosts.add_calm(admin)
    cut_a_and_b(agent, 30s)
    lab.pass(5m)
    upload(agent, [], all_of_a(0))
    lab.pass(each(61s, 5m))
    upload(agent, reset_of("d"), [])
    lab.settle()
    expect lab.alerted(admin, "?show=all") == ""
  })
}

test "a device that was taken off an unplugged hub gets no alert from a later storm" {
  with_server(() => {
    admin = lab.log_in("admin")
    agent = sample_hosts.add_calm(admin)
    upload(agent, [], [on("root", 1, none, 8)])
    lab.pass(5m)
    upload(
      agent,
      [],
      [on("root", 1, "a", 9), on("a", 1, none, 10), on("a", 2, "c", 11), on("c", 1, "probe", 12)],
    )
    gap = each(5m, 61s, 59s, 30s)
    lab.pass(gap)
    if each(false, true) {
      upload(agent, reset_of("d"), [])
    } else {
      upload(agent, reset_of("root"), [])
      upload(
        agent,
        [],
        [
          on("root", 1, "a", 13, generation: 1),
          on("root", 2, "b", 14, generation: 1),
          on("root", 3, "d", 15, generation: 1),
          on("a", 2, "c", 16),
          on("c", 1, "probe", 17),
          on("b", 1, "phone", 18),
        ],
      )
    }

    lab.settle()
    expect lab.alerted(admin, "?show=all") == if gap < 1m { "disk" } else { "" }
  })
}

test "what was taken off an unplugged hub gets no alert, at any depth, even after a later cut" {
  with_server(() => {
    admin = lab.log_in("admin")
    agent = sample_hosts.add_calm(admin)
    upload(agent, [], [on("root", 1, none, 8)])
    upload(agent, [], [on("root", 1, "a", 9), on("a", 1, "disk", 10), on("a", 2, none, 11)])
    if each(false, true) { lab.pass(5m) }
    upload(agent, [], [on("root", 1, none, 12)])
    lab.pass(5m)
    upload(agent, reset_of("a") + reset_of("c"), [on("root", 1, "a", 13), on("root", 4, "c", 14)])
    lab.settle()
    expect lab.alerted(admin, "?show=all") == "disk"
  })
}

test "a device that was taken off an unplugged hub keeps the alert that it had" {
  with_server(() => {
    admin = lab.log_in("admin")
    agent = sample_hosts.add_calm(admin)
    upload(agent, reset_of("d"), [on("root", 2, none, 8)])
    lab.settle()
    upload(agent, [], [on("root", 2, "b", 9), on("b", 1, none, 10)])
    lab.pass(5m)
    upload(agent, reset_of("d", 2), [])
    lab.settle()
    expect lab.alerted(admin, "?show=all") == "phone b" and lab.alerted(admin) == "phone"
  })
}
