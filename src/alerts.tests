import keys { KeyChecks }
import server/scenarios { anonymous, kill, start, wait }
import ./lab { on, reset_of, upload, with_server }
import ./sample_hosts

with scenarios
with Keys, KeyChecks = lab.database_keys()

test "an alert closes when its device returns to that host, and a second loss has its own" {
  with_server(() => {
    admin = lab.log_in("admin")
    agents = [sample_hosts.add_small(admin), sample_hosts.add_small(admin, "bench-2")]
    for agent in agents { _ = lab.reset(agent, "a", 1) }
    wait(62s)
    expect lab.alerted(admin) == "disk disk"

    _ = lab.notify(agents[0], [on("root", 3, "disk", 4)])
    expect lab.alerted(admin, "?host_id=1") == "" and lab.alerted(admin, "?host_id=2") == "disk"
    expect admin.get("/alerts?show=all&host_id=1").contains("returned_at")

    _ = lab.notify(agents[0], [on("root", 2, "mouse", 5, generation: 1)])
    wait(62s)
    expect lab.alerted(admin, "?host_id=1") == "disk a"
    expect lab.alerted(admin, "?host_id=1&show=all") == "disk a disk"
  })
}

test "an acknowledged alert stays closed through the next storm" {
  with_server(() => {
    admin = lab.log_in("admin")
    (ann, agent) = (lab.add_technician(admin, "ann"), sample_hosts.add_small(admin))
    _ = lab.reset(agent, "a", 1)
    wait(62s)
    path = "/alerts/{ann.get("/alerts").int_at("items.0.id")}/acknowledge"
    for client in [agent, anonymous()] { expect client.post(path, "").status() == 401 }
    expect ann.post("/alerts/99/acknowledge", "").status() == 404

    ann_id = admin.get("/technicians").text_at("items.1.id")
    for client in [ann, admin] {
      expect client.post(path, "").text_at("acknowledged_by") == ann_id
    }

    _ = lab.reset(agent, "a", 2)
    wait(62s)
    expect lab.alerted(ann) == "" and lab.alerted(ann, "?show=all") == "disk"
  })
}

test "a host that's retired during a storm raises no alert" {
  with_server(() => {
    admin = lab.log_in("admin")
    _ = lab.reset(sample_hosts.add_small(admin), "root", 1)
    expect admin.post("/hosts/1/retire", "").status() == 200
    wait(62s)
    expect lab.alerted(admin) == ""
  })
}

test "old news of a device's earlier port doesn't bring it back, or close its alert" {
  with_server(() => {
    admin = lab.log_in("admin")
    agent = sample_hosts.add_small(admin)
    (earlier, is_repeat) = (on("root", 3, "disk", 4), each(true, false))
    if is_repeat { _ = lab.notify(agent, [earlier]) }
    _ = lab.notify(agent, [on("a", 2, "disk", 5)])
    _ = lab.reset(agent, "a", 1)
    wait(62s)
    expect lab.alerted(admin) == "disk"

    expect lab.notify(agent, [earlier]).text_at("notifications.0")
      == if is_repeat { "superseded" } else { "applied" }
    expect lab.devices(admin) == "root a mouse" and lab.alerted(admin) == "disk"

    _ = lab.notify(agent, [on("root", 3, "disk", 6)])
    expect lab.devices(admin) == "root a mouse disk" and lab.alerted(admin) == ""
  })
}

test "moving a hub doesn't bring back a device that a reset took, or close its alert" {
  with_server(() => {
    admin = lab.log_in("admin")
    agent = sample_hosts.add_calm(admin)
    upload(agent, reset_of("a", 1), [on("a", 1, "disk", 8, 1), on("a", 2, "c", 9, 1)])
    upload(agent, reset_of("a", 2), [on("a", 1, "disk", 11, 2), on("a", 2, "c", 12, 2)])
    (late, is_after_move) = (on("c", 1, "probe", 10), each(false, true))
    if not is_after_move { upload(agent, [], [late]) }
    lab.settle()
    alerts = admin.get("/alerts?show=all").body
    expect lab.alerted(admin) == "probe"

    kill()
    start([])
    upload(agent, [], [on("a", 2, none, 13, 2), on("root", 4, "c", 14)])
    if is_after_move { upload(agent, [], [late]) }
    expect lab.devices(admin) == "root a disk b phone d c"
    expect admin.get("/alerts?show=all").body == alerts
      and lab.repairs(admin) == ["probe 1 root/4 c/1"]

    upload(agent, [], [on("c", 1, "probe", 15)])
    expect lab.devices(admin) == "root a disk b phone d c probe" and lab.alerted(admin) == ""
  })
}
