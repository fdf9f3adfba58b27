// The limits that README.md and NOTES.md give, as they show to an agent or a technician.
import json
import keys { KeyChecks }
import server/scenarios
import ./lab { close_repair, on, reset_of, upload, with_server }
import ./messages { Declaration, Notification }
import ./sample_hosts

with scenarios
with Keys, KeyChecks = lab.database_keys()

test "a device that's plugged in and lost within one upload has no history and no alert" {
  with_server(() => {
    admin = lab.log_in("admin")
    agent = sample_hosts.add_calm(admin)
    var news: List<Notification> = [
      on("a", 3, "cam", 8),
      on("a", 1, "disk", 9, generation: 1),
      on("a", 2, "c", 10, generation: 1),
      on("c", 1, "probe", 11),
    ]

    is_sent_apart = each(false, true)
    if is_sent_apart { upload(agent, [], [news.remove(0)]) }
    upload(agent, [], news)
    lab.settle()
    expect lab.alerted(admin, "?show=all") == if is_sent_apart { "cam" } else { "" }
    expect lab.column(admin.get("/hosts/1/history?device=cam"), "items", "kind")
      == if is_sent_apart { "detached attached" } else { "" }
  })
}

test "a notification that's refused for its port has to be sent again once the hub has that port" {
  with_server(() => {
    admin = lab.log_in("admin")
    agent = sample_hosts.add_calm(admin)
    cam = on("a", 7, "cam", 8)
    expect lab.notify(agent, [cam]).json_at("notifications") == `["no_such_port"]`
    lab.declare(agent, [Declaration { hub: "a", ports: 7 }])
    expect lab.devices(admin) == "root a disk c probe b phone d"

    expect lab.notify(agent, [cam]).json_at("notifications") == `["applied"]`
    expect admin.get("/hosts/1/tree").json_at("devices.5")
      == `{"device":"cam","depth":2,"hub":"a","port":7}`
  })
}

test "an agent that lowers a hub's generation is ignored, even with a new key" {
  with_server(() => {
    admin = lab.log_in("admin")
    upload(sample_hosts.add_calm(admin), reset_of("a", 3), [
      on("a", 1, "disk", 8, generation: 3),
      on("a", 2, "c", 9, generation: 3),
      on("c", 1, "probe", 10),
    ])

    news: List<Notification> = [on("a", 1, none, 11, generation: 1)]
    body = json.object().put("resets", reset_of("a", 1)).put("notifications", news).finish()
    receipt = lab.new_agent(admin, 1).post("/uploads", body)
    expect receipt.body == `{"resets":["stale"],"notifications":["stale"]}`
    lab.pass(2m)
    expect lab.devices(admin) == "root a disk c probe b phone d"
    expect lab.alerted(admin, "?show=all") == ""
  })
}

test "a root that's declared without is_root empties the tree with no alert, until it's corrected" {
  with_server(() => {
    admin = lab.log_in("admin")
    agent = sample_hosts.add_calm(admin)
    before = admin.get("/hosts/1/tree").body
    lab.declare(agent, [Declaration { hub: "root", ports: 4 }])
    lab.pass(5m)
    expect lab.devices(admin) == "" and lab.alerted(admin, "?show=all") == ""

    lab.declare(agent, [Declaration { hub: "root", ports: 4, is_root: true }])
    expect admin.get("/hosts/1/tree").body == before
  })
}

test "a device gets no alert if the news of its hub's return comes after the storm has settled" {
  with_server(() => {
    admin = lab.log_in("admin")
    agent = sample_hosts.add_calm(admin)
    upload(agent, [], [on("root", 1, none, 8)])
    lab.pass(5m)
    upload(agent, reset_of("a"), [])
    lab.pass(5m)
    upload(
      agent,
      [],
      [on("root", 1, "a", 9), on("a", 2, "c", 10, generation: 1), on("c", 1, "probe", 11)],
    )
    lab.pass(5m)
    upload(agent, reset_of("d"), [])
    lab.settle()
    expect lab.devices(admin) == "root a c probe b phone d"
    expect lab.alerted(admin, "?show=all") == ""
  })
}

test "alerts that are set aside after their hub was replaced wait for that port's next device" {
  with_server(() => {
    admin = lab.log_in("admin")
    agent = sample_hosts.add_with_one_repair(admin)
    lab.declare(
      agent,
      [Declaration { hub: "e", ports: 4 }],
      [on("root", 1, "e", 11, generation: 1), on("e", 1, "disk", 12)],
    )
    expect close_repair(admin, "a") == 3 and lab.repairs(admin).is_empty()
    lab.pass(2s)
    expect lab.clear(admin, 1, "{Clock.now()}").int_at("alerts") == 1
    expect lab.alerted(admin, "?show=all") == "probe c a"

    upload(agent, [], [on("root", 1, none, 13, generation: 1)])
    expect lab.alerted(admin) == ""
    upload(agent, [], [on("root", 1, "e", 14, generation: 1), on("e", 1, "disk", 15)])
    expect lab.alerted(admin) == "probe c" and lab.repairs(admin) == ["a 2 root/1"]
  })
}

test "an alert stays set aside if its cause and the hub above that are both replaced" {
  with_server(() => {
    admin = lab.log_in("admin")
    agent = sample_hosts.add_calm(admin)
    upload(agent, reset_of("a"), [on("a", 1, "disk", 8, generation: 1)])
    lab.settle()
    expect close_repair(admin, "c") == 2
    upload(agent, reset_of("root"), [
      on("root", 2, "b", 9, generation: 1),
      on("root", 3, "d", 10, generation: 1),
      on("b", 1, "phone", 11),
    ])
    lab.settle()
    expect close_repair(admin, "a") == 2

    lab.declare(agent, ["e", "f"].map(hub => Declaration { hub, ports: 4 }), [
      on("root", 1, "e", 12, generation: 1),
      on("e", 1, "disk", 13),
      on("e", 2, "f", 14),
    ])
    lab.pass(2m)
    expect lab.alerted(admin) == "" and lab.devices(admin) == "root e disk f b phone d"
  })
}
