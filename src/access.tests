import keys { KeyChecks }
import server/access_test { Customer }
import server/scenarios { anonymous, wait }
import server/two_worlds
import ./lab { on, with_server }
import ./messages { Declaration }
import ./sample_hosts

with scenarios
with Keys, KeyChecks = lab.database_keys()

fn set_up(name: Str) -> Customer {
  admin = lab.log_in("admin")
  (technician, agent) = (lab.add_technician(admin, name), sample_hosts.add_small(admin, name))
  spare = admin.post("/technicians", lab.credentials("{name}-spare")).text_at("id")
  expect lab.remove(admin, spare).status() == 204
  _ = lab.reset(agent, "root", 1)
  wait(62s)
  repair = technician.get("/repairs").int_at("items.0.id")
  expect technician.post("/repairs/{repair}/acknowledge", "").status() == 200
  expect lab.clear(admin, 1, "2020-01-01T00:00:00.000Z").status() == 200
  Customer {
    people: [technician, agent],
    staff: [admin],
    refused: [
      (agent, "/* except /uploads /login /healthz"),
      (technician, "/uploads"),
      (technician, "/technicians/*"),
      (technician, "POST /hosts/*"),
    ],
  }
}

// This finds each route by itself, including any that's added later. Technicians share every host,
// so it's about who may call what.
test "each route refuses the callers that it isn't for" {
  set_time_limit(5m)
  access_test.run(with_server, set_up, [:shared("/*")])
}

test "strangers and other hosts' agents learn nothing of a host's devices" {
  set_time_limit(5m)
  two_worlds.run(with_server, worlds => {
    admin = lab.log_in("admin")
    (agent, other) = (sample_hosts.add_small(admin), sample_hosts.add_small(admin, "bench-2"))
    _ = worlds.secretly(owner: admin, outsiders: [other, anonymous()], () => lab.notify(agent, [
      on("a", 2, "prototype", 9, generation: 1),
    ]))

    // Each of these would have another outcome on the first host.
    _ = lab.notify(other, [on("a", 2, "prototype", 4), on("a", 2, "disk", 5, generation: 1)])
    _ = lab.reset(other, "a", 1)
    wait(62s)
  })
}

test "no agent sees or closes an alert of another host's, and an admin does" {
  with_server(() => {
    admin = lab.log_in("admin")
    (agent, other) = (lab.add_host(admin, "bench-1"), lab.add_host(admin, "bench-2"))
    root = Declaration { hub: "root", ports: 4, is_root: true }
    lab.declare(agent, [root], [on("root", 1, "disk", 1)])
    lab.upload(agent, lab.reset_of("root"), [])
    lab.settle()
    open = admin.get("/alerts")
    expect lab.column(open, "items", "id") == "1" and not open.contains("acknowledged_at")

    lab.declare(other, [root], [on("root", 1, "disk", 1)])
    expect admin.get("/alerts").body == open.body

    for list in ["alerts", "repairs"] {
      expect other.post("/{list}/1/acknowledge", "").status() == 401
      expect admin.get("/alerts").body == open.body
      expect agent.get("/{list}").status() == 401 and other.get("/{list}").status() == 401
    }

    closed = admin.post("/repairs/1/acknowledge", "")
    expect closed.status() == 200 and closed.body == `{"acknowledged":1}`
    expect admin.get("/alerts?show=all").contains("acknowledged_at")
  })
}
