import keys { KeyChecks }
import server/scenarios { anonymous }
import ./lab { on, with_server }
import ./sample_hosts

with scenarios
with Keys, KeyChecks = lab.database_keys()

test "the history has each change, newest first, and nothing for a repeat or stale news" {
  with_server(() => {
    admin = lab.log_in("admin")
    (agent, _) = (sample_hosts.add_small(admin), sample_hosts.add_small(admin, "bench-2"))
    for _ in 0..2 {
      _ = lab.reset(agent, "a", 1)
      _ = lab.notify(agent, [on("a", 2, "camera", 4), on("a", 3, "mouse", 5, generation: 1)])
    }

    latest = admin.get("/hosts/1/history?limit=4")
    expect lab.column(latest, "items", "kind") == "attached detached detached reset"
    expect lab.column(latest, "items", "device") == "mouse mouse disk a"
    expect latest.int_at("items.3.generation") == 1
    earlier = admin.get("/hosts/1/history?after={latest.text_at("next")}")
    expect lab.column(earlier, "items", "device") == "disk mouse a root"

    of_mouse = admin.get("/hosts/1/history?device=mouse")
    expect lab.column(of_mouse, "items", "hub") == "a root root"
    expect lab.column(of_mouse, "items", "port") == "3 2 2"

    expect admin.get("/hosts/3/history").status() == 404
    for client in [agent, anonymous()] { expect client.get("/hosts/1/history").status() == 401 }
  })
}
