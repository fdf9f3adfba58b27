import keys { KeyChecks }
import tasks
import server/scenarios { anonymous, kill, start }
import server/test_db
import ./lab { on, with_server }
import ./sample_hosts

with scenarios
with Keys, KeyChecks = lab.database_keys()

test "an upload builds the tree, which outlasts a restart" {
  with_server(() => {
    admin = lab.log_in("admin")
    _ = sample_hosts.add_small(admin)
    kill()
    start([])
    shown = admin.get("/hosts/1/tree")
    expect lab.column(shown, "devices", "device") == "root a disk mouse"
    expect shown.json_at("devices.0") == `{"device":"root","depth":0,"ports":4,"generation":0}`
    expect shown.json_at("devices.2") == `{"device":"disk","depth":2,"hub":"a","port":1}`
    expect admin.get("/hosts/2/tree").status() == 404
  })
}

test "each message has its own outcome, and a stale one isn't applied" {
  with_server(() => {
    admin = lab.log_in("admin")
    agent = sample_hosts.add_small(admin)
    expect lab.reset(agent, "a", 1).json_at("resets") == `["applied"]`
    receipt = lab.notify(agent, [
      on("a", 1, "disk", 99),
      on("a", 2, "camera", 6, generation: 1),
      on("a", 2, "phone", 5, generation: 1),
      on("a", 5, "phone", 7, generation: 1),
      on("a", 3, "a", 8, generation: 1),
    ])
    expect receipt.json_at("notifications")
      == `["stale","applied","superseded","no_such_port","own_parent"]`
    expect lab.devices(admin) == "root a camera mouse"
  })
}

test "a malformed upload is refused whole" {
  with_server(() => {
    admin = lab.log_in("admin")
    agent = sample_hosts.add_small(admin)
    good = `{"hub":"a","port":2,"device":"camera","sequence":9,"parent_generation":0}`
    for bad in [
      good.replace(`"port":2`, `"port":0`),
      good.replace(`"sequence":9`, `"sequence":-1`),
      good.replace(`,"parent_generation":0`, ""),
      good.replace("camera", ""),
      good.replace("camera", `\u0000`),
      List.filled(1_000, good).join(","),
    ] {
      expect agent.post("/uploads", "\{\"notifications\":[{good},{bad}]}").status() == 400
    }

    expect lab.devices(admin) == "root a disk mouse"
  })
}

test "only agents upload, each to its own host, and only technicians see a tree" {
  with_server(() => {
    admin = lab.log_in("admin")
    (first, _) = (sample_hosts.add_small(admin), sample_hosts.add_small(admin, "bench-2"))
    expect lab.reset(first, "root", 1).status() == 200
    expect lab.devices(admin, 1) == "root" and lab.devices(admin, 2) == "root a disk mouse"
    for client in [admin, anonymous()] { expect lab.reset(client, "root", 2).status() == 401 }
    for client in [first, anonymous()] { expect client.get("/hosts/1/tree").status() == 401 }
  })
}

test "uploads that race each other are all kept" {
  with_server(() => {
    admin = lab.log_in("admin")
    agent = sample_hosts.add_small(admin)
    news = [
      on("a", 1, "camera", 4, generation: 1),
      on("a", 2, "phone", 5, generation: 1),
      on("a", 2, "watch", 6, generation: 1),
      on("a", 3, "stale", 7),
    ]
    statuses =
      simulate(only: [], () => tasks.map_index(4, i => lab.notify(agent, [news[i]]).status()))
    expect statuses == [200, 200, 200, 200]
    expect lab.devices(admin) == "root a camera watch mouse"
  })
}

test "a host remembers only so many of the devices that resets have taken" {
  with_server(() => {
    agent = sample_hosts.add_small(lab.log_in("admin"))
    for generation in 0..2 {
      news = List.filled_by(600, i => {
        sequence = 10 + 600 * generation + i
        on("a", 1, "device {sequence}", sequence, generation)
      })

      expect lab.notify(agent, news).status() == 200
    }

    _ = lab.reset(agent, "a", 2)
    expect test_db.rows("select count(*), min(sequence) from loss") == [["1000", "210"]]
  })
}

test "a host remembers only so many of the devices that have left their ports" {
  with_server(() => {
    agent = sample_hosts.add_small(lab.log_in("admin"))
    for first in [10, 610] {
      news = List.filled_by(600, i => on("a", 2, "device {first + i}", first + i))
      expect lab.notify(agent, news).status() == 200
    }

    // The last one is still on its port.
    expect test_db.rows("select count(*), min(sequence) from sighting where device like 'device %'")
      == [["1001", "209"]]
  })
}

test "a large host takes only so many resets at once, and a repeated one doesn't count" {
  with_server(() => {
    admin = lab.log_in("admin")
    agent = sample_hosts.add_small(admin)
    for first in [0, 831] {
      news = List.filled_by(831, i => on("hub {first + i}", 1, "device {first + i}", 9 + first + i))
      expect lab.notify(agent, news).status() == 200
    }

    // With these, the host has 5,000 rows.
    expect lab.notify(agent, [on("root", 3, "x", 4), on("root", 4, "y", 5)]).status() == 200
    expect lab.notify(agent, [on("a", 2, none, 6), on("a", 3, none, 7)]).status() == 200

    flickers = List.filled_by(401, i => on("a", 1, "phone", 2_000 + i, generation: 1 + i))
    expect lab.notify(agent, flickers).text_at("code") == "too_many_resets"
    expect lab.devices(admin) == "root a disk mouse x y"
    expect lab.notify(agent, flickers[1..] + flickers[2..]).status() == 200
    expect lab.notify(agent, flickers).status() == 200
    expect lab.devices(admin) == "root a phone mouse x y"
  })
}
