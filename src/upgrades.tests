// Starts the server on a database that an older build left.
import keys { KeyChecks }
import sql
import server/db { Schema }
import server/scenarios { TestClient, wait }
import server/test_db
import ./database
import ./lab { on, reset_of, upload }
import ./main

with scenarios
with Keys, KeyChecks = lab.database_keys()

// How many of today's migrations each had run. Those are only ever added at the end.
table OldBuild   | migrations: Size {
  before_waits   | 14  // Its last was create_loss.
  before_cutoffs | 17  // Its last was add_alert_set_aside_under.
}

// `rows` belong to host 1, and `now()` in them is an hour before the scene begins. The scene is
// given the admin and that host's agent.
fn upgrade_from(build: OldBuild, rows: [Sql], scene: fn(TestClient, TestClient)) {
  host: List<Sql> = ["insert into host (name) values ('bench-1')"]
  steps = database.Migrations.steps[..build.migrations]
  test_db.run(main.main, steps, settings: lab.first_admin, inserts: host + rows, () => {
    admin = lab.log_in("admin")
    scene(admin, lab.new_agent(admin, 1))
  })
}

test "an upgrade doesn't start a missing device's wait for its alert again" {
  rows: List<Sql> = [
    "insert into storm values (1, now(), now() + interval '61 minutes')",
    "insert into absence values (1, 'disk', 'a', 1, false, now())",
    "insert into absence values (1, 'cam', 'a', 2, false, now() + interval '59 minutes')",
  ]

  upgrade_from(:before_waits, rows, (admin, agent) => {
    _ = lab.reset(agent, "b", 1)
    expect lab.alerted(admin) == "disk"
    wait(62s)
    expect lab.alerted(admin) == "cam disk"
  })
}

test "moving a hub doesn't bring back a device that a reset took before an upgrade" {
  rows: List<Sql> = [
    """
      insert into hub values
        (1, 'root', 4, true, 0, 1), (1, 'a', 4, false, 2, 12), (1, 'c', 4, false, 0, 10)
      """,
    """
      insert into port_report values (1, 'root/1', 'root', 1, 1, 'a'), (1, 'a/2', 'a', 2, 12, 'c'),
        (1, 'c/1', 'c', 1, 10, 'probe'), (1, 'c/2', 'c', 2, 13, 'cam')
      """,
    "insert into sighting select 1, device, hub, port, sequence, false from port_report",
  ]

  upgrade_from(:before_cutoffs, rows, (admin, agent) => {
    upload(agent, [], [on("a", 2, none, 14, 2), on("root", 4, "c", 15)])
    expect lab.devices(admin) == "root a c cam"
  })
}

test "a hub that died in a cut before an upgrade gets an alert when another returns" {
  rows: List<Sql> = [
    """
      insert into hub values (1, 'root', 4, true, 0, 1), (1, 'a', 4, false, 0, null),
        (1, 'b', 4, false, 0, null), (1, 'd', 4, false, 0, null)
      """,
    """
      insert into tree_change (host_id, kind, device, hub, port) values
        (1, 'detached', 'a', 'root', 1), (1, 'detached', 'b', 'root', 2), (1, 'detached', 'd', 'root', 3)
      """,
    "insert into absence values (1, 'phone', 'b', 1, true, now())",
    "insert into alert (host_id, device, hub, port, missing_since) values (1, 'd', 'root', 3, now())",
  ]

  upgrade_from(:before_cutoffs, rows, (admin, agent) => {
    upload(agent, reset_of("a"), [on("root", 1, "a", 2)])
    lab.settle()
    expect lab.alerted(admin) == "phone b d"
  })
}

test "after an upgrade, what was unplugged on purpose gets no alert, and what a cut took does" {
  // "a" and "b" are back without their devices, and only a's return is still in the history.
  rows: List<Sql> = [
    """
      insert into hub values (1, 'root', 4, true, 0, 1), (1, 'a', 4, false, 0, null),
        (1, 'b', 4, false, 0, null), (1, 'c', 4, false, 0, null), (1, 'd', 4, false, 0, null)
      """,
    "insert into port_report values (1, 'root/2', 'root', 2, 1, 'b')",
    "insert into sighting values (1, 'b', 'root', 2, 1, false)",
    """
      insert into tree_change (host_id, at, kind, device)
      values (1, now() + interval '5 minutes', 'attached', 'a')
      """,
    """
      insert into absence values (1, 'c', 'a', 2, true, now()), (1, 'probe', 'c', 1, true, now()),
        (1, 'phone', 'b', 1, true, now()), (1, 'a', 'root', 1, false, now() + interval '10 minutes'),
        (1, 'cam', 'a', 3, true, now() + interval '10 minutes')
      """,
  ]

  upgrade_from(:before_cutoffs, rows, (admin, agent) => {
    upload(agent, reset_of("a"), [on("root", 1, "a", 2), on("root", 3, "c", 3)])
    lab.settle()
    expect lab.alerted(admin) == "cam"
  })
}
