import keys { KeyChecks }
import server/access_test { Customer }
import server/scenarios { wait }
import ./lab { with_server }

with scenarios
with Keys, KeyChecks = lab.database_keys()

fn set_up(name: Str) -> Customer {
  admin = lab.log_in("admin")
  (technician, agent) = (lab.add_technician(admin, name), lab.add_bench(admin, name))
  _ = lab.reset(agent, "a", 1)
  wait(62s)
  Customer {
    people: [technician, agent],
    staff: [admin],
    refused: [
      (agent, "/* except /uploads /login /healthz"),
      (technician, "/uploads"),
      (technician, "/technicians/*"),
      (technician, "POST /hosts/*"),
    ],
  }
}

// This finds each route by itself, including any that's added later. Technicians share every host,
// so it's about who may call what.
test "each route refuses the callers that it isn't for" {
  set_time_limit(5m)
  access_test.run(with_server, set_up, [:shared("/*")])
}
