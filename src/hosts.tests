import keys { KeyChecks }
import tasks
import server/scenarios { anonymous, wait }
import server/test_db
import ./lab { with_server }
import ./sample_hosts

with scenarios
with Keys, KeyChecks = lab.database_keys()

test "an admin adds a host once, and strangers can't list it" {
  with_server(() => {
    admin = lab.log_in("admin")
    expect admin.post("/hosts", `{"name":"bench-1"}`).status() == 201
    expect admin.post("/hosts", `{"name":"bench-1"}`).status() == 409
    expect admin.post("/hosts", `{"name":" "}`).status() == 400
    expect admin.get("/hosts").json_at("items") == `[{"id":1,"name":"bench-1"}]`
    expect anonymous().get("/hosts").status() == 401
    expect anonymous().post("/login", `{"name":"admin","password":"a guess"}`).status() == 401
  })
}

test "a key takes an admin and their password, and isn't a technician's sign-in" {
  with_server(() => {
    admin = lab.log_in("admin")
    ann = lab.add_technician(admin, "ann")
    agent = lab.add_host(admin, "bench-1")
    expect lab.ask_for_key(admin, 1, "a guess").status() == 403
    expect lab.ask_for_key(admin, 2).status() == 404
    expect lab.ask_for_key(ann, 1, "ann's password").status() == 403
    expect ann.post("/hosts", `{"name":"bench-2"}`).status() == 403
    expect lab.ask_for_key(agent, 1).status() == 401
    expect agent.get("/hosts").status() == 401
  })
}

test "a new key ends the last one" {
  with_server(() => {
    admin = lab.log_in("admin")
    first = sample_hosts.add_small(admin)
    second = lab.new_agent(admin, 1)
    expect lab.reset(first, "root", 1).status() == 401
    expect lab.reset(second, "a", 1).status() == 200
    expect lab.devices(admin) == "root a mouse"
  })
}

test "a retired host keeps its tree, loses its key for good, and frees its name" {
  with_server(() => {
    admin = lab.log_in("admin")
    (retired, other) = (sample_hosts.add_small(admin), sample_hosts.add_small(admin, "bench-2"))
    expect lab.add_technician(admin, "ann").post("/hosts/1/retire", "").status() == 403
    expect admin.post("/hosts/3/retire", "").status() == 404

    retired_at = admin.post("/hosts/1/retire", "").text_at("retired_at")
    wait(1m)
    expect admin.post("/hosts/1/retire", "").text_at("retired_at") == retired_at
    expect lab.reset(retired, "root", 1).status() == 401
    expect lab.ask_for_key(admin, 1).status() == 409
    expect lab.devices(admin) == "root a disk mouse"
    expect lab.reset(other, "root", 1).status() == 200
    expect admin.post("/hosts", `{"name":"bench-1"}`).status() == 201
  })
}

test "no key outlasts a retirement that it races" {
  set_time_limit(120s)
  with_server(() => {
    admin = lab.log_in("admin")
    agent = sample_hosts.add_small(admin)
    replies = simulate(only: [], () => tasks.map_index(3, i => match i {
      0 => lab.ask_for_key(admin, 1)
      1 => admin.post("/hosts/1/retire", "")
      else => lab.reset(agent, "root", 1)
    }))

    expect replies[1].status() == 200 and test_db.rows("select id from st_key").is_empty()
    expect lab.devices(admin)
      == if replies[2].status() == 200 { "root" } else { "root a disk mouse" }
  })
}

test "a key outlasts its admin's session and password" {
  with_server(() => {
    admin = lab.log_in("admin")
    agent = sample_hosts.add_small(admin)
    change = `{"password":"admin's password","new_password":"a better password"}`
    expect admin.post("/password", change).status() == 200
    scenarios.move_clock(24h * 800)
    expect lab.reset(agent, "a", 1).status() == 200
  })
}
