import keys { KeyChecks }
import server/scenarios { anonymous }
import ./lab { with_server }

with scenarios
with Keys, KeyChecks = lab.database_keys()

test "an admin adds a host once, and strangers can't list it" {
  with_server(() => {
    admin = lab.log_in("admin")
    expect admin.post("/hosts", `{"name":"bench-1"}`).status() == 201
    expect admin.post("/hosts", `{"name":"bench-1"}`).status() == 409
    expect admin.post("/hosts", `{"name":" "}`).status() == 400
    expect admin.get("/hosts").json_at("items") == `[{"id":1,"name":"bench-1"}]`
    expect anonymous().get("/hosts").status() == 401
    expect anonymous().post("/login", `{"name":"admin","password":"a guess"}`).status() == 401
  })
}

test "a key takes an admin and their password, and isn't a technician's sign-in" {
  with_server(() => {
    admin = lab.log_in("admin")
    ann = lab.add_technician(admin, "ann")
    agent = lab.add_host(admin, "bench-1")
    expect lab.ask_for_key(admin, 1, "a guess").status() == 403
    expect lab.ask_for_key(admin, 2).status() == 404
    expect lab.ask_for_key(ann, 1, "ann's password").status() == 403
    expect ann.post("/hosts", `{"name":"bench-2"}`).status() == 403
    expect lab.ask_for_key(agent, 1).status() == 401
    expect agent.get("/hosts").status() == 401
  })
}
