import keys { KeyChecks }
import server/scenarios { anonymous }
import ./lab { with_server }

with scenarios
with Keys, KeyChecks = lab.database_keys()

test "an admin adds a host once, and strangers can't list it" {
  with_server(() => {
    admin = lab.log_in("admin")
    expect admin.post("/hosts", `{"name":"bench-1"}`).status() == 201
    expect admin.post("/hosts", `{"name":"bench-1"}`).status() == 409
    expect admin.post("/hosts", `{"name":" "}`).status() == 400
    expect admin.get("/hosts").json_at("items") == `[{"id":1,"name":"bench-1"}]`
    expect anonymous().get("/hosts").status() == 401
    expect anonymous().post("/login", `{"name":"admin","password":"a guess"}`).status() == 401
  })
}
