import keys { KeyChecks }
import server/scenarios { anonymous, as_user }
import ./lab { with_server }

with scenarios
with Keys, KeyChecks = lab.database_keys()

test "only an admin manages accounts, and a removed technician is shut out at once" {
  with_server(() => {
    admin = lab.log_in("admin")
    ann = lab.add_technician(admin, "ann")
    ann_id = admin.get("/technicians").text_at("items.1.id")
    expect ann.get("/hosts").status() == 200
    expect admin.post("/technicians", lab.credentials("ann")).status() == 409
    expect ann.post("/technicians", lab.credentials("bo")).status() == 403
    expect ann.get("/technicians").status() == 403
    expect ann.delete("/technicians/{ann_id}").status() == 403

    expect admin.delete("/technicians/{ann_id}").status() == 204
    expect ann.get("/hosts").status() == 401
    expect anonymous().post("/login", lab.credentials("ann")).status() == 401
  })
}

test "a new password or a logout ends a session" {
  with_server(() => {
    ann = lab.add_technician(lab.log_in("admin"), "ann")
    guess = `{"password":"a guess","new_password":"a better password"}`
    expect ann.post("/password", guess).status() == 403

    renewed =
      as_user("ann").with_login(ann.post("/password", guess.replace("a guess", "ann's password")))
    expect ann.get("/hosts").status() == 401 and renewed.get("/hosts").status() == 200
    expect renewed.post("/logout", "").status() == 204
    expect renewed.get("/hosts").status() == 401
  })
}
