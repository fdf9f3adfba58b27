import keys { KeyChecks }
import tasks
import server/scenarios { TestClient, anonymous, as_user, start, wait }
import ./lab { with_server }
import ./sample_hosts

with scenarios
with Keys, KeyChecks = lab.database_keys()

test "only an admin manages accounts, and a removed technician is shut out at once" {
  with_server(() => {
    admin = lab.log_in("admin")
    ann = lab.add_technician(admin, "ann")
    ann_id = admin.get("/technicians").text_at("items.1.id")
    expect ann.get("/hosts").status() == 200
    expect admin.post("/technicians", lab.credentials("ann")).status() == 409
    expect ann.post("/technicians", lab.credentials("bo")).status() == 403
    expect ann.get("/technicians").status() == 403
    expect ann.delete("/technicians/{ann_id}").status() == 403

    expect admin.delete("/technicians/{ann_id}").status() == 204
    expect ann.get("/hosts").status() == 401
    expect anonymous().post("/login", lab.credentials("ann")).status() == 401
  })
}

test "a new password or a logout ends a session" {
  with_server(() => {
    ann = lab.add_technician(lab.log_in("admin"), "ann")
    guess = `{"password":"a guess","new_password":"a better password"}`
    expect ann.post("/password", guess).status() == 403

    renewed =
      as_user("ann").with_login(ann.post("/password", guess.replace("a guess", "ann's password")))
    expect ann.get("/hosts").status() == 401 and renewed.get("/hosts").status() == 200
    expect renewed.post("/logout", "").status() == 204
    expect renewed.get("/hosts").status() == 401
  })
}

// Restarts the server, to add an admin.
fn start_with_admin(name: Str) {
  start(["ADMIN_NAME={name}", "ADMIN_PASSWORD={name}'s password"])
}

fn add_admin(name: Str) -> TestClient {
  start_with_admin(name)
  lab.log_in(name)
}

fn names(admin: TestClient) -> Text { lab.column(admin.get("/technicians"), "items", "name") }

// Accounts are numbered from 0, in the order that they were added.
fn account_id(admin: TestClient, number: Int) -> Text {
  admin.get("/technicians").text_at("items.{number}.id")
}

test "a removed admin is shut out for good, and their keys and acknowledgments stay" {
  with_server(() => {
    admin = lab.log_in("admin")
    sessions = [add_admin("bob"), lab.log_in("bob")]
    (bob, bob_id) = (sessions[0], account_id(admin, 1))
    _ = lab.reset(sample_hosts.add_small(admin), "a", 1)
    key = lab.ask_for_key(bob, 1, "bob's password").text_at("key")
    wait(62s)
    expect bob.post("/alerts/1/acknowledge", "").status() == 200

    expect lab.remove(admin, bob_id).status() == 204
    for session in sessions { expect session.get("/hosts").status() == 401 }
    expect anonymous().post("/login", lab.credentials("bob")).status() == 401
    expect lab.remove(admin, bob_id).status() == 404

    agent = as_user("agent").with_header("authorization", "Bearer {key}")
    expect lab.reset(agent, "a", 2).status() == 200
    expect lab.alerted(admin) == ""
    expect admin.get("/alerts?show=all").text_at("items.0.acknowledged_by") == bob_id

    name = each("bob", "Bob")
    start_with_admin(name)
    expect anonymous().post("/login", lab.credentials(name)).status() == 401
    expect names(admin) == "admin"
  })
}

test "removing an account takes another admin and their own password" {
  with_server(() => {
    admin = lab.log_in("admin")
    bob = add_admin("bob")
    (cy, agent) = (lab.add_technician(admin, "cy"), sample_hosts.add_small(admin))
    (bob_id, cy_id) = (account_id(admin, 1), account_id(admin, 2))

    (refused, for_key) =
      (lab.remove(admin, bob_id, "a guess"), lab.ask_for_key(admin, 1, "a guess"))
    expect refused.status() == 403 and refused.text_at("code") == for_key.text_at("code")
    expect lab.remove(admin, bob_id, "bob's password").status() == 403
    expect admin.post("/technicians/{bob_id}/remove", "\{}").status() == 400
    expect lab.remove(admin, account_id(admin, 0)).status() == 403
    expect lab.remove(cy, bob_id, "cy's password").status() == 403
    for client in [agent, anonymous()] { expect lab.remove(client, bob_id).status() == 401 }
    expect admin.delete("/technicians/{bob_id}").status() == 403
    expect lab.remove(admin, "nobody").status() == 404
    expect names(bob) == "admin bob cy"

    expect lab.remove(admin, cy_id).status() == 204
    expect cy.get("/hosts").status() == 401 and names(bob) == "admin bob"
  })
}

test "of two admins who remove each other at once, one remains" {
  set_time_limit(120s)
  with_server(() => {
    admins = [lab.log_in("admin"), add_admin("bob")]
    (ids, all_names) = ([account_id(admins[0], 0), account_id(admins[0], 1)], ["admin", "bob"])
    statuses = simulate(only: [], () => tasks.map_index(2, i => {
      lab.remove(admins[i], ids[1 - i], "{all_names[i]}'s password").status()
    }))

    expect statuses.sorted() == [204, 401]
    winner = if statuses[0] == 204 { 0 } else { 1 }
    expect names(admins[winner]) == all_names[winner]
  })
}
