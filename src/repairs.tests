import json
import keys { KeyChecks }
import server/scenarios { TestClient, wait }
import ./lab { on }
import ./messages { Declaration, Notification, Reset }

with scenarios
with Keys, KeyChecks = lab.database_keys()

fn with_server(scene: fn()) { lab.with_setting("SETTLE_TIME=1s", scene) }

fn upload(agent: TestClient, resets: List<Reset>, notifications: List<Notification>) {
  body = json.object().put("resets", resets).put("notifications", notifications).finish()
  expect agent.post("/uploads", body).status() == 200
}

fn settle() { wait(3s) }

// Adds a host that has lost "a", with "disk", "c" and c's "probe", and has lost the "cam" on "b".
fn add_broken_host(admin: TestClient, name: Str = "bench-1") -> TestClient {
  agent = lab.add_host(admin, name)
  hubs = ["root", "a", "b", "c"].map(hub => Declaration { hub, ports: 4, is_root: hub == "root" })
  expect agent.post("/uploads", json.object().put("hubs", hubs).finish()).status() == 200
  upload(
    agent,
    [],
    [
      on("root", 1, "a", 1),
      on("root", 2, "b", 2),
      on("a", 1, "disk", 3),
      on("a", 2, "c", 4),
      on("c", 1, "probe", 5),
      on("b", 1, "phone", 6),
      on("b", 2, "cam", 7),
    ],
  )
  upload(
    agent,
    [Reset { hub: "root", generation: 1 }, Reset { hub: "b", generation: 1 }],
    [on("root", 2, "b", 8, generation: 1), on("b", 1, "phone", 9, generation: 1)],
  )
  settle()
  agent
}

// The id of the device's newest alert.
fn id_of(admin: TestClient, device: Str, host_id: Int = 1) -> Int {
  page = json.parse(admin.get("/alerts?show=all&host_id={host_id}").body)
  for item in page.at("items").items() {
    if item.at("device").text() == device { return item.at("id").int() }
  }

  panic("the device has no alert")
}

fn acknowledge_alone(admin: TestClient, device: Str) {
  expect admin.post("/alerts/{id_of(admin, device)}/acknowledge", "").status() == 200
}

test "a repair's alerts are its cause and all that's behind it on that host" {
  with_server(() => {
    admin = lab.log_in("admin")
    for name in ["bench-1", "bench-2"] { _ = add_broken_host(admin, name) }
    expect lab.alerted(admin, "?host_id=1") == "probe disk cam c a"
    expect lab.alerted(admin, "?repair={id_of(admin, "a")}") == "probe disk c a"
    expect lab.alerted(admin, "?repair={id_of(admin, "cam")}") == "cam"
    for id in [id_of(admin, "disk"), id_of(admin, "c"), 99] {
      expect lab.alerted(admin, "?show=all&repair={id}") == ""
    }
  })
}

test "the filter for a repair works with the others, and leaves out what has returned" {
  with_server(() => {
    admin = lab.log_in("admin")
    agent = add_broken_host(admin)
    repair = "?repair={id_of(admin, "a")}"
    for device in ["a", "c"] { acknowledge_alone(admin, device) }
    expect lab.alerted(admin, repair) == "probe disk"
    expect lab.alerted(admin, "{repair}&show=all&host_id=1") == "probe disk c a"
    expect lab.alerted(admin, "{repair}&host_id=2") == ""
    next = admin.get("/alerts{repair}&limit=1").text_at("next")
    expect lab.alerted(admin, "{repair}&after={next}") == "disk"

    upload(agent, [], [on("b", 3, "disk", 10, generation: 1)])
    expect lab.alerted(admin, "{repair}&show=all") == "probe c a"
    upload(agent, [], [on("root", 1, "a", 11, generation: 1)])
    expect lab.alerted(admin, "{repair}&show=all") == ""
  })
}
