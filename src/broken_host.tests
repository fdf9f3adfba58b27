// Helpers for the tests that begin with a host which has two repairs.
import json
import server/scenarios { Reply, TestClient, wait }
import ./lab { on }
import ./messages { Declaration, Notification, Reset }

pub fn with_server(scene: fn()) { lab.with_setting("SETTLE_TIME=1s", scene) }

pub fn upload(agent: TestClient, resets: List<Reset>, notifications: List<Notification>) {
  body = json.object().put("resets", resets).put("notifications", notifications).finish()
  expect agent.post("/uploads", body).status() == 200
}

pub fn settle() { wait(3s) }

// Adds a host that has lost "a", with "disk", "c" and c's "probe", and has lost the "cam" on "b".
pub fn add_broken_host(admin: TestClient, name: Str = "bench-1") -> TestClient {
  agent = lab.add_host(admin, name)
  hubs = ["root", "a", "b", "c"].map(hub => Declaration { hub, ports: 4, is_root: hub == "root" })
  expect agent.post("/uploads", json.object().put("hubs", hubs).finish()).status() == 200
  upload(
    agent,
    [],
    [
      on("root", 1, "a", 1),
      on("root", 2, "b", 2),
      on("a", 1, "disk", 3),
      on("a", 2, "c", 4),
      on("c", 1, "probe", 5),
      on("b", 1, "phone", 6),
      on("b", 2, "cam", 7),
    ],
  )
  upload(
    agent,
    [Reset { hub: "root", generation: 1 }, Reset { hub: "b", generation: 1 }],
    [on("root", 2, "b", 8, generation: 1), on("b", 1, "phone", 9, generation: 1)],
  )
  settle()
  agent
}

// The id of the device's newest alert.
pub fn id_of(admin: TestClient, device: Str, host_id: Int = 1) -> Int {
  page = json.parse(admin.get("/alerts?show=all&host_id={host_id}").body)
  for item in page.at("items").items() {
    if item.at("device").text() == device { return item.at("id").int() }
  }

  panic("the device has no alert")
}

pub fn acknowledge_alone(admin: TestClient, device: Str) {
  expect admin.post("/alerts/{id_of(admin, device)}/acknowledge", "").status() == 200
}

pub fn acknowledge_repair(admin: TestClient, device: Str) -> Reply {
  admin.post("/repairs/{id_of(admin, device)}/acknowledge", "")
}

// Acknowledges the device's repair, and returns how many alerts that closed.
pub fn close_repair(admin: TestClient, device: Str) -> Int {
  reply = acknowledge_repair(admin, device)
  expect reply.status() == 200
  reply.int_at("acknowledged")
}

// Gives each repair's device, its count of open alerts and its path.
pub fn listed(admin: TestClient, query: Str = "") -> List<Text> {
  var repairs = List<Text>()
  for item in json.parse(admin.get("/repairs{query}").body).at("items").items() {
    var line = "{item.at("device").text()} {item.at("open").int()}"
    for step in item.at("path").items() {
      line.add(" {step.at("hub").text()}/{step.at("port").int()}")
    }

    repairs.push(line)
  }

  repairs
}

pub fn bring_back_a(agent: TestClient, with_it: List<Notification> = []) {
  upload(
    agent,
    [Reset { hub: "a", generation: 1 }],
    [on("root", 1, "a", 10, generation: 1)] + with_it,
  )
}
