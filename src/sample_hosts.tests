// The hosts that tests begin with. Each function adds one, and returns its agent.
import server/scenarios { TestClient }
import ./lab { on, reset_of, upload }
import ./messages { Declaration, Name, Notification }

// Each hub has four ports, and "root" is the root.
fn add(admin: TestClient, name: Str, hubs: [Name], plugged: List<Notification>) -> TestClient {
  agent = lab.add_host(admin, name)
  lab.declare(agent, hubs.map(hub => Declaration { hub, ports: 4, is_root: hub == "root" }))
  upload(agent, [], plugged)
  agent
}

// Its tree is "root a disk mouse", with the disk on the hub "a".
pub fn add_small(admin: TestClient, name: Str = "bench-1") -> TestClient {
  plugged = [on("root", 1, "a", 1), on("a", 1, "disk", 2), on("root", 2, "mouse", 3)]
  add(admin, name, ["root", "a"], plugged)
}

fn usual_tree() -> List<Notification> {
  [
    on("root", 1, "a", 1),
    on("root", 2, "b", 2),
    on("root", 3, "d", 3),
    on("a", 1, "disk", 4),
    on("a", 2, "c", 5),
    on("c", 1, "probe", 6),
    on("b", 1, "phone", 7),
  ]
}

// It has had the usual tree for ten minutes. Its next number is 8.
pub fn add_calm(admin: TestClient) -> TestClient {
  agent = add(admin, "bench-1", ["root", "a", "b", "c", "d"], usual_tree())
  lab.pass(10m)
  agent
}

// The calm host, once its root has reset and "a" hasn't come back. Its next number is 11.
pub fn add_with_one_repair(admin: TestClient) -> TestClient {
  agent = add_calm(admin)
  upload(agent, reset_of("root"), [
    on("root", 2, "b", 8, generation: 1),
    on("root", 3, "d", 9, generation: 1),
    on("b", 1, "phone", 10),
  ])
  lab.settle()
  expect lab.alerted(admin) == "probe disk c a"
  agent
}

// It had the usual tree, but with a "cam" on "b" and no "d". Its root and "b" have reset, and "a"
// and the cam haven't come back. Its next number is 10.
pub fn add_with_two_repairs(admin: TestClient, name: Str = "bench-1") -> TestClient {
  plugged = usual_tree().filter(news => news.device != "d") + [on("b", 2, "cam", 3)]
  agent = add(admin, name, ["root", "a", "b", "c"], plugged)
  upload(agent, reset_of("root") + reset_of("b"), [
    on("root", 2, "b", 8, generation: 1),
    on("b", 1, "phone", 9, generation: 1),
  ])
  lab.settle()
  agent
}

// For the host with two repairs.
pub fn bring_back_a(agent: TestClient, with_it: List<Notification> = []) {
  upload(agent, reset_of("a"), [on("root", 1, "a", 10, generation: 1)] + with_it)
}
