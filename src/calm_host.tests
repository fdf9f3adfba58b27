// Helpers for the tests that begin with five hubs, and a settle time of a minute.
import json
import server/scenarios { TestClient, move_clock, wait }
import ./broken_host { upload }
import ./lab { on }
import ./messages { Declaration, Generation, Name, Reset }

// Adds a host that has been calm for ten minutes. Its root has "a", "b" and "d". On "a" are a disk
// and "c", which has a probe, and on "b" is a phone.
pub fn add(admin: TestClient) -> TestClient {
  agent = lab.add_host(admin, "bench-1")
  hubs =
    ["root", "a", "b", "c", "d"].map(hub => Declaration { hub, ports: 4, is_root: hub == "root" })
  expect agent.post("/uploads", json.object().put("hubs", hubs).finish()).status() == 200
  upload(
    agent,
    [],
    [
      on("root", 1, "a", 1),
      on("root", 2, "b", 2),
      on("root", 3, "d", 3),
      on("a", 1, "disk", 4),
      on("a", 2, "c", 5),
      on("c", 1, "probe", 6),
      on("b", 1, "phone", 7),
    ],
  )
  pass(10m)
  agent
}

pub fn reset_of(hub: Name, generation: Generation = 1) -> List<Reset> {
  [Reset { hub, generation }]
}

// The same as waiting, but with only the last of the server's polls.
pub fn pass(time: Duration) {
  move_clock(time - 2s)
  wait(2s)
}

pub fn settle() { pass(63s) }
