import ./lab { on }
import ./messages { Declaration, Generation, Notification, Reset, Sequence }

// Has the root hub "root", and the hubs "a" and "b", all with four ports.
fn after(notifications: [Notification]) -> Topology {
  var topology = Topology()
  for hub in ["root", "a", "b"] {
    topology.declare(Declaration { hub, ports: 4, is_root: hub == "root" })
  }

  topology.hear(notifications)
  topology
}

fn Topology.hear(edit self, notifications: [Notification]) {
  for notification in notifications { _ = @notify(notification) }
}

fn drawn(topology: Topology) -> Text {
  of(topology).places.map((device, place) => "{place.hub}.{place.port}={device}").sorted().join(" ")
}

fn in_every_order(notifications: [Notification]) -> List<Notification> {
  var left = copy notifications, ordered = List<Notification>()
  while not left.is_empty() { ordered.push(left.remove(each(0..left.size))) }
  ordered
}

test "a chain of hubs is rebuilt from any order" {
  chain = [on("root", 1, "a", 3), on("a", 2, "b", 2), on("b", 3, "disk", 1), on("a", 1, "mouse", 1)]
  expect drawn(after(in_every_order(chain))) == "a.1=mouse a.2=b b.3=disk root.1=a"
}

test "a device that two ports claim is on the one that saw it last" {
  moves = [on("root", 1, "disk", 1), on("root", 2, "disk", 2)]
  expect drawn(after(in_every_order(moves))) == "root.2=disk"
}

test "a device that has moved and then left doesn't return to its first port" {
  moves = [on("root", 1, "disk", 1), on("root", 2, "disk", 2), on("root", 2, none, 3)]
  expect drawn(after(in_every_order(moves))) == ""
}

test "a device that has moved doesn't return to its first port when the second resets" {
  var topology = after([on("root", 1, "a", 1), on("root", 2, "disk", 2), on("a", 1, "disk", 3)])
  _ = topology.reset(Reset { hub: "a", generation: 1 })
  expect drawn(topology) == "root.1=a"
}

test "a device that has moved doesn't return to its first port on late or repeated news of that" {
  (first, second) = (on("a", 1, "disk", 3), on("b", 1, "disk", 5))
  var topology = after([on("root", 1, "a", 1), on("root", 2, "b", 2), second])
  if each(true, false) { topology.hear([first]) }
  _ = topology.reset(Reset { hub: "b", generation: 1 })
  topology.hear([first])
  expect drawn(topology) == "root.1=a root.2=b"

  // Even where the hub that reset starts its numbers again.
  topology.hear([on("b", 2, "disk", 1, generation: 1), first])
  expect drawn(topology) == "b.2=disk root.1=a root.2=b"
  _ = topology.reset(Reset { hub: "b", generation: 2 })
  topology.hear([first])
  expect drawn(topology) == "root.1=a root.2=b"
}

test "two hubs can swap places, though they're below each other until all the news is in" {
  var topology = after([on("root", 1, "a", 1), on("a", 1, "b", 2), on("b", 1, "a", 4)])
  expect drawn(topology) == ""
  topology.hear([on("root", 1, "b", 3)])
  expect drawn(topology) == "b.1=a root.1=b"
}

test "a hub can reset while it's reported to be below itself" {
  var topology = after([on("a", 1, "b", 1), on("b", 1, "a", 2), on("b", 2, "disk", 3)])
  _ = topology.reset(Reset { hub: "a", generation: 1 })
  topology.hear([on("root", 1, "b", 4)])
  expect drawn(topology) == "root.1=b"
}

test "a root is never on a port" {
  expect drawn(after([on("root", 1, "a", 1), on("a", 1, "root", 2)])) == "root.1=a"
}

test "a hub's devices wait for its declaration, and only its declared ports count" {
  var topology = after([on("root", 1, "c", 1), on("c", 2, "disk", 2), on("c", 3, "mouse", 3)])
  expect drawn(topology) == "root.1=c"
  topology.declare(Declaration { hub: "c", ports: 2 })
  expect drawn(topology) == "c.2=disk root.1=c"
}

fn chain() -> List<Notification> {
  [on("root", 1, "a", 1), on("a", 1, "b", 2), on("b", 1, "disk", 3)]
}

test "a reset detaches every level below it, and nothing else" {
  var topology = after(chain() + [on("root", 2, "mouse", 4)])
  _ = topology.reset(Reset { hub: "a", generation: 1 })
  expect drawn(topology) == "root.1=a root.2=mouse"
}

test "a hub that comes back after a reset doesn't bring its old devices, wherever it returns" {
  var topology = after(chain())
  _ = topology.reset(Reset { hub: "a", generation: 1 })
  topology.hear([each(on("a", 1, "b", 4, generation: 1), on("root", 2, "b", 4))])
  topology.hear([on("b", 1, "disk", 3)])  // The agent sends this again.
  expect of(topology).has("b") and not of(topology).has("disk")

  topology.hear([on("b", 1, "disk", 5)])
  expect of(topology).has("disk")
}

// The service can't tell this from an agent whose "a" reset alone, before the root did.
test "a device that's numbered before its hub's return from a reset waits to be reported again" {
  var topology = after([])
  for hub in ["root", "a"] { _ = topology.reset(Reset { hub, generation: 1 }) }
  topology.hear(in_every_order([
    on("a", 1, "disk", 3, generation: 1),
    on("root", 1, "a", 4, generation: 1),
  ]))
  expect drawn(topology) == "root.1=a"
  topology.hear([on("a", 1, "disk", 5, generation: 1)])
  expect drawn(topology) == "a.1=disk root.1=a"
}

test "a device whose news overtook a reset has to be reported again when its hub is" {
  var topology = after([on("root", 1, "a", 1), on("a", 1, "disk", 3)])
  topology.hear([on("root", 1, "a", 2, generation: 1)])
  expect drawn(topology) == "a.1=disk root.1=a"
  topology.hear([on("root", 2, "a", 4, generation: 1)])
  expect drawn(topology) == "root.2=a"
  topology.hear([on("a", 1, "disk", 5)])
  expect drawn(topology) == "a.1=disk root.2=a"
}

test "news from below a reset counts if it was sent afterward, whenever it arrives" {
  var topology = after(chain())
  topology.hear(in_every_order([
    on("b", 2, "camera", 4),
    on("a", 1, "b", 5, generation: 1),
    on("b", 3, "mouse", 6),
    on("a", 2, "phone", 7, generation: 1),
  ]))
  expect drawn(topology) == "a.1=b a.2=phone b.3=mouse root.1=a"
}

// "a" has reset twice with "b" on it, and the news of b's disk from between the two is to come.
fn after_two_resets() -> Topology {
  var topology = after(chain() + [on("a", 1, "b", 4, generation: 1)])
  _ = topology.reset(Reset { hub: "a", generation: 2 })
  topology
}

test "a hub that's moved leaves out what a reset took, in any order, even after more resets" {
  var topology = after_two_resets()
  topology.hear(in_every_order([
    on("b", 1, "disk", 5),
    on("a", 1, "b", 6, generation: 2),
    on("b", 2, "mouse", 7),
    on("a", 1, none, 8, generation: 2),
    on("root", 2, "b", 9),
  ]))
  expect drawn(topology) == "b.2=mouse root.1=a root.2=b"

  topology.hear([on("a", 2, "phone", 10, generation: 3), on("root", 3, "b", 11)])
  expect drawn(topology) == "a.2=phone b.2=mouse root.1=a root.3=b"
}

test "a hub that first comes back somewhere else leaves out what a reset may have taken" {
  var topology = after_two_resets()
  topology.hear(in_every_order([on("b", 1, "disk", 5), on("root", 2, "b", 6)]))
  expect drawn(topology) == "root.1=a root.2=b"
  topology.hear([on("b", 1, "disk", 7)])
  expect drawn(topology) == "b.1=disk root.1=a root.2=b"
}

test "a hub that's moved keeps its devices, whatever resets happen elsewhere" {
  var topology = after(chain())
  topology.hear([on("root", 2, "b", 4), on("a", 2, "mouse", 5, generation: 1)])
  topology.hear([on("root", 3, "b", 6)])
  expect drawn(topology) == "a.2=mouse b.1=disk root.1=a root.3=b"
}
