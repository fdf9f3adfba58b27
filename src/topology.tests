import ./lab { on }
import ./steps { Step }
import ./tree

fn with_root() -> Topology {
  var topology = Topology {}
  topology.declare(Declaration { hub: "root", ports: 4, is_root: true })
  topology
}

test "a notification from before a reset is discarded, however high its number" {
  var topology = with_root()
  expect topology.reset(Reset { hub: "root", generation: 2 }) == :applied
  before = copy topology
  expect topology.notify(on("root", 1, "disk", 999, generation: 1)) == :stale
  expect topology == before
}

test "a newer generation empties the hub's ports, and its numbers may start again" {
  var topology = with_root()
  _ = topology.notify(on("root", 1, "disk", 50))
  _ = topology.notify(on("root", 2, "mouse", 51))
  expect topology.notify(on("root", 1, "disk", 1, generation: 1)) == :applied
  expect topology.generation_of("root") == 1
  expect topology.report_on("root", 1) == Report { sequence: 1, device: "disk" }
  expect topology.report_on("root", 2) is none
}

test "a reset that arrives late or twice changes nothing" {
  var topology = with_root()
  _ = topology.notify(on("root", 1, "disk", 1, generation: 2))
  before = copy topology
  expect topology.reset(Reset { hub: "root", generation: 2 }) == :superseded
  expect topology.reset(Reset { hub: "root", generation: 1 }) == :stale
  expect topology == before
}

test "the higher number wins a port, even if it says that the port is empty" {
  var topology = with_root()
  expect topology.notify(on("root", 1, none, 7)) == :applied
  expect topology.notify(on("root", 1, "disk", 6)) == :superseded
  expect topology.notify(on("root", 1, none, 7)) == :superseded
  expect topology.report_on("root", 1) == Report { sequence: 7, device: none }
}

test "two reports with one number end the same in either order" {
  (first, second) = (on("root", 1, "disk", 3), on("root", 1, each(some("mouse"), none), 3))
  var forward = with_root(), backward = with_root()
  for notification in [first, second] { _ = forward.notify(notification) }
  for notification in [second, first] { _ = backward.notify(notification) }
  expect forward == backward
}

test "an impossible notification changes nothing" {
  var topology = with_root()
  expect topology.notify(on("root", 5, "disk", 1, generation: 1)) == :no_such_port
  expect topology.notify(on("root", 4, "root", 2, generation: 1)) == :own_parent
  expect topology == with_root()
  expect topology.notify(on("root", 4, "disk", 3)) == :applied
}

test "only the latest losses are kept, and those whose device a port still reports" {
  var topology = with_root()
  _ = topology.notify(on("root", 1, "disk", 1))
  for at, device in ["disk", "mouse", "phone", "camera"] {
    _ = topology.notify(on("a", 1, device, 2 + at))
  }

  _ = topology.reset(Reset { hub: "a", generation: 1 })
  topology.forget_old_devices(4)
  expect topology.losses.size == 4
  topology.forget_old_devices(1)
  expect topology.losses.keys().sorted() == ["camera", "disk"]

  _ = topology.notify(on("root", 2, "camera", 6))
  expect topology.losses.keys() == ["disk"]
}

test "no reset or notification changes anything when it's sent again" (taken: List<Step>) {
  var topology = Topology()
  for hub in steps.Device.all { topology.declare(Declaration { hub: hub.text, ports: 3 }) }
  messages = taken.filter(step => step is not :declare(_, _, _))
  for at, message in messages {
    message.apply_to(edit topology)
    before = copy topology
    for earlier in messages[..at + 1] {
      earlier.apply_to(edit topology)
      expect topology == before
    }
  }
}

test "what's kept of devices that no port reports is limited, and the tree doesn't need the rest" (
  taken: List<Step>,
) {
  var topology = Topology()
  for hub in steps.Device.all {
    topology.declare(Declaration { hub: hub.text, ports: 3, is_root: hub is :a })
  }

  count = each(0, 1, 2)
  for step in taken {
    step.apply_to(edit topology)
    before = tree.of(topology)
    topology.forget_old_devices(count)
    expect tree.of(topology) == before

    on_ports = topology.hubs.values().flat_map(hub => hub.reports.map((_, it) => it.device))
    for remembered in [topology.sightings.keys(), topology.losses.keys()] {
      expect remembered.count(device => not on_ports.has(some(device))) <= count
    }
  }
}
