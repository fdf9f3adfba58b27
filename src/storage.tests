import ./messages { Declaration, Notification, Reset }

// A slash in a name could make two ports' ids the same, if they were joined carelessly.
table Device | text: Str {
  a          | "a"
  a_1        | "a/1"
  b          | "b"
  disk       | "disk"
}

type Few = Int where 1 <= it <= 3
type Step = declare(Device, Few, Bool) | reset(Device, Few) | notify(Device, Few, Device?, Few, Few)

test "a topology is the same after it has been turned into rows" (steps: List<Step>) {
  var known = Topology()
  for step in steps {
    match step {
      :declare(hub, ports, is_root) => known.declare(Declaration { hub: hub.text, ports, is_root })
      :reset(hub, generation) => _ = known.reset(Reset { hub: hub.text, generation })
      :notify(hub, port, device, sequence, parent_generation) => _ = known.notify(Notification {
        hub: hub.text,
        port,
        device: device?.text,
        sequence,
        parent_generation,
      })
    }

    expect rows_of(known).has_every_hub() and rows_of(known).to_topology() == known
  }
}
