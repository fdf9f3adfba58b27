// Says how an upload changed a host's tree.
import json { Json }
import sql { Row }
import ./messages { Generation, Name, Port }
import ./topology { Topology }
import ./tree { Tree }

pub type Kind = reset | detached | attached
pub Kind is Json
pub Kind is Row

// A reset has the hub as its `device`, and its new `generation`. The others have the `hub` and the
// `port` that the device left or took, unless it's a root.
pub data Change is Row {
  kind: Kind,
  device: Name,
  hub: Name? = none,
  port: Port? = none,
  generation: Generation? = none,
}

// A device that moved is detached and then attached, so its last change says if it's in the tree.
pub fn between(before: Topology, now: Topology) -> List<Change> {
  (old_tree, new_tree) = (tree.of(before), tree.of(now))
  resets(before, now)
    + only_in(old_tree, new_tree, :detached)
    + only_in(new_tree, old_tree, :attached)
}

fn resets(before: Topology, now: Topology) -> List<Change> {
  now.hubs.filter_map((name, hub) => {
    if hub.generation == before.generation_of(name) { return none }
    Change { kind: :reset, device: name, generation: hub.generation }
  })
}

// Returns a change for each device of `one` that isn't at the same place in `other`.
fn only_in(one: Tree, other: Tree, kind: Kind) -> List<Change> {
  var found = List<Change>()
  for device in one.roots {
    if not other.roots.has(device) { found.push(Change { kind, device }) }
  }

  for device, place in one.places {
    if other.places.get(device) is some(same)
        and same.hub == place.hub
        and same.port == place.port {
      continue
    }

    found.push(Change { kind, device, hub: place.hub, port: place.port })
  }

  found
}
