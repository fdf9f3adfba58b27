// Says how an upload changed a host's tree.
import json { Json }
import sql { Row }
import ./messages { Generation, Name, Port }
import ./topology { Topology }
import ./tree { Tree }

pub type Kind = reset | detached | attached
pub Kind is Json
pub Kind is Row

// A reset has the hub as its `device`, and its new `generation`. The others have the `hub` and the
// `port` that the device left or took, unless it's a root.
pub data Change is Row {
  kind: Kind,
  device: Name,
  hub: Name? = none,
  port: Port? = none,
  generation: Generation? = none,
}

// A device that moved is detached and then attached, so its last change says if it's in the tree.
pub fn between(before: Topology, now: Topology) -> List<Change> {
  // It has every change, and nothing that didn't happen.
  claim every change: Change {
    result.has(change) == match change.kind {
      :reset => is_reset(change, before, now)
      :detached => is_only_in(change, tree.of(before), tree.of(now))
      :attached => is_only_in(change, tree.of(now), tree.of(before))
    }
  }

  (old_tree, new_tree) = (tree.of(before), tree.of(now))
  resets(before, now)
    + only_in(old_tree, new_tree, :detached)
    + only_in(new_tree, old_tree, :attached)
}

fn resets(before: Topology, now: Topology) -> List<Change> {
  claim every change: Change {
    result.has(change) == (change.kind is :reset and is_reset(change, before, now))
  }

  now.hubs.filter_map((name, hub) => {
    if hub.generation == before.generation_of(name) { return none }
    Change { kind: :reset, device: name, generation: hub.generation }
  })
}

// Returns a change for each device of `one` that isn't at the same place in `other`.
fn only_in(one: Tree, other: Tree, kind: Kind) -> List<Change> {
  claim every change: Change {
    result.has(change) == (change.kind == kind and is_only_in(change, one, other))
  }

  var found = List<Change>()
  for device in one.roots {
    invariant every change: Change {
      found.has(change)
        == (change.kind == kind
          and is_only_in(change, one, other)
          and change.hub is none
          and not _rest.has(change.device))
    }

    if not other.roots.has(device) { found.push(Change { kind, device }) }
  }

  for device, place in one.places {
    invariant every change: Change {
      found.has(change)
        == (change.kind == kind
          and is_only_in(change, one, other)
          and (change.hub is none or not _rest.has(change.device)))
    }

    if other.places.get(device) is some(same)
        and same.hub == place.hub
        and same.port == place.port {
      continue
    }

    found.push(Change { kind, device, hub: place.hub, port: place.port })
  }

  found
}

// ## What a change says, for the proofs

spec fn is_reset(change: Change, before: Topology, now: Topology) -> Bool {
  hub = now.hubs.get(change.device) else return false
  hub.generation != before.generation_of(change.device)
    and change.generation == hub.generation
    and change.hub is none
    and change.port is none
}

spec fn is_only_in(change: Change, one: Tree, other: Tree) -> Bool {
  change.generation is none and is_in(change, one) and not is_in(change, other)
}

spec fn is_in(change: Change, current: Tree) -> Bool {
  if change.hub is none {
    return change.port is none and current.roots.has(change.device)
  }

  current.places.get(change.device) is some(place)
    and change.hub == place.hub
    and change.port == place.port
}
