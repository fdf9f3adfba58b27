// Works out a host's device tree from what its agent has reported.
import ./messages { Name, Port, Sequence }
import ./topology { Hub, Sighting, Topology }

pub data Tree {
  roots: Set<Name>,
  // Where each device is, apart from the roots. A device that isn't here is detached.
  places: Map<Name, Place>,
}

// `depth` is 1 on a root's port.
pub data Place { hub: Name, port: Port, depth: Int }

pub fn Tree.has(self, device: Str) -> Bool { @roots.has(device) or @places.has(device) }

pub fn of(topology: Topology) -> Tree {
  var roots = Set<Name>()
  for name, hub in topology.hubs {
    if hub.is_root { roots.add(name) }
  }

  Tree { places: places_below(topology, roots), roots }
}

// A hub whose ports are still to be visited.
data Branch {
  hub: Name,
  depth: Int = 0,
  // The number of the notification that put it where it is.
  attached_at: Sequence = 0,
  // The number that followed the latest reset of any hub above it.
  reset_above_at: Sequence = 0,
}

// A reset doesn't raise the generations of the hubs below, so their old news isn't stale, and may
// arrive before the reset or after. Either way it mustn't bring back a device that has gone.
fn Branch.predates_reset(self, sighting: Sighting) -> Bool {
  sighting.sequence < @reset_above_at or (sighting.is_cut_off and sighting.sequence <= @attached_at)
}

fn reset_at(hub: Hub) -> Sequence {
  if hub.generation > 0 and hub.first_sequence is some(first) { first } else { 0 }
}

// Only what can be reached from a root is placed, so hubs that are reported to be below each other
// are left out.
fn places_below(topology: Topology, roots: Set<Name>) -> Map<Name, Place> {
  var places = Map<Name, Place>(), pending = roots.map(root => Branch { hub: root })
  while pending.pop() is some(branch) {
    hub = topology.hubs.get(branch.hub) else continue
    port_count = hub.ports else continue
    for port, report in hub.reports {
      device = report.device else continue
      sighting = topology.sightings.get(device) else continue
      if sighting.hub != branch.hub or sighting.port != port { continue }
      if port > port_count or roots.has(device) or places.has(device) { continue }
      if branch.predates_reset(sighting) { continue }

      places[device] = Place { hub: branch.hub, port, depth: branch.depth + 1 }
      pending.push(Branch {
        hub: device,
        depth: branch.depth + 1,
        attached_at: sighting.sequence,
        reset_above_at: max(branch.reset_above_at, reset_at(hub)),
      })
    }
  }

  places
}
