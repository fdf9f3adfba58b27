// Works out a host's device tree from what its agent has reported.
import ./messages { Name, Port, Sequence }
import ./resets_above
import ./topology { Topology }

pub data Tree {
  roots: Set<Name>,
  // Where each device is, apart from the roots. A device that isn't here is detached. Each hub
  // comes before the devices on it.
  places: Map<Name, Place>,
}

pub data Place {
  hub: Name,
  port: Port,
  // This is 1 on a root's port.
  depth: Int,
  // The number of the notification that put the device here.
  attached_at: Sequence,
  // The number that followed the latest reset of any hub that is or was above the device.
  reset_above_at: Sequence,
}

pub fn Tree.has(self, device: Str) -> Bool { @roots.has(device) or @places.has(device) }

// Only what can be reached from a root is placed, so hubs that are reported to be below each other
// are left out.
pub fn of(topology: Topology) -> Tree {
  claim every name: Name { result.roots.has(name) == topology.is_root(name) }
  claim is_complete(topology, result.places)

  roots = roots_of(topology)
  var places = Map<Name, Place>(), pending = roots.keys()
  while pending.pop() is some(name) {
    invariant is_sound(topology, places)
    invariant every device: Name {
      if is_left_out(topology, places, device) { pending.has(topology.sightings[device].hub) }
    }

    hub = topology.hubs.get(name) else continue
    for _, report in hub.reports {
      invariant is_sound(topology, places)
      invariant every device: Name {
        if is_left_out(topology, places, device) {
          seen = topology.sightings[device]
          pending.has(seen.hub) or (seen.hub == name and _rest.has(seen.port))
        }
      }

      device = report.device else continue
      if places.has(device) { continue }
      places[device] = place_of(topology, places, device) else continue
      pending.push(device)
    }
  }

  Tree { roots, places }
}

fn roots_of(topology: Topology) -> Set<Name> {
  claim every name: Name { result.has(name) == topology.is_root(name) }

  var roots = Set<Name>()
  for name, hub in topology.hubs {
    if hub.is_root { roots.add(name) }
  }

  roots
}

// A device is where it was last seen, if that port's latest report still names it, and that hub is
// a root or is in `places`.
pub fn place_of(topology: Topology, places: Map<Name, Place>, device: Name) -> Place? {
  seen = try topology.sightings.get(device)
  hub = try topology.hubs.get(seen.hub)
  if topology.is_root(device) or seen.port > try hub.ports { return none }
  if hub.reports.get(seen.port)?.device != device { return none }

  here = Place {
    hub: seen.hub,
    port: seen.port,
    depth: 1,
    attached_at: seen.sequence,
    reset_above_at: max(
      resets_above.own_number(hub),
      resets_above.remembered_number(topology, device, seen.sequence),
    ),
  }

  if hub.is_root { return here }

  above = try places.get(seen.hub)
  if resets_above.predates_reset(seen, above) { return none }
  Place {
    ..here,
    depth: above.depth + 1,
    reset_above_at: max(here.reset_above_at, above.reset_above_at),
  }
}

spec fn is_sound(topology: Topology, places: Map<Name, Place>) -> Bool {
  every device, place in places {
    1 <= place.depth <= places.size and place_of(topology, places, device) == some(place)
  }
}

spec fn is_left_out(topology: Topology, places: Map<Name, Place>, device: Name) -> Bool {
  not places.has(device) and place_of(topology, places, device) is not none
}

pub spec fn is_complete(topology: Topology, places: Map<Name, Place>) -> Bool {
  is_sound(topology, places) and every device: Name { not is_left_out(topology, places, device) }
}
