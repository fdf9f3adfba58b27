// Works out a host's device tree from what its agent has reported.
import ./messages { Name, Port, Sequence }
import ./topology { Hub, Sighting, Topology }

pub data Tree {
  roots: Set<Name>,
  // Where each device is, apart from the roots. A device that isn't here is detached.
  places: Map<Name, Place>,
}

pub data Place {
  hub: Name,
  port: Port,
  // This is 1 on a root's port.
  depth: Int,
  // The number of the notification that put the device here.
  attached_at: Sequence,
  // The number that followed the latest reset of any hub that is or was above the device.
  reset_above_at: Sequence,
  // The highest number that put any hub above the device in its place.
  hub_attached_at: Sequence = 0,
}

pub fn Tree.has(self, device: Str) -> Bool { @roots.has(device) or @places.has(device) }

// Only what can be reached from a root is placed, so hubs that are reported to be below each other
// are left out.
pub fn of(topology: Topology) -> Tree {
  claim every name: Name { result.roots.has(name) == topology.is_root(name) }
  claim is_complete(topology, result.places)

  roots = roots_of(topology)
  var places = Map<Name, Place>(), pending = roots.keys()
  while pending.pop() is some(name) {
    invariant is_sound(topology, places)
    invariant every device: Name {
      if is_left_out(topology, places, device) { pending.has(topology.sightings[device].hub) }
    }

    hub = topology.hubs.get(name) else continue
    for _, report in hub.reports {
      invariant is_sound(topology, places)
      invariant every device: Name {
        if is_left_out(topology, places, device) {
          seen = topology.sightings[device]
          pending.has(seen.hub) or (seen.hub == name and _rest.has(seen.port))
        }
      }

      device = report.device else continue
      if places.has(device) { continue }
      places[device] = place_of(topology, places, device) else continue
      pending.push(device)
    }
  }

  Tree { roots, places }
}

fn roots_of(topology: Topology) -> Set<Name> {
  claim every name: Name { result.has(name) == topology.is_root(name) }

  var roots = Set<Name>()
  for name, hub in topology.hubs {
    if hub.is_root { roots.add(name) }
  }

  roots
}

// A device is where it was last seen, if that port's latest report still names it, and that hub is
// a root or is in `places`.
pub fn place_of(topology: Topology, places: Map<Name, Place>, device: Name) -> Place? {
  seen = try topology.sightings.get(device)
  hub = try topology.hubs.get(seen.hub)
  if topology.is_root(device) or seen.port > try hub.ports { return none }
  if hub.reports.get(seen.port)?.device != device { return none }

  here = Place {
    hub: seen.hub,
    port: seen.port,
    depth: 1,
    attached_at: seen.sequence,
    reset_above_at: max(reset_at(hub), topology.cut_off_at(device, seen.sequence)),
  }

  if hub.is_root { return here }

  above = try places.get(seen.hub)
  if predates_reset(seen, above) { return none }
  Place {
    ..here,
    depth: above.depth + 1,
    reset_above_at: max(here.reset_above_at, above.reset_above_at),
    hub_attached_at: max(above.attached_at, above.hub_attached_at),
  }
}

fn reset_at(hub: Hub) -> Sequence {
  if hub.generation > 0 and hub.first_sequence is some(first) { first } else { 0 }
}

// A reset doesn't raise the generations of the hubs below, so their old news isn't stale, and may
// arrive before the reset or after. Either way it mustn't bring back a device that has gone.
fn predates_reset(seen: Sighting, hub: Place) -> Bool {
  seen.sequence < hub.reset_above_at or (seen.is_cut_off and seen.sequence <= hub.attached_at)
}

spec fn is_sound(topology: Topology, places: Map<Name, Place>) -> Bool {
  every device, place in places {
    1 <= place.depth <= places.size and place_of(topology, places, device) == some(place)
  }
}

spec fn is_left_out(topology: Topology, places: Map<Name, Place>, device: Name) -> Bool {
  not places.has(device) and place_of(topology, places, device) is not none
}

pub spec fn is_complete(topology: Topology, places: Map<Name, Place>) -> Bool {
  is_sound(topology, places) and every device: Name { not is_left_out(topology, places, device) }
}
