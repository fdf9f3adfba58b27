// The route that shows a technician a host's tree.
import json { Json }
import server/db { Tx }
import server/http
import server/verbs { Verbs }
import ./access { Technician }
import ./messages { Generation, Name, Port }
import ./storage
import ./topology { Hub, Topology }
import ./tree { Tree }

pub fn add_routes(edit router: http.Router<Text>) { router.query("GET /hosts/:id/tree", show_tree) }

// It's a flat list, since a chain of hubs could be deeper than a client's JSON reader allows.
data Outline is Json { devices: List<Entry> }

// A root has no `hub` or `port`, and only a hub has `ports` and a `generation`.
data Entry is Json {
  device: Name,
  depth: Int,
  hub: Name?,
  port: Port?,
  ports: Port?,
  generation: Generation?,
}

fn show_tree(technician: Technician, edit tx: Tx, id: Int) -> Outline {
  claim if succeeds {
    any storage.load(_, _) returned known { result.shows(known, tree.of(known)) }
  }

  host = access.host_for_technician(edit tx, technician, id)
  outline(storage.load(edit tx, host))
}

// Lists the roots by name. Each hub is followed by all that's below it, in the order of its ports.
fn outline(known: Topology) -> Outline {
  claim result.shows(known, tree.of(known))

  current = tree.of(known)
  children = children_in(current)
  var devices = List<Entry>(), pending = roots_in(current).reversed()
  prove every name: Name {
    pending.count_of(name) == if current.roots.has(name) { 1 } else { 0 }
  }

  while pending.pop() is some(device) {
    invariant every entry in devices { entry.is_right(known, current) }
    invariant every name: Name {
      times_listed(devices, name) + pending.count_of(name)
        == if is_reached(current, devices, name) { 1 } else { 0 }
    }

    place = current.places.get(device)
    as_hub: read Hub? = known.hubs.get(device)
    devices.push(Entry {
      device,
      depth: place?.depth else 0,
      hub: place?.hub,
      port: place?.port,
      ports: as_hub?.ports,
      generation: as_hub?.generation,
    })

    if children.get(device) is some(below) { pending.append(below.reversed()) }
  }

  prove every name: Name {
    times_listed(devices, name) == if current.has(name) { 1 } else { 0 }
  } by {
    is_listed_once(known, current, devices, name)
  }

  Outline { devices }
}

fn roots_in(current: Tree) -> List<Name> {
  claim every name: Name {
    result.count_of(name) == if current.roots.has(name) { 1 } else { 0 }
  }

  current.roots.keys().sorted()
}

// Each hub's devices, in the order of its ports.
fn children_in(current: Tree) -> Map<Name, List<Name>> {
  claim every hub: Name {
    every name: Name {
      times_below(result, hub, name) == if current.places.get(name)?.hub == hub { 1 } else { 0 }
    }
  }

  var children = Map<Name, List<Name>>()
  by_port = current.places.keys().sorted_by(name => current.places[name].port)
  for at, device in by_port {
    invariant every hub: Name {
      every name: Name {
        times_below(children, hub, name)
          == if current.places.get(name)?.hub == hub { by_port[..at].count_of(name) } else { 0 }
      }
    }

    children.get_or_insert(current.places[device].hub, []).push(device)
  }

  children
}

// ## What a reply says, for the proofs

// It lists each device of the tree once, at its place, and no other.
spec fn Outline.shows(self, known: Topology, current: Tree) -> Bool {
  (every name: Name {
    times_listed(@devices, name) == if current.has(name) { 1 } else { 0 }
  }) and every entry in @devices { entry.is_right(known, current) }
}

spec fn Entry.is_right(self, known: Topology, current: Tree) -> Bool {
  if @ports != known.hubs.get(@device)?.ports { return false }
  if @generation != known.hubs.get(@device)?.generation { return false }
  place = current.places.get(@device) else return @depth == 0 and @hub is none and @port is none
  @depth == place.depth and @hub == place.hub and @port == place.port
}

spec fn times_listed(entries: [Entry], name: Name) -> Int {
  entries.count(entry => entry.device == name)
}

spec fn times_below(children: Map<Name, List<Name>>, hub: Name, name: Name) -> Int {
  if children.get(hub) is some(below) { below.count_of(name) } else { 0 }
}

spec fn is_reached(current: Tree, entries: [Entry], name: Name) -> Bool {
  current.roots.has(name)
    or (current.places.get(name) is some(place) and times_listed(entries, place.hub) > 0)
}

proof fn is_listed_once(known: Topology, current: Tree, entries: [Entry], device: Name) {
  require tree.is_complete(known, current.places)
  require every name: Name { current.roots.has(name) == known.is_root(name) }
  require every name: Name {
    times_listed(entries, name) == if is_reached(current, entries, name) { 1 } else { 0 }
  }

  decreases current.places.get(device)?.depth else 0
  claim times_listed(entries, device) == if current.has(device) { 1 } else { 0 }

  if current.places.get(device) is some(place) and not known.is_root(place.hub) {
    is_listed_once(known, current, entries, place.hub)
  }
}

pub proof fn the_reply_reads_back(sent: Outline) {
  claim json.try_decode<Outline>(json.encode(sent)) == sent
}
