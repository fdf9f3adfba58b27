// The route that shows a technician a host's tree.
import json { Json }
import server/db { Tx }
import server/http
import server/verbs { Verbs }
import ./access { Technician }
import ./messages { Generation, Name, Port }
import ./storage
import ./topology { Hub, Topology }
import ./tree

pub fn add_routes(edit router: http.Router<Text>) { router.query("GET /hosts/:id/tree", show_tree) }

// It's a flat list, since a chain of hubs could be deeper than a client's JSON reader allows.
data Outline is Json { devices: List<Entry> }

// A root has no `hub` or `port`, and only a hub has `ports` and a `generation`.
data Entry is Json {
  device: Name,
  depth: Int,
  hub: Name?,
  port: Port?,
  ports: Port?,
  generation: Generation?,
}

fn show_tree(technician: Technician, edit tx: Tx, id: Int) -> Outline {
  host = access.host_for_technician(edit tx, technician, id)
  outline(storage.load(edit tx, host))
}

// Lists the roots by name. Each hub is followed by all that's below it, in the order of its ports.
fn outline(known: Topology) -> Outline {
  current = tree.of(known)
  var children = Map<Name, List<Name>>()
  for device in current.places.keys().sorted_by(name => current.places[name].port) {
    children.get_or_insert(current.places[device].hub, []).push(device)
  }

  var devices = List<Entry>(), pending = current.roots.keys().sorted().reversed()
  while pending.pop() is some(device) {
    place = current.places.get(device)
    as_hub: read Hub? = known.hubs.get(device)
    devices.push(Entry {
      device,
      depth: place?.depth else 0,
      hub: place?.hub,
      port: place?.port,
      ports: as_hub?.ports,
      generation: as_hub?.generation,
    })

    if children.get(device) is some(below) { pending.append(below.reversed()) }
  }

  Outline { devices }
}
