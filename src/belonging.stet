// Proves that a device which belongs in the tree is there. Nothing calls this. What belongs is said
// of the agent's messages alone, with nothing from the topology or the tree.
import ./intake { Upload }
import ./messages { Declaration, Name, Notification, Reset }
import ./topology { Topology }
import ./tree { Place }

// `path` leads down from a root, and each of its notifications is the last word on its port and its
// device. It may have come in any of the uploads, and any number of times.
spec fn belongs(uploads: [Upload], path: [Notification]) -> Bool {
  (every link in path {
    is_last_word(uploads, link) and is_between_declared(uploads, link)
  })
    and (path.first() is some(top) and declaration_of(uploads, top.hub)?.is_root == true)
    and (every i in 1..path.size { path[i - 1].device == path[i].hub })
    and (is_numbered_downward(path) or every sent in uploads { sent.is_calm() })
}

spec fn is_last_word(uploads: [Upload], news: Notification) -> Bool {
  (any sent in uploads { sent.notifications.has(news) })
    and every sent in uploads { not sent.outdates(news) }
}

// It puts a device that isn't a root on a declared hub.
spec fn is_between_declared(uploads: [Upload], news: Notification) -> Bool {
  device = news.device else return false
  device != news.hub
    and declaration_of(uploads, news.hub) is not none
    and declaration_of(uploads, device)?.is_root != true
}

spec fn declaration_of(uploads: [Upload], hub: Name) -> Declaration? {
  last = try uploads.last()
  intake.last_declaration(last.hubs, hub) else declaration_of(uploads[..uploads.size - 1], hub)
}

spec fn is_numbered_downward(path: [Notification]) -> Bool {
  every i in 1..path.size { path[i - 1].sequence < path[i].sequence }
}

pub fn what_belongs_is_in_the_tree(
  uploads: [Upload],
  devices_kept: Size,
  path: [Notification],
) -> ProofOnly<Bool> {
  claim result

  var known = Topology()
  for at, sent in uploads {
    invariant every hub: Name { is_declared_by(uploads[..at], known, hub) }
    invariant if every other in uploads { other.is_calm() } { known.is_calm() }
    invariant every link in path {
      if is_last_word(uploads, link) { known.is_ready_for(link) }
    }

    invariant every link in path {
      if is_last_word(uploads, link) and link.device != link.hub {
        every i in 0..at {
          if uploads[i].notifications.has(link) { known.has_heard(link) }
        }
      }
    }

    _ = intake.apply(edit known, sent)
    known.forget_old_devices(devices_kept)
  }

  places = tree.of(known).places
  prove if belongs(uploads, path) { is_at_end_of(places, path, path.size) } by {
    follows_path(known, places, path, path.size)
  }

  proof_only(if belongs(uploads, path) { is_at_end_of(places, path, path.size) })
}

// The conditions can be met: here a disk's news overtakes its hub's, after a storm.
pub proof fn a_device_can_belong(sent: Upload) {
  hub = Notification { hub: "root", port: 1, device: "a", sequence: 3, parent_generation: 1 }
  disk = Notification { hub: "a", port: 1, device: "disk", sequence: 4, parent_generation: 1 }

  require sent.hubs
    == [Declaration { hub: "root", ports: 4, is_root: true }, Declaration { hub: "a", ports: 4 }]
  require sent.resets == [Reset { hub: "root", generation: 1 }]
    and sent.notifications == [disk, hub]

  claim belongs([sent], [hub, disk])
}

// The last of the path's first `depth` devices is on its port, at that depth.
spec fn is_at_end_of(places: Map<Name, Place>, path: [Notification], depth: Int) -> Bool {
  link = path.get(depth - 1) else return false
  device = link.device else return false
  place = places.get(device) else return false
  place.hub == link.hub and place.port == link.port and place.depth == depth
}

spec fn is_declared_by(uploads: [Upload], known: Topology, hub: Name) -> Bool {
  last = declaration_of(uploads, hub)
  known.hubs.get(hub)?.ports == last?.ports and known.is_root(hub) == (last?.is_root else false)
}

proof fn follows_path(known: Topology, places: Map<Name, Place>, path: [Notification], depth: Int) {
  require 1 <= depth <= path.size and tree.is_complete(known, places)
  require every link in path { known.is_ready_for(link) and known.has_heard(link) }
  require every link in path {
    known.hubs.get(link.hub)?.ports is not none
      and link.device is some(device)
      and not known.is_root(device)
  }

  require known.is_root(path[0].hub)
    and every i in 1..path.size { path[i - 1].device == path[i].hub }
  require is_numbered_downward(path) or known.is_calm()
  claim is_at_end_of(places, path, depth)
  claim path[depth - 1].device is some(device)
    and places.get(device) is some(place)
    and place.attached_at == path[depth - 1].sequence
    and place.reset_above_at <= if known.is_calm() { 0 } else { place.attached_at }

  if depth > 1 { follows_path(known, places, path, depth - 1) }
}
