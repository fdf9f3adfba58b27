import ./steps { Step }

test "replaying the changes gives the tree" (uploads: List<List<Step>>) {
  var known = Topology(), replayed = Map<Name, (Name?, Port?)>()
  for upload in uploads {
    before = copy known
    for step in upload { step.apply_to(edit known) }
    for change in between(before, known) {
      match change.kind {
        :reset => expect change.generation == known.generation_of(change.device)
        :detached => expect replayed.swap_remove(change.device) == some((change.hub, change.port))
        :attached => {
          expect not replayed.has(change.device)
          replayed[change.device] = (change.hub, change.port)
        }
      }
    }

    current = tree.of(known)
    expect replayed.size == current.roots.size + current.places.size
    for device, (hub, port) in replayed {
      place = current.places.get(device)
      expect current.has(device) and hub == place?.hub and port == place?.port
    }

    expect between(known, known).is_empty()
  }
}
