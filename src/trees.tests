import ./messages { Declaration }
import ./steps { Step }

fn from_the_top(current: Tree, device: Name) -> List<Name> {
  var names: List<Name> = [device]
  for port in 1..=3 {
    for below, place in current.places {
      if place.hub == device and place.port == port { names.append(from_the_top(current, below)) }
    }
  }

  names
}

test "each hub is followed by what's below it, in the order of its ports" (taken: List<Step>) {
  var known = Topology()
  for hub in ["b", "a/1", "a"] {
    known.declare(Declaration { hub, ports: 3, is_root: hub == "b" })
  }

  for step in taken {
    step.apply_to(edit known)
    current = tree.of(known)
    expect outline(known).devices.map(entry => entry.device)
      == current.roots.keys().sorted().flat_map(root => from_the_top(current, root))
  }
}
