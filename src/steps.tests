// Generated messages about so few devices that they often collide.
import ./messages { Declaration, Notification, Reset }
import ./topology { Topology }

// A slash in a name could make two ports' ids the same, if they were joined carelessly.
pub table Device | text: Str {
  a              | "a"
  a_1            | "a/1"
  b              | "b"
  disk           | "disk"
}

pub type Few = Int where 1 <= it <= 3

pub type Step =
  | declare(Device, Few, Bool)
  | reset(Device, Few)
  | notify(Device, Few, Device?, Few, Few)

pub fn Step.apply_to(self, edit known: Topology) {
  match self {
    :declare(hub, ports, is_root) => known.declare(Declaration { hub: hub.text, ports, is_root })
    :reset(hub, generation) => _ = known.reset(Reset { hub: hub.text, generation })
    :notify(hub, port, device, sequence, parent_generation) => {
      _ = known.notify(Notification {
        hub: hub.text,
        port,
        device: device?.text,
        sequence,
        parent_generation,
      })
    }
  }
}
