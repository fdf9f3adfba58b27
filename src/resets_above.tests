// The example at the top of resets_above.stet. Each test fails without the one thing that it names.
import ./lab { on }
import ./messages { Declaration, Notification }

fn shows_disk_after(news: [Notification]) -> Bool {
  var known = Topology()
  for hub in ["root", "a", "b"] {
    known.declare(Declaration { hub, ports: 4, is_root: hub == "root" })
  }

  for notification in [on("root", 1, "a", 1)] + news { _ = known.notify(notification) }
  current = tree.of(known)
  expect current.has("b")
  current.has("disk")
}

fn b_on_a() -> Notification { on("a", 1, "b", 2) }
fn disk_on_b() -> Notification { on("b", 1, "disk", 3) }
fn b_back_after_reset() -> Notification { on("a", 1, "b", 4, generation: 1) }

test "first_sequence rules out a device whose hub wasn't yet known to be below the reset" {
  expect not shows_disk_after([b_back_after_reset(), b_on_a(), disk_on_b()])
}

test "a cutoff rules out a device whose news arrives after its hub has moved away from the reset" {
  expect not shows_disk_after([b_on_a(), b_back_after_reset(), on("root", 2, "b", 5), disk_on_b()])
}

test "is_cut_off rules out a device if the hub that reset begins its numbers again" {
  mouse = on("a", 2, "mouse", 1, generation: 1)
  expect not shows_disk_after([b_on_a(), disk_on_b(), mouse, b_back_after_reset()])
}
