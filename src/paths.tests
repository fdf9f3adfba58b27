import ./messages { Declaration }
import ./lab { on }
import ./topology { Topology }
import ./tree

test "a path has the last 16 steps of a chain" {
  var known = Topology()
  for i in 0..20 {
    known.declare(Declaration { hub: "h{i}", ports: 30, is_root: i == 0 })
    _ = known.notify(on("h{i}", i + 1, "h{i + 1}", i))
  }

  (last, first) = each((0, 0), (14, 0), (15, 0), (16, 1), (19, 4))
  expect down_to(tree.of(known), "h{last}", last + 1)
    == List.filled_by(1 + last - first, i => Step { hub: "h{first + i}", port: first + i + 1 })
}
