import ./steps { Step }

test "a topology is the same after it has been turned into rows" (taken: List<Step>) {
  var known = Topology()
  for step in taken {
    step.apply_to(edit known)
    expect rows_of(known).has_every_hub() and rows_of(known).to_topology() == known
  }
}
