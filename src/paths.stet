// Says which cables lead to a port.
import json { Json }
import ./tree { Tree }

const max_steps = 16

pub data Step is Json { hub: Text, port: Int }

// Returns the last steps from a root down to that port, or none if its hub isn't in the tree.
pub fn down_to(current: Tree, hub: Text?, port: Int?) -> List<Step> {
  var steps = List<Step>()
  if hub is some(name) and port is some(number) and current.has(name) {
    steps.push(Step { hub: name, port: number })
  }

  while 0 < steps.size < max_steps and current.places.get(steps[0].hub) is some(place) {
    steps.insert(0, Step { hub: place.hub, port: place.port })
  }

  steps
}
