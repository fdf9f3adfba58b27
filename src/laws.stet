// The rules of NOTES.md that are about whole trees, or that compare two runs. Nothing calls these.
// They're stated without the tree's own helpers, so that a slip in one of those breaks a proof.
import ./intake { Upload }
import ./messages { Name, Notification, Port, Reset }
import ./topology { Topology }
import ./tree { Place, Tree }

// `places` is a Map, so a device is on at most one port.
pub fn tree_is_a_forest(topology: Topology) -> ProofOnly<Bool> {
  claim result

  Tree { roots, places } = tree.of(topology)
  proof_only(
    every device,
    place in places {
      not roots.has(device)
        // Going up from any device ends at a root, since the depth falls at each step.
        and place.depth >= 1
        and (roots.has(place.hub)
          or (places.get(place.hub) is some(hub) and hub.depth < place.depth))
        and topology.hubs.get(place.hub)?.ports is some(count)
        and place.port <= count
        and every other, other_place in places {
          other == device or other_place.hub != place.hub or other_place.port != place.port
        }
    },
  )
}

// No device is shown on a port unless the latest report there names it.
pub fn tree_shows_only_what_was_reported(topology: Topology) -> ProofOnly<Bool> {
  claim result

  places = tree.of(topology).places
  proof_only(
    every device,
    place in places {
      topology.report_on(place.hub, place.port) is some(report) and report.device == some(device)
    },
  )
}

fn after(start: Topology, news: Notification) -> Topology {
  claim if news.parent_generation == start.generation_of(news.hub) {
    result.is_merge_of(start, news)
  }

  var topology = copy start
  _ = topology.notify(news)
  topology
}

pub fn order_does_not_matter(
  start: Topology,
  one: Notification,
  other: Notification,
) -> ProofOnly<Bool> {
  require one.parent_generation == start.generation_of(one.hub)
  require other.parent_generation == start.generation_of(other.hub)
  claim result

  (with_one, with_other) = (after(start, one), after(start, other))
  (forward, backward) = (after(with_one, other), after(with_other, one))
  proof merges_commute(start, one, other, with_one, with_other, forward, backward)
  proof_only(forward.is_same_as(backward))
}

proof fn merges_commute(
  start: Topology,
  one: Notification,
  other: Notification,
  with_one: Topology,
  with_other: Topology,
  forward: Topology,
  backward: Topology,
) {
  require with_one.is_merge_of(start, one) and forward.is_merge_of(with_one, other)
  require with_other.is_merge_of(start, other) and backward.is_merge_of(with_other, one)
  claim forward.is_same_as(backward)

  prove with_one.rules_out(other) == start.rules_out(other)
  prove with_other.rules_out(one) == start.rules_out(one)

  if start.rules_out(one) or start.rules_out(other) {
    prove forward.is_same_as(backward)
  } else {
    prove every device: Name {
      forward.sightings.get(device) == backward.sightings.get(device)
    }

    prove every device: Name { forward.losses.get(device) == backward.losses.get(device) }
    prove every hub: Name {
      every port: Port {
        forward.report_on(hub, port) == backward.report_on(hub, port)
      }
    }
  }
}

// So `order_does_not_matter` also covers two notifications that both bring news of one reset.
pub fn newer_generation_is_a_reset(start: Topology, news: Notification) -> ProofOnly<Bool> {
  require news.parent_generation > start.generation_of(news.hub) and news.device != news.hub
  require news.port <= (start.hubs.get(news.hub)?.ports else news.port)
  claim result

  var implied = copy start, told = copy start
  _ = implied.notify(news)
  _ = told.reset(Reset { hub: news.hub, generation: news.parent_generation })
  _ = told.notify(news)
  proof_only(identical(implied, told))
}

pub fn higher_number_wins(start: Topology, news: Notification) -> Bool {
  require news.parent_generation == start.generation_of(news.hub) and news.device != news.hub
  require start.hubs.get(news.hub)?.ports is some(count) and news.port <= count
  claim result

  var topology = copy start
  _ = topology.notify(news)
  now = topology.report_on(news.hub, news.port) else return false
  is_taken = now.sequence == news.sequence and now.device == news.device
  known = start.report_on(news.hub, news.port) else return is_taken
  if news.sequence > known.sequence {
    is_taken
  } else {
    news.sequence == known.sequence or now == known
  }
}

// Whatever uploads come between, unless one of them corrects a hub's declaration.
pub fn sending_again_changes_nothing(
  start: Topology,
  sent: Upload,
  between: [Upload],
) -> ProofOnly<Bool> {
  claim result

  var topology = copy start
  _ = intake.apply(edit topology, sent)
  first = copy topology
  for other in between {
    invariant topology.has_heard_all_of(first)
    invariant every hub: Name { topology.generation_of(hub) >= first.generation_of(hub) }

    _ = intake.apply(edit topology, other)
  }

  before = copy topology
  receipt = intake.apply(edit topology, sent)
  proof_only(
    if not is_corrected(first, before) {
      topology.is_same_as(before)
        and not receipt.resets.has(:applied)
        and not receipt.notifications.has(:applied)
    }
  )
}

spec fn is_corrected(before: Topology, now: Topology) -> Bool {
  any hub: Name {
    before.hubs.get(hub)?.ports is some(count)
      and (now.hubs.get(hub)?.ports != count or now.is_root(hub) != before.is_root(hub))
  }
}

// A device that its hub's reset took isn't brought back by another hub's earlier news of it.
pub fn old_news_does_not_undo_a_loss(
  start: Topology,
  reset: Reset,
  news: Notification,
  device: Name,
) -> ProofOnly<Bool> {
  require reset.generation > start.generation_of(reset.hub) and news.hub != reset.hub
  claim result

  was = tree.of(start).places.get(device) else return proof_only(true)
  var topology = copy start
  _ = topology.reset(reset)
  _ = topology.notify(news)

  // The loss keeps the news from leaving a sighting, and only a sighting can place a device.
  is_old = was.hub == reset.hub and news.sequence <= was.attached_at
  prove if is_old { not topology.sightings.has(device) }
  now = tree.of(topology)
  proof_only(if is_old { not now.has(device) })
}

spec fn is_below(places: Map<Name, Place>, device: Name, top: Name, levels: Int) -> Bool {
  place = places.get(device) else return false
  levels > 0 and (place.hub == top or is_below(places, place.hub, top, levels - 1))
}

pub fn reset_detaches_everything_below(
  start: Topology,
  reset: Reset,
  device: Name,
  levels: Int,
) -> ProofOnly<Bool> {
  require reset.generation > start.generation_of(reset.hub)
  claim result

  var topology = copy start
  _ = topology.reset(reset)
  (before, now) = (tree.of(start), tree.of(topology))
  proof stays_detached(start, topology, before.places, now.places, reset.hub, device, levels)
  proof_only(if is_below(before.places, device, reset.hub, levels) { not now.has(device) })
}

proof fn stays_detached(
  start: Topology,
  end: Topology,
  before: Map<Name, Place>,
  now: Map<Name, Place>,
  top: Name,
  device: Name,
  levels: Int,
) {
  require tree.is_complete(start, before) and tree.is_complete(end, now)
  require every name: Name { end.is_root(name) == start.is_root(name) }
  require every name, seen in end.sightings {
    seen.hub != top and start.sightings.get(name)?.hub == seen.hub
  }

  claim if is_below(before, device, top, levels) { not now.has(device) and not end.is_root(device) }

  if levels > 0 and before.get(device) is some(place) {
    stays_detached(start, end, before, now, top, place.hub, levels - 1)
  }
}

pub proof fn equal_topologies_place_alike(one: Topology, other: Topology, device: Name) {
  require one.is_same_as(other)
  claim tree.of(one).places.get(device) == tree.of(other).places.get(device)

  is_placed_alike(one, other, tree.of(one).places, tree.of(other).places, device)
  is_placed_alike(other, one, tree.of(other).places, tree.of(one).places, device)
}

proof fn is_placed_alike(
  one: Topology,
  other: Topology,
  these: Map<Name, Place>,
  those: Map<Name, Place>,
  device: Name,
) {
  require one.is_same_as(other) and tree.is_complete(one, these) and tree.is_complete(other, those)
  decreases these.get(device)?.depth else 0
  claim if these.has(device) { those.get(device) == these.get(device) }

  if these.get(device) is some(place) and not one.is_root(place.hub) {
    is_placed_alike(one, other, these, those, place.hub)
  }
}
