// Keeps a device out of the tree if a reset further up than its own hub took it.
//
// Say that `a` is on the root as number 1, `b` on `a` as 2, and a disk on `b` as 3. Then `a`
// resets, `b` comes back on it as 4, and the disk doesn't. That didn't raise b's generation, so 3
// isn't stale, and something else has to rule it out. Three things are saved for that, and each
// covers a case that the other two miss. resets_above.tests has those cases.
//
// - `Hub.first_sequence` dates a reset, which has no number of its own. It's 4 for `a`, so what's
//   below `a` with a lower number is from before. This works whenever the news arrives, even if
//   nothing was known of `b` at the reset. But it only reaches `b` while that's below `a`.
// - A `Cutoff` is left on each hub that's known to be below the reset, and moves with that hub. So
//   if `b` is then moved to the root, it still rules out 3, even if 3 arrives last of all.
// - `Sighting.is_cut_off` marks what had arrived before the reset did. The other two go by a's
//   numbers, and would let 3 through if those began again at 1. A marked device only needs `b` to
//   be put back with a number as high as its own, and it's then out until it's reported again.
//
// tree.stet takes the highest of `own_number` and `remembered_number` on its way down, as
// `Place.reset_above_at`, and asks `predates_reset` of each device. It saves nothing.
import sql { Row }
import ./messages { Name, Sequence }
import ./topology { Hub, Sighting, Topology }
import ./tree { Place }

// Only a reset changes this, so that the order of notifications doesn't matter.
pub data Cutoff is Row {
  // The hub whose reset was the latest. The number that followed that may still be on its way.
  reset_hub: Name? = none,
  // The number that followed the ones before.
  sequence: Sequence = 0,
}

// ## What the tree asks

// Returns the number that followed this hub's own latest reset, or 0 if there's none.
pub fn own_number(hub: Hub) -> Sequence {
  if hub.generation > 0 and hub.first_sequence is some(first) { first } else { 0 }
}

// Returns the number that followed the latest reset above this hub, wherever it was then. That's no
// later than `attached_at`, the number that put it where it is now.
pub fn remembered_number(known: Topology, hub: Str, attached_at: Sequence) -> Sequence {
  Cutoff { reset_hub, sequence } = known.cutoffs.get(hub) else return 0
  above = reset_hub else return min(sequence, attached_at)
  min(max(sequence, known.hubs.get(above)?.first_sequence else attached_at), attached_at)
}

// `hub` is the place of the hub that the device was seen on.
pub fn predates_reset(seen: Sighting, hub: Place) -> Bool {
  seen.sequence < hub.reset_above_at or (seen.is_cut_off and seen.sequence <= hub.attached_at)
}

// ## What a reset records

// `top` is about to lose the number that followed its last reset, so the hubs that this cut off
// take it. Its next reset is nothing to do with those that have been seen somewhere else since.
pub fn number_cutoffs(
  edit cutoffs: Map<Name, Cutoff>,
  sightings: Map<Name, Sighting>,
  hubs: Map<Name, Hub>,
  top: Str,
) {
  first = hubs.get(top)?.first_sequence else return
  for hub, edit cutoff in cutoffs {
    if cutoff.reset_hub != top { continue }
    cutoff.sequence = max(cutoff.sequence, first)
    if sightings.get(hub)?.is_cut_off == false { cutoff.reset_hub = none }
  }
}

// This follows the reports and not the tree, since `top` may be detached itself. A device is only
// reached from the one port where it was last seen, so only `top` could be reached twice.
pub fn cut_off_below(
  edit sightings: Map<Name, Sighting>,
  edit cutoffs: Map<Name, Cutoff>,
  hubs: Map<Name, Hub>,
  top: Name,
) {
  claim every device: Name {
    (was, now) = ((old sightings).get(device), sightings.get(device))
    now?.hub == was?.hub and now?.port == was?.port and now?.sequence == was?.sequence
  }

  var pending: List<Str> = [top]
  while pending.pop() is some(name) {
    hub = hubs.get(name) else continue
    if name != top { cutoffs.get_or_insert(name, Cutoff {}).follow(top, hubs) }
    for port, report in hub.reports {
      device = report.device else continue
      edit seen = sightings.get(device) else continue
      if seen.port != port or seen.hub != name { continue }
      seen.is_cut_off = true
      if device != top { pending.push(device) }
    }
  }
}

fn Cutoff.follow(edit self, top: Name, hubs: Map<Name, Hub>) {
  if @reset_hub == top { return }
  if @reset_hub is some(earlier) and hubs.get(earlier)?.first_sequence is some(first) {
    @sequence = max(@sequence, first)
  }

  @reset_hub = top
}
