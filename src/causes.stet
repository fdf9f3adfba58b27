// Traces a host's missing devices up to their causes. A device is missing here if it has an alert,
// acknowledged or not, and hasn't returned.
//
// Only a hub can have anything behind it, so this works on the hubs alone. A host has a limit on
// those, and none on its alerts.
import sql { Row }
import ./changes { Change }

// The alert of a missing device that another missing device was on.
pub data MissingHub is Row { id: Int, device: Text, hub: Text?, port: Int? }

pub type Outages {
  pub readonly missing: Map<Text, MissingHub>,
  // For each missing hub, the one that it's behind and that's behind none. That may be itself.
  pub readonly causes: Map<Text, Text>,
}

// A device was in the tree until it left, and so was its hub. So no hub left before a device that's
// behind it, hubs that left together were in one tree, and going up always ends at a cause.
pub fn trace(take missing: Map<Text, MissingHub>) -> Outages {
  var causes = Map<Text, Text>(), pending = List<Text>(), below = Map<Text, List<Text>>()
  for device, alert in missing {
    if alert.hub is some(hub) and missing.has(hub) {
      below.get_or_insert(hub, []).push(device)
    } else {
      causes[device] = device
      pending.push(device)
    }
  }

  while pending.pop() is some(hub) {
    for device in below.get(hub) else continue {
      causes[device] = causes[hub]
      pending.push(device)
    }
  }

  Outages { missing, causes }
}

// Returns the cause that an alert on this hub is behind, or none if such an alert is a cause.
pub fn Outages.cause_behind(self, hub: Text?) -> Text? { @causes.get(try hub) }

// The alerts that are behind a cause are those on these hubs.
pub fn Outages.hubs_of(self, cause: Str) -> List<Text> {
  @causes.filter((_, its_cause) => its_cause == cause).keys()
}

// The ids of the open alerts whose devices were on one hub.
pub data OpenAlerts is Row { hub: Text?, ids: List<Int> }

// Counts them by the id of their repair.
pub fn Outages.count_by_repair(self, open: [OpenAlerts]) -> Map<Int, Int> {
  var counts = Map<Int, Int>()
  for alerts in open {
    cause_id = @cause_behind(alerts.hub).map(cause => @missing[cause].id)
    for id in alerts.ids { counts.increment(cause_id else id) }
  }

  counts
}

// Stands for the alerts on one hub that were set aside under one cause.
pub data SetAside is Row { hub: Text, cause_id: Int }

// Returns those that an upload opens again, given the outages that it left.
pub fn Outages.due_to_reopen(self, set_aside: [SetAside], made: [Change]) -> List<SetAside> {
  by_id = Map.of(@missing.values(), alert => (alert.id, alert))
  filled: Set<(Text?, Int?)> = Set.of(made.filter_map(change => {
    if change.kind is not :attached { return none }
    (try change.hub, try change.port)
  }))

  // They were behind their cause until this upload, though it may be behind another by now. So they
  // have been parted from it exactly if the two are in different repairs.
  set_aside.filter(alerts => {
    cause = by_id.get(alerts.cause_id) else return true
    @causes.get(alerts.hub) != @causes.get(cause.device) or filled.has((cause.hub, cause.port))
  })
}
