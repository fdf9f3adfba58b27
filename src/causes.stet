// Traces a host's missing devices up to their causes. A device is missing here if it has an alert,
// acknowledged or not, and hasn't returned.
//
// Only a hub can have anything behind it, so this works on the hubs alone. A host has a limit on
// those, and none on its alerts.
import sql { Row }
import ./changes { Change }

// The alert of a missing device that another missing device was on.
pub data MissingHub is Row { id: Int, device: Text, hub: Text?, port: Int? }

pub type Outages {
  pub readonly missing: Map<Text, MissingHub>,
  // For each missing hub, the one that it's behind and that's behind none. That may be itself.
  pub readonly causes: Map<Text, Text>,
}
  claim is_traced(@missing, @causes)

// A device was in the tree until it left, and so was its hub. So no hub left before a device that's
// behind it, hubs that left together were in one tree, and going up always ends at a cause.
pub fn trace(take missing: Map<Text, MissingHub>) -> Outages {
  claim result.missing == old missing

  below = hubs_below(missing)
  var causes = Map<Text, Text>(), pending = List<Text>()
  for device, _ in missing {
    invariant every name: Text {
      causes.get(name)
        == if is_cause(missing, name) and not _rest.has(name) { some(name) } else { none }
    }

    invariant every name: Text { pending.has(name) == causes.has(name) }

    if missing_hub_of(missing, device) is none {
      causes[device] = device
      pending.push(device)
    }
  }

  while pending.pop() is some(hub) {
    invariant is_sound(missing, causes) and every name in pending { causes.has(name) }
    invariant every name: Text {
      if is_left_out(missing, causes, name) {
        missing_hub_of(missing, name) is some(above) and pending.has(above)
      }
    }

    devices = below.get(hub) else continue
    for at, device in devices {
      invariant is_sound(missing, causes)
        and causes.has(hub)
        and every name in pending { causes.has(name) }
      invariant every name: Text {
        if is_left_out(missing, causes, name) {
          missing_hub_of(missing, name) is some(above)
            and (pending.has(above) or devices[at..].has(name))
        }
      }

      causes[device] = causes[hub]
      pending.push(device)
    }
  }

  Outages { missing, causes }
}

fn hubs_below(missing: Map<Text, MissingHub>) -> Map<Text, List<Text>> {
  claim every hub: Text {
    every name: Text {
      (result.get(hub) is some(names) and names.has(name)) == (missing_hub_of(missing, name) == hub)
    }
  }

  var below = Map<Text, List<Text>>()
  for device, _ in missing {
    invariant every hub: Text {
      every name: Text {
        (below.get(hub) is some(names) and names.has(name))
          == (missing_hub_of(missing, name) == hub and not _rest.has(name))
      }
    }

    if missing_hub_of(missing, device) is some(hub) { below.get_or_insert(hub, []).push(device) }
  }

  below
}

fn missing_hub_of(missing: Map<Text, MissingHub>, device: Text) -> Text? {
  hub = try (try missing.get(device)).hub
  if missing.has(hub) { hub } else { none }
}

// Returns the cause that an alert on this hub is behind, or none if such an alert is a cause.
pub fn Outages.cause_behind(self, hub: Text?) -> Text? { @causes.get(try hub) }

// The alerts that are behind a cause are those on these hubs.
pub fn Outages.hubs_of(self, cause: Str) -> List<Text> {
  claim every hub: Text { result.has(hub) == (@causes.get(hub) == cause) }

  @causes.filter((_, its_cause) => its_cause == cause).keys()
}

// The ids of the open alerts whose devices were on one hub.
pub data OpenAlerts is Row { hub: Text?, ids: List<Int> }

// Counts them by the id of their repair.
pub fn Outages.count_by_repair(self, open: [OpenAlerts]) -> Map<Int, Int> {
  // Each alert is counted once, and no repair is listed that has none.
  claim result.values().sum() == open.sum(alerts => alerts.ids.size)
  claim every _, count in result { count > 0 }

  var counts = Map<Int, Int>()
  for at, alerts in open {
    invariant counts.values().sum() == open[..at].sum(each => each.ids.size)

    cause_id = @cause_behind(alerts.hub).map(cause => @missing[cause].id)
    for done, id in alerts.ids {
      invariant counts.values().sum() == open[..at].sum(each => each.ids.size) + done

      repair = cause_id else id
      counts[repair] = (counts.get(repair) else 0) + 1
    }
  }

  counts
}

// Stands for the alerts on one hub that were set aside under one cause, or with no `cause_id`, for
// its open alerts.
pub data Unfinished is Row { hub: Text, cause_id: Int? }

// Returns those that an upload opens again, given the outages that it left.
pub fn Outages.due_to_reopen(self, set_aside: [Unfinished], made: [Change]) -> List<Unfinished> {
  // An alert stays set aside only while its hub and its cause are missing, and in one repair, and
  // nothing is attached on that cause's port.
  claim every alerts in set_aside {
    result.has(alerts)
      or (@missing.has(alerts.hub) and any name, cause in @missing {
        cause.id == alerts.cause_id
          and @causes.get(name) == @causes.get(alerts.hub)
          and not is_replaced(cause, made)
      })
  }

  // Nothing else opens it again.
  claim every alerts in result {
    set_aside.has(alerts) and every name, cause in @missing {
      is_only_one = every other, alert in @missing { alert.id != cause.id or other == name }
      if cause.id == alerts.cause_id and is_only_one and @causes.has(name) {
        @causes.get(name) != @causes.get(alerts.hub) or is_replaced(cause, made)
      }
    }
  }

  names = Map.of(@missing.keys(), name => (@missing[name].id, name))
  filled = filled_ports(made)

  // They were behind their cause until this upload, though it may be behind another by now. So they
  // have been parted from it exactly if the two are in different repairs.
  set_aside.filter(alerts => {
    cause_id = alerts.cause_id else return true
    name = names.get(cause_id) else return true
    repair = @causes.get(alerts.hub) else return true
    cause = @missing[name]
    @causes.get(name) != repair or filled.has((cause.hub, cause.port))
  })
}

fn filled_ports(made: [Change]) -> Set<(Text?, Int?)> {
  claim every cause: MissingHub {
    result.has((cause.hub, cause.port)) == is_replaced(cause, made)
  }

  var filled = Set<(Text?, Int?)>()
  for change in made {
    if change.kind is :attached and change.hub is not none { filled.add((change.hub, change.port)) }
  }

  filled
}

// Returns the missing hubs whose alerts a clearing has to leave. An open alert's repair is traced
// through all that it's behind. One that's set aside opens again by its cause, and the hubs
// between.
pub fn Outages.hubs_to_keep(self, unfinished: [Unfinished]) -> List<Text> {
  // No hub is left out on the way up from an alert to its cause.
  claim every alerts in unfinished {
    every hub: Text {
      every steps: Int {
        if is_on_way_up(@missing, alerts, hub, steps) { result.has(hub) }
      }
    }
  }

  var pending = copy unfinished, seen = Set<Unfinished>(), kept = Set<Text>()
  while pending.pop() is some(step) {
    invariant every alerts in unfinished { seen.has(alerts) or pending.has(alerts) }
    invariant every done in seen {
      (not @missing.has(done.hub) or kept.has(done.hub))
        and (if step_up(@missing, done) is some(next) { seen.has(next) or pending.has(next) })
    }

    if seen.has(step) { continue }
    seen.add(step)
    alert = @missing.get(step.hub) else continue
    kept.add(step.hub)
    if alert.id != step.cause_id and alert.hub is some(above) {
      pending.push(Unfinished { ..step, hub: above })
    }
  }

  prove every alerts in unfinished {
    every hub: Text {
      every steps: Int {
        if is_on_way_up(@missing, alerts, hub, steps) { kept.has(hub) }
      }
    }
  } by {
    way_up_is_followed(@missing, seen, kept, alerts, hub, steps)
  }

  kept.keys()
}

// ## What's behind what, for the proofs

// Whether an alert on `hub` is behind `top`, with up to `steps` others between them.
spec fn is_behind(missing: Map<Text, MissingHub>, hub: Text, top: Text, steps: Int) -> Bool {
  decreases steps

  alert = missing.get(hub) else return false
  hub == top or (steps > 0 and alert.hub is some(next) and is_behind(missing, next, top, steps - 1))
}

spec fn is_replaced(cause: MissingHub, made: [Change]) -> Bool {
  cause.hub is not none and any change in made {
    change.kind is :attached and change.hub == cause.hub and change.port == cause.port
  }
}

spec fn is_cause(missing: Map<Text, MissingHub>, device: Text) -> Bool {
  missing.get(device) is some(alert) and not (alert.hub is some(hub) and missing.has(hub))
}

spec fn cause_from_above(
  missing: Map<Text, MissingHub>,
  causes: Map<Text, Text>,
  device: Text,
) -> Text? {
  if is_cause(missing, device) { return device }
  causes.get(try (try missing.get(device)).hub)
}

spec fn is_sound(missing: Map<Text, MissingHub>, causes: Map<Text, Text>) -> Bool {
  (every device, cause in causes {
    is_cause(missing, cause) and cause_from_above(missing, causes, device) == cause
  })
    and every device: Text {
      if is_cause(missing, device) { causes.has(device) }
    }
}

spec fn is_left_out(missing: Map<Text, MissingHub>, causes: Map<Text, Text>, device: Text) -> Bool {
  not causes.has(device) and cause_from_above(missing, causes, device) is not none
}

spec fn is_traced(missing: Map<Text, MissingHub>, causes: Map<Text, Text>) -> Bool {
  is_sound(missing, causes) and every device: Text { not is_left_out(missing, causes, device) }
}

pub proof fn what_is_behind_a_hub_is_in_its_repair(
  outages: Outages,
  hub: Text,
  top: Text,
  steps: Int,
) {
  require is_behind(outages.missing, hub, top, steps)
  decreases steps
  claim outages.cause_behind(hub) == outages.cause_behind(top)
  claim if is_cause(outages.missing, top) { outages.cause_behind(hub) == top }

  if hub != top and outages.missing[hub].hub is some(next) {
    what_is_behind_a_hub_is_in_its_repair(outages, next, top, steps - 1)
  }
}

spec fn step_up(missing: Map<Text, MissingHub>, from: Unfinished) -> Unfinished? {
  alert = try missing.get(from.hub)
  if alert.id == from.cause_id { return none }
  Unfinished { hub: try alert.hub, cause_id: from.cause_id }
}

// Whether `hub` is missing, and is up to `steps` above those alerts' own hub, but not above a cause
// that they were set aside under.
spec fn is_on_way_up(
  missing: Map<Text, MissingHub>,
  from: Unfinished,
  hub: Text,
  steps: Int,
) -> Bool {
  decreases steps

  (from.hub == hub and missing.has(hub))
    or (steps > 0
      and step_up(missing, from) is some(next)
      and is_on_way_up(missing, next, hub, steps - 1))
}

proof fn way_up_is_followed(
  missing: Map<Text, MissingHub>,
  seen: Set<Unfinished>,
  kept: Set<Text>,
  from: Unfinished,
  hub: Text,
  steps: Int,
) {
  require seen.has(from)
  require every done in seen {
    (not missing.has(done.hub) or kept.has(done.hub))
      and (if step_up(missing, done) is some(next) { seen.has(next) })
  }

  decreases steps
  claim if is_on_way_up(missing, from, hub, steps) { kept.has(hub) }

  if steps > 0 and step_up(missing, from) is some(next) {
    way_up_is_followed(missing, seen, kept, next, hub, steps - 1)
  }
}
