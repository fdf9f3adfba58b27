// All that a host's agent has reported and that still counts.
//
// Reports arrive in any order, so none of them edits a tree. Each is merged into what's known, by
// keeping the later of two reports, and that gives the same result in either order.
import ./messages { Declaration, Generation, Name, Notification, Outcome, Port, Reset, Sequence }

pub data Topology { hubs: Map<Name, Hub> = Map(), sightings: Map<Name, Sighting> = Map() }

pub data Hub {
  // This is none until the hub is declared, since its notifications may overtake that.
  ports: Port? = none,
  is_root: Bool = false,
  generation: Generation = 0,
  // The lowest number that has arrived in this generation. The reset was no later than that.
  first_sequence: Sequence? = none,
  // The latest report for each port in this generation.
  reports: Map<Port, Report> = Map(),
}

pub data Report { sequence: Sequence, device: Name? }

// An agent shouldn't use a number twice. If it does, names break the tie, so that arrival doesn't.
fn Report.is_later_than(self, other: Report) -> Bool {
  if @sequence != other.sequence { return @sequence > other.sequence }
  device = @device else return false
  device > (other.device else return true)
}

// The latest report that named a device. It's kept after the device has left that port, so that an
// earlier report of another port can't bring the device back.
pub data Sighting {
  hub: Name,
  port: Port,
  sequence: Sequence,
  // A hub further up has reset since this arrived. It isn't deleted, because it may have been sent
  // after that reset and overtaken it. tree.stet tells which from the numbers.
  is_cut_off: Bool = false,
}

fn Sighting.is_later_than(self, other: Sighting) -> Bool {
  if @sequence != other.sequence { return @sequence > other.sequence }
  if @hub != other.hub { return @hub > other.hub }
  @port > other.port
}

pub fn Topology.generation_of(self, hub: Str) -> Generation { @hubs.get(hub)?.generation else 0 }

pub fn Topology.report_on(self, hub: Str, port: Port) -> Report? {
  (try @hubs.get(hub)).reports.get(port)
}

pub fn Topology.declare(edit self, declaration: Declaration) {
  edit hub = @hubs.get_or_insert(declaration.hub, Hub {})
  hub.ports = declaration.ports
  hub.is_root = declaration.is_root
}

pub fn Topology.reset(edit self, reset: Reset) -> Outcome {
  current = @generation_of(reset.hub)
  if reset.generation < current { return :stale }
  if reset.generation == current { return :superseded }

  below = @devices_below(reset.hub)
  for device, edit sighting in @sightings {
    if below.has(device) { sighting.is_cut_off = true }
  }

  @sightings.retain((_, sighting) => sighting.hub != reset.hub)
  edit hub = @hubs.get_or_insert(reset.hub, Hub {})
  hub.generation = reset.generation
  hub.first_sequence = none
  hub.reports.clear()
  :applied
}

// This follows the reports and not the tree, since `top` may be detached itself.
fn Topology.devices_below(self, top: Name) -> Set<Name> {
  var below = Set<Name>(), pending: List<Name> = [top]
  while pending.pop() is some(name) {
    hub = @hubs.get(name) else continue
    for _, report in hub.reports {
      device = report.device else continue
      if below.has(device) or @sightings.get(device)?.hub != name { continue }
      below.add(device)
      pending.push(device)
    }
  }

  below
}

pub fn Topology.notify(edit self, notification: Notification) -> Outcome {
  if @refusal_of(notification) is some(refusal) { return refusal }

  // A notification can overtake the news of its hub's reset, and then it's that news too.
  _ = @reset(Reset { hub: notification.hub, generation: notification.parent_generation })

  // Even if the port has changed since, this shows that the device had left its earlier ports.
  @record_sighting(notification)
  @hubs.get_or_insert(notification.hub, Hub {}).record(notification)
}

fn Topology.refusal_of(self, notification: Notification) -> Outcome? {
  if notification.parent_generation < @generation_of(notification.hub) { return :stale }
  if notification.device == notification.hub { return :own_parent }
  if @hubs.get(notification.hub)?.ports is some(count) and notification.port > count {
    return :no_such_port
  }

  none
}

fn Topology.record_sighting(edit self, notification: Notification) {
  device = notification.device else return
  sighting = Sighting {
    hub: notification.hub,
    port: notification.port,
    sequence: notification.sequence,
  }

  if @sightings.get(device) is some(known) and not sighting.is_later_than(known) { return }
  @sightings[device] = sighting
}

fn Hub.record(edit self, notification: Notification) -> Outcome {
  @first_sequence = min(notification.sequence, @first_sequence else notification.sequence)
  report = Report { sequence: notification.sequence, device: notification.device }
  if @reports.get(notification.port) is some(known) and not report.is_later_than(known) {
    return :superseded
  }

  @reports[notification.port] = report
  :applied
}
