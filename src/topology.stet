// All that a host's agent has reported and that still counts.
//
// Reports arrive in any order, so none of them edits a tree. Each is merged into what's known, by
// keeping the later of two reports, and that gives the same result in either order.
import sql { Row }
import ./messages { Declaration, Generation, Name, Notification, Outcome, Port, Reset, Sequence }

pub type Topology {
  pub readonly hubs: Map<Name, Hub> = Map(),
  pub readonly sightings: Map<Name, Sighting> = Map(),
  pub readonly losses: Map<Name, Loss> = Map(),
}
  // A generation never falls, so what's stale stays stale.
  claim every method {
    every hub: Name { @generation_of(hub) >= (old self).generation_of(hub) }
  }

pub data Hub {
  // This is none until the hub is declared, since its notifications may overtake that.
  ports: Port? = none,
  is_root: Bool = false,
  generation: Generation = 0,
  // The lowest number that has arrived in this generation. The reset was no later than that.
  first_sequence: Sequence? = none,
  // The latest report for each port in this generation.
  reports: Map<Port, Report> = Map(),
}

pub data Report { sequence: Sequence, device: Name? }

// An agent shouldn't use a number twice. If it does, names break the tie, so that arrival doesn't.
fn Report.is_later_than(self, other: Report) -> Bool {
  if @sequence != other.sequence { return @sequence > other.sequence }
  device = @device else return false
  device > (other.device else return true)
}

// The latest report that named a device. It's kept after the device has left that port, so that an
// earlier report of another port can't bring the device back.
pub data Sighting is Row {
  hub: Name,
  port: Port,
  sequence: Sequence,
  // A hub further up has reset since this arrived. It isn't deleted, because it may have been sent
  // after that reset and overtaken it. tree.stet tells which from the numbers.
  is_cut_off: Bool = false,
}

fn Sighting.is_later_than(self, other: Sighting) -> Bool {
  if @sequence != other.sequence { return @sequence > other.sequence }
  if @hub != other.hub { return @hub > other.hub }
  @port > other.port
}

// What's left of a sighting once its hub has reset. Other hubs' news of the device only counts if
// it has a higher number. The hub's own is later whatever its number, since its generation is.
pub data Loss is Row { hub: Name, sequence: Sequence }

pub fn Topology.new() -> Topology { Topology {} }

// For a topology that was saved earlier.
pub fn restore(
  take hubs: Map<Name, Hub>,
  take sightings: Map<Name, Sighting>,
  take losses: Map<Name, Loss>,
) -> Topology {
  Topology { hubs, sightings, losses }
}

pub fn Topology.is_root(self, hub: Str) -> Bool { @hubs.get(hub)?.is_root else false }

pub fn Topology.generation_of(self, hub: Str) -> Generation { @hubs.get(hub)?.generation else 0 }

pub fn Topology.report_on(self, hub: Str, port: Port) -> Report? {
  (try @hubs.get(hub)).reports.get(port)
}

pub fn Topology.declare(edit self, declaration: Declaration) {
  edit hub = @hubs.get_or_insert(declaration.hub, Hub {})
  hub.ports = declaration.ports
  hub.is_root = declaration.is_root
}

pub fn Topology.reset(edit self, reset: Reset) -> Outcome {
  claim (result is :applied) == (reset.generation > (old self).generation_of(reset.hub))
  claim if result is not :applied { identical(self, old self) }
  claim if result is :applied {
    @generation_of(reset.hub) == reset.generation
      and every port: Port { @report_on(reset.hub, port) is none }
  }

  claim @hubs.get(reset.hub)?.ports == (old @hubs).get(reset.hub)?.ports
  claim every other: Name {
    other == reset.hub or identical(@hubs.get(other), (old @hubs).get(other))
  }

  current = @generation_of(reset.hub)
  if reset.generation < current { return :stale }
  if reset.generation == current { return :superseded }

  below = @devices_below(reset.hub)
  for device, edit sighting in @sightings {
    if below.has(device) { sighting.is_cut_off = true }
    if sighting.hub == reset.hub {
      sequence = max(sighting.sequence, @losses.get(device)?.sequence else 0)
      @losses[device] = Loss { hub: reset.hub, sequence }
    }
  }

  @sightings.retain((_, sighting) => sighting.hub != reset.hub)
  edit hub = @hubs.get_or_insert(reset.hub, Hub {})
  hub.generation = reset.generation
  hub.first_sequence = none
  hub.reports.clear()
  :applied
}

// This follows the reports and not the tree, since `top` may be detached itself.
fn Topology.devices_below(self, top: Name) -> Set<Name> {
  var below = Set<Name>(), pending: List<Name> = [top]
  while pending.pop() is some(name) {
    hub = @hubs.get(name) else continue
    for _, report in hub.reports {
      device = report.device else continue
      if below.has(device) or @sightings.get(device)?.hub != name { continue }
      below.add(device)
      pending.push(device)
    }
  }

  below
}

pub fn Topology.notify(edit self, news: Notification) -> Outcome {
  claim (result is :stale) == (news.parent_generation < (old self).generation_of(news.hub))
  claim if result is :stale | :no_such_port | :own_parent { identical(self, old self) }

  if @refusal_of(news) is some(refusal) { return refusal }

  // A notification can overtake the news of its hub's reset, and then it's that news too.
  _ = @reset(Reset { hub: news.hub, generation: news.parent_generation })
  @merge(news)
}

fn Topology.refusal_of(self, news: Notification) -> Outcome? {
  if news.parent_generation < @generation_of(news.hub) { return :stale }
  if news.device == news.hub { return :own_parent }
  if @hubs.get(news.hub)?.ports is some(count) and news.port > count { return :no_such_port }
  none
}

fn Topology.merge(edit self, news: Notification) -> Outcome {
  claim result is :applied | :superseded
  claim keeps_later_report(old self, news, self) and keeps_later_sighting(old self, news, self)
  claim keeps_lower_sequence(old self, news, self) and keeps_later_loss(old self, news, self)
  claim every hub: Name {
    @generation_of(hub) == (old self).generation_of(hub)
      and @is_root(hub) == (old self).is_root(hub)
      and @hubs.get(hub)?.ports == (old @hubs).get(hub)?.ports
  }

  // Even if the port has changed since, this shows that the device had left its earlier ports.
  @record_sighting(news)
  @hubs.get_or_insert(news.hub, Hub {}).record(news)
}

fn Topology.record_sighting(edit self, news: Notification) {
  device = news.device else return
  if @losses.get(device) is some(loss) {
    if news.sequence <= loss.sequence and news.hub != loss.hub { return }
    if news.sequence > loss.sequence { _ = @losses.swap_remove(device) }
  }

  sighting = Sighting { hub: news.hub, port: news.port, sequence: news.sequence }
  if @sightings.get(device) is some(known) and not sighting.is_later_than(known) { return }
  @sightings[device] = sighting
}

fn Hub.record(edit self, news: Notification) -> Outcome {
  @first_sequence = min(news.sequence, @first_sequence else news.sequence)
  report = Report { sequence: news.sequence, device: news.device }
  if @reports.get(news.port) is some(known) and not report.is_later_than(known) {
    return :superseded
  }

  @reports[news.port] = report
  :applied
}

// Keeps the `count` losses with the highest numbers, and any whose device a port still reports.
pub fn Topology.forget_old_losses(edit self, count: Size) {
  if @losses.size <= count { return }

  by_age = @losses.keys().sorted_by(device => (@losses[device].sequence, device[..]))
  var kept = Set.of(by_age.last_items(count))
  for _, hub in @hubs {
    for _, report in hub.reports {
      if report.device is some(device) { kept.add(device) }
    }
  }

  @losses.retain((device, _) => kept.has(device))
}

// ## What a merge does, for the proofs in laws.stet

spec fn keeps_later_report(before: Topology, news: Notification, now: Topology) -> Bool {
  report = Report { sequence: news.sequence, device: news.device }
  every hub: Name {
    every port: Port {
      known = before.report_on(hub, port)
      is_kept = known is some(other) and not report.is_later_than(other)
      is_replaced = hub == news.hub and port == news.port and not is_kept
      now.report_on(hub, port) == if is_replaced { some(report) } else { known }
    }
  }
}

spec fn keeps_later_sighting(before: Topology, news: Notification, now: Topology) -> Bool {
  sighting = Sighting { hub: news.hub, port: news.port, sequence: news.sequence }
  every device: Name {
    known = before.sightings.get(device)
    is_kept = known is some(other) and not sighting.is_later_than(other)
    is_replaced = news.device == device and not is_kept and not predates_loss(before, news, device)
    now.sightings.get(device) == if is_replaced { some(sighting) } else { known }
  }
}

spec fn predates_loss(topology: Topology, news: Notification, device: Name) -> Bool {
  topology.losses.get(device) is some(loss)
    and loss.hub != news.hub
    and news.sequence <= loss.sequence
}

spec fn keeps_later_loss(before: Topology, news: Notification, now: Topology) -> Bool {
  every device: Name {
    known = before.losses.get(device)
    is_found = news.device == device and known is some(loss) and news.sequence > loss.sequence
    now.losses.get(device) == if is_found { none } else { known }
  }
}

spec fn keeps_lower_sequence(before: Topology, news: Notification, now: Topology) -> Bool {
  every hub: Name {
    known = before.hubs.get(hub)?.first_sequence
    lower = min(news.sequence, known else news.sequence)
    now.hubs.get(hub)?.first_sequence == if hub == news.hub { some(lower) } else { known }
  }
}
