// All that a host's agent has reported and that still counts.
//
// Reports arrive in any order, so none of them edits a tree. Each is merged into what's known, by
// keeping the later of two reports, and that gives the same result in either order.
import sql { Row }
import ./messages { Declaration, Generation, Name, Notification, Outcome, Port, Reset, Sequence }
import ./resets_above { Cutoff }

pub type Topology {
  pub readonly hubs: Map<Name, Hub> = Map(),
  pub readonly sightings: Map<Name, Sighting> = Map(),
  pub readonly losses: Map<Name, Loss> = Map(),
  pub readonly cutoffs: Map<Name, Cutoff> = Map(),
}
  claim every method { @follows(old self) }
  // No later news undoes that a notification has been heard.
  claim every method except [forget_old_devices] { @has_heard_all_of(old self) }

pub data Hub {
  // This is none until the hub is declared, since its notifications may overtake that.
  ports: Port? = none,
  is_root: Bool = false,
  generation: Generation = 0,
  // The lowest number to arrive in this generation, which dates its reset (resets_above.stet).
  first_sequence: Sequence? = none,
  // The latest report for each port in this generation.
  reports: Map<Port, Report> = Map(),
}

pub data Report { sequence: Sequence, device: Name? }

// An agent shouldn't use a number twice. If it does, names break the tie, so that arrival doesn't.
fn Report.is_later_than(self, other: Report) -> Bool {
  if @sequence != other.sequence { return @sequence > other.sequence }
  device = @device else return false
  device > (other.device else return true)
}

// The latest report that named a device. It's kept after the device has left that port, so that an
// earlier report of another port can't bring the device back.
pub data Sighting is Row {
  hub: Name,
  port: Port,
  sequence: Sequence,
  // A hub further up has reset since this arrived. It isn't deleted, because it may have been sent
  // after that reset and overtaken it. resets_above.stet tells which from the numbers.
  is_cut_off: Bool = false,
}

fn Sighting.is_later_than(self, other: Sighting) -> Bool {
  if @sequence != other.sequence { return @sequence > other.sequence }
  if @hub != other.hub { return @hub > other.hub }
  @port > other.port
}

// What's left of a sighting once its hub has reset. Other hubs' news of the device only counts if
// it has a higher number. The hub's own is later whatever its number, since its generation is.
pub data Loss is Row { hub: Name, sequence: Sequence }

pub fn Topology.new() -> Topology { Topology {} }

// For a topology that was saved earlier.
pub fn restore(
  take hubs: Map<Name, Hub>,
  take sightings: Map<Name, Sighting>,
  take losses: Map<Name, Loss>,
  take cutoffs: Map<Name, Cutoff>,
) -> Topology {
  Topology { hubs, sightings, losses, cutoffs }
}

// Counts its hubs, reported ports and sightings, which are all that a reset may look through.
pub fn Topology.size(self) -> Int {
  @hubs.size + @hubs.map((_, hub) => hub.reports.size).sum() + @sightings.size
}

pub fn Topology.is_root(self, hub: Str) -> Bool { @hubs.get(hub)?.is_root else false }

pub fn Topology.generation_of(self, hub: Str) -> Generation { @hubs.get(hub)?.generation else 0 }

pub fn Topology.report_on(self, hub: Str, port: Port) -> Report? {
  (try @hubs.get(hub)).reports.get(port)
}

// Whether news with a higher number has named the device, even if it has left that port again.
pub fn Topology.is_seen_after(self, device: Str, sequence: Sequence) -> Bool {
  max(@sightings.get(device)?.sequence else 0, @losses.get(device)?.sequence else 0) > sequence
}

pub fn Topology.declare(edit self, declaration: Declaration) {
  edit hub = @hubs.get_or_insert(declaration.hub, Hub {})
  hub.ports = declaration.ports
  hub.is_root = declaration.is_root
}

pub fn Topology.reset(edit self, reset: Reset) -> Outcome {
  claim (result is :applied) == (reset.generation > (old self).generation_of(reset.hub))
  claim if result is not :applied { identical(self, old self) }
  claim if result is :applied {
    @generation_of(reset.hub) == reset.generation
      and every port: Port { @report_on(reset.hub, port) is none }
  }

  claim @is_declared_as(old self)
  claim every other: Name {
    other == reset.hub or identical(@hubs.get(other), (old @hubs).get(other))
  }

  claim every news: Notification {
    if (old self).is_ready_for(news) and not reset.outdates(news) { @is_ready_for(news) }
  }

  claim if result is :applied { has_lost_devices(old self, reset.hub, self) }

  current = @generation_of(reset.hub)
  if reset.generation < current { return :stale }
  if reset.generation == current { return :superseded }

  resets_above.number_cutoffs(edit @cutoffs, @sightings, @hubs, reset.hub)
  resets_above.cut_off_below(edit @sightings, edit @cutoffs, @hubs, reset.hub)
  record_losses(edit @losses, @sightings, reset.hub)
  @sightings.retain((_, sighting) => sighting.hub != reset.hub)
  edit hub = @hubs.get_or_insert(reset.hub, Hub {})
  hub.generation = reset.generation
  hub.first_sequence = none
  hub.reports.clear()
  :applied
}

fn record_losses(edit losses: Map<Name, Loss>, sightings: Map<Name, Sighting>, hub: Name) {
  claim every device: Name {
    losses.get(device) == loss_after(hub, sightings.get(device), (old losses).get(device))
  }

  for device, sighting in sightings {
    if sighting.hub != hub { continue }
    sequence = max(sighting.sequence, losses.get(device)?.sequence else 0)
    losses[device] = Loss { hub, sequence }
  }
}

pub fn Topology.notify(edit self, news: Notification) -> Outcome {
  claim (result is :stale) == (news.parent_generation < (old self).generation_of(news.hub))
  claim if result is :stale | :no_such_port | :own_parent { identical(self, old self) }
  claim @is_declared_as(old self)
  claim if news.parent_generation == (old self).generation_of(news.hub) {
    @is_merge_of(old self, news)
  }

  claim if result is :applied | :superseded | :stale { @has_heard(news) }
  claim if (old self).has_heard(news) { result is not :applied and @is_same_as(old self) }
  claim if (old self).is_calm() and news.parent_generation == 0 { @is_calm() }
  claim every other: Notification {
    if (old self).is_ready_for(other) and not news.outdates(other) { @is_ready_for(other) }
  }

  if @refusal_of(news) is some(refusal) { return refusal }

  // A notification can overtake the news of its hub's reset, and then it's that news too.
  _ = @reset(Reset { hub: news.hub, generation: news.parent_generation })
  @merge(news)
}

fn Topology.refusal_of(self, news: Notification) -> Outcome? {
  if news.parent_generation < @generation_of(news.hub) { return :stale }
  if news.device == news.hub { return :own_parent }
  if @hubs.get(news.hub)?.ports is some(count) and news.port > count { return :no_such_port }
  none
}

fn Topology.merge(edit self, news: Notification) -> Outcome {
  claim result is :applied | :superseded
  claim keeps_later_report(old self, news, self) and keeps_later_sighting(old self, news, self)
  claim keeps_lower_sequence(old self, news, self) and keeps_later_loss(old self, news, self)
  claim identical(@cutoffs, old @cutoffs)
  claim every hub: Name {
    @generation_of(hub) == (old self).generation_of(hub)
      and @is_root(hub) == (old self).is_root(hub)
      and @hubs.get(hub)?.ports == (old @hubs).get(hub)?.ports
  }

  // Even if the port has changed since, this shows that the device had left its earlier ports.
  @record_sighting(news)
  @hubs.get_or_insert(news.hub, Hub {}).record(news)
}

fn Topology.record_sighting(edit self, news: Notification) {
  device = news.device else return
  if @losses.get(device) is some(loss) {
    if news.sequence <= loss.sequence and news.hub != loss.hub { return }
    if news.sequence > loss.sequence { _ = @losses.swap_remove(device) }
  }

  sighting = Sighting { hub: news.hub, port: news.port, sequence: news.sequence }
  if @sightings.get(device) is some(known) and not sighting.is_later_than(known) { return }
  @sightings[device] = sighting
}

fn Hub.record(edit self, news: Notification) -> Outcome {
  @first_sequence = min(news.sequence, @first_sequence else news.sequence)
  report = Report { sequence: news.sequence, device: news.device }
  if @reports.get(news.port) is some(known) and not report.is_later_than(known) {
    return :superseded
  }

  @reports[news.port] = report
  :applied
}

// Of the devices that no port reports, keeps the `count` sightings and the `count` losses with the
// highest numbers. The tree has none of those devices, so this doesn't change it.
pub fn Topology.forget_old_devices(edit self, count: Size) {
  claim identical(@hubs, old @hubs) and identical(@cutoffs, old @cutoffs)
  claim if old @sightings.size <= count and old @losses.size <= count { identical(self, old self) }
  claim every device, seen in @sightings { (old @sightings).get(device) == some(seen) }
  claim every device, loss in @losses { (old @losses).get(device) == some(loss) }
  claim every hub: Name {
    every port: Port {
      if @report_on(hub, port) is some(report) and report.device is some(device) {
        @sightings.get(device) == (old @sightings).get(device)
          and @losses.get(device) == (old @losses).get(device)
      }
    }
  }

  if @sightings.size <= count and @losses.size <= count { return }

  reported = @reported_devices()
  keep_latest(edit @sightings, count, reported, seen => seen.sequence)
  keep_latest(edit @losses, count, reported, loss => loss.sequence)
}

fn keep_latest<V>(
  edit known: Map<Name, V>,
  count: Size,
  reported: Set<Name>,
  sequence_of: pure fn(V) -> Sequence,
) {
  gone = known.keys().filter(device => not reported.has(device))
  by_age = gone.sorted_by(device => (sequence_of(known[device]), device[..]))
  latest = Set.of(by_age.last_items(count))
  known.retain((device, _) => latest.has(device) or reported.has(device))
}

fn Topology.reported_devices(self) -> Set<Name> {
  claim every _, hub in @hubs { has_devices_of(result, hub) }

  var devices = Set<Name>()
  for _, hub in @hubs { hub.add_devices_to(edit devices) }

  devices
}

fn Hub.add_devices_to(self, edit devices: Set<Name>) {
  claim has_devices_of(devices, self) and every device in old devices { devices.has(device) }

  for _, report in @reports {
    if report.device is some(device) { devices.add(device) }
  }
}

// ## Terms for the proofs

// The same as `==`, but entry by entry, which suits a proof.
pub spec fn Topology.is_same_as(self, other: Topology) -> Bool {
  @has_same_news_as(other) and @is_declared_as(other)
}

pub spec fn Topology.is_declared_as(self, other: Topology) -> Bool {
  every hub: Name {
    @is_root(hub) == other.is_root(hub) and @hubs.get(hub)?.ports == other.hubs.get(hub)?.ports
  }
}

pub spec fn Topology.has_same_news_as(self, other: Topology) -> Bool {
  (every device: Name { @sightings.get(device) == other.sightings.get(device) })
    and (every device: Name { @losses.get(device) == other.losses.get(device) })
    and (every hub: Name { @cutoffs.get(hub) == other.cutoffs.get(hub) })
    and (every hub: Name {
      every port: Port { @report_on(hub, port) == other.report_on(hub, port) }
    })
    and every hub: Name {
      @generation_of(hub) == other.generation_of(hub)
        and @hubs.get(hub)?.first_sequence == other.hubs.get(hub)?.first_sequence
    }
}

// A generation never falls, so what's stale stays stale. Within one, nor does a port's number.
pub spec fn Topology.follows(self, earlier: Topology) -> Bool {
  (every hub: Name { @generation_of(hub) >= earlier.generation_of(hub) }) and every hub: Name {
    every port: Port {
      if @generation_of(hub) == earlier.generation_of(hub)
          and earlier.report_on(hub, port) is some(was) {
        @report_on(hub, port) is some(report) and report.sequence >= was.sequence
      }
    }
  }
}

// It's stale, or all that it says has been merged.
pub spec fn Topology.has_heard(self, news: Notification) -> Bool {
  if news.parent_generation < @generation_of(news.hub) { return true }
  known = @report_on(news.hub, news.port) else return false
  first = @hubs.get(news.hub)?.first_sequence else return false
  if news.parent_generation > @generation_of(news.hub) or first > news.sequence { return false }
  if Report { sequence: news.sequence, device: news.device }.is_later_than(known) { return false }

  device = news.device else return true
  if @losses.get(device) is some(loss) and news.sequence > loss.sequence { return false }
  if predates_loss(self, news, device) { return true }
  seen = @sightings.get(device) else return false
  not Sighting { hub: news.hub, port: news.port, sequence: news.sequence }.is_later_than(seen)
}

pub spec fn Topology.has_heard_all_of(self, earlier: Topology) -> Bool {
  every news: Notification {
    if earlier.has_heard(news) { @has_heard(news) }
  }
}

// Nothing that's known would beat this notification, or have it refused.
pub spec fn Topology.is_ready_for(self, news: Notification) -> Bool {
  generation = @generation_of(news.hub)
  if generation > news.parent_generation { return false }
  if @hubs.get(news.hub)?.ports is some(count) and news.port > count { return false }

  is_current = generation == news.parent_generation
  if is_current
      and @report_on(news.hub, news.port) is some(known)
      and known.sequence >= news.sequence {
    if known.sequence > news.sequence or known.device != news.device { return false }
  }

  device = news.device else return true
  if @losses.get(device) is some(loss) and loss.sequence >= news.sequence { return false }
  seen = @sightings.get(device) else return true
  seen.sequence < news.sequence
    or (is_current
      and seen.sequence == news.sequence
      and seen.hub == news.hub
      and seen.port == news.port)
}

// No hub has ever reset.
pub spec fn Topology.is_calm(self) -> Bool {
  (every hub: Name { @generation_of(hub) == 0 and not @cutoffs.has(hub) })
    and every device: Name { @sightings.get(device)?.is_cut_off != true }
}

spec fn has_lost_devices(before: Topology, hub: Name, now: Topology) -> Bool {
  every device: Name {
    (seen, kept) = (before.sightings.get(device), now.sightings.get(device))
    now.losses.get(device) == loss_after(hub, seen, before.losses.get(device))
      and if seen is some(was) and was.hub != hub {
        kept is some(it)
          and it.hub == was.hub
          and it.port == was.port
          and it.sequence == was.sequence
      } else {
        kept is none
      }
  }
}

spec fn loss_after(hub: Name, seen: Sighting?, known: Loss?) -> Loss? {
  if seen is some(sighting) and sighting.hub == hub {
    Loss { hub, sequence: max(sighting.sequence, known?.sequence else 0) }
  } else {
    known
  }
}

// It puts a hub on its own port, or names a port that the hub doesn't have.
pub spec fn Topology.rules_out(self, news: Notification) -> Bool {
  news.device == news.hub or (@hubs.get(news.hub)?.ports is some(count) and news.port > count)
}

pub spec fn Topology.is_merge_of(self, before: Topology, news: Notification) -> Bool {
  if before.rules_out(news) { return @is_same_as(before) }
  keeps_later_report(before, news, self)
    and keeps_later_sighting(before, news, self)
    and keeps_later_loss(before, news, self)
    and keeps_lower_sequence(before, news, self)
    and @is_declared_as(before)
    and (every hub: Name { @cutoffs.get(hub) == before.cutoffs.get(hub) })
    and every hub: Name { @generation_of(hub) == before.generation_of(hub) }
}

spec fn keeps_later_report(before: Topology, news: Notification, now: Topology) -> Bool {
  report = Report { sequence: news.sequence, device: news.device }
  every hub: Name {
    every port: Port {
      known = before.report_on(hub, port)
      is_kept = known is some(other) and not report.is_later_than(other)
      is_replaced = hub == news.hub and port == news.port and not is_kept
      now.report_on(hub, port) == if is_replaced { some(report) } else { known }
    }
  }
}

spec fn keeps_later_sighting(before: Topology, news: Notification, now: Topology) -> Bool {
  sighting = Sighting { hub: news.hub, port: news.port, sequence: news.sequence }
  every device: Name {
    known = before.sightings.get(device)
    is_kept = known is some(other) and not sighting.is_later_than(other)
    is_replaced = news.device == device and not is_kept and not predates_loss(before, news, device)
    now.sightings.get(device) == if is_replaced { some(sighting) } else { known }
  }
}

spec fn predates_loss(topology: Topology, news: Notification, device: Name) -> Bool {
  topology.losses.get(device) is some(loss)
    and loss.hub != news.hub
    and news.sequence <= loss.sequence
}

spec fn keeps_later_loss(before: Topology, news: Notification, now: Topology) -> Bool {
  every device: Name {
    known = before.losses.get(device)
    is_found = news.device == device and known is some(loss) and news.sequence > loss.sequence
    now.losses.get(device) == if is_found { none } else { known }
  }
}

spec fn keeps_lower_sequence(before: Topology, news: Notification, now: Topology) -> Bool {
  every hub: Name {
    known = before.hubs.get(hub)?.first_sequence
    lower = min(news.sequence, known else news.sequence)
    now.hubs.get(hub)?.first_sequence == if hub == news.hub { some(lower) } else { known }
  }
}

spec fn has_devices_of(devices: Set<Name>, hub: Hub) -> Bool {
  every _, report in hub.reports {
    if report.device is some(device) { devices.has(device) }
  }
}
