// Keeps each host's topology in the database.
import error
import sql { Row }
import server/db { Tx }
import server/db_group
import ./access { HostAccess }
import ./messages { Generation, Name, Port, Sequence }
import ./resets_above { Cutoff }
import ./topology { Hub, Loss, Report, Sighting, Topology }

// Each upload loads all of its host's rows, so one agent mustn't be able to add them without end.
const max_rows_per_host = 20_000

// Older ones are forgotten, or a host that devices pass through would fill up for good.
const gone_devices_kept = 1_000

// Locks the host's topology, lets `change` edit it, and saves the rows that differ.
pub fn update<T: Owned>(
  edit tx: Tx,
  host: HostAccess,
  change: pure fn(edit Topology) -> T fails error.Error,
) -> T {
  key = db_group.owned_tables(access.hubs(host))
    .with_table(access.reports(host))
    .with_table(access.sightings(host))
    .with_table(access.losses(host))
    .with_table(access.cutoffs(host))
    .key([])
  (outcome, _) = db_group.update(edit tx, key, Rows {}, Rows.tables, Rows.has_every_hub, rows => {
    keep_rules(edit rows, change)
  })

  outcome
}

// These claims are proved for every `change` that the program passes.
fn keep_rules<T: Owned>(
  edit rows: Rows,
  change: pure fn(edit Topology) -> T fails error.Error,
) -> T {
  claim if succeeds { rows.has_right_ids() }

  // A saved generation never falls.
  claim every hub: Name {
    if succeeds { rows.generation_of(hub) >= (old rows).generation_of(hub) }
  }

  // Until its hub resets, a port's saved report is never lost, or replaced by a lower number.
  claim every id, was in (old rows).reports {
    if succeeds
        and (old rows).has_right_ids()
        and rows.generation_of(was.hub) == (old rows).generation_of(was.hub) {
      rows.reports.get(id) is some(now) and now.sequence >= was.sequence
    }
  }

  var edited = rows.to_topology()
  changed = change(edit edited)
  edited.forget_old_devices(gone_devices_kept)
  rows = rows_of(edited)
  if edited.size() > max_rows_per_host {
    fail error.conflict("This host has too many hubs, ports and devices.", code: "host_full")
  }

  changed
}

pub fn load(edit tx: Tx, host: HostAccess) -> Topology {
  hubs = tx.all<NamedHub>("select * from {access.hubs(host)}")
  reports = tx.all<ReportRow>("select * from {access.reports(host)}")
  sightings = tx.all<NamedSighting>("select * from {access.sightings(host)}")
  losses = tx.all<NamedLoss>("select * from {access.losses(host)}")
  cutoffs = tx.all<NamedCutoff>("select * from {access.cutoffs(host)}")
  Rows {
    hubs: Map.of(hubs, row => (row.name, row.hub)),
    reports: Map.of(reports, row => (row.id(), row)),
    sightings: Map.of(sightings, row => (row.device, row.sighting)),
    losses: Map.of(losses, row => (row.device, row.loss)),
    cutoffs: Map.of(cutoffs, row => (row.hub, row.cutoff)),
  }.to_topology()
}

data Rows {
  hubs: Map<Text, HubRow> = Map(),
  reports: Map<Text, ReportRow> = Map(),
  sightings: Map<Text, Sighting> = Map(),
  losses: Map<Text, Loss> = Map(),
  cutoffs: Map<Text, Cutoff> = Map(),
}

data HubRow is Row {
  ports: Port?,
  is_root: Bool,
  generation: Generation,
  first_sequence: Sequence?,
}

data ReportRow is Row { hub: Name, port: Port, sequence: Sequence, device: Name? }
data NamedHub is Row { name: Text, hub: HubRow }
data NamedSighting is Row { device: Text, sighting: Sighting }
data NamedLoss is Row { device: Text, loss: Loss }
data NamedCutoff is Row { hub: Text, cutoff: Cutoff }

// A group's row has a single column for its id.
fn ReportRow.id(self) -> Text { port_id(@hub, @port) }
fn port_id(hub: Name, port: Port) -> Text { "{hub}/{port}" }

fn Rows.tables(edit self, edit tables: db_group.Tables) {
  tables.rows_by_text("hub (host_id, name)", edit @hubs)
  tables.rows_by_text("port_report (host_id, id)", edit @reports)
  tables.rows_by_text("sighting (host_id, device)", edit @sightings)
  tables.rows_by_text("loss (host_id, device)", edit @losses)
  tables.rows_by_text("cutoff (host_id, hub)", edit @cutoffs)
}

fn Rows.has_every_hub(self) -> Bool {
  @reports.all((_, report) => @hubs.has(report.hub))
    and @sightings.all((_, sighting) => @hubs.has(sighting.hub))
}

fn Rows.to_topology(self) -> Topology {
  claim @has_hubs_of(result) and @has_devices_of(result) and @has_cutoffs_of(result)
  claim if @has_right_ids() { @has_reports_of(result) }

  var hubs = Map<Name, Hub>()
  for name, HubRow { ports, is_root, generation, first_sequence } in @hubs {
    invariant every other: Name {
      if _rest.has(other) { not hubs.has(other) } else { is_hub(@hubs.get(other), hubs.get(other)) }
    }

    invariant every _, hub in hubs { hub.reports.is_empty() }

    hubs[name] = Hub { ports, is_root, generation, first_sequence }
  }

  for _, row in @reports {
    invariant every name: Name { is_hub(@hubs.get(name), hubs.get(name)) }
    invariant every name: Name {
      every port: Port {
        id = port_id(name, port)
        saved = if _rest.has(id) { none } else { @reports.get(id) }
        if @has_right_ids() { is_report(saved, name, port, report_in(hubs, name, port)) }
      }
    }

    proof id_is_unique(row.hub, row.port)
    edit hub = hubs.get(row.hub) else panic("a report is saved with its hub")
    hub.reports[row.port] = Report { sequence: row.sequence, device: row.device }
  }

  topology.restore(hubs, by_name(@sightings), by_name(@losses), by_name(@cutoffs))
}

fn rows_of(known: Topology) -> Rows {
  claim result.has_hubs_of(known) and result.has_devices_of(known) and result.has_cutoffs_of(known)
  claim result.has_right_ids() and result.has_reports_of(known)

  var rows = Rows {}
  for name, Hub { ports, is_root, generation, first_sequence, reports } in known.hubs {
    invariant rows.has_right_ids()
    invariant every hub: Name {
      if _rest.has(hub) {
        not rows.hubs.has(hub)
      } else {
        is_hub(rows.hubs.get(hub), known.hubs.get(hub))
      }
    }

    invariant every hub: Name {
      every port: Port {
        report = if _rest.has(hub) { none } else { known.report_on(hub, port) }
        is_report(rows.reports.get(port_id(hub, port)), hub, port, report)
      }
    }

    rows.hubs[name] = HubRow { ports, is_root, generation, first_sequence }
    add_reports(edit rows.reports, name, reports)
  }

  Rows {
    ..rows,
    sightings: by_text(known.sightings),
    losses: by_text(known.losses),
    cutoffs: by_text(known.cutoffs),
  }
}

fn by_name<V: Copy + Equal + Owned>(rows: Map<Text, V>) -> Map<Name, V> {
  claim every name: Name { result.get(name) == rows.get(name) }

  var named = Map<Name, V>()
  for name, value in rows { named[name] = value }
  named
}

fn by_text<V: Copy + Equal + Owned>(named: Map<Name, V>) -> Map<Text, V> {
  claim every name: Name { result.get(name) == named.get(name) }

  var rows = Map<Text, V>()
  for name, value in named { rows[name] = value }
  rows
}

fn add_reports(edit rows: Map<Text, ReportRow>, hub: Name, reports: Map<Port, Report>) {
  claim every id, row in rows { id == row.id() or (old rows).get(id) == some(row) }
  claim every name: Name {
    every port: Port {
      id = port_id(name, port)
      if name == hub and reports.has(port) {
        is_report(rows.get(id), name, port, reports.get(port))
      } else {
        rows.get(id) == (old rows).get(id)
      }
    }
  }

  for number, report in reports {
    invariant every name: Name {
      every port: Port {
        id = port_id(name, port)
        if name == hub and reports.has(port) and not _rest.has(port) {
          is_report(rows.get(id), name, port, reports.get(port))
        } else {
          rows.get(id) == (old rows).get(id)
        }
      }
    }

    row = ReportRow { hub, port: number, sequence: report.sequence, device: report.device }
    rows[row.id()] = row
  }
}

// ## How rows stand for a topology, for the proofs

pub fn a_topology_loads_as_it_was_saved(known: Topology) -> ProofOnly<Bool> {
  claim result

  loaded = rows_of(known).to_topology()
  proof_only(loaded.is_same_as(known))
}

// Even if a hub's name has a slash.
proof fn id_is_unique(hub: Name, port: Port) {
  claim every name: Name {
    every number: Port {
      if port_id(name, number) == port_id(hub, port) { name == hub and number == port }
    }
  }
}

spec fn Rows.generation_of(self, hub: Name) -> Int { @hubs.get(hub)?.generation else 0 }

spec fn Rows.has_right_ids(self) -> Bool {
  every id, row in @reports { id == row.id() }
}

spec fn Rows.has_hubs_of(self, known: Topology) -> Bool {
  every name: Name { is_hub(@hubs.get(name), known.hubs.get(name)) }
}

spec fn Rows.has_reports_of(self, known: Topology) -> Bool {
  every hub: Name {
    every port: Port {
      is_report(@reports.get(port_id(hub, port)), hub, port, known.report_on(hub, port))
    }
  }
}

spec fn Rows.has_devices_of(self, known: Topology) -> Bool {
  (every device: Name { @sightings.get(device) == known.sightings.get(device) })
    and every device: Name { @losses.get(device) == known.losses.get(device) }
}

spec fn Rows.has_cutoffs_of(self, known: Topology) -> Bool {
  every hub: Name { @cutoffs.get(hub) == known.cutoffs.get(hub) }
}

spec fn is_hub(saved: HubRow?, known: Hub?) -> Bool {
  row = saved else return known is none
  hub = known else return false
  row.ports == hub.ports
    and row.is_root == hub.is_root
    and row.generation == hub.generation
    and row.first_sequence == hub.first_sequence
}

spec fn is_report(saved: ReportRow?, hub: Name, port: Port, known: Report?) -> Bool {
  row = saved else return known is none
  row.hub == hub
    and row.port == port
    and known == Report { sequence: row.sequence, device: row.device }
}

spec fn report_in(hubs: Map<Name, Hub>, hub: Name, port: Port) -> Report? {
  (try hubs.get(hub)).reports.get(port)
}
