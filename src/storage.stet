// Keeps each host's topology in the database.
import error
import sql { Row }
import server/db { Tx }
import server/db_group
import ./access { HostAccess }
import ./messages { Generation, Name, Port, Sequence }
import ./topology { Hub, Loss, Report, Sighting, Topology }

// Each upload loads all of its host's rows, so one agent mustn't be able to add them without end.
const max_rows_per_host = 20_000

// Losses don't count as those rows, since a host that devices pass through would fill up for good.
const losses_kept = 1_000

// Locks the host's topology, lets `change` edit it, and saves the rows that differ.
pub fn update<T: Owned>(edit tx: Tx, host: HostAccess, change: pure fn(edit Topology) -> T) -> T {
  key = db_group.owned_tables(access.hubs(host))
    .with_table(access.reports(host))
    .with_table(access.sightings(host))
    .with_table(access.losses(host))
    .key([])
  (outcome, _) = db_group.update(edit tx, key, Rows {}, Rows.tables, Rows.has_every_hub, rows => {
    var edited = rows.to_topology()
    changed = change(edit edited)
    edited.forget_old_losses(losses_kept)
    rows = rows_of(edited)
    if rows.hubs.size + rows.reports.size + rows.sightings.size > max_rows_per_host {
      fail error.conflict("This host has too many hubs, ports and devices.", code: "host_full")
    }

    changed
  })

  outcome
}

pub fn load(edit tx: Tx, host: HostAccess) -> Topology {
  hubs = tx.all<NamedHub>("select * from {access.hubs(host)}")
  reports = tx.all<ReportRow>("select * from {access.reports(host)}")
  sightings = tx.all<NamedSighting>("select * from {access.sightings(host)}")
  losses = tx.all<NamedLoss>("select * from {access.losses(host)}")
  Rows {
    hubs: Map.of(hubs, row => (row.name, row.hub)),
    reports: Map.of(reports, row => (row.id(), row)),
    sightings: Map.of(sightings, row => (row.device, row.sighting)),
    losses: Map.of(losses, row => (row.device, row.loss)),
  }.to_topology()
}

data Rows {
  hubs: Map<Text, HubRow> = Map(),
  reports: Map<Text, ReportRow> = Map(),
  sightings: Map<Text, Sighting> = Map(),
  losses: Map<Text, Loss> = Map(),
}

data HubRow is Row {
  ports: Port?,
  is_root: Bool,
  generation: Generation,
  first_sequence: Sequence?,
}

data ReportRow is Row { hub: Name, port: Port, sequence: Sequence, device: Name? }
data NamedHub is Row { name: Text, hub: HubRow }
data NamedSighting is Row { device: Text, sighting: Sighting }
data NamedLoss is Row { device: Text, loss: Loss }

// A group's row has a single column for its id.
fn ReportRow.id(self) -> Text { "{@hub}/{@port}" }

fn Rows.tables(edit self, edit tables: db_group.Tables) {
  tables.rows_by_text("hub (host_id, name)", edit @hubs)
  tables.rows_by_text("port_report (host_id, id)", edit @reports)
  tables.rows_by_text("sighting (host_id, device)", edit @sightings)
  tables.rows_by_text("loss (host_id, device)", edit @losses)
}

fn Rows.has_every_hub(self) -> Bool {
  @reports.all((_, report) => @hubs.has(report.hub))
    and @sightings.all((_, sighting) => @hubs.has(sighting.hub))
}

fn Rows.to_topology(self) -> Topology {
  var hubs = Map<Name, Hub>(), sightings = Map<Name, Sighting>(), losses = Map<Name, Loss>()
  for name, HubRow { ports, is_root, generation, first_sequence } in @hubs {
    hubs[name] = Hub { ports, is_root, generation, first_sequence }
  }

  for _, row in @reports {
    edit hub = hubs.get(row.hub) else panic("a report is saved with its hub")
    hub.reports[row.port] = Report { sequence: row.sequence, device: row.device }
  }

  for device, sighting in @sightings { sightings[device] = sighting }
  for device, loss in @losses { losses[device] = loss }
  topology.restore(hubs, sightings, losses)
}

fn rows_of(known: Topology) -> Rows {
  var rows = Rows {}
  for name, Hub { ports, is_root, generation, first_sequence, reports } in known.hubs {
    rows.hubs[name] = HubRow { ports, is_root, generation, first_sequence }
    for port, report in reports {
      row = ReportRow { hub: name, port, sequence: report.sequence, device: report.device }
      rows.reports[row.id()] = row
    }
  }

  for device, sighting in known.sightings { rows.sightings[device] = sighting }
  for device, loss in known.losses { rows.losses[device] = loss }
  rows
}
