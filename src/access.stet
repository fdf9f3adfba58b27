// Who is calling, and which rows they may reach. A statement takes each table from one of these
// functions.

import error
import sql
import server/api_keys_sql
import server/auth
import server/db { Tx }
import server/http { MaybeStaff, SignedIn, Staff }
import server/jobs_sql
import server/members
import server/members_sql
import server/owned
import server/tables
import server/verbs

// ## Callers

// Anyone with an account. Every technician sees every host.
pub type Technician = SignedIn<Text>

// A technician who also manages the accounts, the hosts and their keys.
pub check Admin { pub readonly technician: Technician, pub readonly staff: Staff<Text> }

pub const admin_role = 1

pub Admin is verbs.Caller<Text> {
  checks = ["admin"]
  role = admin_role
  fn admit(take by: MaybeStaff<Text>, _given: (), edit _tx: verbs.NoDatabase) -> Admin {
    MaybeStaff { caller, staff } = take by
    Admin { technician: caller, staff: (take staff) else fail error.forbidden() }
  }
}

// A host's agent. Only the routes under `for_agents` accept its key, and they accept nothing else.
// `caller` has a Technician's type, so it has to stay private.
pub check Agent { caller: SignedIn<Text> }

pub Agent is verbs.Caller<Text> {
  checks = []
  never_refuses = true
  fn admit(take by: SignedIn<Text>, _given: (), edit _tx: verbs.NoDatabase) -> Agent {
    Agent { caller: by }
  }
}

pub const for_agents: http.Options = http.Options { caller_kinds: ["device"] }

pub const accounts: members_sql.Accounts = members_sql.Accounts { options: members.Options {} }

// A bearer token is a technician's session or an agent's key.
pub fn sign_in(request: http.SignInRequest) -> auth.SignIn<Text> {
  by_session = members_sql.identify_caller(request, accounts)
  if by_session is not :unknown | :bad | :expired { return by_session }
  by_key = api_keys_sql.by_api_key(request.bearer(), members_sql.account_of)
  if by_key is :unknown { by_session } else { by_key }
}

// ## One host's rows

pub type LabHost {}
pub LabHost is auth.TenantKind { name = "host" }

// Gives access to the rows of one host, and no other's.
pub type HostAccess = owned.TenantOf<LabHost>

// The key alone says which host this is. Revoking it then has to wait for `tx` to end.
pub fn host_of_agent(edit tx: Tx, agent: Agent) -> HostAccess {
  owned.any_tenant<LabHost>(api_keys_sql.lock_device(edit tx, agent.caller))
}

// Fails with 404 if there's no such host.
pub fn host_for_technician(edit tx: Tx, technician: Technician, id: Int) -> HostAccess {
  _ = error.found(tx.one<Int>("select id from {all_hosts(technician)} where id = {id}"))
  owned.any_tenant<LabHost>("{id}")
}

// ## Tables

pub type Hosts {}
Hosts is tables.Shared { name = "host" }

pub fn all_hosts(_: Technician) -> sql.Rows<Hosts> { Hosts.rows().read_only() }
pub fn managed_hosts(_: Admin) -> sql.Writable<Hosts, sql.Everyone> { Hosts.rows() }

pub type Hubs {}

Hubs is tables.OfTenant {
  Tenant = LabHost
  name = "hub"
  tenant_column = "host_id"
}

pub type Reports {}

Reports is tables.OfTenant {
  Tenant = LabHost
  name = "port_report"
  tenant_column = "host_id"
}

pub type Sightings {}

Sightings is tables.OfTenant {
  Tenant = LabHost
  name = "sighting"
  tenant_column = "host_id"
}

pub type Losses {}

Losses is tables.OfTenant {
  Tenant = LabHost
  name = "loss"
  tenant_column = "host_id"
}

pub type Cutoffs {}

Cutoffs is tables.OfTenant {
  Tenant = LabHost
  name = "cutoff"
  tenant_column = "host_id"
}

pub type Changes {}

Changes is tables.OfTenant {
  Tenant = LabHost
  name = "tree_change"
  tenant_column = "host_id"
}

pub type Storms {}

Storms is tables.OfTenant {
  Tenant = LabHost
  name = "storm"
  tenant_column = "host_id"
}

pub type Absences {}

Absences is tables.OfTenant {
  Tenant = LabHost
  name = "absence"
  tenant_column = "host_id"
}

pub type Doubts {}

Doubts is tables.OfTenant {
  Tenant = LabHost
  name = "doubt"
  tenant_column = "host_id"
}

pub type NextAlerts {}

NextAlerts is tables.OfTenant {
  Tenant = LabHost
  name = "next_alert"
  tenant_column = "host_id"
}

pub type Alerts {}

Alerts is tables.OfTenant {
  Tenant = LabHost
  name = "alert"
  tenant_column = "host_id"
}

pub fn hubs(host: HostAccess) -> sql.Writable<Hubs> { Hubs.writable(host) }
pub fn reports(host: HostAccess) -> sql.Writable<Reports> { Reports.writable(host) }
pub fn sightings(host: HostAccess) -> sql.Writable<Sightings> { Sightings.writable(host) }
pub fn losses(host: HostAccess) -> sql.Writable<Losses> { Losses.writable(host) }
pub fn cutoffs(host: HostAccess) -> sql.Writable<Cutoffs> { Cutoffs.writable(host) }
pub fn changes(host: HostAccess) -> sql.Writable<Changes> { Changes.writable(host) }
pub fn storms(host: HostAccess) -> sql.Writable<Storms> { Storms.writable(host) }
pub fn absences(host: HostAccess) -> sql.Writable<Absences> { Absences.writable(host) }
pub fn doubts(host: HostAccess) -> sql.Writable<Doubts> { Doubts.writable(host) }
pub fn next_alerts(host: HostAccess) -> sql.Writable<NextAlerts> { NextAlerts.writable(host) }
pub fn alerts(host: HostAccess) -> sql.Writable<Alerts> { Alerts.writable(host) }

pub fn all_alerts(_: Technician) -> sql.Writable<Alerts, sql.Everyone> { Alerts.whole().shared() }

pub fn storm_times() -> jobs_sql.Times<Storms, LabHost> {
  jobs_sql.times(Storms.whole(), "settles_at", key: "host_id")
}

pub fn next_alert_times() -> jobs_sql.Times<NextAlerts, LabHost> {
  jobs_sql.times(NextAlerts.whole(), "at", key: "host_id")
}
