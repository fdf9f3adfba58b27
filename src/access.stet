// Who is calling, and which rows they may reach. A statement takes each table from one of these
// functions.

import error
import sql
import server/api_keys_sql
import server/auth
import server/http { MaybeStaff, SignedIn, Staff }
import server/members
import server/members_sql
import server/tables
import server/verbs

// ## Callers

// Anyone with an account. Every technician sees every host.
pub type Technician = SignedIn<Text>

// A technician who also manages the accounts, the hosts and their keys.
pub check Admin { pub readonly technician: Technician, pub readonly staff: Staff<Text> }

pub const admin_role = 1

pub Admin is verbs.Caller<Text> {
  checks = ["admin"]
  role = admin_role
  fn admit(take by: MaybeStaff<Text>, _given: (), edit _tx: verbs.NoDatabase) -> Admin {
    MaybeStaff { caller, staff } = take by
    Admin { technician: caller, staff: (take staff) else fail error.forbidden() }
  }
}

pub const accounts: members_sql.Accounts = members_sql.Accounts { options: members.Options {} }

// A bearer token is a technician's session or an agent's key.
pub fn sign_in(request: http.SignInRequest) -> auth.SignIn<Text> {
  by_session = members_sql.identify_caller(request, accounts)
  if by_session is not :unknown | :bad | :expired { return by_session }
  by_key = api_keys_sql.by_api_key(request.bearer(), members_sql.account_of)
  if by_key is :unknown { by_session } else { by_key }
}

// ## Tables

pub type Hosts {}
Hosts is tables.Shared { name = "host" }

pub fn all_hosts(_: Technician) -> sql.Rows<Hosts> { Hosts.rows().read_only() }
pub fn managed_hosts(_: Admin) -> sql.Writable<Hosts, sql.Everyone> { Hosts.rows() }
