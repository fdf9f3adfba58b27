// Who is calling, and which rows they may reach. A statement takes each table from one of these
// functions.

import sql
import server/auth
import server/http { SignedIn, Staff }
import server/members
import server/members_sql
import server/tables

// ## Callers

// Anyone with an account. Every technician sees every host.
pub type Technician = SignedIn<Text>

// A technician who also manages the accounts, the hosts and their keys.
pub type Admin = Staff<Text>

pub const admin_role = 1

pub const accounts: members_sql.Accounts = members_sql.Accounts { options: members.Options {} }

pub fn sign_in(request: http.SignInRequest) -> auth.SignIn<Text> {
  members_sql.identify_caller(request, accounts)
}

// ## Tables

pub type Hosts {}
Hosts is tables.Shared { name = "host" }

pub fn all_hosts(_: Technician) -> sql.Rows<Hosts> { Hosts.rows().read_only() }
pub fn managed_hosts(_: Admin) -> sql.Writable<Hosts, sql.Everyone> { Hosts.rows() }
