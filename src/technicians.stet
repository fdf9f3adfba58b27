// Technicians' accounts and sessions. Nobody joins by themselves: an admin adds them.
import error
import json { Json }
import server/account
import server/db { Tx }
import server/http { Anyone, NoLimit, Request, Response }
import server/members
import server/members_sql
import server/verbs { Verbs }
import ./access { accounts, Admin, Technician }

pub fn add_routes(edit router: http.Router<Text>) {
  router.write("POST /logout", log_out)
  router.read("GET /technicians", list_technicians)
  router.change("DELETE /technicians/:id", remove_technician)

  // These hash a password, so they get a longer time limit.
  router.with(members.slow, group => {
    group.write("POST /login", log_in)
    group.write("POST /password", change_password)
    group.change_after("POST /technicians", hash_password, add_technician)
    group.change_after("POST /technicians/:id/remove", confirm_removal, remove_other_account)
  })
}

// server/members slows down a guesser itself.
fn log_in(_: Anyone<NoLimit>, request: Request) -> Response {
  members.log_in_by_name(request, accounts)
}

fn log_out(technician: Technician, request: Request) -> Response {
  members.log_out(request, technician, accounts)
}

data PasswordChange is Json { password: account.Password, new_password: account.Password }

// Ends all of the caller's sessions. The reply has the token of a new one.
fn change_password(technician: Technician, request: Request, change: PasswordChange) -> Response {
  members.new_password(
    request,
    technician,
    change.password,
    change.new_password,
    accounts,
    (_, member) => member.to_response(),
  )
}

data Technicians is Json { items: List<members.Member> }

fn list_technicians(_: Admin) -> Technicians { Technicians { items: members_sql.list().items } }

data NewTechnician is Json { name: Text, password: Text }
data Applicant { name: Text, password_hash: members.PasswordHash }

// Hashing is slow, so it's done before the transaction begins.
fn hash_password(_: Admin, take _key: http.CallKey, new: NewTechnician) -> Applicant {
  Applicant { name: new.name, password_hash: members.hash_password(new.password, accounts) }
}

fn add_technician(_: Admin, edit tx: Tx, new: Applicant) -> Response {
  members.add_account(edit tx, new.name, new.password_hash, accounts).to_member().to_response(201)
}

fn remove_technician(admin: Admin, edit tx: Tx, id: Str) {
  members.remove_account(edit tx, id, members.as_staff(admin.staff), accounts)
}

data Removal is Json { password: account.Password }

// This route can remove an admin, so a stolen session mustn't be enough.
fn confirm_removal(
  admin: Admin,
  take _key: http.CallKey,
  request: Request,
  id: Str,
  sent: Removal,
) -> Text {
  members.confirm_caller(request, admin.technician, sent.password, accounts)
  id
}

// The caller is always left. A change fails if its caller's session has ended, so of two admins who
// remove each other at once, only one succeeds.
fn remove_other_account(admin: Admin, edit tx: Tx, id: Text) {
  if id == admin.technician.id { fail error.forbidden() }
  members.remove_account(edit tx, id, members.allowed_by_app(), accounts)
}
