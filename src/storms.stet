// A host's storm begins with a reset, and settles once none of its hubs has reset for a settle
// time. The devices that it took and that are still missing then get alerts.
import settings
import sql
import server/db { Tx }
import server/row
import ./absences
import ./access { Absences, HostAccess }
import ./planner

pub data Timing { settle_time: Duration }

pub fn given_settle_time() -> Duration { settings.Given<Timing>.get().settle_time }

// While a storm goes on, a device waits this many settle times for its alert.
const settle_times_to_wait = 5

// Begins a storm, or prolongs the one that's going on.
pub fn record_reset(edit tx: Tx, host: HostAccess, settle_time: Duration) {
  tx.execute("""
    insert into {access.storms(host)} (began_at, settles_at) values (now(), now() + {settle_time})
    on conflict (host_id) do update set settles_at = excluded.settles_at
    """)
  mark_due(edit tx, host, settle_time)

  // A storm only goes on if a reset arrives in each settle time, so no wait needs a timer.
  wait = settle_time * settle_times_to_wait
  count = absences.end_with_alerts(edit tx, host, "due_since <= now() - {wait}")
  if count > 0 {
    tx.log_after_commit("a storm on host {host.id} is going on, and devices are missing: {count}")
  }
}

// Starts the wait of each device that would get an alert if the host's storm settled now. That
// stays true until the device returns, since a hub that leaves again is then one that it took.
pub fn mark_due(edit tx: Tx, host: HostAccess, settle_time: Duration) {
  began_at = tx.one<Moment>("select began_at from {access.storms(host)}") else return

  // The news that a device has gone can overtake the news of the reset that caused it.
  since = began_at - settle_time
  names = absences.all_that_left_with(
    edit tx,
    among: access.absences(host).where(absences.is_not_due()).read_only(),
    picked: "greatest(left_at, hub_back_at, cut_ended_at) >= {since}",
  )
  if names.is_empty() { return }

  is_named: sql.Where<Absences> = "device in (select unnest({names}::text[]))"
  tx.execute("""
    update {access.absences(host)}
    set due_since = case when left_at >= {since} then greatest(left_at, {began_at}) else now() end
    where not is_closed and {planner.hashed(is_named)}
    """)
}

pub fn call_off(edit tx: Tx, host: HostAccess) { tx.execute("delete from {access.storms(host)}") }

pub fn run() { access.storm_times().when_due_as_owner(settle) }

fn settle(host: HostAccess, edit tx: Tx, _host_id: Str) {
  settle_time = given_settle_time()
  mark_due(edit tx, host, settle_time)
  count = absences.end_with_alerts(edit tx, host, "due_since is not null")
  if count > 0 {
    tx.log_after_commit("a storm on host {host.id} has settled, and devices are missing: {count}")
  }

  began_at =
    row.required(tx.execute_one<Moment>("delete from {access.storms(host)} returning began_at"))

  // These were unplugged on purpose, so no later storm would count them either. A hub may yet
  // turn out to have gone in a cut.
  absences.delete_unless_hub(edit tx, host, """
    left_at < {began_at - settle_time} and not left_with_hub and {absences.has_no_alert_time()}
    """)
}
