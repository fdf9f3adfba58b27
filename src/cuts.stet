// Tells a power cut from a hub that was unplugged on purpose.
//
// Both look the same at first, since a hub that loses power only reports its reset when it's back.
// So a hub has returned from a cut if a storm is going on, or begins within a settle time. That
// storm counts what left along with it, and the hubs that left at about the same time, however long
// ago that was. If no such storm comes, what it returned without was unplugged on purpose.
import sql
import server/db { Tx }
import ./absences { Ended }
import ./access { Absences, HostAccess }
import ./planner

// Marks the absences that a storm should count, if these hubs have returned from a cut. Their own
// absences are among those that `ended`.
pub fn record_returns(
  edit tx: Tx,
  host: HostAccess,
  hubs: [Text],
  ended: [Ended],
  settle_time: Duration,
) {
  if hubs.is_empty() { return }

  was_on_one: sql.Where<Absences> = "hub in (select unnest({hubs}::text[]))"
  tx.execute("""
    update {access.absences(host)} set hub_back_at = now()
    where left_with_hub and hub_back_at is null and {planner.hashed(was_on_one)}
    """)

  names = Set.of(hubs)
  left_at = Set.of(ended.filter(it => names.has(it.device)).map(it => it.left_at)).keys()
  tx.execute("""
    update {access.absences(host)} set cut_ended_at = now()
    where is_hub and exists (
      select from unnest({left_at}::timestamptz[]) cut (at)
      where absence.left_at between at - {settle_time} and at + {settle_time})
    """)
}

// Ends the absences of what a hub returned without, at any depth, if no storm came in time. There
// may be any number of those, so only the hubs among them are loaded.
pub fn forget_unplugged(edit tx: Tx, host: HostAccess, settle_time: Duration) {
  is_undecided: sql.Where<Absences> = "left_with_hub and {absences.is_not_due()}"
  is_late: sql.Where<Absences> = "hub_back_at < now() - {settle_time}"
  undecided = access.absences(host).where(is_undecided).read_only()
  if tx.one<Text>("select device from {undecided.where(is_late)} limit 1") is none { return }

  hubs = absences.all_that_left_with(edit tx, among: undecided.where("is_hub"), picked: is_late)
  absences.end_while_away(edit tx, host, """
    {is_undecided} and {absences.has_no_alert_time()}
      and ({is_late} or hub in (select unnest({hubs}::text[])))
    """)
}
