// Keeps track of the devices that leave a host's tree, and decides which of them get alerts.
//
// Each gets an absence (absences.stet), which can lead to an alert in three ways:
// - A storm took the device (storms.stet).
// - It left earlier, in what turns out to have been a power cut (cuts.stet).
// - It was only in the tree because its hub was replugged (doubts.stet).
import server/db { Tx }
import ./absences
import ./access { HostAccess }
import ./alert_states
import ./changes { Change }
import ./cuts
import ./doubts
import ./storms
import ./topology { Topology }
import ./tree

// Call this in the transaction that made the changes, with the topology that they led to.
pub fn follow(edit tx: Tx, host: HostAccess, made: [Change], known: Topology) {
  (settle_time, current) = (storms.given_settle_time(), tree.of(known))
  attached: List<Text> =
    made.filter(change => change.kind is :attached).map(change => change.device)
  hubs = attached.filter(device => known.hubs.has(device))
  has_reset = made.any(change => change.kind is :reset)

  // This is first, or a reset or a hub's return would count what was unplugged on purpose long ago.
  if has_reset or not hubs.is_empty() { cuts.forget_unplugged(edit tx, host, settle_time) }

  // Returns come before departures, or a hub that's only leaving now could be taken for one that
  // left in the same cut as a returning hub.
  if not attached.is_empty() {
    ended = absences.end_by_return(edit tx, host, attached)
    alerted = alert_states.mark_returned(edit tx, host, attached)
    doubts.record_returns(edit tx, host, alerted, ended, current)
    cuts.record_returns(edit tx, host, hubs, ended, settle_time)
  }

  absences.begin(edit tx, host, made, known, settle_time)

  // This needs the absences that have just begun. It runs even if the tree hasn't changed, since a
  // device that's reported again where it already shows is no longer in doubt.
  doubts.resolve(edit tx, host, known, current, settle_time)

  // This is last, since what a storm counts depends on all of the above.
  if has_reset {
    storms.record_reset(edit tx, host, settle_time)
  } else if not made.is_empty() {
    storms.mark_due(edit tx, host, settle_time)
  }
}

// Ends the host's storm, if it has one, and raises no more alerts.
pub fn call_off(edit tx: Tx, host: HostAccess) {
  storms.call_off(edit tx, host)
  doubts.call_off(edit tx, host)
}
