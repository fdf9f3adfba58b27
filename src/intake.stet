// Applies a whole upload to a host's topology.
import json { Json }
import ./messages { Declaration, Name, Notification, Outcome, Port, Reset }
import ./topology { Topology }

const max_messages = 1_000

pub data Upload is Json {
  hubs: List<Declaration> = [],
  resets: List<Reset> = [],
  notifications: List<Notification> = [],
} where hubs.size + resets.size + notifications.size <= max_messages, "has over 1,000 messages"

// What became of each message, in the order that they were sent.
pub data Receipt is Json { resets: List<Outcome>, notifications: List<Outcome> }

// A message that's refused doesn't stop the others, or its agent would be stuck sending them again.
pub fn apply(edit known: Topology, sent: Upload) -> Receipt {
  claim result.resets.size == sent.resets.size
  claim result.notifications.size == sent.notifications.size
  claim every hub: Name { known.generation_of(hub) >= (old known).generation_of(hub) }
  claim every reset in sent.resets { known.generation_of(reset.hub) >= reset.generation }

  // A notification is called stale if its hub had reset, or does in this upload's `resets`.
  claim every at, news in sent.notifications {
    is_old = news.parent_generation < (old known).generation_of(news.hub)
      or any reset in sent.resets {
        reset.hub == news.hub and reset.generation > news.parent_generation
      }

    if is_old { result.notifications[at] is :stale }
  }

  claim every at, news in sent.notifications {
    if result.notifications[at] is :stale { news.parent_generation < known.generation_of(news.hub) }
  }

  claim has_only_current_reports(old known, sent.notifications, known)

  declare_all(edit known, sent.hubs)
  resets = reset_all(edit known, sent.resets)
  notifications = notify_all(edit known, sent.notifications)
  Receipt { resets, notifications }
}

fn declare_all(edit known: Topology, declarations: [Declaration]) {
  claim has_same_news(old known, known)

  for declaration in declarations {
    invariant has_same_news(old known, known)

    known.declare(declaration)
  }
}

fn reset_all(edit known: Topology, resets: [Reset]) -> List<Outcome> {
  claim result.size == resets.size
  claim every hub: Name { known.generation_of(hub) >= (old known).generation_of(hub) }
  claim every reset in resets { known.generation_of(reset.hub) >= reset.generation }
  claim has_only_current_reports(old known, [], known)

  var outcomes = List<Outcome>()
  for at, reset in resets {
    invariant outcomes.size == at
    invariant every hub: Name { known.generation_of(hub) >= (old known).generation_of(hub) }
    invariant every done in resets[..at] { known.generation_of(done.hub) >= done.generation }
    invariant has_only_current_reports(old known, [], known)

    outcomes.push(known.reset(reset))
  }

  outcomes
}

fn notify_all(edit known: Topology, notifications: [Notification]) -> List<Outcome> {
  claim result.size == notifications.size
  claim every hub: Name { known.generation_of(hub) >= (old known).generation_of(hub) }
  claim every i in 0..result.size { is_fair(old known, notifications[i], result[i], known) }
  claim has_only_current_reports(old known, notifications, known)

  var outcomes = List<Outcome>()
  for at, news in notifications {
    invariant outcomes.size == at
    invariant every hub: Name { known.generation_of(hub) >= (old known).generation_of(hub) }
    invariant every i in 0..at { is_fair(old known, notifications[i], outcomes[i], known) }
    invariant has_only_current_reports(old known, notifications, known)

    outcomes.push(known.notify(news))
  }

  outcomes
}

// ## What an upload does, for the proofs

// Each port's report was sent in the generation that its hub is now in. So nothing stale is left,
// wherever it came in the upload.
spec fn has_only_current_reports(before: Topology, sent: [Notification], now: Topology) -> Bool {
  every hub: Name {
    every port: Port {
      if now.report_on(hub, port) is some(report) {
        generation = now.generation_of(hub)
        (before.report_on(hub, port) == some(report) and before.generation_of(hub) == generation)
          or sent.has(Notification {
            hub,
            port,
            device: report.device,
            sequence: report.sequence,
            parent_generation: generation,
          })
      }
    }
  }
}

spec fn is_fair(before: Topology, news: Notification, outcome: Outcome, now: Topology) -> Bool {
  if outcome is :stale {
    news.parent_generation < now.generation_of(news.hub)
  } else {
    news.parent_generation >= before.generation_of(news.hub)
  }
}

spec fn has_same_news(one: Topology, other: Topology) -> Bool {
  (every device: Name { one.sightings.get(device) == other.sightings.get(device) })
    and (every device: Name { one.losses.get(device) == other.losses.get(device) })
    and (every hub: Name {
      every port: Port { one.report_on(hub, port) == other.report_on(hub, port) }
    })
    and every hub: Name {
      one.generation_of(hub) == other.generation_of(hub)
        and one.hubs.get(hub)?.first_sequence == other.hubs.get(hub)?.first_sequence
    }
}
