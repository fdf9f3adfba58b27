// Applies a whole upload to a host's topology.
import json { Json }
import ./messages { Declaration, Name, Notification, Outcome, Port, Reset }
import ./topology { Topology }

const max_messages = 1_000

pub data Upload is Json {
  hubs: List<Declaration> = [],
  resets: List<Reset> = [],
  notifications: List<Notification> = [],
} where hubs.size + resets.size + notifications.size <= max_messages, "has over 1,000 messages"

// What became of each message, in the order that they were sent.
pub data Receipt is Json { resets: List<Outcome>, notifications: List<Outcome> }

// A message that's refused doesn't stop the others, or its agent would be stuck sending them again.
pub fn apply(edit known: Topology, sent: Upload) -> Receipt {
  claim result.resets.size == sent.resets.size
  claim result.notifications.size == sent.notifications.size
  claim known.follows(old known)

  // A notification is called stale if its hub had reset, or does in this upload's `resets`.
  claim every at, news in sent.notifications {
    is_old = news.parent_generation < (old known).generation_of(news.hub)
      or any reset in sent.resets {
        reset.hub == news.hub and reset.generation > news.parent_generation
      }

    if is_old { result.notifications[at] is :stale }
  }

  claim every at, news in sent.notifications {
    if result.notifications[at] is :stale { news.parent_generation < known.generation_of(news.hub) }
  }

  claim has_only_current_reports(old known, sent.notifications, known)

  // Nothing is left out, and nothing is taken twice.
  claim has_taken(known, sent) and known.has_heard_all_of(old known)
  claim if has_taken(old known, sent) {
    known.is_same_as(old known)
      and not result.resets.has(:applied)
      and not result.notifications.has(:applied)
  }

  claim keeps_last_declarations(old known, sent.hubs, known)
  claim if (old known).is_calm() and sent.is_calm() { known.is_calm() }
  claim every news: Notification {
    if (old known).is_ready_for(news) and not sent.outdates(news) { known.is_ready_for(news) }
  }

  declare_all(edit known, sent.hubs)
  resets = reset_all(edit known, sent.resets)
  notifications = notify_all(edit known, sent.notifications)
  Receipt { resets, notifications }
}

fn declare_all(edit known: Topology, declarations: [Declaration]) {
  claim known.has_same_news_as(old known) and known.has_heard_all_of(old known)
  claim keeps_last_declarations(old known, declarations, known)
  claim every news: Notification {
    if (old known).is_ready_for(news)
        and (every other in declarations { not other.outdates(news) }) {
      known.is_ready_for(news)
    }
  }

  for at, declaration in declarations {
    invariant known.has_same_news_as(old known) and known.has_heard_all_of(old known)
    invariant keeps_last_declarations(old known, declarations[..at], known)
    invariant every news: Notification {
      if (old known).is_ready_for(news)
          and (every other in declarations { not other.outdates(news) }) {
        known.is_ready_for(news)
      }
    }

    known.declare(declaration)
  }
}

fn reset_all(edit known: Topology, resets: [Reset]) -> List<Outcome> {
  claim result.size == resets.size
  claim known.follows(old known)
  claim has_taken_resets(known, resets)
  claim has_only_current_reports(old known, [], known)
  claim every news: Notification {
    if (old known).is_ready_for(news) and (every other in resets { not other.outdates(news) }) {
      known.is_ready_for(news)
    }
  }

  claim known.is_declared_as(old known) and known.has_heard_all_of(old known)
  claim if has_taken_resets(old known, resets) {
    identical(known, old known) and not result.has(:applied)
  }

  var outcomes = List<Outcome>()
  for at, reset in resets {
    invariant outcomes.size == at
    invariant known.follows(old known)
    invariant has_taken_resets(known, resets[..at])
    invariant has_only_current_reports(old known, [], known)
    invariant every news: Notification {
      if (old known).is_ready_for(news) and (every other in resets { not other.outdates(news) }) {
        known.is_ready_for(news)
      }
    }

    invariant known.is_declared_as(old known) and known.has_heard_all_of(old known)
    invariant if has_taken_resets(old known, resets) {
      identical(known, old known) and not outcomes.has(:applied)
    }

    outcomes.push(known.reset(reset))
  }

  outcomes
}

fn notify_all(edit known: Topology, notifications: [Notification]) -> List<Outcome> {
  claim result.size == notifications.size
  claim known.follows(old known)
  claim every i in 0..result.size { is_fair(old known, notifications[i], result[i], known) }
  claim has_only_current_reports(old known, notifications, known)
  claim every earlier: Notification {
    if (old known).is_ready_for(earlier)
        and (every other in notifications { not other.outdates(earlier) }) {
      known.is_ready_for(earlier)
    }
  }

  claim if (old known).is_calm()
      and (every other in notifications { other.parent_generation == 0 }) {
    known.is_calm()
  }

  claim known.is_declared_as(old known) and known.has_heard_all_of(old known)
  claim has_taken_news(known, notifications)
  claim if has_taken_news(old known, notifications) {
    known.is_same_as(old known) and not result.has(:applied)
  }

  var outcomes = List<Outcome>()
  for at, news in notifications {
    invariant outcomes.size == at
    invariant known.follows(old known)
    invariant every i in 0..at { is_fair(old known, notifications[i], outcomes[i], known) }
    invariant has_only_current_reports(old known, notifications, known)
    invariant every earlier: Notification {
      if (old known).is_ready_for(earlier)
          and (every other in notifications { not other.outdates(earlier) }) {
        known.is_ready_for(earlier)
      }
    }

    invariant if (old known).is_calm()
        and (every other in notifications { other.parent_generation == 0 }) {
      known.is_calm()
    }

    invariant known.is_declared_as(old known) and known.has_heard_all_of(old known)
    invariant has_taken_news(known, notifications[..at])
    invariant if has_taken_news(old known, notifications) {
      known.is_same_as(old known) and not outcomes.has(:applied)
    }

    outcomes.push(known.notify(news))
  }

  outcomes
}

// ## What an upload does, for the proofs

// Each port's report was sent in the generation that its hub is now in. So nothing stale is left,
// wherever it came in the upload.
spec fn has_only_current_reports(before: Topology, sent: [Notification], now: Topology) -> Bool {
  every hub: Name {
    every port: Port {
      if now.report_on(hub, port) is some(report) {
        generation = now.generation_of(hub)
        (before.report_on(hub, port) == some(report) and before.generation_of(hub) == generation)
          or sent.has(Notification {
            hub,
            port,
            device: report.device,
            sequence: report.sequence,
            parent_generation: generation,
          })
      }
    }
  }
}

spec fn is_fair(before: Topology, news: Notification, outcome: Outcome, now: Topology) -> Bool {
  if outcome is :stale {
    news.parent_generation < now.generation_of(news.hub)
  } else {
    news.parent_generation >= before.generation_of(news.hub)
  }
}

pub spec fn Upload.outdates(self, news: Notification) -> Bool {
  (any declaration in @hubs { declaration.outdates(news) })
    or (any reset in @resets { reset.outdates(news) })
    or any other in @notifications { other.outdates(news) }
}

// It has no news of a reset.
pub spec fn Upload.is_calm(self) -> Bool {
  (every reset in @resets { reset.generation == 0 })
    and every news in @notifications { news.parent_generation == 0 }
}

pub spec fn has_taken(known: Topology, sent: Upload) -> Bool {
  keeps_last_declarations(known, sent.hubs, known)
    and has_taken_resets(known, sent.resets)
    and has_taken_news(known, sent.notifications)
}

pub spec fn keeps_last_declarations(before: Topology, sent: [Declaration], now: Topology) -> Bool {
  every hub: Name {
    last = last_declaration(sent, hub)
    now.hubs.get(hub)?.ports
        == (if last is some(it) { some(it.ports) } else { before.hubs.get(hub)?.ports })
      and now.is_root(hub) == (last?.is_root else before.is_root(hub))
  }
}

pub spec fn last_declaration(sent: [Declaration], hub: Name) -> Declaration? {
  last = try sent.last()
  if last.hub == hub { last } else { last_declaration(sent[..sent.size - 1], hub) }
}

spec fn has_taken_resets(known: Topology, sent: [Reset]) -> Bool {
  every reset in sent { known.generation_of(reset.hub) >= reset.generation }
}

spec fn has_taken_news(known: Topology, sent: [Notification]) -> Bool {
  every news in sent { known.has_heard(news) or known.rules_out(news) }
}
