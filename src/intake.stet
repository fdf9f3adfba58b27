// Applies a whole upload to a host's topology.
import json { Json }
import ./messages { Declaration, Name, Notification, Outcome, Port, Reset }
import ./topology { Topology }

const max_messages = 1_000

pub data Upload is Json {
  hubs: List<Declaration> = [],
  resets: List<Reset> = [],
  notifications: List<Notification> = [],
} where hubs.size + resets.size + notifications.size <= max_messages, "has over 1,000 messages"

// What became of each message, in the order that they were sent.
pub data Receipt is Json { resets: List<Outcome>, notifications: List<Outcome> }

// Counts the new generations that its messages name. It can't cause more resets than that.
pub fn Upload.count_resets(self, known: Topology) -> Size {
  named = @resets.map(reset => (reset.hub, reset.generation))
    + @notifications.map(news => (news.hub, news.parent_generation))
  Set.of(named).count(((hub, generation)) => generation > known.generation_of(hub))
}

// A message that's refused doesn't stop the others, or its agent would be stuck sending them again.
pub fn apply(edit known: Topology, sent: Upload) -> Receipt {
  claim result.resets.size == sent.resets.size
  claim result.notifications.size == sent.notifications.size
  claim only_goes_forward(old known, sent, known)

  // A notification is called stale if its hub had reset, or does in this upload's `resets`.
  claim every at, news in sent.notifications {
    is_old = news.parent_generation < (old known).generation_of(news.hub)
      or any reset in sent.resets {
        reset.hub == news.hub and reset.generation > news.parent_generation
      }

    if is_old { result.notifications[at] is :stale }
  }

  claim every at, news in sent.notifications {
    if result.notifications[at] is :stale { news.parent_generation < known.generation_of(news.hub) }
  }

  // Nothing is left out, and nothing is taken twice.
  claim has_taken(known, sent) and keeps_last_declarations(old known, sent.hubs, known)
  claim if has_taken(old known, sent) {
    known.is_same_as(old known)
      and not result.resets.has(:applied)
      and not result.notifications.has(:applied)
  }

  declare_all(edit known, sent)
  resets = reset_all(edit known, sent)
  notifications = notify_all(edit known, sent)
  Receipt { resets, notifications }
}

fn declare_all(edit known: Topology, sent: Upload) {
  claim only_goes_forward(old known, sent, known) and known.has_same_news_as(old known)
  claim keeps_last_declarations(old known, sent.hubs, known)

  for at, declaration in sent.hubs {
    invariant only_goes_forward(old known, sent, known) and known.has_same_news_as(old known)
    invariant keeps_last_declarations(old known, sent.hubs[..at], known)

    known.declare(declaration)
  }
}

fn reset_all(edit known: Topology, sent: Upload) -> List<Outcome> {
  claim only_goes_forward(old known, sent, known) and known.is_declared_as(old known)
  claim result.size == sent.resets.size and has_taken_resets(known, sent.resets)
  claim if has_taken_resets(old known, sent.resets) {
    identical(known, old known) and not result.has(:applied)
  }

  var outcomes = List<Outcome>()
  for at, reset in sent.resets {
    invariant only_goes_forward(old known, sent, known) and known.is_declared_as(old known)
    invariant outcomes.size == at and has_taken_resets(known, sent.resets[..at])
    invariant if has_taken_resets(old known, sent.resets) {
      identical(known, old known) and not outcomes.has(:applied)
    }

    outcomes.push(known.reset(reset))
  }

  outcomes
}

fn notify_all(edit known: Topology, sent: Upload) -> List<Outcome> {
  claim only_goes_forward(old known, sent, known) and known.is_declared_as(old known)
  claim result.size == sent.notifications.size and has_taken_news(known, sent.notifications)
  claim every i in 0..result.size { is_fair(old known, sent.notifications[i], result[i], known) }
  claim if has_taken_news(old known, sent.notifications) {
    known.is_same_as(old known) and not result.has(:applied)
  }

  var outcomes = List<Outcome>()
  for at, news in sent.notifications {
    invariant only_goes_forward(old known, sent, known) and known.is_declared_as(old known)
    invariant outcomes.size == at and has_taken_news(known, sent.notifications[..at])
    invariant every i in 0..at {
      is_fair(old known, sent.notifications[i], outcomes[i], known)
    }

    invariant if has_taken_news(old known, sent.notifications) {
      known.is_same_as(old known) and not outcomes.has(:applied)
    }

    outcomes.push(known.notify(news))
  }

  outcomes
}

// ## What an upload does, for the proofs

// What's known isn't undone, and moves on no further than the upload's messages say.
spec fn only_goes_forward(before: Topology, sent: Upload, now: Topology) -> Bool {
  now.follows(before)
    and now.has_heard_all_of(before)
    and has_only_current_reports(before, sent.notifications, now)
    and (if before.is_calm() and sent.is_calm() { now.is_calm() })
    and every news: Notification {
      if before.is_ready_for(news) and not sent.outdates(news) { now.is_ready_for(news) }
    }
}

// Each port's report was sent in the generation that its hub is now in. So nothing stale is left,
// wherever it came in the upload.
spec fn has_only_current_reports(before: Topology, sent: [Notification], now: Topology) -> Bool {
  every hub: Name {
    every port: Port {
      if now.report_on(hub, port) is some(report) {
        generation = now.generation_of(hub)
        (before.report_on(hub, port) == some(report) and before.generation_of(hub) == generation)
          or sent.has(Notification {
            hub,
            port,
            device: report.device,
            sequence: report.sequence,
            parent_generation: generation,
          })
      }
    }
  }
}

spec fn is_fair(before: Topology, news: Notification, outcome: Outcome, now: Topology) -> Bool {
  if outcome is :stale {
    news.parent_generation < now.generation_of(news.hub)
  } else {
    news.parent_generation >= before.generation_of(news.hub)
  }
}

pub spec fn Upload.outdates(self, news: Notification) -> Bool {
  (any declaration in @hubs { declaration.outdates(news) })
    or (any reset in @resets { reset.outdates(news) })
    or any other in @notifications { other.outdates(news) }
}

// It has no news of a reset.
pub spec fn Upload.is_calm(self) -> Bool {
  (every reset in @resets { reset.generation == 0 })
    and every news in @notifications { news.parent_generation == 0 }
}

pub spec fn has_taken(known: Topology, sent: Upload) -> Bool {
  keeps_last_declarations(known, sent.hubs, known)
    and has_taken_resets(known, sent.resets)
    and has_taken_news(known, sent.notifications)
}

pub spec fn keeps_last_declarations(before: Topology, sent: [Declaration], now: Topology) -> Bool {
  every hub: Name {
    last = last_declaration(sent, hub)
    now.hubs.get(hub)?.ports
        == (if last is some(it) { some(it.ports) } else { before.hubs.get(hub)?.ports })
      and now.is_root(hub) == (last?.is_root else before.is_root(hub))
  }
}

pub spec fn last_declaration(sent: [Declaration], hub: Name) -> Declaration? {
  last = try sent.last()
  if last.hub == hub { last } else { last_declaration(sent[..sent.size - 1], hub) }
}

spec fn has_taken_resets(known: Topology, sent: [Reset]) -> Bool {
  every reset in sent { known.generation_of(reset.hub) >= reset.generation }
}

spec fn has_taken_news(known: Topology, sent: [Notification]) -> Bool {
  every news in sent { known.has_heard(news) or known.rules_out(news) }
}
