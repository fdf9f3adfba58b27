// The route that agents send their messages to.
import json { Json }
import server/db { Tx }
import server/http
import server/verbs { Verbs }
import ./access { Agent }
import ./changes
import ./history
import ./messages { Declaration, Notification, Outcome, Reset }
import ./storage
import ./storms
import ./topology { Topology }

// Each reset looks through its host's devices, so 1,000 of them on a full host take seconds.
pub const cpu_limit = 10s

pub fn add_routes(edit router: http.Router<Text>) {
  options = http.Options { ..access.for_agents, max_body: 1 << 20, cpu: cpu_limit }
  router.with(options, group => group.change("POST /uploads", upload))
}

const max_messages = 1_000

data Upload is Json {
  hubs: List<Declaration> = [],
  resets: List<Reset> = [],
  notifications: List<Notification> = [],
} where hubs.size + resets.size + notifications.size <= max_messages, "has over 1,000 messages"

// What became of each message, in the order that they were sent.
data Receipt is Json { resets: List<Outcome>, notifications: List<Outcome> }

// A message that's refused doesn't stop the others, or its agent would be stuck sending them again.
fn upload(agent: Agent, edit tx: Tx, sent: Upload) -> Receipt {
  host = access.host_of_agent(edit tx, agent)
  (receipt, made) = storage.update(edit tx, host, known => {
    before = copy known
    (apply(edit known, sent), changes.between(before, known))
  })

  history.record(edit tx, host, made)
  storms.follow(edit tx, host, made)
  receipt
}

fn apply(edit known: Topology, sent: Upload) -> Receipt {
  for declaration in sent.hubs { known.declare(declaration) }
  resets = sent.resets.map(reset => known.reset(reset))
  notifications = sent.notifications.map(notification => known.notify(notification))
  Receipt { resets, notifications }
}
