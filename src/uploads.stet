// The route that agents send their messages to.
import error
import server/db { Tx }
import server/http
import server/verbs { Verbs }
import ./access { Agent }
import ./changes
import ./history
import ./intake { Receipt, Upload }
import ./repairs
import ./storage
import ./topology { Topology }
import ./tracking

// The largest upload to a full host takes about a second, and more on a slow machine.
pub const cpu_limit = 10s

// Each reset looks through its host's rows, while other requests wait for that core. This allows a
// whole upload of resets on a host with 2,000 rows, and 100 on a full one.
const max_rows_for_resets = 2_000_000

pub fn add_routes(edit router: http.Router<Text>) {
  options = http.Options { ..access.for_agents, max_body: 1 << 20, cpu: cpu_limit }
  router.with(options, group => group.change("POST /uploads", upload))
}

fn upload(agent: Agent, edit tx: Tx, sent: Upload) -> Receipt {
  // The reply is what became of this upload, and its changes are recorded and followed.
  claim if succeeds {
    any intake.apply(_, taken) returned receipt { taken == sent and receipt == result }
  }

  claim if succeeds {
    any changes.between(_, _) returned made {
      history.record(_, _, made) returned _ and tracking.follow(_, _, made, _) returned _
    }
  }

  // Which alerts open again depends on the ones that this upload has closed.
  claim if succeeds {
    any changes.between(_, _) returned made { repairs.reopen(_, _, made) returned _ }
  }

  claim before repairs.reopen(_, host, made) { tracking.follow(_, host, made, _) returned _ }

  host = access.host_of_agent(edit tx, agent)
  (receipt, made, updated) = storage.update(edit tx, host, known => {
    limit_resets(known, sent)
    before = copy known
    (intake.apply(edit known, sent), changes.between(before, known), copy known)
  })

  history.record(edit tx, host, made)
  tracking.follow(edit tx, host, made, updated)
  repairs.reopen(edit tx, host, made)
  receipt
}

fn limit_resets(known: Topology, sent: Upload) {
  if sent.count_resets(known) * known.size() > max_rows_for_resets {
    fail error.new(
      413,
      "This host is too large for so many resets at once.",
      code: "too_many_resets",
    )
  }
}
