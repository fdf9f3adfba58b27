// The route that agents send their messages to.
import server/db { Tx }
import server/http
import server/verbs { Verbs }
import ./access { Agent }
import ./changes
import ./history
import ./intake { Receipt, Upload }
import ./storage
import ./storms

// Each reset looks through its host's devices, so 1,000 of them on a full host take seconds.
pub const cpu_limit = 10s

pub fn add_routes(edit router: http.Router<Text>) {
  options = http.Options { ..access.for_agents, max_body: 1 << 20, cpu: cpu_limit }
  router.with(options, group => group.change("POST /uploads", upload))
}

fn upload(agent: Agent, edit tx: Tx, sent: Upload) -> Receipt {
  // The reply is what became of this upload, and its changes are recorded and followed.
  claim if succeeds {
    any intake.apply(_, taken) returned receipt { taken == sent and receipt == result }
  }

  claim if succeeds {
    any changes.between(_, _) returned made {
      history.record(_, _, made) returned _ and storms.follow(_, _, made) returned _
    }
  }

  host = access.host_of_agent(edit tx, agent)
  (receipt, made) = storage.update(edit tx, host, known => {
    before = copy known
    (intake.apply(edit known, sent), changes.between(before, known))
  })

  history.record(edit tx, host, made)
  storms.follow(edit tx, host, made)
  receipt
}
