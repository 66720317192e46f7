// Calls that reach the server at the same time.
import tasks
import server/scenarios { Call, Reply }

// Tries them in several orders. A client's `new_call` makes each.
pub fn race(calls: [Call]) -> List<Reply> {
  simulate(only: [], () => tasks.map_index(calls.size, i => calls[i].send()))
}

pub fn is_accepted(reply: Reply) -> Bool { reply.status() == 200 }
