// Answers the queries that the office's machines send.
import net
import tasks
import ./protocol { Name, Outcome, Query, Reply }
import ./resolver { Shared }
import ./timeline
import ./upstream

data Request { client: net.Peer, query: Query }

unique type Waiter {} cleanup Shared.stop_waiting()

// Gives each query a task of its own, until it's canceled or the socket fails.
pub fn serve(socket: net.Socket) {
  tasks.workers<Request>(
    max_tasks: 2 * resolver.max_waiting,
    limits: tasks.request_limits,
    () => next_request(socket),
    request => respond(socket, request),
  )
}

// Anything but a query is dropped. Two servers that replied to each other's replies would never
// stop.
fn next_request(socket: net.Socket) -> tasks.Next<Request> {
  var datagram = List<u8>()
  match Udp.receive(socket, edit datagram, protocol.max_datagram_size) {
    :ok(_, client) => {
      query = protocol.parse_query(datagram) else return :not_yet
      :ok(Request { client, query })
    }
    :refused | :timed_out => :not_yet
    :closed | :canceled | :malformed => :done
  }
}

fn respond(socket: net.Socket, request: Request) {
  reply = Reply { query: request.query, outcome: resolve(request.query.name) }

  // A client that was waiting at a shutdown is answered too. One whose reply is lost asks again.
  _ = as_cleanup(() => Udp.reply(socket, request.client, reply.line()))
}

fn resolve(name: Name) -> Outcome {
  decision = Shared.look_up(name, timeline.now())

  // Any name without a fresh answer may have been queued, even if its client needn't wait.
  if decision is not :reply(:fresh(_, _)) { upstream.refresh_queued.wake_all() }
  match decision {
    :reply(outcome) => outcome
    :wait(limit) => {
      _waiter = Waiter {}
      _ = upstream.refresh_ended(name).wait(limit)
      Shared.best_outcome(name, timeline.now())
    }
  }
}
