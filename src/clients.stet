// Answers the queries that the office's machines send.
import net
import tasks
import ./incoming { Request }
import ./protocol { Name, Outcome, Query, Reply }
import ./resolver { Shared }
import ./timeline
import ./waits

unique type Waiter {} cleanup Shared.stop_waiting()

// Gives each query a task of its own, until it's canceled or the socket fails.
pub fn serve(socket: net.Socket) {
  tasks.workers<Request<Query>>(
    max_tasks: 2 * resolver.max_waiting,
    limits: tasks.request_limits,
    () => incoming.next_request(socket, protocol.parse_query),
    request => respond(socket, request),
  )
}

fn respond(socket: net.Socket, request: Request<Query>) {
  // The client that asked gets one reply, with its own id and name and that name's outcome.
  claim Udp.reply.calls.size == 1
  claim before Udp.reply(_, client, datagram) {
    identical(client, request.sender)
      and last resolve(request.message.name) returned outcome
      and datagram == Reply { query: request.message, outcome }.line().bytes
  }

  // The outcome doesn't grow old before it's sent.
  claim never uses tasks except [resolve, as_cleanup]

  reply = Reply { query: request.message, outcome: resolve(request.message.name) }

  // A client that was waiting at a shutdown is answered too. One whose reply is lost asks again.
  _ = as_cleanup(() => Udp.reply(socket, request.sender, reply.line()))
}

fn resolve(name: Name) -> Outcome {
  // The outcome is the resolver's, for this name at the time that was last read.
  claim before Shared.look_up(asked, now) { asked == name and timeline.was_just_read(now) }
  claim before Shared.best_outcome(asked, now) { asked == name and timeline.was_just_read(now) }
  claim if waits.wait_for_refresh never called {
    last Shared.look_up returned :reply(outcome) and outcome == result
  } else {
    last Shared.best_outcome returned outcome and outcome == result
  }

  // A client that has waited gets an outcome and a time from after its wait. It has no other wait.
  claim never uses tasks except [waits.wait_for_refresh, tasks.Notify.wake_all]
  claim after waits.wait_for_refresh returned _ { Shared.best_outcome called }
  claim before Shared.best_outcome(_, _) {
    after waits.wait_for_refresh returned _ { timeline.now called }
  }

  // A client gives up its place among those that wait, or in time nobody could wait at all.
  claim Shared.stop_waiting.calls.size == waits.wait_for_refresh.calls.size

  decision = Shared.look_up(name, timeline.now())

  // Any name without a fresh answer may have been queued, even if its client needn't wait.
  if decision is not :reply(:fresh(_, _)) { waits.refresh_queued.wake_all() }
  match decision {
    :reply(outcome) => outcome
    :wait(limit) => {
      _waiter = Waiter {}
      waits.wait_for_refresh(name, limit)
      Shared.best_outcome(name, timeline.now())
    }
  }
}
