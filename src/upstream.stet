// Carries out the queued refreshes, by asking the upstream directory.
import clock
import net
import settings
import tasks
import ./grant { Grant }
import ./protocol { Name, Query }
import ./resolver { Shared }

const timeout = 1s
const max_sockets = 500

pub const refresh_queued = tasks.Notify.new()
const any_refresh_ended = tasks.Notify.new()

pub fn refresh_ended(name: Name) -> tasks.Notify { any_refresh_ended.derive_from_text(name) }

// A name is in flight for as long as its Refresh exists, however the task that owns it ends.
unique type Refresh { name: Name } cleanup end_refresh(name)

fn end_refresh(name: Name) {
  Shared.end_refresh(name)
  refresh_ended(name).wake_all()
}

// A request that has been sent. Each has its own socket and a random id, which makes its reply hard
// to forge, and keeps a late reply from being taken for the reply to a later request.
type Request { socket: net.Socket, query: Query, asked_at: Moment }

type Response = granted(Grant) | declined | silence

// Runs until it's canceled.
pub fn run(peer: settings.Peer) {
  tasks.workers<Refresh>(
    max_tasks: max_sockets,
    limits: tasks.request_limits,
    () => refresh_queued.wait_for_item(() => Refresh { name: try Shared.start_refresh() }),
    refresh => {
      if receive(send(peer, refresh.name), timeout) is :granted(grant) {
        Shared.store(refresh.name, grant)
      }
    },
  )
}

// Returns none if the request couldn't be sent, as when there's no route to the upstream.
fn send(peer: settings.Peer, name: Name) -> Request? {
  :ok(socket) = tasks.limit_waits(timeout, () => Udp.connect(peer.host, peer.port)) else return none
  query = Query { id: u64(clock.random_id(Int.max_value())), name }
  asked_at = Clock.now()
  if Udp.write(socket, query.line()) is not :sent { return none }
  Request { socket, query, asked_at }
}

// Waits for the request's reply, ignoring any other datagram, and then closes its socket.
fn receive(take sent: Request?, limit: Duration) -> Response {
  request = take sent else return :silence
  tasks.limit_waits(limit, () => {
    loop {
      var datagram = List<u8>()
      if Udp.receive(request.socket, edit datagram, protocol.max_datagram_size) is not :ok(_, _) {
        return :silence
      }

      if response_to(request.query, request.asked_at, datagram) is some(response) {
        return response
      }
    }
  })
}

// Returns none if the datagram isn't a reply to this query.
fn response_to(query: Query, asked_at: Moment, datagram: [u8]) -> Response? {
  reply = try protocol.parse_reply(datagram)
  if reply.query != query { return none }
  match reply.outcome {
    :fresh(answer, ttl) => :granted(Grant { answer, asked_at, ttl })

    // A stale answer doesn't say when it expired, so it couldn't be held to the cap.
    :stale(_) | :unavailable => :declined
  }
}
