// Carries out the queued refreshes, by asking the upstream directory.
import clock
import net
import rate_limit
import settings
import tasks
import ./grant { Grant }
import ./journal
import ./protocol { Name, Query, Reply }
import ./resolver { Rate, Shared }
import ./timeline

const connect_timeout = 1s
const first_timeout = 1s
const retry_timeout = 2s
const max_sockets = 500
const prefetch_interval = 500ms

// The upstream counts a request when it arrives, and some take longer to get there than others.
const rate_period = 1s
const rate_margin = 100ms

shared port Limit = rate_limit.Limiter

pub const refresh_queued = tasks.Notify.new()
const any_refresh_ended = tasks.Notify.new()

fn refresh_ended(name: Name) -> tasks.Notify { any_refresh_ended.derive_from_text(name) }

pub fn wait_for_refresh(name: Name, limit: Duration) { _ = refresh_ended(name).wait(limit) }

// A name is in flight for as long as its Refresh exists, however the task that owns it ends.
unique type Refresh { name: Name } cleanup end_refresh(name)

fn end_refresh(name: Name) {
  Shared.end_refresh(name)
  refresh_ended(name).wake_all()
}

// A request that has been sent. Each has its own socket and a random id, which makes its reply hard
// to forge, and keeps a late reply from being taken for the reply to a later request.
type Request { socket: net.Socket, query: Query, asked_at: Moment }

type Response = granted(Grant) | declined | silence

type Job { refresh: Refresh, first_try: Request? }

// Runs until it's canceled.
pub fn run(peer: settings.Peer, rate: Rate) {
  limit = rate_limit.WindowLimit { n: rate, per: rate_period }
  with Limit = rate_limit.Limiter.new(limit, margin: rate_margin) {
    // The process before this one may have just used the whole allowance.
    Limit.pause(rate_period + rate_margin)
    _ = tasks.all(() => run_refreshes(peer), prefetch)
  }
}

fn prefetch() {
  while tasks.sleep(prefetch_interval) is :woke {
    Shared.queue_prefetches(timeline.now())
    refresh_queued.wake_all()
  }
}

fn run_refreshes(peer: settings.Peer) {
  tasks.workers<Job>(
    max_tasks: max_sockets,
    limits: tasks.request_limits,
    () => next_job(peer),
    job => complete(peer, job),
  )
}

// Only one task is in here at a time. So names wait for the limit in the resolver's queue, which is
// bounded and decides their order.
fn next_job(peer: settings.Peer) -> tasks.Next<Job> {
  :ok(name) = refresh_queued.wait_for_item(() => Shared.start_refresh()) else return :done
  refresh = Refresh { name }
  :ok(Job { refresh, first_try: send(peer, name, is_retry: false) })
}

fn complete(peer: settings.Peer, take job: Job) {
  Job { refresh, first_try } = take job
  started_at = timeline.now()
  var response = receive(first_try, first_timeout)
  if response is :silence {
    response = receive(send(peer, refresh.name, is_retry: true), retry_timeout)
  }

  if response is :silence { return Shared.note_silence(started_at, timeline.now()) }
  Shared.note_reply(timeline.now())
  if response is :granted(grant) { journal.store(refresh.name, grant) }
}

// Returns none if the request couldn't be sent, as when there's no route to the upstream.
fn send(peer: settings.Peer, name: Name, is_retry: Bool) -> Request? {
  // Each request takes a turn from the limiter.
  claim before Udp.write(_, _) { rate_limit.wait_for_turn returned _ }
  claim Udp.write.calls.size <= 1

  // Connecting may be slow, so it comes before the turn, or requests could leave in a bunch.
  connected = tasks.limit_waits(connect_timeout, () => Udp.connect(peer.host, peer.port))
  :ok(socket) = take connected else return none
  rate_limit.wait_for_turn(Limit, is_follow_up: is_retry) catch _ { return none }

  query = Query { id: u64(clock.random_id(Int.max_value())), name }
  asked_at = timeline.now()
  if Udp.write(socket, query.line()) is not :sent { return none }
  Request { socket, query, asked_at }
}

// Waits for the request's reply, ignoring any other datagram, and then closes its socket.
fn receive(take sent: Request?, limit: Duration) -> Response {
  request = take sent else return :silence
  tasks.limit_waits(limit, () => {
    loop {
      var datagram = List<u8>()
      if Udp.receive(request.socket, edit datagram, protocol.max_datagram_size) is not :ok(_, _) {
        return :silence
      }

      if response_to(request.query, request.asked_at, datagram) is some(response) {
        return response
      }
    }
  })
}

// Returns none if the datagram isn't a reply to this query.
fn response_to(query: Query, asked_at: Moment, datagram: [u8]) -> Response? {
  // Only a fresh reply with the query's own id and name is believed, and just as it was given.
  claim if result is some(:granted(grant)) {
    protocol.parse_reply(datagram) == Reply { query, outcome: :fresh(grant.answer, grant.ttl) }
      and grant.asked_at == asked_at
  }

  reply = try protocol.parse_reply(datagram)
  if reply.query != query { return none }
  match reply.outcome {
    :fresh(answer, ttl) => :granted(Grant { answer, asked_at, ttl })

    // A stale answer doesn't say when it expired, so it couldn't be held to the cap.
    :stale(_) | :unavailable => :declined
  }
}
