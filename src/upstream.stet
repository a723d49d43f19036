// Carries out the queued refreshes, by asking the upstream directory.
import clock
import net
import rate_limit
import settings
import tasks
import ./grant { Grant }
import ./journal
import ./protocol { Name, Query, Reply }
import ./resolver { Rate, Shared }
import ./timeline
import ./waits { refresh_ended, refresh_queued }

const connect_timeout = 1s
const first_timeout = 1s
const retry_timeout = 5s
const outage_timeout = 2s  // how much of that may pass before the link seems down
const unasked_interval = 500ms

// A refresh that goes unanswered holds one for 6 seconds. They fit in a limit of 1024 open files.
const max_sockets = 1000

// The upstream counts a request when it arrives, and some take longer to get there than others.
const rate_period = 1s
const rate_margin = 100ms

shared port Limit = rate_limit.Limiter

// A name is in flight for as long as its Refresh exists, however the task that owns it ends.
unique type Refresh { name: Name } cleanup end_refresh(name)

fn end_refresh(name: Name) {
  claim before Shared.end_refresh(ended, _) { ended == name }

  Shared.end_refresh(name, timeline.now())
  refresh_ended(name).wake_all()
  refresh_queued.wake_all()  // That may have queued another, for a renew that was behind it.
}

// A request that has been sent. Each has its own socket and a random id, which makes its reply hard
// to forge, and keeps a late reply from being taken for the reply to a later request.
type Request { socket: net.Socket, query: Query, asked_at: Moment }

// What a reply from the upstream comes to.
type Response = granted(Grant) | declined | unreadable

// After `:silence` a reply may still come, but not after `:unreachable`.
type Heard = reply(Response) | silence | unreachable

type Job { refresh: Refresh, first_try: Request? }
  claim if @first_try is some(request) { request.query.name == @refresh.name }

// ## Starting refreshes

// Runs until it's canceled.
pub fn run(peer: settings.Peer, rate: Rate) {
  // There's one limiter, with the numbers that README.md promises. They're written out here so that
  // a change to a constant can't change the claim too.
  claim rate_limit.Limiter.new.calls.size <= 1
  claim before rate_limit.Limiter.new(limit, margin) {
    limit.n == rate and limit.per == 1s and margin == 100ms
  }

  claim before run_refreshes(_) { rate_limit.Limiter.pause(_, 1100ms) returned _ }

  limit = rate_limit.WindowLimit { n: rate, per: rate_period }
  with Limit = rate_limit.Limiter.new(limit, margin: rate_margin) {
    // The process before this one may have just used the whole allowance.
    Limit.pause(rate_period + rate_margin)
    _ = tasks.all(() => run_refreshes(peer), queue_unasked)
  }
}

// Finds the names to refresh without anyone asking, which are popular ones and kept ones.
fn queue_unasked() {
  while tasks.sleep(unasked_interval) is :woke {
    now = timeline.now()
    Shared.queue_prefetches(now)
    Shared.line_up_due_names(now)
    refresh_queued.wake_all()
  }
}

fn run_refreshes(peer: settings.Peer) {
  tasks.workers<Job>(
    max_tasks: max_sockets,
    limits: tasks.request_limits,
    () => next_job(peer),
    job => complete(peer, job),
  )
}

// Only one task is in here at a time. So names wait for the limit in the resolver's queue, which is
// bounded and decides their order.
fn next_job(peer: settings.Peer) -> tasks.Next<Job> {
  // The upstream is only asked about a name that the queue has just handed out.
  claim before send(_, asked, _) {
    last Shared.start_refresh returned some(name) and name == asked
  }

  claim send.calls.size <= 1
  claim if result is :ok(job) {
    last Shared.start_refresh returned some(name)
      and job.refresh.name == name
      and end_refresh never called
  }

  claim if result is :ok(job) and job.first_try is some(request) {
    any send returned some(sent) { sent.asked_at == request.asked_at }
  }

  :ok(name) = refresh_queued.wait_for_item(() => Shared.start_refresh()) else return :done
  refresh = Refresh { name }
  :ok(Job { refresh, first_try: send(peer, name, is_retry: false) })
}

// ## One refresh

// Sees a refresh through, from its first request to its end.
fn complete(peer: settings.Peer, take job: Job) {
  spec name = old job.refresh.name

  // What's stored for a name is an answer to a query for that name, and every answer is handed in.
  claim before journal.store(stored_name, grant) {
    stored_name == name
      and end_refresh never called
      and any response_to(query, _, _) returned response {
        query.name == name and response == some(:granted(grant))
      }
  }

  claim after receive returned :reply(:granted(grant)) { hand_in(_, grant) called }

  // A reply that can't be read ends the refresh as a sign of life, and with nothing stored.
  claim after receive returned :reply(:unreadable) {
    Shared.note_reply called
      and Shared.note_silence never called
      and send never called
      and journal.store never called
  }

  // Its lifetime runs from when the latest request was sent.
  claim before journal.store(_, grant) {
    if send never called {
      old job.first_try is some(request) and grant.asked_at == request.asked_at
    } else {
      any send returned some(request) { grant.asked_at == request.asked_at }
    }
  }

  // There's one retry at most, once the first try has been given up, and before the refresh ends.
  claim send.calls.size <= 1
  claim before send(_, asked, _) {
    asked == name
      and (finish_first_try returned :silence or finish_first_try returned :unreachable)
      and end_refresh never called
  }

  Job { refresh, first_try } = take job
  started_at = timeline.now()
  response = match finish_first_try(first_try) {
    :reply(first) => first
    :silence | :unreachable => retry(peer, refresh.name, started_at) else return
  }

  note_reply(refresh.name, response)
  if response is :granted(grant) { hand_in(refresh.name, grant) }
}

// This takes the request, so that its socket is closed before a retry is sent.
fn finish_first_try(take sent: Request?) -> Heard { receive(sent, first_timeout) }

// Asks once more, for a refresh that began at `started_at`. Returns none if there's no reply.
fn retry(peer: settings.Peer, name: Name, started_at: Moment) -> Response? {
  request = send(peer, name, is_retry: true)
  heard = receive(request, outage_timeout)
  if heard is :reply(response) { return response }

  note_silence(started_at)
  if heard is :unreachable { return none }

  // The link may only be slow.
  :reply(late) = receive(request, retry_timeout - outage_timeout) else return none
  late
}

// Stores an answer, unless the name has been dropped since it was asked for.
fn hand_in(name: Name, grant: Grant) {
  claim before journal.store(_, _) { last Shared.is_outdated(name) returned false }
  claim journal.store(name, grant) called or Shared.is_outdated(name) returned true

  // No drop can come between the test and the store.
  claim never uses tasks except [journal.store]

  if not Shared.is_outdated(name) { journal.store(name, grant) }
}

// Any reply shows that the link is up, even one that can't be read.
fn note_reply(name: Name, response: Response) {
  if Shared.note_reply(timeline.now()) { Log.line("upstream back: it has replied again") }
  if response is :unreadable and Shared.note_unreadable_reply(timeline.now()) {
    Log.line("unreadable reply from the upstream, for {name}")
  }
}

fn note_silence(started_at: Moment) {
  // A stop cuts every refresh short, which says nothing about the link.
  if tasks.is_canceled() { return }
  if Shared.note_silence(started_at, timeline.now()) {
    Log.line("upstream down: it isn't replying")
  }
}

// ## One request

// Returns none if the request couldn't be sent, as when there's no route to the upstream.
fn send(peer: settings.Peer, name: Name, is_retry: Bool) -> Request? {
  // Each request takes a turn from the limiter.
  claim before Udp.write(_, _) { rate_limit.wait_for_turn returned _ }
  claim Udp.write.calls.size <= 1

  // Connecting may be slow, so it comes before the turn, or requests could leave in a bunch.
  claim before Udp.connect(_, _) { rate_limit.wait_for_turn never called }

  // A drop is only forgotten for a request that has had its turn, and has yet to be sent.
  claim before Shared.note_request(noted) {
    noted == name and rate_limit.wait_for_turn returned _ and Udp.write never called
  }

  claim before Udp.write(_, _) { Shared.note_request called }

  // The result describes what was sent. Its time was read before that, so it's never too late.
  claim before timeline.now { Udp.write never called }
  claim if result is some(request) {
    request.query.name == name
      and timeline.was_just_read(request.asked_at)
      and any Udp.write(_, datagram) returned :sent { datagram == request.query.line().bytes }
  }

  connected = tasks.limit_waits(connect_timeout, () => Udp.connect(peer.host, peer.port))
  :ok(socket) = take connected else return none
  rate_limit.wait_for_turn(Limit, is_follow_up: is_retry) catch _ { return none }

  query = Query { id: u64(clock.random_id(Int.max_value())), name }
  asked_at = timeline.now()
  Shared.note_request(name)
  if Udp.write(socket, query.line()) is not :sent { return none }
  Request { socket, query, asked_at }
}

// Waits for the request's reply, ignoring any other datagram.
fn receive(sent: Request?, limit: Duration) -> Heard {
  // An answer comes from a datagram on the request's own socket.
  claim before Udp.receive(socket, _, _) {
    sent is some(request) and identical(socket, request.socket)
  }

  claim before response_to(_, _, datagram) {
    any Udp.receive(_, received, _) returned :ok(_, _) { received == datagram }
  }

  claim if result is :reply(heard) and heard is :granted(_) {
    sent is some(request) and any response_to(query, asked_at, _) returned response {
      query == request.query and asked_at == request.asked_at and response == some(heard)
    }
  }

  // A reply that has been received isn't dropped, whether or not it has an answer.
  claim every response_to returned response {
    if response is some(heard) { result == :reply(heard) }
  }

  request = sent else return :unreachable
  tasks.limit_waits(limit, () => {
    loop {
      var datagram = List<u8>()
      match Udp.receive(request.socket, edit datagram, protocol.max_datagram_size) {
        :ok(_, _) => {}
        :timed_out => return :silence
        :refused | :closed | :canceled | :malformed => return :unreachable
      }

      if response_to(request.query, request.asked_at, datagram) is some(response) {
        return :reply(response)
      }
    }
  })
}

// Returns none if the datagram isn't a reply to this query.
fn response_to(query: Query, asked_at: Moment, datagram: [u8]) -> Response? {
  // Only a fresh reply with the query's own id and name is believed, and just as it was given.
  claim if result is some(:granted(grant)) {
    protocol.parse_reply(datagram) == Reply { query, outcome: :fresh(grant.answer, grant.ttl) }
      and grant.asked_at == asked_at
  }

  // Such a reply is always believed.
  claim if protocol.parse_reply(datagram) is some(reply)
      and reply.query == query
      and reply.outcome is :fresh(_, _) {
    result is some(:granted(_))
  }

  // A reply that can't be read is still a reply.
  claim (result == some(:unreadable))
    == (protocol.parse_replied_query(datagram) == query and protocol.parse_reply(datagram) is none)

  reply = protocol.parse_reply(datagram) else {
    return if protocol.parse_replied_query(datagram) == query { :unreadable } else { none }
  }

  if reply.query != query { return none }
  match reply.outcome {
    :fresh(answer, ttl) => :granted(Grant { answer, asked_at, ttl })

    // A stale answer doesn't say when it expired, so it couldn't be held to the cap.
    :stale(_) | :unavailable => :declined
  }
}
