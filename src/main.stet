// resolver --listen HOST:PORT --upstream HOST:PORT --data FOLDER [--rate N] [--stale-hours N]
//          [--admin HOST:PORT] [--keep FILE]
//
// A caching name resolver that keeps answering while its upstream is down. README.md describes it.
import cli
import io
import net
import serving
import settings
import system
import tasks
import server/wal

import ./admin
import ./cache { Cache }
import ./clients
import ./journal { Backlog, BacklogFlag }
import ./kept
import ./protocol { Name }
import ./replay
import ./resolver { Rate, Resolver, Shared, StaleHours }
import ./stopping { Shutdown }
import ./timeline { Mark, Time, Timeline }
import ./upkeep
import ./upstream

// There's no way to the upstream that skips the limiter.
claim never uses Udp.write except [upstream.send]
claim never uses Udp.send
claim never uses upstream.send except [upstream.next_job, upstream.complete]

// Nor is there a way to a client that skips the rules.
claim never uses Udp.reply except [clients.respond, admin.respond]

// An answer only gets into the cache from the upstream, by way of the log.
claim never uses Shared.store except [journal.store]
claim never uses journal.store except [upstream.hand_in]
claim never uses upstream.hand_in except [upstream.complete]

// Only the administrator drops a name, also by way of the log, and only a new request ends that.
claim never uses Shared.drop except [journal.drop]
claim never uses journal.drop except [admin.carry_out]
claim never uses Shared.note_request except [upstream.send]

// Refreshes begin and end in one place each.
claim never uses Shared.start_refresh except [upstream.next_job]
claim never uses Shared.end_refresh except [upstream.end_refresh]

// The time only moves by readings of the machine's clocks.
claim never uses Time.advance except [timeline.mark]

// The resolver gets the cap that was set, and the answers that were saved.
claim before Resolver.new(_, stale_hours, cache, _) {
  (last cli.read<Options> returned options and stale_hours == options.stale_hours)
    and any replay.open returned opened { identical(cache, opened.1.cache) }
}

// The saved answers are read into a cache that has room for all of them.
claim before replay.open(_, empty) { empty.size() == 0 and empty.max_names() == 100_000 }

// It keeps the names that were listed, even while the log is replayed.
claim before replay.open(_, empty) {
  last read_kept_names returned names and identical(empty.kept, names)
}

// The time goes on from the last mark that was saved.
claim never uses Timeline.new except [resume_time]

claim before resume_time(last_mark) {
  any replay.open returned opened { last_mark == opened.1.last_mark }
}

// The upstream is the one that was named, and it gets the limit that was set.
claim before upstream.run(peer, rate) {
  upstream.run never called
    and last cli.read<Options> returned options
    and identical(peer, options.upstream)
    and rate == options.rate
}

data Options is cli.Cli {
  listen: net.Address,           // where clients send their queries
  data: cli.File,                // the folder that holds the cache
  upstream: settings.Peer,       // the directory to ask
  rate: Rate = 20,               // the most requests that it may get in a second
  stale_hours: StaleHours = 24,  // for how long after its expiry an answer may be served
  admin: net.Address?,           // where the administrator sends commands
  keep: cli.File?,               // a list of the names to keep refreshed, and never to evict
}

fn read_kept_names(list: cli.File?) -> Set<Name> {
  file = list else return Set()
  kept.parse_list(io.read(file.path()))
}

fn resume_time(last_mark: Mark?) -> Timeline {
  claim before Timeline.new(date, uptime, mark) {
    last timeline.read_clocks returned clocks and clocks == (date, uptime) and mark == last_mark
  }

  (date, uptime) = timeline.read_clocks()
  if last_mark is some(mark) {
    if date < mark.date {
      Log.line(
        "the date is before {mark.date}, when the cache was saved, so its answers can't be used"
      )
    } else if mark.excess_ageing(date, uptime) is some(excess) {
      Log.line(
        "the answers were aged by uptime, {excess.seconds()} seconds more than the date shows"
      )
    }
  }

  Timeline(date, uptime, last_mark)
}

// Runs until it's told to stop or a socket fails.
fn serve(options: Options) -> Shutdown {
  socket = net.listen_udp(options.listen.host, options.listen.port)
  admin_socket = options.admin.map(address => net.listen_udp(address.host, address.port)) catch e {
    exit_code = io.report(1, "resolver: couldn't open the administrator's address: {e}")
    return Shutdown { exit_code, began_at: Clock.monotonic() }
  }

  Console.line("listening on {options.listen}")

  // The signal or a failed socket ends all three.
  (exit_code, _, began_at) = tasks.race(
    () => answer_requests(socket, admin_socket),
    () => upstream.run(options.upstream, options.rate),
    wait_for_stop,
  )
  Shutdown { exit_code, began_at }
}

// Runs until it's canceled or either socket fails, and returns the exit code.
fn answer_requests(socket: net.Socket, admin_socket: net.Socket?) -> u8 {
  if admin_socket is some(commands) {
    tasks.cancel_when(() => clients.serve(socket), () => admin.serve(commands))
  } else {
    clients.serve(socket)
  }

  if tasks.is_canceled() { 0 } else { io.report(1, "resolver: a socket failed") }
}

// Returns the time at which the signal came, or this task was canceled.
fn wait_for_stop() -> MonotonicTime {
  _ = Signal.wait_for_term()
  Clock.monotonic()
}

// The exit code is 2 for a bad option or list of names, 3 if the data is in use, 4 if it's damaged,
// and 1 for any other failure.
fn main() -> u8 {
  // However it ends, it hands the log its time, which may show that the date has been set back.
  claim after replay.open returned _ { journal.save_mark called }

  // It only exits with 0 once everything has been saved.
  claim if succeeds and result == 0 { stopping.try_to_save_all returned true }

  system.private_file_modes()
  options = cli.read<Options>("resolver")
  kept_names = read_kept_names(options.keep) catch e {
    return io.report(2, "resolver: couldn't use the list of names to keep: {e}")
  }

  _serving = serving.begin()
  (log, recovered) = replay.open(options.data.path(), Cache(kept: kept_names))
  with wal.Wal = take log,
      Backlog = BacklogFlag(),
      Time = resume_time(recovered.last_mark),
      Shared = Resolver(options.rate, options.stale_hours, take recovered.cache, timeline.now()) {
    upkeep.while_open(() => serve(options))
  }
}
