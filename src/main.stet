// resolver --listen HOST:PORT --upstream HOST:PORT [--rate N] [--stale-hours N]
//
// A caching name resolver that keeps answering while its upstream is down. README.md describes it.
import cli
import io
import net
import serving
import settings
import tasks
import ./clients
import ./resolver { Rate, Resolver, Shared, StaleHours }
import ./timeline { Time, Timeline }
import ./upstream

data Options is cli.Cli {
  listen: net.Address,           // where clients send their queries
  upstream: settings.Peer,       // the directory to ask
  rate: Rate = 20,               // the most requests that it may get in a second
  stale_hours: StaleHours = 24,  // for how long after its expiry an answer may be served
}

// Returns true if it was told to stop, and false if the socket failed.
fn serve(socket: net.Socket, options: Options) -> Bool {
  tasks.cancel_when(
    () => {
      clients.serve(socket)
      tasks.is_canceled()
    },
    () => tasks.cancel_when(
      () => upstream.run(options.upstream, options.rate),
      () => { _ = Signal.wait_for_term() },
    ),
  )
}

// The exit code is 2 for a bad option, and 1 for any other failure.
fn main() -> u8 {
  options = cli.read<Options>("resolver")
  _serving = serving.begin()
  socket = net.listen_udp(options.listen.host, options.listen.port)
  Console.line("listening on {options.listen}")
  with Shared = Resolver(options.rate, options.stale_hours),
      Time = Timeline(Clock.now(), Clock.monotonic()) {
    if serve(socket, options) { 0 } else { io.report(1, "resolver: the socket failed") }
  }
}
