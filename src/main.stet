// resolver --listen HOST:PORT
//
// A caching name resolver that keeps answering while its upstream is down. README.md describes it.
import cli
import io
import net
import serving
import tasks
import ./clients

data Options is cli.Cli {
  listen: net.Address,  // where clients send their queries
}

// The exit code is 2 for a bad option, and 1 for any other failure.
fn main() -> u8 {
  options = cli.read<Options>("resolver")
  _serving = serving.begin()
  socket = net.listen_udp(options.listen.host, options.listen.port)
  Console.line("listening on {options.listen}")
  was_told_to_stop = tasks.cancel_when(
    () => {
      clients.serve(socket)
      tasks.is_canceled()
    },
    () => { _ = Signal.wait_for_term() },
  )
  if was_told_to_stop { 0 } else { io.report(1, "resolver: the socket failed") }
}
