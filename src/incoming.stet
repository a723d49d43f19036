// Reads the requests that come to one of the resolver's addresses.
import net
import tasks
import ./protocol

pub data Request<T> { sender: net.Peer, message: T }

// Waits for a datagram, on behalf of a pool of workers. One that `parse` rejects gets no reply,
// since two servers that replied to each other's replies would never stop.
pub fn next_request<T: Owned>(socket: net.Socket, parse: fn([u8]) -> T?) -> tasks.Next<Request<T>> {
  var datagram = List<u8>()
  match Udp.receive(socket, edit datagram, protocol.max_datagram_size) {
    :ok(_, sender) => {
      message = parse(datagram) else return :not_yet
      :ok(Request { sender, message })
    }
    :refused | :timed_out => :not_yet
    :closed | :canceled | :malformed => :done
  }
}
