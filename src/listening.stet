// How the listener treats connections: their limits, and what they're told when it ends one.
import net
import server/listener

pub fn options(idle_limit: Duration) -> listener.Options {
  listener.Options {
    idle_timeout: idle_limit,
    request_read_timeout: idle_limit,
    write_timeout: idle_limit,
    shutdown_timeout: 4s,
    evict_when_full: :any_idle,      // until the client signs in
    files_per_connection: 3,         // the mailbox's folder, its lock and one message
    memory_per_connection: 1 << 20,  // a chunk of that message, before and after it's encoded
  }
}

// RFC 1939 has an idle session closed without a word, and the same goes for a shutdown.
pub fn send_goodbye(socket: net.Conn, reason: listener.EndReason) {
  match reason {
    :full => _ = Net.write(socket, "-ERR the server is busy, try again later\r\n")
    :draining | :idle | :too_long | :stopped(_) | :closed | :aborted => {}
  }
}
