// One client's connection, from the greeting to the sign-off.
import net
import server/listener { Connection }
import ./protocol { Command }

pub fn listener_options(idle_limit: Duration) -> listener.Options {
  listener.Options {
    idle_timeout: idle_limit,
    request_read_timeout: idle_limit,
    write_timeout: idle_limit,
    shutdown_timeout: 4s,
  }
}

pub fn run(edit connection: Connection) {
  reply(edit connection, "+OK mail drop ready")
  while next_command(edit connection) is not :quit { reply(edit connection, "-ERR sign in first") }

  reply(edit connection, "+OK goodbye")
}

// RFC 1939 has an idle session closed without a word, and the same goes for a shutdown.
pub fn send_goodbye(socket: net.Conn, reason: listener.EndReason) {
  match reason {
    :full => _ = Net.write(socket, "-ERR the server is busy, try again later\r\n")
    :draining | :idle | :too_long | :stopped(_) | :closed | :aborted => {}
  }
}

// Refuses each line that isn't a command, but stays connected, since mail programs try out
// extensions such as CAPA and do without those that are refused.
fn next_command(edit connection: Connection) -> Command {
  loop {
    connection.mark_idle()
    line = connection.read_line(protocol.max_line_size) catch :too_long {
      connection.skip_line()
      reply(edit connection, "-ERR that line is too long")
      continue
    }

    if protocol.parse(line) is some(command) { return command }
    reply(edit connection, "-ERR unknown command or wrong arguments")
  }
}

fn reply(edit connection: Connection, line: Str) { connection.send("{line}\r\n") }
