// Reading a client's lines and replying to them, whether or not it has signed in.
import server/listener { Connection }
import ./protocol { Command }

// RESP-CODES tells a mail program that a refusal may begin with a code, as in [IN-USE].
pub const capabilities = "+OK capabilities follow\r\nTOP\r\nUIDL\r\nUSER\r\nRESP-CODES\r\n.\r\n"

pub type Line = command(Command) | bad(BadLine)

// A bad line is refused, but its client stays connected, since mail programs try out extensions
// such as STLS and do without those that are refused.
pub table BadLine | refusal: Str {
  too_long        | "-ERR that line is too long"
  unknown         | "-ERR unknown command or wrong arguments"
}

pub fn next_line(edit connection: Connection) -> Line {
  // It reads one line, and no command is skipped or made up.
  claim Connection.read_line.calls.size <= 1
  claim if succeeds and result is :command(command) {
    last Connection.read_line(_, _) returned line and protocol.parse(line) == command
  }

  claim if succeeds and result is :bad(_) {
    every Connection.read_line(_, _) returned line { protocol.parse(line) is none }
  }

  connection.mark_idle()
  line = connection.read_line(protocol.max_line_size) catch :too_long {
    connection.skip_line()
    return :bad(:too_long)
  }

  :command(protocol.parse(line) else return :bad(:unknown))
}

pub fn reply(edit connection: Connection, line: Str) { connection.send("{line}\r\n") }
