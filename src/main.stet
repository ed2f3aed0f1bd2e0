// The command line. README.md says how to use it.
import cli
import net
import tasks
import server/listener
import ./session

// A POP3 server where translators collect their chapters.
type Action =
  | serve(Serve)  // serve the mailboxes until stopped

Action is cli.Cli

data Serve {
  listen: net.Address,         // where mail programs connect
  idle_limit: Duration = 10m,  // how long a client may be silent before it's dropped
} where idle_limit > 0s, "--idle-limit has to be above zero"

// The exit code is 2 for a bad command line, and 1 for any other failure.
fn main() {
  match cli.read<Action>("maildrop") {
    :serve(options) => serve(options.listen, options.idle_limit)
  }
}

fn serve(address: net.Address, idle_limit: Duration) {
  has_listened = listener.serve(
    address.host,
    address.port,
    session.listener_options(idle_limit),
    port => Console.line("listening on {address.line_with_port(port)}"),
    connection => session.run(edit connection),
    session.send_goodbye,
  )
  if not has_listened { tasks.quit(1) }
}
