// The command line. README.md says how to use it.
import cli
import error
import io
import net
import system
import tasks
import terminal
import unix { Stderr }
import server/account
import server/listener
import ./accounts
import ./mailbox
import ./session
import ./listening

// A POP3 server where translators collect their chapters.
data Options {
  data: cli.File?,  // the folder that holds the accounts and the mail (data by default)
  action: Action,
}

Options is cli.Cli { action as "COMMAND" }

type Action =
  | serve(Serve)              // serve the mailboxes until stopped
  | set_password(name: Text)  // add a translator, or change their password

data Serve {
  listen: net.Address,         // where mail programs connect
  idle_limit: Duration = 10m,  // how long a client may be silent before it's dropped
} where idle_limit > 0s, "--idle-limit has to be above zero"

// The exit code is 2 for a bad command line, and 1 for any other failure.
fn main() {
  options = cli.read<Options>("maildrop")
  data: Path = options.data?.path() else "data"
  match options.action {
    :serve(serving) => serve(data, serving.listen, listening.options(serving.idle_limit))
    :set_password(name) => set_password(data, name)
  }
}

fn serve(data: Path, address: net.Address, options: listener.Options) {
  // Nothing that's added beside the sessions can get round their claims.
  claim never uses files except [files.read, session.run]

  log_if_no_accounts(data)
  account.reserve_hash_memory()
  with account.LoginCache = account.MemoryLoginCache.new() {
    has_listened = listener.serve(
      address.host,
      address.port,
      options,
      port => Console.line("listening on {address.line_with_port(port)}"),
      connection => session.run(edit connection, data),
      listening.send_goodbye,
    )
    if not has_listened { tasks.quit(1) }
  }
}

// To clients, a mistyped --data looks like a wrong password, so only the log can tell staff.
fn log_if_no_accounts(data: Path) {
  has_accounts = accounts.any_exists(data) catch e {
    return Log.line("found no accounts in the data folder {data}: {e}")
  }

  if not has_accounts { Log.line("found no accounts in the data folder {data}") }
}

fn set_password(data: Path, given_name: Str) {
  name = accounts.parse_name(given_name) else fail cli.invalid(
    "maildrop",
    "a name has 1 to 40 letters, digits or any of . _ - @, and can't begin with a period",
  )
  password_hash = accounts.hash_password(read_password())

  // The mailbox comes first, so that a crash can't leave an account without one.
  mailbox.create(data, name)

  // So does the warning, which no later run would give. `Log` would put quotes round some names.
  if warning_of_old_mail(data, name) is some(warning) { _ = Stderr.write("warning: {warning}\n") }
  accounts.save(data, name, password_hash)
  Console.print("saved the password for {name}")
}

fn warning_of_old_mail(data: Path, name: accounts.Name) -> Text? {
  count = {
    if accounts.exists(data, name) { return none }
    mailbox.count_files(data, name)
  } catch e {
    return "can't tell whether the folder holds old mail: {e}"
  }

  if count == 0 { return none }
  files = if count == 1 { "1 file" } else { "{count} files" }
  "{name}'s folder already holds {files}, which this account can collect"
}

// Asks on the terminal if there is one, and otherwise takes the first line of standard input.
fn read_password() -> Text {
  line = terminal.read_secret("New password: ") catch terminal.NoTerminal(_) {
    io.read_stdin_line(system.no_limit)
  }

  password = line else fail error.other("no password was given")
  password.utf8() else fail error.other("the password isn't UTF-8")
}
