// A connection until it has signed in, which is RFC 1939's AUTHORIZATION state.
import io
import tasks
import server/listener { Connection }
import ./accounts
import ./conversation { capabilities, next_line, reply }
import ./mailbox { InUse, Mailbox }

// How long a client has, from its greeting, to send the PASS that signs it in.
const sign_in_limit = 1m

// How long a refusal has to get out, if the check ran past that limit.
const min_refusal_time = 1s

// Returns none if the connection is to be closed.
//
// Every wait for a stranger has a time limit, and includes a flush, since what's held back when the
// session ends would be sent with none. The check and the listing take as long as they need.
pub fn sign_in(edit connection: Connection, data: Path) -> Mailbox? {
  deadline = Clock.monotonic() + sign_in_limit
  (name, password) = try tasks.cancel_when(() => read_login(edit connection), wait_out_limit)
  open_mailbox(edit connection, data, name, password) catch Refusal { reason } {
    tasks.limit_waits(max(deadline - Clock.monotonic(), min_refusal_time), () => {
      reply(edit connection, "-ERR {reason}")
      connection.flush()
    })

    return none
  }
}

// The second sleep lets a server that was held up past the limit read what had arrived by then.
fn wait_out_limit() {
  if tasks.sleep(sign_in_limit) is :woke { _ = tasks.sleep(100ms) }
}

// Returns the name and the password, or none if the client quits.
fn read_login(edit connection: Connection) -> (Text, List<u8>)? {
  var given_name: Text? = none
  loop {
    command = match next_line(edit connection) {
      :command(given) => given
      :bad(line) => {
        reply(edit connection, line.refusal)
        continue
      }
    }

    previous_name = given_name.take()  // PASS has to be the next command after USER, but for CAPA.
    match command {
      :capa => {
        given_name = previous_name
        connection.send(capabilities)
      }
      :user(name) => {
        given_name = name
        reply(edit connection, "+OK now send PASS")
      }
      :pass(password) if previous_name is some(name) => return (name, password)
      :pass(_) => reply(edit connection, "-ERR send USER first")
      :quit => {
        reply(edit connection, "+OK goodbye")
        connection.flush()
        return none
      }
      :stat
          | :list_all
          | :list(_)
          | :uidl_all
          | :uidl(_)
          | :retr(_)
          | :top(_, _)
          | :dele(_)
          | :noop
          | :rset => {
        reply(edit connection, "-ERR sign in first")
      }
    }
  }
}

type Refusal { reason: Text }

fn open_mailbox(edit connection: Connection, data: Path, name: Str, password: [u8]) -> Mailbox {
  translator = accounts.sign_in(data, connection.socket, name, password) catch e {
    fail Refusal {
      reason: match e {
        :wrong => "wrong name or password"
        :try_later => "can't check the password now, try again later"
      },
    }
  }

  // The listing may wait for a file. This has no time limit, so it has to follow the check.
  connection.flush()
  mailbox.open(data, translator) catch e {
    match e {
      InUse(_) => fail Refusal { reason: "[IN-USE] the mailbox is locked by another session" }
      io.Error(failure) => {
        Log.line("can't open a mailbox: {failure}")
        fail Refusal { reason: "can't open the mailbox" }
      }
    }
  }
}
