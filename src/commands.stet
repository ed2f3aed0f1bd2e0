// The answer to each command of a translator who has signed in.
import server/listener { Connection }
import ./conversation { capabilities, reply }
import ./download { send_message }
import ./listing { Listing, Message, Row }
import ./mailbox { Mailbox }
import ./protocol { Command }
import ./wire

const no_such_message = "-ERR no such message"

pub fn answer(edit connection: Connection, edit inbox: Mailbox, command: Command) {
  // STAT and LIST report the listing as it stands.
  claim if succeeds and command is :stat {
    totals = inbox.listing.totals()
    any reply(_, line) returned _ { line == "+OK {totals.count} {totals.size}" }
  }

  claim if succeeds and command is :list(number) and inbox.listing.get(number) is some(message) {
    any reply(_, line) returned _ { line == "+OK {number} {message.size}" }
  }

  claim if succeeds and command is :list_all {
    any send_rows(_, rows) returned _ { rows == inbox.listing.rows() }
  }

  // UIDL gives the IDs of the messages that were listed at sign-in.
  claim if succeeds and command is :uidl(number) {
    any reply(_, line) returned _ {
      line == match inbox.listing.get(number) {
        some(message) => "+OK {number} {message.id()}"
        none => no_such_message
      }
    }
  }

  claim if succeeds and command is :uidl_all {
    any send_ids(_, listing) returned _ { identical(listing, inbox.listing) }
  }

  claim reply.calls.size + send_rows.calls.size + send_ids.calls.size <= 1

  // **Looking changes nothing.** No command does until QUIT, apart from the marks.
  claim never uses files except [files.read]

  match command {
    :stat => {
      totals = inbox.listing.totals()
      reply(edit connection, "+OK {totals.count} {totals.size}")
    }
    :list_all => send_rows(edit connection, inbox.listing.rows())
    :list(number) => reply(edit connection, "+OK {number} {numbered(inbox, number).size}")
    :uidl_all => send_ids(edit connection, inbox.listing)
    :uidl(number) => reply(edit connection, "+OK {number} {numbered(inbox, number).id()}")
    :retr(number) => send_message(edit connection, inbox, numbered(inbox, number), :whole)
    :top(number, body_lines) => {
      send_message(edit connection, inbox, numbered(inbox, number), :top(body_lines))
    }
    :dele(number) => {
      if not inbox.mark(number) { fail NoSuchMessage {} }
      reply(edit connection, "+OK marked")
    }
    :rset => {
      inbox.unmark_all()
      reply(edit connection, "+OK nothing is marked")
    }
    :capa => connection.send(capabilities)
    :noop => reply(edit connection, "+OK")
    :quit => {}  // Its reply has to wait for the sign-off.
    :user(_) | :pass(_) => reply(edit connection, "-ERR already signed in")
  } catch NoSuchMessage(_) {
    reply(edit connection, no_such_message)
  }
}

// No message has the number, or it's marked.
type NoSuchMessage {}

fn numbered(inbox: Mailbox, number: Int) -> read Message {
  inbox.listing.get(number) else fail NoSuchMessage {}
}

fn send_rows(edit connection: Connection, rows: [Row]) {
  send_list(edit connection, rows.map(row => "{row.number} {row.size}\r\n"))
}

fn send_ids(edit connection: Connection, listing: Listing) {
  // There's a line for each of LIST's rows, with the ID of the message that has that number.
  claim before send_list(_, sent) {
    sent.size == listing.rows().size and every index, row in listing.rows() {
      listing.get(row.number) is some(message) and sent[index] == "{row.number} {message.id()}\r\n"
    }
  }

  lines = listing.rows().map(row => "{row.number} {listing.messages[row.number - 1].id()}\r\n")
  send_list(edit connection, lines)
}

// There's a line for each message, with its ending.
fn send_list(edit connection: Connection, lines: [Text]) {
  count = lines.size.with_noun("message", "messages")
  connection.send("+OK {count}\r\n{lines.join("")}{wire.terminator}")
}
