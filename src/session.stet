// One client's connection, from the greeting to the sign-off.
import io
import server/listener { Connection }
import ./accounts { Translator }
import ./conversation { capabilities, next_line, reply }
import ./excerpt { Part }
import ./leases
import ./listing { Listing, Message, Row }
import ./login
import ./mailbox { Mailbox }
import ./message_file { MessageFile }
import ./note
import ./protocol { Command }
import ./wire

const no_such_message = "-ERR no such message"
const preview_follows = "+OK top of message follows"

pub fn run(edit connection: Connection, data: Path) {
  // **Only on QUIT.** Mail is only removed when the last line that was read says QUIT.
  claim before Mailbox.sign_off(_) {
    last Connection.read_line(_, _) returned line and protocol.parse(line) is some(:quit)
  }

  // It signs off with the marks that the translator's commands left.
  claim before Mailbox.sign_off(signed_off) {
    any answer_until_quit(_, answered) returned _ {
      identical(answered.listing, signed_off.listing)
    }
  }

  // **Passwords.** A mailbox only opens for the translator who has just signed in.
  claim before mailbox.open(_, owner) {
    last accounts.sign_in returned translator and translator.name == owner.name
  }

  claim answer_until_quit.calls.size <= 1
  claim never uses files except [files.read, mailbox.open, Mailbox.sign_off]

  // **A held file only holds up its owner.** No message is opened in a way that stops the others.
  claim never uses io.Folder.open except [leases.open]
  claim never uses io.Folder.is_open_for_writing except [leases.is_open_for_writing]

  reply(edit connection, "+OK mail drop ready")
  var inbox = login.sign_in(edit connection, data) else return
  connection.evict_when_full = :never
  reply(edit connection, "+OK signed in")
  answer_until_quit(edit connection, edit inbox, data)

  // If earlier replies are still held back and can't be sent, the translator keeps their mail.
  connection.flush()

  // The lock goes before the reply, so a client that signs straight back in finds it free.
  if inbox.sign_off() {
    reply(edit connection, "+OK goodbye")
  } else {
    reply(edit connection, "-ERR some deleted messages not removed")
  }
}

// RFC 1939's TRANSACTION state. It returns only for QUIT, and fails if the session ends otherwise.
fn answer_until_quit(edit connection: Connection, edit inbox: Mailbox, data: Path) {
  proved require inbox.listing.marks.is_empty()

  // **Numbers hold steady.**
  claim identical(inbox.listing.messages, old inbox.listing.messages)

  // **Marked by DELE alone.**
  claim if succeeds { has_asked_marks(inbox.listing) }

  // RETR and TOP send the part that was asked for, of the message that has had its number since
  // sign-in.
  claim before send_message(_, _, message, part) {
    last next_line returned :command(command)
      and asked_for(command) is some((number, asked_part))
      and (old inbox.listing.messages).get(number - 1) == message
      and part == asked_part
  }

  claim if succeeds { send_message never failed }

  // **An account can be taken away.** No command counts, not even QUIT, until it's been confirmed.
  claim before answer(_, _, _) { was_password_current(old inbox.owner) }
  claim if succeeds { was_password_current(old inbox.owner) }

  // **One session goes on.** Nor does a command count once staff have replaced the folder.
  claim before answer(_, _, _) { was_found_in_place(old inbox.owner, data) }
  claim if succeeds { was_found_in_place(old inbox.owner, data) }

  loop {
    invariant has_asked_marks(inbox.listing)

    line = next_line(edit connection)

    // This goes for a bad line too, or someone who's shut out could keep the lock by sending those.
    confirm_account_and_folder(edit connection, inbox, data)
    match line {
      :command(:quit) => return
      :command(command) => answer(edit connection, edit inbox, command)
      :bad(bad_line) => reply(edit connection, bad_line.refusal)
    }
  }
}

// Ends the session if its password no longer counts, or its folder is no longer the mailbox.
fn confirm_account_and_folder(edit connection: Connection, inbox: Mailbox, data: Path) {
  // The folder comes last, since reading the account may wait.
  has_account = inbox.owner.is_password_current(data)
  if has_account and inbox.is_in_place(data) { return }

  lost = if has_account { "mailbox" } else { "account" }
  reply(edit connection, "-ERR can't confirm your {lost}, sign in again")
  connection.flush()
  connection.mark_idle()
  fail listener.EndReason.closed
}

fn answer(edit connection: Connection, edit inbox: Mailbox, command: Command) {
  // STAT and LIST report the listing as it stands.
  claim if succeeds and command is :stat {
    totals = inbox.listing.totals()
    any reply(_, line) returned _ { line == "+OK {totals.count} {totals.size}" }
  }

  claim if succeeds and command is :list(number) and inbox.listing.get(number) is some(message) {
    any reply(_, line) returned _ { line == "+OK {number} {message.size}" }
  }

  claim if succeeds and command is :list_all {
    any send_rows(_, rows) returned _ { rows == inbox.listing.rows() }
  }

  // UIDL gives the IDs of the messages that were listed at sign-in.
  claim if succeeds and command is :uidl(number) {
    any reply(_, line) returned _ {
      line == match inbox.listing.get(number) {
        some(message) => "+OK {number} {message.id()}"
        none => no_such_message
      }
    }
  }

  claim if succeeds and command is :uidl_all {
    any send_ids(_, listing) returned _ { identical(listing, inbox.listing) }
  }

  claim reply.calls.size + send_rows.calls.size + send_ids.calls.size <= 1

  // **Looking changes nothing.** No command does until QUIT, apart from the marks.
  claim never uses files except [files.read]

  match command {
    :stat => {
      totals = inbox.listing.totals()
      reply(edit connection, "+OK {totals.count} {totals.size}")
    }
    :list_all => send_rows(edit connection, inbox.listing.rows())
    :list(number) => reply(edit connection, "+OK {number} {numbered(inbox, number).size}")
    :uidl_all => send_ids(edit connection, inbox.listing)
    :uidl(number) => reply(edit connection, "+OK {number} {numbered(inbox, number).id()}")
    :retr(number) => send_message(edit connection, inbox, numbered(inbox, number), :whole)
    :top(number, body_lines) => {
      send_message(edit connection, inbox, numbered(inbox, number), :top(body_lines))
    }
    :dele(number) => {
      if not inbox.mark(number) { fail NoSuchMessage {} }
      reply(edit connection, "+OK marked")
    }
    :rset => {
      inbox.unmark_all()
      reply(edit connection, "+OK nothing is marked")
    }
    :capa => connection.send(capabilities)
    :noop => reply(edit connection, "+OK")
    :quit => {}  // Its reply has to wait for the sign-off.
    :user(_) | :pass(_) => reply(edit connection, "-ERR already signed in")
  } catch NoSuchMessage(_) {
    reply(edit connection, no_such_message)
  }
}

// No message has the number, or it's marked.
type NoSuchMessage {}

fn numbered(inbox: Mailbox, number: Int) -> read Message {
  inbox.listing.get(number) else fail NoSuchMessage {}
}

spec fn asked_for(command: Command) -> (Int, Part)? {
  match command {
    :retr(number) => (number, :whole)
    :top(number, body_lines) => (number, :top(body_lines))
    else => none
  }
}

// Whether the translator's password has been found to be their account's since the last line was
// read.
spec fn was_password_current(translator: Translator) -> Bool {
  after Connection.read_line(_, _) returned _ {
    any Translator.is_password_current(checked, _) returned true { checked == translator }
  }
}

// Whether their session's folder has been found in its place since the last line was read.
spec fn was_found_in_place(translator: Translator, data: Path) -> Bool {
  after Connection.read_line(_, _) returned _ {
    any Mailbox.is_in_place(inbox, root) returned true {
      inbox.owner == translator and root == data
    }
  }
}

// Whether the marks are just the messages' numbers that were given to DELE since the last RSET.
spec fn has_asked_marks(listing: Listing) -> Bool {
  every number: Int {
    listing.marks.has(number)
      == (1 <= number <= listing.messages.size
        and next_line returned :command(:dele(number))
        and after next_line(_) returned :command(:rset) {
          next_line returned :command(:dele(number))
        })
  }
}

fn send_rows(edit connection: Connection, rows: [Row]) {
  send_list(edit connection, rows.map(row => "{row.number} {row.size}\r\n"))
}

fn send_ids(edit connection: Connection, listing: Listing) {
  // There's a line for each of LIST's rows, with the ID of the message that has that number.
  claim before send_list(_, sent) {
    sent.size == listing.rows().size and every index, row in listing.rows() {
      listing.get(row.number) is some(message) and sent[index] == "{row.number} {message.id()}\r\n"
    }
  }

  lines = listing.rows().map(row => "{row.number} {listing.messages[row.number - 1].id()}\r\n")
  send_list(edit connection, lines)
}

// There's a line for each message, with its ending.
fn send_list(edit connection: Connection, lines: [Text]) {
  count = lines.size.with_noun("message", "messages")
  connection.send("+OK {count}\r\n{lines.join("")}{wire.terminator}")
}

fn send_message(edit connection: Connection, inbox: Mailbox, message: Message, part: Part) {
  // It's either refused or sent from its own file, and all of it is announced at its listed size.
  claim before send_text(_, opened, sent_part) {
    opened.message == message
      and sent_part == part
      and opened.file.name == inbox.folder.name_of(message.file.name)
      and last reply(_, line) returned _
      and line == if part is :whole { "+OK {message.size} octets" } else { preview_follows }
  }

  claim if succeeds { Mailbox.open_message failed _ or send_text returned _ }
  claim reply.calls.size <= 1 and send_text.calls.size <= 1
  claim never uses network except [reply, send_text]

  file = inbox.open_message(message) catch e {
    Log.line("can't open a message: {e}")
    return reply(edit connection, "-ERR that message can't be read now, sign in again")
  }

  match part {
    :whole => reply(edit connection, "+OK {message.size} octets")
    :top(_) => reply(edit connection, preview_follows)
  }

  _ = send_text(edit connection, file, part) catch io.Error(e) {
    // After +OK, hanging up is the only way to say that the message isn't whole.
    Log.line("can't finish sending a message: {e}")
    fail listener.EndReason.aborted
  }
}

// It reads the file to its end even for a preview, since only the checksum of all of it can show
// that it's the listed message. Other sessions run at each read.
fn send_text(edit connection: Connection, opened: MessageFile, part: Part) -> Transcript {
  // **A chapter arrives whole.** A mail program reads back all of the file from what was sent, or
  // for a preview, exactly the lines that it asked for. A note's heading comes first.
  claim every text: List<u8> {
    if succeeds and io.holds(opened.file.name, text) {
      wire.delivers(
        result.sent,
        excerpt.part_of(note.heading(opened.message.file.name) + text, part),
      )
    }
  }

  // **Never passed off as whole.** It's only ended once it has turned out to be the listed one.
  claim before wire.Encoder.finish(_) { message_file.was_read_as(opened.message) }
  claim before wire.Encoder.finish(_) {
    message_file.is_checksum_of_all(opened.file.name, opened.message.checksum)
  }

  // Until then only the encoder's output is sent, which can't look like an ending (`never_ends`).
  claim before Transcript.send(transcript, _, bytes) {
    wire.Encoder.finish returned _
      or (last wire.Encoder.add(encoder, _) returned _
        and encoder.output == transcript.sent + bytes)
  }

  claim never uses files except [files.read]
  claim never uses network except [Transcript.send]

  var chunks = opened.chunks(), cutter = excerpt.Cutter(part)
  var encoder = wire.Encoder(), transcript = Transcript {}
  heading = note.heading(opened.message.file.name)
  transcript.send(edit connection, encoder.add(heading[..cutter.add(heading)]))
  while chunks.advance() {
    invariant chunks.file.name == opened.file.name and transcript.sent == encoder.output
    invariant cutter.part == part and encoder.text == cutter.kept
    invariant cutter.text == heading + chunks.text
    invariant chunks.has_skipped_nothing()

    chunk = chunks.current()
    transcript.send(edit connection, encoder.add(chunk[..cutter.add(chunk)]))
  }

  transcript.send(edit connection, encoder.finish())
  transcript
}

// All that has been sent through it, for claims to speak of. It takes no memory.
type Transcript { sent: ProofOnly<List<u8>> = proof_only([]) }

fn Transcript.send(edit self, edit connection: Connection, bytes: [u8]) {
  claim if succeeds {
    Connection.send.calls.size == 1
      and any Connection.send(_, sent) returned _ { @sent == old @sent + sent }
  }

  connection.send(bytes)
  @sent = proof_only(@sent + bytes)
}
