// One client's connection, from the greeting to the sign-off.
import io
import server/listener { Connection }
import ./accounts { Translator }
import ./commands { answer }
import ./conversation { next_line, reply }
import ./download
import ./excerpt { Part }
import ./leases
import ./listing { Listing }
import ./login
import ./mailbox { Mailbox }
import ./protocol { Command }

pub fn run(edit connection: Connection, data: Path) {
  // **Only on QUIT.** Mail is only removed when the last line that was read says QUIT.
  claim before Mailbox.sign_off(_) {
    last Connection.read_line(_, _) returned line and protocol.parse(line) is some(:quit)
  }

  // It signs off with the marks that the translator's commands left.
  claim before Mailbox.sign_off(signed_off) {
    any answer_until_quit(_, answered) returned _ {
      identical(answered.listing, signed_off.listing)
    }
  }

  // **Passwords.** A mailbox only opens for the translator who has just signed in.
  claim before mailbox.open(_, owner) {
    last accounts.sign_in returned translator and translator.name == owner.name
  }

  claim answer_until_quit.calls.size <= 1
  claim never uses files except [files.read, mailbox.open, Mailbox.sign_off]

  // **A held file only holds up its owner.** No message is opened in a way that stops the others.
  claim never uses io.Folder.open except [leases.open]
  claim never uses io.Folder.is_open_for_writing except [leases.is_open_for_writing]

  reply(edit connection, "+OK mail drop ready")
  var inbox = login.sign_in(edit connection, data) else return
  connection.evict_when_full = :never
  reply(edit connection, "+OK signed in")
  answer_until_quit(edit connection, edit inbox, data)

  // If earlier replies are still held back and can't be sent, the translator keeps their mail.
  connection.flush()

  // The lock goes before the reply, so a client that signs straight back in finds it free.
  if inbox.sign_off() {
    reply(edit connection, "+OK goodbye")
  } else {
    reply(edit connection, "-ERR some deleted messages not removed")
  }
}

// RFC 1939's TRANSACTION state. It returns only for QUIT, and fails if the session ends otherwise.
fn answer_until_quit(edit connection: Connection, edit inbox: Mailbox, data: Path) {
  proved require inbox.listing.marks.is_empty()

  // **Numbers hold steady.**
  claim identical(inbox.listing.messages, old inbox.listing.messages)

  // **Marked by DELE alone.**
  claim if succeeds { has_asked_marks(inbox.listing) }

  // RETR and TOP send the part that was asked for, of the message that has had its number since
  // sign-in.
  claim before download.send_message(_, _, message, part) {
    last next_line returned :command(command)
      and asked_for(command) is some((number, asked_part))
      and (old inbox.listing.messages).get(number - 1) == message
      and part == asked_part
  }

  claim if succeeds { download.send_message never failed }

  // **An account can be taken away.** No command counts, not even QUIT, until it's been confirmed.
  claim before answer(_, _, _) { was_password_current(old inbox.owner) }
  claim if succeeds { was_password_current(old inbox.owner) }

  // **One session goes on.** Nor does a command count once staff have replaced the folder.
  claim before answer(_, _, _) { was_found_in_place(old inbox.owner, data) }
  claim if succeeds { was_found_in_place(old inbox.owner, data) }

  loop {
    invariant has_asked_marks(inbox.listing)

    line = next_line(edit connection)

    // This goes for a bad line too, or someone who's shut out could keep the lock by sending those.
    confirm_account_and_folder(edit connection, inbox, data)
    match line {
      :command(:quit) => return
      :command(command) => answer(edit connection, edit inbox, command)
      :bad(bad_line) => reply(edit connection, bad_line.refusal)
    }
  }
}

// Ends the session if its password no longer counts, or its folder is no longer the mailbox.
fn confirm_account_and_folder(edit connection: Connection, inbox: Mailbox, data: Path) {
  // The folder comes last, since reading the account may wait.
  has_account = inbox.owner.is_password_current(data)
  if has_account and inbox.is_in_place(data) { return }

  lost = if has_account { "mailbox" } else { "account" }
  reply(edit connection, "-ERR can't confirm your {lost}, sign in again")
  connection.flush()
  connection.mark_idle()
  fail listener.EndReason.closed
}

// ## What's proved

spec fn asked_for(command: Command) -> (Int, Part)? {
  match command {
    :retr(number) => (number, :whole)
    :top(number, body_lines) => (number, :top(body_lines))
    else => none
  }
}

// Whether the translator's password has been found to be their account's since the last line was
// read.
spec fn was_password_current(translator: Translator) -> Bool {
  after Connection.read_line(_, _) returned _ {
    any Translator.is_password_current(checked, _) returned true { checked == translator }
  }
}

// Whether their session's folder has been found in its place since the last line was read.
spec fn was_found_in_place(translator: Translator, data: Path) -> Bool {
  after Connection.read_line(_, _) returned _ {
    any Mailbox.is_in_place(inbox, root) returned true {
      inbox.owner == translator and root == data
    }
  }
}

// Whether the marks are just the messages' numbers that were given to DELE since the last RSET.
spec fn has_asked_marks(listing: Listing) -> Bool {
  every number: Int {
    listing.marks.has(number)
      == (1 <= number <= listing.messages.size
        and next_line returned :command(:dele(number))
        and after next_line(_) returned :command(:rset) {
          next_line returned :command(:dele(number))
        })
  }
}
