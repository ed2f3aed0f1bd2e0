// Sending a message for RETR, or its start for TOP.
import io
import server/listener { Connection }
import ./conversation { reply }
import ./excerpt { Part }
import ./listing { Message }
import ./mailbox { Mailbox }
import ./message_file { MessageFile }
import ./note
import ./trouble { Trouble }
import ./wire

const preview_follows = "+OK top of message follows"

pub fn send_message(edit connection: Connection, inbox: Mailbox, message: Message, part: Part) {
  // It's either refused or sent from its own file, and all of it is announced at its listed size.
  claim before send_text(_, opened, sent_part) {
    opened.message == message
      and sent_part == part
      and opened.file.name == inbox.folder.name_of(message.file.name)
      and last reply(_, line) returned _
      and line == if part is :whole { "+OK {message.size} octets" } else { preview_follows }
  }

  claim if succeeds { Mailbox.open_message failed _ or send_text returned _ }
  claim reply.calls.size <= 1 and send_text.calls.size <= 1
  claim never uses network except [reply, send_text]

  file = inbox.open_message(message) catch e {
    Log.line("can't open a message: {e}")
    return reply(edit connection, "-ERR that message can't be read now, sign in again")
  }

  match part {
    :whole => reply(edit connection, "+OK {message.size} octets")
    :top(_) => reply(edit connection, preview_follows)
  }

  _ = send_text(edit connection, file, part) catch Trouble(e) {
    // After +OK, hanging up is the only way to say that the message isn't whole.
    Log.line("can't finish sending a message: {e}")
    fail listener.EndReason.aborted
  }
}

// It reads the file to its end even for a preview, since only the checksum of all of it can show
// that it's the listed message. Other sessions run at each read.
fn send_text(edit connection: Connection, opened: MessageFile, part: Part) -> Transcript {
  // **A chapter arrives whole.** A mail program reads back all of the file from what was sent, or
  // for a preview, exactly the lines that it asked for. A note's heading comes first.
  claim every text: List<u8> {
    if succeeds and io.holds(opened.file.name, text) {
      wire.delivers(
        result.sent,
        excerpt.part_of(note.heading(opened.message.file.name) + text, part),
      )
    }
  }

  // **Never passed off as whole.** It's only ended once it has turned out to be the listed one.
  claim before wire.Encoder.finish(_) { message_file.was_read_as(opened.message) }
  claim before wire.Encoder.finish(_) {
    message_file.is_checksum_of_all(opened.file.name, opened.message.checksum)
  }

  // Until then only the encoder's output is sent, which can't look like an ending (`never_ends`).
  claim before Transcript.send(transcript, _, bytes) {
    wire.Encoder.finish returned _
      or (last wire.Encoder.add(encoder, _) returned _
        and encoder.output == transcript.sent + bytes)
  }

  claim never uses files except [files.read]
  claim never uses network except [Transcript.send]

  var chunks = opened.chunks(), cutter = excerpt.Cutter(part)
  var encoder = wire.Encoder(), transcript = Transcript {}
  heading = note.heading(opened.message.file.name)
  transcript.send(edit connection, encoder.add(heading[..cutter.add(heading)]))
  while chunks.advance() {
    invariant chunks.file.name == opened.file.name and transcript.sent == encoder.output
    invariant cutter.part == part and encoder.text == cutter.kept
    invariant cutter.text == heading + chunks.text
    invariant chunks.has_skipped_nothing()

    chunk = chunks.current()
    transcript.send(edit connection, encoder.add(chunk[..cutter.add(chunk)]))
  }

  transcript.send(edit connection, encoder.finish())
  transcript
}

// All that has been sent through it, for claims to speak of. It takes no memory.
type Transcript { sent: ProofOnly<List<u8>> = proof_only([]) }

fn Transcript.send(edit self, edit connection: Connection, bytes: [u8]) {
  claim if succeeds {
    Connection.send.calls.size == 1
      and any Connection.send(_, sent) returned _ { @sent == old @sent + sent }
  }

  connection.send(bytes)
  @sent = proof_only(@sent + bytes)
}
