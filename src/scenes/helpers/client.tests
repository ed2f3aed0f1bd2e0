// What a mail program does. Each connection has a name, which is ann where none is given.
import net
import server/scenarios { wait, write_bytes }
import ./replies { greeting, signed_in }
import ./staff { deliver, password_of }

// ## Lines

// Sends text on the named connection, which stays open, and returns what arrives.
pub fn send(client: Str, text: Str) -> Text { write_bytes(client, text, 5s).bytes().utf8_lossy() }

// Sends one command, and returns the reply without its last line ending.
pub fn ask(client: Str, command: Str) -> Text { send(client, "{command}\r\n").trim_suffix("\r\n") }

pub fn connect(client: Str) { expect send(client, "") == "{greeting}\r\n" }

pub fn is_closed_in_silence(client: Str) -> Bool {
  reply = write_bytes(client, "", 1s)
  reply.is_closed() and reply.bytes().is_empty()
}

// A line of every kind, including those that aren't commands.
pub fn any_line() -> Text {
  each(
    "STAT",
    "LIST",
    "LIST 2",
    "UIDL",
    "UIDL 2",
    "RETR 2",
    "TOP 2 0",
    "DELE 2",
    "NOOP",
    "RSET",
    "QUIT",
    "USER ann",
    "PASS guess",
    "CAPA",
    "XTND",
    "",
    "x".repeat(600),
  )
}

// ## Sessions

// Opens a new connection, and returns the reply to PASS. The server has to hang up after a refusal.
pub fn try_sign_in(client: Str, name: Str, password: Str) -> Text {
  connect(client)
  expect ask(client, "USER {name}") == "+OK now send PASS"
  reply = write_bytes(client, "PASS {password}\r\n", 5s)
  line = reply.bytes().utf8_lossy().trim_suffix("\r\n")
  expect reply.is_closed() == (line != signed_in)
  line
}

// Signs in on the connection that has the translator's name.
pub fn sign_in(name: Str) {
  expect try_sign_in(name, name, password_of(name)) == signed_in
}

pub fn sign_off(client: Str) {
  reply = write_bytes(client, "QUIT\r\n", 5s)
  expect reply.bytes() == "+OK goodbye\r\n"
  expect reply.is_closed()
}

pub fn mark(number: Int) { expect ask("ann", "DELE {number}") == "+OK marked" }

// The ID of the message that has this number in the client's session.
pub fn id_of(number: Int, client: Str = "ann") -> Text {
  id = ask(client, "UIDL {number}").strip_prefix("+OK {number} ") else panic("UIDL was refused")
  expect 1 <= id.size <= 70 and id.bytes.all(byte => byte is '!'..='~')
  id
}

// Does what a mail program does, and returns the replies to RETR.
pub fn collect_all() -> List<Text> {
  sign_in("ann")
  var replies = List<Text>()
  while ask("ann", "STAT") != "+OK 0 0" {
    replies.push(send("ann", "RETR {replies.size + 1}\r\n"))
    mark(replies.size)
  }

  sign_off("ann")
  replies
}

// ## A client that stops reading

pub const long_chapter_lines = 50_000

pub fn long_chapter() -> Text { "A line of the chapter.\n".repeat(long_chapter_lines) }

// Sends the commands and reads nothing, which leaves the server in the middle of a long chapter.
pub fn stall_in_long_chapter(commands: Str, text: Str = long_chapter()) -> net.Conn {
  deliver("long.eml", text)
  socket = net.connect("127.0.0.1", 8090)
  socket.add("USER ann\r\nPASS {password_of("ann")}\r\n{commands}".bytes)
  wait(1s)
  socket
}

pub fn read_to_end(socket: net.Conn, edit received: List<u8>) {
  while socket.next() is some(chunk) { received.append(chunk) }
}
