// A client has one minute to sign in.
import net
import tasks
import server/scenarios { main_host, set_disk_fault, wait, write_bytes, write_bytes_until }
import /src/main
import ./helpers/client { ask, connect, is_closed_in_silence, read_to_end, send, sign_in, sign_off }
import ./helpers/machine { with_mail, with_room_for_two, with_server }
import ./helpers/replies { capabilities, signed_in, wrong_password }
import ./helpers/staff { password_of }

// Sends the text every two seconds until the server hangs up, and returns how long that took.
fn keep_sending(client: Str, text: Str, usual_reply: Str) -> Duration {
  connect(client)
  greeted = Clock.monotonic()
  while Clock.monotonic() - greeted < 2m {
    reply = write_bytes_until(client, text, 2s, so_far => so_far.is_closed())
    expect reply.bytes() == usual_reply or (reply.is_closed() and reply.bytes().is_empty())
    if reply.is_closed() { break }
  }

  Clock.monotonic() - greeted
}

test "strangers who keep talking are dropped after a minute" with scenarios {
  with_server(() => {
    strangers = [
      ("XTND\r\n", "-ERR unknown command or wrong arguments\r\n"),
      ("CAPA\r\n", "{capabilities}\r\n"),
      ("USER ann\r\n", "+OK now send PASS\r\n"),
      ("x", ""),
    ]
    stays = tasks.map(strangers, ((text, usual_reply)) => keep_sending(text, text, usual_reply))
    for stay in stays { expect 59s < stay < 61s }
  })
}

table Chatter | text: Str {
  unknown     | "XTND\r\n"
  capa        | "CAPA\r\n"
  user        | "USER ann\r\n"
  lone_pass   | "\r\nNOOP\r\nPASS a guess\r\n"
  too_early   | "STAT\r\n"
  letter      | "x"
  long_run    | long_run
}

const long_run: Text = "x".repeat(600)

type QuarterSeconds = Int where 0 <= it <= 55
type Chat = List<(QuarterSeconds, Chatter)> where it.size <= 8

// Connects, and chats until that long after the greeting. What's due any later isn't sent.
fn chat_for(client: Str, chat: Chat, time: Duration) {
  connect(client)
  end = Clock.monotonic() + time
  for (pause, chatter) in chat {
    if Clock.monotonic() + pause * 250ms + 1s > end { break }
    wait(pause * 250ms)
    expect not write_bytes(client, chatter.text, 500ms).is_closed()
  }

  wait(end - Clock.monotonic())
}

test "whatever a stranger sends, and when, it gets one minute" (chat: Chat) with scenarios {
  with_server(() => {
    chat_for("a", chat, 58s)
    expect not is_closed_in_silence("a")
    expect not write_bytes("a", "x", 500ms).is_closed()
    expect is_closed_in_silence("a")
  })
}

test "whoever signs in within the minute is free of it" (chat: Chat) with scenarios {
  with_mail(() => {
    chat_for("ann", chat, each(1s, 55s, 59s))
    expect send("ann", "\r\nUSER ann\r\n").ends_with("+OK now send PASS\r\n")
    expect ask("ann", "PASS {password_of("ann")}") == signed_in
    wait(5m)
    expect ask("ann", "STAT") == "+OK 3 18"
    sign_off("ann")
  })
}

// Sends this many empty lines, which are refused at 41 bytes each, and then the text. It reads
// nothing, so the server's sends wait once 64 KB is unread. The server can hold back as much again,
// so with the lines in two batches, it may read the text before it finds that out.
fn send_without_reading(line_count: Int, text: Str) -> net.Conn {
  socket = net.connect("127.0.0.1", 8090)
  socket.add("\n".repeat(1000).bytes)
  wait(100ms)
  socket.add(("\n".repeat(line_count - 1000) + text).bytes)
  socket
}

test "a stranger who doesn't read loses its place, whichever reply is stuck" with scenarios {
  with_room_for_two(() => {
    sign_in("ann")
    last_words = each("", "QUIT\r\n", "USER bo\r\nPASS a guess\r\n") + each("", "NOOP\r\n")
    _socket = send_without_reading(each(1597, 1598, 2000, 3000, 10_000), last_words)
    wait(62s)
    connect("newcomer")
  })
}

test "a PASS that came in time is answered, however long that takes" with scenarios {
  with_mail(() => {
    right = password_of("ann")
    (slow_path, password, expected) = each(
      ("data/accounts/ann", right, signed_in),
      ("data/accounts/ann", "a guess", wrong_password),
      ("data/mail/ann", right, signed_in),
    )
    chat_for("ann", [], 55s)
    _ = ask("ann", "USER ann")
    set_disk_fault(:stalled(slow_path))
    expect write_bytes("ann", "PASS {password}\r\n", 20s).bytes().is_empty()
    set_disk_fault(:ok)
    expect send("ann", "") == "{expected}\r\n"
  })
}

test "a PASS that came in time is answered, even if the server only wakes later" with scenarios {
  with_mail(() => {
    chat_for("ann", [], 55s)
    main_host().pause(10s)
    login = "USER ann\r\nPASS {password_of("ann")}\r\n"
    reply = write_bytes_until("ann", login, 15s, so_far => so_far.is_closed())
    expect reply.bytes().utf8_lossy() == "+OK now send PASS\r\n{signed_in}\r\n"
  })
}

test "the right PASS is answered even if its client only reads after the minute" with scenarios {
  with_mail(() => {
    socket = send_without_reading(2000, "USER ann\r\nPASS {password_of("ann")}\r\nQUIT\r\n")
    wait(2m)
    var received = List<u8>()
    read_to_end(socket, edit received)
    expect received.ends_with("{signed_in}\r\n+OK goodbye\r\n")
  })
}

test "a shorter idle limit still applies before sign-in" with scenarios {
  settings: List<Str> = ["serve", "--listen", "127.0.0.1:8090", "--idle-limit", "10s"]
  scenarios.run(main.main, settings: settings, () => {
    chat_for("a", [], 8500ms)
    expect not is_closed_in_silence("a")
    expect is_closed_in_silence("a")
  })
}
