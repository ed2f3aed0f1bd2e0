// These tests run the real main on a simulated network, disk and clock.
import server/scenarios {
  checkpoint, count_writes_containing, main_host, read_file, run_command, send_sigterm, wait,
  write_bytes,
}

const greeting = "+OK mail drop ready\r\n"

fn with_server(scene: fn()) {
  scenarios.run(main, settings: ["serve", "--listen", "127.0.0.1:8090"], scene)
}

// Sends text on the named connection, which stays open, and returns what arrives.
fn send(client: Str, text: Str) -> Text { write_bytes(client, text, 5s).bytes().utf8_lossy() }

// Sends one command, and returns the reply without its last line ending.
fn ask(client: Str, command: Str) -> Text { send(client, "{command}\r\n").trim_suffix("\r\n") }

fn connect(client: Str) { expect send(client, "") == greeting }

fn is_closed_in_silence(client: Str) -> Bool {
  reply = write_bytes(client, "", 1s)
  reply.is_closed() and reply.bytes().is_empty()
}

// ## Connecting

test "a client is greeted, and may leave without signing in" with scenarios {
  with_server(() => {
    connect("a")
    reply = write_bytes("a", "QUIT\r\nNOOP\r\n", 1s)
    expect reply.bytes() == "+OK goodbye\r\n"
    expect reply.is_closed()
  })
}

test "a line that's refused leaves the connection open" with scenarios {
  with_server(() => {
    connect("a")
    for line in ["CAPA", "STLS", "AUTH PLAIN", "APOP ann 00", "UIDL", "TOP 1 0", ""] {
      expect ask("a", line) == "-ERR unknown command or wrong arguments"
    }

    for line in ["STAT", "LIST", "LIST 1", "RETR 1", "DELE 1", "NOOP", "RSET"] {
      expect ask("a", line) == "-ERR sign in first"
    }

    expect ask("a", "x".repeat(5000) + "QUIT") == "-ERR that line is too long"
    expect ask("a", "QUIT") == "+OK goodbye"
  })
}

test "a client is dropped after ten silent minutes" with scenarios {
  with_server(() => {
    connect("a")
    wait(590s)
    expect ask("a", "NOOP") == "-ERR sign in first"
    wait(590s)
    expect not is_closed_in_silence("a")
    wait(10s)
    expect is_closed_in_silence("a")
  })
}

test "a shutdown doesn't wait for an idle client" with scenarios {
  with_server(() => {
    connect("a")
    since = checkpoint()
    send_sigterm()
    expect since.exit_codes() == [0]
    expect checkpoint().at - since.at < 1000
  })
}

// ## Accounts

fn try_password(name: Str, password: Str) -> Int {
  run_command("set-password {name}", "{password}\n").exit_code
}

test "a new account gets a mailbox, and only its password's hash is saved" with scenarios {
  scenarios.run(main, autostart: false, () => {
    expect try_password("Ann", "quill and ink") == 0
    expect read_file("data/accounts/ann") is not none
    expect main_host().edit_disk(disk => disk.is_folder("data/mail/ann"))
    expect count_writes_containing("quill and ink") == 0
  })
}

test "a bad name or password makes no account" with scenarios {
  scenarios.run(main, autostart: false, () => {
    expect try_password("../ann", "quill and ink") == 2
    expect run_command("set-password ann").exit_code == 1
    for password in ["", "short", "password", "é".repeat(121)] {
      expect try_password("ann", password) == 1
    }

    expect read_file("data/accounts/ann") is none
    expect not main_host().edit_disk(disk => disk.is_folder("data/mail"))
  })
}
