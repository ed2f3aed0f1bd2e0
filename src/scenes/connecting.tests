// The greeting, refused lines, the idle limit and a shutdown.
import server/scenarios { checkpoint, send_sigterm, wait, write_bytes }
import ./helpers/client { ask, connect, is_closed_in_silence, sign_in, sign_off }
import ./helpers/machine { with_server }
import ./helpers/staff { deliver }

test "a client is greeted, and may leave without signing in" with scenarios {
  with_server(() => {
    connect("a")
    reply = write_bytes("a", "QUIT\r\nNOOP\r\n", 1s)
    expect reply.bytes() == "+OK goodbye\r\n"
    expect reply.is_closed()
  })
}

test "a line that's refused leaves the connection open" with scenarios {
  with_server(() => {
    connect("a")
    for line in ["CAPA 1", "STLS", "AUTH PLAIN", "APOP ann 00", ""] {
      expect ask("a", line) == "-ERR unknown command or wrong arguments"
    }

    for line in [
      "STAT", "LIST", "LIST 1", "UIDL", "UIDL 1", "RETR 1", "TOP 1 0", "DELE 1", "NOOP", "RSET",
    ] {
      expect ask("a", line) == "-ERR sign in first"
    }

    expect ask("a", "x".repeat(5000) + "QUIT") == "-ERR that line is too long"
    expect ask("a", "QUIT") == "+OK goodbye"
  })
}

test "a line may have 512 bytes, and a longer one isn't carried out" with scenarios {
  with_server(() => {
    deliver("1.eml", "one\n")
    sign_in("ann")
    expect ask("ann", "NOOP" + " ".repeat(508)) == "+OK"
    expect ask("ann", "DELE 1" + " ".repeat(507)) == "-ERR that line is too long"
    expect ask("ann", "STAT") == "+OK 1 5"
    sign_off("ann")
  })
}

test "a translator is dropped after ten silent minutes" with scenarios {
  with_server(() => {
    sign_in("ann")
    wait(590s)
    expect ask("ann", "NOOP") == "+OK"
    wait(590s)
    expect not is_closed_in_silence("ann")
    wait(10s)
    expect is_closed_in_silence("ann")
  })
}

test "a shutdown doesn't wait for an idle client" with scenarios {
  with_server(() => {
    connect("a")
    since = checkpoint()
    send_sigterm()
    expect since.exit_codes() == [0]
    expect checkpoint().at - since.at < 1000
  })
}
