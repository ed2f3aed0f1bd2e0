// TOP sends the start of the listed message, or says that it can't.
import io
import tasks
import server/scenarios { main_host, remove_file, write_bytes }
import ./helpers/client {
  ask, long_chapter, read_to_end, send, sign_in, sign_off, stall_in_long_chapter,
}
import ./helpers/machine { with_mail, with_server }
import ./helpers/models { Awkward, plain_preview }
import ./helpers/replies { cannot_read, top_follows }
import ./helpers/staff { chmod, deliver, files_left, move, revise_unseen }

test "any file is previewed as a plain model says" (bytes: List<Awkward>) with scenarios {
  with_server(() => {
    text = bytes.map(awkward => awkward.byte)
    deliver("1.eml", text)
    sign_in("ann")
    for count in [0, 1, 2, 3, Int.max_value()] {
      expect write_bytes("ann", "TOP 1 {count}\r\n", 5s).bytes() == plain_preview(text, count)
    }
  })
}

test "a preview is the same wherever its chunks end" with scenarios {
  with_server(() => {
    text = "x".repeat((256 << 10) - each(0..=10)) + "\r\n\r\n.a\r\n.b\r\n" + "c\n".repeat(150_000)
    deliver("1.eml", text)
    sign_in("ann")
    for count in [0, 1] {
      expect write_bytes("ann", "TOP 1 {count}\r\n", 5s).bytes() == plain_preview(text, count)
    }
  })
}

test "TOP refuses a file that has changed or gone, even past the lines asked for" with scenarios {
  with_mail(() => {
    start = "Subject: Four\n\n{"x".repeat(each(1, 300_000))}\n"
    for name in ["4.eml", "5.eml", "6.eml"] { deliver(name, "{start}draft\n") }

    sign_in("ann")
    remove_file("data/mail/ann/1.eml")
    move("data/mail/ann/2.eml", "data/mail/ann/two.eml")
    revise_unseen("4.eml", "{start}final\n")
    deliver("5.eml", "{start}draft\nand more\n")
    chmod("data/mail/ann/6.eml", 0o400)
    for number in [1, 2, 4, 5] { expect ask("ann", "TOP {number} 0") == cannot_read }

    expect ask("ann", "TOP 6 0") == "{top_follows}\r\nSubject: Four\r\n\r\n."
  })
}

test "a preview isn't finished if its file's last line is revised meanwhile" with scenarios {
  with_server(() => {
    start = "Subject: Long\n\n" + long_chapter()
    socket = stall_in_long_chapter("TOP 1 20000\r\nDELE 1\r\nQUIT\r\n", "{start}draft\n")
    revise_unseen("long.eml", "{start}final\n")

    var received = List<u8>()
    expect read_to_end(socket, edit received) fails _  // The connection is reset.
    expect received.contains("{top_follows}\r\nSubject: Long\r\n\r\nA line of the chapter.\r\n")
    expect not received.contains("\r\n.\r\n")
    expect files_left() == ["long.eml"]
  })
}

test "a preview that races a revision is either the listed text or unfinished" with scenarios {
  with_server(() => {
    deliver("1.eml", "Subject: draft\n\nText\n")
    sign_in("ann")
    (reply, _) = simulate(only: [], () => {
      tasks.all(() => send("ann", "TOP 1 0\r\n"), () => revise_unseen("1.eml", "Subject: final"))
    })

    if reply.ends_with("\r\n.\r\n") {
      expect reply == "{top_follows}\r\nSubject: draft\r\n\r\n.\r\n"
    }
  })
}

test "looking at mail changes no file, and marks nothing" with scenarios {
  with_mail(() => {
    before = main_host().run_function(() => io.Folder.open_to_read("data/mail/ann").list())
    sign_in("ann")
    for command in ["CAPA", "UIDL", "UIDL 1", "TOP 1 0", "TOP 2 9", "RETR 3"] {
      expect ask("ann", command).starts_with("+OK")
    }

    expect ask("ann", "STAT") == "+OK 3 18"
    sign_off("ann")
    expect main_host().run_function(() => io.Folder.open_to_read("data/mail/ann").list()) == before
  })
}
