// Files whose names end in .txt: their headers, subjects and IDs.
import io
import tasks
import server/scenarios { main_host, power_loss, read_file, start, write_bytes }
import ./helpers/client { ask, collect_all, id_of, mark, send, sign_in, sign_off, try_sign_in }
import ./helpers/machine { with_server }
import ./helpers/models { Awkward, other_headers, plain_note, plain_preview, plain_reply }
import ./helpers/replies { cannot_read, signed_in }
import ./helpers/staff { deliver, files_left, move, password_of, revise_unseen, set_time }

test "a note is sent with headers, which count toward its size" with scenarios {
  with_server(() => {
    deliver("Page 12.txt", "Ann: farm or court?\n")
    deliver("Call me.TXT", "")
    deliver("notes.txt.bak", "x\n")
    deliver(".draft.txt", "x\n")
    deliver(".txt", "x\n")
    sign_in("ann")
    expect ask("ann", "STAT") == "+OK 3 250"
    expect ask("ann", "LIST") == "+OK 3 messages\r\n1 134\r\n2 113\r\n3 3\r\n."
    expect ask("ann", "RETR 1")
      == "+OK 134 octets\r\nSubject: Page 12\r\n{other_headers}Ann: farm or court?\r\n."
    expect ask("ann", "RETR 2") == "+OK 113 octets\r\nSubject: Call me\r\n{other_headers}."
    expect ask("ann", "RETR 3") == "+OK 3 octets\r\nx\r\n."
    expect read_file("data/mail/ann/Page 12.txt") == "Ann: farm or court?\n"
  })
}

test "any note is sent and previewed as a plain model says" (bytes: List<Awkward>) with scenarios {
  with_server(() => {
    text = bytes.map(awkward => awkward.byte)
    deliver("a\r\n.\r\n\r\nb.txt", text)
    message = plain_note("a  .    b", text)
    sign_in("ann")
    expect write_bytes("ann", "RETR 1\r\n", 5s).bytes() == plain_reply(message)
    for count in [0, 1, 2, 3, Int.max_value()] {
      expect write_bytes("ann", "TOP 1 {count}\r\n", 5s).bytes() == plain_preview(message, count)
    }
  })
}

test "a note that's renamed during a session gets its new subject in the next" with scenarios {
  with_server(() => {
    deliver("Page 12.txt", "farm?\n")
    sign_in("ann")
    move("data/mail/ann/Page 12.txt", "data/mail/ann/Page 121.txt")
    expect ask("ann", "LIST 1") == "+OK 1 120"
    for command in ["RETR 1", "TOP 1 0"] { expect ask("ann", command) == cannot_read }

    mark(1)
    sign_off("ann")
    expect collect_all() == [plain_reply(plain_note("Page 121", "farm?\n")).utf8_lossy()]
    expect files_left() == []
  })
}

// The first 32 digits are those of any file. The rest is the XXH64 of the heading.
test "a note's ID is written as it always was" with scenarios {
  with_server(() => {
    deliver("Page 12.txt", "abc")
    set_time("Page 12.txt", 1_700_000_000)
    sign_in("ann")
    expect id_of(1) == "000000006553f10044bc2cf5ad770999deb0e50b85cbada3"
  })
}

test "a rename changes an ID just when it changes what's sent" with scenarios {
  with_server(() => {
    names = ["a b.txt", "a b.TXT", "a\tb.txt", "A b.txt", "a b.txt.txt", "a b.eml", "a b"]
    var seen = List<(Text, Text)>()
    deliver(".new", each("", "farm?\n"))
    for name in names {
      move("data/mail/ann/{files_left()[0]}", "data/mail/ann/{name}")
      sign_in("ann")
      seen.push((id_of(1), ask("ann", "RETR 1")))
      sign_off("ann")
    }

    expect Set.of(seen.map(((id, _)) => id)).size == 4
    for (id, sent) in seen {
      for (other_id, other_sent) in seen { expect (id == other_id) == (sent == other_sent) }
    }
  })
}

test "a note that's revised or resent under the same subject gets a new ID" with scenarios {
  with_server(() => {
    deliver("Page 12.txt", "farm?\n")
    sign_in("ann")
    before = id_of(1)
    sign_off("ann")
    if each(false, true) {
      revise_unseen("Page 12.txt", "yard?\n")
    } else {
      set_time("Page 12.txt", 1)
    }

    sign_in("ann")
    expect id_of(1) != before
  })
}

test "whatever fails during a sign-off, a note that's left has the same text and ID"
    with scenarios {
  with_server(() => {
    deliver("Page 12.TXT", "Ann: farm or court?\n")
    sign_in("ann")
    (sent, id) = (ask("ann", "RETR 1"), id_of(1))
    mark(1)
    _ = simulate(() => send("ann", "QUIT\r\n"))
    power_loss()
    start([])
    expect try_sign_in("b", "ann", password_of("ann")) == signed_in
    for number in 1..=files_left().size {
      expect (ask("b", "RETR {number}"), id_of(number, "b")) == (sent, id)
    }
  })
}

test "a note with the longest name is removed, but not a revision that races that" with scenarios {
  with_server(() => {
    name = "{"€".repeat(83)}ab.txt"
    deliver(name, "farm?\n")
    expect collect_all().size == 1
    expect files_left() == []

    deliver(name, "farm?\n")
    sign_in("ann")
    mark(1)
    _ = simulate(only: [], () => {
      tasks.all(
        () => sign_off("ann"),
        () => main_host().run_function(() => io.save("data/mail/ann/{name}", "yard?\n")),
      )
    })

    expect files_left() == [name]
    expect read_file("data/mail/ann/{name}") == "yard?\n"
  })
}
