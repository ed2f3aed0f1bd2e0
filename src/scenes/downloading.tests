// RETR sends the listed message whole, or says that it can't.
import server/scenarios { remove_file, wait, write_bytes }
import ./helpers/client {
  ask, long_chapter_lines, mark, read_to_end, sign_in, sign_off, stall_in_long_chapter, try_sign_in,
}
import ./helpers/machine { with_mail, with_server }
import ./helpers/models { Awkward, plain_reply }
import ./helpers/replies { cannot_read, locked, no_such_message, signed_in }
import ./helpers/staff { chmod, deliver, files_left, password_of, revise_unseen }

test "RETR sends the message, with its leading periods doubled" with scenarios {
  with_mail(() => {
    deliver("4.eml", "")
    deliver("5.eml", "Subject: ch. 5\n\n.\n...and then\r\n.")
    sign_in("ann")
    expect ask("ann", "RETR 1") == "+OK 5 octets\r\none\r\n."
    expect ask("ann", "RETR 2") == "+OK 6 octets\r\n..two\r\n."
    expect ask("ann", "RETR 3") == "+OK 7 octets\r\nthree\r\n."
    expect ask("ann", "RETR 4") == "+OK 0 octets\r\n."
    expect ask("ann", "RETR 5")
      == "+OK 37 octets\r\nSubject: ch. 5\r\n\r\n..\r\n....and then\r\n..\r\n."
    for number in [0, 6] { expect ask("ann", "RETR {number}") == no_such_message }
  })
}

test "any file arrives as a plain model says" (bytes: List<Awkward>) with scenarios {
  with_server(() => {
    text = bytes.map(awkward => awkward.byte)
    deliver("1.eml", text)
    sign_in("ann")
    expect write_bytes("ann", "RETR 1\r\n", 5s).bytes() == plain_reply(text)
  })
}

test "a long chapter arrives whole, wherever its chunks end" with scenarios {
  with_server(() => {
    text = "x".repeat(each(0..3)) + ".\r\n".repeat(100_000)
    deliver("1.eml", text)
    sign_in("ann")
    expect write_bytes("ann", "RETR 1\r\n", 5s).bytes() == plain_reply(text)
  })
}

test "a revision that only its text gives away isn't sent under the old number" with scenarios {
  with_mail(() => {
    sign_in("ann")
    revise_unseen("1.eml", "uno\r\n")
    expect ask("ann", "RETR 1") == cannot_read
    sign_off("ann")
    sign_in("ann")
    expect ask("ann", "RETR 1") == "+OK 5 octets\r\nuno\r\n."
  })
}

test "a file whose permissions alone have changed is still the same message" with scenarios {
  with_mail(() => {
    sign_in("ann")
    chmod("data/mail/ann/1.eml", 0o400)
    expect ask("ann", "RETR 1") == "+OK 5 octets\r\none\r\n."
    mark(1)
    sign_off("ann")
    expect files_left() == ["2.eml", "3.eml"]
  })
}

test "a number never stands for a file that was changed after sign-in" with scenarios {
  with_mail(() => {
    sign_in("ann")
    deliver("1.eml", "uno\r\n")
    remove_file("data/mail/ann/2.eml")
    for number in [1, 2] { expect ask("ann", "RETR {number}") == cannot_read }

    expect ask("ann", "RETR 3") == "+OK 7 octets\r\nthree\r\n."
  })
}

type Rewrite = shorter | same_size | longer | unseen

test "a chapter that's rewritten on its way is never passed off as whole" with scenarios {
  with_server(() => {
    socket = stall_in_long_chapter("RETR 1\r\n")
    line = "A revised line of text\n"
    match each(Rewrite.all) {
      :shorter => deliver("long.eml", line)
      :same_size => deliver("long.eml", line.repeat(long_chapter_lines))
      :longer => deliver("long.eml", line.repeat(long_chapter_lines + 1))
      :unseen => revise_unseen("long.eml", line.repeat(long_chapter_lines))
    }

    var received = List<u8>()
    expect read_to_end(socket, edit received) fails _  // The connection is reset.
    expect received.contains("+OK 1200000 octets\r\nA line of the chapter.\r\n")
    expect not received.contains("\r\n.\r\n")
    sign_in("ann")
  })
}

test "a client that stops reading loses the lock at the idle limit" with scenarios {
  with_server(() => {
    _socket = stall_in_long_chapter("RETR 1\r\n")
    wait(590s, jumps: 3)
    expect try_sign_in("b", "ann", password_of("ann")) == locked
    wait(20s, jumps: 3)
    expect try_sign_in("b", "ann", password_of("ann")) == signed_in
  })
}
