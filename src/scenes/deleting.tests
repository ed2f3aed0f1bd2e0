// DELE, RSET and QUIT remove what was marked, and never a revision.
import io
import tasks
import server/scenarios { checkpoint, main_host, power_loss, read_file, remove_file, start, wait }
import ./helpers/client {
  ask, connect, id_of, mark, send, sign_in, sign_off, stall_in_long_chapter, try_sign_in,
}
import ./helpers/machine {
  Ending, all_files, fail_disk_call, has_disk_call_failed, interrupt, max_disk_calls, with_mail,
  with_server,
}
import ./helpers/replies {
  account_changed, locked, mailbox_replaced, no_such_message, not_all_removed, signed_in,
}
import ./helpers/staff { chmod, deliver, files_left, move, password_of, revise_unseen }

test "a marked message is hidden, and the others keep their numbers" with scenarios {
  with_mail(() => {
    sign_in("ann")
    mark(2)
    deliver("0.eml", "a new chapter\n")
    expect ask("ann", "STAT") == "+OK 2 12"
    expect ask("ann", "LIST") == "+OK 2 messages\r\n1 5\r\n3 7\r\n."
    expect ask("ann", "RETR 3") == "+OK 7 octets\r\nthree\r\n."
    for command in ["LIST 2", "RETR 2", "TOP 2 0", "DELE 2", "DELE 0", "DELE 4"] {
      expect ask("ann", command) == no_such_message
    }
  })
}

test "QUIT removes just the marked messages, for good" with scenarios {
  with_mail(() => {
    sign_in("ann")
    mark(1)
    mark(3)
    expect files_left() == all_files
    deliver("0.eml", "a new chapter\n")
    sign_off("ann")
    power_loss()
    expect files_left() == ["0.eml", "2.eml"]
    expect read_file("data/mail/bo/1.eml") == "for bo\n"
  })
}

test "RSET takes back every mark" with scenarios {
  with_mail(() => {
    sign_in("ann")
    mark(1)
    mark(2)
    expect ask("ann", "RSET") == "+OK nothing is marked"
    expect ask("ann", "STAT") == "+OK 3 18"
    sign_off("ann")
    expect files_left() == all_files
  })
}

test "no other ending removes anything, or passes its marks on" with scenarios {
  with_mail(() => {
    sign_in("ann")
    mark(1)
    interrupt(each(Ending.all))
    expect try_sign_in("b", "ann", password_of("ann")) == signed_in
    sign_off("b")
    expect files_left() == all_files
  })
}

test "someone else's QUIT removes nothing" with scenarios {
  with_mail(() => {
    sign_in("ann")
    mark(1)
    connect("b")
    _ = ask("b", "USER ann")
    sign_off("b")
    sign_in("bo")
    sign_off("bo")
    expect files_left() == all_files
  })
}

test "a download that breaks off cancels the commands sent behind it" with scenarios {
  with_server(() => {
    _ = stall_in_long_chapter("RETR 1\r\nDELE 1\r\nQUIT\r\n")
    wait(1s)
    sign_in("ann")
    expect files_left() == ["long.eml"]
  })
}

test "a revision that arrives under a marked message's name is kept" with scenarios {
  with_mail(() => {
    sign_in("ann")
    mark(1)
    mark(2)
    deliver("1.eml", "uno\r\n")
    remove_file("data/mail/ann/2.eml")
    sign_off("ann")
    expect files_left() == ["1.eml", "3.eml"]
  })
}

test "a marked file that staff rename stays, with its ID, and QUIT still says +OK" with scenarios {
  with_server(() => {
    deliver("1.eml", "one\n")
    sign_in("ann")
    id = id_of(1)
    mark(1)
    move("data/mail/ann/1.eml", "data/mail/ann/01.eml")
    sign_off("ann")
    expect files_left() == ["01.eml"]
    sign_in("ann")
    expect id_of(1) == id
    sign_off("ann")
  })
}

test "a revision that only its text gives away is kept" with scenarios {
  with_mail(() => {
    sign_in("ann")
    mark(1)
    mark(2)
    revise_unseen("1.eml", "uno\r\n")
    sign_off("ann")
    expect files_left() == ["1.eml", "3.eml"]
    expect read_file("data/mail/ann/1.eml") == "uno\r\n"
  })
}

test "a revision of just the last line of a long chapter is kept" with scenarios {
  with_server(() => {
    start = "x".repeat(300_000 - 7) + "\n"
    deliver("2.eml", "two\n")
    deliver("3.eml", "{start}draft\n")
    sign_in("ann")
    mark(2)
    revise_unseen("3.eml", "{start}final\n")
    sign_off("ann")
    sign_in("ann")
    expect send("ann", "RETR 2\r\n").ends_with("\r\nfinal\r\n.\r\n")
  })
}

test "a marked file that staff have opened to revise is kept" with scenarios {
  with_mail(() => {
    sign_in("ann")
    mark(1)
    mark(2)
    revising = main_host().run_function(() => io.open_to_write("data/mail/ann/1.eml"))
    reply = ask("ann", "QUIT")
    main_host().run_function(() => revising.add("and a correction\n"))
    expect files_left() == ["1.eml", "3.eml"]
    expect read_file("data/mail/ann/1.eml") == "one\r\nand a correction\n"
    expect reply == not_all_removed
  })
}

test "a marked file that can't be read to check it is kept, under its own name" with scenarios {
  with_mail(() => {
    sign_in("ann")
    mark(1)
    mark(2)
    chmod("data/mail/ann/1.eml", 0)
    expect ask("ann", "QUIT") == not_all_removed
    expect files_left() == ["1.eml", "3.eml"]
  })
}

test "whichever call fails on a file during QUIT, the other marked one goes" with scenarios {
  with_mail(() => {
    sign_in("ann")
    mark(1)
    mark(3)
    since = checkpoint()
    working_calls = each(0..=max_disk_calls)
    fail_disk_call(working_calls)
    reply = send("ann", "QUIT\r\n")
    if has_disk_call_failed() { expect working_calls < max_disk_calls }

    if reply == "{account_changed}\r\n" or reply == "{mailbox_replaced}\r\n" {
      expect files_left() == all_files
    } else if since.was_logged("can't remove a message") {
      expect reply == "{not_all_removed}\r\n"
      expect files_left() == ["1.eml", "2.eml"] or files_left() == ["2.eml", "3.eml"]
    } else {
      expect files_left() == ["2.eml"]
    }
  })
}

test "a revision that arrives during the sign-off is kept" with scenarios {
  with_mail(() => {
    sign_in("ann")
    mark(1)
    _ = simulate(only: [], () => {
      tasks.all(
        () => sign_off("ann"),
        () => {
          main_host().run_function(() => io.save("data/mail/ann/1.eml", "revised\n"))
        },
      )
    })

    expect files_left() == all_files
    expect read_file("data/mail/ann/1.eml") == "revised\n"
  })
}

test "a sign-in that races a sign-off never sees it half done" with scenarios {
  with_mail(() => {
    sign_in("ann")
    mark(1)
    mark(3)
    connect("b")
    _ = ask("b", "USER ann")
    (_, replies) = simulate(only: [], () => {
      tasks.all(() => sign_off("ann"), () => send("b", "PASS {password_of("ann")}\r\nSTAT\r\n"))
    })

    expect replies == "{locked}\r\n" or replies == "{signed_in}\r\n+OK 1 6\r\n"
    expect files_left() == ["2.eml"]
  })
}

test "QUIT says so if it can't remove a message, and still frees the lock" with scenarios {
  with_mail(() => {
    sign_in("ann")
    mark(1)
    chmod("data/mail/ann", 0o500)
    expect ask("ann", "QUIT") == not_all_removed
    sign_in("ann")
    expect files_left() == all_files
  })
}

test "whatever fails, unmarked mail stays whole, and a confirmed sign-off holds" with scenarios {
  with_mail(() => {
    since = checkpoint()
    replies = simulate(() => {
      send("ann", "USER ann\r\nPASS {password_of("ann")}\r\nDELE 1\r\nDELE 3\r\nQUIT\r\n")
    })

    power_loss()
    start([])

    // A file that the disk failed to read at sign-in had no number.
    left_out = since.log_lines().filter(line => line.contains("leaving out"))
    numbered = all_files.filter(name => not left_out.any(line => line.contains(name)))
    unmarked = all_files.filter(name => numbered.get(0) != name and numbered.get(2) != name)
    for (name, text) in [("1.eml", "one\r\n"), ("2.eml", ".two\n"), ("3.eml", "three")] {
      if unmarked.has(name) { expect read_file("data/mail/ann/{name}") == text }
    }

    if replies.ends_with("+OK goodbye\r\n") { expect files_left() == unmarked }
    expect try_sign_in("b", "ann", password_of("ann")) == signed_in
  })
}

test "whatever fails during a sign-off, a revision survives under some name" with scenarios {
  with_mail(() => {
    sign_in("ann")
    mark(1)
    revise_unseen("1.eml", "uno\r\n")
    main_host().run_function(() => io.sync("data/mail/ann/1.eml"))
    _ = simulate(() => send("ann", "QUIT\r\n"))
    power_loss()
    texts = files_left().filter_map(name => read_file("data/mail/ann/{name}"))
    expect texts.sorted() == [".two\n", "three", "uno\r\n"]
  })
}
