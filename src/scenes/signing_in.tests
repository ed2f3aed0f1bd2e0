// USER, PASS and CAPA, and what someone without the password can find out.
import tasks
import server/scenarios { checkpoint, close, remove_file, write_file }
import ./helpers/client { ask, connect, send, sign_in, sign_off, try_sign_in }
import ./helpers/machine { all_files, with_server }
import ./helpers/replies { cannot_open, capabilities, signed_in, wrong_password }
import ./helpers/staff { deliver, link, password_of, remove_folder, try_password }

test "a translator signs in once, with their name in either case" with scenarios {
  with_server(() => {
    since = checkpoint()
    expect try_sign_in("a", "ANN", password_of("ann")) == signed_in
    expect ask("a", "NOOP") == "+OK"
    expect ask("a", "USER bo") == "-ERR already signed in"
    expect ask("a", "PASS {password_of("bo")}") == "-ERR already signed in"
    expect since.places_reached(password_of("ann")) == []
  })
}

test "a wrong password and an unknown name are refused alike, and lock nothing" with scenarios {
  with_server(() => {
    right = password_of("ann")
    for (name, password) in [
      ("ann", password_of("bo")),
      ("ann", ""),
      ("ann", right.upper_ascii()),
      ("ann", "{right} "),
      ("cy", right),
      ("../accounts/ann", right),
    ] {
      expect try_sign_in("a", name, password) == wrong_password
    }

    sign_in("ann")
  })
}

test "PASS has to follow USER" with scenarios {
  with_server(() => {
    connect("a")
    expect ask("a", "PASS {password_of("ann")}") == "-ERR send USER first"
    _ = ask("a", "USER ann")
    _ = ask("a", "NOOP")
    expect ask("a", "PASS {password_of("ann")}") == "-ERR send USER first"
  })
}

test "a command between USER and PASS cancels the USER, but a refused line doesn't" with scenarios {
  with_server(() => {
    pass = "PASS {password_of("ann")}"
    connect("a")
    for command in ["UIDL", "TOP 1 0"] {
      expect ask("a", "USER ann") == "+OK now send PASS"
      expect ask("a", command) == "-ERR sign in first"
      expect ask("a", pass) == "-ERR send USER first"
    }

    for name in ["bo", "ann"] { expect ask("a", "USER {name}") == "+OK now send PASS" }

    expect ask("a", "STLS") == "-ERR unknown command or wrong arguments"
    expect ask("a", "x".repeat(600)) == "-ERR that line is too long"
    expect ask("a", pass) == signed_in
  })
}

test "CAPA works at any time, and changes nothing about a sign-in" with scenarios {
  with_server(() => {
    connect("a")
    expect ask("a", "CAPA") == capabilities
    expect ask("a", "PASS {password_of("ann")}") == "-ERR send USER first"
    _ = ask("a", "USER ann")
    for _ in 0..2 { expect ask("a", "CAPA") == capabilities }

    expect ask("a", "PASS {password_of("ann")}") == signed_in
    expect ask("a", "CAPA") == capabilities
  })
}

test "a new password replaces the old one without a restart" with scenarios {
  with_server(() => {
    sign_in("ann")
    sign_off("ann")
    expect try_password("ann", "ein neues Paßwort") == 0
    expect try_sign_in("a", "ann", password_of("ann")) == wrong_password
    expect try_sign_in("a", "ann", "ein neues Paßwort") == signed_in
  })
}

test "removing an account stops sign-ins, even with a password that just worked" with scenarios {
  with_server(() => {
    sign_in("ann")
    sign_off("ann")
    remove_file("data/accounts/ann")
    expect try_sign_in("a", "ann", password_of("ann")) == wrong_password
  })
}

test "an empty or damaged account file lets nobody in" with scenarios {
  with_server(() => {
    damaged = each("", "garbage", "$argon2id$")
    write_file("data/accounts/ann", damaged)
    for password in ["", damaged, password_of("ann")] {
      expect try_sign_in("a", "ann", password).starts_with("-ERR")
    }
  })
}

// Everything that a stranger and bo are told, when they try what they can.
fn outsiders_replies() -> List<Text> {
  probes =
    "STAT\r\nLIST\r\nLIST 2\r\nUIDL\r\nUIDL 2\r\nRETR 1\r\nRETR 2\r\nTOP 2 0\r\nDELE 2\r\nRSET\r\n"
  [
    send("stranger", "{probes}USER ann\r\n{probes}USER ann\r\nPASS a guess\r\n{probes}"),
    send("bo", "USER bo\r\nPASS {password_of("bo")}\r\nUSER ann\r\n{probes}QUIT\r\n"),
  ]
}

type Secret = has_mail | is_signed_in | has_no_mailbox | has_a_link | has_no_account

test "no reply tells an outsider about ann's account, mail or session" with scenarios {
  with_server(() => {
    write_file("data/mail/bo/1.eml", "for bo\n")
    before = outsiders_replies()
    expect before[0].ends_with("{wrong_password}\r\n") and before[1].contains("for bo")
    match each(Secret.all) {
      :has_mail => for name in all_files { deliver(name, "for ann\n") }
      :is_signed_in => sign_in("ann")
      :has_no_mailbox => remove_folder("data/mail/ann")
      :has_a_link => {
        remove_folder("data/mail/ann")
        link("data/mail/ann", "bo")
      }
      :has_no_account => remove_file("data/accounts/ann")
    }

    for client in ["stranger", "bo"] { close(client) }

    expect outsiders_replies() == before
  })
}

test "a mailbox that's a link is refused and logged, wherever it leads" with scenarios {
  with_server(() => {
    write_file("data/mail/bo/1.eml", "for bo\n")
    write_file("data/mail/spare/1.eml", "for nobody\n")
    remove_folder("data/mail/ann")
    link("data/mail/ann", each("bo", "../mail/bo", "spare", ".", "../accounts", "ann", "gone"))
    since = checkpoint()
    expect try_sign_in("a", "ann", "a guess") == wrong_password
    expect try_sign_in("a", "ann", password_of("ann")) == cannot_open
    expect since.was_logged("mail/ann") and since.was_logged("link")

    // Nor does the refusal show whether the folder that it leads to is in use.
    sign_in("bo")
    expect try_sign_in("a", "ann", password_of("ann")) == cannot_open
    expect ask("bo", "STAT") == "+OK 1 8"
  })
}

test "guessing is slowed down" with scenarios {
  with_server(() => {
    replies = tasks.map_index(12, i => try_sign_in("guesser-{i}", "ann", "guess {i}"))
    expect replies.count(reply => reply == wrong_password) == 5
    expect replies.count(reply => reply == "-ERR can't check the password now, try again later")
      == 7
  })
}
