// UIDL, and what does and doesn't change an ID. notes.tests has the IDs of notes.
import server/scenarios { power_loss, remove_file, start }
import ./helpers/client { ask, id_of, mark, send, sign_in, sign_off, try_sign_in }
import ./helpers/machine { Ending, interrupt, with_mail, with_server }
import ./helpers/replies { no_such_message, signed_in }
import ./helpers/staff { deliver, files_left, move, password_of, revise_unseen, set_time }

test "UIDL lists and refuses the numbers that LIST does" with scenarios {
  with_mail(() => {
    sign_in("ann")
    (one, two, three) = (id_of(1), id_of(2), id_of(3))
    expect ask("ann", "UIDL") == "+OK 3 messages\r\n1 {one}\r\n2 {two}\r\n3 {three}\r\n."
    mark(2)
    expect ask("ann", "UIDL") == "+OK 2 messages\r\n1 {one}\r\n3 {three}\r\n."
    for number in [0, 2, 4, Int.max_value()] {
      expect ask("ann", "UIDL {number}") == no_such_message
    }

    mark(1)
    mark(3)
    expect ask("ann", "UIDL") == "+OK 0 messages\r\n."
  })
}

// Mail programs already hold IDs like these. The second half is the published XXH64 of "abc".
test "an ID is written as it always was" with scenarios {
  with_server(() => {
    (seconds, start) = each((1_700_000_000, "000000006553f100"), (-1, "ffffffffffffffff"))
    deliver("1.eml", "abc")
    set_time("1.eml", seconds, 999_999_999)
    sign_in("ann")
    expect id_of(1) == "{start}44bc2cf5ad770999"
  })
}

test "two files share an ID just when they have the same bytes and second" with scenarios {
  with_server(() => {
    var files = List<(Text, Int)>()
    for seconds in [-1, 0, 1, 1 << 32, (1 << 32) + 1] {
      for nanos in [0, 999_999_999] {
        for text in ["", "a", "a\n", "a\r\n", "b\n"] {
          name = files.size.zero_pad(2)
          deliver(name, text)
          set_time(name, seconds, nanos)
          files.push((text, seconds))
        }
      }
    }

    sign_in("ann")
    ids = List.filled_by(files.size, index => id_of(index + 1))
    for i, file in files {
      for j, other in files { expect (ids[i] == ids[j]) == (file == other) }
    }
  })
}

test "a number keeps its ID from sign-in, whatever happens to its file" with scenarios {
  with_mail(() => {
    deliver("4.eml", "four\n")
    sign_in("ann")
    before = ask("ann", "UIDL")
    revise_unseen("1.eml", "uno\r\n")
    remove_file("data/mail/ann/2.eml")
    set_time("3.eml", 0)
    move("data/mail/ann/4.eml", "data/mail/ann/0.eml")
    expect ask("ann", "UIDL") == before
    for number in 1..=4 { expect before.contains("\n{number} {id_of(number)}\r") }
  })
}

test "IDs survive any ending of a session, and other messages' coming and going" with scenarios {
  with_mail(() => {
    sign_in("ann")
    before = [id_of(2), id_of(3)]
    interrupt(each(Ending.all))
    remove_file("data/mail/ann/1.eml")
    move("data/mail/ann/2.eml", "data/mail/ann/0.eml")
    deliver("4.eml", "four\n")
    expect try_sign_in("b", "ann", password_of("ann")) == signed_in
    expect [id_of(1, "b"), id_of(2, "b")] == before
  })
}

test "whatever fails during a sign-off, the messages that are left keep their IDs" with scenarios {
  with_mail(() => {
    sign_in("ann")
    ids = Map.of([1, 2, 3], number => (ask("ann", "RETR {number}"), id_of(number)))
    mark(1)
    mark(3)
    _ = simulate(() => send("ann", "QUIT\r\n"))
    power_loss()
    start([])
    expect try_sign_in("b", "ann", password_of("ann")) == signed_in
    for number in 1..=files_left().size {
      expect ids.get(ask("b", "RETR {number}")) == id_of(number, "b")
    }
  })
}

test "two computers that check after each of twelve chapters make 24 downloads" with scenarios {
  with_server(() => {
    var computers = [Set<Text>(), Set<Text>()], downloads = 0
    for chapter in 1..=12 {
      deliver("{chapter}.eml", "Chapter {chapter.zero_pad(2)}\n")
      for edit known in computers {
        sign_in("ann")
        for number in 1..=chapter {
          if not known.add(id_of(number)) { continue }
          expect ask("ann", "RETR {number}")
            == "+OK 12 octets\r\nChapter {chapter.zero_pad(2)}\r\n."
          downloads += 1
        }

        sign_off("ann")
      }
    }

    expect downloads == 24
  })
}
