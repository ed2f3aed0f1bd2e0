// STAT and LIST: which files are messages, and their sizes and order.
import file_details
import server/scenarios { main_host, read_file, remove_file }
import ./helpers/client { ask, mark, sign_in, sign_off }
import ./helpers/machine { all_files, with_mail, with_server }
import ./helpers/replies { cannot_read, no_such_message }
import ./helpers/staff { deliver, files_left, link, set_time }

test "STAT and LIST give the sizes that will arrive" with scenarios {
  with_mail(() => {
    sign_in("ann")
    expect ask("ann", "STAT") == "+OK 3 18"
    expect ask("ann", "LIST") == "+OK 3 messages\r\n1 5\r\n2 6\r\n3 7\r\n."
    expect ask("ann", "LIST 2") == "+OK 2 6"
    for number in [0, 4, Int.max_value()] { expect ask("ann", "LIST {number}") == no_such_message }

    sign_in("bo")
    expect ask("bo", "STAT") == "+OK 1 8"
  })
}

test "hidden files and folders aren't messages" with scenarios {
  with_server(() => {
    deliver(".draft", "not yet")
    deliver("archive/old.eml", "long ago")
    sign_in("ann")
    expect ask("ann", "STAT") == "+OK 0 0"
    expect ask("ann", "LIST") == "+OK 0 messages\r\n."
  })
}

test "links and pipes aren't messages, and don't hold up the rest" with scenarios {
  with_mail(() => {
    link("data/mail/ann/to-bo", "../bo/1.eml")
    link("data/mail/ann/to-folder", "../bo")
    link("data/mail/ann/to-hash", "../../accounts/bo")
    link("data/mail/ann/to-itself", "to-itself")
    link("data/mail/ann/to-message", "2.eml")
    link("data/mail/ann/to-nothing", "gone.eml")
    main_host().run_function(() => file_details.make_pipe("data/mail/ann/pipe", 0o600))
    before = files_left()
    sign_in("ann")
    expect ask("ann", "LIST") == "+OK 3 messages\r\n1 5\r\n2 6\r\n3 7\r\n."
    for number in 1..=3 { mark(number) }

    sign_off("ann")
    expect files_left() == before[3..]
    expect read_file("data/mail/bo/1.eml") == "for bo\n"
  })
}

test "a link that takes a listed message's place is neither followed nor removed" with scenarios {
  with_mail(() => {
    sign_in("ann")
    remove_file("data/mail/ann/1.eml")
    link("data/mail/ann/1.eml", "../bo/1.eml")
    expect ask("ann", "RETR 1") == cannot_read
    mark(1)
    sign_off("ann")
    expect files_left() == all_files
    expect read_file("data/mail/bo/1.eml") == "for bo\n"
  })
}

test "a new chapter waits for the next session, where the oldest comes first" with scenarios {
  with_mail(() => {
    sign_in("ann")
    deliver("0.eml", "a new chapter\n")
    expect ask("ann", "LIST") == "+OK 3 messages\r\n1 5\r\n2 6\r\n3 7\r\n."
    sign_off("ann")
    sign_in("ann")
    expect ask("ann", "LIST") == "+OK 4 messages\r\n1 5\r\n2 6\r\n3 7\r\n4 15\r\n."
  })
}

test "numbers go by age and then by name, even for odd times and names" with scenarios {
  with_server(() => {
    oldest_first = [("z", -86_400), ("a b\n", 0), ("b".repeat(255), 0), ("é", 0), ("0", 1 << 33)]
    for index, (name, seconds) in reverse oldest_first {
      deliver(name, "{index + 1}\r\n")
      set_time(name, seconds)
    }

    sign_in("ann")
    for number in 1..=5 {
      expect ask("ann", "RETR {number}") == "+OK 3 octets\r\n{number}\r\n."
      mark(number)
    }

    sign_off("ann")
    expect files_left() == []
  })
}
