// A session ends once its folder is no longer in its mailbox's place, as after a restore.
import file_details
import io
import tasks
import server/scenarios { main_host, read_file, write_bytes, write_file }
import ./helpers/client {
  any_line, ask, mark, read_to_end, send, sign_in, sign_off, stall_in_long_chapter, try_sign_in,
}
import ./helpers/machine { all_files, with_mail, with_server }
import ./helpers/replies { locked, mailbox_replaced, signed_in }
import ./helpers/staff { chmod, deliver, files_left, link, move, password_of, remove_folder }

fn copy_folder(from: Path, to: Path) {
  io.make_folders(to)
  for entry in io.list(from) {
    if entry.stat.kind is :folder {
      copy_folder("{from}/{entry.name}", "{to}/{entry.name}")
    } else {
      file_details.copy_with_times("{from}/{entry.name}", "{to}/{entry.name}")
    }
  }
}

// Moves the folder away, and puts a copy in its place.
fn restore(folder: Path, moved_to: Path) {
  move(folder, moved_to)
  main_host().run_function(() => copy_folder(moved_to, folder))
}

type Replacement =
  | restored
  | mail_restored
  | data_restored
  | moved
  | removed
  | link_to_it
  | file
  | file_for_mail

fn replace_mailbox(replacement: Replacement) {
  match replacement {
    :restored => restore("data/mail/ann", "old")
    :mail_restored => restore("data/mail", "old")
    :data_restored => restore("data", "old")
    :moved => move("data/mail/ann", "old")
    :removed => remove_folder("data/mail/ann")
    :link_to_it => {
      move("data/mail/ann", "data/mail/old")
      link("data/mail/ann", "old")
    }
    :file => {
      move("data/mail/ann", "old")
      write_file("data/mail/ann", "")
    }
    :file_for_mail => {
      move("data/mail", "old")
      write_file("data/mail", "")
    }
  }
}

test "once its folder isn't in the mailbox's place, any line ends a session" with scenarios {
  with_mail(() => {
    sign_in("ann")
    mark(2)
    replace_mailbox(each(Replacement.all))
    copies = scenarios.count_files_containing(".two")
    reply = write_bytes("ann", "{any_line()}\r\nQUIT\r\n", 5s)
    expect reply.bytes().utf8_lossy() == "{mailbox_replaced}\r\n"
    expect reply.is_closed()
    expect scenarios.count_files_containing(".two") == copies
  })
}

test "a session goes on while its own folder is in place, whatever else changes" with scenarios {
  with_mail(() => {
    sign_in("ann")
    mark(1)
    restore("data/mail/bo", "old-bo")
    restore("data/accounts", "old-accounts")
    deliver("archive/old.eml", "long ago")
    chmod("data/mail/ann", 0o700)
    sign_off("ann")
    expect files_left() == ["2.eml", "3.eml", "archive"]
  })
}

type Version = Int where 0 <= it <= 2
type RestoreStep = put_in_place(Version) | sign_in | noop(Version)
type RestoreSteps = List<RestoreStep> where it.size <= 12

test "however staff swap folders, only the session on the one in place goes on" (
  steps: RestoreSteps,
) with scenarios {
  with_mail(() => {
    place: Path = each("data/mail/ann", "data/mail", "data")
    for version in 1..=2 { restore(place, "version-{version}") }

    // Each session is named after the version of the folder that it signed in to.
    var in_place = 0, sessions = Set<Int>()
    for step in [RestoreStep.sign_in] + steps + [:noop(0), :noop(1), :noop(2)] {
      match step {
        :put_in_place(version) => {
          move(place, "version-{in_place}")
          move("version-{version}", place)
          in_place = version
        }
        :sign_in => if sessions.add(in_place) {
          expect try_sign_in("on-{in_place}", "ann", password_of("ann")) == signed_in
        } else {
          expect try_sign_in("another", "ann", password_of("ann")) == locked
        }
        :noop(version) if not sessions.has(version) => {}
        :noop(version) if version == in_place => expect ask("on-{version}", "NOOP") == "+OK"
        :noop(version) => {
          expect send("on-{version}", "NOOP\r\n") == "{mailbox_replaced}\r\n"
          sessions.swap_remove(version)
        }
      }
    }
  })
}

test "a QUIT that races a restore removes all or nothing, and spares the backup" with scenarios {
  with_mail(() => {
    main_host().run_function(() => copy_folder("data/mail/ann", "backup"))
    sign_in("ann")
    mark(1)
    mark(3)
    (reply, _) = simulate(only: [], () => {
      tasks.all(
        () => send("ann", "QUIT\r\n"),
        () => {
          move("data/mail/ann", "old")
          move("backup", "data/mail/ann")
          expect try_sign_in("b", "ann", password_of("ann")) == signed_in
        },
      )
    })

    in_old_folder = main_host().run_function(() => io.list_names("old"))
    expect (reply == "+OK goodbye\r\n" and in_old_folder == ["2.eml"])
      or (reply == "{mailbox_replaced}\r\n" and in_old_folder == all_files)
    expect ask("b", "STAT") == "+OK 3 18"
    expect files_left() == all_files
  })
}

test "a download outlasts a restore, but the commands sent behind it don't" with scenarios {
  with_server(() => {
    socket = stall_in_long_chapter("RETR 1\r\nDELE 1\r\nQUIT\r\n")
    restore("data/mail/ann", "old")
    var received = List<u8>()
    read_to_end(socket, edit received)
    expect received.ends_with("\r\n.\r\n{mailbox_replaced}\r\n")
    expect read_file("old/long.eml") is not none
  })
}
