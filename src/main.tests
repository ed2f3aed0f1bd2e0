// These tests run the real main on a simulated network, disk and clock.
import file_details
import tasks
import server/scenarios { close, main_host, read_file, remove_file, write_bytes, write_file }
import ./scenes/helpers/client {
  any_line, ask, id_of, mark, read_to_end, send, sign_in, sign_off, stall_in_long_chapter,
  try_sign_in,
}
import ./scenes/helpers/machine { all_files, with_mail, with_server }
import ./scenes/helpers/models { other_headers }
import ./scenes/helpers/replies {
  account_changed, locked, mailbox_replaced, no_such_message, signed_in, top_follows,
}
import ./scenes/helpers/staff {
  chmod, deliver, files_left, link, move, password_of, remove_folder, try_password,
}

// The real server, but with room for two clients where it would have thousands.
pub fn serve_two_clients() -> u8 {
  options = cli.read<Options>("maildrop") catch _ { return 2 }
  :serve(serving) = options.action else return 2
  usual = session.listener_options(serving.idle_limit)
  serve("data", serving.listen, listener.Options { ..usual, max_connections: 2 })
  0
}

// ## Losing access

test "whoever signed in with a stolen password is shut out once it's changed" with scenarios {
  with_mail(() => {
    expect try_sign_in("thief", "ann", password_of("ann")) == signed_in
    expect try_password("ann", "a new secret") == 0
    replies = send("thief", "RETR 1\r\nDELE 1\r\nQUIT\r\n")
    expect not replies.contains("+OK")
    expect files_left() == all_files
  })
}

type Revocation = new_password | removed | removed_and_added | damaged | unreadable

fn revoke(revocation: Revocation) {
  match revocation {
    :new_password => expect try_password("ann", "a new secret") == 0
    :removed => remove_file("data/accounts/ann")
    :removed_and_added => {
      remove_file("data/accounts/ann")
      expect try_password("ann", "another ann's secret") == 0
    }
    :damaged => write_file("data/accounts/ann", "")
    :unreadable => chmod("data/accounts/ann", 0)
  }
}

test "once its password no longer counts, any line ends a session, and no other" with scenarios {
  with_mail(() => {
    sign_in("ann")
    sign_in("bo")
    mark(1)
    revoke(each(Revocation.all))
    reply = write_bytes("ann", "{any_line()}\r\nQUIT\r\n", 5s)
    expect reply.bytes().utf8_lossy() == "{account_changed}\r\n"
    expect reply.is_closed()
    expect files_left() == all_files
    expect ask("bo", "STAT") == "+OK 1 8"

    expect try_password("ann", "a third secret") == 0
    expect try_sign_in("b", "ann", "a third secret") == signed_in
  })
}

// ## Replacing a mailbox's folder

fn copy_folder(from: Path, to: Path) {
  io.make_folders(to)
  for entry in io.list(from) {
    if entry.stat.kind is :folder {
      copy_folder("{from}/{entry.name}", "{to}/{entry.name}")
    } else {
      file_details.copy_with_times("{from}/{entry.name}", "{to}/{entry.name}")
    }
  }
}

// Moves the folder away, and puts a copy in its place.
fn restore(folder: Path, moved_to: Path) {
  move(folder, moved_to)
  main_host().run_function(() => copy_folder(moved_to, folder))
}

type Replacement =
  | restored
  | mail_restored
  | data_restored
  | moved
  | removed
  | link_to_it
  | file
  | file_for_mail

fn replace_mailbox(replacement: Replacement) {
  match replacement {
    :restored => restore("data/mail/ann", "old")
    :mail_restored => restore("data/mail", "old")
    :data_restored => restore("data", "old")
    :moved => move("data/mail/ann", "old")
    :removed => remove_folder("data/mail/ann")
    :link_to_it => {
      move("data/mail/ann", "data/mail/old")
      link("data/mail/ann", "old")
    }
    :file => {
      move("data/mail/ann", "old")
      write_file("data/mail/ann", "")
    }
    :file_for_mail => {
      move("data/mail", "old")
      write_file("data/mail", "")
    }
  }
}

test "once its folder isn't in the mailbox's place, any line ends a session" with scenarios {
  with_mail(() => {
    sign_in("ann")
    mark(2)
    replace_mailbox(each(Replacement.all))
    copies = scenarios.count_files_containing(".two")
    reply = write_bytes("ann", "{any_line()}\r\nQUIT\r\n", 5s)
    expect reply.bytes().utf8_lossy() == "{mailbox_replaced}\r\n"
    expect reply.is_closed()
    expect scenarios.count_files_containing(".two") == copies
  })
}

test "a session goes on while its own folder is in place, whatever else changes" with scenarios {
  with_mail(() => {
    sign_in("ann")
    mark(1)
    restore("data/mail/bo", "old-bo")
    restore("data/accounts", "old-accounts")
    deliver("archive/old.eml", "long ago")
    chmod("data/mail/ann", 0o700)
    sign_off("ann")
    expect files_left() == ["2.eml", "3.eml", "archive"]
  })
}

type Version = Int where 0 <= it <= 2
type RestoreStep = put_in_place(Version) | sign_in | noop(Version)
type RestoreSteps = List<RestoreStep> where it.size <= 12

test "however staff swap folders, only the session on the one in place goes on" (
  steps: RestoreSteps,
) with scenarios {
  with_mail(() => {
    place: Path = each("data/mail/ann", "data/mail", "data")
    for version in 1..=2 { restore(place, "version-{version}") }

    // Each session is named after the version of the folder that it signed in to.
    var in_place = 0, sessions = Set<Int>()
    for step in [RestoreStep.sign_in] + steps + [:noop(0), :noop(1), :noop(2)] {
      match step {
        :put_in_place(version) => {
          move(place, "version-{in_place}")
          move("version-{version}", place)
          in_place = version
        }
        :sign_in => if sessions.add(in_place) {
          expect try_sign_in("on-{in_place}", "ann", password_of("ann")) == signed_in
        } else {
          expect try_sign_in("another", "ann", password_of("ann")) == locked
        }
        :noop(version) if not sessions.has(version) => {}
        :noop(version) if version == in_place => expect ask("on-{version}", "NOOP") == "+OK"
        :noop(version) => {
          expect send("on-{version}", "NOOP\r\n") == "{mailbox_replaced}\r\n"
          sessions.swap_remove(version)
        }
      }
    }
  })
}

test "a QUIT that races a restore removes all or nothing, and spares the backup" with scenarios {
  with_mail(() => {
    main_host().run_function(() => copy_folder("data/mail/ann", "backup"))
    sign_in("ann")
    mark(1)
    mark(3)
    (reply, _) = simulate(only: [], () => {
      tasks.all(
        () => send("ann", "QUIT\r\n"),
        () => {
          move("data/mail/ann", "old")
          move("backup", "data/mail/ann")
          expect try_sign_in("b", "ann", password_of("ann")) == signed_in
        },
      )
    })

    in_old_folder = main_host().run_function(() => io.list_names("old"))
    expect (reply == "+OK goodbye\r\n" and in_old_folder == ["2.eml"])
      or (reply == "{mailbox_replaced}\r\n" and in_old_folder == all_files)
    expect ask("b", "STAT") == "+OK 3 18"
    expect files_left() == all_files
  })
}

test "a download outlasts a restore, but the commands sent behind it don't" with scenarios {
  with_server(() => {
    socket = stall_in_long_chapter("RETR 1\r\nDELE 1\r\nQUIT\r\n")
    restore("data/mail/ann", "old")
    var received = List<u8>()
    read_to_end(socket, edit received)
    expect received.ends_with("\r\n.\r\n{mailbox_replaced}\r\n")
    expect read_file("old/long.eml") is not none
  })
}

// ## Whole sessions, against a plain model

type Number = Int where 0 <= it <= 5
type Step = dele(Number) | retr(Number) | top(Number) | rset | arrival | quit | hang_up
type Steps = List<Step> where it.size <= 12

// The mailbox as the spec describes it. The files' names are in the order that they arrived.
data Model {
  on_disk: List<Text>,
  numbered: List<Text>,
  marked: List<Text> = [],
  ids: Map<Text, Text> = Map(),  // the ID that each file on the disk was first given
}

fn Model.find(self, number: Int) -> Text? {
  name = try @numbered.get(number - 1)
  if @marked.has(name) { none } else { name }
}

// Every message has its own text and size.
fn text_of(name: Str) -> Text { "{name}\r\n".repeat(name.size) }

fn is_note(name: Str) -> Bool { name.ends_with(".txt") }

fn headers_of(name: Str) -> Text {
  if is_note(name) { "Subject: {name.trim_suffix(".txt")}\r\n{other_headers}" } else { "" }
}

fn message_of(name: Str) -> Text { headers_of(name) + text_of(name) }

fn Model.expect_listing(self) {
  var lines = "", id_lines = "", count = 0, total = 0
  for index, name in @numbered {
    if @marked.has(name) { continue }
    lines.add("{index + 1} {message_of(name).size}\r\n")
    id_lines.add("{index + 1} {@ids.get(name) else panic("it was given one at sign-in")}\r\n")
    count += 1
    total += message_of(name).size
  }

  expect ask("ann", "STAT") == "+OK {count} {total}"
  expect ask("ann", "LIST").cut('\n').1 == "{lines}."
  expect ask("ann", "UIDL").cut('\n').1 == "{id_lines}."
}

// Every other one is a note.
fn Model.arrive(edit self) {
  length = (@on_disk.last()?.count("m") else 0) + 1
  name = "m".repeat(length) + if length % 2 == 0 { ".txt" } else { "" }
  deliver(name, text_of(name))
  @on_disk.push(name)
}

fn Model.take_step(edit self, step: Step) {
  match step {
    :dele(number) => if @find(number) is some(name) {
      mark(number)
      @marked.push(name)
    } else {
      expect ask("ann", "DELE {number}") == no_such_message
    }
    :retr(number) => {
      expect ask("ann", "RETR {number}") == match @find(number) {
        some(name) => "+OK {message_of(name).size} octets\r\n{message_of(name)}."
        none => no_such_message
      }
    }
    :top(number) => {
      expect ask("ann", "TOP {number} 0") == match @find(number) {
        some(name) if is_note(name) => "{top_follows}\r\n{headers_of(name)}."
        some(name) => "{top_follows}\r\n{text_of(name)}."
        none => no_such_message
      }
    }
    :rset => {
      expect ask("ann", "RSET") == "+OK nothing is marked"
      @marked = []
    }
    :arrival => @arrive()
    :quit => {
      sign_off("ann")
      @on_disk = @on_disk.filter(name => not @marked.has(name))
      @sign_in()
    }
    :hang_up => {
      close("ann")
      @sign_in()
    }
  }
}

fn Model.sign_in(edit self) {
  sign_in("ann")
  (@numbered, @marked) = (@on_disk, [])
  @ids.retain((name, _) => @on_disk.has(name))
  for index, name in @numbered {
    if @ids.has(name) { continue }
    id = id_of(index + 1)
    expect not @ids.values().has(id)
    @ids[name] = id
  }
}

test "any run of commands, arrivals and sessions goes as a plain model says" (steps: Steps)
    with scenarios {
  with_server(() => {
    var model = Model { on_disk: [], numbered: [] }
    for _ in 0..3 { model.arrive() }

    model.sign_in()
    for step in steps + [Step.quit] {
      model.take_step(step)
      model.expect_listing()
      expect files_left() == model.on_disk
    }
  })
}
