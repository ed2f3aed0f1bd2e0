// These tests run the real main on a simulated network, disk and clock.
import file_details
import tasks
import server/scenarios {
  checkpoint, close, main_host, power_loss, read_file, remove_file, start, wait, write_bytes,
  write_file,
}
import ./scenes/helpers/client {
  any_line, ask, collect_all, connect, id_of, mark, read_to_end, send, sign_in, sign_off,
  stall_in_long_chapter, try_sign_in,
}
import ./scenes/helpers/machine {
  Ending, all_files, fail_disk_call, has_disk_call_failed, interrupt, max_disk_calls, with_mail,
  with_server,
}
import ./scenes/helpers/models { Awkward, other_headers, plain_note, plain_preview, plain_reply }
import ./scenes/helpers/replies {
  account_changed, cannot_read, locked, mailbox_replaced, no_such_message, not_all_removed,
  signed_in, top_follows,
}
import ./scenes/helpers/staff {
  chmod, deliver, files_left, link, move, password_of, remove_folder, revise_unseen, set_time,
  try_password,
}

// The real server, but with room for two clients where it would have thousands.
pub fn serve_two_clients() -> u8 {
  options = cli.read<Options>("maildrop") catch _ { return 2 }
  :serve(serving) = options.action else return 2
  usual = session.listener_options(serving.idle_limit)
  serve("data", serving.listen, listener.Options { ..usual, max_connections: 2 })
  0
}

// ## Deleting

test "a marked message is hidden, and the others keep their numbers" with scenarios {
  with_mail(() => {
    sign_in("ann")
    mark(2)
    deliver("0.eml", "a new chapter\n")
    expect ask("ann", "STAT") == "+OK 2 12"
    expect ask("ann", "LIST") == "+OK 2 messages\r\n1 5\r\n3 7\r\n."
    expect ask("ann", "RETR 3") == "+OK 7 octets\r\nthree\r\n."
    for command in ["LIST 2", "RETR 2", "TOP 2 0", "DELE 2", "DELE 0", "DELE 4"] {
      expect ask("ann", command) == no_such_message
    }
  })
}

test "QUIT removes just the marked messages, for good" with scenarios {
  with_mail(() => {
    sign_in("ann")
    mark(1)
    mark(3)
    expect files_left() == all_files
    deliver("0.eml", "a new chapter\n")
    sign_off("ann")
    power_loss()
    expect files_left() == ["0.eml", "2.eml"]
    expect read_file("data/mail/bo/1.eml") == "for bo\n"
  })
}

test "RSET takes back every mark" with scenarios {
  with_mail(() => {
    sign_in("ann")
    mark(1)
    mark(2)
    expect ask("ann", "RSET") == "+OK nothing is marked"
    expect ask("ann", "STAT") == "+OK 3 18"
    sign_off("ann")
    expect files_left() == all_files
  })
}

test "no other ending removes anything, or passes its marks on" with scenarios {
  with_mail(() => {
    sign_in("ann")
    mark(1)
    interrupt(each(Ending.all))
    expect try_sign_in("b", "ann", password_of("ann")) == signed_in
    sign_off("b")
    expect files_left() == all_files
  })
}

test "someone else's QUIT removes nothing" with scenarios {
  with_mail(() => {
    sign_in("ann")
    mark(1)
    connect("b")
    _ = ask("b", "USER ann")
    sign_off("b")
    sign_in("bo")
    sign_off("bo")
    expect files_left() == all_files
  })
}

test "a download that breaks off cancels the commands sent behind it" with scenarios {
  with_server(() => {
    _ = stall_in_long_chapter("RETR 1\r\nDELE 1\r\nQUIT\r\n")
    wait(1s)
    sign_in("ann")
    expect files_left() == ["long.eml"]
  })
}

test "a revision that arrives under a marked message's name is kept" with scenarios {
  with_mail(() => {
    sign_in("ann")
    mark(1)
    mark(2)
    deliver("1.eml", "uno\r\n")
    remove_file("data/mail/ann/2.eml")
    sign_off("ann")
    expect files_left() == ["1.eml", "3.eml"]
  })
}

test "a revision that only its text gives away is kept" with scenarios {
  with_mail(() => {
    sign_in("ann")
    mark(1)
    mark(2)
    revise_unseen("1.eml", "uno\r\n")
    sign_off("ann")
    expect files_left() == ["1.eml", "3.eml"]
    expect read_file("data/mail/ann/1.eml") == "uno\r\n"
  })
}

test "a revision of just the last line of a long chapter is kept" with scenarios {
  with_server(() => {
    start = "x".repeat(300_000 - 7) + "\n"
    deliver("2.eml", "two\n")
    deliver("3.eml", "{start}draft\n")
    sign_in("ann")
    mark(2)
    revise_unseen("3.eml", "{start}final\n")
    sign_off("ann")
    sign_in("ann")
    expect send("ann", "RETR 2\r\n").ends_with("\r\nfinal\r\n.\r\n")
  })
}

test "a marked file that staff have opened to revise is kept" with scenarios {
  with_mail(() => {
    sign_in("ann")
    mark(1)
    mark(2)
    revising = main_host().run_function(() => io.open_to_write("data/mail/ann/1.eml"))
    reply = ask("ann", "QUIT")
    main_host().run_function(() => revising.add("and a correction\n"))
    expect files_left() == ["1.eml", "3.eml"]
    expect read_file("data/mail/ann/1.eml") == "one\r\nand a correction\n"
    expect reply == not_all_removed
  })
}

test "a marked file that can't be read to check it is kept, under its own name" with scenarios {
  with_mail(() => {
    sign_in("ann")
    mark(1)
    mark(2)
    chmod("data/mail/ann/1.eml", 0)
    expect ask("ann", "QUIT") == not_all_removed
    expect files_left() == ["1.eml", "3.eml"]
  })
}

test "whichever call fails on a file during QUIT, the other marked one goes" with scenarios {
  with_mail(() => {
    sign_in("ann")
    mark(1)
    mark(3)
    since = checkpoint()
    working_calls = each(0..=max_disk_calls)
    fail_disk_call(working_calls)
    reply = send("ann", "QUIT\r\n")
    if has_disk_call_failed() { expect working_calls < max_disk_calls }

    if reply == "{account_changed}\r\n" or reply == "{mailbox_replaced}\r\n" {
      expect files_left() == all_files
    } else if since.was_logged("can't remove a message") {
      expect reply == "{not_all_removed}\r\n"
      expect files_left() == ["1.eml", "2.eml"] or files_left() == ["2.eml", "3.eml"]
    } else {
      expect files_left() == ["2.eml"]
    }
  })
}

test "a revision that arrives during the sign-off is kept" with scenarios {
  with_mail(() => {
    sign_in("ann")
    mark(1)
    _ = simulate(only: [], () => {
      tasks.all(
        () => sign_off("ann"),
        () => {
          main_host().run_function(() => io.save("data/mail/ann/1.eml", "revised\n"))
        },
      )
    })

    expect files_left() == all_files
    expect read_file("data/mail/ann/1.eml") == "revised\n"
  })
}

test "a sign-in that races a sign-off never sees it half done" with scenarios {
  with_mail(() => {
    sign_in("ann")
    mark(1)
    mark(3)
    connect("b")
    _ = ask("b", "USER ann")
    (_, replies) = simulate(only: [], () => {
      tasks.all(() => sign_off("ann"), () => send("b", "PASS {password_of("ann")}\r\nSTAT\r\n"))
    })

    expect replies == "{locked}\r\n" or replies == "{signed_in}\r\n+OK 1 6\r\n"
    expect files_left() == ["2.eml"]
  })
}

test "QUIT says so if it can't remove a message, and still frees the lock" with scenarios {
  with_mail(() => {
    sign_in("ann")
    mark(1)
    chmod("data/mail/ann", 0o500)
    expect ask("ann", "QUIT") == not_all_removed
    sign_in("ann")
    expect files_left() == all_files
  })
}

test "whatever fails, unmarked mail stays whole, and a confirmed sign-off holds" with scenarios {
  with_mail(() => {
    since = checkpoint()
    replies = simulate(() => {
      send("ann", "USER ann\r\nPASS {password_of("ann")}\r\nDELE 1\r\nDELE 3\r\nQUIT\r\n")
    })

    power_loss()
    start([])

    // A file that the disk failed to read at sign-in had no number.
    left_out = since.log_lines().filter(line => line.contains("leaving out"))
    numbered = all_files.filter(name => not left_out.any(line => line.contains(name)))
    unmarked = all_files.filter(name => numbered.get(0) != name and numbered.get(2) != name)
    for (name, text) in [("1.eml", "one\r\n"), ("2.eml", ".two\n"), ("3.eml", "three")] {
      if unmarked.has(name) { expect read_file("data/mail/ann/{name}") == text }
    }

    if replies.ends_with("+OK goodbye\r\n") { expect files_left() == unmarked }
    expect try_sign_in("b", "ann", password_of("ann")) == signed_in
  })
}

test "whatever fails during a sign-off, a revision survives under some name" with scenarios {
  with_mail(() => {
    sign_in("ann")
    mark(1)
    revise_unseen("1.eml", "uno\r\n")
    main_host().run_function(() => io.sync("data/mail/ann/1.eml"))
    _ = simulate(() => send("ann", "QUIT\r\n"))
    power_loss()
    texts = files_left().filter_map(name => read_file("data/mail/ann/{name}"))
    expect texts.sorted() == [".two\n", "three", "uno\r\n"]
  })
}

// ## Notes

test "a note is sent with headers, which count toward its size" with scenarios {
  with_server(() => {
    deliver("Page 12.txt", "Ann: farm or court?\n")
    deliver("Call me.TXT", "")
    deliver("notes.txt.bak", "x\n")
    deliver(".draft.txt", "x\n")
    deliver(".txt", "x\n")
    sign_in("ann")
    expect ask("ann", "STAT") == "+OK 3 250"
    expect ask("ann", "LIST") == "+OK 3 messages\r\n1 134\r\n2 113\r\n3 3\r\n."
    expect ask("ann", "RETR 1")
      == "+OK 134 octets\r\nSubject: Page 12\r\n{other_headers}Ann: farm or court?\r\n."
    expect ask("ann", "RETR 2") == "+OK 113 octets\r\nSubject: Call me\r\n{other_headers}."
    expect ask("ann", "RETR 3") == "+OK 3 octets\r\nx\r\n."
    expect read_file("data/mail/ann/Page 12.txt") == "Ann: farm or court?\n"
  })
}

test "any note is sent and previewed as a plain model says" (bytes: List<Awkward>) with scenarios {
  with_server(() => {
    text = bytes.map(awkward => awkward.byte)
    deliver("a\r\n.\r\n\r\nb.txt", text)
    message = plain_note("a  .    b", text)
    sign_in("ann")
    expect write_bytes("ann", "RETR 1\r\n", 5s).bytes() == plain_reply(message)
    for count in [0, 1, 2, 3, Int.max_value()] {
      expect write_bytes("ann", "TOP 1 {count}\r\n", 5s).bytes() == plain_preview(message, count)
    }
  })
}

test "a note that's renamed during a session gets its new subject in the next" with scenarios {
  with_server(() => {
    deliver("Page 12.txt", "farm?\n")
    sign_in("ann")
    move("data/mail/ann/Page 12.txt", "data/mail/ann/Page 121.txt")
    expect ask("ann", "LIST 1") == "+OK 1 120"
    for command in ["RETR 1", "TOP 1 0"] { expect ask("ann", command) == cannot_read }

    mark(1)
    sign_off("ann")
    expect collect_all() == [plain_reply(plain_note("Page 121", "farm?\n")).utf8_lossy()]
    expect files_left() == []
  })
}

// The first 32 digits are those of any file. The rest is the XXH64 of the heading.
test "a note's ID is written as it always was" with scenarios {
  with_server(() => {
    deliver("Page 12.txt", "abc")
    set_time("Page 12.txt", 1_700_000_000)
    sign_in("ann")
    expect id_of(1) == "000000006553f10044bc2cf5ad770999deb0e50b85cbada3"
  })
}

test "a rename changes an ID just when it changes what's sent" with scenarios {
  with_server(() => {
    names = ["a b.txt", "a b.TXT", "a\tb.txt", "A b.txt", "a b.txt.txt", "a b.eml", "a b"]
    var seen = List<(Text, Text)>()
    deliver(".new", each("", "farm?\n"))
    for name in names {
      move("data/mail/ann/{files_left()[0]}", "data/mail/ann/{name}")
      sign_in("ann")
      seen.push((id_of(1), ask("ann", "RETR 1")))
      sign_off("ann")
    }

    expect Set.of(seen.map(((id, _)) => id)).size == 4
    for (id, sent) in seen {
      for (other_id, other_sent) in seen { expect (id == other_id) == (sent == other_sent) }
    }
  })
}

test "a note that's revised or resent under the same subject gets a new ID" with scenarios {
  with_server(() => {
    deliver("Page 12.txt", "farm?\n")
    sign_in("ann")
    before = id_of(1)
    sign_off("ann")
    if each(false, true) {
      revise_unseen("Page 12.txt", "yard?\n")
    } else {
      set_time("Page 12.txt", 1)
    }

    sign_in("ann")
    expect id_of(1) != before
  })
}

test "whatever fails during a sign-off, a note that's left has the same text and ID"
    with scenarios {
  with_server(() => {
    deliver("Page 12.TXT", "Ann: farm or court?\n")
    sign_in("ann")
    (sent, id) = (ask("ann", "RETR 1"), id_of(1))
    mark(1)
    _ = simulate(() => send("ann", "QUIT\r\n"))
    power_loss()
    start([])
    expect try_sign_in("b", "ann", password_of("ann")) == signed_in
    for number in 1..=files_left().size {
      expect (ask("b", "RETR {number}"), id_of(number, "b")) == (sent, id)
    }
  })
}

test "a note with the longest name is removed, but not a revision that races that" with scenarios {
  with_server(() => {
    name = "{"€".repeat(83)}ab.txt"
    deliver(name, "farm?\n")
    expect collect_all().size == 1
    expect files_left() == []

    deliver(name, "farm?\n")
    sign_in("ann")
    mark(1)
    _ = simulate(only: [], () => {
      tasks.all(
        () => sign_off("ann"),
        () => main_host().run_function(() => io.save("data/mail/ann/{name}", "yard?\n")),
      )
    })

    expect files_left() == [name]
    expect read_file("data/mail/ann/{name}") == "yard?\n"
  })
}

// ## Losing access

test "whoever signed in with a stolen password is shut out once it's changed" with scenarios {
  with_mail(() => {
    expect try_sign_in("thief", "ann", password_of("ann")) == signed_in
    expect try_password("ann", "a new secret") == 0
    replies = send("thief", "RETR 1\r\nDELE 1\r\nQUIT\r\n")
    expect not replies.contains("+OK")
    expect files_left() == all_files
  })
}

type Revocation = new_password | removed | removed_and_added | damaged | unreadable

fn revoke(revocation: Revocation) {
  match revocation {
    :new_password => expect try_password("ann", "a new secret") == 0
    :removed => remove_file("data/accounts/ann")
    :removed_and_added => {
      remove_file("data/accounts/ann")
      expect try_password("ann", "another ann's secret") == 0
    }
    :damaged => write_file("data/accounts/ann", "")
    :unreadable => chmod("data/accounts/ann", 0)
  }
}

test "once its password no longer counts, any line ends a session, and no other" with scenarios {
  with_mail(() => {
    sign_in("ann")
    sign_in("bo")
    mark(1)
    revoke(each(Revocation.all))
    reply = write_bytes("ann", "{any_line()}\r\nQUIT\r\n", 5s)
    expect reply.bytes().utf8_lossy() == "{account_changed}\r\n"
    expect reply.is_closed()
    expect files_left() == all_files
    expect ask("bo", "STAT") == "+OK 1 8"

    expect try_password("ann", "a third secret") == 0
    expect try_sign_in("b", "ann", "a third secret") == signed_in
  })
}

// ## Replacing a mailbox's folder

fn copy_folder(from: Path, to: Path) {
  io.make_folders(to)
  for entry in io.list(from) {
    if entry.stat.kind is :folder {
      copy_folder("{from}/{entry.name}", "{to}/{entry.name}")
    } else {
      file_details.copy_with_times("{from}/{entry.name}", "{to}/{entry.name}")
    }
  }
}

// Moves the folder away, and puts a copy in its place.
fn restore(folder: Path, moved_to: Path) {
  move(folder, moved_to)
  main_host().run_function(() => copy_folder(moved_to, folder))
}

type Replacement =
  | restored
  | mail_restored
  | data_restored
  | moved
  | removed
  | link_to_it
  | file
  | file_for_mail

fn replace_mailbox(replacement: Replacement) {
  match replacement {
    :restored => restore("data/mail/ann", "old")
    :mail_restored => restore("data/mail", "old")
    :data_restored => restore("data", "old")
    :moved => move("data/mail/ann", "old")
    :removed => remove_folder("data/mail/ann")
    :link_to_it => {
      move("data/mail/ann", "data/mail/old")
      link("data/mail/ann", "old")
    }
    :file => {
      move("data/mail/ann", "old")
      write_file("data/mail/ann", "")
    }
    :file_for_mail => {
      move("data/mail", "old")
      write_file("data/mail", "")
    }
  }
}

test "once its folder isn't in the mailbox's place, any line ends a session" with scenarios {
  with_mail(() => {
    sign_in("ann")
    mark(2)
    replace_mailbox(each(Replacement.all))
    copies = scenarios.count_files_containing(".two")
    reply = write_bytes("ann", "{any_line()}\r\nQUIT\r\n", 5s)
    expect reply.bytes().utf8_lossy() == "{mailbox_replaced}\r\n"
    expect reply.is_closed()
    expect scenarios.count_files_containing(".two") == copies
  })
}

test "a session goes on while its own folder is in place, whatever else changes" with scenarios {
  with_mail(() => {
    sign_in("ann")
    mark(1)
    restore("data/mail/bo", "old-bo")
    restore("data/accounts", "old-accounts")
    deliver("archive/old.eml", "long ago")
    chmod("data/mail/ann", 0o700)
    sign_off("ann")
    expect files_left() == ["2.eml", "3.eml", "archive"]
  })
}

type Version = Int where 0 <= it <= 2
type RestoreStep = put_in_place(Version) | sign_in | noop(Version)
type RestoreSteps = List<RestoreStep> where it.size <= 12

test "however staff swap folders, only the session on the one in place goes on" (
  steps: RestoreSteps,
) with scenarios {
  with_mail(() => {
    place: Path = each("data/mail/ann", "data/mail", "data")
    for version in 1..=2 { restore(place, "version-{version}") }

    // Each session is named after the version of the folder that it signed in to.
    var in_place = 0, sessions = Set<Int>()
    for step in [RestoreStep.sign_in] + steps + [:noop(0), :noop(1), :noop(2)] {
      match step {
        :put_in_place(version) => {
          move(place, "version-{in_place}")
          move("version-{version}", place)
          in_place = version
        }
        :sign_in => if sessions.add(in_place) {
          expect try_sign_in("on-{in_place}", "ann", password_of("ann")) == signed_in
        } else {
          expect try_sign_in("another", "ann", password_of("ann")) == locked
        }
        :noop(version) if not sessions.has(version) => {}
        :noop(version) if version == in_place => expect ask("on-{version}", "NOOP") == "+OK"
        :noop(version) => {
          expect send("on-{version}", "NOOP\r\n") == "{mailbox_replaced}\r\n"
          sessions.swap_remove(version)
        }
      }
    }
  })
}

test "a QUIT that races a restore removes all or nothing, and spares the backup" with scenarios {
  with_mail(() => {
    main_host().run_function(() => copy_folder("data/mail/ann", "backup"))
    sign_in("ann")
    mark(1)
    mark(3)
    (reply, _) = simulate(only: [], () => {
      tasks.all(
        () => send("ann", "QUIT\r\n"),
        () => {
          move("data/mail/ann", "old")
          move("backup", "data/mail/ann")
          expect try_sign_in("b", "ann", password_of("ann")) == signed_in
        },
      )
    })

    in_old_folder = main_host().run_function(() => io.list_names("old"))
    expect (reply == "+OK goodbye\r\n" and in_old_folder == ["2.eml"])
      or (reply == "{mailbox_replaced}\r\n" and in_old_folder == all_files)
    expect ask("b", "STAT") == "+OK 3 18"
    expect files_left() == all_files
  })
}

test "a download outlasts a restore, but the commands sent behind it don't" with scenarios {
  with_server(() => {
    socket = stall_in_long_chapter("RETR 1\r\nDELE 1\r\nQUIT\r\n")
    restore("data/mail/ann", "old")
    var received = List<u8>()
    read_to_end(socket, edit received)
    expect received.ends_with("\r\n.\r\n{mailbox_replaced}\r\n")
    expect read_file("old/long.eml") is not none
  })
}

// ## Whole sessions, against a plain model

type Number = Int where 0 <= it <= 5
type Step = dele(Number) | retr(Number) | top(Number) | rset | arrival | quit | hang_up
type Steps = List<Step> where it.size <= 12

// The mailbox as the spec describes it. The files' names are in the order that they arrived.
data Model {
  on_disk: List<Text>,
  numbered: List<Text>,
  marked: List<Text> = [],
  ids: Map<Text, Text> = Map(),  // the ID that each file on the disk was first given
}

fn Model.find(self, number: Int) -> Text? {
  name = try @numbered.get(number - 1)
  if @marked.has(name) { none } else { name }
}

// Every message has its own text and size.
fn text_of(name: Str) -> Text { "{name}\r\n".repeat(name.size) }

fn is_note(name: Str) -> Bool { name.ends_with(".txt") }

fn headers_of(name: Str) -> Text {
  if is_note(name) { "Subject: {name.trim_suffix(".txt")}\r\n{other_headers}" } else { "" }
}

fn message_of(name: Str) -> Text { headers_of(name) + text_of(name) }

fn Model.expect_listing(self) {
  var lines = "", id_lines = "", count = 0, total = 0
  for index, name in @numbered {
    if @marked.has(name) { continue }
    lines.add("{index + 1} {message_of(name).size}\r\n")
    id_lines.add("{index + 1} {@ids.get(name) else panic("it was given one at sign-in")}\r\n")
    count += 1
    total += message_of(name).size
  }

  expect ask("ann", "STAT") == "+OK {count} {total}"
  expect ask("ann", "LIST").cut('\n').1 == "{lines}."
  expect ask("ann", "UIDL").cut('\n').1 == "{id_lines}."
}

// Every other one is a note.
fn Model.arrive(edit self) {
  length = (@on_disk.last()?.count("m") else 0) + 1
  name = "m".repeat(length) + if length % 2 == 0 { ".txt" } else { "" }
  deliver(name, text_of(name))
  @on_disk.push(name)
}

fn Model.take_step(edit self, step: Step) {
  match step {
    :dele(number) => if @find(number) is some(name) {
      mark(number)
      @marked.push(name)
    } else {
      expect ask("ann", "DELE {number}") == no_such_message
    }
    :retr(number) => {
      expect ask("ann", "RETR {number}") == match @find(number) {
        some(name) => "+OK {message_of(name).size} octets\r\n{message_of(name)}."
        none => no_such_message
      }
    }
    :top(number) => {
      expect ask("ann", "TOP {number} 0") == match @find(number) {
        some(name) if is_note(name) => "{top_follows}\r\n{headers_of(name)}."
        some(name) => "{top_follows}\r\n{text_of(name)}."
        none => no_such_message
      }
    }
    :rset => {
      expect ask("ann", "RSET") == "+OK nothing is marked"
      @marked = []
    }
    :arrival => @arrive()
    :quit => {
      sign_off("ann")
      @on_disk = @on_disk.filter(name => not @marked.has(name))
      @sign_in()
    }
    :hang_up => {
      close("ann")
      @sign_in()
    }
  }
}

fn Model.sign_in(edit self) {
  sign_in("ann")
  (@numbered, @marked) = (@on_disk, [])
  @ids.retain((name, _) => @on_disk.has(name))
  for index, name in @numbered {
    if @ids.has(name) { continue }
    id = id_of(index + 1)
    expect not @ids.values().has(id)
    @ids[name] = id
  }
}

test "any run of commands, arrivals and sessions goes as a plain model says" (steps: Steps)
    with scenarios {
  with_server(() => {
    var model = Model { on_disk: [], numbered: [] }
    for _ in 0..3 { model.arrive() }

    model.sign_in()
    for step in steps + [Step.quit] {
      model.take_step(step)
      model.expect_listing()
      expect files_left() == model.on_disk
    }
  })
}
