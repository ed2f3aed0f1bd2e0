// A file that staff are still copying in is held back.
import file_details
import io
import system
import server/scenarios { main_host, wait }
import ./helpers/client { ask, collect_all, sign_in, sign_off }
import ./helpers/machine { with_server }
import ./helpers/models { plain_reply }
import ./helpers/staff { deliver, set_time }

test "a file that's still being copied in isn't offered until it's closed" with scenarios {
  with_server(() => {
    copying = main_host().run_function(() => io.open_to_write("data/mail/ann/1.eml"))
    main_host().run_function(() => copying.add("the first half, "))
    sign_in("ann")
    expect ask("ann", "STAT") == "+OK 0 0"
    sign_off("ann")

    main_host().run_function(() => copying.add("and the second\n"))
    _ = take copying
    sign_in("ann")
    expect ask("ann", "RETR 1") == "+OK 32 octets\r\nthe first half, and the second\r\n."
  })
}

// The system only says that a file is open for writing in the first of these.
type Setup = servers_own_files | staffs_own_files | network_disk

fn set_up(setup: Setup, path: Path) {
  match setup {
    :servers_own_files => {}
    :staffs_own_files => {
      main_host().run_function(() => file_details.chown(path, 1001, none))
      main_host().edit_disk(disk => { disk.user = 1000 })
    }
    :network_disk => main_host().edit_disk(disk => { disk.file_system = 0x6969 })  // NFS
  }
}

// Creates a file in ann's mailbox, and leaves it open.
fn start_copy(setup: Setup, file_name: Str) -> io.File {
  path: Path = "data/mail/ann/{file_name}"
  copying = main_host().run_function(() => io.open_to_write(path))
  set_up(setup, path)
  copying
}

test "half a chapter isn't offered just because staff own its file" with scenarios {
  with_server(() => {
    copying = start_copy(:staffs_own_files, "1.eml")
    main_host().run_function(() => copying.add("the first half, "))
    sign_in("ann")
    expect ask("ann", "STAT") == "+OK 0 0"
  })
}

type Seconds = Int where 0 <= it <= 55
type Pauses = List<Seconds> where it.size <= 5

test "a chapter arrives once and whole, whenever mail is collected during its copy" (pauses: Pauses)
    with scenarios {
  with_server(() => {
    copying = start_copy(each(Setup.all), "1.eml")
    var text = "", replies = List<Text>()
    for seconds in pauses + [0] {
      wait(seconds * 1s)
      replies.append(collect_all())
      piece = "Piece {text.size} of the chapter. "
      main_host().run_function(() => copying.add(piece))
      text.add(piece)
    }

    _ = take copying
    wait(1m)
    replies.append(collect_all())
    expect replies == [plain_reply(text).utf8_lossy()]
  })
}

test "a file that staff own only waits if it was written within a minute" with scenarios {
  with_server(() => {
    (age, count) = each((24h, 1), (61s, 1), (59s, 0), (-59s, 0), (-24h, 1))
    deliver("1.eml", "one\n")
    written = system.FileTime.of(Clock.now() - age)
    set_time("1.eml", written.seconds, written.subsecond_nanos)
    set_up(:staffs_own_files, "data/mail/ann/1.eml")
    expect collect_all().size == count
  })
}
