// Starting the real main on a simulated network, disk and clock, and making things go wrong there.
import server/scenarios {
  close, kill, main_host, power_loss, send_sigterm, start, wait, write_file,
}
import /src/accounts
import /src/main
import ./client { send }
import ./staff { deliver, password_of, try_password }

// ## Starting the server

// Starts the server with empty mailboxes for ann and bo.
pub fn with_server(scene: fn()) {
  scenarios.run(main.main, settings: ["serve", "--listen", "127.0.0.1:8090"], () => {
    for name in ["ann", "bo"] { expect try_password(name, password_of(name)) == 0 }

    scene()
  })
}

// Starts the server with messages of 5, 6 and 7 bytes for ann, and one for bo.
pub fn with_mail(scene: fn()) {
  with_server(() => {
    deliver("1.eml", "one\r\n")
    deliver("2.eml", ".two\n")
    deliver("3.eml", "three")
    write_file("data/mail/bo/1.eml", "for bo\n")
    scene()
  })
}

pub const all_files: List<Text> = ["1.eml", "2.eml", "3.eml"]

// Starts a server that's full with two clients. Ann and bo have a message each.
pub fn with_room_for_two(scene: fn()) {
  scenarios.run(main.serve_two_clients, settings: ["serve", "--listen", "127.0.0.1:8090"], () => {
    for name in ["ann", "bo"] {
      write_file("data/accounts/{name}", accounts.hash_password(password_of(name)))
      write_file("data/mail/{name}/1.eml", "for {name}\n")
    }

    scene()
  })
}

// ## Failures

pub type Ending = dropped | dropped_within_quit | idle | shutdown | killed | power_cut

// Ends ann's session in some way other than QUIT.
pub fn interrupt(ending: Ending) {
  match ending {
    :dropped => close("ann")
    :dropped_within_quit => {
      expect send("ann", "QUIT") == ""
      close("ann")
    }
    :idle => wait(601s, jumps: 3)
    :shutdown => send_sigterm()
    :killed => kill()
    :power_cut => power_loss()
  }

  if ending is :shutdown | :killed | :power_cut { start([]) }
}

// Lets this many calls to the disk work, and gives the next one an I/O error.
pub fn fail_disk_call(after: Int) {
  main_host().edit_disk(disk => { disk.failing_calls = [after] })
}

// Calls off that error, and returns whether it had happened.
pub fn has_disk_call_failed() -> Bool {
  main_host().edit_disk(disk => replace(edit disk.failing_calls, []).is_empty())
}

// This is more than a sign-in or a sign-off makes, so counting up to it reaches every one.
pub const max_disk_calls = 60
