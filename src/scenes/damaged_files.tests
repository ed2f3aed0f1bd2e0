// A file that can't be read at sign-in is left out.
import server/scenarios { checkpoint }
import ./helpers/client { ask, mark, sign_in, sign_off, try_sign_in }
import ./helpers/machine {
  all_files, fail_disk_call, has_disk_call_failed, max_disk_calls, with_mail,
}
import ./helpers/replies { signed_in }
import ./helpers/staff { chmod, files_left, password_of }

test "a file that can't be read is logged, and doesn't hold up the rest" with scenarios {
  with_mail(() => {
    chmod("data/mail/ann/2.eml", 0)
    since = checkpoint()
    sign_in("ann")
    expect ask("ann", "STAT") == "+OK 2 12"
    expect since.was_logged("2.eml")
  })
}

test "whichever call fails on a file at sign-in, the other mail can be collected" with scenarios {
  with_mail(() => {
    since = checkpoint()
    working_calls = each(0..=max_disk_calls)
    fail_disk_call(working_calls)
    reply = try_sign_in("ann", "ann", password_of("ann"))
    if has_disk_call_failed() { expect working_calls < max_disk_calls }

    damaged = all_files.filter(name => since.was_logged(name))
    if reply != signed_in {
      expect damaged == []
      expect since.was_logged("can't read an account") or since.was_logged("can't open a mailbox")
      return
    }

    expect damaged.size <= 1
    for number in 1..=3 - damaged.size {
      expect ask("ann", "RETR {number}").ends_with("\r\n.")
      mark(number)
    }

    sign_off("ann")
    expect files_left() == damaged
  })
}
