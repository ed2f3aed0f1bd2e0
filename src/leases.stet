// Opening a file that another program may hold a lease on, as a file share does. That waits until
// the lease is given up, or the system takes it away, and the library's own calls stop every
// session while they wait. These hold up only their caller.
import cores
import io
import tasks
import ./trouble { Trouble }

pub fn open(folder: io.Folder, name: Str) -> io.File {
  claim if succeeds { result.name == folder.name_of(name) }

  wait_alone(folder, name, () => folder.open(name))
}

// The system has to open the file to find out.
pub fn is_open_for_writing(folder: io.Folder, name: Str) -> Bool? {
  wait_alone(folder, name, () => folder.is_open_for_writing(name))
}

// With no time to wait, a call that meets a lease fails as `:busy`. Only then does it go to another
// thread, since sending every call there makes a large mailbox five times slower to list.
fn wait_alone<T: Owned>(
  folder: io.Folder,
  name: Str,
  call: concurrent fn() -> T fails io.Error,
) -> T {
  tasks.limit_waits(0s, call) catch error {
    if error.reason is not :busy { fail Trouble.of(error) }
    cores.without_blocking(call) catch e {
      fail Trouble.of(match e {
        io.Error(after_wait) => after_wait
        cores.Interrupted(_) => folder.error(name, :canceled)
      })
    }
  }
}
