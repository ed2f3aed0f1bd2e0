// Why a message's file can't be used, and what comes of that.
//
// The library's `:busy` can mean a lease that wasn't given up, or a read that timed out, so each is
// named here by where it was met. From a folder's lock it means another session, which is no
// trouble with a file, and is `mailbox.InUse`.
import io

// Whatever the cause, RETR and TOP log it, and refuse the message or break its download off.
pub table Cause       | at_sign_in: AtSignIn | at_quit: AtQuit {
  // Staff have replaced, rewritten or removed it since it was looked up.
  changed             | :leave_out           | :count_as_gone
  // Staff have it open for writing. At sign-in, a recent write counts if the system can't tell.
  being_written       | :leave_out           | :keep
  // One bad file shouldn't hold up all the others. It may just have the wrong permissions.
  damaged             | :leave_out_and_log   | :keep
  // A lease only holds up an open, so this is a disk that keeps retrying, as on a bad sector.
  read_timed_out      | :leave_out_and_log   | :keep
  // In the last three the file is sound, so without it the mailbox would only seem to hold less.
  // A lease is the one thing that's waited for (leases.stet), and this one outlasted the wait.
  still_held          | :refuse              | :keep
  too_many_open_files | :refuse              | :keep
  shutting_down       | :refuse              | :keep
}

// A refusal is of the whole sign-in, and is logged.
pub type AtSignIn = leave_out | leave_out_and_log | refuse

// What QUIT makes of a marked file that it can't confirm by reading it again. Either way the file
// stays, but if it's kept, that's logged and QUIT gets -ERR.
pub type AtQuit = count_as_gone | keep

pub type Trouble { pub readonly cause: Cause, pub readonly error: io.Error }
  // Only trouble of a kind that passes keeps a translator out.
  claim if @cause.at_sign_in is :refuse { @error.reason is :too_many | :busy | :canceled }

// For a failure of any call on the file but a read.
pub fn Trouble.of(take error: io.Error) -> Trouble {
  cause: Cause = match error.reason {
    :missing | :changed | :link | :is_folder | :not_file => :changed
    :busy => :still_held
    :too_many => :too_many_open_files
    :canceled => :shutting_down
    else => :damaged
  }

  Trouble { cause, error }
}

pub fn Trouble.of_read(take error: io.Error) -> Trouble {
  if error.reason is :busy { Trouble { cause: :read_timed_out, error } } else { Trouble.of(error) }
}

pub fn Trouble.changed(file: io.File) -> Trouble {
  Trouble { cause: :changed, error: file.error(:changed) }
}

pub fn Trouble.being_written(folder: io.Folder, name: Str) -> Trouble {
  Trouble { cause: :being_written, error: folder.error(name, :busy) }
}

pub Trouble is Shown {
  fn text(self) -> LogLine {
    if @cause is not :read_timed_out { return @error.text() }

    // The library's own words, "it's busy", would send staff looking for another program.
    io.Error { path: "{@error.path} (the read timed out)", reason: :other }.text()
  }
}
