// What staff do to the data folder. A bare file name is one in ann's mailbox.
import file_details
import io
import system
import server/scenarios { main_host, run_command, write_file }

pub fn password_of(name: Str) -> Text { "{name}'s quill and ink" }

pub fn try_password(name: Str, password: Str) -> Int {
  run_command("set-password {name}", "{password}\n").exit_code
}

pub fn deliver(file_name: Str, text: [u8]) { write_file("data/mail/ann/{file_name}", text) }

pub fn files_left() -> List<Text> {
  main_host().run_function(() => io.list_names("data/mail/ann"))
}

pub fn set_time(file_name: Str, seconds: Int, nanos: Int = 0) {
  time = system.FileTime.from_seconds(seconds, nanos)
  main_host().run_function(() => file_details.set_times("data/mail/ann/{file_name}", time, time))
}

// Gives a file other text of the same size, and leaves its inode and modification time as they
// were. A real disk does that to a replaced file too, if it reuses the inode.
pub fn revise_unseen(file_name: Str, text: Str) {
  path: Path = "data/mail/ann/{file_name}"
  main_host().run_function(() => {
    before = io.stat(path) else panic("the file is there")
    io.open_to_write(path).write_at(0, text)
    file_details.set_times(path, before.modified, before.modified)
    expect io.stat(path) == before
  })
}

pub fn move(from: Path, to: Path) { main_host().run_function(() => io.rename(from, to)) }

// Makes a symbolic link.
pub fn link(path: Str, target: Str) {
  main_host().run_function(() => {
    file_details.make_symlink_below(io.Folder.open_to_edit("."), path, target)
  })
}

pub fn chmod(path: Path, mode: Int) {
  main_host().run_function(() => file_details.chmod(path, mode))
}

pub fn remove_folder(path: Path) { main_host().run_function(() => io.remove_tree(path)) }
