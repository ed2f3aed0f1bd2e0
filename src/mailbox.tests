import file_details
import system { FakeDisk, FakeLog }

pub fn disk_with_message() -> FakeDisk {
  var disk = FakeDisk.new()
  disk.write_file("ann/1.eml", "one\n")
  disk
}

with Fs, Disk, FileInfo, FileControl = disk_with_message()

type Intruder = link | folder | pipe

test "a file that becomes something else during sign-in is left out" {
  folder = io.Folder.open_to_edit("ann")
  entry = folder.list()[0]
  folder.remove("1.eml")
  match each(Intruder.all) {
    :link => file_details.make_symlink_below(folder, "1.eml", "2.eml")
    :folder => folder.make_folders("1.eml")
    :pipe => file_details.make_pipe("ann/1.eml", 0o600)
  }

  // It may have been looked up just before that.
  if each(false, true) { Fs.stat_path.answer_next(:ok(entry.stat)) }
  expect find_message(folder, "1.eml") is none
}

test "a file isn't left out because it stays held, or no more can be opened" {
  folder = io.Folder.open_to_edit("ann")
  for _ in 0..2 { Disk.open.answer_next(:failed(:busy)) }  // at once, and after the wait

  expect find_message(folder, "1.eml") fails io.Error { reason: :busy, .. }

  Disk.open.answer_next(:failed(:too_many))
  expect find_message(folder, "1.eml") fails io.Error { reason: :too_many, .. }
}

pub const timed_out = `"ann/1.eml (the read timed out)": the system reported an error`

test "a file whose read times out is left out, and isn't taken for a held one"
    with Log = FakeLog.new() {
  folder = io.Folder.open_to_edit("ann")
  Disk.read_at_yielding.answer_next(:timed_out)
  expect find_message(folder, "1.eml") is none
  expect Log.lines == ["leaving out a message that can't be read: {timed_out}"]
}

test "a file that's being written, or has changed, is left out without a line in the log"
    with Log = FakeLog.new() {
  folder = io.Folder.open_to_edit("ann")
  copying = folder.open_to_write("1.eml")
  expect find_message(folder, "1.eml") is none

  _ = take copying
  Disk.open.answer_next(:failed(each(:missing, :changed, :is_folder, :not_file)))
  expect find_message(folder, "1.eml") is none
  expect Log.lines == []
}
