import file_details
import system { FakeDisk, FakeLog }

fn disk_with_message() -> FakeDisk {
  var disk = FakeDisk.new()
  disk.write_file("ann/1.eml", "one\n")
  disk
}

with Fs, Disk, FileInfo, FileControl = disk_with_message()

test "a removal is never aimed at a name that staff could be reusing" {
  folder = io.Folder.open_to_edit("ann")
  remove_unless_changed(folder, measure(folder, folder.list()[0]))
  expect folder.list_names() == []
  expect FileControl.remove_in.calls.map(call => call.args.name.starts_with("set-aside-")) == [true]
}

test "a full disk doesn't stop a removal, or cost a revision" {
  folder = io.Folder.open_to_edit("ann")
  listed = measure(folder, folder.list()[0])
  is_revised = each(false, true)
  if is_revised { folder.save("1.eml", "revised\n") }
  Fs.rename.answer_next(:failed(:full))
  remove_unless_changed(folder, listed)
  expect Fs.rename returned :failed(:full)
  expect folder.exists("1.eml") == is_revised
}

type Intruder = link | folder | pipe

test "a file that becomes something else during sign-in is left out" {
  folder = io.Folder.open_to_edit("ann")
  entry = folder.list()[0]
  folder.remove("1.eml")
  match each(Intruder.all) {
    :link => file_details.make_symlink_below(folder, "1.eml", "2.eml")
    :folder => folder.make_folders("1.eml")
    :pipe => file_details.make_pipe("ann/1.eml", 0o600)
  }

  // It may have been looked up just before that.
  if each(false, true) { Fs.stat_path.answer_next(:ok(entry.stat)) }
  expect find_message(folder, "1.eml") is none
}

test "a file isn't left out because it stays held, or no more can be opened" {
  folder = io.Folder.open_to_edit("ann")
  for _ in 0..2 { Disk.open.answer_next(:failed(:busy)) }  // at once, and after the wait

  expect find_message(folder, "1.eml") fails io.Error { reason: :busy, .. }

  Disk.open.answer_next(:failed(:too_many))
  expect find_message(folder, "1.eml") fails io.Error { reason: :too_many, .. }
}

const timed_out = `"ann/1.eml (the read timed out)": the system reported an error`

test "a file whose read times out is left out, and isn't taken for a held one"
    with Log = FakeLog.new() {
  folder = io.Folder.open_to_edit("ann")
  Disk.read_at_yielding.answer_next(:timed_out)
  expect find_message(folder, "1.eml") is none
  expect Log.lines == ["leaving out a message that can't be read: {timed_out}"]
}

test "a file that's being written, or has changed, is left out without a line in the log"
    with Log = FakeLog.new() {
  folder = io.Folder.open_to_edit("ann")
  copying = folder.open_to_write("1.eml")
  expect find_message(folder, "1.eml") is none

  _ = take copying
  Disk.open.answer_next(:failed(each(:missing, :changed, :is_folder, :not_file)))
  expect find_message(folder, "1.eml") is none
  expect Log.lines == []
}

test "a marked file that's being written, or whose read times out, is kept with the reason" {
  folder = io.Folder.open_to_edit("ann")
  listed = measure(folder, folder.list()[0])
  revising = folder.open_to_write("1.eml")
  expect remove_if_same(folder, "1.eml", listed) fails e and "{e}" == `"ann/1.eml": it's busy`

  _ = take revising
  Disk.read_at_yielding.answer_next(:timed_out)
  expect remove_if_same(folder, "1.eml", listed) fails e and "{e}" == timed_out
}

test "on a full disk, a file that staff open while it's being checked is kept" {
  folder = io.Folder.open_to_edit("ann")
  listed = measure(folder, folder.list()[0])
  Fs.rename.answer_next(:failed(:full))
  (_, revising) = simulate(only: [], () => {
    tasks.all(
      () => remove_unless_changed(folder, listed) catch _ {},
      () => folder.open_to_write("1.eml"),
    )
  })

  revising.add("a correction\n")
  expect folder.exists("1.eml")
}

test "a revision that was left set aside isn't replaced by the next file that's removed" {
  folder = io.Folder.open_to_edit("ann")
  first = measure(folder, folder.list()[0])
  folder.save("1.eml", "revised\n")
  FileControl.rename_new_in.answer_next(:failed(:other))
  expect remove_unless_changed(folder, first) fails _

  folder.save("1.eml", "another\n")
  remove_unless_changed(folder, measure(folder, folder.list()[0]))
  expect folder.list_names().map(name => folder.read_text(name)) == ["revised\n"]
}

test "a note that's left set aside is still a note, however often that happens" {
  folder = io.Folder.open_to_edit("ann")
  (title, subject) = each(
    ("Page 12", "Page 12"),
    ("x".repeat(224), "x".repeat(224)),
    ("x".repeat(251), "x".repeat(224)),
    ("€".repeat(83), "€".repeat(74)),
  )
  folder.rename("1.eml", "{title}.TXT")
  for round in 0..3 {
    listed = measure(folder, folder.list()[0])
    folder.save(listed.file.name, "revision {round}\n")
    FileControl.rename_new_in.answer_next(:failed(:other))
    expect remove_unless_changed(folder, listed) fails _

    left = folder.list_names()[0]
    expect left.starts_with("set-aside-") and left.size <= 255
    expect note.heading(left).starts_with("Subject: {subject}\r\n")
  }
}

test "a revision of one byte is kept, on either side of any chunk's edge" {
  chunk = 256 << 10
  size = each(1, 33, chunk - 1, chunk, chunk + 1, 2 * chunk, 2 * chunk + 33)
  at = each(0, size / 2, chunk - 1, chunk, 2 * chunk - 1, 2 * chunk, size - 1)
  if at >= size { return }

  folder = io.Folder.open_to_edit("ann")
  folder.save("1.eml", "x".repeat(size))
  listed = measure(folder, folder.list()[0])
  folder.open_to_write("1.eml").write_at(at, "y")
  file_details.set_metadata(folder, "1.eml", modified: listed.file.stat.modified)
  expect folder.stat("1.eml") == listed.file.stat

  remove_unless_changed(folder, listed)
  expect folder.list_names() == ["1.eml"]
}
