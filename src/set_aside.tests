import file_details
import tasks
import ./mailbox { disk_with_message, timed_out }
import ./message_file { measure }
import ./note { heading, subject_line }

with Fs, Disk, FileInfo, FileControl = disk_with_message()

// ## Removing

test "a removal is never aimed at a name that staff could be reusing" {
  folder = io.Folder.open_to_edit("ann")
  remove_unless_changed(folder, measure(folder, folder.list()[0]))
  expect folder.list_names() == []
  expect FileControl.remove_in.calls.map(call => call.args.name.starts_with("set-aside-")) == [true]
}

test "a full disk doesn't stop a removal, or cost a revision" {
  folder = io.Folder.open_to_edit("ann")
  listed = measure(folder, folder.list()[0])
  is_revised = each(false, true)
  if is_revised { folder.save("1.eml", "revised\n") }
  Fs.rename.answer_next(:failed(:full))
  remove_unless_changed(folder, listed)
  expect Fs.rename returned :failed(:full)
  expect folder.exists("1.eml") == is_revised
}

test "a marked file that's being written, or whose read times out, is kept with the reason" {
  folder = io.Folder.open_to_edit("ann")
  listed = measure(folder, folder.list()[0])
  revising = folder.open_to_write("1.eml")
  expect remove_if_same(folder, "1.eml", listed) fails e and "{e}" == `"ann/1.eml": it's busy`

  _ = take revising
  Disk.read_at_yielding.answer_next(:timed_out)
  expect remove_if_same(folder, "1.eml", listed) fails e and "{e}" == timed_out
}

test "on a full disk, a file that staff open while it's being checked is kept" {
  folder = io.Folder.open_to_edit("ann")
  listed = measure(folder, folder.list()[0])
  Fs.rename.answer_next(:failed(:full))
  (_, revising) = simulate(only: [], () => {
    tasks.all(
      () => remove_unless_changed(folder, listed) catch _ {},
      () => folder.open_to_write("1.eml"),
    )
  })

  revising.add("a correction\n")
  expect folder.exists("1.eml")
}

test "a revision that was left set aside isn't replaced by the next file that's removed" {
  folder = io.Folder.open_to_edit("ann")
  first = measure(folder, folder.list()[0])
  folder.save("1.eml", "revised\n")
  FileControl.rename_new_in.answer_next(:failed(:other))
  expect remove_unless_changed(folder, first) fails _

  folder.save("1.eml", "another\n")
  remove_unless_changed(folder, measure(folder, folder.list()[0]))
  expect folder.list_names().map(name => folder.read_text(name)) == ["revised\n"]
}

test "a note that's left set aside is still a note, however often that happens" {
  folder = io.Folder.open_to_edit("ann")
  (subject, kept) = each(
    ("Page 12", "Page 12"),
    ("x".repeat(224), "x".repeat(224)),
    ("x".repeat(251), "x".repeat(224)),
    ("€".repeat(83), "€".repeat(74)),
  )
  folder.rename("1.eml", "{subject}.TXT")
  for round in 0..3 {
    listed = measure(folder, folder.list()[0])
    folder.save(listed.file.name, "revision {round}\n")
    FileControl.rename_new_in.answer_next(:failed(:other))
    expect remove_unless_changed(folder, listed) fails _

    left = folder.list_names()[0]
    expect left.starts_with("set-aside-") and left.size <= 255
    expect heading(left).starts_with("Subject: {kept}\r\n")
  }
}

test "a revision of one byte is kept, on either side of any chunk's edge" {
  chunk = 256 << 10
  size = each(1, 33, chunk - 1, chunk, chunk + 1, 2 * chunk, 2 * chunk + 33)
  at = each(0, size / 2, chunk - 1, chunk, 2 * chunk - 1, 2 * chunk, size - 1)
  if at >= size { return }

  folder = io.Folder.open_to_edit("ann")
  folder.save("1.eml", "x".repeat(size))
  listed = measure(folder, folder.list()[0])
  folder.open_to_write("1.eml").write_at(at, "y")
  file_details.set_metadata(folder, "1.eml", modified: listed.file.stat.modified)
  expect folder.stat("1.eml") == listed.file.stat

  remove_unless_changed(folder, listed)
  expect folder.list_names() == ["1.eml"]
}

// ## The name

test "only the very prefix that QUIT adds is left out of a subject" {
  expect subject_line("set-aside-0123456789abcdef-Page 12.txt") == "Subject: Page 12"
  subject = each(
    "set-aside-",
    "set-aside-chapters for now-2",
    "set-aside-0123456789abcdef",
    "set-aside-0123456789abcde-a",
    "set-aside-0123456789abcdef0-a",
    "set-aside-0123456789ABCDEF-a",
    "set-aside-0123456789abcdeß-a",
    "a set-aside-0123456789abcdef-a",
  )
  expect subject_line("{subject}.txt") == "Subject: {subject}"
}

test "setting a file aside doesn't change its heading" (start: List<u8>, random: [u8; 8]) {
  prefix = "set-aside-0123456789abcdef-".repeat(each(0..=2))
  name =
    "{prefix}{system.decode_file_name(start.first_items(40))}{each("", ".txt", ".TxT", ".eml")}"
  expect heading(aside_name(name, random)) == heading(name)
}

test "a subject of any bytes is kept up to 224, and a longer one still fits" (pattern: List<u8>) {
  // The last of these is a character that a listing uses as an escape.
  fillers: List<List<u8>> = [['x'], [0xfc], [0xe0], [0xe2, 0x82, 0xac], [0xf4, 0x8f, 0xbb, 0xbc]]
  piece = pattern + fillers[each(0..fillers.size)]
  subject = List.filled_by(each(57, 66, 223, 224, 225, 251), at => piece[at % piece.size])
  name = system.decode_file_name(concat([subject, ".txt"]))
  aside = aside_name(name, [0; 8])
  expect system.encode_file_name(aside) is some(on_disk) and on_disk.size <= 255
  if subject.size <= 224 {
    expect heading(aside) == heading(name)
  } else {
    expect subject_line(name).starts_with(subject_line(aside))
    expect subject_line(aside).size >= "Subject: ".size + 221  // It may stop before a character.
  }
}
