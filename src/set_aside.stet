// How QUIT removes a marked message's file. If staff have replaced it, the marked message is
// already gone, and the new one is unread. So that they can't replace it between the check and the
// removal, every file is first set aside, under a name that they don't use.
//
// A crash can leave it there. So that name isn't a hidden one, and the file is still the same
// message under it.
import codec
import io
import system
import ./leases
import ./listing { Message }
import ./message_file
import ./note
import ./trouble { Trouble }

// Removes the message's file, but leaves a revision that has taken its place.
pub fn remove_unless_changed(folder: io.Folder, message: Message) {
  claim before remove_if_same(_, _, removed) { removed == message }
  claim before io.Folder.rename(_, from, to) {
    from == message.file.name and to.starts_with("set-aside-")
  }

  // A note that's left under that name is still a note.
  claim before io.Folder.rename(_, from, to) { note.is_note(to) == note.is_note(from) }

  // A durable rename opens the file, so a lease would stop every session. `sign_off` syncs later.
  claim before io.Folder.rename(_, _, _, durable) { not durable }
  claim before io.Folder.rename_new(_, _, _, durable) { not durable }

  claim never uses files except [remove_if_same, io.Folder.rename, io.Folder.rename_new]

  name = message.file.name
  aside = aside_name(name, Random.bytes(8))
  folder.rename(name, aside, durable: false) catch e {
    match e.reason {
      :missing => {}
      // There's no room for another name, and removing mail is how to make some.
      :full => _ = remove_if_same(folder, name, message)
      else => fail e
    }

    return
  }

  is_removed = remove_if_same(folder, aside, message) catch e {
    folder.rename_new(aside, name, durable: false)
    fail e
  }

  if not is_removed { folder.rename_new(aside, name, durable: false) }
}

fn remove_if_same(folder: io.Folder, name: Str, message: Message) -> Bool {
  // **Never a revision.** The file has been read through, and its name is looked up once more.
  claim before io.Folder.remove(_, removed) {
    removed == name
      and message_file.open_checked(name: name, message: message) returned _
      and after message_file.open_checked(_, _, _) returned _ {
        any io.Folder.stat(_, path) returned stat { path == name and stat == message.file.stat }
      }
  }

  // Staff weren't known to have it open for writing, once all the reading was over.
  claim before io.Folder.remove(_, removed) {
    after message_file.open_checked(_, _, _) returned _ {
      any io.Folder.is_open_for_writing(_, path) returned is_open {
        path == removed and is_open != true
      }
    }
  }

  claim never uses files except [files.read, io.Folder.remove]

  if folder.stat(name) != message.file.stat { return false }

  // While it's open, no other file can be given its inode.
  _checked = message_file.open_checked(folder, name, message) catch trouble {
    match trouble.cause.at_quit {
      :count_as_gone => return false
      :keep => fail trouble
    }
  }

  // That read may have taken a while, and what staff are about to write would go with the file.
  if leases.is_open_for_writing(folder, name) == true { fail Trouble.being_written(folder, name) }
  if folder.stat(name) != message.file.stat { return false }
  folder.remove(name, durable: false)
  true
}

// ## The name

const prefix_start = "set-aside-"
const prefix_digits = 16

// What fits in a name of 255 bytes, between the prefix and the ending.
const max_kept_subject = 255 - (prefix_start.size + prefix_digits + 1) - note.ending.size

// A note takes its subject and its ending along, and no other file is given one.
fn aside_name(file_name: Str, random: [u8]) -> Text {
  require random.size * 2 == prefix_digits
  claim note.is_note(result) == note.is_note(file_name)

  // **A subject of up to 224 bytes is kept,** going by the bytes that are sent. So is the ID, since
  // the heading is all that it takes from a name.
  claim if note.subject_in_name(file_name) is some(subject)
      and system.raw_name_bytes(subject).size <= 224 {
    note.subject_in_name(result) == subject and note.heading(result) == note.heading(file_name)
  }

  prefix = "{prefix_start}{codec.hex(random)}"
  subject = note.subject_in_name(file_name) else return prefix
  kept = cut_to_fit(subject)
  aside = "{prefix}-{kept}{note.ending}"
  prove note.subject_in_name(aside) == kept
  aside
}

// It goes by the bytes on disk, since a listing spells each one that isn't UTF-8 with four.
fn cut_to_fit(subject: Str) -> Text {
  claim if system.raw_name_bytes(subject).size <= 224 { result == subject }

  bytes = system.raw_name_bytes(subject)
  if bytes.size <= max_kept_subject { return subject }
  system.decode_file_name(bytes[..max_kept_subject].trim_partial_char())
}

// Returns what follows the prefix in a note's name, or none if it wasn't set aside.
pub fn strip_prefix(stem: Str) -> Str? {
  rest = try stem.strip_prefix(prefix_start)
  if rest.get(prefix_digits) != '-' { return none }
  if not rest.bytes[..prefix_digits].all(byte => byte is '0'..='9' | 'a'..='f') { return none }
  rest[prefix_digits + 1..]
}
