// A translator's mail on disk. It's the folder mail/NAME in the data folder, with a file for each
// message.
import io
import tasks
import ./accounts { Name, Translator }
import ./listing { Listing, Message }
import ./message_file { MessageFile, measure }
import ./set_aside { remove_unless_changed }
import ./trouble { Trouble }

// Staff may share the server's group, but this machine's other users have no business in there.
const folder_mode = 0o770

// Leaves a mailbox that already exists as it is.
pub fn create(data: Path, name: Name) {
  io.Folder.open_or_create(mail_folder(data)).make_folders(name, mode: folder_mode)
}

// How many files could be collected, now or later. One that can't be looked up may be among them.
pub fn count_files(data: Path, name: Name) -> Int {
  folder = io.Folder.open_to_read(mail_folder(data)).subfolder(name)
  folder.list_names()
    .count(file_name => (find_file(folder, file_name) is not none) catch _ { true })
}

fn mail_folder(data: Path) -> Path { "{data}/mail" }

fn place_of(data: Path, name: Name) -> Path { "{mail_folder(data)}/{name}" }

// An open mailbox. The system holds the lock for as long as this value lives, so no way of ending
// a session can leave it behind, and it keeps out a second server on the same data too.
pub type Mailbox {
  pub readonly owner: Translator,
  pub readonly folder: io.Folder,
  lock: io.Lock,
  pub readonly listing: Listing,
}

pub data InUse {}

// Locks the mailbox, and lists the messages that are in it now, oldest first.
pub fn open(data: Path, owner: Translator) -> Mailbox {
  claim never uses files except [files.read, io.Folder.open_to_edit, io.Folder.lock]
  claim if succeeds {
    io.Folder.lock returned _ and result.listing.marks.is_empty()
  }

  // It's the owner's own folder, and nothing in it is looked at before others are locked out.
  claim before io.Folder.open_to_edit(path) { path == mail_folder(data) }
  claim before io.Folder.subfolder(_, name) { name == owner.name }
  claim before io.Folder.lock(locked, _, _) {
    any io.Folder.subfolder(_, _) returned own { own.name == locked.name }
  }

  claim before io.Folder.lock(_, _, is_shared) { not is_shared }
  claim before io.Folder.list_names(listed, _) {
    any io.Folder.lock(locked, _, _) returned _ { locked.name == listed.name }
  }

  // Each listed size is one that was measured.
  claim if succeeds {
    every message in result.listing.messages { measure returned message }
  }

  // **A damaged file keeps nobody out.** If it's refused, the trouble is with the whole folder, or
  // is of a kind that passes.
  claim if fails io.Error(failure) {
    io.Folder.open_to_edit failed _
      or io.Folder.subfolder failed _
      or io.Folder.lock failed _
      or io.Folder.list_names failed _
      or failure.reason is :too_many | :busy | :canceled
  }

  // Unlike a path, `subfolder` follows no link, which could lead to someone else's mail.
  folder = io.Folder.open_to_edit(mail_folder(data)).subfolder(owner.name)
  lock = folder.lock(0s) catch io.Error { reason: :busy, .. } { fail InUse {} }

  // `list` would fail as a whole if one file couldn't be looked up.
  var messages = folder.list_names().filter_map(name => find_message(folder, name))
  messages.sort_by(message => message.file.stat.modified)
  Mailbox { owner, folder, lock, listing: Listing(messages) }
}

// Returns none for what isn't a message, isn't one yet or can't be read.
fn find_message(folder: io.Folder, name: Str) -> Message? {
  claim before measure(_, found) { found.stat.kind is :file and not found.name.starts_with(".") }

  measure(folder, try find_file(folder, name)) catch trouble {
    match trouble.cause.at_sign_in {
      :leave_out => {}
      :leave_out_and_log => Log.line("leaving out a message that can't be read: {trouble}")
      :refuse => fail trouble.error
    }

    return none
  }
}

// Returns none unless it's an ordinary file that isn't hidden. Not every system can tell that a
// file is still being written, so staff can also copy it in under a hidden name and then rename it.
fn find_file(folder: io.Folder, name: Str) -> io.Entry? {
  if name.starts_with(".") { return none }
  stat = try (folder.stat(name) catch e { fail Trouble.of(e) })
  if stat.kind is :file { io.Entry { name, stat } } else { none }
}

// Whether its folder is still the one in the mailbox's place. It's false if that can't be told.
// The lock goes with the folder, so another session may have one that staff have put there.
pub fn Mailbox.is_in_place(self, data: Path) -> Bool {
  claim if result {
    last io.stat_no_follow(path) returned some(in_place)
      and path == place_of(data, @owner.name)
      and last io.Folder.stat(folder, "") returned some(own)
      and folder.name == @folder.name
      and (own.device, own.inode) == (in_place.device, in_place.inode)
  }

  // While the folder is open, no other can be given its inode, even if it has been removed.
  own = (@folder.stat() catch _ { none }) else return false
  in_place = (io.stat_no_follow(place_of(data, @owner.name)) catch _ { none }) else return false
  own.is_same_file(in_place)
}

pub fn Mailbox.mark(edit self, number: Int) -> Bool { @listing.mark(number) }

pub fn Mailbox.unmark_all(edit self) { @listing.unmark_all() }

// Removes the marked messages and frees the lock. Returns false if some may still be there.
pub fn Mailbox.sign_off(take self) -> Bool {
  // **Only what's marked.**
  claim before remove_unless_changed(_, message) {
    any index in 0..@listing.messages.size {
      @listing.marks.has(index + 1) and @listing.messages[index] == message
    }
  }

  // A sign-off that's confirmed has left none of them out.
  claim if result {
    every index, message in @listing.messages {
      if @listing.marks.has(index + 1) { remove_unless_changed(message: message) returned _ }
    }
  }

  claim never uses files except [remove_unless_changed, io.Folder.sync]

  marked = @listing.marked()
  if marked.is_empty() { return true }

  var is_all_removed = true
  for message in marked {
    // This lets other sessions run, and stops if a shutdown can't wait any longer.
    if not tasks.yield_now() { return false }
    remove_unless_changed(@folder, message) catch e {
      Log.line("can't remove a message: {e}")
      is_all_removed = false
    }
  }

  @folder.sync() catch e {
    Log.line("can't save the removal of messages: {e}")
    return false
  }

  is_all_removed
}

pub fn Mailbox.open_message(self, message: Message) -> MessageFile {
  message_file.open_to_send(@folder, message)
}
