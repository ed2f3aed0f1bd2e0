// A translator's mail on disk. It's the folder mail/NAME in the data folder, with a file for each
// message.
import codec
import io
import tasks
import ./accounts { Name, Translator }
import ./listing { Listing, Message }
import ./wire

// Staff may share the server's group, but this machine's other users have no business in there.
const folder_mode = 0o770

// Leaves a mailbox that already exists as it is.
pub fn create(data: Path, name: Name) {
  io.Folder.open_or_create("{data}/mail").make_folders(name, mode: folder_mode)
}

// An open mailbox. The system holds the lock for as long as this value lives, so no way of ending
// a session can leave it behind, and it keeps out a second server on the same data too.
pub type Mailbox { folder: io.Folder, lock: io.Lock, pub readonly listing: Listing }

pub data InUse {}

// Locks the mailbox, and lists the messages that are in it now, oldest first.
pub fn open(data: Path, owner: Translator) -> Mailbox {
  claim never uses files except [files.read, io.Folder.open_to_edit, io.Folder.lock]
  claim if succeeds {
    io.Folder.lock returned _ and result.listing.marks.is_empty()
  }

  folder = io.Folder.open_to_edit("{data}/mail/{owner.name}")
  lock = folder.lock(0s) catch io.Error { reason: :busy, .. } { fail InUse {} }
  var messages = folder.list().filter_map(entry => find_message(folder, entry))
  messages.sort_by(message => message.file.stat.modified)
  Mailbox { folder, lock, listing: Listing(messages) }
}

// Returns none for what isn't a message, or isn't one yet. Not every system can tell that a file is
// still being written, so staff can also copy it in under a hidden name and then rename it.
fn find_message(folder: io.Folder, entry: io.Entry) -> Message? {
  claim before measure(_, found) { found.stat.kind is :file and not found.name.starts_with(".") }

  if entry.stat.kind is not :file or entry.name.starts_with(".") { return none }
  measure(folder, entry) catch e {
    match e.reason {
      // Staff are at work on it just now.
      :missing | :changed | :link | :is_folder | :not_file => {}
      // One file with the wrong permissions shouldn't hold up all the others.
      :denied => Log.line("leaving out a message that can't be read: {e}")
      else => fail e
    }

    return none
  }
}

fn measure(folder: io.Folder, entry: io.Entry) -> Message {
  if folder.is_open_for_writing(entry.name) == true { fail folder.error(entry.name, :changed) }

  var size: Size = 0
  MessageFile(folder, entry)
    .read((previous, chunk) => { size += wire.received_size(previous, chunk) })
  Message { file: entry, size }
}

pub fn Mailbox.mark(edit self, number: Int) -> Bool { @listing.mark(number) }

pub fn Mailbox.unmark_all(edit self) { @listing.unmark_all() }

// Removes the marked messages and frees the lock. Returns false if some may still be there.
pub fn Mailbox.sign_off(take self) -> Bool {
  // **Only what's marked.**
  claim before remove_unless_changed(_, file) {
    any index in 0..@listing.messages.size {
      @listing.marks.has(index + 1) and @listing.messages[index].file == file
    }
  }

  claim never uses files except [remove_unless_changed, io.Folder.sync]

  marked = @listing.marked()
  if marked.is_empty() { return true }

  var is_all_removed = true
  for message in marked {
    // This lets other sessions run, and stops if a shutdown can't wait any longer.
    if not tasks.yield_now() { return false }
    remove_unless_changed(@folder, message.file) catch e {
      Log.line("can't remove a message: {e}")
      is_all_removed = false
    }
  }

  @folder.sync() catch e {
    Log.line("can't save the removal of messages: {e}")
    return false
  }

  is_all_removed
}

// If staff have replaced the file, the marked message is already gone, and the new one is unread.
// So that they can't replace it between the check and the removal, it first gets a name that they
// don't use. That isn't a hidden one, so a file that a crash leaves there is still a message.
fn remove_unless_changed(folder: io.Folder, listed: io.Entry) {
  aside = "set-aside-{codec.hex(Random.bytes(8))}"
  folder.rename(listed.name, aside, durable: false) catch e {
    match e.reason {
      :missing => {}
      // There's no room for another name, and removing mail is how to make some.
      :full => _ = remove_if_same(folder, listed.name, listed.stat)
      else => fail e
    }

    return
  }

  if not remove_if_same(folder, aside, listed.stat) { folder.rename_new(aside, listed.name) }
}

fn remove_if_same(folder: io.Folder, name: Str, listed: io.Stat) -> Bool {
  if folder.stat(name) != listed { return false }
  folder.remove(name, durable: false)
  true
}

pub fn Mailbox.open_message(self, message: Message) -> MessageFile {
  MessageFile(@folder, message.file)
}

// An open file that was still as it had been listed. Staff may replace or rewrite one at any time,
// and what it holds then isn't the message that has its number. That fails with `:changed`.
pub type MessageFile { file: io.File, listed: io.Stat }

fn MessageFile.new(folder: io.Folder, entry: io.Entry) -> MessageFile {
  opened = MessageFile { file: folder.open(entry.name), listed: entry.stat }
  opened.check_unchanged()
  opened
}

fn MessageFile.check_unchanged(self) {
  if @file.stat() != @listed { fail @file.error(:changed) }
}

// Calls `use` with each chunk and the byte before it, and ends an unfinished last line. If this
// returns, that was the whole message.
pub fn MessageFile.read<E>(self, use: fn(u8, [u8]) fails E | io.Error) {
  var previous = wire.line_start
  @file.read_with(chunk => {
    use(previous, chunk)
    previous = chunk.last() else previous
  })

  if previous != '\n' { use(previous, "\n") }
  @check_unchanged()
}
