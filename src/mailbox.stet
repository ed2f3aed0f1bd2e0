// A translator's mail on disk. It's the folder mail/NAME in the data folder, with a file for each
// message.
import io
import ./accounts { Name, Translator }

// Staff may share the server's group, but this machine's other users have no business in there.
const folder_mode = 0o770

// Leaves a mailbox that already exists as it is.
pub fn create(data: Path, name: Name) {
  io.Folder.open_or_create("{data}/mail").make_folders(name, mode: folder_mode)
}

// An open mailbox. The system holds the lock for as long as this value lives, so no way of ending
// a session can leave it behind, and it keeps out a second server on the same data too.
pub type Mailbox { folder: io.Folder, lock: io.Lock }

pub data InUse {}

pub fn open(data: Path, owner: Translator) -> Mailbox {
  folder = io.Folder.open_to_edit("{data}/mail/{owner.name}")
  lock = folder.lock(0s) catch io.Error { reason: :busy, .. } { fail InUse {} }
  Mailbox { folder, lock }
}
