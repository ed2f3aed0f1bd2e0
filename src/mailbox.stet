// A translator's mail on disk. It's the folder mail/NAME in the data folder, with a file for each
// message.
import io
import ./accounts { Name }

// Staff may share the server's group, but this machine's other users have no business in there.
const folder_mode = 0o770

// Leaves a mailbox that already exists as it is.
pub fn create(data: Path, name: Name) {
  io.Folder.open_or_create("{data}/mail").make_folders(name, mode: folder_mode)
}
