// A note is a file of plain text, whose name ends in .txt. It has no headers of its own, so it's
// sent with some that are made from its name.
import system

const ending = ".txt"

const fixed_headers = "MIME-Version: 1.0\r\n"
  + "Content-Type: text/plain; charset=utf-8\r\n"
  + "Content-Transfer-Encoding: 8bit\r\n"

// What's sent before the text of the file with this name. For a note that's its headers and the
// empty line after them, and for any other file it's nothing.
pub fn heading(file_name: Str) -> List<u8> {
  title = title_of(file_name) else return []

  // A listing escapes the bytes of a name that aren't UTF-8, and they're to be sent as they are.
  subject = system.raw_name_bytes(title).map(byte => if byte is 0..=31 | 127 { ' ' } else { byte })
  concat(["Subject: ", subject, "\r\n", fixed_headers, "\r\n"])
}

// A note's name without its ending. Returns none if the file isn't a note.
fn title_of(file_name: Str) -> Str? {
  if not file_name.bytes.last_items(ending.size).equals_no_case_ascii(ending) { return none }
  file_name[..file_name.size - ending.size]
}
