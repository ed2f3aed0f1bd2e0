// A note is a file of plain text, whose name ends in .txt. It has no headers of its own, so it's
// sent with some that are made from its name.
import codec
import system

const ending = ".txt"

const fixed_headers = "MIME-Version: 1.0\r\n"
  + "Content-Type: text/plain; charset=utf-8\r\n"
  + "Content-Transfer-Encoding: 8bit\r\n"

// What's sent before the text of the file with this name. For a note that's its headers and the
// empty line after them, and for any other file it's nothing.
pub fn heading(file_name: Str) -> List<u8> {
  title = title_of(file_name) else return []

  // A listing escapes the bytes of a name that aren't UTF-8, and they're to be sent as they are.
  subject = system.raw_name_bytes(title).map(byte => if byte is 0..=31 | 127 { ' ' } else { byte })
  concat(["Subject: ", subject, "\r\n", fixed_headers, "\r\n"])
}

// A note's name without its ending, or what `set_aside_name` put before it. Returns none if the
// file isn't a note.
fn title_of(file_name: Str) -> Str? {
  if not file_name.bytes.last_items(ending.size).equals_no_case_ascii(ending) { return none }
  stem = file_name[..file_name.size - ending.size]
  strip_aside_prefix(stem) else stem
}

// ## Setting a file aside

const aside_start = "set-aside-"
const aside_digits = 16

// What fits in a name of 255 bytes, between the prefix and the ending.
const max_aside_title = 255 - (aside_start.size + aside_digits + 1) - ending.size

// The name that a file has while QUIT removes it. A crash can leave it there, so a note takes its
// title and its ending along, and no other file is given one.
pub fn set_aside_name(file_name: Str, random: [u8]) -> Text {
  require random.size * 2 == aside_digits

  prefix = "{aside_start}{codec.hex(random)}"
  title = title_of(file_name) else return prefix
  "{prefix}-{title.first_bytes(max_aside_title)}{ending}"
}

fn strip_aside_prefix(stem: Str) -> Str? {
  rest = try stem.strip_prefix(aside_start)
  if rest.get(aside_digits) != '-' { return none }
  if not rest.bytes[..aside_digits].all(byte => byte is '0'..='9' | 'a'..='f') { return none }
  rest[aside_digits + 1..]
}
