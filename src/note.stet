// A note is a file of plain text, whose name ends in .txt. It has no headers of its own, so it's
// sent with some that are made from its name.
import codec
import system
import ./excerpt
import ./wire

const ending = ".txt"

const fixed_headers = "MIME-Version: 1.0\r\n"
  + "Content-Type: text/plain; charset=utf-8\r\n"
  + "Content-Transfer-Encoding: 8bit\r\n"

// What's sent before the text of the file with this name. For a note that's its headers and the
// empty line after them, and for any other file it's nothing.
pub fn heading(file_name: Str) -> List<u8> {
  // **Only the name decides,** and nothing is added to a file that isn't a note.
  claim (result.size > 0) == is_note(file_name)
  claim if is_note(file_name) { is_heading(result) }

  title = title_of(file_name) else return []

  // A listing escapes the bytes of a name that aren't UTF-8, and they're to be sent as they are.
  subject = system.raw_name_bytes(title).map(byte => if byte is 0..=31 | 127 { ' ' } else { byte })
  concat(["Subject: ", subject, "\r\n", fixed_headers, "\r\n"])
}

// A note's name without its ending, or what `set_aside_name` put before it. Returns none if the
// file isn't a note.
fn title_of(file_name: Str) -> Str? {
  if not file_name.bytes.last_items(ending.size).equals_no_case_ascii(ending) { return none }
  stem = file_name[..file_name.size - ending.size]
  strip_aside_prefix(stem) else stem
}

// ## Setting a file aside

const aside_start = "set-aside-"
const aside_digits = 16

// What fits in a name of 255 bytes, between the prefix and the ending.
const max_aside_title = 255 - (aside_start.size + aside_digits + 1) - ending.size

// The name that a file has while QUIT removes it. A crash can leave it there, so a note takes its
// title and its ending along, and no other file is given one.
pub fn set_aside_name(file_name: Str, random: [u8]) -> Text {
  require random.size * 2 == aside_digits
  claim is_note(result) == is_note(file_name)

  // **A subject of up to 224 bytes is kept,** going by the bytes that are sent. So is the ID, since
  // the heading is all that it takes from a name.
  claim if title_of(file_name) is some(title) and system.raw_name_bytes(title).size <= 224 {
    title_of(result) == title and heading(result) == heading(file_name)
  }

  prefix = "{aside_start}{codec.hex(random)}"
  title = title_of(file_name) else return prefix
  kept = cut_to_fit(title)
  aside = "{prefix}-{kept}{ending}"
  prove title_of(aside) == kept
  aside
}

// It goes by the bytes on disk, since a listing spells each one that isn't UTF-8 with four.
fn cut_to_fit(title: Str) -> Text {
  claim if system.raw_name_bytes(title).size <= 224 { result == title }

  bytes = system.raw_name_bytes(title)
  if bytes.size <= max_aside_title { return title }
  system.decode_file_name(bytes[..max_aside_title].trim_partial_char())
}

fn strip_aside_prefix(stem: Str) -> Str? {
  rest = try stem.strip_prefix(aside_start)
  if rest.get(aside_digits) != '-' { return none }
  if not rest.bytes[..aside_digits].all(byte => byte is '0'..='9' | 'a'..='f') { return none }
  rest[aside_digits + 1..]
}

// ## What's proved

pub spec fn is_note(file_name: [u8]) -> Bool {
  end = file_name.size
  end >= 4
    and file_name[end - 4] == '.'
    and file_name[end - 3] is 't' | 'T'
    and file_name[end - 2] is 'x' | 'X'
    and file_name[end - 1] is 't' | 'T'
}

// Whether it's the four headers and an empty line, with no control character in the subject.
spec fn is_heading(lines: [u8]) -> Bool {
  rest = "\r\nMIME-Version: 1.0\r\n".bytes
    + "Content-Type: text/plain; charset=utf-8\r\n".bytes
    + "Content-Transfer-Encoding: 8bit\r\n\r\n".bytes
  subject_end = lines.size - rest.size
  subject_end >= 9
    and lines[..9] == "Subject: ".bytes
    and lines[subject_end..] == rest
    and every byte in lines[..subject_end] { byte >= ' ' and byte != 127 }
}

// **Every line of a note is in the body,** whatever its name and its text. The headers end exactly
// where the heading does, and the text then arrives as it would by itself.
pub proof fn text_is_the_body(file_name: Str, text: [u8]) {
  require is_note(file_name)
  claim excerpt.part_of(heading(file_name) + text, :top(0)) == heading(file_name)
  claim wire.received(heading(file_name) + text) == heading(file_name) + wire.received(text)

  heading_is_headers(heading(file_name))
  excerpt.body_follows(heading(file_name), text)
  wire.arrives_after(heading(file_name), text)
}

proof fn heading_is_headers(lines: [u8]) {
  require is_heading(lines)
  claim excerpt.is_headers(lines) and wire.has_only_crlf('\n', lines)
}
