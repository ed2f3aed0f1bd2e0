// A note is a file of plain text, whose name ends in .txt. It has no headers of its own, so it's
// sent with some that are made from its name.
import system
import ./excerpt
import ./set_aside
import ./wire

pub const ending = ".txt"

const fixed_headers = "MIME-Version: 1.0\r\n"
  + "Content-Type: text/plain; charset=utf-8\r\n"
  + "Content-Transfer-Encoding: 8bit\r\n"

// What's sent before the text of the file with this name. For a note that's its headers and the
// empty line after them, and for any other file it's nothing.
pub fn heading(file_name: Str) -> List<u8> {
  // **Only the name decides,** and nothing is added to a file that isn't a note.
  claim (result.size > 0) == is_note(file_name)
  claim if is_note(file_name) { is_heading(result) }

  spelled = subject_in_name(file_name) else return []

  bytes = system.raw_name_bytes(spelled)
  subject = bytes.map(byte => if byte is 0..=31 | 127 { ' ' } else { byte })
  concat(["Subject: ", subject, "\r\n", fixed_headers, "\r\n"])
}

// A note's subject as its name spells it, or none if the file isn't a note. It differs from the one
// that's sent in two ways. It still has any control characters, and each byte that isn't UTF-8 is
// still escaped, as a folder's listing gives it.
pub fn subject_in_name(file_name: Str) -> Str? {
  if not file_name.bytes.last_items(ending.size).equals_no_case_ascii(ending) { return none }
  stem = file_name[..file_name.size - ending.size]
  set_aside.strip_prefix(stem) else stem
}

// ## What's proved

pub spec fn is_note(file_name: [u8]) -> Bool {
  end = file_name.size
  end >= 4
    and file_name[end - 4] == '.'
    and file_name[end - 3] is 't' | 'T'
    and file_name[end - 2] is 'x' | 'X'
    and file_name[end - 1] is 't' | 'T'
}

// Whether it's the four headers and an empty line, with no control character in the subject.
spec fn is_heading(lines: [u8]) -> Bool {
  rest = "\r\nMIME-Version: 1.0\r\n".bytes
    + "Content-Type: text/plain; charset=utf-8\r\n".bytes
    + "Content-Transfer-Encoding: 8bit\r\n\r\n".bytes
  subject_end = lines.size - rest.size
  subject_end >= 9
    and lines[..9] == "Subject: ".bytes
    and lines[subject_end..] == rest
    and every byte in lines[..subject_end] { byte >= ' ' and byte != 127 }
}

// **Every line of a note is in the body,** whatever its name and its text. The headers end exactly
// where the heading does, and the text then arrives as it would by itself.
pub proof fn text_is_the_body(file_name: Str, text: [u8]) {
  require is_note(file_name)
  claim excerpt.part_of(heading(file_name) + text, :top(0)) == heading(file_name)
  claim wire.received(heading(file_name) + text) == heading(file_name) + wire.received(text)

  heading_is_headers(heading(file_name))
  excerpt.body_follows(heading(file_name), text)
  wire.arrives_after(heading(file_name), text)
}

proof fn heading_is_headers(lines: [u8]) {
  require is_heading(lines)
  claim excerpt.is_headers(lines) and wire.has_only_crlf('\n', lines)
}
