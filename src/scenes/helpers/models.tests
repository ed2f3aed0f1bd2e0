// What a message should look like when it arrives. These share no code with the server, so that one
// slip can't change both.
import ./replies { top_follows }

// The reply to RETR, worked out a line at a time from the RFC's words.
pub fn plain_reply(text: [u8]) -> List<u8> {
  var lines = text.split('\n').list(), body = List<u8>(), size = 0
  if lines.last() is some(last) and last.is_empty() { _ = lines.pop() }
  for line in lines {
    content = line.strip_suffix("\r") else line
    body.append(concat([if content.starts_with(".") { "." } else { "" }, content, "\r\n"]))
    size += content.size + 2
  }

  concat(["+OK {size} octets\r\n", body, ".\r\n"])
}

// The reply to TOP, worked out from the lines that RETR sends. It's those up to the first empty
// one, and then as many as were asked for.
pub fn plain_preview(text: [u8], body_lines: Int) -> List<u8> {
  retr_lines = plain_reply(text).split('\n').map(line => concat([line, "\n"]))
  var reply = concat([top_follows, "\r\n"]), is_in_body = false, lines_sent = 0
  for line in retr_lines[1..retr_lines.size - 2] {
    if is_in_body and lines_sent == body_lines { break }
    reply.extend(line)
    if is_in_body { lines_sent += 1 }
    if line == "\r\n" { is_in_body = true }
  }

  concat([reply, ".\r\n"])
}

// What follows a note's subject line.
pub const other_headers = "MIME-Version: 1.0\r\nContent-Type: text/plain; charset=utf-8\r\n"
  + "Content-Transfer-Encoding: 8bit\r\n\r\n"

// A note as a message file that staff could have written by hand.
pub fn plain_note(subject: [u8], text: [u8]) -> List<u8> {
  concat(["Subject: ", subject, "\r\n", other_headers, text])
}

pub table Awkward | byte: u8 {
  period          | '.'
  cr              | '\r'
  lf              | '\n'
  letter          | 'a'
  nul             | 0
  high            | 0xff
}
