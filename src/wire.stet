// How a message's text travels (RFC 1939, section 3). Lines end in CR LF, one that begins with a
// period gets a second, and a line of just a period ends the message.
//
// A message is handled in chunks, so an `Encoder` or a `Counter` keeps the byte that came last.

// What stands in for the byte before a message's first.
const line_start: u8 = '\n'

pub const terminator = ".\r\n"

// Turns a file's chunks into the lines of a reply. `text` is all that it has been given, and
// `output` is all that it has returned.
pub type Encoder {
  previous: u8 = line_start,
  pub readonly text: ProofOnly<List<u8>> = proof_only([]),
  pub readonly output: ProofOnly<List<u8>> = proof_only([]),
}
  claim @previous == last_byte(line_start, @text) and @output == encoded(line_start, @text)

pub fn Encoder.new() -> Encoder { Encoder {} }

pub fn Encoder.add(edit self, chunk: [u8]) -> List<u8> {
  claim @text == old @text + chunk and @output == old @output + result

  proof chunks_join_up(line_start, @text, chunk)
  piece = encode(@previous, chunk)
  @previous = chunk.last() else @previous
  (@text, @output) = (proof_only(@text + chunk), proof_only(@output + piece))
  piece
}

// Ends an unfinished last line, and then the message.
pub fn Encoder.finish(self) -> List<u8> {
  claim delivers(@output + result, @text)

  ending = line_ending(@previous)
  proof chunks_join_up(line_start, @text, ending)
  proof arrives_whole(line_start, @text + ending)
  encode(@previous, ending) + terminator.bytes
}

// Adds up the size that a file's chunks will arrive at. `text` is all that it has been given.
pub type Counter {
  previous: u8 = line_start,
  size: Size = 0,
  pub readonly text: ProofOnly<List<u8>> = proof_only([]),
}
  claim @previous == last_byte(line_start, @text) and @size == with_crlf(line_start, @text).size

pub fn Counter.new() -> Counter { Counter {} }

pub fn Counter.add(edit self, chunk: [u8]) {
  claim @text == old @text + chunk

  proof chunks_join_up(line_start, @text, chunk)
  @size += received_size(@previous, chunk)
  @previous = chunk.last() else @previous
  @text = proof_only(@text + chunk)
}

pub fn Counter.finish(self) -> Size {
  claim result == received(@text).size

  ending = line_ending(@previous)
  proof chunks_join_up(line_start, @text, ending)
  @size + received_size(@previous, ending)
}

// What a text that ends with this byte lacks.
fn line_ending(last: u8) -> [u8] {
  if last == '\n' { "" } else { "\n" }
}

fn encode(previous: u8, text: [u8]) -> List<u8> {
  claim result == encoded(previous, text)

  var out = List<u8>(), last = previous
  for byte in text {
    if byte == '.' and last == '\n' { out.push('.') }
    if byte == '\n' and last != '\r' { out.push('\r') }
    out.push(byte)
    last = byte
  }

  out
}

// The size of the text as the translator receives it, so with CR LF but without the added periods.
fn received_size(previous: u8, text: [u8]) -> Size {
  claim result == with_crlf(previous, text).size

  var size = 0, last = previous
  for byte in text {
    size += if byte == '\n' and last != '\r' { 2 } else { 1 }
    last = byte
  }

  size
}

// ## What's proved

// What a translator should end up with, if the message's file holds this text.
pub spec fn received(text: [u8]) -> [u8] {
  with_crlf(line_start, if text.size == 0 or text.last() == '\n' { text } else { text + ['\n'] })
}

// Whether a mail program that's sent these lines gets that, and stops exactly at their end.
pub spec fn delivers(lines: [u8], text: [u8]) -> Bool {
  client_reads(:at_line_start, lines) == received(text)
}

// The text with a CR before each LF that lacks one.
spec fn with_crlf(previous: u8, text: [u8]) -> [u8] {
  byte = text.first() else return []
  (if byte == '\n' and previous != '\r' { ['\r', byte] } else { [byte] })
    + with_crlf(byte, text[1..])
}

spec fn encoded(previous: u8, text: [u8]) -> [u8] {
  byte = text.first() else return []
  sent = if byte == '.' and previous == '\n' {
    ['.', byte]
  } else if byte == '\n' and previous != '\r' {
    ['\r', byte]
  } else {
    [byte]
  }

  sent + encoded(byte, text[1..])
}

type Position = at_line_start | after_cr | within_line

// What a mail program makes of a reply, by the RFC's words. It's none unless the first line of
// just a period is the reply's last.
spec fn client_reads(position: Position, reply: [u8]) -> [u8]? {
  byte = try reply.first()
  if position is :at_line_start and byte == '.' {
    if reply.size >= 3 and reply[1] == '\r' and reply[2] == '\n' {
      return if reply.size == 3 { [] } else { none }
    }

    return client_reads(:within_line, reply[1..])
  }

  next: Position = if byte == '\r' {
    :after_cr
  } else if byte == '\n' and position is :after_cr {
    :at_line_start
  } else {
    :within_line
  }

  [byte] + try client_reads(next, reply[1..])
}

spec fn last_byte(previous: u8, text: [u8]) -> u8 { text.last() else previous }

spec fn position_after(byte: u8) -> Position {
  if byte == '\n' { :at_line_start } else if byte == '\r' { :after_cr } else { :within_line }
}

// Whatever is in its lines, a mail program reads back the whole text, and stops exactly at its end.
pub proof fn arrives_whole(previous: u8, text: [u8]) {
  require last_byte(previous, text) == '\n'
  claim client_reads(position_after(previous), encoded(previous, text) + terminator.bytes)
    == with_crlf(previous, text)

  if text.size > 0 { arrives_whole(text[0], text[1..]) }
}

// Without the terminator, a mail program finds no end in it, wherever the download breaks off.
pub proof fn never_ends(previous: u8, text: [u8], size: Int) {
  require 0 <= size <= encoded(previous, text).size
  claim client_reads(position_after(previous), encoded(previous, text)[..size]) is none

  if text.size > 0 {
    first_size = encoded(previous, text[..1]).size
    if size >= first_size { never_ends(text[0], text[1..], size - first_size) }
  }
}

// Line endings apart, nothing is added, lost or changed.
pub proof fn only_line_endings_change(previous: u8, text: [u8]) {
  claim with_crlf(previous, text).filter(byte => byte != '\r') == text.filter(byte => byte != '\r')

  if text.size > 0 { only_line_endings_change(text[0], text[1..]) }
}

// It doesn't matter where one chunk ends and the next begins.
pub proof fn chunks_join_up(previous: u8, first: [u8], second: [u8]) {
  spec between = last_byte(previous, first)
  claim encoded(previous, first) + encoded(between, second) == encoded(previous, first + second)
  claim with_crlf(previous, first) + with_crlf(between, second)
    == with_crlf(previous, first + second)

  if first.size > 0 { chunks_join_up(first[0], first[1..], second) }
}

// Whether it's all of the text, or its start up to the end of a line.
pub spec fn is_first_lines_of(start: [u8], text: [u8]) -> Bool {
  start.is_prefix_of(text) and (start.size == 0 or start.size == text.size or start.last() == '\n')
}

// A text's first lines arrive just as they do when the rest follows.
pub proof fn first_lines_arrive_alike(start: [u8], text: [u8]) {
  require is_first_lines_of(start, text)
  claim received(start).is_prefix_of(received(text))

  chunks_join_up(line_start, start, text[start.size..])
  chunks_join_up(line_start, text, ['\n'])
}

// Whether each LF in it has its CR.
pub spec fn has_only_crlf(previous: u8, text: [u8]) -> Bool {
  every at, byte in text {
    if byte == '\n' {
      (if at == 0 { previous } else { text[at - 1] }) == '\r'
    }
  }
}

// Lines that end in CR LF arrive as they are, and make no difference to the text that follows.
pub proof fn arrives_after(lines: [u8], text: [u8]) {
  require has_only_crlf('\n', lines) and lines.last() == '\n'
  claim received(lines + text) == lines + received(text)

  crlf_is_kept(line_start, lines)
  chunks_join_up(line_start, lines, text)
  chunks_join_up(line_start, lines, text + ['\n'])
}

proof fn crlf_is_kept(previous: u8, text: [u8]) {
  require has_only_crlf(previous, text)
  claim with_crlf(previous, text) == text

  if text.size > 0 { crlf_is_kept(text[0], text[1..]) }
}
