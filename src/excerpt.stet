// Which part of a message's text is sent: all of it for RETR, or just its start for TOP.
import ./wire

// The top is the headers, the empty line that ends them, and that many more lines.
pub type Part = whole | top(body_lines: Size)

// What there has been of the current line in the headers.
type LineSoFar = nothing | lone_cr | text

type Progress = uncut | in_headers(line: LineSoFar, body_lines: Size) | in_body(lines_left: Size)

// Finds a part in a file's chunks, which may end anywhere in a line. `text` is all that it has been
// given, and `kept` is all that it has found to be in the part.
pub type Cutter {
  pub readonly part: Part,
  progress: Progress,
  pub readonly text: ProofOnly<List<u8>> = proof_only([]),
  pub readonly kept: ProofOnly<List<u8>> = proof_only([]),
}
  claim @kept == part_of(@text, @part) and @progress == after_bytes(start_of(@part), @text)

pub fn Cutter.new(part: Part) -> Cutter { Cutter { part, progress: start_of(part) } }

// Returns how many of the chunk's first bytes are in the part.
pub fn Cutter.add(edit self, chunk: [u8]) -> Size {
  claim result <= chunk.size and @kept == old @kept + chunk[..result]
  claim @text == old @text + chunk and @part == old @part

  proof chunks_join_up(start_of(@part), @text, chunk)
  size = scan(edit @progress, chunk)
  (@text, @kept) = (proof_only(@text + chunk), proof_only(@kept + chunk[..size]))
  size
}

fn scan(edit progress: Progress, chunk: [u8]) -> Size {
  claim result <= chunk.size and chunk[..result] == still_to_send(old progress, chunk)
  claim progress == after_bytes(old progress, chunk)

  if progress is :uncut { return chunk.size }
  for at, byte in chunk {
    invariant still_to_send(old progress, chunk)
      == chunk[..at] + still_to_send(progress, chunk[at..])
    invariant after_bytes(old progress, chunk) == after_bytes(progress, chunk[at..])

    if progress is :in_body(0) { return at }
    proof one_byte(progress, chunk[at..])
    progress = after_byte(progress, byte)
  }

  chunk.size
}

fn start_of(part: Part) -> Progress {
  match part {
    :whole => :uncut
    :top(body_lines) => :in_headers(:nothing, body_lines)
  }
}

fn after_byte(progress: Progress, byte: u8) -> Progress {
  match progress {
    :in_headers(:nothing | :lone_cr, body_lines) if byte == '\n' => :in_body(body_lines)
    :in_headers(:text, body_lines) if byte == '\n' => :in_headers(:nothing, body_lines)
    :in_headers(:nothing, body_lines) if byte == '\r' => :in_headers(:lone_cr, body_lines)
    :in_headers(_, body_lines) => :in_headers(:text, body_lines)
    :in_body(lines_left) if byte == '\n' and lines_left > 0 => :in_body(lines_left - 1)
    :in_body(_) | :uncut => progress
  }
}

// ## What's proved

// The part, worked out a line at a time.
pub spec fn part_of(text: [u8], part: Part) -> [u8] {
  match part {
    :whole => text
    :top(body_lines) => top_of(text, body_lines)
  }
}

spec fn top_of(text: [u8], body_lines: Int) -> [u8] {
  end = text.find('\n') else return text
  is_empty = end == 0 or (end == 1 and text[0] == '\r')
  rest = text[end + 1..]
  text[..end + 1] + if is_empty { first_lines(rest, body_lines) } else { top_of(rest, body_lines) }
}

spec fn first_lines(text: [u8], count: Int) -> [u8] {
  if count <= 0 { return [] }
  end = text.find('\n') else return text
  text[..end + 1] + first_lines(text[end + 1..], count - 1)
}

// What's in the part, of the text that follows that progress.
spec fn still_to_send(progress: Progress, text: [u8]) -> [u8] {
  match progress {
    :uncut => text
    :in_body(lines_left) => first_lines(text, lines_left)
    :in_headers(:nothing, body_lines) => top_of(text, body_lines)
    :in_headers(line, body_lines) => {
      end = text.find('\n') else return text
      is_empty = line is :lone_cr and end == 0
      rest = text[end + 1..]
      text[..end + 1]
        + if is_empty { first_lines(rest, body_lines) } else { top_of(rest, body_lines) }
    }
  }
}

spec fn after_bytes(progress: Progress, text: [u8]) -> Progress {
  claim if progress is :uncut | :in_body(0) { result == progress }

  byte = text.first() else return progress
  after_bytes(after_byte(progress, byte), text[1..])
}

proof fn one_byte(progress: Progress, text: [u8]) {
  require text.size > 0 and progress is not :in_body(0)
  claim still_to_send(progress, text)
    == [text[0]] + still_to_send(after_byte(progress, text[0]), text[1..])
}

// It doesn't matter where one chunk ends and the next begins.
proof fn chunks_join_up(progress: Progress, first: [u8], second: [u8]) {
  spec between = after_bytes(progress, first)
  claim after_bytes(between, second) == after_bytes(progress, first + second)
  claim still_to_send(progress, first) + still_to_send(between, second)
    == still_to_send(progress, first + second)

  if first.size > 0 and progress is not :in_body(0) {
    one_byte(progress, first + second)
    chunks_join_up(after_byte(progress, first[0]), first[1..], second)
  }
}

// **A preview is the start of the message,** as RETR delivers it. Nothing is added or changed.
pub proof fn is_start_of_message(text: [u8], part: Part) {
  claim wire.received(part_of(text, part)).is_prefix_of(wire.received(text))

  if part is :top(body_lines) { top_ends_with_a_line(text, body_lines) }
  wire.first_lines_arrive_alike(part_of(text, part), text)
}

proof fn top_ends_with_a_line(text: [u8], count: Int) {
  claim wire.is_first_lines_of(top_of(text, count), text)
  claim wire.is_first_lines_of(first_lines(text, count), text)

  if text.find('\n') is some(end) {
    top_ends_with_a_line(text[end + 1..], count)
    top_ends_with_a_line(text[end + 1..], count - 1)
  }
}

// Whether it ends with an empty line, and no other line begins with a CR or an LF.
pub spec fn is_headers(lines: [u8]) -> Bool {
  end = lines.size - 2
  end >= 0
    and lines[end] == '\r'
    and lines[end + 1] == '\n'
    and (end == 0 or lines[end - 1] == '\n')
    and every at in 0..end {
      if at == 0 or lines[at - 1] == '\n' { lines[at] is not '\r' | '\n' }
    }
}

// Whatever follows such headers is the body.
pub proof fn body_follows(headers: [u8], text: [u8]) {
  require is_headers(headers)
  claim part_of(headers + text, :top(0)) == headers

  end = headers.find('\n') else return
  if headers.size > 2 { body_follows(headers[end + 1..], text) }
}
