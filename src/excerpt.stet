// Which part of a message's text is sent: all of it for RETR, or just its start for TOP.

// The top is the headers, the empty line that ends them, and that many more lines.
pub type Part = whole | top(body_lines: Size)

// What there has been of the current line in the headers.
type LineSoFar = nothing | lone_cr | text

type Progress = uncut | in_headers(line: LineSoFar, body_lines: Size) | in_body(lines_left: Size)

// Finds a part in a file's chunks, which may end anywhere in a line.
pub type Cutter { progress: Progress }

pub fn Cutter.new(part: Part) -> Cutter { Cutter { progress: start_of(part) } }

// Returns how many of the chunk's first bytes are in the part.
pub fn Cutter.add(edit self, chunk: [u8]) -> Size {
  if @progress is :uncut { return chunk.size }
  for at, byte in chunk {
    if @progress is :in_body(0) { return at }
    @progress = after_byte(@progress, byte)
  }

  chunk.size
}

fn start_of(part: Part) -> Progress {
  match part {
    :whole => :uncut
    :top(body_lines) => :in_headers(:nothing, body_lines)
  }
}

fn after_byte(progress: Progress, byte: u8) -> Progress {
  match progress {
    :in_headers(:nothing | :lone_cr, body_lines) if byte == '\n' => :in_body(body_lines)
    :in_headers(:text, body_lines) if byte == '\n' => :in_headers(:nothing, body_lines)
    :in_headers(:nothing, body_lines) if byte == '\r' => :in_headers(:lone_cr, body_lines)
    :in_headers(_, body_lines) => :in_headers(:text, body_lines)
    :in_body(lines_left) if byte == '\n' and lines_left > 0 => :in_body(lines_left - 1)
    :in_body(_) | :uncut => progress
  }
}
