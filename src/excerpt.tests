// Gives the text to a cutter in chunks of that size, and returns what it keeps.
fn cut(part: Part, text: [u8], chunk_size: Int) -> List<u8> {
  var cutter = Cutter(part), kept = List<u8>()
  for chunk in text.chunks(chunk_size) { kept.extend(chunk[..cutter.add(chunk)]) }

  kept
}

test "the top ends at the same line, wherever the chunks end" {
  (text, body_lines, top) = each(
    ("a\n\nb\n\nc", 0, "a\n\n"),
    ("a\n\nb\n\nc", 2, "a\n\nb\n\n"),
    ("a\n\nb\n\nc", 3, "a\n\nb\n\nc"),
    ("a\r\n\r\nb\r\nc\r\n", 1, "a\r\n\r\nb\r\n"),
    ("\na\nb\n", 1, "\na\n"),
    ("\r\na\rb\nc\n", 1, "\r\na\rb\n"),
    ("a\n \n\t\n\r\r\n\rb\n\r\nc\n", 0, "a\n \n\t\n\r\r\n\rb\n\r\n"),
    ("a\nb\n", 0, "a\nb\n"),
    ("", 0, ""),
  )
  chunk_size = each(1..=20)
  expect cut(:top(body_lines), text, chunk_size) == top
  expect cut(:whole, text, chunk_size) == text
}
