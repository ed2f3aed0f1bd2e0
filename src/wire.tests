expect encode(line_start, "a\nb\r\n\n") == "a\r\nb\r\n\r\n"
expect encode(line_start, ".\n..\n.a.\r\n.\r\n") == "..\r\n...\r\n..a.\r\n..\r\n"
expect encode(line_start, "a\r.b\n") == "a\r.b\r\n"

// A chunk may begin in the middle of a line, or of its ending.
expect encode('a', ".\n") == ".\r\n"
expect encode('\r', "\n.") == "\n.."

// RFC 1939, section 11: a line ending counts as two, and a leading period as one.
expect received_size(line_start, ".a\nb\r\n") == 7
expect received_size('\r', "\n") == 1
