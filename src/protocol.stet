// The commands of POP3 (RFC 1939), and how a line is read as one.

// The longest command line, without its line ending. Mail programs keep to 255 bytes (RFC 2449).
pub const max_line_size = 512

pub type Command =
  | user(name: Text)
  | pass(password: List<u8>)
  | stat
  | list_all
  | list(number: Int)
  | retr(number: Int)
  | dele(number: Int)
  | noop
  | rset
  | quit

// Returns none for an unknown command, or one with the wrong arguments.
pub fn parse(line: [u8]) -> Command? {
  // A password is the whole rest of its line, since it may have spaces in it.
  (keyword, rest) = line.cut(' ')
  if keyword.equals_no_case_ascii("PASS") { return :pass(try rest) }

  arguments = (try (rest else []).utf8()).words().list()
  match ((try keyword.utf8()).upper_ascii(), arguments) {
    ("USER", [name]) => :user(name)
    ("STAT", []) => :stat
    ("LIST", []) => :list_all
    ("LIST", [number]) => :list(try number.parse_digits(10))
    ("RETR", [number]) => :retr(try number.parse_digits(10))
    ("DELE", [number]) => :dele(try number.parse_digits(10))
    ("NOOP", []) => :noop
    ("RSET", []) => :rset
    ("QUIT", []) => :quit
    else => none
  }
}
