// The commands of POP3 (RFC 1939, and CAPA from RFC 2449), and how a line is read as one.

// The longest command line, without its line ending. Mail programs keep to 255 bytes (RFC 2449).
pub const max_line_size = 512

pub type Command =
  | capa
  | user(name: Text)
  | pass(password: List<u8>)
  | stat
  | list_all
  | list(number: Int)
  | uidl_all
  | uidl(number: Int)
  | retr(number: Int)
  | top(number: Int, body_lines: Size)
  | dele(number: Int)
  | noop
  | rset
  | quit

// Returns none for an unknown command, or one with the wrong arguments.
pub fn parse(line: [u8]) -> Command? {
  // The commands that decide what's removed are never read into a line that says something else.
  claim if result is some(:quit) { has_keyword(line, "QUIT") }
  claim if result is some(:dele(number)) {
    has_keyword(line, "DELE")
      and line[5..].utf8() is some(rest)
      and rest.words().list() is [digits]
      and digits.parse_digits(10) == number
  }

  claim if line.equals_no_case_ascii("RSET") { result is some(:rset) }

  // A password is the whole rest of its line, since it may have spaces in it.
  (keyword, rest) = line.cut(' ')
  if keyword.equals_no_case_ascii("PASS") { return :pass(try rest) }

  arguments = (try (rest else []).utf8()).words().list()
  match ((try keyword.utf8()).upper_ascii(), arguments) {
    ("CAPA", []) => :capa
    ("USER", [name]) => :user(name)
    ("STAT", []) => :stat
    ("LIST", []) => :list_all
    ("LIST", [number]) => :list(try number.parse_digits(10))
    ("UIDL", []) => :uidl_all
    ("UIDL", [number]) => :uidl(try number.parse_digits(10))
    ("RETR", [number]) => :retr(try number.parse_digits(10))
    // No file has as many lines as the largest Size, so a count that's clamped still asks for all.
    ("TOP", [number, count]) => :top(try number.parse_digits(10), try count.parse_size_clamped())
    ("DELE", [number]) => :dele(try number.parse_digits(10))
    ("NOOP", []) => :noop
    ("RSET", []) => :rset
    ("QUIT", []) => :quit
    else => none
  }
}

spec fn has_keyword(line: [u8], keyword: Str) -> Bool {
  line[..line.find_or_end(' ')].equals_no_case_ascii(keyword)
}
