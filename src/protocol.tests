test "a keyword may be in either case, and spare spaces are ignored" {
  expect parse("user Ann") == :user("Ann")
  expect parse("capa") == :capa
  expect parse("Stat") == :stat
  expect parse("LIST ") == :list_all
  expect parse("LIST  007 ") == :list(7)
  expect parse("uidl") == :uidl_all
  expect parse("UIDL 4") == :uidl(4)
  expect parse("retr 2") == :retr(2)
  expect parse("Top 2  05 ") == :top(2, 5)
  expect parse("DELE 3") == :dele(3)
  expect parse("NOOP") == :noop
  expect parse("RSET") == :rset
  expect parse("quit") == :quit
}

test "a password is taken exactly as it was sent" (password: List<u8>) {
  expect parse(concat(["PASS ", password])) == :pass(password)
}

test "a message number is one run of digits" {
  keyword = each("LIST", "UIDL", "RETR", "DELE")
  argument = each("one", "-1", "+1", "1.0", "1 2", "18446744073709551617")
  expect parse("{keyword} {argument}") is none
}

test "TOP takes a number, and a count that's digits alone" {
  expect parse("TOP 1 {"0".repeat(100)}7") == :top(1, 7)
  expect parse("TOP 1 {"9".repeat(each(19, 20, 500))}") == :top(1, 1 << 56)
  for arguments in ["", "1", "1 -1", "1 +1", "1 1.0", "1 x", "1 1 1", "x 1", "-1 1", "1 ٣"] {
    expect parse("TOP {arguments}") is none
  }

  expect parse("TOP 1 {"9".repeat(25)}x") is none
}

test "anything else isn't a command" {
  expect parse(each("", "USER", "USER a b", "PASS", "RETR", "DELE", "STAT 1", "QUIT now")) is none
  expect parse("CAPA 1") is none
}

test "only the word QUIT signs off" (line: List<u8>) {
  if parse(line) is some(:quit) { expect line.trim().equals_no_case_ascii("QUIT") }
}
