pub fn subject_line(file_name: Str) -> List<u8> { copy heading(file_name).cut('\r').0 }

test "only a name that ends in .txt makes a note" {
  expect subject_line("a.{each("t", "T")}{each("x", "X")}{each("t", "T")}") == "Subject: a"
  for name in ["", "txt", "atxt", "a.txt ", "a.txt\n", "a.txt.bak", "a.text", "a.tx", "ßßß", "€€"] {
    expect heading(name) == []
  }
}

test "a subject is spelled as the name is, but for control characters" {
  (name, subject) = each(
    ("a.txt.TXT", "a.txt"),
    (" a  b .txt", " a  b "),
    ("=?utf-8?q?a?= ~.txt", "=?utf-8?q?a?= ~"),
    ("Grüße\u{85}\u{2028}.txt", "Grüße\u{85}\u{2028}"),
    ("a\r\n\r\nTo: b\t\u{1}\u{1f}\u{7f}.txt", "a    To: b    "),
  )
  expect subject_line(name) == "Subject: {subject}"
}

test "a name that isn't UTF-8 isn't converted" {
  subject: List<u8> = ['G', 'r', 0xfc, 0xdf, 'e', 0xf4, 0x8f, 0xb8, 0x8a, 0xe9]
  name = system.decode_file_name(concat([subject, ".txt"]))
  expect subject_line(name) == concat(["Subject: ", subject])
}
