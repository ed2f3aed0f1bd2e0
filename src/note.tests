fn subject_line(file_name: Str) -> List<u8> { copy heading(file_name).cut('\r').0 }

test "only a name that ends in .txt makes a note" {
  expect subject_line("a.{each("t", "T")}{each("x", "X")}{each("t", "T")}") == "Subject: a"
  for name in ["", "txt", "atxt", "a.txt ", "a.txt\n", "a.txt.bak", "a.text", "a.tx", "ßßß", "€€"] {
    expect heading(name) == []
  }
}

test "a subject is spelled as the name is, but for control characters" {
  (name, subject) = each(
    ("a.txt.TXT", "a.txt"),
    (" a  b .txt", " a  b "),
    ("=?utf-8?q?a?= ~.txt", "=?utf-8?q?a?= ~"),
    ("Grüße\u{85}\u{2028}.txt", "Grüße\u{85}\u{2028}"),
    ("a\r\n\r\nTo: b\t\u{1}\u{1f}\u{7f}.txt", "a    To: b    "),
  )
  expect subject_line(name) == "Subject: {subject}"
}

test "a name that isn't UTF-8 isn't converted" {
  title: List<u8> = ['G', 'r', 0xfc, 0xdf, 'e', 0xf4, 0x8f, 0xb8, 0x8a, 0xe9]
  name = system.decode_file_name(concat([title, ".txt"]))
  expect subject_line(name) == concat(["Subject: ", title])
}

test "only the very prefix that QUIT adds is left out of a subject" {
  expect subject_line("set-aside-0123456789abcdef-Page 12.txt") == "Subject: Page 12"
  title = each(
    "set-aside-",
    "set-aside-chapters for now-2",
    "set-aside-0123456789abcdef",
    "set-aside-0123456789abcde-a",
    "set-aside-0123456789abcdef0-a",
    "set-aside-0123456789ABCDEF-a",
    "set-aside-0123456789abcdeß-a",
    "a set-aside-0123456789abcdef-a",
  )
  expect subject_line("{title}.txt") == "Subject: {title}"
}

test "setting a file aside doesn't change its heading" (start: List<u8>, random: [u8; 8]) {
  prefix = "set-aside-0123456789abcdef-".repeat(each(0..=2))
  name =
    "{prefix}{system.decode_file_name(start.first_items(40))}{each("", ".txt", ".TxT", ".eml")}"
  expect heading(set_aside_name(name, random)) == heading(name)
}

test "a subject of any bytes is kept up to 224, and a longer one still fits" (pattern: List<u8>) {
  // The last of these is a character that a listing uses as an escape.
  fillers: List<List<u8>> = [['x'], [0xfc], [0xe0], [0xe2, 0x82, 0xac], [0xf4, 0x8f, 0xbb, 0xbc]]
  piece = pattern + fillers[each(0..fillers.size)]
  title = List.filled_by(each(57, 66, 223, 224, 225, 251), at => piece[at % piece.size])
  name = system.decode_file_name(concat([title, ".txt"]))
  aside = set_aside_name(name, [0; 8])
  expect system.encode_file_name(aside) is some(on_disk) and on_disk.size <= 255
  if title.size <= 224 {
    expect heading(aside) == heading(name)
  } else {
    expect subject_line(name).starts_with(subject_line(aside))
    expect subject_line(aside).size >= "Subject: ".size + 221  // It may stop before a character.
  }
}
