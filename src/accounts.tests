expect parse_name("Ann.Lee-2@press_x") == "ann.lee-2@press_x"
expect parse_name("a".repeat(40)) is not none

test "a name can't lead to another folder" {
  expect parse_name(each("", ".", "..", "../bo", "a/b", "a\\b", "a b", "é", "a".repeat(41))) is none
}
