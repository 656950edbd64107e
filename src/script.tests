fn complaint(text: Str) -> Text {
  _ = parse(text) catch invalid { return "{invalid.number}: {invalid.message}" }
  "none"
}

test "every action can be written" {
  expect parse(
    "type DE 89\npaste #1\nbackspace\ndelete 2\n# note\nleft 3\nright\nhome\nend\ncursor 0"
  )
    == [
      :type_keys("DE 89"),
      :paste("#1"),
      :backspace(1),
      :delete(2),
      :left(3),
      :right(1),
      :home,
      :end,
      :cursor(0),
    ]
}

test "a mistake is named with its line" {
  expect complaint("home\njump").starts_with("2: expected type, paste,")
  expect complaint(each("pasted 12", "type12", "left2")).starts_with("1: expected type, paste,")
  expect complaint("paste  ") == "1: paste needs some text"
  expect complaint("end 2") == "1: nothing may follow end"
  expect complaint(each("cursor", "cursor -1"))
    == "1: cursor needs a position from 0 to 9223372036854775807"
}

test "a count has to be in range" {
  count = each("0", "-1", "1.5", "two", "9223372036854775808")
  expect complaint("left {count}") == "1: left takes a count from 1 to 9223372036854775807"
}
