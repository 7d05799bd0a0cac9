fn numbered(source: Str) -> List<Text> {
  split(source).map(entry => entry.map(row => "{row.number}:{row.text}").join(","))
}

test "any number of blank lines separate entries" {
  expect numbered("\n\na\nb\n\nc\n \n\t\n\nd") == ["3:a,4:b", "6:c", "10:d"]
}

test "a comment is counted, but separates nothing" {
  expect numbered("# one\na\n  # two\nb # kept\n\n# three\n\nc\n") == ["2:a,4:b # kept", "8:c"]
}

test "a byte-order mark, Windows line ends and the spaces around a line are ignored" {
  expect numbered("\u{feff}# one\r\n  a\tb \t\r\n  \r\nc\r\n") == ["2:a b", "4:c"]
}

test "a control character isn't taken for a space" {
  expect numbered("a\r\r\n\x0c\nb") == ["1:a\r,2:\x0c,3:b"]
}

expect split(each("", "\u{feff}", " \n\n", "# one\n\n# two")).is_empty()
