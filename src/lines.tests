import system

expect quote("Café \"1\"\n\u{202e}") == `"Café \"1\"\n\u202e"`

test "any name reads back, even one that isn't UTF-8" (raw: List<u8>, text: Text) {
  for name in [system.decode_file_name(raw), text] {
    expect parse("move {quote(name)} # {quote(name)}")
      == [Line { number: 1, fields: [:word("move"), :name(name)] }]
    expect not quote(name).char_list().any(letter => letter.is_unsafe_to_print())
  }
}

test "a file may have been saved on Windows" {
  expect parse("\u{feff}# one\r\n\r\n\tshare 60# two\r\n")
    == [Line { number: 3, fields: [:word("share"), :word("60")] }]
}

test "a broken name is reported with its line" {
  expect parse("\n" + each(`"open`, `"a\"`, `"a\q"`, `"a\`)) fails Mistake {
    line_number: some(2),
    ..,
  }
}

test "any text is read or refused" (text: Text) {
  _ = parse(text) catch _ {}
}
