fn from_json(written: Str) -> Text { Escaping.backslashes.decode(written).utf8_lossy() }

test from_json {
  `Nestl\u00e9, NESTL\u00C9` => "Nestlé, NESTLÉ"
  `\"\\\/\b\f\n\r\t\u0000`   => "\"\\/\u{8}\u{c}\n\r\t\0"
  `\\u0041\\\u0041`          => `\u0041\A`
  `\u005cn`                  => `\n`
  `\ud842\udfb7`             => "𠮷"
  `\ud800\udc00\udbff\udfff` => "\u{10000}\u{10ffff}"
  `\ud842\u0041`             => "\u{fffd}A"
  `\udfb7\ud842\ud842\udfb7` => "\u{fffd}\u{fffd}𠮷"
}

test "half a surrogate pair isn't any character" {
  expect Escaping.backslashes.decode(each(`\ud800`, `\udfff`)).utf8() is none
}

test "each kind of escape counts only in its own format" {
  written = `""""\n`
  expect Escaping.verbatim.decode(written) == written.bytes
  expect Escaping.doubled_quotes.decode(written) == `""\n`.bytes
  expect Escaping.backslashes.decode(written) == "\"\"\"\"\n".bytes
}

test "JSON gets escapes only for quotes, backslashes and control characters" {
  others = "/<&'é\u{7f}\u{85}\u{2028}\u{feff}𠮷"
  expect Escaping.backslashes.encode("\"\\\u{8}\t\n\u{c}\r\0\u{1f}{others}").utf8_lossy()
    == `\"\\\b\t\n\f\r\u0000\u001f` + others
}

test "a text reads back, and its end is found" (escaping: Escaping, text: Text, rest: Text) {
  written = escaping.encode(text + rest)
  expect escaping.decode(written) == (text + rest).bytes
  expect escaping.written_size(written, text) == escaping.encode(text).size
}

test "an escape is one character" {
  chars = ["é", `\\`, "n", `\ud842\udfb7`, `\ud842`]
  for at, char in chars {
    expect Escaping.backslashes.first_char(chars[at..].join("")) == char.bytes
  }
}
