import json

fn listed(line: Str) -> Text {
  found = values_of(line, 0) else return "bad"
  found.map(value => "<{value.text_in(line).utf8_lossy()}>").join("")
}

test listed {
  `{"a": [1, -0.50e+3, "b\"\\"], "a": {}}` => `<a><1><-0.50e+3><b"\><a>`
  `[true, false, null, "null", []]`        => "<null>"
  " \t1E999\r "                            => "<1E999>"
  `"\ud83d\u0000"`                         => "<\u{fffd}\0>"
  `""`                                     => "<>"
}

test "a line that isn't exactly one JSON value is refused" {
  shapes = [
    " ",
    "1 2",
    "1,2",
    "[1,]",
    "[,1]",
    "[1}",
    "[",
    "]",
    `{"a":1,}`,
    `{"a"}`,
    `{"a":}`,
    `{1:2}`,
  ]
  numbers = ["01", "-", "+1", "1.", ".5", "1e", "1e+", "0x1", "NaN", "True", "nul", "nulll"]
  strings = [`"a`, `"a\"`, `"\x41"`, `"\u12"`, `"\u+123"`, `"\U0041"`, "\"\t\"", "'a'", "\u{c}1"]
  for line in shapes[..] + numbers[..] + strings[..] { expect listed(line) == "bad" }
}

test "JSON may nest to any depth" {
  expect listed("[".repeat(20_000) + "7" + "]".repeat(20_000)) == "<7>"
}

// Tries every line of up to `more` further parts.
fn compare_with_std(line: Str, parts: [Str], more: Int) {
  is_valid = {
    _ = json.parse_with(line, json.Options { allow_duplicates: true })
    true
  } catch _ {
    false
  }

  expect (line, values_of(line, 0) is not none) == (line, is_valid)
  if more == 0 { return }
  for part in parts { compare_with_std(line + part, parts, more - 1) }
}

test "short lines are valid just when std's parser says so" {
  compare_with_std(each("", `{"k":`, "[0,"), ["[", "]", `{`, "}", ",", ":", `"a"`, "null"], 5)
  compare_with_std("", ["-", "+", "0", "7", ".", "e", " "], 5)
  compare_with_std(`"`, [`"`, `\`, "u", "00", "n", "\t"], 5)
}

test "any JSON that std writes is valid" (sample: json.Sample) {
  expect values_of(json.encode(sample.tree()), 0) is not none
}
