const csv = Format.delimited(',')

// Shows each record as its line and its values, and then any message. It checks that this is the
// same however the stream is divided, and that the records are the start of the stream.
fn read_with(fresh: Reader, stream: [u8]) -> Text {
  var outcomes = Set<Text>()
  for chunk_size in 1..=max(stream.size, 1) {
    var reader = copy fresh, all = List<Record>()
    for chunk in stream.chunks(chunk_size) { all.append(reader.push(chunk)) }
    all.append(reader.finish())

    written = all.flat_map(record => record.written)
    expect stream.starts_with(written) and (written == stream) == (reader.problem is none)
    var shown = all.map(describe)
    reader.check() catch e { shown.push(e.message) }
    outcomes.add(shown.join(" "))
  }

  expect outcomes.size == 1
  outcomes.keys()[0]
}

fn describe(record: Record) -> Text {
  texts = record.values.map(value => "<{value.text_in(record.written).utf8_lossy()}>")
  "{record.line}{texts.join("")}"
}

fn read_input(format: Format, stream: [u8]) -> Text {
  read_with(Reader.new(format, :input), stream)
}

test "a record ends at a line end that isn't in a quoted field, or with the stream" {
  expect read_input(csv, "a,b\r\n\"c\r\n\"\"\n\",\"\"\nd,") == "1<a><b> 2<c\r\n\"\n><> 5<d><>"
  expect read_input(:jsonl, "\"a\\\"\"\r\n[1,\r2]\nnull\n3") == `1<a"> 2<1><2> 3 4<3>`
  expect read_input(each(csv, :jsonl), "") == ""
}

test "empty lines pass, and a byte order mark may come before any record" {
  expect read_input(csv, "\n\u{feff}\"a\",b\n\r\n\u{feff}\n\u{feff}\u{feff}c,d\n\u{feff}")
    == "1 2<a><b> 3 4 5<\u{feff}c><d> 6"
  expect read_input(:jsonl, "\u{feff}1\n\r\n\u{feff}2\n") == "1<1> 2 3<2>"
}

test "a bad row is reported at the line where it starts, and nothing follows it" {
  bad = each("b\"c", "\"b\nc", "\"b\nc\"d", "b\rc", "b\r\r", "\u{feff}\u{feff}\"b\"")
  expect read_input(csv, "\"a\n\"\n{bad}{each("", "\nz\n")}")
    == "1<a\n> input, line 3: the record has a misplaced quote or CR"
}

test "a JSON record is one line" {
  expect read_input(:jsonl, "1\n{each("[\n2]", "\"a\nb\"", " ")}\n3\n")
    == "1<1> input, line 2: the record isn't valid JSON"
}

test "a record has to be UTF-8, with no NUL" {
  format = each(csv, :jsonl)
  surrogate: List<u8> = [0xed, 0xa0, 0x80]
  expect read_input(format, concat(["1\n\"", surrogate[..each(1..=3)], "\"\n3\n"]))
    == "1<1> input, line 2: the record isn't UTF-8"
  expect read_input(format, "1\n\"\0\"\n3\n") == "1<1> input, line 2: the record has a NUL byte"
}

test "only the input's rows need as many fields as the first" {
  expect read_input(csv, "a,b\n{each("c", " ", "\"\"", "c,d,")}\ne,f\n")
    == "1<a><b> input, line 2: the record has more or fewer fields than the first"
  expect read_with(Reader.new(csv, :results), "a,b\nc\nd,e,f") == "1<a><b> 2<c> 3<d><e><f>"
}

test "the limit on a record's size leaves out its line end and byte order mark" {
  reader = Reader { format: each(csv, :jsonl), source: :results, max_size: 4 }
  (mark, end) = (each("", "\u{feff}"), each("", "\n", "\r\n"))
  expect read_with(reader, "{mark}1234{end}") == "1<1234>"
  expect read_with(reader, "{mark}12345{end}") == "results, line 1: the record is over 16 MiB"
}

test "a record that never ends is refused without being held" {
  var reader = Reader { format: csv, source: :input, max_size: 4 }
  expect reader.push("\"" + "a\n".repeat(100)).is_empty() and reader.held.size < 10
  expect reader.check() fails _
}
