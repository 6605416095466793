import csv as csv_library
import json
import ./records { Format, Reader }
import ./roster { Customer, CustomerId }
import ./samples { ChunkSize, Fragment, acme, intel, nestle, sample_roster }

const csv = Format.delimited(',')
const toys = "STANDIN_000000000000000006_"
const marked = "STANDIN_000000000000000007_"
const odd = "STANDIN_000000000000000008_"
const smith = "STANDIN_000000000000000009_"

// Names that need quotes or escapes, each with its token and an alias.
const awkward: List<(Text, Text, Text)> = [
  (toys, `Toys "R" Us`, "4711"),
  (marked, "\u{feff}Initech", "true"),
  (odd, "X\\Y\t\r\n\u{1}Z", "𠮷\u{fffd}"),
  (smith, "Smith, Jones", "𠮷野"),
]

fn full_roster() -> Roster {
  var roster = sample_roster()
  for (token, name, alias) in awkward {
    for spelling in [name, alias] { roster.spellings.add(spelling, roster.customers.size) }
    _ = roster.add(Customer { name, token })
  }

  roster
}

fn rewritten(clearance: Clearance, format: Format, stream: [u8], chunk_size: Int = 1) -> Text {
  roster = full_roster()
  var reader = Reader.new(format, :results), output = List<u8>()
  for chunk in stream.chunks(chunk_size) {
    output.extend(render(clearance, roster, scan(roster, :results, reader.push(chunk))))
  }

  output.extend(render(clearance, roster, scan(roster, :results, reader.finish())))
  reader.check()
  output.into_text() else panic("the output isn't UTF-8")
}

fn hidden(format: Format, stream: Str) -> Text { rewritten(Clearance.nobody(), format, stream) }

fn restored(format: Format, stream: Str) -> Text {
  everybody: List<Size> = List.filled_by(full_roster().customers.size, id => id)
  rewritten(Clearance { sees: Set.of(everybody) }, format, stream)
}

test "a name is found through its escapes, and the other escapes stay" {
  expect hidden(:jsonl, `"\u00E9Nestl\u00e9\/\nIntel"`) == "\"\\u00E9{nestle}\\/\\n{intel}\""
  expect hidden(csv, `"""Toys ""R"" Us"""`) == "\"\"\"{toys}\"\"\""
}

test "what's only a name or a token before it's decoded is left alone" {
  record = each(`"\nestle"`, `"\u00acme"`, `"\u4711"`, `"Intel\u006c"`, `"𠮷\ud800"`, "true")
  expect hidden(:jsonl, record) == record
}

test "nothing matches across values or records" {
  expect hidden(:delimited('\t'), "Acme\tCorp\nAcme\nCorp") == "{acme}\tCorp\n{acme}\nCorp"
  expect hidden(csv, "Smith, Jones") == "Smith, Jones"
}

test "a name's tabs and breaks are kept as they're written" {
  expect hidden(:jsonl, "\"Acme\\t \\u000A\\u0020\u{2028}\\u2029\u{a0}Corp\"")
    == "\"{acme}\\t\\u000A\u{2028}\\u2029\""
  expect hidden(csv, "\"Toys\r\n\"\"R\"\"\tUs\"") == "\"{toys}\r\n\t\""
}

test "a number becomes a string only if a name in it is replaced" {
  expect hidden(:jsonl, "[-14711.0e1, 471]") == "[\"-1{toys}.0e1\", 471]"
  expect restored(:jsonl, "[4711]") == "[4711]"
}

test "a restored name is escaped, and a bare field gains quotes only if it needs them" {
  expect restored(:jsonl, "\"{toys}{odd}{nestle}\"") == `"Toys \"R\" UsX\\Y\t\r\n\u0001ZNestlé"`
  expect restored(csv, "a {toys},\"{toys}\",{smith},{acme},\"{acme}\"")
    == `"a Toys ""R"" Us","Toys ""R"" Us","Smith, Jones",Acme Corp,"Acme Corp"`
  expect restored(:delimited(';'), smith) == "Smith, Jones"
}

test "a restored name isn't taken for a byte order mark" {
  name = "\u{feff}Initech"
  expect restored(csv, "{marked},{marked}\n\u{feff}{marked}") == "\"{name}\",{name}\n\u{feff}{name}"
}

fn code_named(format: Format, stream: Str, code_name: Str) -> Text {
  code_names: Map<CustomerId, Text> = Map.of_pairs([(5, "{code_name}")])  // That's Toys "R" Us.
  rewritten(Clearance { sees: Set(), code_names }, format, stream)
}

test "a code name is quoted and escaped as a restored name is" {
  expect code_named(csv, "{toys},\"{toys}\",a 4711", `"Owl"`) == `"""Owl""","""Owl""","a ""Owl"""`
  expect code_named(csv, toys, "Shop; small") == "Shop; small"
  expect code_named(:delimited(';'), toys, "Shop; small") == `"Shop; small"`
  expect code_named(csv, "{toys},{toys}", "\u{feff}Owl") == "\"\u{feff}Owl\",\u{feff}Owl"
  expect code_named(:jsonl, `"Toys\u000A\"R\" Us"`, "\"Ö\\\t") == `"\"Ö\\\t\u000A"`
}

test "a number that gets a code name becomes a string, with JSON's escapes" {
  expect code_named(:jsonl, "[4711, -14711.5]", "\"a\\b\"\n") == `["\"a\\b\"\n", "-1\"a\\b\"\n.5"]`
  expect code_named(:jsonl, "4711", "7") == `"7"`
}

test "a name or a token that isn't replaced keeps its escapes" {
  token = `"` + acme.replace("_", `\u005f`) + `"`
  expect hidden(:jsonl, token) == token and restored(:jsonl, token) == `"Acme Corp"`
  expect restored(:jsonl, `"NESTL\u00c9"`) == `"NESTL\u00c9"`
}

table Trouble | text: Str {
  quoted_name | `toys "r"  us`
  comma_name  | "Smith,\nJones"
  astral_name | "𠮷野"
  toys_token  | toys
  mark_token  | marked
  odd_token   | odd
  smith_token | smith
  quote       | `"`
  backslash   | `\`
  comma       | ","
  semicolon   | ";"
  carriage    | "\r"
  line_break  | "\u{2028}"
  mark        | "\u{feff}"
}

type Part = sample(Fragment) | trouble(Trouble)
type Parts = List<Part> where it.size <= 6
type Choices = List<Bool> where 1 <= it.size <= 5

// The choices say where it has quotes or escapes that it doesn't need.
data Cell { parts: Parts, choices: Choices }
type Row = List<Cell> where 2 <= it.size <= 4
type Rows = List<Row> where 1 <= it.size <= 3
type Seen = CustomerId where it <= 8

fn Cell.text(self) -> Text {
  @parts
    .map(part => match part {
      :sample(one) => one.text
      :trouble(one) => one.text
    })
    .join("")
}

fn Cell.as_field(self, separator: u8) -> Text {
  text = @text()
  needs_quotes = ["{Char(separator)}", `"`, "\r", "\n", "\u{feff}"].any(part => text.contains(part))
  if needs_quotes or @choices[0] { `"` + text.replace(`"`, `""`) + `"` } else { text }
}

fn Cell.as_string(self) -> Text {
  var written = ""
  for at, char in @text().char_list() {
    code = Int(char)
    if not @choices[at % @choices.size] {
      quoted = json.quote("{char}")
      written.add(quoted[1..quoted.size - 1])
    } else if code < 0x1_0000 {
      written.add("\\u{code.hex(4).upper_ascii()}")
    } else {
      written.add("\\u{(0xd7c0 + code / 0x400).hex(4)}\\u{(0xdc00 + code % 0x400).hex(4)}")
    }
  }

  "\"{written}\""
}

fn as_plain_text(clearance: Clearance, rows: Rows) -> List<List<Text>> {
  roster = full_roster()
  rows.map(
    row => row.map(
      cell => clearance.render(roster, scanner.scan_all(roster, cell.text(), :results)).utf8_lossy()
    )
  )
}

// A code name may be any mix of awkward characters.
type CodeNames = List<(Seen, Cell)> where it.size <= 5

fn cleared_for(seen: [Seen], code_names: CodeNames) -> Clearance {
  Clearance {
    sees: Set.of(seen.map(id => Size(id))),
    code_names: Map.of(code_names, ((id, cell)) => (Size(id), "Owl{cell.text()}")),
  }
}

test "each field reads back as it would have come out as text" (
  rows: Rows,
  seen: List<Seen>,
  code_names: CodeNames,
  chunk_size: ChunkSize,
) {
  clearance = cleared_for(seen, code_names)
  separator: csv_library.Separator = each(',', ';', '\t')
  lines = rows.map(row => row.map(cell => cell.as_field(separator)).join("{Char(separator)}"))
  output = rewritten(clearance, :delimited(separator), lines.join("\r\n"), chunk_size)
  expect csv_library.rows(output, separator) == as_plain_text(clearance, rows)
}

test "each string and key reads back as it would have come out as text" (
  rows: Rows,
  seen: List<Seen>,
  code_names: CodeNames,
  chunk_size: ChunkSize,
) {
  clearance = cleared_for(seen, code_names)
  lines = rows.map(row => {
    strings = row.map(cell => cell.as_string())
    "\{{strings[0]}: [{strings[1..].join(", ")}]}"
  })

  output = rewritten(clearance, :jsonl, lines.join("\n"), chunk_size)
  read_back = output.lines().map(line => {
    json.decode<Map<Text, List<Text>>>(line)
      .entry_list()
      .flat_map(entry => [entry.key] + entry.value)
  })

  expect read_back == as_plain_text(clearance, rows)
}

test "a number reads back as a string with its code name" (code_name: Cell) {
  text = "Owl{code_name.text()}"
  expect json.decode<List<Text>>(code_named(:jsonl, "[4711, 47110]", text)) == [text, "{text}0"]
}
