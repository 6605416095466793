import ./records { Format, Reader }
import ./roster { Customer }
import ./samples { acme, intel, nestle, sample_roster }

const csv = Format.delimited(',')
const toys = "STANDIN_000000000000000006_"
const marked = "STANDIN_000000000000000007_"
const odd = "STANDIN_000000000000000008_"
const smith = "STANDIN_000000000000000009_"

// Names that need quotes or escapes, each with its token and an alias.
const awkward: List<(Text, Text, Text)> = [
  (toys, `Toys "R" Us`, "4711"),
  (marked, "\u{feff}Initech", "true"),
  (odd, "X\\Y\t\r\n\u{1}Z", "𠮷\u{fffd}"),
  (smith, "Smith, Jones", "𠮷野"),
]

fn full_roster() -> Roster {
  var roster = sample_roster()
  for (token, name, alias) in awkward {
    for spelling in [name, alias] { roster.spellings.add(spelling, roster.customers.size) }
    _ = roster.add(Customer { name, token })
  }

  roster
}

fn rewritten(clearance: Clearance, format: Format, stream: [u8], chunk_size: Int = 1) -> Text {
  roster = full_roster()
  var reader = Reader.new(format, :results), output = List<u8>()
  for chunk in stream.chunks(chunk_size) {
    output.extend(render(clearance, roster, scan(roster, reader.push(chunk))))
  }

  output.extend(render(clearance, roster, scan(roster, reader.finish())))
  reader.check()
  output.into_text() else panic("the output isn't UTF-8")
}

fn hidden(format: Format, stream: Str) -> Text { rewritten(Clearance.nobody(), format, stream) }

fn restored(format: Format, stream: Str) -> Text {
  everybody: List<Size> = List.filled_by(full_roster().customers.size, id => id)
  rewritten(Clearance { sees: Set.of(everybody) }, format, stream)
}

test "a name is found through its escapes, and the other escapes stay" {
  expect hidden(:jsonl, `"\u00E9Nestl\u00e9\/\nIntel"`) == "\"\\u00E9{nestle}\\/\\n{intel}\""
  expect hidden(csv, `"""Toys ""R"" Us"""`) == "\"\"\"{toys}\"\"\""
}

test "what's only a name or a token before it's decoded is left alone" {
  record = each(`"\nestle"`, `"\u00acme"`, `"\u4711"`, `"Intel\u006c"`, `"𠮷\ud800"`, "true")
  expect hidden(:jsonl, record) == record
}

test "nothing matches across values or records" {
  expect hidden(:delimited('\t'), "Acme\tCorp\nAcme\nCorp") == "{acme}\tCorp\n{acme}\nCorp"
  expect hidden(csv, "Smith, Jones") == "Smith, Jones"
}

test "a name's tabs and breaks are kept as they're written" {
  expect hidden(:jsonl, "\"Acme\\t \\u000A\\u0020\u{2028}\\u2029\u{a0}Corp\"")
    == "\"{acme}\\t\\u000A\u{2028}\\u2029\""
  expect hidden(csv, "\"Toys\r\n\"\"R\"\"\tUs\"") == "\"{toys}\r\n\t\""
}

test "a number becomes a string only if a name in it is replaced" {
  expect hidden(:jsonl, "[-14711.0e1, 471]") == "[\"-1{toys}.0e1\", 471]"
  expect restored(:jsonl, "[4711]") == "[4711]"
}

test "a restored name is escaped, and a bare field gains quotes only if it needs them" {
  expect restored(:jsonl, "\"{toys}{odd}{nestle}\"") == `"Toys \"R\" UsX\\Y\t\r\n\u0001ZNestlé"`
  expect restored(csv, "a {toys},\"{toys}\",{smith},{acme},\"{acme}\"")
    == `"a Toys ""R"" Us","Toys ""R"" Us","Smith, Jones",Acme Corp,"Acme Corp"`
  expect restored(:delimited(';'), smith) == "Smith, Jones"
}

test "a restored name isn't taken for a byte order mark" {
  name = "\u{feff}Initech"
  expect restored(csv, "{marked},{marked}\n\u{feff}{marked}") == "\"{name}\",{name}\n\u{feff}{name}"
}

test "a name or a token that isn't replaced keeps its escapes" {
  token = `"` + acme.replace("_", `\u005f`) + `"`
  expect hidden(:jsonl, token) == token and restored(:jsonl, token) == `"Acme Corp"`
  expect restored(:jsonl, `"NESTL\u00c9"`) == `"NESTL\u00c9"`
}
