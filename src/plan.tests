import json
import ./samples { Fragment, text_of }
import ./scanner

const key = "0123456789abcdef"

const sample = """
  \{"customers": [\{"name": "Acme", "aliases": ["Roadrunner"]}, \{"name": "Globex"}],
   "analysis": ["sort"],
   "audiences": [\{"name": "legal", "report": "cat", "sees_all": true},
                 \{"name": "sales", "report": "wc", "sees": ["Globex"]},
                 \{"name": "bank", "report": "head"}]}
  """

fn masked(source: Str, text: Str) -> Text {
  clearance.mask(parse(source, key.bytes).roster, text, :input).utf8_lossy()
}

test "an audience sees what the plan gives it, and by default nothing" {
  audiences = parse(sample, key.bytes).audiences
  expect audiences.map(audience => audience.clearance.sees.keys()) == [[0, 1], [1], []]
}

test "aliases share a token, and customers don't" {
  expect masked(sample, "Acme") == masked(sample, "Roadrunner")
  expect masked(sample, "Acme") != masked(sample, "Globex")
}

test "a token stays the same when customers and aliases come and go" {
  edited = sample.replace(`[{"name": "Acme"`, `[{"name": "Initech"}, {"name": "Acme"`)
  expect masked(edited.replace("Roadrunner", "Coyote"), "Coyote") == masked(sample, "Acme")
}

test "a name is found inside a word, unless its customer has whole_words" {
  edited = sample.replace(`"name": "Globex"`, `"name": "Globex", "whole_words": true`)
  expect masked(sample, "globexcorp") == "{masked(sample, "Globex")}corp"
  expect masked(edited, "globexcorp Globex") == "globexcorp {masked(sample, "Globex")}"
}

test "whole_words applies to a customer's aliases too" {
  edited = sample.replace(`"name": "Acme"`, `"name": "Acme", "whole_words": true`)
  acme = masked(sample, "Acme")
  expect masked(sample, "roadrunners") == "{acme}s"
  expect masked(edited, "roadrunners aroadrunner Roadrunner") == "roadrunners aroadrunner {acme}"
}

// The message for the sample plan after one edit.
fn refusal(from: Str, to: Str) -> Text {
  _ = parse(sample.replace(from, to), key.bytes) catch e { return e.message }
  "accepted"
}

test refusal {
  "Roadrunner", "GLOBEX"           => "customers 1 and 2 share a name or an alias"
  "Acme", "Globex"                 => "customers 1 and 2 share a name or an alias"
  "Roadrunner", " "                => "customer 1 has a blank name or alias"
  `["sort"]`, "[]"                 => "there are no analysis commands"
  "sort", ""                       => "analysis 1 isn't a command"
  "wc", `w\u0000c`                 => "the report of audience 2 isn't a command"
  "sales", "legal"                 => "audience 2 has another audience's name"
  "sales", "../sales"              => "audience 2 needs a name of ASCII letters, digits, - and _"
  `["Globex"]`, `["Roadrunner"]`   => "item 1 that audience 2 sees isn't exactly a customer's name"
  "true", `true, "sees": ["Acme"]` => "audience 1 has both sees and sees_all"
  `"aliases"`, `"Acme Inc"`        => "line 1, column 45: a field is unknown or has the wrong type"
  `, "report": "head"`, ""         => "line 5, column 16: a required field is missing"
  `"sort"`, "sort"                 => "line 2, column 15: this isn't valid JSON"
}

test "a plan needs customers and audiences" {
  expect refusal(sample, `{"customers": [], "analysis": ["a"], "audiences": []}`)
    == "there are no customers"
  expect refusal(sample, `{"customers": [{"name": "A"}], "analysis": ["a"], "audiences": []}`)
    == "there are no audiences"
}

fn with_fields(fields: Str) -> Text { sample.replace(`"analysis"`, fields + `, "analysis"`) }

test "the input is text, unless the plan names a format" {
  expect parse(sample, key.bytes).input_format is none
  formats = ["text", "csv", "csv-semicolon", "tsv", "jsonl"].map(
    name => parse(with_fields("\"records\": \"{name}\""), key.bytes).input_format
  )
  expect formats == [none, :delimited(','), :delimited(';'), :delimited('\t'), :jsonl]
}

test "the results have the input's format, unless the plan gives them their own" {
  expect parse(sample, key.bytes).results_format is none
  expect parse(with_fields(`"records": "jsonl"`), key.bytes).results_format == :jsonl
  plan = parse(with_fields(`"records": "jsonl", "results": "text"`), key.bytes)
  expect plan.input_format == :jsonl and plan.results_format is none
}

test "any other format is refused, and isn't quoted" {
  field = each("records", "results")
  expect refusal(sample, with_fields("\"{field}\": \"{each("Acme", "CSV", "")}\""))
    == "{field} has to be text, csv, csv-semicolon, tsv or jsonl"
  expect refusal(sample, with_fields("\"{field}\": null")).ends_with("has the wrong type")
}

// Each is as it's written in JSON.
fn code_named(acme: Str, globex: Str) -> Text {
  sample
    .replace(`"name": "Acme"`, `"name": "Acme", "code_name": ` + acme)
    .replace(`"name": "Globex"`, `"name": "Globex", "code_name": ` + globex)
}

fn code_name_refusal(acme: Str, globex: Str) -> Text { refusal(sample, code_named(acme, globex)) }

test code_name_refusal {
  `""`, `"Jay"`             => "customer 1 has a blank code name"
  `"Owl"`, `" \t"`          => "customer 2 has a blank code name"
  `"\u00a0\u200b"`, `"Jay"` => "customer 1 has a blank code name"
  `"Owl"`, `"\u004fwl"`     => "customers 1 and 2 share a code name"
  `"Owl"`, `"roadrunner"`   => "the code name of customer 2 is a name or an alias of customer 1"
  `"Roadrunner"`, `"Jay"`   => "accepted"
  `"Owl"`, `"owl"`          => "accepted"
  `"Owl"`, `"Owl "`         => "accepted"
}

test "a code name has to be a string" {
  expect code_name_refusal(each("null", "7"), `"Jay"`).ends_with("has the wrong type")
}

test "a code name changes no token, and isn't an alias" {
  text = "Acme, Roadrunner, Owl, Globex, Jay"
  edited = code_named(each(`"Owl"`, `"Globex."`, `"Acme, Roadrunner"`), `"Jay"`)
  expect masked(edited, text) == masked(sample, text)
}

// What legal, sales and the bank get for Acme and Globex. Sales may see Globex.
fn views(acme: Str, globex: Str) -> List<Text> {
  plan = parse(code_named(acme, globex), key.bytes)
  pieces = scanner.scan_all(plan.roster, masked(sample, "Acme/Globex"), :input)
  plan.audiences.map(audience => audience.clearance.render(plan.roster, pieces).utf8_lossy())
}

test "an audience gets the code names of the customers that it may not see" {
  expect views(`"Owl"`, `" Jay"`) == ["Acme/Globex", "Owl/Globex", "Owl/ Jay"]
}

test "a code name with a name in it only goes to those who may see that name" {
  acme = masked(sample, "Acme")
  code_name = each("Globex.", "GLÓBEX's rival", "exglo\u{ad}bexian")
  expect views("\"{code_name}\"", `"Jay"`) == ["Acme/Globex", "{code_name}/Globex", "{acme}/Jay"]
  expect views(each(`"Acme"`, `"Big roadrunner"`, `"Globex or Acme"`), `"Jay"`)
    == ["Acme/Globex", "{acme}/Globex", "{acme}/Jay"]
}

test "a code name may have its own customer's token, but not another's" {
  (acme, globex) = (masked(sample, "Acme"), masked(sample, "Globex"))
  expect views("\"Owl {acme}\"", "\"{acme}\"")[2] == "Owl {acme}/{globex}"
}

test "no code name shows a hidden name" (before: List<Fragment>, after: List<Fragment>) {
  code_name = "Owl{text_of(before)}{each("", "RoadRunner", "globex")}{text_of(after)}"
  shown = views(json.quote(code_name), `"Jay"`).map(view => view.lower_ascii())
  for name in ["acme", "roadrunner"] { expect not shown[1].contains(name) }
  for name in ["acme", "roadrunner", "globex"] { expect not shown[2].contains(name) }
}

table Part | text: Str {
  first    | "GLO"
  accented | "gló"
  wide     | "ｇｌｏ"
  last     | "bex"
  whole    | "Globex"
  blank    | " "
  newline  | "\n"
  unseen   | "\u{200b}"
  period   | "."
}

type Parts = List<Part> where 1 <= it.size <= 4

test "a code name is refused just if the input would take it for another customer" (parts: Parts) {
  plan = code_named(`"Owl"`, `"Jay"`)
    .replace(`"Jay"`, each(`"Jay"`, `"Jay", "whole_words": true`, `"Jay", "aliases": ["glo bex"]`))
  code_name = parts.map(part => part.text).join("")
  as_input = spellings.cleaned(masked(plan, code_name))
  expect refusal(sample, plan.replace(`"Owl"`, json.quote(code_name))).contains("code name")
    == (as_input.is_empty() or as_input == masked(plan, "Globex"))
}
