import ./samples { ChunkSize, Fragment, acme, bank, listed, sample_roster, text_of }

fn audited(text: [u8], chunk_size: Int) -> List<Text> {
  roster = sample_roster()
  var auditor = Auditor.new(), findings = List<Finding>()
  for chunk in text.chunks(chunk_size) { findings.append(auditor.push(roster, chunk)) }
  findings.append(auditor.finish(roster))
  findings.map(finding => "{finding.line} {finding.verdict.name} {finding.text}")
}

test "intact tokens and ordinary text aren't listed" {
  text = "{acme}{bank}7 notwithstanding 123456789012345678901234\n{acme}"
  expect audited(text, each(1..60)).is_empty()
}

test "damaged and invented tokens are listed with their lines" {
  lines = [
    "{acme} and STANDIN_999999999999999999_s",
    acme.lower_ascii(),
    "{acme[..12]}{bank}",
    "{acme[3..]}, {bank.replace("_", "-")}",
    "STANDIN_Acme Corp",
    acme[..26] + "",
  ]

  expect audited(lines.join("\n"), each(1..60)) == [
    "1 unknown STANDIN_999999999999999999_",
    "2 damaged standin_000000000000000001_",
    "3 damaged STANDIN_0000",
    "4 damaged 000000000000000001",
    "4 damaged 000000000000000002",
    "5 damaged STANDIN_????",
    "6 damaged STANDIN_000000000000000001",
  ]
}

test "a token with any byte changed, missing or added is listed" {
  at = each(0..acme.size)
  expect audited("{acme[..at]}{each("", "x", "9", "\n")}{acme[at + 1..]}", 7).size == 1

  // A break just after the marker leaves two halves that can each be recognized.
  halves = if at == marker.size { 2 } else { 1 }
  if at > 0 {
    expect audited("{acme[..at]} {acme[at..]}", 7).size == halves
  }
}

test "a line's findings come as soon as it ends" {
  var auditor = Auditor.new()
  expect auditor.push(sample_roster(), "STANDIN_1").is_empty()
  expect auditor.push(sample_roster(), "2\n").map(finding => finding.text) == ["STANDIN_12"]
}

test "dividing the text changes no finding" (fragments: List<Fragment>, chunk_size: ChunkSize) {
  text = text_of(fragments)
  expect audited(text, chunk_size) == audited(text, text.size + 1)
}

// Takes out the customers' tokens, and looks for markers and codes in what's left.
fn has_bad_token(text: Str) -> Bool {
  var rest = copy text
  for row in listed { rest = rest.replace(row[0], "#") }
  rest.upper_ascii().contains("STANDIN_") or listed.any(row => rest.contains(row[0][8..26]))
}

test "something is listed just when a line has a bad token" (fragments: List<Fragment>) {
  text = text_of(fragments)
  findings = audited(text, 7)
  for index, line in text.split('\n').list() {
    expect findings.any(finding => finding.starts_with("{index + 1} ")) == has_bad_token(line)
  }
}
