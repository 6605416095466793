import ./samples { ChunkSize, Fragment, acme, bank, listed, sample_roster, text_of }

fn audited(text: [u8], chunk_size: Int) -> List<Text> {
  roster = sample_roster()
  var auditor = Auditor.new(), findings = List<Finding>()
  for chunk in text.chunks(chunk_size) { findings.append(auditor.push(roster, chunk)) }
  findings.append(auditor.finish(roster))
  findings.map(finding => "{finding.line} {finding.verdict.name} {finding.text}")
}

test "intact tokens and ordinary text aren't listed" {
  text = "{acme}{bank}7 notwithstanding 123456789012345678901234\n{acme}"
  expect audited(text, each(1..60)).is_empty()
}

test "damaged and invented tokens are listed with their lines" {
  lines = [
    "{acme} and STANDIN_999999999999999999_s",
    acme.lower_ascii(),
    "{acme[..12]}{bank}",
    "{acme[3..]}, {bank.replace("_", "-")}",
    "STANDIN_Acme Corp",
    acme[..26] + "",
  ]

  expect audited(lines.join("\n"), each(1..60)) == [
    "1 unknown STANDIN_999999999999999999_",
    "2 damaged standin_000000000000000001_",
    "3 damaged STANDIN_0000",
    "4 damaged 000000000000000001",
    "4 damaged STANDIN",
    "4 damaged 000000000000000002",
    "5 damaged STANDIN_????",
    "6 damaged STANDIN_000000000000000001",
  ]
}

test "a token with any byte changed, missing or added is listed" {
  at = each(0..acme.size)
  other = each("", "x", "9", "\n")

  // A break after the marker word or the marker leaves two halves that can each be recognized.
  is_split = at == 7 and other == "\n"
  expect audited("{acme[..at]}{other}{acme[at + 1..]}", 7).size == if is_split { 2 } else { 1 }
  halves = if at is 7 | 8 { 2 } else { 1 }
  if at > 0 {
    expect audited("{acme[..at]} {acme[at..]}", 7).size == halves
  }
}

type Inside = Int where 1 <= it < token_size
type Places = List<Inside> where 1 <= it.size <= 5

test "a token is damaged wherever it has invisible characters" (places: Places, size: ChunkSize) {
  token = each(acme, "STANDIN_999999999999999999_")
  var text = each("", "S", "STAN") + token[..1]
  invisible = each("\u{ad}", "\u{200b}".repeat(30))
  for at in 1..token_size {
    text += invisible.repeat(places.count(place => place == at)) + token[at..at + 1]
  }

  findings = audited("{text}{bank}", size)
  expect 1 <= findings.size <= 2 and findings.all(finding => finding.starts_with("1 damaged "))
}

test "invisible characters around a token, or in a smaller fragment, aren't listed" {
  text = "\u{ad}{acme}\u{200b}{bank}\u{ad} STAN\u{ad}DIN_0000 STAN\u{ad}DIN_{acme[9..]}"
  expect audited(text, each(1..60)).is_empty()
}

test "the marker word is listed once, unless an ASCII letter or digit is next to it" {
  sides = ["", " ", "-", "_", "é", "\u{ad}", "x", "Z", "7"]
  (before, after) = (each(0..sides.size), each(0..sides.size))
  word = each("STANDIN", "standin", "StandIn")

  // The padding puts the word at each place where a long line is divided.
  text = "{".".repeat(60)}{sides[before]}{word}{sides[after]}{".".repeat(60)}"
  expected: List<Text> = if sides[after] == "_" {
    ["1 damaged {word}_"]
  } else if before < 6 and after < 6 {
    ["1 damaged {word}"]
  } else {
    []
  }

  expect audited(text, 1) == expected and audited(text, text.size) == expected
}

test "the marker word isn't listed again as part of another finding, but is after one" {
  expect audited("STANDIN_1_STANDIN {acme}STANDIN {acme[8..26]}STANDIN", each(1..60))
    == ["1 damaged STANDIN_1_???????", "1 damaged STANDIN", "1 damaged {acme[8..26]}"]
}

test "a line's findings come as soon as it ends" {
  var auditor = Auditor.new()
  expect auditor.push(sample_roster(), "STANDIN_1").is_empty()
  expect auditor.push(sample_roster(), "2\n").map(finding => finding.text) == ["STANDIN_12"]
}

test "dividing the text changes no finding" (fragments: List<Fragment>, chunk_size: ChunkSize) {
  text = text_of(fragments)
  expect audited(text, chunk_size) == audited(text, text.size + 1)
}

// Takes out the customers' tokens, and looks for markers, marker words and digits in what's left.
fn has_bad_token(text: Str) -> Bool {
  var rest = copy text
  for row in listed { rest = rest.replace(row[0], "x#") }
  words = rest.upper_ascii().bytes.split_where(byte => not byte.is_letter() and not byte.is_digit())
  words.any(word => word == "STANDIN")
    or rest.upper_ascii().contains("STANDIN_")
    or listed.any(row => rest.contains(row[0][8..26]))
}

test "something is listed just when a line has a bad token" (fragments: List<Fragment>) {
  text = text_of(fragments)
  findings = audited(text, 7)
  for index, line in text.split('\n').list() {
    expect findings.any(finding => finding.starts_with("{index + 1} ")) == has_bad_token(line)
  }
}
