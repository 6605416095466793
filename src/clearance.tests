import unicode
import ./samples { Fragment, acme, bank, listed, nestle, sample_roster, text_of }

fn masked(text: Str) -> Text { mask(sample_roster(), text, :input).utf8_lossy() }

fn shown_to(sees: [CustomerId], text: Str, code_names: Map<CustomerId, Text> = Map()) -> Text {
  roster = sample_roster()
  clearance = Clearance { sees: Set.of(sees), code_names }
  clearance.render(roster, scanner.scan_all(roster, text, :input)).utf8_lossy()
}

test "a customer's aliases share a token" {
  expect masked("Acme Corp, ACME, Bank Acme, Acme Corp Bank") == "{acme}, {acme}, {bank}, {bank}"
}

test "a name that's wrapped keeps its line break" {
  expect masked("by Acme\r\n  Corp today") == "by {acme}\r\n today"
}

test "a name that runs over two pages keeps its page break" {
  expect masked("by Acme\n\u{c}Corp today") == "by {acme}\n\u{c} today"
}

test "a name that spans two fields keeps its tabs, and no other blank" {
  expect masked("1\tAcme\t \u{a0}\tCorp\t2") == "1\t{acme}\t\t\t2"
}

test "of the whitespace in a name, only spaces are dropped" {
  for code in 0..0x11_0000 {
    char = Char.of(u32(code)) else continue
    if not char.is_space() { continue }
    kept = if unicode.category(char).label == "Zs" { "" } else { "{char}{char}" }
    expect masked("Acme{char} {char}Corp.") == "{acme}{kept}."
  }
}

test "a reader gets only the names that it may see" {
  results = "{acme}2024 {bank} {nestle}"
  expect shown_to([], results) == results
  expect shown_to([0], results) == "Acme Corp2024 {bank} {nestle}"
  expect shown_to([1, 2], results) == "{acme}2024 Acme Corp Bank Nestlé"
}

test "a name that an analysis came by elsewhere is hidden too" {
  expect shown_to([0], "ACME and Nestlé") == "ACME and {nestle}"
}

test "a token with any byte changed or missing isn't restored" {
  at = each(0..acme.size)
  damaged = "{acme[..at]}{each("", "x", "9")}{acme[at + 1..]}"
  expect shown_to([0, 1, 2, 3], damaged) == damaged
}

test "no hidden name is left, before or after an analysis" (fragments: List<Fragment>) {
  text = text_of(fragments)
  var rest = masked(text)
  for row in listed { rest = rest.replace(row[0], "#") }
  rest = unicode.nfc(unicode.lower(rest))
  for name in ["acme", "nestlé", "stan"] { expect not rest.contains(name) }

  for results in [text, masked(text)] {
    expect not unicode.lower(shown_to([2, 3], results)).contains("acme")
  }
}

const birds: Map<CustomerId, Text> = Map.of_pairs([(0, "Owl"), (1, "Jay")])

test "a reader gets a code name for a token or a name that it may not see" {
  results = "{acme} ACME, {bank} Bank Acme, {nestle} Nestlé"
  expect shown_to([], results, birds) == "Owl Owl, Jay Jay, {nestle} {nestle}"
  expect shown_to([0], results, birds) == "Acme Corp ACME, Jay Jay, {nestle} {nestle}"
}

test "a name's tabs and breaks are kept after its code name" {
  expect shown_to([], "by Acme\t \r\nCorp today", birds) == "by Owl\t\r\n today"
}

test "a damaged token gets no code name" {
  at = each(0..acme.size)
  damaged = "{acme[..at]}{each("", "x", "9")}{acme[at + 1..]}"
  expect shown_to([3], damaged, birds) == damaged  // Customer 3 is Stan, as in STANDIN.
}

test "code names come out as if the tokens had been swapped by hand" (fragments: List<Fragment>) {
  sees = each(List<CustomerId>(), [0], [1, 2])
  text = text_of(fragments)
  expect shown_to(sees, text, birds)
    == shown_to(sees, text).replace(acme, "Owl").replace(bank, "Jay")
}
