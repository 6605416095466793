fn spellings_of(names: [Str]) -> Spellings {
  var spellings = Spellings.new()
  for owner, name in names { spellings.add(name, owner) }
  spellings
}

fn matches_whole(name: Str, text: Str) -> Bool {
  spellings_of([name]).longest_at_start(text, is_final: true) == :found(0, text.size)
}

test matches_whole {
  "Acme Corp", "ACME corp"               => true
  "Acme Corp", "Acme\r\n    Corp"        => true
  " Acme   Corp ", "Acme\u{a0}Corp"      => true
  "Acme Corp", "AcmeCorp"                => false
  "Société Générale", "SOCIÉTÉ générale" => true
  "Nestlé", "Nestle\u{301}"              => true
  "Nestle\u{301}", "NESTLÉ"              => true
  "Nestlé", "Nestle"                     => false
  "Weiß", "WEISS"                        => true
  "Macy's", "Macy’s"                     => true
  "東芝", "東芝"                         => true
}

test "a name is found with each of its letters written in any way" {
  expect matches_whole("Société Générale", "Socie\u{301}té Ge\u{301}nérale")
  expect matches_whole("WEISS", "Weiß") and matches_whole("Weiss", "WEIẞ")
  expect matches_whole("Großstraße", "Grossstraße")
  expect matches_whole("YAPI", "Yapı")
  expect matches_whole("Pacific", "Paci\u{fb01}c")
  expect matches_whole("Việt", "Vie\u{323}\u{302}t") and matches_whole("Vie\u{302}\u{323}t", "Việt")
}

test "a name is found whichever of a letter's accents is written first" {
  expect matches_whole("Việt", each("Viê\u{323}t", "Vie\u{302}\u{323}t"))
  expect matches_whole("Việt Nhật", "Việt Nhâ\u{323}t")
}

test "a name that isn't in a normal form is found as it's listed" {
  name = each("\u{fa19}戸製鋼", "\u{95b}ee", "Viê\u{323}t")
  expect matches_whole(name, name) and matches_whole(name, unicode.nfc(name))
}

test "a match doesn't end inside a character" {
  expect spellings_of(["Weis"]).longest_at_start("Weiß", is_final: true) == :nothing
  expect spellings_of(["Nestle"]).longest_at_start("Nestlé", is_final: true) == :nothing
}

test "a space in a name matches up to 1,000 blanks" {
  expect matches_whole("A B", "A{" ".repeat(1000)}B")
  expect not matches_whole("A B", "A{" ".repeat(1001)}B")
  expect spellings_of(["A B"]).longest_at_start("A{" ".repeat(1001)}", is_final: false) == :nothing
}

test "the longest spelling wins, in whatever order they were listed" {
  expect spellings_of(["Acme", "Acme Bank"]).longest_at_start("Acme Bank.", true) == :found(1, 9)
  expect spellings_of(["Acme Bank", "Acme"]).longest_at_start("Acme Bank.", true) == :found(0, 9)
  expect spellings_of(["Acme", "Acme Bank"]).longest_at_start("Acme Band.", true) == :found(0, 4)
}

test "a match waits only while more text could change it" {
  spellings = spellings_of(["Acme", "Acme Bank"])
  expect spellings.longest_at_start("Acme Ba", is_final: false) == :undecided
  expect spellings.longest_at_start("Acme Ba", is_final: true) == :found(0, 4)
  expect spellings.longest_at_start("Acme Bank", is_final: false) == :undecided
  expect spellings.longest_at_start("Acme Bank.", is_final: false) == :found(1, 9)
  expect spellings.longest_at_start("Acme Banks", is_final: false) == :found(0, 4)
  expect spellings_of(["Acme Bank"]).longest_at_start("Acme Bank", is_final: false) == :found(0, 9)
  expect spellings_of(["Acme", "AcmeCo"]).longest_at_start("AcmeCo", is_final: false)
    == :found(1, 6)
  expect spellings_of(["Acme", "Acme 7"]).longest_at_start("Acme 7", is_final: false)
    == :found(1, 6)
}

test "a spelling can't be blank, or belong to two customers" {
  expect spellings_of([" \n"]) fails :blank
  expect spellings_of(["Globex", "Acme Corp", "ACME  corp"]) fails :taken(1)

  var spellings = spellings_of(["Acme"])
  expect spellings.add("ACME", 0) succeeds
}

test "any name is found as it's listed, and in its other cases and forms" (name: Text) {
  trimmed = unicode.trim(name)
  if trimmed.is_empty() { return }
  for text in [copy trimmed, unicode.nfc(trimmed), unicode.nfd(trimmed)] {
    expect matches_whole(name, text)
    expect matches_whole(name, unicode.upper(text)) and matches_whole(name, unicode.lower(text))
  }
}
