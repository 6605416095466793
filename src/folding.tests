test "every character folds as its other cases and its other forms do" {
  for code in 0..0x11_0000 {
    char = Char.of(u32(code)) else continue
    if unicode.category(char).label is "Cn" | "Co" { continue }  // It's unassigned or private.
    text = "{char}"
    if is_diacritic(char) { expect key_of(text)[0] == any_diacritic }
    for other in [unicode.upper(text), unicode.lower(text), unicode.nfd(text), unicode.nfc(text)] {
      if other == text { continue }
      expect key_of(other) == key_of(text) and exact_form(other) == exact_form(text)
    }
  }
}

test "only the exact form keeps a letter's accent, and other letters stay apart" {
  text = "Weiß É’s\tıﬁ øバ"
  expect key_of(text) == "weiss e's ifi øハ{any_diacritic}{before_diacritics}\u{3099}".char_list()
  expect exact_form(text) == "weisse\u{301}'sifiøハ\u{3099}".char_list()
}

test "a letter's case doesn't matter when an accent follows it" {
  accent = each("\u{301}", "\u{307}", "\u{323}")
  for code in 0..0x2_0000 {
    char = Char.of(u32(code)) else continue
    capitals = unicode.upper("{char}")
    if capitals == "{char}" { continue }
    expect key_of(capitals + accent) == key_of("{char}{accent}")
    expect exact_form(capitals + accent) == exact_form("{char}{accent}")
  }
}

test "each full-width form counts as its ASCII character, whatever follows it" {
  after = each("", "b", " b", "\u{301}", "\u{307}", "\u{338}")
  for code in 0xff01..=0xff5e {
    wide = "a{Char(u32(code))}{after}"
    expect key_of(wide) == key_of(unicode.nfkc(wide))
    expect exact_form(wide) == exact_form(unicode.nfkc(wide))
  }
}
