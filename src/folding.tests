test "every character folds as its other cases and its other forms do" {
  for code in 0..0x11_0000 {
    char = Char.of(u32(code)) else continue
    if unicode.category(char).label is "Cn" | "Co" { continue }  // It's unassigned or private.
    text = "{char}"
    if is_accent(char) { expect key_of(text)[0] == any_accent }
    for other in [unicode.upper(text), unicode.lower(text), unicode.nfd(text), unicode.nfc(text)] {
      if other != text { expect key_of(other) == key_of(text) }
    }
  }
}

test "an accent isn't dropped, and other letters stay apart" {
  expect key_of("Weiß É’s\tıﬁ") == "weiss e{any_accent}'s ifi{before_accents}\u{301}".char_list()
}

test "a letter's case doesn't matter when an accent follows it" {
  accent = each("\u{301}", "\u{307}", "\u{323}")
  for code in 0..0x2_0000 {
    char = Char.of(u32(code)) else continue
    capitals = unicode.upper("{char}")
    if capitals != "{char}" { expect key_of(capitals + accent) == key_of("{char}{accent}") }
  }
}
