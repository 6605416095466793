fn fold_text(text: Str) -> List<Char> {
  text.char_list().flat_map(char => copy parts_of(char) else [fold(char)])
}

test "every character folds as its other cases and its other forms do" {
  for code in 0..0x11_0000 {
    char = Char.of(u32(code)) else continue
    if unicode.category(char).label is "Cn" | "Co" { continue }  // It's unassigned or private.
    text = "{char}"
    for other in [unicode.upper(text), unicode.lower(text), unicode.nfd(text), unicode.nfc(text)] {
      if other != text { expect fold_text(other) == fold_text(text) }
    }
  }
}

test "an accent isn't dropped, and other letters stay apart" {
  expect fold_text("Weiß É’s\tıﬁ") == "weiss e\u{301}'s ifi".char_list()
}
