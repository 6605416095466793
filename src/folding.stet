// Folds characters, so that a name matches whatever its case and however its accents are written.
import unicode

// Characters that fold to the same one match each other.
pub fn fold(char: Char) -> Char {
  if char.is_space() { ' ' } else if char == '’' { '\'' } else { unicode.fold_char(char) }
}

pub type Parts = List<Char> where it.size > 0

// What a character folds to where `fold` won't do, as ß does to ss, and é to an e and an accent.
pub fn parts_of(char: Char) -> read Parts? {
  if Int(char) < 0x80 { none } else { expansions.get(char) }
}

const expansions: Map<Char, Parts> = find_expansions()

// No later character has a case or parts.
const last_expanded = 0x2fa1d

fn find_expansions() -> Map<Char, Parts> {
  var found = Map<Char, Parts>(), codes = List<Int>()
  for code in 0x80..=last_expanded {
    char = Char.of(u32(code)) else continue
    codes.clear()
    unicode.push_nfd_codes(edit codes, char)
    if codes == [code] and not unicode.is_lower(char) and not unicode.is_upper(char) { continue }

    // By way of capitals, since those of ı and i are the same.
    parts = unicode.nfd(unicode.upper(unicode.fold_full("{char}"))).char_list().map(fold)
    if parts != [fold(char)] { found[char] = parts }
  }

  found
}
