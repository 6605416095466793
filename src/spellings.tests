import ./scanner_model { in_capitals, unaccented }

fn spellings_of(names: [Str]) -> Spellings {
  var spellings = Spellings.new()
  for owner, name in names { spellings.add(name, owner) }
  spellings
}

fn matches_whole(name: Str, text: Str) -> Bool {
  spellings_of([name]).longest_at_start(text, is_final: true) == :found(0, text.size)
}

test matches_whole {
  "Acme Corp", "ACME corp"               => true
  "Acme Corp", "Acme\r\n    Corp"        => true
  " Acme   Corp ", "Acme\u{a0}Corp"      => true
  "Acme Corp", "AcmeCorp"                => false
  "Société Générale", "SOCIÉTÉ générale" => true
  "Nestlé", "Nestle\u{301}"              => true
  "Nestle\u{301}", "NESTLÉ"              => true
  "Nestlé", "Nestle"                     => true
  "Weiß", "WEISS"                        => true
  "Macy's", "Macy’s"                     => true
  "東芝", "東芝"                         => true
}

test "a name is found with each of its letters written in any way" {
  expect matches_whole("Société Générale", "Socie\u{301}té Ge\u{301}nérale")
  expect matches_whole("WEISS", "Weiß") and matches_whole("Weiss", "WEIẞ")
  expect matches_whole("Großstraße", "Grossstraße")
  expect matches_whole("YAPI", "Yapı")
  expect matches_whole("Pacific", "Paci\u{fb01}c")
  expect matches_whole("Việt", "Vie\u{323}\u{302}t") and matches_whole("Vie\u{302}\u{323}t", "Việt")
}

test "a name is found whichever of a letter's accents is written first" {
  expect matches_whole("Việt", each("Viê\u{323}t", "Vie\u{302}\u{323}t"))
  expect matches_whole("Việt Nhật", "Việt Nhâ\u{323}t")
}

test "a Turkish name is found in capitals and in small letters" {
  expect matches_whole("Vestel Elektronik", "VESTEL ELEKTRONİK")
  expect matches_whole("İş Bankası", each("iş bankası", "İŞ BANKASI"))
}

test "a name that isn't in a normal form is found as it's listed" {
  name = each("\u{fa19}戸製鋼", "\u{95b}ee", "Viê\u{323}t")
  expect matches_whole(name, name) and matches_whole(name, unicode.nfc(name))
}

test "a match doesn't end inside a character" {
  expect spellings_of(["Weis"]).longest_at_start("Weiß", is_final: true) == :nothing
  expect spellings_of(["ハ"]).longest_at_start("バ", is_final: true) == :nothing
  expect spellings_of(["Nestle", "Nestlè"]).longest_at_start("Nestlé", is_final: true) == :nothing
}

test "each accent goes with its letter, inside a name or at its end" {
  for code in 0x300..=0x36f {
    if code is 0x345 | 0x34f { continue }  // The iota subscript, and an invisible character.
    accented = "A{Char(u32(code))}B{Char(u32(code))}"
    expect matches_whole("AB", accented) and matches_whole(accented, "AB")
  }
}

test "other diacritics count, and so does an accent that isn't on a letter" {
  (plain, marked) = each(("αβ", "α\u{345}β"), ("ハン", "バン"), ("A=B", "A≠B"), ("7", "7\u{301}"))
  expect not matches_whole(plain, marked) and not matches_whole(marked, plain)
  expect matches_whole(marked, marked)
  expect not matches_whole("A", "\u{301}A")
}

test "a run of up to 1,000 accents doesn't stop a match, and a longer one isn't waited for" {
  run = each("\u{301}\u{323}", "\u{200b}\u{301}").repeat(500)
  expect matches_whole("AB", "A{run}B{run}")
  expect spellings_of(["AB"]).longest_at_start("A{run}\u{301}", is_final: false) == :nothing
  expect spellings_of(["A"]).longest_at_start("A{run}\u{301}", is_final: false)
    == :found(0, 1 + run.size)
}

test "a space in a name matches up to 1,000 blanks" {
  expect matches_whole("A B", "A{" ".repeat(1000)}B")
  expect not matches_whole("A B", "A{" ".repeat(1001)}B")
  expect spellings_of(["A B"]).longest_at_start("A{" ".repeat(1001)}", is_final: false) == :nothing
}

test "up to 1,000 blanks after a hyphen don't count, in a spelling or in text" {
  expect matches_whole(each("A-B", "A- B"), "A-{" ".repeat(each(0, 1000))}B")
  expect matches_whole("A-B", "A-\u{ad}\n\u{200b} B")
  expect spellings_of(["A-B"]).longest_at_start("A-{" ".repeat(1001)}", is_final: false) == :nothing
  expect spellings_of(["A-"]).longest_at_start("A- B", is_final: true) == :found(0, 2)
}

test "a run of up to 1,000 invisible characters doesn't stop a match" {
  run = "\u{200b}".repeat(1000)
  expect matches_whole("AB", "A{run}B")
  expect matches_whole("A B", "A{run}{" ".repeat(999)}{run} {run}B")

  var spellings = Spellings.new()
  spellings.add("Intel", 0, is_whole_word: true)
  expect spellings.longest_at_start("Intel{run}", is_final: false) == :undecided
  expect spellings.longest_at_start("Intel{run}.", is_final: false) == :found(0, 5)
  expect spellings.longest_at_start("Intel{run}s", is_final: false) == :nothing
}

test "invisible characters can't make a match wait forever" {
  var spellings = spellings_of(["A B"])
  spellings.add("Intel", 1, is_whole_word: true)
  text = each("A", "A ", "Intel") + each("\u{200b}", " \u{200b}").repeat(1001)
  expect spellings.longest_at_start(text, is_final: false) != :undecided
}

test "the longest spelling wins, in whatever order they were listed" {
  expect spellings_of(["Acme", "Acme Bank"]).longest_at_start("Acme Bank.", true) == :found(1, 9)
  expect spellings_of(["Acme Bank", "Acme"]).longest_at_start("Acme Bank.", true) == :found(0, 9)
  expect spellings_of(["Acme", "Acme Bank"]).longest_at_start("Acme Band.", true) == :found(0, 4)
}

test "a match waits only while more text could change it" {
  spellings = spellings_of(["Acme", "Acme Bank"])
  expect spellings.longest_at_start("Acme Ba", is_final: false) == :undecided
  expect spellings.longest_at_start("Acme Ba", is_final: true) == :found(0, 4)
  expect spellings.longest_at_start("Acme Bank", is_final: false) == :undecided
  expect spellings.longest_at_start("Acme Bank.", is_final: false) == :found(1, 9)
  expect spellings.longest_at_start("Acme Banks", is_final: false) == :found(0, 4)

  // An accent may follow a letter, and would go with the name.
  expect spellings_of(["Acme Bank"]).longest_at_start("Acme Bank", is_final: false) == :undecided
  expect spellings_of(["Acme Bank"]).longest_at_start("Acme Banks", is_final: false) == :found(0, 9)
  expect spellings_of(["Acme", "AcmeCo"]).longest_at_start("AcmeCos", is_final: false)
    == :found(1, 6)
  expect spellings_of(["Acme Co."]).longest_at_start("Acme Co.", is_final: false) == :found(0, 8)
  expect spellings_of(["Acme", "Acme 7"]).longest_at_start("Acme 7", is_final: false)
    == :found(1, 6)
}

test "a spelling can't be blank, or belong to two customers" {
  expect spellings_of([" \n"]) fails :blank
  expect spellings_of(["Globex", "Acme Corp", "ACME  corp"]) fails :taken(1)
  expect spellings_of(["\u{feff}"]) fails :blank
  expect spellings_of(["Macy's-Online", "Macy`s– Online"]) fails :taken(0)
  expect spellings_of(["Globex", "\u{200e} Glo\u{ad}bex"]) fails :taken(0)

  var spellings = spellings_of(["Acme"])
  expect spellings.add("ACME", 0) succeeds
}

fn has_long_run(text: Str) -> Bool {
  text.char_list()
    .split_where(
      char => not unicode.is_default_ignorable(char)
        and (char is not '\u{300}'..='\u{36f}' or char == '\u{345}')
    )
    .any(run => run.size > 1000)
}

test "a run of over 1,000 accents stops a match, even if it's listed that way" {
  run = "\u{301}".repeat(1000)
  expect matches_whole(run, run) and not matches_whole("{run}\u{301}", "{run}\u{301}")
}

test "any name is found as it's listed, and in its other cases and forms" (name: Text) {
  trimmed = unicode.trim_where(name, char => char.is_space() or unicode.is_default_ignorable(char))
  if trimmed.is_empty() { return }
  for text in [copy trimmed, unicode.nfc(trimmed), unicode.nfd(trimmed)] {
    for cased in [copy text, unicode.upper(text), unicode.lower(text)] {
      expect matches_whole(name, cased) == not has_long_run(cased)
    }
  }
}

table Base | text: Str {
  a        | "a"
  o        | "o"
  alpha    | "α"
  shin     | "ש"
}

// Each has a place of its own on a letter, so Unicode allows them in any order.
table Accent | text: Str {
  circumflex | "\u{302}"
  dot_below  | "\u{323}"
  horn       | "\u{31b}"
  dagesh     | "\u{5bc}"
}

type Position = Int where 0 <= it <= 3
type Accents = List<Accent> where it.size <= 3

// One way to write a letter: its case, which accent comes first, and how many are part of it.
data Style { is_capital: Bool, first: Position, composed: Position }

data Letter { base: Base, accents: Accents, in_plan: Style, in_text: Style }

type Letters = List<Letter> where 1 <= it.size <= 4

fn Letter.written(self, style: Style) -> Text {
  accents = List.filled_by(@accents.size, at => @accents[(at + style.first) % @accents.size].text)
  joined = accents.first_items(style.composed)
  base: Text = if style.is_capital { unicode.upper(@base.text) } else { @base.text }
  unicode.nfc(base + joined.join("")) + accents[joined.size..].join("")
}

fn as_in_plan(letters: [Letter]) -> Text {
  letters.map(each => each.written(each.in_plan)).join("")
}

fn as_in_text(letters: [Letter]) -> Text {
  letters.map(each => each.written(each.in_text)).join("")
}

test "a name is found however the plan and the text write each letter" (letters: Letters) {
  expect matches_whole(as_in_plan(letters), as_in_text(letters))
}

// The letters with other accents on one of them, or with two letters' accents swapped.
fn reaccented(letters: Letters, accents: Accents) -> List<Text> {
  var texts = List<Text>()
  for at in 0..letters.size {
    var changed: List<Letter> = copy letters, swapped: List<Letter> = copy letters
    changed[at].accents = accents
    swapped[at].accents = letters[0].accents
    swapped[0].accents = letters[at].accents
    texts.append([as_in_text(changed), as_in_text(swapped)])
  }

  texts
}

test "a name matches with any accents, but only its own dagesh" (
  letters: Letters,
  accents: Accents,
) {
  name = as_in_plan(letters)
  for text in reaccented(letters, accents) {
    expect matches_whole(name, text) == (unaccented(text) == unaccented(name))
  }
}

test "two customers who differ only by accents are never confused" (
  letters: Letters,
  accents: Accents,
) {
  name = as_in_plan(letters)
  texts = reaccented(letters, accents) + [as_in_text(letters)]
  for rival in texts.filter(text => unaccented(text) == unaccented(name)) {
    if in_capitals(rival) == in_capitals(name) {
      expect spellings_of([name, rival]) fails :taken(0)
      continue
    }

    spellings = spellings_of([name, rival])
    for text in texts {
      found = spellings.longest_at_start(text, is_final: true)
      expect (found == :found(0, text.size)) == (in_capitals(text) == in_capitals(name))
      expect (found == :found(1, text.size)) == (in_capitals(text) == in_capitals(rival))
    }
  }
}

test "one customer's own spellings don't make each other need their accents" {
  var spellings = spellings_of(["Köhler"])
  spellings.add("Kohler", 0)
  expect spellings.longest_at_start("Kóhler", is_final: true) == :found(0, 7)
}

test "a spelling that needs its own accents still follows the other rules" {
  spellings = spellings_of(["Köhler-İş", "Kohler-İş"])
  text = "KO\u{200b}\u{308}H\u{ad}LER–\n i\u{ad}\u{307}ş"
  expect spellings.longest_at_start(text, is_final: true) == :found(0, text.size)
}

// The last two are İ in NFD, and in small letters outside Turkish.
table KindOfI      | text: Str {
  small            | "i"
  capital          | "I"
  dotless          | "ı"
  dotted_capital   | "İ"
  capital_then_dot | "I\u{307}"
  small_then_dot   | "i\u{307}"
}

type Syllables = List<(Letter?, KindOfI, KindOfI)> where 1 <= it.size <= 3

test "any i matches any other, wherever it is and however much has arrived" (syllables: Syllables) {
  var name = "", text = ""
  for (start, in_plan, in_text) in syllables {
    if start is some(letter) {
      name += letter.written(letter.in_plan)
      text += letter.written(letter.in_text)
    }

    name += in_plan.text
    text += in_text.text
  }

  expect matches_whole(name, text)
  for size in 0..text.size {
    expect spellings_of([name]).longest_at_start(text.first_bytes(size), is_final: false)
      == :undecided
  }
}
