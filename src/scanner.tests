import unicode
import ./roster { Customer }
import ./samples { ChunkSize, Fragment, acme, listed, sample_roster, text_of, whole_word_customer }

// Shows a name as <customer:text> and a token as [customer].
fn describe(pieces: [Piece]) -> Text {
  parts = pieces.map(piece => match piece.kind {
    :plain => piece.written
    :name(owner) => concat(["<{owner}:", piece.written, ">"])
    :token(owner) => concat(["[{owner}]"])
  })

  parts.flat_map(part => part).utf8_lossy()
}

fn pieces_of(roster: Roster, text: [u8], chunk_size: Int, source: Source = :input) -> List<Piece> {
  var scanner = Scanner.new(source), pieces = List<Piece>()
  for chunk in text.chunks(chunk_size) { pieces.append(scanner.push(roster, chunk)) }
  pieces + scanner.finish(roster)
}

fn scanned(text: [u8], chunk_size: Int) -> Text {
  describe(pieces_of(sample_roster(), text, chunk_size))
}

test "names and tokens are found, however the text is divided" {
  size = each(1..60)
  expect scanned("Acme Corp Bank owes Acme Corp", size) == "<1:Acme Corp Bank> owes <0:Acme Corp>"
  expect scanned("Acme Corp Ban", size) == "<0:Acme Corp> Ban"
  expect scanned("Bank Acme Corp", size) == "<1:Bank Acme> <0:Corp>"
  expect scanned("x@acmeNESTLÉ.com", size) == "x@<0:acme><2:NESTLÉ>.com"
  expect scanned("Acme{acme}{acme}7 Stan", size) == "<0:Acme>[0][0]7 <3:Stan>"
  expect scanned("", size) == ""
}

test "a whole word isn't found next to a letter" {
  size = each(1..30)
  expect scanned("intellectual, éIntel, Intelé", size) == "intellectual, éIntel, Intelé"
  expect scanned("Intel's 5Intel_ 与Intel签 INTEL", size)
    == "<4:Intel>'s 5<4:Intel>_ 与<4:Intel>签 <4:INTEL>"
  expect scanned(" \u{301}Intel Intelের", size) == " \u{301}<4:Intel> <4:Intel>\u{09c7}র"
  expect scanned("Acme\u{301}Intel", size) == "<0:Acme\u{301}><4:Intel>"
  expect scanned("AcmeIntel x{acme}Intel", size) == "<0:Acme><4:Intel> x[0]<4:Intel>"
}

fn scanned_for(names: [Str], text: Str, chunk_size: Int) -> Text {
  var roster = Roster.new()
  for owner, name in names { roster.spellings.add(name, owner) }
  describe(pieces_of(roster, text, chunk_size))
}

test "of overlapping names, the one that reaches furthest wins, and then the earliest" {
  size = each(1..12)
  expect scanned_for(["A B C", "B C D", "C D E"], "a b c d e", size) == "<0:a b c> <2:d e>"
  expect scanned_for(["A B C", "C D", "B C D"], "a b c d", size) == "<0:a b c> <2:d>"
  expect scanned_for(["A B", "B C", "B C DE"], "a b c def", size) == "<0:a b> <1:c> def"
  expect scanned_for(["A B", "B CD", "CD E"], "a b\u{200b}\n cd e", size)
    == "<0:a b>\u{200b}\n <1:cd> <2:e>"
}

test "a word goes on where the rest of a name begins" {
  expect scanned_for(["A B", "BC", "C D"], "a bc d", each(1..7)) == "<0:a b><1:c> d"
}

test "an endless chain of overlapping names isn't held back" {
  var roster = Roster.new(), scanner = Scanner.new()
  roster.spellings.add("77", 0)
  expect scanner.push(roster, "7".repeat(100)).size == 98
}

test "only a letter that has a case makes a longer spelling give way" {
  size = each(1..40)
  expect scanned("Acme Corpé", size) == "<0:Acme> Corpé"
  expect scanned("Acme CorpIntel", size) == "<0:Acme> CorpIntel"
  expect scanned("Acme CorpSTANDIN_", size) == "<0:Acme> Corp<3:STAN>DIN_"
  expect scanned("Acme Corp{acme}", size) == "<0:Acme Corp>[0]"
  expect scanned("Acme Corp与", size) == "<0:Acme Corp>与"
  expect scanned("Acme Corp\u{301}", size) == "<0:Acme Corp\u{301}>"
  expect scanned("Acme Corp\u{301}s", size) == "<0:Acme> Corp\u{301}s"
}

test "bytes that aren't UTF-8 pass through, and don't hide a name" {
  text = concat([[0xff, 0xc3], "Acme", [0xe2, 0x80]])
  expect scanned(text, each(1..9)) == "\u{fffd}\u{fffd}<0:Acme>\u{fffd}"
}

test "only what may become a name or a token is held back" {
  var scanner = Scanner.new()
  expect describe(scanner.push(sample_roster(), "Acme paid.\nAcme C")) == "<0:Acme> paid.\n"
  expect describe(scanner.push(sample_roster(), "an pay.\n")) == "<0:Acme> Can pay.\n"
}

// Each row has an ASCII character, and those that match it apart from its full-width form.
const look_alikes: List<(Char, Text)> = [
  ('-', "\u{2010}\u{2011}\u{2012}\u{2013}\u{2014}\u{2015}\u{2212}\u{2043}\u{fe58}\u{fe63}"),
  ('\'', "’‘ʼ´`\u{2032}\u{201b}\u{2bb}"),
  ('"', "“”„\u{201f}«»"),
]

fn in_capitals(text: Str) -> Text {
  var plain = ""
  for char in text.words().list().join(" ").chars {
    narrow = if char is '！'..='～' { unicode.nfkc("{char}").char_list()[0] } else { char }
    plain.push_char(look_alikes.first_where(row => row.1.contains("{narrow}"))?.0 else narrow)
  }

  unicode.nfd(unicode.upper(plain.replace("- ", "-")))
}

fn unaccented(text: Str) -> List<Char> {
  var kept = List<Char>()
  for char in in_capitals(text).chars {
    is_on_letter = kept.last() is some(base) and unicode.is_letter(base)
    if not (is_on_letter and char is '\u{300}'..='\u{36f}') { kept.push(char) }
  }

  kept
}

// The name that the text is one way to write. Accents only count between two customers.
fn name_for(names: [Name], text: [Char]) -> Name? {
  words = text.map(char => if char.is_space() { " " } else { "{char}" }).join("")
  if words != words.trim() { return none }
  bare = unaccented(words)
  alike = names.filter(name => unaccented(name.spelling) == bare)
  is_shared = alike.any(name => name.owner != alike[0].owner)
  alike.first_where(name => not is_shared or in_capitals(name.spelling) == in_capitals(words))
}

fn is_found_anywhere(names: [Name], text: [Char]) -> Bool {
  name_for(names, text) is some(name) and not name.is_whole_word
}

// Whether this is part of what a person sees as one letter that has a case.
fn has_case(chars: [Char], at: Int) -> Bool {
  start = chars[..at + 1].map(char => "{char}").join("")
  unicode.graphemes(start).last() is some(seen) and unicode.upper(seen) != unicode.lower(seen)
}

fn is_inside_word(chars: [Char], at: Int) -> Bool {
  0 < at < chars.size and has_case(chars, at - 1) and has_case(chars, at)
}

// It doesn't match wholly within any of `shields`, which each have a start and an end.
data Name { spelling: Text, owner: CustomerId, is_whole_word: Bool, shields: List<(Int, Int)> = [] }

fn joined_chars(chars: [Char]) -> Text { chars.map(char => "{char}").join("") }

// The end and the owner of each name that starts at `at`, shortest first. The last name that was
// taken ended at `plain_start`, and a word starts afresh there.
fn matches_at(names: [Name], chars: [Char], at: Int, plain_start: Int) -> List<(Int, CustomerId)> {
  var matches = List<(Int, CustomerId)>()
  for end in at + 1..=min(chars.size, at + 40) {
    name = name_for(names, chars[at..end]) else continue
    if name.shields.any(shield => shield.0 <= at and end <= shield.1) { continue }
    follows_letter = at > plain_start and has_case(chars[plain_start..], at - plain_start - 1)
    precedes_letter = end < chars.size and has_case(chars, end)
    if name.is_whole_word and (follows_letter or precedes_letter) { continue }
    matches.push((end, name.owner))
  }

  matches
}

// Those of them that neither start nor end inside a word.
fn clean_matches_at(
  names: [Name],
  chars: [Char],
  at: Int,
  plain_start: Int,
) -> List<(Int, CustomerId)> {
  if is_inside_word(chars[plain_start..], at - plain_start) { return [] }
  matches_at(names, chars, at, plain_start).filter(((end, _)) => not is_inside_word(chars, end))
}

// Tries every spelling against every stretch of the text.
fn model_names(names: [Name], text: Str) -> Text {
  chars = text.char_list()
  var output = "", at = 0, plain_start = 0
  while at < chars.size {
    matches = matches_at(names, chars, at, plain_start)
    var next = matches.last_where(((end, _)) => not is_inside_word(chars, end)) else matches.last()
    if next is none {
      output += "{chars[at]}"
      at += 1
      continue
    }

    // The first name, and then the rest of each that overlaps the one before.
    while next is some((end, owner)) {
      while chars[at].is_space() {
        output += "{chars[at]}"
        at += 1
      }

      output += "<{owner}:{joined_chars(chars[at..end])}>"
      next = none
      for start in at..end {
        for other in clean_matches_at(names, chars, start, plain_start) {
          if other.0 > (next?.0 else end) { next = other }
        }
      }

      at = end
    }

    plain_start = at
  }

  output
}

fn sample_names() -> List<Name> {
  var names = List<Name>()
  for owner, row in listed {
    for spelling in row[1..] {
      names.push(Name { spelling, owner, is_whole_word: owner == whole_word_customer })
    }
  }

  names
}

fn model(text: Str) -> Text {
  for id, row in listed {
    if text.cut_text(row[0]) is (before, some(after)) {
      return "{model(before)}[{id}]{model(after)}"
    }
  }

  model_names(sample_names(), text)
}

type Fragments = List<Fragment> where it.size <= 10

test "the scanner agrees with a plain model" (fragments: Fragments, chunk_size: ChunkSize) {
  text = text_of(fragments)
  expect scanned(text, chunk_size) == model(text)
}

test "dividing any bytes changes nothing" (parts: List<(Fragment, u8?)>, chunk_size: ChunkSize) {
  var text = List<u8>()
  for (fragment, stray) in parts {
    text.extend(fragment.text)
    if stray is some(byte) { text.push(byte) }
  }

  expect scanned(text, chunk_size) == describe(scan_all(sample_roster(), text))
}

// A name may have a symbol in its other form.
table Symbol | text: Str  | other_form: Str {
  small      | "a"        | "A"
  capital    | "B"        | "b"
  accented   | "é"        | "E\u{301}"
  decomposed | "e\u{301}" | "É"
  unaccented | "e"        | "E"
  added      | "è"        | "e"
  missing    | "a"        | "Å"
  accent     | "\u{301}"  | "\u{300}"
  sharp_s    | "ß"        | "SS"
  double_s   | "ss"       | "ß"
  single_s   | "s"        | "S"
  curly      | "’"        | "'"
  straight   | "'"        | "’"
  backtick   | "`"        | "ʼ"
  hyphen     | "-"        | "\u{2011}"
  wrapped    | "–\n"      | "-"
  quote      | "“"        | "\u{ff02}"
  wide       | "ｂ"       | "B"
  wide_dash  | "－"       | "\u{fe63} "
  caseless   | "東"       | "東"
  digit      | "7"        | "7"
  period     | "."        | "."
  space      | " "        | "\t"
  tab        | "\t"       | "  "
}

type Symbols = List<Symbol> where 3 <= it.size <= 12
type Excerpts = List<Excerpt> where 2 <= it.size <= 6
type Offset = Int where 0 <= it <= 2
type Forms = List<Bool> where 1 <= it.size <= 6

// Names are cut from the text that's scanned, so that several often match at one place. `forms`
// says, for each symbol that's taken, whether it's written in its other form.
data Excerpt { start: Offset, forms: Forms, is_whole_word: Bool }

fn spelled(symbols: [Symbol]) -> Text { symbols.map(symbol => symbol.text).join("") }

fn Excerpt.spelling(self, symbols: Symbols) -> Text {
  var spelling = ""
  for at, symbol in symbols[@start..].first_items(@forms.size) {
    spelling.add(if @forms[at] { symbol.other_form } else { symbol.text })
  }

  spelling
}

// Leaves out the names that a plan can't have, and checks that those are blank or already taken.
fn names_in(symbols: Symbols, excerpts: [Excerpt]) -> (List<Name>, Roster) {
  var names = List<Name>(), roster = Roster.new()
  for owner, excerpt in excerpts {
    spelling = excerpt.spelling(symbols)
    if spelling.is_blank()
        or names.any(name => in_capitals(name.spelling) == in_capitals(spelling)) {
      expect roster.spellings.add(spelling, owner, excerpt.is_whole_word) fails _
      continue
    }

    roster.spellings.add(spelling, owner, excerpt.is_whole_word)
    names.push(Name { spelling: spelling.trim(), owner, is_whole_word: excerpt.is_whole_word })
  }

  (names, roster)
}

test "the scanner agrees with the model on any names" (symbols: Symbols, excerpts: Excerpts) {
  (names, roster) = names_in(symbols, excerpts)
  text = spelled(symbols)
  for chunk_size in 1..=text.size {
    expect describe(pieces_of(roster, text, chunk_size)) == model_names(names, text)
  }
}

test "each hyphen, apostrophe or quote matches those of its kind, and no others" {
  all = look_alikes.flat_map(row => "{row.0}{row.1}".char_list())
    + "_~－＇\u{ff40}\u{ff02}".char_list()
  (listed_with, written_with) = (all[each(0..all.size)], all[each(0..all.size)])
  names = [Name { spelling: "a{listed_with}b", owner: 0, is_whole_word: false }]
  var roster = Roster.new()
  roster.spellings.add(names[0].spelling, 0)
  text = "a{written_with}b, a{written_with}\r\n b, a {written_with}b"
  expect describe(pieces_of(roster, text, 1)) == model_names(names, text)
}

test "no name is left, or splits a word needlessly" (symbols: Symbols, excerpts: Excerpts) {
  (names, roster) = names_in(symbols, excerpts)
  chars = spelled(symbols).char_list()
  var start = 0
  for piece in scan_all(roster, spelled(symbols)) {
    end = start + piece.written.utf8_lossy().char_count()
    if piece.kind is :plain {
      for from in start..end {
        for to in from + 1..=end { expect not is_found_anywhere(names, chars[from..to]) }
      }
    } else if is_inside_word(chars, end) {
      for cut in start + 1..end {
        expect not is_found_anywhere(names, chars[start..cut]) or is_inside_word(chars, cut)
      }
    }

    start = end
  }
}

// Few enough that names which are made of them overlap in every way.
table Syllable | text: Str {
  first        | "a"
  second       | "bé"
  word         | " a"
  other_word   | "\n b"
  digit        | "7"
  caseless     | "東"
}

type Phrase = List<Syllable> where 4 <= it.size <= 12
type Length = Int where 1 <= it <= 4

data Cut { start: Place, length: Length, is_whole_word: Bool }
type Cuts = List<Cut> where 2 <= it.size <= 8

fn spoken(syllables: [Syllable]) -> Text { syllables.map(syllable => syllable.text).join("") }

fn names_cut_from(phrase: Phrase, cuts: Cuts) -> (List<Name>, Roster) {
  var names = List<Name>(), roster = Roster.new()
  for owner, cut in cuts {
    spelling = spoken(phrase[cut.start % phrase.size..].first_items(cut.length)).trim()
    if names.any(name => in_capitals(name.spelling) == in_capitals(spelling)) { continue }
    roster.spellings.add(spelling, owner, cut.is_whole_word)
    names.push(Name { spelling, owner, is_whole_word: cut.is_whole_word })
  }

  (names, roster)
}

test "only whitespace is left of a name that splits no word, whatever overlaps it" (
  phrase: Phrase,
  cuts: Cuts,
  chunk_size: ChunkSize,
) {
  (names, roster) = names_cut_from(phrase, cuts)
  chars = spoken(phrase).char_list()
  is_plain = pieces_of(roster, spoken(phrase), chunk_size)
    .flat_map(piece => List.filled(piece.written.utf8_lossy().char_count(), piece.kind is :plain))
  for start in 0..chars.size {
    for (end, _) in clean_matches_at(names, chars, start, 0) {
      for at in start..end { expect not is_plain[at] or chars[at].is_space() }
    }
  }
}

test "the scanner agrees with the model on names that overlap" (phrase: Phrase, cuts: Cuts) {
  (names, roster) = names_cut_from(phrase, cuts)
  text = spoken(phrase)
  expected = model_names(names, text)
  for chunk_size in 1..=text.size {
    expect describe(pieces_of(roster, text, chunk_size)) == expected
  }
}

test "whole words are the same however accents are written" (symbols: Symbols, excerpts: Excerpts) {
  (_, roster) =
    names_in(symbols, excerpts.map(excerpt => Excerpt { ..excerpt, is_whole_word: true }))
  text = spelled(symbols)
  expect describe(scan_all(roster, unicode.nfd(text)))
    == unicode.nfd(describe(scan_all(roster, unicode.nfc(text))))
}

// The joiner has its code among the accents, and the filler is a letter.
table Invisible | char: Char {
  soft_hyphen   | '\u{ad}'
  joiner        | '\u{34f}'
  zero_width    | '\u{200b}'
  filler        | '\u{3164}'
  selector      | '\u{e0100}'
}

type Place = Int where 0 <= it <= 24
type Additions = List<(Place, Invisible)> where 1 <= it.size <= 6

fn with_added(text: Str, additions: Additions) -> Text {
  var chars = text.char_list()
  for (place, invisible) in additions { chars.insert(place % (chars.size + 1), invisible.char) }
  chars.map(char => "{char}").join("")
}

fn as_seen(text: Str) -> Text {
  text.char_list()
    .filter(char => not unicode.is_default_ignorable(char))
    .map(char => "{char}")
    .join("")
}

test "invisible characters change no match, and only go with a name that they're inside" (
  symbols: Symbols,
  excerpts: Excerpts,
  in_plan: Additions,
  in_text: Additions,
) {
  (names, plain_roster) = names_in(symbols, excerpts)
  expected = describe(scan_all(plain_roster, spelled(symbols)))
  var roster = Roster.new()
  for name in names {
    roster.spellings.add(with_added(name.spelling, in_plan), name.owner, name.is_whole_word)
  }

  text = with_added(spelled(symbols), in_text)
  for chunk_size in 1..=text.size {
    pieces = pieces_of(roster, text, chunk_size)
    expect as_seen(describe(pieces)) == expected
    for piece in pieces.filter(piece => piece.kind is :name(_)) {
      written = piece.written.utf8_lossy()
      expect unicode.trim_where(written, unicode.is_default_ignorable) == written
    }
  }
}

test "no default ignorable character hides a name or ends a word" {
  roster = sample_roster()
  for code in 0..0x11_0000 {
    char = Char.of(u32(code)) else continue
    if not unicode.is_default_ignorable(char) { continue }
    expect describe(scan_all(roster, "{char}Ac{char}me{char}, intel{char}s, x{char}Intel"))
      == "{char}<0:Ac{char}me>{char}, intel{char}s, x{char}Intel"
  }
}

const acme_digits = "659838561398765191"

// No mix of these is an exact token.
table Scrap | text: Str {
  word      | "standin"
  marker    | "Standin_"
  digits    | acme_digits
  fewer     | "59838561398765191"
  digit     | "6"
  letter    | "t"
  space     | " "
}

type Scraps = List<Scrap> where 2 <= it.size <= 5
type Byte = Int where 0 <= it <= 60
type Stretch = Int where 1 <= it <= 9
type Stretches = List<(Byte, Stretch)> where 1 <= it.size <= 5

// Where the text has the customer's digits, or the first word of a bad token.
fn shields_in(text: Str) -> List<(Int, Int)> {
  padded = " {text.lower_ascii()} "
  var shields = List<(Int, Int)>()
  for at in 0..text.size {
    if text[at..].starts_with(acme_digits) { shields.push((at, at + 18)) }
    after = padded[at + 1..].strip_prefix("standin") else continue
    is_alone = padded[at] is ' ' | '_' and after[0] == ' '
    if is_alone or after[0] == '_' or after.starts_with(acme_digits) { shields.push((at, at + 7)) }
  }

  shields
}

test "in results, the scanner agrees with the model around bad tokens" (
  scraps: Scraps,
  stretches: Stretches,
  chunk_size: ChunkSize,
) {
  text = scraps.map(scrap => scrap.text).join("")
  var names = List<Name>(), roster = Roster.new()
  _ = roster.add(Customer { name: "Acme", token: "STANDIN_{acme_digits}_" })
  for owner, (start, size) in stretches {
    spelling = text[start % text.size..].first_bytes(size).trim()
    roster.spellings.add(spelling, owner) catch _ { continue }  // It's blank or taken.
    names.push(Name { spelling, owner, is_whole_word: false, shields: shields_in(text) })
  }

  expected = model_names(names, text)
  for size in [1, chunk_size, text.size] {
    expect describe(pieces_of(roster, text, size, :results)) == expected
  }
}

test "in results, a longer name is found where a shorter one is shielded" {
  var roster = Roster.new()
  for owner, name in ["Standin", "Standin Co", "Tan"] { roster.spellings.add(name, owner) }
  expect describe(pieces_of(roster, "Standin Corp, standing, Standin.", each(1..9), :results))
    == "<1:Standin Co>rp, <0:standin>g, Standin."
}

test "in results, only a name that could be part of a bad token waits for what follows" {
  var roster = Roster.new(), scanner = Scanner.new(:results)
  roster.spellings.add("4711", 0)
  expect describe(scanner.push(roster, "rows 50 and 4711")) == "rows 50 and "
  expect describe(scanner.push(roster, ".")) == "<0:4711>."
  expect describe(scanner.push(roster, "4711" + "0".repeat(300))).starts_with("<0:4711>0")
}
