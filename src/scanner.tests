import unicode
import ./roster { Customer }
import ./samples { ChunkSize, Fragment, acme, listed, sample_roster, text_of, whole_word_customer }
import ./scanner_model as model { Name, Passage }

// Shows a name as <customer:text> and a token as [customer].
fn describe(pieces: [Piece]) -> Text {
  parts = pieces.map(piece => match piece.kind {
    :plain => piece.written
    :name(owner) => concat(["<{owner}:", piece.written, ">"])
    :token(owner) => concat(["[{owner}]"])
  })

  parts.flat_map(part => part).utf8_lossy()
}

fn pieces_of(roster: Roster, text: [u8], chunk_size: Int, source: Source) -> List<Piece> {
  var scanner = Scanner.new(source), pieces = List<Piece>()
  for chunk in text.chunks(chunk_size) { pieces.append(scanner.push(roster, chunk)) }
  pieces + scanner.finish(roster)
}

fn scanned(text: [u8], chunk_size: Int) -> Text {
  describe(pieces_of(sample_roster(), text, chunk_size, :input))
}

// Gives the model and a roster the same names. Each spelling is another customer's, and comes with
// whether it has to be a whole word. The roster has to refuse just those that are blank or taken.
fn enlist(spellings: [(Text, Bool)]) -> (List<Name>, Roster) {
  var names = List<Name>(), roster = Roster.new()
  for owner, (spelling, is_whole_word) in spellings {
    is_taken = names.any(name => model.in_capitals(name.spelling) == model.in_capitals(spelling))
    if spelling.is_blank() or is_taken {
      expect roster.spellings.add(spelling, owner, is_whole_word) fails _
      continue
    }

    roster.spellings.add(spelling, owner, is_whole_word)
    names.push(Name { spelling: spelling.trim(), owner, is_whole_word })
  }

  (names, roster)
}

test "names and tokens are found, however the text is divided" {
  size = each(1..60)
  expect scanned("Acme Corp Bank owes Acme Corp", size) == "<1:Acme Corp Bank> owes <0:Acme Corp>"
  expect scanned("Acme Corp Ban", size) == "<0:Acme Corp> Ban"
  expect scanned("Bank Acme Corp", size) == "<1:Bank Acme> <0:Corp>"
  expect scanned("x@acmeNESTLÉ.com", size) == "x@<0:acme><2:NESTLÉ>.com"
  expect scanned("Acme{acme}{acme}7 Stan", size) == "<0:Acme>[0][0]7 <3:Stan>"
  expect scanned("", size) == ""
}

test "a whole word isn't found next to a letter" {
  size = each(1..30)
  expect scanned("intellectual, éIntel, Intelé", size) == "intellectual, éIntel, Intelé"
  expect scanned("Intel's 5Intel_ 与Intel签 INTEL", size)
    == "<4:Intel>'s 5<4:Intel>_ 与<4:Intel>签 <4:INTEL>"
  expect scanned(" \u{301}Intel Intelের", size) == " \u{301}<4:Intel> <4:Intel>\u{09c7}র"
  expect scanned("Acme\u{301}Intel", size) == "<0:Acme\u{301}><4:Intel>"
  expect scanned("AcmeIntel x{acme}Intel", size) == "<0:Acme><4:Intel> x[0]<4:Intel>"
}

fn scanned_for(names: [Str], text: Str, chunk_size: Int) -> Text {
  var roster = Roster.new()
  for owner, name in names { roster.spellings.add(name, owner) }
  describe(pieces_of(roster, text, chunk_size, :input))
}

test "of overlapping names, the one that reaches furthest wins, and then the earliest" {
  size = each(1..12)
  expect scanned_for(["A B C", "B C D", "C D E"], "a b c d e", size) == "<0:a b c> <2:d e>"
  expect scanned_for(["A B C", "C D", "B C D"], "a b c d", size) == "<0:a b c> <2:d>"
  expect scanned_for(["A B", "B C", "B C DE"], "a b c def", size) == "<0:a b> <1:c> def"
  expect scanned_for(["A B", "B CD", "CD E"], "a b\u{200b}\n cd e", size)
    == "<0:a b>\u{200b}\n <1:cd> <2:e>"
}

test "a word goes on where the rest of a name begins" {
  expect scanned_for(["A B", "BC", "C D"], "a bc d", each(1..7)) == "<0:a b><1:c> d"
}

test "an endless chain of overlapping names isn't held back" {
  var roster = Roster.new(), scanner = Scanner.new(:input)
  roster.spellings.add("77", 0)
  expect scanner.push(roster, "7".repeat(100)).size == 98
}

test "only a letter that has a case makes a longer spelling give way" {
  size = each(1..40)
  expect scanned("Acme Corpé", size) == "<0:Acme> Corpé"
  expect scanned("Acme CorpIntel", size) == "<0:Acme> CorpIntel"
  expect scanned("Acme CorpSTANDIN_", size) == "<0:Acme> Corp<3:STAN>DIN_"
  expect scanned("Acme Corp{acme}", size) == "<0:Acme Corp>[0]"
  expect scanned("Acme Corp与", size) == "<0:Acme Corp>与"
  expect scanned("Acme Corp\u{301}", size) == "<0:Acme Corp\u{301}>"
  expect scanned("Acme Corp\u{301}s", size) == "<0:Acme> Corp\u{301}s"
}

test "bytes that aren't UTF-8 pass through, and don't hide a name" {
  text = concat([[0xff, 0xc3], "Acme", [0xe2, 0x80]])
  expect scanned(text, each(1..9)) == "\u{fffd}\u{fffd}<0:Acme>\u{fffd}"
}

test "only what may become a name or a token is held back" {
  var scanner = Scanner.new(:input)
  expect describe(scanner.push(sample_roster(), "Acme paid.\nAcme C")) == "<0:Acme> paid.\n"
  expect describe(scanner.push(sample_roster(), "an pay.\n")) == "<0:Acme> Can pay.\n"
}

fn sample_names() -> List<Name> {
  var names = List<Name>()
  for owner, row in listed {
    for spelling in row[1..] {
      names.push(Name { spelling, owner, is_whole_word: owner == whole_word_customer })
    }
  }

  names
}

type Fragments = List<Fragment> where it.size <= 10

test "the scanner agrees with a plain model" (fragments: Fragments, chunk_size: ChunkSize) {
  text = text_of(fragments)
  expected = model.with_tokens_marked(listed.map(row => row[0]), sample_names(), text)
  expect scanned(text, chunk_size) == expected
}

test "dividing any bytes changes nothing" (parts: List<(Fragment, u8?)>, chunk_size: ChunkSize) {
  var text = List<u8>()
  for (fragment, stray) in parts {
    text.extend(fragment.text)
    if stray is some(byte) { text.push(byte) }
  }

  expect scanned(text, chunk_size) == describe(scan_all(sample_roster(), text, :input))
}

// A name may have a symbol in its other form.
table Symbol | text: Str  | other_form: Str {
  small      | "a"        | "A"
  capital    | "B"        | "b"
  accented   | "é"        | "E\u{301}"
  decomposed | "e\u{301}" | "É"
  unaccented | "e"        | "E"
  added      | "è"        | "e"
  missing    | "a"        | "Å"
  accent     | "\u{301}"  | "\u{300}"
  sharp_s    | "ß"        | "SS"
  double_s   | "ss"       | "ß"
  single_s   | "s"        | "S"
  curly      | "’"        | "'"
  straight   | "'"        | "’"
  backtick   | "`"        | "ʼ"
  hyphen     | "-"        | "\u{2011}"
  wrapped    | "–\n"      | "-"
  quote      | "“"        | "\u{ff02}"
  wide       | "ｂ"       | "B"
  wide_dash  | "－"       | "\u{fe63} "
  caseless   | "東"       | "東"
  digit      | "7"        | "7"
  period     | "."        | "."
  space      | " "        | "\t"
  tab        | "\t"       | "  "
}

type Symbols = List<Symbol> where 3 <= it.size <= 12
type Excerpts = List<Excerpt> where 2 <= it.size <= 6
type Offset = Int where 0 <= it <= 2
type Forms = List<Bool> where 1 <= it.size <= 6

// Names are cut from the text that's scanned, so that several often match at one place. `forms`
// says, for each symbol that's taken, whether it's written in its other form.
data Excerpt { start: Offset, forms: Forms, is_whole_word: Bool }

fn spelled(symbols: [Symbol]) -> Text { symbols.map(symbol => symbol.text).join("") }

fn Excerpt.spelling(self, symbols: Symbols) -> Text {
  var spelling = ""
  for at, symbol in symbols[@start..].first_items(@forms.size) {
    spelling.add(if @forms[at] { symbol.other_form } else { symbol.text })
  }

  spelling
}

fn names_in(symbols: Symbols, excerpts: [Excerpt]) -> (List<Name>, Roster) {
  enlist(excerpts.map(excerpt => (excerpt.spelling(symbols), excerpt.is_whole_word)))
}

test "the scanner agrees with the model on any names" (symbols: Symbols, excerpts: Excerpts) {
  (names, roster) = names_in(symbols, excerpts)
  text = spelled(symbols)
  for chunk_size in 1..=text.size {
    expect describe(pieces_of(roster, text, chunk_size, :input))
      == model.with_names_marked(names, text)
  }
}

test "each hyphen, apostrophe or quote matches those of its kind, and no others" {
  all = model.look_alikes.flat_map(row => "{row.0}{row.1}".char_list())
    + "_~－＇\u{ff40}\u{ff02}".char_list()
  (listed_with, written_with) = (all[each(0..all.size)], all[each(0..all.size)])
  (names, roster) = enlist([("a{listed_with}b", false)])
  text = "a{written_with}b, a{written_with}\r\n b, a {written_with}b"
  expect describe(pieces_of(roster, text, 1, :input)) == model.with_names_marked(names, text)
}

test "no name is left, or splits a word needlessly" (symbols: Symbols, excerpts: Excerpts) {
  (names, roster) = names_in(symbols, excerpts)
  chars = spelled(symbols).char_list()
  var start = 0
  for piece in scan_all(roster, spelled(symbols), :input) {
    end = start + piece.written.utf8_lossy().char_count()
    if piece.kind is :plain {
      for from in start..end {
        for to in from + 1..=end { expect not model.is_found_anywhere(names, chars[from..to]) }
      }
    } else if model.is_inside_word(chars, end) {
      for cut in start + 1..end {
        expect not model.is_found_anywhere(names, chars[start..cut])
          or model.is_inside_word(chars, cut)
      }
    }

    start = end
  }
}

// Few enough that names which are made of them overlap in every way.
table Syllable | text: Str {
  first        | "a"
  second       | "bé"
  word         | " a"
  other_word   | "\n b"
  digit        | "7"
  caseless     | "東"
}

type Phrase = List<Syllable> where 4 <= it.size <= 12
type Length = Int where 1 <= it <= 4

data Cut { start: Place, length: Length, is_whole_word: Bool }
type Cuts = List<Cut> where 2 <= it.size <= 8

fn spoken(syllables: [Syllable]) -> Text { syllables.map(syllable => syllable.text).join("") }

fn Cut.spelling(self, phrase: Phrase) -> Text {
  spoken(phrase[@start % phrase.size..].first_items(@length)).trim()
}

fn names_cut_from(phrase: Phrase, cuts: Cuts) -> (List<Name>, Roster) {
  enlist(cuts.map(cut => (cut.spelling(phrase), cut.is_whole_word)))
}

test "only whitespace is left of a name that splits no word, whatever overlaps it" (
  phrase: Phrase,
  cuts: Cuts,
  chunk_size: ChunkSize,
) {
  (names, roster) = names_cut_from(phrase, cuts)
  chars = spoken(phrase).char_list()
  is_plain = pieces_of(roster, spoken(phrase), chunk_size, :input)
    .flat_map(piece => List.filled(piece.written.utf8_lossy().char_count(), piece.kind is :plain))
  for start in 0..chars.size {
    for (end, _) in model.clean_matches_at(names, Passage { chars }, start, 0) {
      for at in start..end { expect not is_plain[at] or chars[at].is_space() }
    }
  }
}

test "the scanner agrees with the model on names that overlap" (phrase: Phrase, cuts: Cuts) {
  (names, roster) = names_cut_from(phrase, cuts)
  text = spoken(phrase)
  expected = model.with_names_marked(names, text)
  for chunk_size in 1..=text.size {
    expect describe(pieces_of(roster, text, chunk_size, :input)) == expected
  }
}

test "whole words are the same however accents are written" (symbols: Symbols, excerpts: Excerpts) {
  (_, roster) =
    names_in(symbols, excerpts.map(excerpt => Excerpt { ..excerpt, is_whole_word: true }))
  text = spelled(symbols)
  expect describe(scan_all(roster, unicode.nfd(text), :input))
    == unicode.nfd(describe(scan_all(roster, unicode.nfc(text), :input)))
}

// The joiner has its code among the accents, and the filler is a letter.
table Invisible | char: Char {
  soft_hyphen   | '\u{ad}'
  joiner        | '\u{34f}'
  zero_width    | '\u{200b}'
  filler        | '\u{3164}'
  selector      | '\u{e0100}'
}

type Place = Int where 0 <= it <= 24
type Additions = List<(Place, Invisible)> where 1 <= it.size <= 6

fn with_added(text: Str, additions: Additions) -> Text {
  var chars = text.char_list()
  for (place, invisible) in additions { chars.insert(place % (chars.size + 1), invisible.char) }
  chars.map(char => "{char}").join("")
}

fn as_seen(text: Str) -> Text {
  text.char_list()
    .filter(char => not unicode.is_default_ignorable(char))
    .map(char => "{char}")
    .join("")
}

test "invisible characters change no match, and only go with a name that they're inside" (
  symbols: Symbols,
  excerpts: Excerpts,
  in_plan: Additions,
  in_text: Additions,
) {
  (names, plain_roster) = names_in(symbols, excerpts)
  expected = describe(scan_all(plain_roster, spelled(symbols), :input))
  var roster = Roster.new()
  for name in names {
    roster.spellings.add(with_added(name.spelling, in_plan), name.owner, name.is_whole_word)
  }

  text = with_added(spelled(symbols), in_text)
  for chunk_size in 1..=text.size {
    pieces = pieces_of(roster, text, chunk_size, :input)
    expect as_seen(describe(pieces)) == expected
    for piece in pieces.filter(piece => piece.kind is :name(_)) {
      written = piece.written.utf8_lossy()
      expect unicode.trim_where(written, unicode.is_default_ignorable) == written
    }
  }
}

test "no default ignorable character hides a name or ends a word" {
  roster = sample_roster()
  for code in 0..0x11_0000 {
    char = Char.of(u32(code)) else continue
    if not unicode.is_default_ignorable(char) { continue }
    expect describe(scan_all(roster, "{char}Ac{char}me{char}, intel{char}s, x{char}Intel", :input))
      == "{char}<0:Ac{char}me>{char}, intel{char}s, x{char}Intel"
  }
}

const acme_digits = "659838561398765191"

// No mix of these is an exact token.
table Scrap | text: Str {
  word      | "standin"
  marker    | "Standin_"
  digits    | acme_digits
  fewer     | "59838561398765191"
  digit     | "6"
  letter    | "t"
  space     | " "
}

type Scraps = List<Scrap> where 2 <= it.size <= 5
type Byte = Int where 0 <= it <= 60
type ByteCount = Int where 1 <= it <= 9

data Stretch { start: Byte, size: ByteCount }
type Stretches = List<Stretch> where 1 <= it.size <= 5

fn Stretch.spelling(self, text: Str) -> Text {
  text[@start % text.size..].first_bytes(@size).trim()
}

test "in results, the scanner agrees with the model around bad tokens" (
  scraps: Scraps,
  stretches: Stretches,
  chunk_size: ChunkSize,
) {
  text = scraps.map(scrap => scrap.text).join("")
  var (names, roster) = enlist(stretches.map(stretch => (stretch.spelling(text), false)))
  _ = roster.add(Customer { name: "Acme", token: "STANDIN_{acme_digits}_" })

  expected = model.with_names_marked(names, text, model.shields_in(text, acme_digits))
  for size in [1, chunk_size, text.size] {
    expect describe(pieces_of(roster, text, size, :results)) == expected
  }
}

test "in results, a longer name is found where a shorter one is shielded" {
  var roster = Roster.new()
  for owner, name in ["Standin", "Standin Co", "Tan"] { roster.spellings.add(name, owner) }
  expect describe(pieces_of(roster, "Standin Corp, standing, Standin.", each(1..9), :results))
    == "<1:Standin Co>rp, <0:standin>g, Standin."
}

test "in results, only a name that could be part of a bad token waits for what follows" {
  var roster = Roster.new(), scanner = Scanner.new(:results)
  roster.spellings.add("4711", 0)
  expect describe(scanner.push(roster, "rows 50 and 4711")) == "rows 50 and "
  expect describe(scanner.push(roster, ".")) == "<0:4711>."
  expect describe(scanner.push(roster, "4711" + "0".repeat(300))).starts_with("<0:4711>0")
}
