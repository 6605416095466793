import unicode
import ./samples { ChunkSize, Fragment, acme, listed, sample_roster, text_of, whole_word_customer }

// Shows a name as <customer:text> and a token as [customer].
fn describe(pieces: [Piece]) -> Text {
  parts = pieces.map(piece => match piece.kind {
    :plain => piece.written
    :name(owner) => concat(["<{owner}:", piece.written, ">"])
    :token(owner) => concat(["[{owner}]"])
  })

  parts.flat_map(part => part).utf8_lossy()
}

fn scanned(text: [u8], chunk_size: Int) -> Text {
  roster = sample_roster()
  var scanner = Scanner.new(), pieces = List<Piece>()
  for chunk in text.chunks(chunk_size) { pieces.append(scanner.push(roster, chunk)) }
  describe(pieces + scanner.finish(roster))
}

test "names and tokens are found, however the text is divided" {
  size = each(1..60)
  expect scanned("Acme Corp Bank owes Acme Corp", size) == "<1:Acme Corp Bank> owes <0:Acme Corp>"
  expect scanned("Acme Corp Ban", size) == "<0:Acme Corp> Ban"
  expect scanned("Bank Acme Corp", size) == "<1:Bank Acme> Corp"
  expect scanned("x@acmeNESTLÉ.com", size) == "x@<0:acme><2:NESTLÉ>.com"
  expect scanned("Acme{acme}{acme}7 Stan", size) == "<0:Acme>[0][0]7 <3:Stan>"
  expect scanned("", size) == ""
}

test "a whole word isn't found next to a letter" {
  size = each(1..30)
  expect scanned("intellectual, éIntel, Intelé", size) == "intellectual, éIntel, Intelé"
  expect scanned("Intel's 5Intel_ 与Intel签 INTEL", size)
    == "<4:Intel>'s 5<4:Intel>_ 与<4:Intel>签 <4:INTEL>"
  expect scanned("AcmeIntel x{acme}Intel", size) == "<0:Acme><4:Intel> x[0]<4:Intel>"
}

test "bytes that aren't UTF-8 pass through, and don't hide a name" {
  text = concat([[0xff, 0xc3], "Acme", [0xe2, 0x80]])
  expect scanned(text, each(1..9)) == "\u{fffd}\u{fffd}<0:Acme>\u{fffd}"
}

test "only what may become a name or a token is held back" {
  var scanner = Scanner.new()
  expect describe(scanner.push(sample_roster(), "Acme paid.\nAcme C")) == "<0:Acme> paid.\n"
  expect describe(scanner.push(sample_roster(), "an pay.\n")) == "<0:Acme> Can pay.\n"
}

fn same_name(text: [Char], spelling: Str) -> Bool {
  words = text.map(char => if char.is_space() { " " } else { "{char}" }).join("")
  words == words.trim() and unicode.lower(words.words().list().join(" ")) == unicode.lower(spelling)
}

// Tries every spelling against every stretch of the text, the longest first.
fn model_names(text: Str) -> Text {
  chars = text.char_list()
  var output = "", at = 0
  while at < chars.size {
    var step = ("{chars[at]}", at + 1)
    for end in at + 1..=min(chars.size, at + 40) {
      owner = listed.find_where(row => row[1..].any(name => same_name(chars[at..end], name)))
      follows_letter = at > 0 and unicode.is_letter(chars[at - 1]) and not output.ends_with(">")
      precedes_letter = end < chars.size and unicode.is_letter(chars[end])
      if owner == whole_word_customer and (follows_letter or precedes_letter) { continue }
      if owner is some(id) {
        step = ("<{id}:{chars[at..end].map(char => "{char}").join("")}>", end)
      }
    }

    output += step.0
    at = step.1
  }

  output
}

fn model(text: Str) -> Text {
  for id, row in listed {
    if text.cut_text(row[0]) is (before, some(after)) {
      return "{model(before)}[{id}]{model(after)}"
    }
  }

  model_names(text)
}

type Fragments = List<Fragment> where it.size <= 10

test "the scanner agrees with a plain model" (fragments: Fragments, chunk_size: ChunkSize) {
  text = text_of(fragments)
  expect scanned(text, chunk_size) == model(text)
}

test "dividing any bytes changes nothing" (parts: List<(Fragment, u8?)>, chunk_size: ChunkSize) {
  var text = List<u8>()
  for (fragment, stray) in parts {
    text.extend(fragment.text)
    if stray is some(byte) { text.push(byte) }
  }

  expect scanned(text, chunk_size) == describe(scan_all(sample_roster(), text))
}
