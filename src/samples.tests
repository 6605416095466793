// Customers and helpers that several modules' tests share.
import ./roster { Customer, Roster }

pub const acme = "STANDIN_000000000000000001_"
pub const bank = "STANDIN_000000000000000002_"
pub const nestle = "STANDIN_000000000000000003_"
pub const intel = "STANDIN_000000000000000005_"
pub const stan = "STANDIN_000000000000000004_"

// Each row has a customer's token, its name and then its aliases. The names overlap each other,
// and Stan is also the start of every token.
pub const listed: List<List<Text>> = [
  [acme, "Acme Corp", "Acme"],
  [bank, "Acme Corp Bank", "Bank Acme"],
  [nestle, "Nestlé"],
  [stan, "Stan"],
  [intel, "Intel"],
]

pub const whole_word_customer = 4

pub fn sample_roster() -> Roster {
  var roster = Roster.new()
  for id, row in listed {
    _ = roster.add(Customer { name: row[1], token: row[0] })
    for spelling in row[1..] {
      roster.spellings.add(spelling, id, id == whole_word_customer) catch _ { panic("a clash") }
    }
  }

  roster
}

// Texts that are built from these are full of names, tokens and near misses.
pub table Fragment | text: Str {
  name             | "Acme"
  capitals         | "ACME"
  half_name        | "Ac"
  corp             | " Corp"
  bank_word        | " Bank"
  accented         | "NESTLÉ"
  decomposed       | "Nestle\u{301}"
  whole_word       | "Intel"
  letter           | "é"
  space            | " "
  newline          | "\n"
  tab              | "\t"
  token            | "STANDIN_000000000000000001_"
  other_token      | "STANDIN_000000000000000002_"
  invented         | "STANDIN_999999999999999999_"
  marker           | "STANDIN_"
  marker_word      | "STANDIN"
  small_word       | "standin"
  digits           | "000000000000000003"
  underscore       | "_"
}

pub fn text_of(fragments: [Fragment]) -> Text { fragments.map(each => each.text).join("") }

pub type ChunkSize = Int where 1 <= it <= 40
