// The customers, each with one token of its own and any number of spellings.
import ./spellings { Spellings }
import ./tokens { Token, token_size }

// A customer's position in the list.
pub type CustomerId = Size

pub data Customer { name: Text, token: Token }

pub type Roster {
  pub readonly customers: List<Customer> = [],
  pub spellings: Spellings,
  owners: Map<List<u8>, CustomerId> = Map(),
}
  claim every id, customer in @customers { @owners.get(customer.token.bytes) == id }
  claim every token, id in @owners { id < @customers.size and @customers[id].token.bytes == token }

pub proof fn no_token_is_shared(roster: Roster, first: CustomerId, second: CustomerId) {
  require first < second < roster.customers.size
  claim roster.customers[first].token != roster.customers[second].token
}

pub fn Roster.new() -> Roster { Roster { spellings: Spellings.new() } }

// Returns false if another customer already has this token.
pub fn Roster.add(edit self, customer: Customer) -> Bool {
  claim result == (old @customers).all(other => other.token != customer.token)
  claim @customers == if result { old @customers + [customer] } else { old @customers }

  if @owners.has(customer.token.bytes) { return false }
  @owners[customer.token.bytes] = @customers.size
  @customers.push(customer)
  true
}

// The customer whose token is at this position.
pub spec fn Roster.token_at(self, text: [u8], at: Int) -> CustomerId? {
  claim if result is not none { tokens.fits_form(text[at..at + token_size]) }

  if 0 <= at <= text.size - token_size { @owner_of(text[at..at + token_size]) } else { none }
}

// Returns the customer whose token is exactly these bytes.
pub fn Roster.owner_of(self, bytes: [u8]) -> CustomerId? {
  claim match result {
    some(id) => id < @customers.size and @customers[id].token.bytes == bytes
    none => every customer in @customers { customer.token.bytes != bytes }
  }

  @owners.get(bytes)
}

test "a token can only be given out once" {
  (first, second) = ("STANDIN_000000000000000001_", "STANDIN_000000000000000002_")
  var roster = Roster.new()
  expect roster.add(Customer { name: "Acme", token: first })
  expect not roster.add(Customer { name: "Globex", token: first })
  expect roster.add(Customer { name: "Globex", token: second })
  expect roster.owner_of(second) == 1 and roster.owner_of(second.lower_ascii()) is none
}
