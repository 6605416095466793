const key = "0123456789abcdef"

// The expected token was worked out with Python's hmac. If it changes, so do all saved results.
test "a token is the same in every run" {
  expect for_name(key.bytes, "Acme Corporation") == "STANDIN_090690503800974523_"
}

test "another key gives another token" {
  expect for_name(key.bytes, "Acme") != for_name("fedcba9876543210".bytes, "Acme")
}

test "every token is well formed, and each start of it is a prefix" (name: Text) {
  token = for_name(key.bytes, name)
  expect is_well_formed(token)
  for size in 0..token.size {
    expect is_prefix(token[..size]) and not is_well_formed(token[..size])
  }
}

test is_prefix {
  "STANDIN_12"                   => true
  "standin_12"                   => false
  "STANDIN_12_"                  => false
  "STANDIN_1234567890123456789"  => false
  "STANDIN_123456789012345678_x" => false
}
