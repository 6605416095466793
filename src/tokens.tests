const key = "0123456789abcdef"

fn token_for(name: Str) -> Text { for_name(key.bytes, name) }

// A token is the same in every run. These were worked out with Python's hmac, and if one changes,
// so do all saved results.
test token_for {
  "AT&T"               => "STANDIN_091467629968263421_"
  "Acme"               => "STANDIN_344932304547649011_"
  "Acme Bank"          => "STANDIN_814791922318233050_"
  "Acme Corp"          => "STANDIN_659838561398765191_"
  "Acme Corporation"   => "STANDIN_090690503800974523_"
  "Acme Incorporated"  => "STANDIN_189254682399151851_"
  "Acme, Inc."         => "STANDIN_416927252017018052_"
  "Air Products"       => "STANDIN_873140274068598746_"
  "Coca-Cola"          => "STANDIN_867525683957613542_"
  "Delta"              => "STANDIN_452432933704347724_"
  "Delta Air"          => "STANDIN_104204102377395985_"
  "Globex"             => "STANDIN_135091394573857768_"
  "Globex\u{200e}"     => "STANDIN_618577151596214845_"
  "Intel"              => "STANDIN_052654604471895899_"
  "Kohler"             => "STANDIN_293258425754005299_"
  "Köhler"             => "STANDIN_537879722851395872_"
  "Macy's"             => "STANDIN_217585469366860628_"
  "Morgan Stanley"     => "STANDIN_924821902102874608_"
  "Nestle"             => "STANDIN_527062252547941863_"
  "Nestlé"             => "STANDIN_987803516491892198_"
  "Rolls\u{2011}Royce" => "STANDIN_958387088183792109_"
  "Siemens AG"         => "STANDIN_786335052369949700_"
  "Smith; Jones"       => "STANDIN_387377036196346290_"
  "Société Générale"   => "STANDIN_191072041401524634_"
  "Total SE"           => "STANDIN_020512386017319183_"
  `Toys "R" Us`        => "STANDIN_482541138187587062_"
  "True"               => "STANDIN_673560787586356644_"
  "Umbrella"           => "STANDIN_005391499740570905_"
  "バンダイ"           => "STANDIN_135829790083449243_"
  "東芝電機"           => "STANDIN_588715826974992070_"
  "𠮷野家"             => "STANDIN_255658338595603711_"
}

test "another key gives another token" {
  expect for_name(key.bytes, "Acme") != for_name("fedcba9876543210".bytes, "Acme")
}

test "every token is well formed, and each start of it is a prefix" (name: Text) {
  token = for_name(key.bytes, name)
  expect is_well_formed(token)
  for size in 0..token.size {
    expect is_prefix(token[..size]) and not is_well_formed(token[..size])
  }
}

test is_prefix {
  "STANDIN_12"                   => true
  "standin_12"                   => false
  "STANDIN_12_"                  => false
  "STANDIN_1234567890123456789"  => false
  "STANDIN_123456789012345678_x" => false
}
