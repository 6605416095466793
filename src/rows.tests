fn split(row: Str, separator: u8) -> Text {
  fields = fields_of(row, 0, separator) else return "bad"
  fields.map(field => "<{field.text_in(row).utf8_lossy()}>").join("")
}

test split {
  `a, b ,,`, ','              => "<a>< b ><><>"
  `"a,b","","""","c""d"`, ',' => `<a,b><><"><c"d>`
  "\"a\r\nb\",\"\r\"", ','    => "<a\r\nb><\r>"
  "a,b;c\td", ';'             => "<a,b><c\td>"
  "a,b;c\t\"d\te\"", '\t'     => "<a,b;c><d\te>"
  `a\,\t`, ','                => `<a\><\t>`
  `a"b`, ','                  => "bad"
  `a""`, ','                  => "bad"
  `a, "b"`, ','               => "bad"
  `"a" ,b`, ','               => "bad"
  `"a";b`, ','                => "bad"
  `"a`, ','                   => "bad"
  `"a""`, ','                 => "bad"
  "a\rb", ','                 => "bad"
}
