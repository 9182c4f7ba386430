data Unknown { name: Text }

fn filled(text: Str) -> Text {
  var screen = ""
  template = parse(text, name => ["a", "b_2"].find(name) else fail Unknown { name })
  template.add_to(edit screen, [7, -12])
  screen
}

test filled {
  ""                 => ""
  "<a>"              => "7"
  "é<a><b_2>, <a>é"  => "é7-12, 7é"
  "<<a>"             => "<a>"
  "<<<a>>"           => "<7>"
  "age <18, or > 65" => "age <18, or > 65"
  "<> <a b> <é> <a"  => "<> <a b> <é> <a"
  "<"                => "<"
}

expect filled("Reply <number>") fails Unknown { name: "number" }

test "any text can be shown by doubling each <" (text: Text) {
  expect filled(text.replace("<", "<<")) == text
}

test "a name is ASCII letters, digits and underscores" {
  for code in 0..256 {
    character = Char(u8(code))
    is_allowed = code < 128 and (u8(code).is_letter() or u8(code).is_digit() or code == '_')
    expect is_name("{character}") == is_allowed and is_name("a{character}b") == is_allowed
  }
}

fn width_with_fee(text: Str) -> Int {
  template = parse(text, name => ["fee"].find(name) else fail Unknown { name })
  template.width([Variable { name: "fee", low: 0, high: 1000 }])
}

test width_with_fee {
  "€<fee>"      => 6
  "<fee> <fee>" => 9
  "<<fee>"      => 5
}
