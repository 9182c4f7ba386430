// Replies in other alphabets, and in other scripts of digits.

import tinytalk { Builder }
import unicode
import tinytalk/steps { ask, choice, menu, say }
import ./helpers { answer, menu_script }

fn asked(reply: Str) -> Text? {
  var builder = Builder.new()
  age = builder.global("age", 1, 120)
  answer(builder.build(36, [ask(age, "Age?"), say("<age>")]), reply)
}

test asked {
  "١٨"       => "18"
  "१८"       => "18"
  "１８"     => "18"
  "1٨"       => "18"
  "+٠١٨"     => "18"
  " ١८\r\n"  => "18"
  "𝟏𝟖"       => "18"
  "١٢١"      => none
  "²"        => none
  "①"        => none
  "١ ٨"      => none
  "＋18"     => none
  "\u{a0}18" => none
}

fn picked_from(labels: [Text], reply: Str) -> Text? { answer(menu_script("Pick", labels), reply) }

fn picked_by_word(reply: Str) -> Text? {
  picked_from(["Sí", "Нет", "Όχι", "Straße", "Ίσως"], reply)
}

// Simple folding takes both of the small sigmas for the capital, and doesn't take ß for ss.
test picked_by_word {
  "SÍ"      => "1"
  " нЕТ "   => "2"
  "ΌΧΙ"     => "3"
  "si"      => none
  "ΟΧΙ"     => none
  "STRAẞE"  => "4"
  "STRASSE" => none
  "ΊΣΩΣ"    => "5"
}

fn picked_across_alphabets(reply: Str) -> Text? { picked_from(["Sí", "Hayır", "نعم"], reply) }

// These get a retry: a separate accent, Turkish's own rule for I, the Arabic question mark, and a
// right-to-left mark.
test picked_across_alphabets {
  "SÍ."        => "1"
  "HAYıR"      => "2"
  "نعم?"       => "3"
  "Si\u{301}"  => none
  "HAYIR"      => none
  "نعم\u{61F}" => none
  "\u{200F}١"  => none
}

// The last label is shown as "1٨".
fn picked_by_digits(reply: Str) -> Text? {
  picked_from(["16", "18", "21", "Ward ٧", "<one>٨"], reply)
}

test picked_by_digits {
  "18"     => "2"
  "2"      => "2"
  "١٨"     => "2"
  "٢"      => "2"
  "ward 7" => "4"
  "WARD ७" => "4"
  "٠١٨"    => none
  "²"      => none
}

fn characters_in(category: Str) -> List<Char> {
  ranges = unicode.category_ranges(category) else panic("it's a category")
  var found = List<Char>()
  for range in ranges.chunks(2) {
    for code in range[0]..=range[1] {
      found.push(Char.of(u32(code)) else panic("it's a character"))
    }
  }

  found
}

// Unicode has each script's digits in order, from 0 to 9.
test "every decimal digit counts as its ASCII digit, in a number, a choice and a label" {
  digits = characters_in("Nd")
  expect digits.size >= 770
  for at, character in digits {
    digit = at % 10
    expect asked("1{character}") == "1{digit}"
    expect picked_from(
      List.filled_by(10, index => "A{index}"),
      if digit == 0 { "1{character}" } else { "{character}" },
    ) == "{if digit == 0 { 10 } else { digit }}"

    expect picked_from(["Ward {digit}"], "Ward {character}") == "1"
    expect picked_from(["Ward {character}"], "Ward {digit}") == "1"
  }
}

test "a numeral that isn't a decimal digit doesn't count as one" {
  for character in characters_in("No") + characters_in("Nl") {
    expect asked("1{character}") is none
  }
}

// Turkish has its own rule for İ, which simple folding leaves out.
test "every capital letter matches its small letter" {
  for capital in characters_in("Lu").filter(letter => letter != 'İ') {
    small = unicode.lower_char(capital)
    expect picked_from(["{capital}"], "{small}") == "1"
    expect picked_from(["{small}"], "{capital}") == "1"
  }
}

test "a screen shows labels as they were written, and numbers in ASCII digits" {
  script = Builder.new().build(36, [menu("Pick", [choice("Нет"), choice("١٨")])])
  expect script.start().text == "Pick\n1. Нет\n2. ١٨"
}
