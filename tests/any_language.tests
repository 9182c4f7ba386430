// Replies in other alphabets, and in other scripts of digits.

import tinytalk { Builder, Screen }
import unicode
import tinytalk/steps { Step, Variable, ask, choice, menu, say }

const age = Variable { name: "age", low: 1, high: 120 }

// The screen that follows the reply, or none if it gets the retry line and the question again.
fn screen_after(main: [Step], reply: Str) -> Text? {
  var builder = Builder.new()
  _ = builder.global(age.name, age.low, age.high)
  script = builder.build(36, main)
  first = script.start()
  next = script.resume(first.token else panic("it asks a question"), reply)
  if next.token is none { return next.text }
  expect next == Screen { text: "Sorry, please try again.\n{first.text}", token: first.token }
  none
}

fn asked(reply: Str) -> Text? { screen_after([ask(age, "Age?"), say("<age>")], reply) }

test asked {
  "١٨"       => "18"
  "१८"       => "18"
  "１８"     => "18"
  "1٨"       => "18"
  "+٠١٨"     => "18"
  " ١८\r\n"  => "18"
  "𝟏𝟖"       => "18"
  "١٢١"      => none
  "²"        => none
  "①"        => none
  "١ ٨"      => none
  "＋18"     => none
  "\u{a0}18" => none
}

fn picked_from(labels: [Text], reply: Str) -> Text? {
  choices = List.filled_by(labels.size, at => choice(labels[at], [say("choice {at + 1}")]))
  screen_after([menu("Pick", choices)], reply)
}

fn picked_by_word(reply: Str) -> Text? {
  picked_from(["Sí", "Нет", "Όχι", "Straße", "Ίσως"], reply)
}

// Simple folding takes both of the small sigmas for the capital, and doesn't take ß for ss.
test picked_by_word {
  "SÍ"      => "choice 1"
  " нЕТ "   => "choice 2"
  "ΌΧΙ"     => "choice 3"
  "si"      => none
  "ΟΧΙ"     => none
  "STRAẞE"  => "choice 4"
  "STRASSE" => none
  "ΊΣΩΣ"    => "choice 5"
}

// The last label is shown as "1٨".
fn picked_by_digits(reply: Str) -> Text? {
  picked_from(["16", "18", "21", "Ward ٧", "<age>٨"], reply)
}

test picked_by_digits {
  "18"     => "choice 2"
  "2"      => "choice 2"
  "١٨"     => "choice 2"
  "٢"      => "choice 2"
  "ward 7" => "choice 4"
  "WARD ७" => "choice 4"
  "٠١٨"    => none
  "²"      => none
}

fn characters_in(category: Str) -> List<Char> {
  ranges = unicode.category_ranges(category) else panic("it's a category")
  var found = List<Char>()
  for range in ranges.chunks(2) {
    for code in range[0]..=range[1] {
      found.push(Char.of(u32(code)) else panic("it's a character"))
    }
  }

  found
}

// Unicode has each script's digits in order, from 0 to 9.
test "every decimal digit counts as its ASCII digit, in a number, a choice and a label" {
  digits = characters_in("Nd")
  expect digits.size >= 770
  for at, character in digits {
    digit = at % 10
    expect asked("1{character}") == "1{digit}"
    expect picked_from(
      List.filled_by(10, index => "A{index}"),
      if digit == 0 { "1{character}" } else { "{character}" },
    ) == "choice {if digit == 0 { 10 } else { digit }}"

    expect picked_from(["Ward {digit}"], "Ward {character}") == "choice 1"
    expect picked_from(["Ward {character}"], "Ward {digit}") == "choice 1"
  }
}

test "no other numeral counts as a digit" {
  for character in characters_in("No") + characters_in("Nl") {
    expect asked("1{character}") is none
  }
}

// Turkish has its own rule for İ, which simple folding leaves out.
test "every capital letter matches its small letter" {
  for capital in characters_in("Lu").filter(letter => letter != 'İ') {
    small = unicode.lower_char(capital)
    expect picked_from(["{capital}"], "{small}") == "choice 1"
    expect picked_from(["{small}"], "{capital}") == "choice 1"
  }
}

test "a screen shows labels as they were written, and numbers in ASCII digits" {
  script = Builder.new().build(36, [menu("Pick", [choice("Нет"), choice("١٨")])])
  expect script.start().text == "Pick\n1. Нет\n2. ١٨"
}
