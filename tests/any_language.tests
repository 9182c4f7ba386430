// Replies in other alphabets, and in other scripts of digits.

import tinytalk { Builder, Screen }
import tinytalk/steps { Step, Variable, ask, choice, menu, say }

const age = Variable { name: "age", low: 1, high: 120 }

// The screen that follows the reply, or none if it gets the retry line and the question again.
fn screen_after(main: [Step], reply: Str) -> Text? {
  var builder = Builder.new()
  _ = builder.global(age.name, age.low, age.high)
  script = builder.build(36, main)
  first = script.start()
  next = script.resume(first.token else panic("it asks a question"), reply)
  if next.token is none { return next.text }
  expect next == Screen { text: "Sorry, please try again.\n{first.text}", token: first.token }
  none
}

fn asked(reply: Str) -> Text? { screen_after([ask(age, "Age?"), say("<age>")], reply) }

test asked {
  "١٨"       => "18"
  "१८"       => "18"
  "１８"     => "18"
  "1٨"       => "18"
  "+٠١٨"     => "18"
  " ١८\r\n"  => "18"
  "𝟏𝟖"       => "18"
  "١٢١"      => none
  "²"        => none
  "①"        => none
  "١ ٨"      => none
  "＋18"     => none
  "\u{a0}18" => none
}

fn picked_from(labels: [Text], reply: Str) -> Text? {
  choices = List.filled_by(labels.size, at => choice(labels[at], [say("choice {at + 1}")]))
  screen_after([menu("Pick", choices)], reply)
}

fn picked_by_word(reply: Str) -> Text? {
  picked_from(["Sí", "Нет", "Όχι", "Straße", "Ίσως"], reply)
}

// Simple folding takes both of the small sigmas for the capital, and doesn't take ß for ss.
test picked_by_word {
  "SÍ"      => "choice 1"
  " нЕТ "   => "choice 2"
  "ΌΧΙ"     => "choice 3"
  "si"      => none
  "ΟΧΙ"     => none
  "STRAẞE"  => "choice 4"
  "STRASSE" => none
  "ΊΣΩΣ"    => "choice 5"
}

fn picked_by_digits(reply: Str) -> Text? { picked_from(["16", "18", "21", "Ward ٧", "١٨"], reply) }

test picked_by_digits {
  "18"     => "choice 2"
  "2"      => "choice 2"
  "١٨"     => "choice 2"
  "٢"      => "choice 2"
  "ward 7" => "choice 4"
  "WARD ७" => "choice 4"
  "٠١٨"    => none
  "²"      => none
}

test "a screen shows labels as they were written, and numbers in ASCII digits" {
  script = Builder.new().build(36, [menu("Pick", [choice("Нет"), choice("١٨")])])
  expect script.start().text == "Pick\n1. Нет\n2. ١٨"
}
