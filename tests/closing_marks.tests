// Replies and labels that end in a full stop, or another closing mark.

import tinytalk { Builder, Screen, Script }
import tinytalk/steps { ask, say }

const retry = "Sorry, please try again.\n"

fn token_of(screen: Screen) -> Text { screen.token else panic("the conversation has ended") }

// The text that follows the reply, or none if it gets a retry of the screen, with the same token.
fn answer_at(script: Script, screen: Screen, reply: Str) -> Text? {
  next = script.resume(token_of(screen), reply)
  if next == Screen { ..screen, text: retry + screen.text } { none } else { next.text }
}

fn answer(script: Script, reply: Str) -> Text? { answer_at(script, script.start(), reply) }

fn question(low: Int, high: Int) -> Script {
  var builder = Builder.new()
  age = builder.global("age", low, high)
  builder.build(36, [ask(age, "Your age?"), say("You are <age>.")])
}

test "a number that's asked for may end in closing marks" {
  expect answer(question(1, 120), each("18.", " 18 ! ", "+018,", "١٨۔")) == "You are 18."
  expect answer(question(-5, 5000), "-3.") == "You are -3."
}

test "marks anywhere else make it no number" {
  expect answer(question(1, 120), each("18.0", "1.5", "1,8", ".18", "121.", "?")) is none
  expect answer(question(-5, 5000), each("1,000", "-.")) is none
}

const endings: List<Text> = [".", ",", "!", "?", ")", "।", "۔", "。", " ", "\n"]

test "a number is never misread" (number: Int, other: u16) {
  (script, ending) =
    (question(Int.min_value() + 1, Int.max_value()), endings[each(0..endings.size)])
  expect answer(script, "{number}{ending}{other}{each("", ".")}") is none
  expected: Text? = if number == Int.min_value() { none } else { "You are {number}." }
  expect answer(script, "{number}{ending}") == expected
}
