import ../failures { Fault, Mistake }
import ../steps { Step, Variable, ask, choice, menu, pause, repeat, say }
import ./compile

const age = Variable { name: "age", low: -5, high: 120 }
const one = Variable { name: "one", low: 1, high: 1 }

// The text that follows a reply to the first prompt, or none if the reply isn't accepted.
fn text_after(main: [Step], reply: Str) -> Text? {
  program = compile.compile([age, one], [], main)
  var conversation = Conversation.new(program), screen = ""
  expect conversation.run(program, 100, edit screen) == :waiting
  before = copy conversation
  if not conversation.answer(program, reply) {
    expect conversation == before
    return none
  }

  screen.clear()
  expect conversation.run(program, 100, edit screen) == :finished
  screen.trim()
}

fn asked(reply: Str) -> Text? { text_after([ask(age, "Age?"), say("<age>")], reply) }

test asked {
  "18"                   => "18"
  " 018\r\n"             => "18"
  "-5"                   => "-5"
  "+120"                 => "120"
  "-6"                   => none
  "121"                  => none
  ""                     => none
  "1 8"                  => none
  "eighteen"             => none
  "18446744073709551634" => none
}

fn picked(reply: Str) -> Text? {
  choices = [
    choice("Yes", [say("a")]),
    choice("<one>", [say("b")]),
    choice("Age <age>", [say("c")]),
  ]
  text_after([menu("Pick", choices)], reply)
}

test picked {
  "1"      => "a"
  " 2 "    => "b"
  "3"      => "c"
  "yES "   => "a"
  "age -5" => "c"
  "0"      => none
  "4"      => none
  "y"      => none
  ""       => none
}

fn picked_by_label(reply: Str) -> Text? {
  labels = ["Back <age>", " back -5", "\tMore info ", "-5", "<age>", "Éire", "99"]
  choices = List.filled_by(labels.size, at => choice(labels[at], [say("choice {at + 1}")]))
  text_after([menu("Pick", choices)], reply)
}

// The first label that matches is taken, both sides are trimmed, and letters lose their case. A
// number that's no choice's can still be a label.
test picked_by_label {
  "back -5"     => "choice 1"
  " back -5"    => "choice 1"
  "more info"   => "choice 3"
  "MORE INFO\n" => "choice 3"
  "more  info"  => none
  "more"        => none
  "back again"  => none
  "-5"          => "choice 4"
  "ÉIRE"        => "choice 6"
  "éire"        => "choice 6"
  "99"          => "choice 7"
  "099"         => none
}

test "a pause takes any reply" (reply: Text) {
  expect text_after([pause("More"), say("next")], reply) == "next"
}

test "a menu numbers its choices, and an empty question takes no line" {
  question = each("", "Pick")
  program = compile.compile([age], [], [say("Hi"), menu(question, [choice("A"), choice("<age>")])])
  var conversation = Conversation.new(program), screen = ""
  expect conversation.run(program, 100, edit screen) == :waiting
  expect screen == if question == "" { "Hi\n1. A\n2. -5\n" } else { "Hi\nPick\n1. A\n2. -5\n" }
}

test "a loop that keeps adding to the screen is stopped before it fills the memory" {
  program = compile.compile([], [], [repeat([say("x".repeat(159))])])
  var conversation = Conversation.new(program), screen = ""
  expect conversation.run(program, 1000, edit screen) fails Fault { cause: :too_much_work(_), .. }
  expect screen.size <= 1000 + 160
}

expect compile.compile([], [], [menu("Pick", [])]) fails Mistake {
  problem: :empty_menu("Pick"),
  ..,
}
