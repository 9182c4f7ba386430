// Holds whole conversations with scripts that are far larger than a real one.

import tasks
import tinytalk { Builder, Mistake, Options, Script }
import tinytalk/steps { choice, say }
import ../bench/large_scripts { deep, form, wards, wide }

data WrongScreen { text: Text }

fn check_last_screen(script: Script, replies: [Str], expected: Str) {
  var screen = script.start()
  for reply in replies {
    token = screen.token else fail WrongScreen { text: screen.text }
    screen = script.resume(token, reply)
  }

  if screen.text != expected { fail WrongScreen { text: screen.text } }
}

fn check_duplicate_ward() {
  _ = wards(99_999, extra: [choice("ward 99999.")]) catch Mistake(mistake) {
    if mistake.problem == :duplicate_label("Ward?", "ward 99999.", 99_999, 100_000) { return }
    fail mistake
  }

  panic("it was built")
}

fn main() {
  // Of 100,000 prompts, this answers the 20 in the last quiz, and gets 15 of them right.
  replies: List<Str> = ["5000"] + List.filled(15, "yes") + List.filled(5, "2")
  check_last_screen(wide(5000), replies, "0 ".repeat(19) + "15")
  check_last_screen(wide(5000, Options { screen_limit: 70 }), replies, "0 ".repeat(19) + "15")

  // This is the longest form that the default amount of work is enough for, with a screen limit.
  check_last_screen(form(15, 36, Options { screen_limit: 70 }), List.filled(15, "no"), "Ready?")

  // After 1,024 replies, the innermost nine of the 1,000 levels all return at once.
  check_last_screen(deep(1000), List.filled(1024, "ok"), "987 65\n".repeat(9) + "One")

  // Building takes time and memory for each choice, and not for each choice on each page.
  limits = tasks.Limits { cpu: :total(10s), memory: 1_000_000_000 }
  for count in [1450, 100_000] {
    tasks.isolated(limits: limits, () => {
      check_last_screen(wards(count), ["0", "more", "ward {count}"], "{count}")
    })
  }

  // Nor does it take time for each pair of labels.
  tasks.isolated(limits: limits, () => check_duplicate_ward())

  // A reply's marks are passed over once, and not once for each choice.
  (script, stops) = (wards(1450), ".".repeat(1_000_000))
  retry = "Sorry, please try again.\n{script.start().text}"
  tasks.isolated(limits: limits, () => {
    check_last_screen(script, ["ward 1450{stops}"], "1450")
    check_last_screen(script, ["1450{stops}"], "1450")
    check_last_screen(script, [stops], retry)
    check_last_screen(script, ["{stops}x"], retry)
  })

  // Each screen has 30 of this text's 300,001 words.
  speech =
    Builder.new().build(36, [say("vote ".repeat(300_000) + "today")], Options { screen_limit: 160 })
  check_last_screen(speech, List.filled(10_000, "0"), "today")
}
