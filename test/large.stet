// Holds whole conversations with scripts that are far larger than a real one.

import tinytalk { Script }
import ../bench/large_scripts { deep, wide }

data WrongScreen { text: Text }

fn check_last_screen(script: Script, replies: [Str], expected: Str) {
  var screen = script.start()
  for reply in replies {
    token = screen.token else fail WrongScreen { text: screen.text }
    screen = script.resume(token, reply)
  }

  if screen.text != expected { fail WrongScreen { text: screen.text } }
}

fn main() {
  // Of 100,000 prompts, this answers the 20 in the last quiz, and gets 15 of them right.
  replies: List<Str> = ["5000"] + List.filled(15, "yes") + List.filled(5, "2")
  check_last_screen(wide(5000), replies, "0 ".repeat(19) + "15")

  // After 1,024 replies, the innermost nine of the 1,000 levels all return at once.
  check_last_screen(deep(1000), List.filled(1024, "ok"), "987 65\n".repeat(9) + "One")
}
