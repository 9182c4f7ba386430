// Menus whose labels are numbers.

import tinytalk { Builder, Mistake, Script }
import tinytalk/steps { Step, choice, menu, say }
import ./model { plain_form }

const question = "How many ballots may you cast?"

// Each choice says its own number.
fn menu_of(labels: [Text]) -> Step {
  menu(question, List.filled_by(labels.size, at => choice(labels[at], [say("{at + 1}")])))
}

fn script_of(labels: [Text]) -> Script {
  var builder = Builder.new()
  _ = builder.global("n", 2, 9)
  builder.build(36, [menu_of(labels)])
}

fn picked(script: Script, reply: Str) -> Text {
  script.resume(script.start().token else panic("it shows a menu"), reply).text
}

test "a menu is refused if a label would be read as another choice's number" {
  expect script_of(["0", "1", "2"]) fails Mistake { subroutine: "main", .. }
  expect script_of(["Yes", "1"]) fails Mistake { subroutine: "main", .. }
  expect script_of([" 02", "No"]) fails Mistake { subroutine: "main", .. }
  expect script_of(["٢", "No"]) fails Mistake { subroutine: "main", .. }
}

test "even in a subroutine that nothing calls" {
  var builder = Builder.new()
  _ = builder.subroutine("never_called", body: [menu_of(["Yes", "1"])])
  expect builder.build(36, []) fails Mistake { subroutine: "never_called", .. }
}

test "a label may be its own choice's number, or no choice's" {
  expect picked(script_of(["1", "2", "3"]), "2") == "2"
  expect picked(script_of(["16", "18", "21"]), each("18", "2", "١٨", "٢")) == "2"
}

test "a label that shows a variable is allowed, and the choice's number wins" {
  script = script_of(["<n>", "None"])
  expect script.start().text == "{question}\n1. 2\n2. None"
  expect picked(script, "2") == "2"
}

const odd_labels: List<Text> = ["Yes", "0", "1", "2", "3", "+1", "-1", " 02\n", "٣", "2.", "²"]

test "in every menu of three of these that builds, each label picks a choice that has it" {
  picks = [each(0..odd_labels.size), each(0..odd_labels.size), each(0..odd_labels.size)]
  shown = picks.map(at => odd_labels[at])
  script = script_of(shown) catch Mistake(_) { return }
  for label in shown {
    number = picked(script, label).to_int() else panic("it was asked again")
    expect plain_form(shown[number - 1]) == plain_form(label)
  }
}
