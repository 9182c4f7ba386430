// Menus whose labels are numbers.

import tinytalk { Builder, Mistake }
import ./helpers { answer, menu_script, numbered_menu }
import ./model { plain_form }

const question = "How many ballots may you cast?"

// The label that the menu is refused for, or none if it builds.
fn refused_label(labels: [Text]) -> Text? {
  _ = menu_script(question, labels) catch Mistake(mistake) {
    :misread_label(named, label) = mistake.problem else panic("it has no other mistake")
    expect mistake.subroutine == "main" and named == question
    return label
  }

  none
}

test "a menu is refused for the first label that would be read as another choice's number" {
  expect refused_label(["0", "1", "2"]) == "1"
  expect refused_label(["Yes", "1"]) == "1"
  expect refused_label([" 02", "No"]) == " 02"
  expect refused_label(["٢", "No"]) == "٢"
  expect refused_label(["1", "1"]) == "1"
  expect refused_label(["+3", "1", "No"]) == "+3"
}

test "even in a subroutine that nothing calls" {
  var builder = Builder.new()
  _ = builder.subroutine("never_called", body: [numbered_menu(question, ["Yes", "1"])])
  expect builder.build(36, []) fails Mistake {
    subroutine: "never_called",
    problem: :misread_label(_, "1"),
  }
}

test "a label may be its own choice's number, or no choice's" {
  expect refused_label(["0", "-1", "4"]) is none
  expect answer(menu_script(question, ["1", "2", "3"]), "2") == "2"
  expect answer(menu_script(question, ["16", "18", "21"]), each("18", "2", "١٨", "٢")) == "2"
}

test "a label that shows a variable is allowed, and the choice's number wins" {
  script = menu_script(question, ["<two>", "None"])
  expect script.start().text == "{question}\n1. 2\n2. None"
  expect answer(script, "2") == "2"
  expect refused_label(["Yes", "<two>1"]) is none
}

const odd_labels: List<Text> = ["Yes", "0", "1", "2", "3", "+1", "-1", " 02\n", "٣", "2.", "²"]

test "in every menu of three of these that builds, each label picks a choice that has it" {
  picks = [each(0..odd_labels.size), each(0..odd_labels.size), each(0..odd_labels.size)]
  shown = picks.map(at => odd_labels[at])
  script = menu_script(question, shown) catch Mistake(_) { return }
  for label in shown {
    number = answer(script, label)?.to_int() else panic("it was asked again")
    expect plain_form(shown[number - 1]) == plain_form(label)
  }
}
