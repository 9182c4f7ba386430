// Replies and labels that end in a full stop, or another closing mark. Labels that their marks
// can't tell apart are in refused_labels.tests.

import tinytalk { Builder, Mistake, Script }
import tinytalk/steps { ask, say }
import ./awkward_menus { each_odd_split_menu }
import ./helpers {
  answer, answer_at, county_menu, is_retry, menu_globals, menu_script, numbered_menu, screen_after,
  token_of,
}
import ./model { Model, Source }

fn question(low: Int, high: Int) -> Script {
  var builder = Builder.new()
  age = builder.global("age", low, high)
  builder.build(36, [ask(age, "Your age?"), say("You are <age>.")])
}

test "a number that's asked for may end in closing marks" {
  expect answer(question(1, 120), each("18.", " 18 ! ", "+018,", "١٨۔")) == "You are 18."
  expect answer(question(-5, 5000), "-3.") == "You are -3."
}

test "marks anywhere but at the end of a reply make it no number" {
  expect answer(question(1, 120), each("18.0", "1.5", "1,8", ".18", "121.", "?")) is none
  expect answer(question(-5, 5000), each("1,000", "-.")) is none
}

const endings: List<Text> = [".", ",", "!", "?", ")", "।", "۔", "。", " ", "\n"]

test "a number is never misread" (number: Int, other: u16) {
  (script, ending) =
    (question(Int.min_value() + 1, Int.max_value()), endings[each(0..endings.size)])
  expect answer(script, "{number}{ending}{other}{each("", ".")}") is none
  expected: Text? = if number == Int.min_value() { none } else { "You are {number}." }
  expect answer(script, "{number}{ending}") == expected
}

test "a choice's number or label may end in closing marks" {
  script = menu_script("Is your ballot secret?", ["Yes", "No"])
  for reply in ["1.", "1)", "1 .", "yes.", "YES!!!"] { expect answer(script, reply) == "1" }
  for reply in ["2).", "no, ", "No ! ?"] { expect answer(script, reply) == "2" }
  for reply in ["3.", "0.", ".1", "(1)", "1. Yes", "yes;", "y.es", "."] {
    expect answer(script, reply) is none
  }
}

test "a label's own marks are ignored too, but still shown" {
  script = menu_script("Pick", ["Where do I vote?", "Nairobi (West)", "हाँ", "是"])
  expect script.start().text == "Pick\n1. Where do I vote?\n2. Nairobi (West)\n3. हाँ\n4. 是"
  for reply in ["where do i vote", "Where do I vote."] { expect answer(script, reply) == "1" }
  expect answer(script, "nairobi (west).") == "2"
  for reply in ["हाँ।", "३।"] { expect answer(script, reply) == "3" }
  expect answer(script, "是。") == "4"
  expect answer(script, "Nairobi West") is none
}

fn vote_picked(reply: Str) -> Text? {
  labels =
    each(["Vote <two>?", "Vote <two>!"], ["Vote 2?", "Vote <two>!"], ["Vote <two>?", "Vote 2!"])
  answer(menu_script("Pick", [labels[0], labels[1], "?"]), reply)
}

// A label that matches with its marks comes first. One that's only marks has to.
test vote_picked {
  "VOTE 2!"  => "2"
  "vote 2?"  => "1"
  "vote 2"   => "1"
  "vote 2."  => "1"
  "vote 2!!" => "1"
  "vote 2 !" => "1"
  " ? "      => "3"
  "??"       => none
  "!"        => none
  ""         => none
}

test "an empty label isn't picked by a reply that's only marks" {
  script = menu_script("Pick", ["Yes", ""])
  expect answer(script, " ") == "2"
  expect answer(script, ".") is none
}

test "a choice's number still wins over a label that shows a variable" {
  expect answer(menu_script("Pick", ["<two>.", each("None", "2.")]), "2.") == "2"
  expect answer(menu_script("Pick", ["Ward <two>?", "None"]), "ward 2!") == "1"
}

test "a page takes closing marks after 0, the More label, and any choice's number or label" {
  script = county_menu(70)
  page = screen_after(script, ["0."])
  expect page.text == "County?\n4. Lamu\n5. Garissa\n6. Wajir\n0. More"
  expect answer_at(script, page, "8.") is none
  expect answer_at(script, page, "kwale!") == "2"
  expect answer_at(script, page, "7)") == "7"
  expect script.resume(token_of(page), "More.").text == "County?\n7. Mandera"
}

test "the More label's own marks are ignored too, but still shown" {
  script = county_menu(70, "Next...")
  expect script.start().text == "County?\n1. Mombasa\n2. Kwale\n0. Next..."
  expect screen_after(script, [each("next", "Next.", "NEXT...")]) == screen_after(script, ["0"])
  expect answer(script, "More.") is none
}

test "a More label that's only marks is read with them" {
  script = county_menu(70, "...")
  expect screen_after(script, [" ... "]) == screen_after(script, ["0"])
  expect answer(script, each(".", "....", "")) is none
}

test "a choice's number comes before the More label, whatever their marks" {
  expect answer(county_menu(70, each("7", "7.")), each("7", "7.")) == "7"
}

test "the More label still wins over a label that shows a variable" {
  script = county_menu(70, "Top 2", extra: ["Top <two>!"])
  expect screen_after(script, ["top 2!"]) == screen_after(script, ["0"])
}

const odd_replies: List<Text> = ["0", "1", "2", "2.", "1)", "0.", "Next", "next!", "Next."]

test "a split menu with odd labels is read as the model reads it, and marks never cost a retry" {
  set_time_limit(120s)
  (labels, options) = each_odd_split_menu()
  script = menu_script("County?", labels, options) catch Mistake(_) { return }
  for label in labels.filter(each => not each.has('<')) {
    expect answer(script, label) == answer(menu_script("County?", labels), label)
  }

  first = script.start()
  main = [numbered_menu("County?", labels)]
  source = Source { globals: menu_globals.list(), routines: Map(), main }
  for reply in odd_replies {
    for ending in ["", ".", " !。"] {
      var model = Model.new(source, options)
      _ = model.run(source)
      expect screen_after(script, [reply + ending]).text == model.reply(source, reply + ending)
      expect is_retry(script, first, reply) or not is_retry(script, first, reply + ending)
    }
  }
}
