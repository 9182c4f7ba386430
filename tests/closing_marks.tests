// Replies and labels that end in a full stop, or another closing mark.

import tinytalk { Builder, Mistake, Options, Script }
import tinytalk/steps { ask, say }
import ./helpers {
  answer, answer_at, counties, county_menu, is_retry, menu_globals, menu_script, numbered_menu,
  screen_after, token_of,
}
import ./model { Model, Source, bare_form }

fn question(low: Int, high: Int) -> Script {
  var builder = Builder.new()
  age = builder.global("age", low, high)
  builder.build(36, [ask(age, "Your age?"), say("You are <age>.")])
}

test "a number that's asked for may end in closing marks" {
  expect answer(question(1, 120), each("18.", " 18 ! ", "+018,", "١٨۔")) == "You are 18."
  expect answer(question(-5, 5000), "-3.") == "You are -3."
}

test "marks anywhere else make it no number" {
  expect answer(question(1, 120), each("18.0", "1.5", "1,8", ".18", "121.", "?")) is none
  expect answer(question(-5, 5000), each("1,000", "-.")) is none
}

const endings: List<Text> = [".", ",", "!", "?", ")", "।", "۔", "。", " ", "\n"]

test "a number is never misread" (number: Int, other: u16) {
  (script, ending) =
    (question(Int.min_value() + 1, Int.max_value()), endings[each(0..endings.size)])
  expect answer(script, "{number}{ending}{other}{each("", ".")}") is none
  expected: Text? = if number == Int.min_value() { none } else { "You are {number}." }
  expect answer(script, "{number}{ending}") == expected
}

test "a choice's number or label may end in closing marks" {
  script = menu_script("Is your ballot secret?", ["Yes", "No"])
  for reply in ["1.", "1)", "1 .", "yes.", "YES!!!"] { expect answer(script, reply) == "1" }
  for reply in ["2).", "no, ", "No ! ?"] { expect answer(script, reply) == "2" }
  for reply in ["3.", "0.", ".1", "(1)", "1. Yes", "yes;", "y.es", "."] {
    expect answer(script, reply) is none
  }
}

test "a label's own marks are ignored too, but still shown" {
  script = menu_script("Pick", ["Where do I vote?", "Nairobi (West)", "हाँ", "是"])
  expect script.start().text == "Pick\n1. Where do I vote?\n2. Nairobi (West)\n3. हाँ\n4. 是"
  for reply in ["where do i vote", "Where do I vote."] { expect answer(script, reply) == "1" }
  expect answer(script, "nairobi (west).") == "2"
  for reply in ["हाँ।", "३।"] { expect answer(script, reply) == "3" }
  expect answer(script, "是。") == "4"
  expect answer(script, "Nairobi West") is none
}

fn vote_picked(reply: Str) -> Text? {
  labels =
    each(["Vote <two>?", "Vote <two>!"], ["Vote 2?", "Vote <two>!"], ["Vote <two>?", "Vote 2!"])
  answer(menu_script("Pick", [labels[0], labels[1], "?"]), reply)
}

// A label that matches with its marks comes first. One that's only marks has to.
test vote_picked {
  "VOTE 2!"  => "2"
  "vote 2?"  => "1"
  "vote 2"   => "1"
  "vote 2."  => "1"
  "vote 2!!" => "1"
  "vote 2 !" => "1"
  " ? "      => "3"
  "??"       => none
  "!"        => none
  ""         => none
}

test "an empty label isn't picked by a reply that's only marks" {
  script = menu_script("Pick", ["Yes", ""])
  expect answer(script, " ") == "2"
  expect answer(script, ".") is none
}

test "a choice's number still wins over a label that shows a variable" {
  expect answer(menu_script("Pick", ["<two>.", each("None", "2.")]), "2.") == "2"
  expect answer(menu_script("Pick", ["Ward <two>?", "None"]), "ward 2!") == "1"
}

test "a page takes closing marks after 0, the More label, and any choice's number or label" {
  script = county_menu(70)
  page = screen_after(script, ["0."])
  expect page.text == "County?\n4. Lamu\n5. Garissa\n6. Wajir\n0. More"
  expect answer_at(script, page, "8.") is none
  expect answer_at(script, page, "kwale!") == "2"
  expect answer_at(script, page, "7)") == "7"
  expect script.resume(token_of(page), "More.").text == "County?\n7. Mandera"
}

test "the More label's own marks are ignored too, but still shown" {
  script = county_menu(70, "Next...")
  expect script.start().text == "County?\n1. Mombasa\n2. Kwale\n0. Next..."
  expect screen_after(script, [each("next", "Next.", "NEXT...")]) == screen_after(script, ["0"])
  expect answer(script, "More.") is none
}

test "a More label that's only marks is read with them" {
  script = county_menu(70, "...")
  expect screen_after(script, [" ... "]) == screen_after(script, ["0"])
  expect answer(script, each(".", "....", "")) is none
}

test "a choice's number comes before the More label, whatever their marks" {
  expect answer(county_menu(70, each("7", "7.")), each("7", "7.")) == "7"
}

test "the More label still wins over a label that shows a variable" {
  script = county_menu(70, "Top 2", extra: ["Top <two>!"])
  expect screen_after(script, ["top 2!"]) == screen_after(script, ["0"])
}

const odd_labels: List<Text> = ["2", "2.", "1)", "0.", "<two>.", "Next", "next!", "Next.", "?"]
const odd_replies: List<Text> = ["0", "1", "2", "2.", "1)", "0.", "Next", "next!", "Next."]

test "every split menu that starts with two of these is read as the model does, and keeps the rules" {
  set_time_limit(120s)
  first_two = [each(0..odd_labels.size), each(0..odd_labels.size)].map(at => odd_labels[at])
  labels = first_two + counties
  options = Options { screen_limit: 70, more_label: each("Next", "Next.", "2.") }
  bare = labels.map(label => bare_form(label))
  is_duplicate = bare[0] == bare[1] and not bare[0].has('<')
  turns_page = bare.has("0") or bare.has(bare_form(options.more_label))
  if bare[0] == "2" or bare[1] == "1" or is_duplicate or turns_page {
    expect menu_script("County?", labels, options) fails Mistake { .. }
    return
  }

  script = menu_script("County?", labels, options)
  for label in labels.filter(each => not each.has('<')) {
    expect answer(script, label) == answer(menu_script("County?", labels), label)
  }

  first = script.start()
  source = Source {
    globals: menu_globals.list(),
    routines: Map(),
    main: [numbered_menu("County?", labels)],
  }

  for reply in odd_replies {
    for ending in ["", ".", " !。"] {
      var model = Model.new(source, options)
      _ = model.run(source)
      expect screen_after(script, [reply + ending]).text == model.reply(source, reply + ending)
      expect is_retry(script, first, reply) or not is_retry(script, first, reply + ending)
    }
  }
}
