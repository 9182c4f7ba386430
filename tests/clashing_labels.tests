// Menus in which a label could be taken for something else.

import random { Rng }
import tinytalk { Builder, Mistake, Options, Problem }
import tinytalk/steps { choice }
import ./helpers {
  answer, answer_at, counties, is_retry, menu_script, numbered_menu, pages_of, screen_after,
}
import ./model { bare_form }
import ./model_screens { Screens }

const narrow = Options { screen_limit: 70 }

// What the menu is refused for, or none if it builds.
fn problem_of(question: Str, labels: [Text], options: Options = Options {}) -> Problem? {
  _ = menu_script(question, labels, options) catch Mistake(mistake) {
    expect mistake.subroutine == "main"
    return mistake.problem
  }

  none
}

test "a label that's another choice's number but for its closing marks is a mistake" {
  expect problem_of("Pick", ["0.", "1.", "2."]) == :misread_label("Pick", "1.")
  expect problem_of("Pick", ["0?", "1?", "2?"]) == :misread_label("Pick", "1?")
  expect problem_of("Pick", ["2.", "No"]) == :misread_label("Pick", "2.")
  expect problem_of("Pick", ["Yes", "٠١ )"]) == :misread_label("Pick", "٠١ )")
}

test "a label with closing marks may be its own choice's number, or no choice's" {
  script = menu_script("Pick", ["1.", "2.", "18.", "1.5"])
  for at, reply in ["1", "2)", "18", "1.5"] { expect answer(script, reply) == "{at + 1}" }
}

test "in a split menu, a label that's 0 or the More label but for closing marks is a mistake" {
  (label, more_label) = each(("More...", "More"), ("0.", "More"), ("Next", "Next..."))
  expect problem_of("County?", counties + [Text(label)], Options { ..narrow, more_label })
    == :label_read_as_more("County?", label)
}

test "such a label is allowed if the menu isn't split, or has another More label" {
  options =
    each(Options {}, Options { screen_limit: 160 }, Options { ..narrow, more_label: "Zaidi" })
  expect answer(menu_script("County?", counties + [Text("More...")], options), "more") == "8"
}

fn wards(second: Str, twenty_fifth: Str) -> List<Text> {
  var labels = List.filled_by(30, at => "Ward {at + 1}")
  labels[1] = second
  labels[24] = twenty_fifth
  labels
}

test "two wards of the same name are a mistake, whether or not the menu is split" {
  options = each(Options {}, Options { screen_limit: 160 })
  expect problem_of("Ward?", wards("Township", "Township"), options)
    == :duplicate_label("Ward?", "Township", 2, 25)
}

test "even in a subroutine that nothing calls" {
  var builder = Builder.new()
  _ = builder.subroutine("unused", body: [numbered_menu("Ward?", wards("Township", "Township"))])
  expect builder.build(36, []) fails Mistake {
    subroutine: "unused",
    problem: :duplicate_label("Ward?", "Township", 2, 25),
  }
}

test "once they're reworded, each page tells them apart" {
  script =
    menu_script("Ward?", wards("Township East", "Township West"), Options { screen_limit: 160 })
  pages = pages_of(script)
  expect pages.size == 3
  for page in pages {
    expect answer_at(script, page, "township west.") == "25"
    expect is_retry(script, page, "Township")
  }
}

test "the first label that reads the same as an earlier one is a mistake" {
  expect problem_of("Pick", ["Vote?", "Vote"]) == :duplicate_label("Pick", "Vote", 1, 2)
  expect problem_of("Pick", ["Да", "Нет", " ДА "]) == :duplicate_label("Pick", " ДА ", 1, 3)
  expect problem_of("Pick", ["Ward ٧", "ward 7"]) == :duplicate_label("Pick", "ward 7", 1, 2)
  expect problem_of("Pick", ["A", "B", "b", "a"]) == :duplicate_label("Pick", "b", 2, 3)
  expect problem_of("Pick", ["?", " ? "]) == :duplicate_label("Pick", " ? ", 1, 2)
  expect problem_of("Pick", ["", "<zero>", " "]) == :duplicate_label("Pick", " ", 1, 3)
  expect problem_of("Pick", ["<18", "<<18"]) == :duplicate_label("Pick", "<<18", 1, 2)
}

test "accents tell labels apart, and so do the marks of one that has nothing else" {
  script = menu_script("Pick", ["Sí", "Si", "?", "??"])
  for at, reply in ["SÍ!", "si.", "?", "??"] { expect answer(script, reply) == "{at + 1}" }
  expect answer(script, "!") is none
}

test "a label that shows a variable isn't judged, and may lose to turning the page" {
  labels = counties + List<Text>.filled(2, "<zero>")
  (whole, split) = (menu_script("County?", labels), menu_script("County?", labels, narrow))
  expect answer(whole, "0") == "8"
  expect screen_after(split, ["0"]).text.starts_with("County?\n4. Lamu")
  expect answer(whole, "9") == "9" and answer(split, "9") == "9"
}

// A label is one of these words, and then one of these endings.
const words: List<Text> = [
  "0", "1", " 2", "٣", "+4", "05", "18", "1.5", "More", "next", "Vote", "VOTE", "Да", "да",
  "Ward ٧", "ward 7", "Sí", "Si", "Lamu", "Wajir", "",
]

const endings: List<Text> = ["", "", "", " ", ".", "...", "?", " )", "!,", "।", "۔", "。\n"]

data Sample { words: List<Text>, labels: List<Text>, options: Options }

fn one_of(edit rng: Rng, texts: [Text]) -> Text { texts[rng.below(texts.size)] }

fn random_menu(seed: Int) -> Sample {
  var rng = random.new(seed)
  drawn = List.filled_by(1 + rng.below(6), _ => one_of(edit rng, words))
  labels = drawn.map(word => word + one_of(edit rng, endings))
  more_label = one_of(edit rng, words) + one_of(edit rng, endings)
  screen_limit: Size? = if rng.chance(0.2) { none } else { 30 + rng.below(20) }
  Sample { words: drawn, labels, options: Options { screen_limit, more_label, retry_text: "" } }
}

test "in any menu that builds, a label picks its own choice, with any marks and on any page" {
  set_time_limit(120s)
  var split_menus = 0
  for seed in 0..10_000 {
    sample = random_menu(seed)
    script = menu_script("Pick", sample.labels, sample.options) catch Mistake(_) { continue }
    pages = pages_of(script)
    if pages.size > 1 { split_menus += 1 }
    for at, word in sample.words {
      replies = if word == "" {
        [sample.labels[at]].list()
      } else {
        endings.map(each => word + each)
      }

      for reply in replies {
        for page in pages { expect answer_at(script, page, reply) == "{at + 1}" }
      }
    }
  }

  expect split_menus > 100
}

// The first mistake of each kind, found by comparing every label with every other.
fn Sample.problems(self, is_split: Bool) -> List<Problem> {
  bare = @labels.map(label => bare_form(label))
  indexes = List.filled_by(bare.size, at => at)
  first_like = bare.map(label => bare.find(label) else panic("it's in the list"))
  var problems = List<Problem>()
  if indexes.find_where(at => first_like[at] < at) is some(at) {
    problems.push(:duplicate_label("Pick", @labels[at], first_like[at] + 1, at + 1))
  }

  misread =
    indexes.find_where(at => indexes.any(other => other != at and bare[at].to_int() == other + 1))
  if misread is some(at) { problems.push(:misread_label("Pick", @labels[at])) }

  turning = bare.find_where(label => label.to_int() == 0 or label == bare_form(@options.more_label))
  if is_split and turning is some(at) { problems.push(:label_read_as_more("Pick", @labels[at])) }
  problems
}

test "a menu that fits is refused just when a label clashes, and for the first of its kind" {
  set_time_limit(120s)
  for seed in 0..10_000 {
    sample = random_menu(seed)
    screens = Screens { options: sample.options, variables: [] }
    pages = screens.pages("Pick", sample.labels.map(label => choice(label))) else continue
    expected = sample.problems(pages.size > 1)
    match problem_of("Pick", sample.labels, sample.options) {
      some(problem) => expect expected.has(problem)
      none => expect expected == []
    }
  }
}
