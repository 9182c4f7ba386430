// Which menus `build` refuses because a label could be taken for something else. Every such case
// goes here. labels.tests has what the labels pick in a menu that builds.

import tinytalk { Builder, Mistake, Options, Problem }
import tinytalk/steps { choice }
import ./awkward_menus { Sample, each_odd_split_menu, random_menu, wards }
import ./helpers { counties, menu_script, numbered_menu }
import ./model { bare_form }
import ./model_screens { Screens }

const narrow = Options { screen_limit: 70 }

// What the menu is refused for, or none if it builds.
fn problem_of(question: Str, labels: [Text], options: Options = Options {}) -> Problem? {
  _ = menu_script(question, labels, options) catch Mistake(mistake) {
    expect mistake.subroutine == "main"
    return mistake.problem
  }

  none
}

// Labels that read as another choice's number.

test "a menu is refused for the first label that would be read as another choice's number" {
  expect problem_of("Pick", ["0", "1", "2"]) == :misread_label("Pick", "1")
  expect problem_of("Pick", ["Yes", "1"]) == :misread_label("Pick", "1")
  expect problem_of("Pick", [" 02", "No"]) == :misread_label("Pick", " 02")
  expect problem_of("Pick", ["٢", "No"]) == :misread_label("Pick", "٢")
  expect problem_of("Pick", ["1", "1"]) == :misread_label("Pick", "1")
  expect problem_of("Pick", ["+3", "1", "No"]) == :misread_label("Pick", "+3")
}

test "a label that's another choice's number but for its closing marks is a mistake" {
  expect problem_of("Pick", ["0.", "1.", "2."]) == :misread_label("Pick", "1.")
  expect problem_of("Pick", ["0?", "1?", "2?"]) == :misread_label("Pick", "1?")
  expect problem_of("Pick", ["2.", "No"]) == :misread_label("Pick", "2.")
  expect problem_of("Pick", ["Yes", "٠١ )"]) == :misread_label("Pick", "٠١ )")
}

test "a label isn't refused if it's no choice's number, or shows a variable" {
  expect problem_of("Pick", ["0", "-1", "4"]) is none
  expect problem_of("Pick", ["Yes", "<two>1"]) is none
}

test "a label that's another choice's number is a mistake in a subroutine that nothing calls" {
  var builder = Builder.new()
  _ = builder.subroutine("never_called", body: [numbered_menu("Pick", ["Yes", "1"])])
  expect builder.build(36, []) fails Mistake {
    subroutine: "never_called",
    problem: :misread_label(_, "1"),
  }
}

// Labels that read the same as each other.

test "the first label that reads the same as an earlier one is a mistake" {
  expect problem_of("Pick", ["Vote?", "Vote"]) == :duplicate_label("Pick", "Vote", 1, 2)
  expect problem_of("Pick", ["Да", "Нет", " ДА "]) == :duplicate_label("Pick", " ДА ", 1, 3)
  expect problem_of("Pick", ["Ward ٧", "ward 7"]) == :duplicate_label("Pick", "ward 7", 1, 2)
  expect problem_of("Pick", ["A", "B", "b", "a"]) == :duplicate_label("Pick", "b", 2, 3)
  expect problem_of("Pick", ["?", " ? "]) == :duplicate_label("Pick", " ? ", 1, 2)
  expect problem_of("Pick", ["", "<zero>", " "]) == :duplicate_label("Pick", " ", 1, 3)
  expect problem_of("Pick", ["<18", "<<18"]) == :duplicate_label("Pick", "<<18", 1, 2)
}

test "two wards of the same name are a mistake, whether or not the menu is split" {
  options = each(Options {}, Options { screen_limit: 160 })
  expect problem_of("Ward?", wards("Township", "Township"), options)
    == :duplicate_label("Ward?", "Township", 2, 25)
}

test "two labels that read the same are a mistake in a subroutine that nothing calls" {
  var builder = Builder.new()
  _ = builder.subroutine("unused", body: [numbered_menu("Ward?", wards("Township", "Township"))])
  expect builder.build(36, []) fails Mistake {
    subroutine: "unused",
    problem: :duplicate_label("Ward?", "Township", 2, 25),
  }
}

// Labels that would turn the page.

test "a label that would turn a split menu's page is a mistake in a subroutine that nothing calls" {
  label: Text = each("more", "00", " ٠", "+0")
  var builder = Builder.new()
  _ = builder.subroutine("unused", body: [numbered_menu("County?", counties + [label])])
  _ = builder.build(36, [], Options { screen_limit: 70 }) catch Mistake(mistake) {
    expect mistake
      == Mistake { subroutine: "unused", problem: :label_read_as_more("County?", label) }
    return
  }

  panic("it was built")
}

test "in a split menu, a label that's 0 or the More label but for closing marks is a mistake" {
  (label, more_label) = each(("More...", "More"), ("0.", "More"), ("Next", "Next..."))
  expect problem_of("County?", counties + [Text(label)], Options { ..narrow, more_label })
    == :label_read_as_more("County?", label)
}

// All three kinds at once.

test "a split menu with odd labels is refused just when one of them clashes" {
  (labels, options) = each_odd_split_menu()
  bare = labels.map(label => bare_form(label))
  is_misread = bare[0] == "2" or bare[1] == "1"
  is_duplicate = bare[0] == bare[1] and not bare[0].has('<')
  turns_page = bare.has("0") or bare.has(bare_form(options.more_label))
  is_refused = problem_of("County?", labels, options) is not none
  expect is_refused == (is_misread or is_duplicate or turns_page)
}

// The first mistake of each kind, found by comparing every label with every other.
fn problems_in(sample: Sample, is_split: Bool) -> List<Problem> {
  bare = sample.labels.map(label => bare_form(label))
  indexes = List.filled_by(bare.size, at => at)
  first_like = bare.map(label => bare.find(label) else panic("it's in the list"))
  var problems = List<Problem>()
  if indexes.find_where(at => first_like[at] < at) is some(at) {
    problems.push(:duplicate_label("Pick", sample.labels[at], first_like[at] + 1, at + 1))
  }

  misread =
    indexes.find_where(at => indexes.any(other => other != at and bare[at].to_int() == other + 1))
  if misread is some(at) { problems.push(:misread_label("Pick", sample.labels[at])) }

  turning =
    bare.find_where(label => label.to_int() == 0 or label == bare_form(sample.options.more_label))
  if is_split and turning is some(at) {
    problems.push(:label_read_as_more("Pick", sample.labels[at]))
  }

  problems
}

test "a menu that fits is refused just when a label clashes, and for the first of its kind" {
  set_time_limit(120s)
  for seed in 0..10_000 {
    sample = random_menu(seed)
    screens = Screens { options: sample.options, variables: [] }
    pages = screens.pages("Pick", sample.labels.map(label => choice(label))) else continue
    expected = problems_in(sample, pages.size > 1)
    match problem_of("Pick", sample.labels, sample.options) {
      some(problem) => expect expected.has(problem)
      none => expect expected == []
    }
  }
}
