// Which choice a label picks, in a menu that builds. refused_labels.tests has those that don't.

import tinytalk { Mistake, Options }
import ./awkward_menus { endings, random_menu, wards }
import ./helpers {
  answer, answer_at, counties, county_menu, is_retry, menu_script, pages_of, screen_after,
}
import ./model { plain_form }

test "a label may be its own choice's number, or no choice's" {
  expect answer(menu_script("Pick", ["1", "2", "3"]), "2") == "2"
  expect answer(menu_script("Pick", ["16", "18", "21"]), each("18", "2", "١٨", "٢")) == "2"
}

test "a label with closing marks may be its own choice's number, or no choice's" {
  script = menu_script("Pick", ["1.", "2.", "18.", "1.5"])
  for at, reply in ["1", "2)", "18", "1.5"] { expect answer(script, reply) == "{at + 1}" }
}

test "a label may be 0 or the More label in a menu that isn't split" {
  label: Text = each("more", "00", " ٠", "+0")
  expect answer(county_menu(160, extra: [label]), label) == "8"
}

test "the label More... picks its choice if the menu isn't split, or has another More label" {
  options = each(
    Options {},
    Options { screen_limit: 160 },
    Options { screen_limit: 70, more_label: "Zaidi" },
  )
  expect answer(menu_script("County?", counties + [Text("More...")], options), "more") == "8"
}

test "every page tells apart two wards whose names start the same" {
  script =
    menu_script("Ward?", wards("Township East", "Township West"), Options { screen_limit: 160 })
  pages = pages_of(script)
  expect pages.size == 3
  for page in pages {
    expect answer_at(script, page, "township west.") == "25"
    expect is_retry(script, page, "Township")
  }
}

test "accents tell labels apart, and so do the marks of one that has nothing else" {
  script = menu_script("Pick", ["Sí", "Si", "?", "??"])
  for at, reply in ["SÍ!", "si.", "?", "??"] { expect answer(script, reply) == "{at + 1}" }
  expect answer(script, "!") is none
}

test "a label that shows a variable is allowed, and the choice's number wins" {
  script = menu_script("Pick", ["<two>", "None"])
  expect script.start().text == "Pick\n1. 2\n2. None"
  expect answer(script, "2") == "2"
}

test "a label that shows a variable isn't judged, and may lose to turning the page" {
  labels = counties + List<Text>.filled(2, "<zero>")
  (whole, split) =
    (menu_script("County?", labels), menu_script("County?", labels, Options { screen_limit: 70 }))
  expect answer(whole, "0") == "8"
  expect screen_after(split, ["0"]).text.starts_with("County?\n4. Lamu")
  expect answer(whole, "9") == "9" and answer(split, "9") == "9"
}

const numerals: List<Text> = ["Yes", "0", "1", "2", "3", "+1", "-1", " 02\n", "٣", "2.", "²"]

test "in every menu of three numerals that builds, each label picks a choice that has it" {
  picks = [each(0..numerals.size), each(0..numerals.size), each(0..numerals.size)]
  shown = picks.map(at => numerals[at])
  script = menu_script("Pick", shown) catch Mistake(_) { return }
  for label in shown {
    number = answer(script, label)?.to_int() else panic("it was asked again")
    expect plain_form(shown[number - 1]) == plain_form(label)
  }
}

test "in any menu that builds, a label picks its own choice, with any marks and on any page" {
  set_time_limit(120s)
  var split_menus = 0
  for seed in 0..10_000 {
    sample = random_menu(seed)
    script = menu_script("Pick", sample.labels, sample.options) catch Mistake(_) { continue }
    pages = pages_of(script)
    if pages.size > 1 { split_menus += 1 }
    for at, word in sample.words {
      replies = if word == "" {
        [sample.labels[at]].list()
      } else {
        endings.map(each => word + each)
      }

      for reply in replies {
        for page in pages { expect answer_at(script, page, reply) == "{at + 1}" }
      }
    }
  }

  expect split_menus > 100
}
