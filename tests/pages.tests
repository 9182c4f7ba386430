// Menus that are split into pages, when there's a screen limit. Labels that would turn a page are
// in refused_labels.tests.

import tinytalk { Builder, Mistake, Options, Screen }
import tinytalk/steps { ask, call, say }
import ./helpers {
  answer, counties, county_menu, is_retry, numbered_menu, page_texts, retry, screen_after, slashed,
  token_of,
}

test "each page has as many choices as fit with the retry line and the More line" {
  expect page_texts(county_menu(70)) == [
    "County?/1. Mombasa/2. Kwale/3. Kilifi/0. More",
    "County?/4. Lamu/5. Garissa/6. Wajir/0. More",
    "County?/7. Mandera",
  ]
}

test "a menu is split only if it doesn't fit with the retry line" {
  six = "County?/1. Mombasa/2. Kwale/3. Kilifi/4. Lamu/5. Garissa/6. Wajir"
  whole = county_menu(101)
  expect slashed(whole.start()) == "{six}/7. Mandera"
  expect screen_after(whole, [each("0", "More")]).text == retry + whole.start().text
  expect page_texts(county_menu(100)) == ["{six}/0. More", "County?/7. Mandera"]
}

test "0 or the More label turns the page, and the last page turns to the first" {
  script = county_menu(70)
  expect screen_after(script, ["0", each(" MORE ", "00", "-0")]).text == "County?\n7. Mandera"
  expect screen_after(script, ["0", " MORE ", "٠"]) == script.start()
}

test "any page takes any choice's number or label" {
  (turns, at) = (List<Str>.filled(each(0..3), "0"), each(0..counties.size))
  reply = each("{at + 1}", counties[at].lower_ascii())
  expect screen_after(county_menu(70), turns + [reply[..]]).text == "{at + 1}"
}

test "a retry repeats the same page, with the same token" {
  script = county_menu(70)
  page = screen_after(script, List.filled(each(0..3), "0"))
  expect is_retry(script, page, "8")
}

test "another More label takes its own room, and is the only one that's read" {
  script = county_menu(70, "Zaidi")
  expect page_texts(script) == [
    "County?/1. Mombasa/2. Kwale/0. Zaidi",
    "County?/3. Kilifi/4. Lamu/5. Garissa/0. Zaidi",
    "County?/6. Wajir/7. Mandera",
  ]
  expect screen_after(script, ["zaidi"]) == screen_after(script, ["0"])
  expect screen_after(script, ["More"]).text == retry + script.start().text
}

test "a More label is shown as it's written, and read as any label is" {
  script = county_menu(70, " Ещё <zero> ٩")
  expect script.start().text.ends_with("\n0.  Ещё <zero> ٩")
  expect screen_after(script, ["ЕЩЁ <zero> 9"]) == screen_after(script, ["0"])
}

test "a choice's number comes before the More label, and 0 before a label that shows a variable" {
  expect screen_after(county_menu(70, "7"), ["7"]).text == "7"
  expect screen_after(county_menu(70, extra: ["<zero>"]), ["0"]).text
    .starts_with("County?\n4. Lamu")
}

test "a choice that fits on no page is a mistake" {
  expect page_texts(county_menu(51)).size == 7
  expect county_menu(50) fails Mistake {
    subroutine: "main",
    problem: :choice_too_long("County?", "Mombasa"),
  }

  // The last choice needs no room for the More line.
  _ = county_menu(51, extra: ["x".repeat(15)])
  expect county_menu(51, extra: ["x".repeat(16)]) fails Mistake {
    problem: :choice_too_long(_, _),
    ..,
  }
}

test "the first page joins the screen if it fits, and comes back without the lines above it" {
  first = county_menu(70).start().text
  [joined, broken] = [24, 25].map(width => {
    main = [say("x".repeat(width)), numbered_menu("County?", counties)]
    Builder.new().build(36, main, Options { screen_limit: 70 })
  }) else panic("there are two")

  expect joined.start().text == "{"x".repeat(24)}\n{first}"
  expect screen_after(joined, ["0", "0", "0"]) == Screen { ..joined.start(), text: first }
  expect broken.start().text == "{"x".repeat(25)}\n0. More"
  expect screen_after(broken, ["1"]).text == first
}

test "an empty question or retry line takes no room, and turning a page takes no work" {
  options = Options { screen_limit: 14, retry_text: "", max_work: 0 }
  script = Builder.new().build(36, [numbered_menu("", ["a", "b", "c", "d"])], options)
  expect page_texts(script) == ["1. a/0. More", "2. b/3. c/4. d"]
}

test "every page names its question, and holds the variables of all the labels" {
  var builder = Builder.new()
  ward = builder.global("ward", 10, 99)
  labels = counties[..3] + [Text("W<ward>")] + counties[4..]
  pick = builder.subroutine("pick", body: [numbered_menu("County?", labels)])
  script = builder.build(36, [ask(ward, "Ward?"), call(pick)], Options { screen_limit: 70 })
  var screen = screen_after(script, ["42"])
  for _ in 0..4 {
    token = token_of(screen)
    expect "{script.inspect(token)}"
      == `6 characters at "County?" in main > pick, holding ward (6.5 bits)`
    expect script.resume(token, "w42").text == "4"
    screen = script.resume(token, "0")
  }
}

test "a < or a variable is shown and read on a page as it is in any menu" {
  var builder = Builder.new()
  _ = builder.global("n", 0, 9)
  ages = numbered_menu("Age <<n>?", ["<18", "<<n>", "18<", "Ward <n>", "Rather not say"])
  script = builder.build(36, [ages], Options { screen_limit: 60 })
  expect page_texts(script) == [
    "Age <n>?/1. <18/2. <n>/0. More",
    "Age <n>?/3. 18</4. Ward 0/0. More",
    "Age <n>?/5. Rather not say",
  ]

  for at, reply in ["<18", "<N>.", "18<", "ward 0"] { expect answer(script, reply) == "{at + 1}" }
}

test "a menu of 1,450 wards has 187 pages" {
  wards = numbered_menu("Ward?", List.filled_by(1450, at => "Ward {at + 1}"))
  texts = page_texts(Builder.new().build(36, [wards], Options { screen_limit: 160 }))
  expect texts.size == 187
  expect texts[0].starts_with("Ward?/1. Ward 1/") and texts[0].ends_with("/11. Ward 11/0. More")
  expect texts[186].starts_with("Ward?/1446. Ward 1446/")
    and texts[186].ends_with("/1450. Ward 1450")
}
