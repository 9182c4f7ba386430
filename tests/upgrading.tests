// The exact tokens that scripts have had so far. If one of these changes, upgrading the package
// would end conversations in progress, so mend the code and not the test. machine/code.tests says
// which name changed, if that's the cause.

import tinytalk { Builder, Options, Screen }
import tinytalk/steps { Numeric, all_of, ask, choice, menu, pause, say, set, when }
import ./helpers { counties, screen_after }

test "a break and each page of a menu keep their tokens from one version to the next" {
  main = [
    say("Welcome to the voter line for the coast."),
    menu("County?", counties.map(county => choice(county))),
  ]

  script = Builder.new().build(36, main, Options { screen_limit: 70 })
  expect script.start()
    == Screen { text: "Welcome to the voter line for the coast.\n0. More", token: "DgoUR" }
  expect screen_after(script, ["0"])
    == Screen { text: "County?\n1. Mombasa\n2. Kwale\n3. Kilifi\n0. More", token: "CDlIb" }
  expect screen_after(script, ["0", "0"])
    == Screen { text: "County?\n4. Lamu\n5. Garissa\n6. Wajir\n0. More", token: "BwIg_" }
  expect screen_after(script, ["0", "0", "0"])
    == Screen { text: "County?\n7. Mandera", token: "AZLOw" }
}

test "a script with every comparison and operator keeps its tokens from one version to the next" {
  var builder = Builder.new()
  n = builder.global("n", 0, 9)
  is_four = all_of([
    n.equals(4),
    n.differs_from(5),
    n.is_below(5),
    n.is_at_most(4),
    n.is_above(3),
    n.is_at_least(4),
  ])

  script = builder.build(36, [
    ask(n, "N?"),
    when(is_four, [set(n, n.plus(3).minus(1).times(5).divided_by(2).remainder(10))]),
    pause("Next"),
    say("<n>"),
  ])

  expect script.start().token == "BkOjd"
  expect screen_after(script, ["4"]).token == "Ke84w"
  expect screen_after(script, ["4", "ok"]).text == "5"
}
