// What `build` does when it runs out of work. test/hard_to_measure.stet has the largest scripts.

import tinytalk { Builder, Footprint, Mistake, Options, Script, TokenTooLong, TooHardToMeasure }
import tinytalk/steps { call, finish, pause, say }
import ../bench/large_scripts { form, form_with_back }
import ./helpers { numbered_menu }
import ./random_scripts { random_script }

test "a form of 16 questions is measured exactly, and more work leaves its tokens good" {
  set_time_limit(120s)
  script = form(16, 12)
  expect script.deepest?.token_size == 12
  expect form(16, 11) fails TokenTooLong { limit: 11, .. }

  patient = form(16, 12, Options { max_build_work: 2 * Options {}.max_build_work })
  var screen = script.start()
  while screen.token is some(token) {
    next = script.resume(token, "Yes")
    expect patient.resume(token, "Yes") == next
    screen = next
  }

  expect screen.text == List.filled(16, "1").join("\n")
}

test "a form of 100 questions that has Back is measured exactly" {
  expect form_with_back(100).deepest?.token_size == 22
}

test "with too little work a form is given up, whether or not its tokens would fit" {
  expect form(16, each(12, 11, 0), Options { max_build_work: 10 }) fails TooHardToMeasure {
    max_build_work: 10,
    ..,
  }
}

test "the amount of work holds for nested loops, and enough of it measures them exactly" {
  expect form_with_back(300, Options { max_build_work: 1_000_000 }) fails TooHardToMeasure {
    max_build_work: 1_000_000,
    subroutine: "main",
  }

  expect form_with_back(300) fails TokenTooLong { deepest: Footprint { token_size: 56, .. }, .. }
}

// If these amounts rise, a script that builds today could be given up after an upgrade.
test "a form takes an exact amount of work, and is given up with one unit less" {
  (screen_limit, work): (Size?, Size) = each((none, 121_184), (some(70), 245_854))
  _ = form(8, 36, Options { screen_limit, max_build_work: work })
  expect form(8, 36, Options { screen_limit, max_build_work: work - 1 }) fails TooHardToMeasure {
    ..,
  }
}

test "a form that has Back takes an exact amount of work, and is given up with one unit less" {
  _ = form_with_back(20, Options { max_build_work: 30_144 })
  expect form_with_back(20, Options { max_build_work: 30_143 }) fails TooHardToMeasure { .. }
}

test "the default amount of work measures a form that has Back at 600 questions, but not at 700" {
  set_time_limit(120s)
  expect form_with_back(600) fails TokenTooLong { deepest: Footprint { token_size: 106, .. }, .. }
  expect form_with_back(700) fails TooHardToMeasure { .. }
}

test "a mistake is reported before build gives up, and giving up before a token that's too long" {
  no_work = Options { max_build_work: 0 }
  expect Builder.new().build(0, [numbered_menu("Pick", ["Vote?", "Vote"])], no_work) fails Mistake {
    ..,
  }

  expect Builder.new()
    .build(0, [numbered_menu("Pick", ["Vote?", "Stay"])], no_work) fails TooHardToMeasure { .. }
}

// The script, unless it's given up.
fn built_within(seed: Int, max_build_work: Size) -> Script? {
  some(random_script(seed, Options { max_build_work })) catch TooHardToMeasure(_) { none }
}

test "any amount of work gives the same longest token or none, and more never does worse" (
  seed: Int,
) {
  deepest = random_script(seed).deepest
  var has_built = false
  for power in 0..20 {
    script = built_within(seed, (1 << power) - 1) else {
      expect not has_built
      continue
    }

    expect power > 0 and script.deepest == deepest
    has_built = true
  }

  expect has_built
}

// The work runs out at a different point for each amount, and may do so in any of the routines.
test "a script that's given up names the subroutine that took the work" {
  var builder = Builder.new()
  _ = builder.global("score", 0, 9)
  last = builder.subroutine("last", body: [pause("Bye")])
  ending = each(say("<score>"), finish())
  long = builder.subroutine("long", body: List.filled(100, pause("More")) + [call(last), ending])
  var named = Set<Text>()
  for max_build_work in 100..10_000 by 23 {
    _ = builder.build(36, [call(long)], Options {
      max_build_work,
    }) catch TooHardToMeasure(failure) {
      named.add(failure.subroutine)
      continue
    }

    expect named.keys() == ["long"]
    return
  }

  panic("it was never built")
}
